// Crosses many huge runs with one subtraction, of two positions in an operand.

part of sum

// After a stretch, crosses at once any that would each cut or lengthen the same huge run. This and
// `cross_covered` are inline, since calling them would slow down the main loop.
inline fn Adder.look_ahead(
  edit self,
  edit store: Store,
  edit out: Output,
  edit a: Operand,
  edit b: Operand,
) {
  proved require @is_right(store.values)
  proved require out.lines_up(store, a, b) and out.adds_up(store, a, b)
  claim @is_right(store.values) and store.builds_on(old store)
  claim if succeeds { out.lines_up(store, a, b) and out.adds_up(store, a, b) }

  if a.number.is_word() or b.number.is_word() { return }

  if a.left != no_span and b.left == no_span {
    @cross_covered(edit store, edit out, edit a, edit b, is_a_long: true)
  } else if a.left == no_span and b.left != no_span {
    @cross_covered(edit store, edit out, edit b, edit a, is_a_long: false)
  }

  if a.left != no_span or b.left != no_span { return }
  if not passes_carry(out.operation, a.runs.next_is_ones(), b.runs.next_is_ones()) { return }

  if measures_twins_in_first(store, a.runs, b.runs) {
    @cross_twins(edit store, edit out, edit a, edit b)
  } else {
    @cross_twins(edit store, edit out, edit b, edit a)
  }
}

// An operand's top is near if at most this many of its runs, huge and short in turn, are above the
// twins.
const near_top_runs = 2 * few_runs

// Says which operand to measure twin runs in. A position is quickest to find near a top, so that's
// the one with fewer runs left. But if both tops are near, it's the one with more, since its next
// run can then be crossed with the twins if the other operand ends there.
inline fn measures_twins_in_first(store: Store, a: Runs, b: Runs) -> Bool {
  proved require a.is_in(store) and b.is_in(store)

  first_has_more = a.remaining() >= b.remaining()
  are_both_near = max(a.remaining(), b.remaining()) - a.shared_count(store, b) <= near_top_runs
  if are_both_near { first_has_more } else { not first_has_more }
}

spec fn Output.agrees(self, store: Store, long: Operand, other: Operand, is_a_long: Bool) -> Bool {
  @lines_up(store, long, other)
    and if is_a_long { @adds_up(store, long, other) } else { @adds_up(store, other, long) }
}

// Crosses runs of `other` that lie under the current run of `long`, and then cuts them all off it.
inline fn Adder.cross_covered(
  edit self,
  edit store: Store,
  edit out: Output,
  edit long: Operand,
  edit other: Operand,
  is_a_long: Bool,
) {
  proved require @is_right(store.values) and out.agrees(store, long, other, is_a_long)
  proved require long.left != no_span and other.left == no_span
  claim @is_right(store.values) and store.builds_on(old store)
  claim if succeeds { out.agrees(store, long, other, is_a_long) }

  if long.left.is_short() or other.runs.remaining() < min_covered_runs { return }

  passed = other.passed(store)
  end = Edge { number: long.number, at: long.passed(store) }
  reached = @cut_runs_below(edit store, end, other.number, passed, edit long.left)
  if reached == passed { return }
  @cross_runs(edit store, edit out, edit other.runs, reached - passed, long.digit, is_a_long)
  out.wider = other.number
}

// Crosses `count` runs of one operand, while the other's digit stays the same.
fn Adder.cross_runs(
  edit self,
  edit store: Store,
  edit out: Output,
  edit runs: Runs,
  count: Size,
  long_digit: Bool,
  is_a_long: Bool,
) {
  spec difference = (old out).surplus(old store, old runs, long_digit, is_a_long)

  proved require @is_right(store.values) and out.is_level_with(store, runs)
  claim @is_right(store.values) and store.builds_on(old store)
  claim if succeeds {
    out.is_level_with(store, runs) and runs.passed() == (old runs).passed() + count
  }

  claim if succeeds {
    out.surplus(store, runs, long_digit, is_a_long) == difference
  }

  for _crossed in 0..count {
    invariant out.is_level_with(store, runs) and runs.passed() == (old runs).passed() + _crossed
    invariant out.surplus(store, runs, long_digit, is_a_long) == difference

    digit = runs.next_is_ones()
    (a, b) = if is_a_long { (long_digit, digit) } else { (digit, long_digit) }
    @cross(edit store, edit out, a, b, Span { base: runs.next(store) })
  }
}

spec fn Output.is_level_with(self, store: Store, runs: Runs) -> Bool {
  @is_in(store) and runs.is_in(store) and @done(store).width == runs.done().width
}

// How much its total exceeds what it would be if all the long operand's digits were `long_digit`.
spec fn Output.surplus(self, store: Store, runs: Runs, long_digit: Bool, is_a_long: Bool) -> Int {
  long = Bits {}.with_run(long_digit, runs.done().width).value
  other = runs.done().value
  @total(store) - if is_a_long { @operation.of(long, other) } else { @operation.of(other, long) }
}

// Fewer runs than this are quicker to cut off one at a time.
const min_covered_runs = 12

// Where the operands have the same runs, and they cancel or fill each other's gaps, the result has
// one long run. This crosses them as one stretch. It only passes the carry on, so it doesn't matter
// which operand is which.
fn Adder.cross_twins(
  edit self,
  edit store: Store,
  edit out: Output,
  edit long: Operand,
  edit other: Operand,
) {
  proved require @is_right(store.values) and out.lines_up(store, long, other)
  proved require long.left == no_span and other.left == no_span
  proved require passes_carry(out.operation, long.runs.next_is_ones(), other.runs.next_is_ones())
  claim @is_right(store.values) and store.builds_on(old store)
  claim every is_a_long: Bool {
    if succeeds and (old out).agrees(old store, old long, old other, is_a_long) {
      out.agrees(store, long, other, is_a_long)
    }
  }

  long_digit = long.runs.next_is_ones()
  other_digit = other.runs.next_is_ones()

  // The endless zeros above a number match any run of the other's.
  shared = long.runs.shared_count(store, other.runs)
  count = min(shared + Int(shared == other.runs.remaining()), long.runs.remaining())
  if count < 2 { return }

  passed = long.passed(store)
  (start, end) = @bounds(edit store, long.number, passed, passed + count)
  proof twin_runs(long.runs, other.runs, shared)
  proof if count > shared { one_more_run(long.runs.number.value, passed + shared) }
  @cross_between(edit store, edit out, long_digit, other_digit, start, end)
  out.wider = long.number
  long.runs.skip(store, count)
  other.runs.skip(store, shared)
}

// Crosses a stretch that only passes the carry on. If it lengthens the result's run, it's measured
// together with the light stretches before it, which often start at a far simpler position.
fn Adder.cross_between(
  edit self,
  edit store: Store,
  edit out: Output,
  a: Bool,
  b: Bool,
  start: Span,
  end: Span,
) {
  spec length = end.value(old store) - start.value(old store)
  spec below = Bits { width: (old out).done(old store).width }
  spec a_bits = below.with_run(a, length)
  spec b_bits = below.with_run(b, length)

  proved require @is_right(store.values) and out.is_in(store) and passes_carry(out.operation, a, b)
  proved require start.is_in(store) and end.is_in(store) and length > 0
  claim @is_right(store.values) and store.builds_on(old store)
  claim if succeeds { out.is_in(store) }
  claim if succeeds { out.done(store).width == a_bits.width }
  claim if succeeds {
    out.total(store) == (old out).total(old store) + out.operation.of(a_bits.value, b_bits.value)
  }

  if start != no_span and column(out.operation, a, b, out.carry).digit == out.digit {
    rest_start = @combine(edit store, :subtract, start, out.rest)
    out.rest = @combine(edit store, :subtract, end, rest_start)
  } else {
    stretch = @combine(edit store, :subtract, end, start)
    @cross(edit store, edit out, a, b, stretch)
  }
}

// Equal runs that start at the same column have the same bits, or else the opposite ones.
proof fn twin_runs(a: Runs, b: Runs, count: Int) {
  spec a_end = low_runs(a.number.value, a.passed() + count)
  spec b_end = low_runs(b.number.value, b.passed() + count)
  spec a_added = a_end.value - a.done().value
  spec b_added = b_end.value - b.done().value

  require 0 <= count <= min(a.remaining(), b.remaining())
  require count == 0 or a.done().width == b.done().width
  require every at in 0..count {
    lengths_of(a.number.value)[a.passed() + at] == lengths_of(b.number.value)[b.passed() + at]
  }

  claim a_end.width - a.done().width == b_end.width - b.done().width
    and a_end.width - a.done().width >= count
  claim if a.next_is_ones() == b.next_is_ones() {
    a_added == b_added
  } else {
    a_added + b_added == pow2(a_end.width) - pow2(a.done().width)
  }

  if count > 0 {
    twin_runs(a, b, count - 1)
    one_more_run(a.number.value, a.passed() + count - 1)
    one_more_run(b.number.value, b.passed() + count - 1)
  }
}
