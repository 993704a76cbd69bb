// The main loop of a sum, which lines up the operands' runs and writes the result's.

part of sum

// An operand, with what's left of its current run. Past its last run, that's `no_span` of zeros.
type Operand { number: Natural, runs: Runs, digit: Bool = false, left: Span = no_span }

fn Operand.new(store: Store, number: Natural) -> Operand {
  proved require store.holds(number)

  Operand { number, runs: Runs(store, number) }
}

spec fn Operand.is_in(self, store: Store) -> Bool {
  @runs.is_in(store) and @runs.number.value == store.value(@number) and @left.is_in(store)
}

// The bits that have been crossed.
spec fn Operand.done(self, store: Store) -> Bits {
  @runs.done().with_run(@digit, -@left.value(store))
}

// It has been crossed up to `position`, or it ended below that.
spec fn Operand.is_at(self, store: Store, position: Int) -> Bool {
  has_ended = @left == no_span and @runs.remaining() == 0
  @is_in(store)
    and if has_ended { @done(store).width <= position } else { @done(store).width == position }
}

// Returns how many runs of a stored number have been begun.
fn Operand.passed(self, store: Store) -> Size { store.runs_of(@number).size - @runs.remaining() }

inline fn Operand.refill(edit self, store: Store) {
  proved require @is_in(store)
  claim @is_in(store) and @done(store) == (old self).done(store)
  claim (@left == no_span) == (old @left == no_span and (old @runs).remaining() == 0)
  claim @left != no_span or @runs.remaining() == 0 and not @digit

  if @left != no_span { return }
  @digit = @runs.next_is_ones()
  if @runs.remaining() > 0 { @left = Span { base: @runs.next(store) } }
}

// The result so far. Its highest run may still grow, and the others are in `drafts[from..]`.
type Output {
  operation: Operation,
  from: Size,
  wider: Natural,  // An operand that has all the columns so far.
  digit: Bool = false,
  carry: Bool = false,

  // The highest run's length is in two parts, so that its heaviest stretch is only added once.
  heaviest: Span = no_span,
  rest: Span = no_span,
}

spec fn Output.is_in(self, store: Store) -> Bool {
  @from <= store.drafts.size
    and @heaviest.is_in(store)
    and @rest.is_in(store)
    and @done(store).width >= 0
    and if @length(store) == 0 { @from == store.drafts.size and not @digit }
}

spec fn Output.done(self, store: Store) -> Bits {
  ended_runs(store.drafted.lengths, @from, not @digit).with_run(@digit, @length(store))
}

spec fn Output.length(self, store: Store) -> Int { @heaviest.value(store) + @rest.value(store) }

spec fn ended_runs(drafted: [Int], from: Size, top_digit: Bool) -> Bits {
  opaque

  spelled(drafted[min(from, drafted.size)..], top_digit)
}

// The value of its bits, with the carry added or the borrow taken away.
spec fn Output.total(self, store: Store) -> Int {
  @operation.of(@done(store).value, if @carry { pow2(@done(store).width) } else { 0 })
}

// The result and both operands have got to the same column, which `wider` reaches.
spec fn Output.lines_up(self, store: Store, a: Operand, b: Operand) -> Bool {
  position = @done(store).width
  widest = max(width_of(a.runs.number.value), width_of(b.runs.number.value))
  @is_in(store)
    and a.is_at(store, position)
    and b.is_at(store, position)
    and store.holds(@wider)
    and position <= width_of(store.value(@wider)) <= widest
}

spec fn Output.adds_up(self, store: Store, a: Operand, b: Operand) -> Bool {
  @total(store) == @operation.of(a.done(store).value, b.done(store).value)
}

fn Adder.carry_across(edit self, edit store: Store, problem: Problem) -> Natural {
  proved require @is_right(store.values) and problem.is_in(store.values)
  claim @is_right(store.values) and store.follows(old store, succeeds)
  claim if succeeds { problem.has_answer(store.values, result) }

  var a = Operand(store, problem.a), b = Operand(store, problem.b)
  var out = Output { operation: problem.operation, from: store.drafts.size, wider: problem.a }
  loop {
    invariant @is_right(store.values) and store.builds_on(old store)
    invariant a.number == problem.a and b.number == problem.b
    invariant out.operation == problem.operation and out.from == old store.drafts.size
    invariant out.lines_up(store, a, b) and out.adds_up(store, a, b)

    a.refill(store)
    b.refill(store)
    if a.left == no_span and b.left == no_span { return @finish(edit store, edit out) }

    out.wider = if a.left == no_span { b.number } else { a.number }
    stretch = @cut_stretch(edit store, edit a.left, edit b.left)
    @cross(edit store, edit out, a.digit, b.digit, stretch)
    @look_ahead(edit store, edit out, edit a, edit b)
  }
}

// Works out the result's digits for a stretch in which the operands' are `a` and `b`.
inline fn Adder.cross(
  edit self,
  edit store: Store,
  edit out: Output,
  a: Bool,
  b: Bool,
  stretch: Span,
) {
  spec start = Bits { width: (old out).done(old store).width }
  spec a_bits = start.with_run(a, stretch.value(old store))
  spec b_bits = start.with_run(b, stretch.value(old store))

  proved require @is_right(store.values) and out.is_in(store)
  proved require stretch.is_in(store) and stretch != no_span
  claim @is_right(store.values) and store.builds_on(old store)
  claim if succeeds { out.is_in(store) }
  claim if succeeds { out.done(store).width == a_bits.width }
  claim if succeeds {
    out.total(store) == (old out).total(old store) + out.operation.of(a_bits.value, b_bits.value)
  }

  first = column(out.operation, a, b, out.carry)
  later = column(out.operation, a, b, first.carry)
  var rest = stretch
  if first.digit != later.digit {
    @write(edit store, edit out, first.digit, one_bit)
    rest = @combine(edit store, :subtract, stretch, one_bit)
  }

  @write(edit store, edit out, later.digit, rest)
  out.carry = later.carry
}

// Returns the result, once all the columns have been crossed.
fn Adder.finish(edit self, edit store: Store, edit out: Output) -> Natural {
  spec lower_drafts = (old store.drafted.lengths)[..old out.from]

  proved require @is_right(store.values) and out.is_in(store) and store.holds(out.wider)
  proved require out.done(store).width == width_of(store.value(out.wider))
  claim @is_right(store.values) and store.extends(old store)
  claim if succeeds { store.drafted.lengths == lower_drafts } else { store.builds_on(old store) }
  claim if succeeds {
    store.holds(result) and store.value(result) == (old out).total(old store)
  }

  var width = Span { base: store.width(out.wider) }
  if out.carry {
    if out.operation == :subtract { panic("a greater number was subtracted from a lesser") }
    @write(edit store, edit out, true, one_bit)
    width = @combine(edit store, :add, width, one_bit)
  }

  highest = @combine(edit store, :add, out.rest, out.heaviest)
  if out.digit {
    store.push(@settle(edit store, highest))
  } else {
    width = @combine(edit store, :subtract, width, highest)
  }

  store.finish(out.from, @settle(edit store, width))
}

// Takes the shorter of two runs off both, and returns its length. `no_span` stands for the endless
// zeros above a number.
inline fn Adder.cut_stretch(edit self, edit store: Store, edit a: Span, edit b: Span) -> Span {
  proved require @is_right(store.values) and a.is_in(store) and b.is_in(store)
  proved require a != no_span or b != no_span
  claim @is_right(store.values) and store.follows(old store, succeeds)
  claim if succeeds { result.is_in(store) and result != no_span }
  claim if succeeds {
    is_cut(store, old a, a, result) and is_cut(store, old b, b, result)
  }

  if a == no_span { return replace(edit b, no_span) }
  if b == no_span { return replace(edit a, no_span) }

  stretch = if @is_shorter(edit store, a, b) { a } else { b }
  a = @combine(edit store, :subtract, a, stretch)
  b = @combine(edit store, :subtract, b, stretch)
  stretch
}

spec fn is_cut(store: Store, before: Span, after: Span, stretch: Span) -> Bool {
  if before == no_span {
    after == no_span
  } else {
    after.measures(store, before.value(store) - stretch.value(store))
  }
}

inline fn Adder.write(edit self, edit store: Store, edit out: Output, digit: Bool, length: Span) {
  proved require @is_right(store.values) and out.is_in(store) and length.is_in(store)
  claim @is_right(store.values) and store.builds_on(old store)
  claim if succeeds { out.is_in(store) }
  claim if succeeds {
    out.done(store) == (old out).done(old store).with_run(digit, length.value(store))
  }

  if length == no_span { return }

  if digit == out.digit {
    is_heaviest = length.weight(store) >= out.heaviest.weight(store)
    lighter = if is_heaviest { replace(edit out.heaviest, length) } else { length }
    out.rest = @combine(edit store, :add, out.rest, lighter)
  } else {
    ended = @combine(edit store, :add, out.rest, out.heaviest)
    if ended != no_span { store.push(@settle(edit store, ended)) }
    out.digit = digit
    out.heaviest = length
    out.rest = no_span
  }
}
