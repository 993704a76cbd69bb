// Crosses many giant runs with one subtraction, of two positions in an operand.

part of sum

// Cutting or joining a giant stretch makes a giant number. When that has been done this many times
// to one run, it's worth looking for a way to cross many runs with one subtraction.
const patience = 2

// After a giant stretch, crosses more of them at once if that's cheaper than one at a time.
fn Adder.look_ahead(
  edit self,
  edit store: Store,
  edit out: Output,
  edit a: Operand,
  edit b: Operand,
) {
  if a.number.is_word() or b.number.is_word() { return }

  if a.left != no_span and b.left == no_span {
    @cross_covered(edit store, edit out, edit a, edit b, is_a_long: true)
  } else if a.left == no_span and b.left != no_span {
    @cross_covered(edit store, edit out, edit b, edit a, is_a_long: false)
  } else if a.left == no_span and out.giant_joins == patience {
    if a.runs.remaining() >= b.runs.remaining() {
      @cross_twins(edit store, edit out, edit a, edit b)
    } else {
      @cross_twins(edit store, edit out, edit b, edit a)
    }
  }
}

// Crosses runs of `other` that lie under the current run of `long`, and then cuts them all off it.
fn Adder.cross_covered(
  edit self,
  edit store: Store,
  edit out: Output,
  edit long: Operand,
  edit other: Operand,
  is_a_long: Bool,
) {
  long.giant_cuts += 1
  if other.runs.remaining() < min_covered_runs { return }

  // Finding a position takes a step for each run from the nearer end, so wait until that pays.
  passed = other.passed(store)
  steps = min(passed, other.runs.remaining())
  if long.giant_cuts < patience + steps / steps_per_cut { return }
  long.giant_cuts = 0

  start = @position(edit store, other.number, passed)
  end = @combine(edit store, :add, start, long.left)
  (count, reached) = @runs_below(edit store, other, start, end)
  for _ in 0..count {
    digit = other.runs.next_is_ones()
    (a, b) = if is_a_long { (long.digit, digit) } else { (digit, long.digit) }
    @cross(edit store, edit out, a, b, Span { base: other.runs.next(store) })
  }

  long.left = @combine(edit store, :subtract, end, reached)
}

// Fewer runs than this are quicker to cut off one at a time.
const min_covered_runs = 12

// A cut makes a new giant number, where a step toward a position is often short or already known.
const steps_per_cut = 16

// Returns a count of the operand's next runs that end by position `limit`, and where they end. They
// begin at `start`. It may leave out some short ones, since each comparison makes a giant number.
fn Adder.runs_below(
  edit self,
  edit store: Store,
  operand: Operand,
  start: Span,
  limit: Span,
) -> (Size, Span) {
  width = Span { base: store.width(operand.number) }
  if not @is_shorter(edit store, limit, width) { return (operand.runs.remaining(), width) }

  var runs = operand.runs, end = start, count = 0, reached = start
  while runs.remaining() > 0 {
    length = Span { base: runs.next(store) }
    end = @combine(edit store, :add, end, length)
    if length.is_short() { continue }
    if @is_shorter(edit store, limit, end) { break }
    count = operand.runs.remaining() - runs.remaining()
    reached = end
  }

  (count, reached)
}

// Where the operands have the same runs, and they cancel or fill each other's gaps, the result has
// one long run. This crosses them as one stretch. It only passes the carry on, so it doesn't matter
// which operand is which.
fn Adder.cross_twins(
  edit self,
  edit store: Store,
  edit out: Output,
  edit long: Operand,
  edit other: Operand,
) {
  long_digit = long.runs.next_is_ones()
  other_digit = other.runs.next_is_ones()
  if not passes_carry(out.operation, long_digit, other_digit) { return }

  // The endless zeros above a number match any run of the other's.
  shared = long.runs.shared_count(store, other.runs)
  count = min(shared + Int(shared == other.runs.remaining()), long.runs.remaining())
  passed = long.passed(store)
  if count <= min(passed, long.runs.remaining() - count) { return }

  start = @position(edit store, long.number, passed)
  end = @position(edit store, long.number, passed + count)
  stretch = @combine(edit store, :subtract, end, start)
  @cross(edit store, edit out, long_digit, other_digit, stretch)
  out.wider = long.number
  long.runs.skip(store, count)
  other.runs.skip(store, shared)
}

// Returns the total length of a stored number's lowest `count` runs, working from the nearer end.
fn Adder.position(edit self, edit store: Store, n: Natural, count: Size) -> Span {
  run_count = store.runs_of(n).size
  var total = no_span
  if count <= run_count / 2 {
    for at in 0..count {
      total = @combine(edit store, :add, total, Span { base: store.runs_of(n)[at] })
    }
  } else {
    total = Span { base: store.width(n) }
    for at in reverse count..run_count {
      total = @combine(edit store, :subtract, total, Span { base: store.runs_of(n)[at] })
    }
  }

  total
}
