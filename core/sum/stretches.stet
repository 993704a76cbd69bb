// The main loop of a sum, which lines up the operands' runs and writes the result's.

part of sum

// An operand, with what's left of its current run. Past its last run, that's `no_span` of zeros.
type Operand {
  number: Natural,
  runs: Runs,
  digit: Bool = false,
  left: Span = no_span,
  giant_cuts: Size = 0,  // How many giant stretches have come off the current run.
}

fn Operand.new(store: Store, number: Natural) -> Operand {
  Operand { number, runs: Runs(store, number) }
}

// Returns how many runs of a stored number have been begun.
fn Operand.passed(self, store: Store) -> Size { store.runs_of(@number).size - @runs.remaining() }

inline fn Operand.refill(edit self, store: Store) {
  if @left != no_span { return }
  @digit = @runs.next_is_ones()
  @giant_cuts = 0
  if @runs.remaining() > 0 { @left = Span { base: @runs.next(store) } }
}

// The result so far. Its highest run may still grow, and the others are in `drafts[from..]`.
type Output {
  operation: Operation,
  from: Size,
  wider: Natural,  // An operand that has all the columns so far.
  digit: Bool = false,
  length: Span = no_span,
  carry: Bool = false,
  giant_joins: Size = 0,  // How many giant stretches have been joined to the highest run.
}

fn Adder.carry_across(edit self, edit store: Store, problem: Problem) -> Natural {
  var a = Operand(store, problem.a), b = Operand(store, problem.b)
  var out = Output { operation: problem.operation, from: store.drafts.size, wider: problem.a }
  loop {
    a.refill(store)
    b.refill(store)
    if a.left == no_span and b.left == no_span { return @finish(edit store, edit out) }

    out.wider = if a.left == no_span { b.number } else { a.number }
    stretch = @cut_stretch(edit store, edit a.left, edit b.left)
    @cross(edit store, edit out, a.digit, b.digit, stretch)
    if not stretch.is_short() { @look_ahead(edit store, edit out, edit a, edit b) }
  }
}

// Works out the result's digits for a stretch in which the operands' are `a` and `b`.
inline fn Adder.cross(
  edit self,
  edit store: Store,
  edit out: Output,
  a: Bool,
  b: Bool,
  stretch: Span,
) {
  first = column(out.operation, a, b, out.carry)
  later = column(out.operation, a, b, first.carry)
  var rest = stretch
  if first.digit != later.digit {
    @write(edit store, edit out, first.digit, one_bit)
    rest = @combine(edit store, :subtract, stretch, one_bit)
  }

  @write(edit store, edit out, later.digit, rest)
  out.carry = later.carry
}

// Returns the result, once all the columns have been crossed.
fn Adder.finish(edit self, edit store: Store, edit out: Output) -> Natural {
  var width = Span { base: store.width(out.wider) }
  if out.carry {
    if out.operation == :subtract { panic("a greater number was subtracted from a lesser") }
    @write(edit store, edit out, true, one_bit)
    width = @combine(edit store, :add, width, one_bit)
  }

  if out.digit {
    store.push(@settle(edit store, out.length))
  } else {
    width = @combine(edit store, :subtract, width, out.length)
  }

  store.finish(out.from, @settle(edit store, width))
}

// Takes the shorter of two runs off both, and returns its length. `no_span` stands for the endless
// zeros above a number.
inline fn Adder.cut_stretch(edit self, edit store: Store, edit a: Span, edit b: Span) -> Span {
  if a == no_span { return replace(edit b, no_span) }
  if b == no_span { return replace(edit a, no_span) }

  stretch = if @is_shorter(edit store, a, b) { a } else { b }
  a = @combine(edit store, :subtract, a, stretch)
  b = @combine(edit store, :subtract, b, stretch)
  stretch
}

inline fn Adder.write(edit self, edit store: Store, edit out: Output, digit: Bool, length: Span) {
  if length == no_span { return }

  if digit == out.digit {
    out.length = @combine(edit store, :add, out.length, length)
    out.giant_joins += Int(not length.is_short())
  } else {
    if out.length != no_span { store.push(@settle(edit store, out.length)) }
    out = Output { ..out, digit, length, giant_joins: 0 }
  }
}
