// Adds and subtracts, carrying across whole runs at once.
//
// The operands are cut into stretches in which neither one's digit changes, and each stretch gives
// at most two runs. Cutting and joining runs takes the same arithmetic, on their lengths.

import ./column { Operation, column, passes_carry }
import ./flat_sum { is_flat }
import ./natural { Natural, max_word, one, word, zero }
import ./order { compare, deciding_pair }
import ./runs { Runs }
import ./store { Store }

pub fn add(edit store: Store, a: Natural, b: Natural) -> Natural {
  solve(edit store, Problem { operation: :add, a, b })
}

// `a` mustn't be less than `b`.
pub fn subtract(edit store: Store, a: Natural, b: Natural) -> Natural {
  solve(edit store, Problem { operation: :subtract, a, b })
}

data Problem { operation: Operation, a: Natural, b: Natural }

// Returns the answer if it can be had without looking at any runs.
inline fn Problem.quick_answer(self) -> Natural? {
  if @b == zero { return @a }

  match @operation {
    :add if @a == zero => @b
    :add if @a.is_word() and @b.bits <= max_word - @a.bits => word(@a.bits + @b.bits)
    :subtract if @a == @b => zero
    :subtract if @a.is_word() => word(@a.bits - @b.bits)
    else => none
  }
}

fn Problem.is_flat(self, store: Store) -> Bool { is_flat(store, @a) and is_flat(store, @b) }

fn Problem.flat_answer(self, edit store: Store) -> Natural {
  flat_sum.carry_across(edit store, @operation, @a, @b)
}

inline fn solve(edit store: Store, problem: Problem) -> Natural {
  if problem.quick_answer() is some(answer) { return answer }
  if problem.is_flat(store) { return problem.flat_answer(edit store) }

  store.scoped((edit inner) => {
    var adder = Adder {}
    adder.solve(edit inner, problem)
  })
}

// The state of one sum or difference, including the arithmetic on its lengths.
type Adder {
  // Each level of a tower asks the same few questions of the level below, several times over, so
  // without this the work would be exponential in the height. An entry is charged as one node.
  answers: Map<Problem, Natural> = Map(),

  // Whether the first of a pair is the lesser. An entry is charged as one node.
  orders: Map<(Natural, Natural), Bool> = Map(),

  depth: Size = 0,
}

// A tower can be taller than the stack is deep. So a problem at this depth is postponed: the calls
// above it are abandoned, it's solved by itself, and they're run again and find its answer.
const max_nesting = 64

data Postponed { problem: Problem }

fn Adder.solve(edit self, edit store: Store, goal: Problem) -> Natural {
  draft_count = store.drafts.size
  var current = goal, waiting = List<Problem>()
  loop {
    @depth = 0
    found = @work_out(edit store, current) catch Postponed(deeper) {
      store.drop_drafts(draft_count)
      waiting.push(replace(edit current, deeper.problem))
      continue
    }

    next = waiting.pop() else return found
    @remember(edit store, current, found)
    current = copy next
  }
}

// allow(may-not-terminate): the depth stops at `max_nesting`.
fn Adder.answer(edit self, edit store: Store, problem: Problem) -> Natural {
  if problem.quick_answer() is some(answer) { return answer }
  if problem.is_flat(store) { return problem.flat_answer(edit store) }
  if @answers.get(problem) is some(answer) { return answer }
  if @depth == max_nesting { fail Postponed { problem } }

  @depth += 1
  found = @work_out(edit store, problem)
  @depth -= 1
  @remember(edit store, problem, found)
  found
}

// Adding or subtracting 1 can ripple through every level of a tower, and each new level needs that
// done for its width. So these answers outlive the Adder, or building a tower would be quadratic.
fn Adder.work_out(edit self, edit store: Store, problem: Problem) -> Natural {
  is_add = problem.operation == :add
  (n, change) = if problem.a == one { (problem.b, problem.a) } else { (problem.a, problem.b) }
  if change != one { return @carry_across(edit store, problem) }
  if store.neighbor(n, is_upper: is_add) is some(known) { return known }

  found = @carry_across(edit store, problem)
  if is_add { store.set_neighbors(n, found) } else { store.set_neighbors(found, n) }
  found
}

fn Adder.remember(edit self, edit store: Store, problem: Problem, answer: Natural) {
  store.lend_node()
  @answers[problem] = answer
}

// An operand, with what's left of its current run. Past its last run, that's `no_span` of zeros.
type Operand {
  number: Natural,
  runs: Runs,
  digit: Bool = false,
  left: Span = no_span,
  giant_cuts: Size = 0,  // How many giant stretches have come off the current run.
}

fn Operand.new(store: Store, number: Natural) -> Operand {
  Operand { number, runs: Runs(store, number) }
}

// Returns how many runs of a stored number have been begun.
fn Operand.passed(self, store: Store) -> Size { store.runs_of(@number).size - @runs.remaining() }

inline fn Operand.refill(edit self, store: Store) {
  if @left != no_span { return }
  @digit = @runs.next_is_ones()
  @giant_cuts = 0
  if @runs.remaining() > 0 { @left = Span { base: @runs.next(store) } }
}

// The result so far. Its highest run may still grow, and the others are in `drafts[from..]`.
type Output {
  operation: Operation,
  from: Size,
  wider: Natural,  // An operand that has all the columns so far.
  digit: Bool = false,
  length: Span = no_span,
  carry: Bool = false,
  giant_joins: Size = 0,  // How many giant stretches have been joined to the highest run.
}

// Cutting or joining a giant stretch makes a giant number. When that has been done this many times
// to one run, it's worth looking for a way to cross many runs with one subtraction.
const patience = 2

fn Adder.carry_across(edit self, edit store: Store, problem: Problem) -> Natural {
  var a = Operand(store, problem.a), b = Operand(store, problem.b)
  var out = Output { operation: problem.operation, from: store.drafts.size, wider: problem.a }
  loop {
    a.refill(store)
    b.refill(store)
    if a.left == no_span and b.left == no_span { return @finish(edit store, edit out) }

    out.wider = if a.left == no_span { b.number } else { a.number }
    stretch = @cut_stretch(edit store, edit a.left, edit b.left)
    @cross(edit store, edit out, a.digit, b.digit, stretch)
    if not stretch.is_short() { @look_ahead(edit store, edit out, edit a, edit b) }
  }
}

// Works out the result's digits for a stretch in which the operands' are `a` and `b`.
inline fn Adder.cross(
  edit self,
  edit store: Store,
  edit out: Output,
  a: Bool,
  b: Bool,
  stretch: Span,
) {
  first = column(out.operation, a, b, out.carry)
  later = column(out.operation, a, b, first.carry)
  var rest = stretch
  if first.digit != later.digit {
    @write(edit store, edit out, first.digit, one_bit)
    rest = @combine(edit store, :subtract, stretch, one_bit)
  }

  @write(edit store, edit out, later.digit, rest)
  out.carry = later.carry
}

// Returns the result, once all the columns have been crossed.
fn Adder.finish(edit self, edit store: Store, edit out: Output) -> Natural {
  var width = Span { base: store.width(out.wider) }
  if out.carry {
    if out.operation == :subtract { panic("a greater number was subtracted from a lesser") }
    @write(edit store, edit out, true, one_bit)
    width = @combine(edit store, :add, width, one_bit)
  }

  if out.digit {
    store.push(@settle(edit store, out.length))
  } else {
    width = @combine(edit store, :subtract, width, out.length)
  }

  store.finish(out.from, @settle(edit store, width))
}

// After a giant stretch, crosses more of them at once if that's cheaper than one at a time.
fn Adder.look_ahead(
  edit self,
  edit store: Store,
  edit out: Output,
  edit a: Operand,
  edit b: Operand,
) {
  if a.number.is_word() or b.number.is_word() { return }

  if a.left != no_span and b.left == no_span {
    @cross_covered(edit store, edit out, edit a, edit b, is_a_long: true)
  } else if a.left == no_span and b.left != no_span {
    @cross_covered(edit store, edit out, edit b, edit a, is_a_long: false)
  } else if a.left == no_span and out.giant_joins == patience {
    if a.runs.remaining() >= b.runs.remaining() {
      @cross_twins(edit store, edit out, edit a, edit b)
    } else {
      @cross_twins(edit store, edit out, edit b, edit a)
    }
  }
}

// Crosses runs of `other` that lie under the current run of `long`, and then cuts them all off it.
fn Adder.cross_covered(
  edit self,
  edit store: Store,
  edit out: Output,
  edit long: Operand,
  edit other: Operand,
  is_a_long: Bool,
) {
  long.giant_cuts += 1
  if other.runs.remaining() < min_covered_runs { return }

  // Finding a position takes a step for each run from the nearer end, so wait until that pays.
  passed = other.passed(store)
  steps = min(passed, other.runs.remaining())
  if long.giant_cuts < patience + steps / steps_per_cut { return }
  long.giant_cuts = 0

  start = @position(edit store, other.number, passed)
  end = @combine(edit store, :add, start, long.left)
  (count, reached) = @runs_below(edit store, other, start, end)
  for _ in 0..count {
    digit = other.runs.next_is_ones()
    (a, b) = if is_a_long { (long.digit, digit) } else { (digit, long.digit) }
    @cross(edit store, edit out, a, b, Span { base: other.runs.next(store) })
  }

  long.left = @combine(edit store, :subtract, end, reached)
}

// Fewer runs than this are quicker to cut off one at a time.
const min_covered_runs = 12

// A cut makes a new giant number, where a step toward a position is often short or already known.
const steps_per_cut = 16

// Returns a count of the operand's next runs that end by position `limit`, and where they end. They
// begin at `start`. It may leave out some short ones, since each comparison makes a giant number.
fn Adder.runs_below(
  edit self,
  edit store: Store,
  operand: Operand,
  start: Span,
  limit: Span,
) -> (Size, Span) {
  width = Span { base: store.width(operand.number) }
  if not @is_shorter(edit store, limit, width) { return (operand.runs.remaining(), width) }

  var runs = operand.runs, end = start, count = 0, reached = start
  while runs.remaining() > 0 {
    length = Span { base: runs.next(store) }
    end = @combine(edit store, :add, end, length)
    if length.is_short() { continue }
    if @is_shorter(edit store, limit, end) { break }
    count = operand.runs.remaining() - runs.remaining()
    reached = end
  }

  (count, reached)
}

// Where the operands have the same runs, and they cancel or fill each other's gaps, the result has
// one long run. This crosses them as one stretch. It only passes the carry on, so it doesn't matter
// which operand is which.
fn Adder.cross_twins(
  edit self,
  edit store: Store,
  edit out: Output,
  edit long: Operand,
  edit other: Operand,
) {
  long_digit = long.runs.next_is_ones()
  other_digit = other.runs.next_is_ones()
  if not passes_carry(out.operation, long_digit, other_digit) { return }

  // The endless zeros above a number match any run of the other's.
  shared = long.runs.shared_count(store, other.runs)
  count = min(shared + Int(shared == other.runs.remaining()), long.runs.remaining())
  passed = long.passed(store)
  if count <= min(passed, long.runs.remaining() - count) { return }

  start = @position(edit store, long.number, passed)
  end = @position(edit store, long.number, passed + count)
  stretch = @combine(edit store, :subtract, end, start)
  @cross(edit store, edit out, long_digit, other_digit, stretch)
  out.wider = long.number
  long.runs.skip(store, count)
  other.runs.skip(store, shared)
}

// Returns the total length of a stored number's lowest `count` runs, working from the nearer end.
fn Adder.position(edit self, edit store: Store, n: Natural, count: Size) -> Span {
  run_count = store.runs_of(n).size
  var total = no_span
  if count <= run_count / 2 {
    for at in 0..count {
      total = @combine(edit store, :add, total, Span { base: store.runs_of(n)[at] })
    }
  } else {
    total = Span { base: store.width(n) }
    for at in reverse count..run_count {
      total = @combine(edit store, :subtract, total, Span { base: store.runs_of(n)[at] })
    }
  }

  total
}

// Takes the shorter of two runs off both, and returns its length. `no_span` stands for the endless
// zeros above a number.
inline fn Adder.cut_stretch(edit self, edit store: Store, edit a: Span, edit b: Span) -> Span {
  if a == no_span { return replace(edit b, no_span) }
  if b == no_span { return replace(edit a, no_span) }

  stretch = if @is_shorter(edit store, a, b) { a } else { b }
  a = @combine(edit store, :subtract, a, stretch)
  b = @combine(edit store, :subtract, b, stretch)
  stretch
}

inline fn Adder.write(edit self, edit store: Store, edit out: Output, digit: Bool, length: Span) {
  if length == no_span { return }

  if digit == out.digit {
    out.length = @combine(edit store, :add, out.length, length)
    out.giant_joins += Int(not length.is_short())
  } else {
    if out.length != no_span { store.push(@settle(edit store, out.length)) }
    out = Output { ..out, digit, length, giant_joins: 0 }
  }
}

// A length of `base + offset`. When a giant run meets many short ones, only the offset changes, so
// no giant number is made for each of them. A word has no offset.
data Span { base: Natural, offset: Int = 0 }

// A stored base is over twice this, so its span is longer than any short one, whatever its offset.
const max_offset = 1 << 61

const no_span = Span { base: zero }
const one_bit = Span { base: one }

fn Span.is_short(self) -> Bool { @base.bits <= max_offset }

inline fn Adder.is_shorter(edit self, edit store: Store, a: Span, b: Span) -> Bool {
  if a.is_short() or b.is_short() { return a.base.bits < b.base.bits }

  a_length = @settle(edit store, a)
  b_length = @settle(edit store, b)
  @is_less(edit store, a_length, b_length)
}

// A comparison remembers one pair in every so many levels that it goes down.
const levels_per_order = 16

// Comparing two towers afresh at each of their levels would take time quadratic in their height.
fn Adder.is_less(edit self, edit store: Store, a: Natural, b: Natural) -> Bool {
  if a == b { return false }

  var pair = (a, b), levels = 0, landmarks = List<(Natural, Natural)>()
  while not pair.0.is_word() and not pair.1.is_word() and not @orders.has(pair) {
    levels += 1
    if levels % levels_per_order == 0 { landmarks.push(pair) }
    pair = deciding_pair(store, pair.0, pair.1)
  }

  is_less = @orders.get(pair) else (compare(store, pair.0, pair.1) < 0)
  for landmark in landmarks {
    store.lend_node()
    @orders[landmark] = is_less
  }

  is_less
}

inline fn Adder.combine(
  edit self,
  edit store: Store,
  operation: Operation,
  a: Span,
  b: Span,
) -> Span {
  moved = match operation {
    :add if a.is_short() => b.moved_by(Int(a.base.bits))
    :add if b.is_short() => a.moved_by(Int(b.base.bits))
    :subtract if a == b => some(no_span)
    :subtract if b.is_short() => a.moved_by(-Int(b.base.bits))
    else => none
  }

  if moved is some(span) { return span }
  problem = Problem { operation, a: @settle(edit store, a), b: @settle(edit store, b) }
  Span { base: @answer(edit store, problem) }
}

// Returns none if the change can't be kept in the offset.
fn Span.moved_by(self, change: Int) -> Span? {
  offset = @offset + change
  if @base.is_word() or offset.abs() > max_offset { none } else { Span { base: @base, offset } }
}

// Returns a span's length as one number.
inline fn Adder.settle(edit self, edit store: Store, span: Span) -> Natural {
  if span.offset == 0 { return span.base }

  operation: Operation = if span.offset > 0 { :add } else { :subtract }
  @answer(edit store, Problem { operation, a: span.base, b: word(u64(span.offset.abs())) })
}
