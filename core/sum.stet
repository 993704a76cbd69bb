// Adds and subtracts, carrying across whole runs at once.
//
// The operands are cut into stretches in which neither one's digit changes, and each stretch gives
// at most two runs. Cutting and joining runs takes the same arithmetic, on their lengths.

import ./column { Operation, column }
import ./flat_sum { is_flat }
import ./natural { Natural, max_word, one, word, zero }
import ./order { compare, deciding_pair }
import ./runs { Runs }
import ./store { Store }

pub fn add(edit store: Store, a: Natural, b: Natural) -> Natural {
  solve(edit store, Problem { operation: :add, a, b })
}

// `a` mustn't be less than `b`.
pub fn subtract(edit store: Store, a: Natural, b: Natural) -> Natural {
  solve(edit store, Problem { operation: :subtract, a, b })
}

data Problem { operation: Operation, a: Natural, b: Natural }

// Returns the answer if it can be had without looking at any runs.
inline fn Problem.quick_answer(self) -> Natural? {
  if @b == zero { return @a }

  match @operation {
    :add if @a == zero => @b
    :add if @a.is_word() and @b.bits <= max_word - @a.bits => word(@a.bits + @b.bits)
    :subtract if @a == @b => zero
    :subtract if @a.is_word() => word(@a.bits - @b.bits)
    else => none
  }
}

fn Problem.is_flat(self, store: Store) -> Bool { is_flat(store, @a) and is_flat(store, @b) }

fn Problem.flat_answer(self, edit store: Store) -> Natural {
  flat_sum.carry_across(edit store, @operation, @a, @b)
}

inline fn solve(edit store: Store, problem: Problem) -> Natural {
  if problem.quick_answer() is some(answer) { return answer }
  if problem.is_flat(store) { return problem.flat_answer(edit store) }

  store.scoped((edit inner) => {
    var adder = Adder {}
    adder.solve(edit inner, problem)
  })
}

// The state of one sum or difference, including the arithmetic on its lengths.
type Adder {
  // Each level of a tower asks the same few questions of the level below, several times over, so
  // without this the work would be exponential in the height. An entry is charged as one node.
  answers: Map<Problem, Natural> = Map(),

  // Whether the first of a pair is the lesser. An entry is charged as one node.
  orders: Map<(Natural, Natural), Bool> = Map(),

  depth: Size = 0,
}

// A tower can be taller than the stack is deep. So a problem at this depth is postponed: the calls
// above it are abandoned, it's solved by itself, and they're run again and find its answer.
const max_nesting = 64

data Postponed { problem: Problem }

fn Adder.solve(edit self, edit store: Store, goal: Problem) -> Natural {
  draft_count = store.drafts.size
  var current = goal, waiting = List<Problem>()
  loop {
    @depth = 0
    found = @work_out(edit store, current) catch Postponed(deeper) {
      store.drop_drafts(draft_count)
      waiting.push(replace(edit current, deeper.problem))
      continue
    }

    next = waiting.pop() else return found
    @remember(edit store, current, found)
    current = copy next
  }
}

// allow(may-not-terminate): the depth stops at `max_nesting`.
fn Adder.answer(edit self, edit store: Store, problem: Problem) -> Natural {
  if problem.quick_answer() is some(answer) { return answer }
  if problem.is_flat(store) { return problem.flat_answer(edit store) }
  if @answers.get(problem) is some(answer) { return answer }
  if @depth == max_nesting { fail Postponed { problem } }

  @depth += 1
  found = @work_out(edit store, problem)
  @depth -= 1
  @remember(edit store, problem, found)
  found
}

// Adding or subtracting 1 can ripple through every level of a tower, and each new level needs that
// done for its width. So these answers outlive the Adder, or building a tower would be quadratic.
fn Adder.work_out(edit self, edit store: Store, problem: Problem) -> Natural {
  is_add = problem.operation == :add
  (n, change) = if problem.a == one { (problem.b, problem.a) } else { (problem.a, problem.b) }
  if change != one { return @carry_across(edit store, problem) }
  if store.neighbor(n, is_upper: is_add) is some(known) { return known }

  found = @carry_across(edit store, problem)
  if is_add { store.set_neighbors(n, found) } else { store.set_neighbors(found, n) }
  found
}

fn Adder.remember(edit self, edit store: Store, problem: Problem, answer: Natural) {
  store.lend_node()
  @answers[problem] = answer
}

// An operand, with what's left of its current run. Past its last run, that's `no_span` of zeros.
type Operand { runs: Runs, digit: Bool = false, left: Span = no_span }

fn Operand.refill(edit self, store: Store) {
  if @left != no_span { return }
  @digit = @runs.next_is_ones()
  if @runs.remaining() > 0 { @left = Span { base: @runs.next(store) } }
}

// The result's highest run so far, which may still grow.
type OpenRun { digit: Bool = false, length: Span = no_span }

fn Adder.carry_across(edit self, edit store: Store, problem: Problem) -> Natural {
  from = store.drafts.size
  var a = Operand { runs: Runs(store, problem.a) }, b = Operand { runs: Runs(store, problem.b) }
  var open = OpenRun {}, carry = false, wider = problem.a
  loop {
    a.refill(store)
    b.refill(store)
    if a.left == no_span {
      if b.left == no_span { break }
      wider = problem.b
    }

    var stretch = @cut_stretch(edit store, edit a.left, edit b.left)
    first = column(problem.operation, a.digit, b.digit, carry)
    later = column(problem.operation, a.digit, b.digit, first.carry)
    if first.digit != later.digit {
      @write(edit store, edit open, first.digit, one_bit)
      stretch = @combine(edit store, :subtract, stretch, one_bit)
    }

    @write(edit store, edit open, later.digit, stretch)
    carry = later.carry
  }

  var width = Span { base: store.width(wider) }
  if carry {
    if problem.operation == :subtract { panic("a greater number was subtracted from a lesser") }
    @write(edit store, edit open, true, one_bit)
    width = @combine(edit store, :add, width, one_bit)
  }

  if open.digit {
    store.push(@settle(edit store, open.length))
  } else {
    width = @combine(edit store, :subtract, width, open.length)
  }

  store.finish(from, @settle(edit store, width))
}

// Takes the shorter of two runs off both, and returns its length. `no_span` stands for the endless
// zeros above a number.
fn Adder.cut_stretch(edit self, edit store: Store, edit a: Span, edit b: Span) -> Span {
  if a == no_span { return replace(edit b, no_span) }
  if b == no_span { return replace(edit a, no_span) }

  stretch = if @is_shorter(edit store, a, b) { a } else { b }
  a = @combine(edit store, :subtract, a, stretch)
  b = @combine(edit store, :subtract, b, stretch)
  stretch
}

fn Adder.write(edit self, edit store: Store, edit open: OpenRun, digit: Bool, length: Span) {
  if length == no_span { return }

  if digit == open.digit {
    open.length = @combine(edit store, :add, open.length, length)
  } else {
    if open.length != no_span { store.push(@settle(edit store, open.length)) }
    open = OpenRun { digit, length }
  }
}

// A length of `base + offset`. When a giant run meets many short ones, only the offset changes, so
// no giant number is made for each of them. A word has no offset.
data Span { base: Natural, offset: Int = 0 }

// A stored base is over twice this, so its span is longer than any short one, whatever its offset.
const max_offset = 1 << 61

const no_span = Span { base: zero }
const one_bit = Span { base: one }

fn Span.is_short(self) -> Bool { @base.bits <= max_offset }

fn Adder.is_shorter(edit self, edit store: Store, a: Span, b: Span) -> Bool {
  if a.is_short() or b.is_short() { return a.base.bits < b.base.bits }

  a_length = @settle(edit store, a)
  b_length = @settle(edit store, b)
  @is_less(edit store, a_length, b_length)
}

// A comparison remembers one pair in every so many levels that it goes down.
const levels_per_order = 16

// Comparing two towers afresh at each of their levels would take time quadratic in their height.
fn Adder.is_less(edit self, edit store: Store, a: Natural, b: Natural) -> Bool {
  if a == b { return false }

  var pair = (a, b), levels = 0, landmarks = List<(Natural, Natural)>()
  while not pair.0.is_word() and not pair.1.is_word() and not @orders.has(pair) {
    levels += 1
    if levels % levels_per_order == 0 { landmarks.push(pair) }
    pair = deciding_pair(store, pair.0, pair.1)
  }

  is_less = @orders.get(pair) else (compare(store, pair.0, pair.1) < 0)
  for landmark in landmarks {
    store.lend_node()
    @orders[landmark] = is_less
  }

  is_less
}

fn Adder.combine(edit self, edit store: Store, operation: Operation, a: Span, b: Span) -> Span {
  moved = match operation {
    :add if a.is_short() => b.moved_by(Int(a.base.bits))
    :add if b.is_short() => a.moved_by(Int(b.base.bits))
    :subtract if a == b => some(no_span)
    :subtract if b.is_short() => a.moved_by(-Int(b.base.bits))
    else => none
  }

  if moved is some(span) { return span }
  problem = Problem { operation, a: @settle(edit store, a), b: @settle(edit store, b) }
  Span { base: @answer(edit store, problem) }
}

// Returns none if the change can't be kept in the offset.
fn Span.moved_by(self, change: Int) -> Span? {
  offset = @offset + change
  if @base.is_word() or offset.abs() > max_offset { none } else { Span { base: @base, offset } }
}

// Returns a span's length as one number.
fn Adder.settle(edit self, edit store: Store, span: Span) -> Natural {
  if span.offset == 0 { return span.base }

  operation: Operation = if span.offset > 0 { :add } else { :subtract }
  @answer(edit store, Problem { operation, a: span.base, b: word(u64(span.offset.abs())) })
}
