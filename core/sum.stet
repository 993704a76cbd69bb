// Adds and subtracts, carrying across whole runs at once.
//
// The operands are cut into stretches in which neither one's digit changes, and each stretch gives
// at most two runs. Cutting and joining runs takes the same arithmetic, on their lengths.

part sum/spans, sum/stretches, sum/shortcuts

import ./column { Operation, column, passes_carry }
import ./flat_sum { is_flat }
import ./natural { Natural, max_word, one, word, zero }
import ./order { compare, deciding_pair }
import ./runs { Runs }
import ./store { Store }

pub fn add(edit store: Store, a: Natural, b: Natural) -> Natural {
  solve(edit store, Problem { operation: :add, a, b })
}

// `a` mustn't be less than `b`.
pub fn subtract(edit store: Store, a: Natural, b: Natural) -> Natural {
  solve(edit store, Problem { operation: :subtract, a, b })
}

data Problem { operation: Operation, a: Natural, b: Natural }

// Returns the answer if it can be had without looking at any runs.
inline fn Problem.quick_answer(self) -> Natural? {
  if @b == zero { return @a }

  match @operation {
    :add if @a == zero => @b
    :add if @a.is_word() and @b.bits <= max_word - @a.bits => word(@a.bits + @b.bits)
    :subtract if @a == @b => zero
    :subtract if @a.is_word() => word(@a.bits - @b.bits)
    else => none
  }
}

fn Problem.is_flat(self, store: Store) -> Bool { is_flat(store, @a) and is_flat(store, @b) }

fn Problem.flat_answer(self, edit store: Store) -> Natural {
  flat_sum.carry_across(edit store, @operation, @a, @b)
}

inline fn solve(edit store: Store, problem: Problem) -> Natural {
  if problem.quick_answer() is some(answer) { return answer }
  if problem.is_flat(store) { return problem.flat_answer(edit store) }

  store.scoped((edit inner) => {
    var adder = Adder {}
    adder.solve(edit inner, problem)
  })
}

// The state of one sum or difference, including the arithmetic on its lengths.
type Adder {
  // Each level of a tower asks the same few questions of the level below, several times over, so
  // without this the work would be exponential in the height. An entry is charged as one node.
  answers: Map<Problem, Natural> = Map(),

  // Whether the first of a pair is the lesser. An entry is charged as one node.
  orders: Map<(Natural, Natural), Bool> = Map(),

  depth: Size = 0,
}

// A tower can be taller than the stack is deep. So a problem at this depth is postponed: the calls
// above it are abandoned, it's solved by itself, and they're run again and find its answer.
const max_nesting = 64

data Postponed { problem: Problem }

fn Adder.solve(edit self, edit store: Store, goal: Problem) -> Natural {
  draft_count = store.drafts.size
  var current = goal, waiting = List<Problem>()
  loop {
    @depth = 0
    found = @work_out(edit store, current) catch Postponed(deeper) {
      store.drop_drafts(draft_count)
      waiting.push(replace(edit current, deeper.problem))
      continue
    }

    next = waiting.pop() else return found
    @remember(edit store, current, found)
    current = copy next
  }
}

// allow(may-not-terminate): the depth stops at `max_nesting`.
fn Adder.answer(edit self, edit store: Store, problem: Problem) -> Natural {
  if problem.quick_answer() is some(answer) { return answer }
  if problem.is_flat(store) { return problem.flat_answer(edit store) }
  if @answers.get(problem) is some(answer) { return answer }
  if @depth == max_nesting { fail Postponed { problem } }

  @depth += 1
  found = @work_out(edit store, problem)
  @depth -= 1
  @remember(edit store, problem, found)
  found
}

// Adding or subtracting 1 can ripple through every level of a tower, and each new level needs that
// done for its width. So these answers outlive the Adder, or building a tower would be quadratic.
fn Adder.work_out(edit self, edit store: Store, problem: Problem) -> Natural {
  is_add = problem.operation == :add
  (n, change) = if problem.a == one { (problem.b, problem.a) } else { (problem.a, problem.b) }
  if change != one { return @carry_across(edit store, problem) }
  if store.neighbor(n, is_upper: is_add) is some(known) { return known }

  found = @carry_across(edit store, problem)
  if is_add { store.set_neighbors(n, found) } else { store.set_neighbors(found, n) }
  found
}

fn Adder.remember(edit self, edit store: Store, problem: Problem, answer: Natural) {
  store.lend_node()
  @answers[problem] = answer
}

// A comparison remembers one pair in every so many levels that it goes down.
const levels_per_order = 16

// Comparing two towers afresh at each of their levels would take time quadratic in their height.
fn Adder.is_less(edit self, edit store: Store, a: Natural, b: Natural) -> Bool {
  if a == b { return false }

  var pair = (a, b), levels = 0, landmarks = List<(Natural, Natural)>()
  while not pair.0.is_word() and not pair.1.is_word() and not @orders.has(pair) {
    levels += 1
    if levels % levels_per_order == 0 { landmarks.push(pair) }
    pair = deciding_pair(store, pair.0, pair.1)
  }

  is_less = @orders.get(pair) else (compare(store, pair.0, pair.1) < 0)
  for landmark in landmarks {
    store.lend_node()
    @orders[landmark] = is_less
  }

  is_less
}
