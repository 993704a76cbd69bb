// Adds and subtracts, carrying across whole runs at once.
//
// The operands are cut into stretches in which neither one's digit changes, and each stretch gives
// at most two runs. Cutting and joining runs takes the same arithmetic, on their lengths.
//
// This file has the entry points, and the Adder, which remembers that arithmetic and keeps it off
// the stack. Flat numbers go to flat_sum.stet instead. For the rest, there are five parts:
// - spans.stet does the arithmetic on lengths, for all the others. It asks the Adder for the sums
//   that it can't keep in an offset, which is how a sum goes down a level.
// - stretches.stet is the main loop, which crosses one stretch at a time. That alone gives the
//   right answer, but makes a new length for each huge run, meaning one of over 2^61 bits.
// - shortcuts.stet is called after each stretch, and crosses many runs at once where it can. Those
//   are runs that lie under one run of the other operand, or that both operands have.
// - cutting.stet finds how many runs lie under that one. A right shift uses it too.
// - positions.stet measures many runs together, for both of those.
//
// The last three are full of guesses. A bad one costs time and nodes, but never changes an answer.

part sum/spans, sum/stretches, sum/shortcuts, sum/positions, sum/cutting

import ./column { Operation, column, passes_carry }
import ./flat_sum { is_flat }
import ./natural { Natural, max_word, one, word, zero }
import ./order { are_ordered, compare, deciding_pair }
import ./runs { Runs }
import ./spelling { Bits, lengths_of, low_runs, no_runs_or_all, one_more_run, spelled, width_of }
import ./store { OverBudget, Store, one_form }
import ./values { Values }

pub fn add(edit store: Store, a: Natural, b: Natural) -> Natural {
  proved require store.holds(a) and store.holds(b)
  claim store.follows(old store, succeeds)
  claim if succeeds {
    store.holds(result) and store.value(result) == store.value(a) + store.value(b)
  }

  claim if is_sure_to_fit(:add, (old store).value(a), (old store).value(b), (old store).room()) {
    succeeds
  }

  solve(edit store, Problem { operation: :add, a, b })
}

// `a` mustn't be less than `b`.
pub fn subtract(edit store: Store, a: Natural, b: Natural) -> Natural {
  proved require store.holds(a) and store.holds(b)
  claim store.follows(old store, succeeds)
  claim if succeeds {
    store.holds(result) and store.value(result) == store.value(a) - store.value(b)
  }

  claim if is_sure_to_fit(
    :subtract,
    (old store).value(a),
    (old store).value(b),
    (old store).room(),
  ) {
    succeeds
  }

  claim if a.is_word() { store.room() == (old store).room() }

  solve(edit store, Problem { operation: :subtract, a, b })
}

// The operands and the answer are all words, or the operands are flat and there's room to spare.
pub spec fn is_sure_to_fit(operation: Operation, a: Int, b: Int, room: Int) -> Bool {
  max(max(a, b), operation.of(a, b)) <= max_word or flat_sum.has_room(a, b, room)
}

data Problem { operation: Operation, a: Natural, b: Natural }

spec fn Problem.is_in(self, values: Values) -> Bool { values.of(@a) >= 0 and values.of(@b) >= 0 }

spec fn Problem.has_answer(self, values: Values, n: Natural) -> Bool {
  values.of(n) >= 0 and values.of(n) == @operation.of(values.of(@a), values.of(@b))
}

// Returns the answer if it can be had without looking at any runs.
inline fn Problem.quick_answer(self, _store: Store) -> Natural? {
  proved require @is_in(_store.values)
  claim if result is some(n) { @has_answer(_store.values, n) }

  if @b == zero { return @a }

  match @operation {
    :add if @a == zero => @b
    :add if @a.is_word() and @b.bits <= max_word - @a.bits => word(@a.bits + @b.bits)
    :subtract if @a == @b => zero
    :subtract if @a.is_word() => word(@a.bits - @b.bits)
    else => none
  }
}

fn Problem.is_flat(self, store: Store) -> Bool { is_flat(store, @a) and is_flat(store, @b) }

fn Problem.flat_answer(self, edit store: Store) -> Natural {
  proved require @is_in(store.values)

  flat_sum.carry_across(edit store, @operation, @a, @b)
}

inline fn solve(edit store: Store, problem: Problem) -> Natural {
  proved require problem.is_in(store.values)
  claim store.follows(old store, succeeds)
  claim if succeeds { problem.has_answer(store.values, result) }
  claim if is_sure_to_fit(
    problem.operation,
    (old store).value(problem.a),
    (old store).value(problem.b),
    (old store).room(),
  ) {
    succeeds
  }

  if problem.quick_answer(store) is some(answer) { return answer }
  if problem.is_flat(store) { return problem.flat_answer(edit store) }

  store.scoped((edit inner) => {
    var adder = Adder()
    outermost(() => adder.answer(edit inner, problem))
  })
}

// The state of one sum or difference, including the arithmetic on its lengths. Related sums can
// share one, so that they share that arithmetic. Its scratch numbers last until the scope ends.
pub type Adder {
  // Each level of a tower asks the same few questions of the level below, several times over, so
  // without this the work would be exponential in the height. An entry is charged as one node.
  answers: Map<Problem, Natural> = Map(),

  // Whether the first of a pair is the lesser. An entry is charged as one node.
  orders: Map<(Natural, Natural), Bool> = Map(),

  caller: Caller = Caller { depth: 0, waits_below: Int.max_value() },
  postponed: List<Problem> = [],  // Each is needed by the one before it.
}

pub fn Adder.new() -> Adder {
  claim every values: Values { result.is_right(values) }

  Adder {}
}

pub fn Adder.add(edit self, edit store: Store, a: Natural, b: Natural) -> Natural {
  proved require @is_right(store.values) and store.holds(a) and store.holds(b)
  claim @is_right(store.values) and store.follows(old store, succeeds)
  claim if succeeds {
    store.holds(result) and store.value(result) == store.value(a) + store.value(b)
  }

  outermost(() => @answer(edit store, Problem { operation: :add, a, b }))
}

// All that it remembers is true.
pub spec fn Adder.is_right(self, values: Values) -> Bool {
  are_right(@answers, @orders, @postponed, values)
}

spec fn are_right(
  answers: Map<Problem, Natural>,
  orders: Map<(Natural, Natural), Bool>,
  postponed: [Problem],
  values: Values,
) -> Bool {
  opaque

  (every problem: Problem {
    if answers.get(problem) is some(n) { problem.is_in(values) and problem.has_answer(values, n) }
  })
    and (every pair: (Natural, Natural) {
      if orders.get(pair) is some(is_less) { are_ordered(values, pair.0, pair.1, is_less) }
    })
    and every problem in postponed { problem.is_in(values) }
}

proof fn tables_stay_right(
  answers: Map<Problem, Natural>,
  orders: Map<(Natural, Natural), Bool>,
  postponed: [Problem],
  later: Values,
  earlier: Values,
) {
  about are_right(answers, orders, postponed, earlier), later.extends(earlier)
  claim if are_right(answers, orders, postponed, earlier) and later.extends(earlier) {
    are_right(answers, orders, postponed, later)
  }
}

// A tower can be taller than the stack is deep. So a problem at this depth is postponed, along with
// the calls that led to it. They're abandoned, and then run again one by one, the deepest first.
const max_nesting = 64

data Postponed {}

// The call that needs a problem's answer. Abandoning a wide call for each of its lengths would take
// quadratic time. So once it's run again, it waits for the postponed problems that have under half
// of its runs. Calls that wait are ever narrower, so they can't fill the stack.
data Caller { depth: Size, waits_below: Int }

// allow(may-not-terminate): the depth stops at `max_nesting`.
fn Adder.solve(edit self, edit store: Store, goal: Problem) -> Natural {
  proved require @is_right(store.values) and goal.is_in(store.values)
  claim @is_right(store.values) and store.follows(old store, succeeds)
  claim if succeeds { goal.has_answer(store.values, result) }

  caller = @caller
  earlier_count = @postponed.size
  draft_count = store.drafts.size
  var is_retry = false
  loop {
    invariant @is_right(store.values) and store.follows(old store, true)

    postponed = @postponed[earlier_count..].last()
    current = postponed else goal
    run_count = if is_retry { store.run_count(current.a) + store.run_count(current.b) } else { 0 }
    if caller.depth == max_nesting or (is_retry and run_count >= caller.waits_below) {
      @postponed.insert(earlier_count, goal)
      fail Postponed {}
    }

    @caller = Caller { depth: caller.depth + 1, waits_below: run_count / 2 }
    found = @work_out(edit store, current) catch Postponed(_) {
      store.drop_drafts(draft_count)
      is_retry = true
      continue
    }

    @caller = caller
    if postponed is none { return found }
    _ = @postponed.pop()
    @remember(edit store, current, found)
  }
}

// Makes a call to an Adder from outside it, where no problem is left postponed.
inline fn outermost<R: Owned>(call: fn() -> R fails OverBudget | Postponed) -> R {
  call() catch Postponed(_) { panic("the outermost caller waits for every problem") }
}

// A flat problem with fewer nodes than this is about as quick to work out again as to remember.
const min_remembered_nodes = 64

fn Adder.answer(edit self, edit store: Store, problem: Problem) -> Natural {
  proved require @is_right(store.values) and problem.is_in(store.values)
  claim @is_right(store.values) and store.follows(old store, succeeds)
  claim if succeeds { problem.has_answer(store.values, result) }

  if problem.quick_answer(store) is some(answer) { return answer }
  are_flat = problem.is_flat(store)
  nodes = node_count(store, problem.a) + node_count(store, problem.b)
  if are_flat and nodes < min_remembered_nodes { return problem.flat_answer(edit store) }
  if @answers.get(problem) is some(answer) { return answer }

  found = if are_flat { problem.flat_answer(edit store) } else { @solve(edit store, problem) }
  @remember(edit store, problem, found)
  found
}

// Even adding 2 can ripple through every level of a tower, and building or printing one does that
// for each level. So answers outlive the Adder where they can, or those would take quadratic time.
fn Adder.work_out(edit self, edit store: Store, problem: Problem) -> Natural {
  proved require @is_right(store.values) and problem.is_in(store.values)
  claim @is_right(store.values) and store.follows(old store, succeeds)
  claim if succeeds { problem.has_answer(store.values, result) }

  if store.recall(problem.operation, problem.a, problem.b) is some(known) { return known }

  found = @carry_across(edit store, problem)
  store.note(problem.operation, problem.a, problem.b, found)
  found
}

fn Adder.remember(edit self, edit store: Store, problem: Problem, answer: Natural) {
  proved require @is_right(store.values) and problem.is_in(store.values)
  proved require problem.has_answer(store.values, answer)
  claim @is_right(store.values)

  store.lend_node()
  @answers[problem] = answer
}

// A comparison remembers one pair in every so many levels that it goes down.
const levels_per_order = 16

// Comparing two towers afresh at each of their levels would take time quadratic in their height.
pub fn Adder.is_less(edit self, edit store: Store, a: Natural, b: Natural) -> Bool {
  proved require @is_right(store.values) and store.holds(a) and store.holds(b)
  claim @is_right(store.values)
  claim if succeeds { result == (store.value(a) < store.value(b)) }

  if a == b { return false }
  proof one_form(store, a, b)

  spec answer = store.value(a) < store.value(b)
  var pair = (a, b), levels = 0, landmarks = List<(Natural, Natural)>()
  while not pair.0.is_word() and not pair.1.is_word() and not @orders.has(pair) {
    invariant are_ordered(store.values, pair.0, pair.1, answer)
    invariant every landmark in landmarks {
      are_ordered(store.values, landmark.0, landmark.1, answer)
    }

    levels += 1
    if levels % levels_per_order == 0 { landmarks.push(pair) }
    pair = deciding_pair(store, pair.0, pair.1)
  }

  is_less = @orders.get(pair) else (compare(store, pair.0, pair.1) < 0)
  for landmark in landmarks {
    invariant @is_right(store.values)

    store.lend_node()
    @orders[landmark] = is_less
  }

  is_less
}
