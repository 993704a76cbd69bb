// Numbers with few runs are cheap. A sum's scratch numbers and tables are all charged to the
// budget, so a tight budget limits its work, in the same way on every machine.

import giant { Giant, OverBudget, Pool }
import random
import /test/shapes { Sequence, ragged_tower, sequence_start, stacked }

const steps = 100

const sequences: List<Sequence> = [:times_power, :power_plus, :power_minus]

// Returns the last two numbers of a sequence, which take about 2 * steps^2 nodes.
fn last_two(edit pool: Pool, sequence: Sequence) -> (Giant, Giant) {
  var n = sequence_start, previous = n
  for step in 1..=steps {
    previous = replace(edit n, sequence.next(edit pool, n, step))
    pool.keep_only([n, previous])
  }

  (previous, n)
}

test "a step such as n -> n * 2^n takes a few scratch nodes for each step before it" {
  var pool = Pool(max_nodes: 2 * steps * steps + 40 * steps)
  expect last_two(edit pool, each(sequences)) succeeds
}

test "undoing such a step takes nodes in proportion to the number's own" {
  sequence = each(sequences)
  var pool = Pool(max_nodes: 20 * steps * steps)
  (previous, n) = last_two(edit pool, sequence)
  power = pool.power_of_two(previous)
  undone = if sequence == :times_power { pool.shr(n, previous) } else { pool.sub(n, power).abs() }
  expect undone == previous
}

test "such a number loads in twice its own nodes" {
  var pool = Pool(max_nodes: 20 * steps * steps)
  (_, n) = last_two(edit pool, each(sequences))
  pool.keep_only([n])

  var tight = Pool(max_nodes: 2 * pool.node_count())
  expect tight.load(pool.save([n])) succeeds
  expect tight.node_count() == pool.node_count()
}

type Order = rising | falling | shuffled

fn arrange<T>(edit items: List<T>, order: Order, edit rng: random.Rng) {
  match order {
    :rising => {}
    :falling => items.reverse()
    :shuffled => rng.shuffle(edit items)
  }
}

test "towers are added up and taken away in any order, with nodes in proportion to their count" {
  var heights = List.filled_by(steps, at => at + 1), rng = random.new(1)
  arrange(edit heights, each(Order.all), edit rng)

  var pool = Pool(max_nodes: 80 * steps), total = giant.of(0)
  for height in heights {
    total = pool.add(total, pool.tower(height))
    pool.keep_only([total])
  }

  expect pool.shr(total, pool.tower(steps - 1)) == giant.of(1)
  for height in heights {
    total = pool.sub(total, pool.tower(height))
    pool.keep_only([total])
  }

  expect total == giant.of(0)
}

test "a new level of a tower takes no scratch nodes for the levels below it" {
  (factor, lift, offset) = (each(1, 3, 7), each(-3..=3), each(-4..=5))
  var roomy = Pool(max_nodes: 1_000_000)
  _ = ragged_tower(edit roomy, 2 * steps, top: 100, factor, offset, lift)

  var pool = Pool(max_nodes: roomy.node_count() + steps)
  expect ragged_tower(edit pool, 2 * steps, top: 100, factor, offset, lift) succeeds
}

// How the exponents of a sum's terms go up.
const ladders = ["n*2^2^100", "n*n*2^2^100", "2^(2^100 + n)", "2^2^(100 + n)"]

// Some terms are far heavier than the rest, and a stretch of terms is given twice: with the other
// sign, so that they cancel, or filled in between, so that a carry crosses them all.
test "a flat sum takes nodes in proportion to its terms', whichever of them cancel" (seed: u32) {
  var rng = random.new(seed)
  ladder = ladders[rng.below(ladders.size)]
  exponents = List.filled_by(1001, at => ladder.replace("n", "{at + 1}"))
  from = rng.below(500)
  to = from + 300 + rng.below(200)

  var terms = exponents.map(exponent => "2^({exponent})")
  for at in [from - 1, to, rng.below(1000)] {
    if at >= 0 and rng.chance(0.7) { terms.insert(0, "2^({exponents[at]} + 3^8000)") }
  }

  var roomy = Pool(max_nodes: 1_000_000)
  _ = roomy.read(terms.join("+"))

  cancels = rng.chance(0.5)
  for at in from..to {
    terms.push(
      if cancels {
        "(-2^({exponents[at]}))"
      } else {
        "(2^({exponents[at + 1]}) - 2*2^({exponents[at]}))"
      }
    )
  }

  arrange(edit terms, Order.all[rng.below(Order.all.size)], edit rng)
  var pool = Pool(max_nodes: 25 * roomy.node_count())
  expect pool.read(terms.join("+")) succeeds
}

// Returns a number with a one at the top of each gap, from the lowest.
fn with_gaps(edit pool: Pool, gaps: [Giant]) -> Giant {
  stacked(edit pool, gaps.map(gap => pool.power_of_two(pool.sub(gap, giant.of(1)))))
}

// Expects that an operation gives `answer`, in so many times the nodes of that and its operands.
fn expect_cheap(
  take pool: Pool,
  operands: [Giant],
  answer: Giant,
  times: Int,
  operation: fn(edit Pool) -> Giant fails OverBudget,
) {
  pool.keep_only(operands + [answer])
  pool.set_max_nodes(times * pool.node_count())
  expected = pool.save([answer])
  pool.keep_only(operands)
  made = operation(edit pool)
  expect pool.save([made]) == expected
}

// The totals of such gaps have many more runs than each gap does.
const gap_kinds = ["4^n", "2^2^(100 + n)", "2^2^100 + 4^n", "2^2^2^(100 + n)", "3^2000"]

test "getting at any bit of a wide number takes nodes in proportion to its own" (seed: u32) {
  var rng = random.new(seed), pool = Pool(max_nodes: 10_000_000)
  kind = gap_kinds[rng.below(gap_kinds.size)]
  var gaps = List.filled_by(600, at => pool.read(kind.replace("n", "{at + 1}")))
  arrange(edit gaps, Order.all[rng.below(Order.all.size)], edit rng)

  // The bit is at the top of the lowest `count` gaps.
  count = if rng.chance(0.3) { gaps.size } else { 1 + rng.below(gaps.size) }
  n = with_gaps(edit pool, gaps)
  at = pool.sub(pool.bit_length(with_gaps(edit pool, gaps[..count])), giant.of(1))
  bit = pool.power_of_two(at)
  high = with_gaps(edit pool, [giant.of(1)] + gaps[count..])
  expect_cheap(pool, [n, at], high, times: 15, (edit tight) => tight.shr(n, at))
  for signed in [bit, bit.neg()] {
    total = pool.add(n, signed)
    expect_cheap(pool, [n, signed], total, times: 15, (edit tight) => tight.add(n, signed))
  }
}

type Offset = Int where -5 <= it <= 5

// Such a number's width has far more runs than it does, and those of every level below.
test "sums and shifts of a nested number take nodes in proportion to its own" (offset: Offset) {
  less = giant.of(each(0, 1))
  var pool = Pool(max_nodes: 10_000_000), n = giant.of(3), previous = n
  for _ in 0..30 {
    previous = replace(edit n, pool.add(pool.shl(pool.sub(n, less), n), giant.of(offset)))
  }

  high = pool.sub(previous, less)
  for factor in [3, 1001] {
    product =
      pool.add(pool.shl(pool.mul(high, giant.of(factor)), previous), giant.of(factor * offset))
    expect_cheap(pool, [n], product, times: 6, (edit tight) => tight.mul(n, giant.of(factor)))
  }

  undone = pool.sub(high, giant.of(Int(offset < 0)))
  expect_cheap(pool, [n, previous], undone, times: 6, (edit tight) => tight.shr(n, previous))

  top = pool.sub(pool.bit_length(n), giant.of(1))
  expect_cheap(pool, [n, top], giant.of(1), times: 6, (edit tight) => tight.shr(n, top))

  for addend in [giant.of(5), previous, previous.neg()] {
    total = pool.add(n, addend)
    expect_cheap(pool, [n, addend], total, times: 6, (edit tight) => tight.add(n, addend))
    expect_cheap(pool, [total, n], addend, times: 6, (edit tight) => tight.sub(total, n))
  }
}
