// Tests numbers that are far too long for binary, against the plain model.

import giant { Giant, Pool }
import random
import ./expressions
import ./plain { Sum }
import /test/shapes { ragged_tower }

// One value, as the package has it and as the model does.
data Both { real: Giant, model: Sum }

// Reads a number's runs into the model, and expects that it's in the one form for its value.
fn value_of(pool: Pool, n: Giant) -> Sum {
  if n.to_int() is some(small) { return plain.of(small) }

  // From the top down, the ends of the runs are added and subtracted in turn. If the lowest run is
  // of ones, then bit 0 is such an end too.
  lengths = pool.run_lengths(n)
  var value = plain.of(lengths.size % 2), width = plain.of(0)
  for length in lengths {
    expect length.sign() == 1
    width = width.add(value_of(pool, length))
    value = plain.of(1).shl(width).sub(value)
  }

  expect value_of(pool, pool.bit_length(n)) == width
  expect value.compare(plain.of(Int.max_value())) > 0
  if n.sign() < 0 { value.neg() } else { value }
}

// Builds a model's value by another route than the one that first gave it.
fn from_terms(edit pool: Pool, model: Sum) -> Giant {
  var total = giant.of(0)
  for term in model.terms {
    total = pool.add(total, pool.shl(giant.of(term.sign), from_terms(edit pool, term.exponent)))
  }

  total
}

type Step = add | sub | mul | shl | shr | power

fn apply(edit pool: Pool, step: Step, a: Both, b: Both) -> Both {
  (real, model) = match step {
    :add => (pool.add(a.real, b.real), a.model.add(b.model))
    :sub => (pool.sub(a.real, b.real), a.model.sub(b.model))
    :mul => (pool.mul(a.real, b.real), a.model.mul(b.model))
    :shl => (pool.shl(a.real, b.real.abs()), a.model.shl(b.model.abs()))
    :shr => (pool.shr(a.real, b.real.abs()), a.model.shr(b.model.abs()))
    :power => (pool.power_of_two(a.real.abs()), plain.of(1).shl(a.model.abs()))
  }

  Both { real, model }
}

fn expect_agreement(edit pool: Pool, both: Both) {
  expect value_of(pool, both.real) == both.model
  expect from_terms(edit pool, both.model) == both.real
  expect expressions.evaluate(edit pool, pool.text(both.real)) == both.real
  expect pool.read(pool.text(both.real)) == both.real

  var fresh = Pool(max_nodes: 1_000_000)
  loaded = fresh.load(pool.save([both.real]))
  expect value_of(fresh, loaded[0]) == both.model
}

fn small(value: Int) -> Both { Both { real: giant.of(value), model: plain.of(value) } }

// As lengths, the large ones are at the limits of a word and of a span's offset.
const seeds = [1, 2, 3, -5, 63, 64, 1 << 61, (1 << 61) + 1, Int.max_value(), Int.min_value()]

test "chains of operations agree with the model, while other numbers are freed" (seed: u32) {
  run_chain(seed, steps: 10)
}

// These seeds are fixed, because an unlucky long chain could take the model a very long time.
test "longer chains agree with the model" { run_chain(each(0..1000), steps: 18) }

fn run_chain(seed: Int, steps: Size) {
  var rng = random.new(seed), pool = Pool(max_nodes: 1_000_000), held = List<Both>()
  for _ in 0..4 { held.push(small(seeds[rng.below(seeds.size)])) }
  for _ in 0..steps {
    a = held[rng.below(held.size)]
    b = held[rng.below(held.size)]
    made = apply(edit pool, Step.all[rng.below(Step.all.size)], a, b)
    expect_agreement(edit pool, made)
    for other in held {
      expect pool.compare(made.real, other.real) == made.model.compare(other.model)
    }

    if rng.chance(0.7) { held.push(made) } else { held[rng.below(held.size)] = made }
    pool.keep_only(held.map(both => both.real))
  }
}

test "a giant run is worn down by runs that each fit in its offset" {
  var pool = Pool(max_nodes: 100_000), stripes = small(1)
  length = small((1 << 61) + each(-1, 0, 1))
  for _ in 0..9 {
    stripes = apply(edit pool, :add, apply(edit pool, :shl, stripes, length), small(1))
  }

  exponent = apply(edit pool, :add, small(Int.max_value()), small(each(2, Int.max_value())))
  power = apply(edit pool, :power, exponent, exponent)
  expect_agreement(edit pool, apply(edit pool, each(Step.add, Step.sub), power, stripes))
  expect_agreement(edit pool, apply(edit pool, :shr, stripes, exponent))
}

// How the exponents of a number's terms go up.
type Ladder = even_steps | powers | towers

fn rungs(ladder: Ladder, count: Size) -> List<Sum> {
  step = plain.of(1).shl(plain.of(70))
  var all: List<Sum> = [plain.of(0), plain.of(5), step]
  while all.size < count {
    last = all[all.size - 1]
    all.push(match ladder {
      :even_steps => last.add(step)
      :powers => last.shl(plain.of(3))
      :towers => plain.of(1).shl(last)
    })
  }

  all
}

// The rungs are dealt out in blocks, to one number, the other or both. So one run often covers many
// of the other number's, and the two often have many in common.
test "numbers with many giant runs agree with the model" {
  var rng = random.new(each(0..40)), pool = Pool(max_nodes: 1_000_000)
  ladder = each(Ladder.all)
  var x = plain.of(0), y = plain.of(0), owner = rng.below(3)
  for exponent in rungs(ladder, if ladder == :towers { 10 } else { 24 }) {
    if rng.chance(0.2) { owner = rng.below(3) }
    term = plain.of(rng.below(8) * 2 - 7).shl(exponent)
    if owner != 0 { x = x.add(term) }
    if owner != 1 { y = y.add(term) }
  }

  a = Both { real: from_terms(edit pool, x), model: x }
  b = Both { real: from_terms(edit pool, y), model: y }
  for step in [Step.add, Step.sub] { expect_agreement(edit pool, apply(edit pool, step, a, b)) }
  expect pool.add(pool.sub(a.real, b.real), b.real) == a.real

  count = (rng.choice(y.terms) else return).exponent
  expect pool.shr(a.real, from_terms(edit pool, count)) == from_terms(edit pool, x.shr(count))
}

test "sums on both sides of the widest flat number" {
  var pool = Pool(max_nodes: 10_000)
  width = small((1 << 62) + each(-1, 0, 1))
  ones = apply(edit pool, :sub, apply(edit pool, :power, width, width), small(1))
  step = each(Step.add, Step.sub, Step.mul)
  for other in [ones, small(1), small(6)] {
    expect_agreement(edit pool, apply(edit pool, step, ones, other))
  }
}

test "short runs under a giant one take no scratch numbers each" {
  var pool = Pool(max_nodes: 100_000), stripes = giant.of(1)
  for doubling in 1..=14 {
    stripes = pool.add(stripes, pool.shl(stripes, giant.of(1 << doubling)))
  }

  pool.keep_only([stripes])
  expect pool.node_count() == 32_767

  total = pool.add(pool.tower(7), stripes)
  expect pool.shr(total, pool.tower(6)) == giant.of(1)
}

test "sums and products of tall towers take nodes in proportion to their height" {
  height = each(5, 63, 64, 65, 70, 300)
  var pool = Pool(max_nodes: 500 * height)
  a = ragged_tower(edit pool, height, top: 3)
  b = ragged_tower(edit pool, height, top: 4)
  c = pool.tower(height, top: giant.of(5))
  expect pool.compare(a, b) == -1
  expect pool.add(pool.sub(a, b), b) == a
  expect pool.add(pool.add(a, b), c) == pool.add(a, pool.add(b, c))
  expect pool.sub(pool.sub(a, b), c) == pool.sub(a, pool.add(c, b))
  expect pool.add(a, a) == pool.shl(a, giant.of(1))
  expect pool.shr(pool.shl(a, b), b) == a
  expect pool.mul(pool.add(a, b), pool.sub(a, b)) == pool.sub(pool.mul(a, a), pool.mul(b, b))
}

// Written out as a tree, this number would have more than 2^60 nodes.
test "a number whose lengths share their parts is cheap" {
  var pool = Pool(max_nodes: 100_000), older = giant.of(1), newer = giant.of(2)
  for _ in 0..100 {
    (older, newer) = (newer, pool.add(pool.power_of_two(newer), pool.power_of_two(older)))
  }

  expect pool.add(pool.sub(newer, older), older) == newer
  expect pool.text(newer, max_size: 10_000) fails giant.TooLong { max_size: 10_000 }
}

test "a shift by a negative giant count goes the other way, and rounds down" {
  var pool = Pool(max_nodes: 1_000_000)
  count = pool.read("-2^100")
  (text, shifted) = each(("-2^2^100 - 1", -2), ("-2^2^100", -1), ("2^2^100 + 1", 1))
  expect pool.shl(pool.read(text), count) == giant.of(shifted)
  expect pool.text(pool.shr(giant.of(3), count)) == "3*2^2^100"
}
