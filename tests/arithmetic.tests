// Compares each operation with ordinary binary arithmetic.

import big
import giant { Pool }
import random
import ./samples { Sample, edge_values, expect_value }

fn expect_agreement(x: big.Integer, y: big.Integer) {
  var pool = Pool(max_nodes: 1_000_000)
  a = pool.from_big(x)
  b = pool.from_big(y)
  expect (a == b) == (x == y)
  expect pool.compare(a, b) == x.compare(y)
  expect_value(edit pool, pool.add(a, b), x.add(y))
  expect_value(edit pool, pool.sub(a, b), x.sub(y))
  expect_value(edit pool, pool.mul(a, b), x.mul(y))

  // Flat numbers have a loop of their own, so lift them to where the general one does the work.
  lift = pool.tower(6)
  high_a = pool.shl(a, lift)
  high_b = pool.shl(b, lift)
  expect pool.compare(high_a, high_b) == x.compare(y)
  expect pool.add(high_a, high_b) == pool.shl(pool.from_big(x.add(y)), lift)
  expect pool.sub(high_a, high_b) == pool.shl(pool.from_big(x.sub(y)), lift)
  expect pool.mul(high_a, b) == pool.shl(pool.from_big(x.mul(y)), lift)
}

test "every pair of numbers at the edges of a word" {
  values = edge_values()
  for x in values {
    for y in values { expect_agreement(x, y) }
  }
}

test "any two numbers" (x: Sample, y: Sample) { expect_agreement(x.value(), y.value()) }

test "numbers that share their highest bits" (top: Sample, x: Sample, y: Sample) {
  low_bits = max(x.value().magnitude.bit_length(), y.value().magnitude.bit_length())
  high = top.value().shl(low_bits)
  expect_agreement(high.add(x.value()), high.add(y.value()))
}

test "numbers with a long run in the middle" (high: i16, low: i16, y: Sample) {
  expect_agreement(big.Integer.from_int(high).shl(200_000).add_int(low), y.value())
}

fn expect_shifts(x: big.Integer, count: Size) {
  var pool = Pool(max_nodes: 1_000_000)
  n = pool.from_big(x)
  expect_value(edit pool, pool.shl(n, giant.of(count)), x.shl(count))
  expect_value(edit pool, pool.shr(n, giant.of(count)), x.shr(count))
  expect_value(edit pool, pool.shl(n, giant.of(-count)), x.shr(count))
  expect_value(edit pool, pool.shr(n, giant.of(-count)), x.shl(count))
}

test "shifts across the edges of a word" {
  for x in edge_values() {
    for count in [0, 1, 2, 31, 62, 63, 64, 65, 127, 128, 129] { expect_shifts(x, count) }
  }
}

test "any shift" (x: Sample, count: u8) { expect_shifts(x.value(), count) }

test "the towers that binary can hold" {
  var pool = Pool(max_nodes: 100)
  for height, value in [1, 2, 4, 16, 65_536] { expect pool.tower(height) == giant.of(value) }
  expect_value(edit pool, pool.tower(5), big.Integer.from_int(1).shl(65_536))
  expect_value(edit pool, pool.tower(3, top: giant.of(3)), big.Integer.from_int(1).shl(256))
  expect pool.power_of_two(giant.of(0)) == giant.of(1)
}

// Returns a number with long runs of either digit among its short ones, or with none.
fn mostly_short(edit rng: random.Rng) -> big.Integer {
  var value = big.Integer.from_int(0)
  for _ in 0..=rng.below(3) {
    part = big.Integer.from_int(if rng.chance(0.5) { 3 } else { -3 }).pow(50 + rng.below(400))
    value = value.shl(2000 + rng.below(1000)).add(part)
  }

  value.shl(rng.below(2) * 3000)
}

test "numbers with a few long runs among many short ones" {
  var rng = random.new(each(0..40))
  expect_agreement(mostly_short(edit rng), mostly_short(edit rng))
}
