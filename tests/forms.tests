import big
import giant { Pool }
import sim
import tasks
import ./samples { Sample, edge_values, expect_value }

test "any Int is a plain word" (value: Int) {
  pool = Pool(max_nodes: 0)
  expect pool.to_big(giant.of(value), max_bits: 64) == big.Integer.from_int(value)
}

test "numbers at the edges of a word come back as they went in" {
  var pool = Pool(max_nodes: 1000)
  for value in edge_values() {
    n = pool.from_big(value)
    expect_value(edit pool, n, value)
    expect_value(edit pool, n.neg(), value.neg())
    expect_value(edit pool, n.abs(), value.abs())
    if value.to_int() is some(small) { expect n == giant.of(small) }
  }
}

test "a number comes back as it went in" (sample: Sample) {
  var pool = Pool(max_nodes: 100_000)
  n = pool.from_big(sample.value())
  expect_value(edit pool, n, sample.value())
  expect pool.run_lengths(n).size == sample.runs.size
}

test "runs are listed from the lowest" {
  var pool = Pool(max_nodes: 10)
  expect pool.run_lengths(giant.of(0b1110_0100)) == [2, 1, 2, 3].map(giant.of)

  n = pool.from_big(big.Integer.from_int(0b1101).shl(100))
  expect pool.run_lengths(n) == [100, 1, 1, 2].map(giant.of) and pool.node_count() == 4
  expect pool.to_big(n, max_bits: 103) is none and pool.to_big(n, max_bits: 104) is not none
}

test "a pool knows the numbers that aren't its own" {
  var pool = Pool(max_nodes: 10), other = Pool(max_nodes: 10)
  freed = pool.from_big(big.Integer.from_int(1).shl(100))
  kept = pool.from_big(big.Integer.from_int(1).shl(200))
  foreign = other.from_big(big.Integer.from_int(1).shl(300))
  expect not pool.has(foreign)

  pool.keep_only([kept])
  expect pool.has(kept) and not pool.has(freed) and pool.node_count() == 2
  sim.allow_panics(1)
  expect tasks.isolated(() => pool.bit_length(freed)) fails _
}

// A length's hash once canceled that of the runs below it, so all of these had the same one.
test "numbers whose top run spells their lower runs aren't mistaken for each other" {
  var pool = Pool(max_nodes: 100), other = Pool(max_nodes: 100)
  _ = ones_above_zeros(edit pool, 100)
  expect not pool.has(ones_above_zeros(edit other, 200))
}

// Returns the number whose runs are `zeros` and 2^zeros - 1.
fn ones_above_zeros(edit pool: Pool, zeros: Int) -> giant.Giant {
  one = giant.of(1)
  length = pool.sub(pool.power_of_two(giant.of(zeros)), one)
  pool.shl(pool.sub(pool.power_of_two(length), one), giant.of(zeros))
}

test "equal numbers are one key in a Set" {
  var pool = Pool(max_nodes: 100)
  n = pool.tower(7)
  doubles = [pool.add(n, n), pool.mul(n, giant.of(2)), pool.shl(n, giant.of(1))]
  expect Set.of(doubles).size == 1
}
