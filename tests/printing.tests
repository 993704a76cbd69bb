import big
import giant { OverBudget, Pool, TooLong }
import ./expressions { evaluate }
import ./samples { Sample, edge_values }

test "these print just as they're written" {
  var pool = Pool(max_nodes: 10_000)
  text = each(
    "0",
    "-9223372036854775808",
    "340282366920938463463374607431768211455",
    "2^128",
    "-2^128 - 1",
    "2^136279841 - 1",
    "3*2^402653211 - 2",
    "-5*2^1000 + 2^500 - 1048577",
    "2^1000 + 1000000000000000000000000000000",
    "2^9223372036854775808",
    "2^2^64",
    "2^(2^64 - 1)",
    "2^2^2^65536 - 2^2^65536 + 7",
    "-3*2^(2^(2^70 + 1) - 2^100) + 2^(5*2^64)",
  )

  n = evaluate(edit pool, text)
  expect pool.text(n) == text and pool.read(text) == n
  expect pool.text(n, max_size: text.size) == text
  expect pool.text(n, max_size: text.size - 1) fails TooLong { .. }
}

fn expect_exact_text(value: big.Integer) {
  var pool = Pool(max_nodes: 1_000_000)
  n = pool.from_big(value)
  expect pool.text(n, decimal_bits: value.magnitude.bit_length()) == value.decimal()
  expect evaluate(edit pool, pool.text(n, decimal_bits: 0)) == n
  expect pool.read(value.decimal()) == n and pool.read(pool.text(n, decimal_bits: 0)) == n
}

test "both forms of any number are exact" (sample: Sample) { expect_exact_text(sample.value()) }

test "both forms are exact at the edges of a word, and where coefficients overflow" {
  for value in edge_values() { expect_exact_text(value) }
  for power in 70..200 {
    expect_exact_text(big.Integer.from_int(-3).pow(power).shl(power % 20))
  }
}

test "a number in a full pool can be printed" {
  var pool = Pool(max_nodes: 50)
  n = pool.sub(pool.tower(6), giant.of(1))
  for at in 0..50 - pool.node_count() {
    _ = pool.from_big(big.Integer.from_int(1).shl(100 + at).sub_int(1))
  }

  expect pool.add(n, n) fails OverBudget { .. }
  expect pool.node_count() == 50 and pool.text(n) == "2^2^65536 - 1"
}

test "a decimal that can't fit is refused before it's expanded" {
  var pool = Pool(max_nodes: 10)
  n = pool.power_of_two(giant.of(1 << 50))
  expect pool.text(n, decimal_bits: 1 << 56) fails TooLong { .. }
}

test "the limit on a text is 16 MiB unless another is given" {
  var pool = Pool(max_nodes: 10)
  n = pool.power_of_two(giant.of(1 << 50))
  expect pool.text(n, decimal_bits: 1 << 56) fails TooLong { max_size: 16_777_216 }
}

test "any text is refused only if it's longer than the limit" (sample: Sample, decimal_bits: u16) {
  var pool = Pool(max_nodes: 1_000_000)
  low = pool.from_big(sample.value())
  for n in [low, pool.add(pool.shl(low, low.abs()), low)] {
    text = pool.text(n, decimal_bits)
    expect pool.text(n, decimal_bits, max_size: text.size) == text
    expect pool.text(n, decimal_bits, max_size: text.size - 1) fails TooLong { .. }
  }
}
