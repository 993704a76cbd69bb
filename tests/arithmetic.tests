// Compares each operation with ordinary binary arithmetic.

import big
import giant { Pool }
import ./samples { Sample, edge_values, expect_value }

fn expect_agreement(x: big.Integer, y: big.Integer) {
  var pool = Pool(max_nodes: 1_000_000)
  a = pool.from_big(x)
  b = pool.from_big(y)
  expect (a == b) == (x == y)
  expect pool.compare(a, b) == x.compare(y)
  expect_value(edit pool, pool.add(a, b), x.add(y))
  expect_value(edit pool, pool.sub(a, b), x.sub(y))
}

test "every pair of numbers at the edges of a word" {
  values = edge_values()
  for x in values {
    for y in values { expect_agreement(x, y) }
  }
}

test "any two numbers" (x: Sample, y: Sample) { expect_agreement(x.value(), y.value()) }

test "numbers that share their highest bits" (top: Sample, x: Sample, y: Sample) {
  low_bits = max(x.value().magnitude.bit_length(), y.value().magnitude.bit_length())
  high = top.value().shl(low_bits)
  expect_agreement(high.add(x.value()), high.add(y.value()))
}
