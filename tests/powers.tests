import big
import giant { Giant, OverBudget, Pool }
import ./samples { Sample, edge_values, expect_value }

type Exponent = Int where 0 <= it <= 9

test "powers agree with binary" (sample: Sample, exponent: Exponent) {
  var pool = Pool(max_nodes: 1_000_000)
  power = pool.pow(pool.from_big(sample.value()), giant.of(exponent))
  expect_value(edit pool, power, sample.value().pow(exponent))
}

test "powers of numbers at the edges of a word agree with binary" {
  var pool = Pool(max_nodes: 1_000_000)
  exponent = each(0, 1, 2, 3, 7, 62, 63, 64)
  for value in edge_values() {
    expect_value(edit pool, pool.pow(pool.from_big(value), giant.of(exponent)), value.pow(exponent))
  }
}

// Its first powers are sparse and its later ones are dense, so both ways of going up are used.
test "powers of a number with long runs agree with binary" {
  var pool = Pool(max_nodes: 1_000_000)
  value = big.Integer.from_int(1).shl(500).add_int(each(-1, 3))
  exponent = each(13, 64, 101)
  expect_value(edit pool, pool.pow(pool.from_big(value), giant.of(exponent)), value.pow(exponent))
}

test "a power that's a plain word needs no nodes" {
  var pool = Pool(max_nodes: 0)
  for base in -40..=40 {
    for exponent in 0..=64 {
      expected = base.checked_pow(exponent) else break
      expect pool.pow(giant.of(base), giant.of(exponent)) == giant.of(expected)
    }
  }
}

fn plus(edit pool: Pool, n: Giant, small: Int) -> Giant { pool.add(n, giant.of(small)) }

test "a giant base, and giant exponents of 0 and of powers of two" {
  var pool = Pool(max_nodes: 1_000_000)
  t = pool.tower(6)
  cube = pool.pow(plus(edit pool, t, 1), giant.of(3))
  expect pool.text(cube) == "2^(3*2^65536) + 3*2^2^65537 + 3*2^2^65536 + 1"
  expect pool.text(pool.pow(giant.of(4), pool.tower(5))) == "2^2^65537"
  expect pool.text(pool.pow(t.neg(), plus(edit pool, t, 1))) == "-2^(2^(2^65536 + 65536) + 2^65536)"

  even = pool.tower(2, top: giant.of(100))
  expect pool.pow(giant.of(-1), plus(edit pool, even, 1)) == giant.of(-1)
  expect pool.pow(giant.of(-1), even) == giant.of(1) and pool.pow(giant.of(1), even) == giant.of(1)
  expect pool.pow(giant.of(0), even) == giant.of(0)
  expect pool.pow(giant.of(0), giant.of(0)) == giant.of(1)
}

// With this budget, a call that began to multiply would never finish.
test "any other base to the 2^63 or more is over budget at once" {
  var pool = Pool(max_nodes: 1 << 56)
  base = each(giant.of(3), giant.of(-6), giant.of(5), plus(edit pool, pool.tower(6), 1))
  exponent = each(giant.of(Int.min_value()).abs(), pool.tower(5))
  expect pool.pow(base, exponent) fails OverBudget { .. }
}

test "a power that could never fit stops at the budget" {
  var pool = Pool(max_nodes: 5000)
  base = each(giant.of(3), plus(edit pool, pool.tower(6), 1))
  used = pool.node_count()
  expect pool.pow(base, giant.of(each(1 << 40, Int.max_value()))) fails OverBudget { .. }
  expect pool.node_count() == used
}

test "a power doesn't keep the lower ones that led to it" {
  var roomy = Pool(max_nodes: 1_000_000)
  _ = roomy.pow(plus(edit roomy, roomy.tower(6), 1), giant.of(100))

  var pool = Pool(max_nodes: 6 * roomy.node_count())
  expect pool.pow(plus(edit pool, pool.tower(6), 1), giant.of(100)) succeeds
}

test "many short runs on both sides of a giant one have one square, however it's worked out" {
  var pool = Pool(max_nodes: 1_000_000)
  a = pool.read("3^2000*2^2^100+5^1000")
  square = pool.mul(a, a)
  expect pool.run_lengths(square).size == 8223
  expect pool.pow(a, giant.of(2)) == square
  expect pool.read("3^4000*2^2^101+2*3^2000*5^1000*2^2^100+5^2000") == square
}
