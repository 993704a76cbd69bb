import giant { Malformed, NegativeExponent, OverBudget, Pool }

fn small_value(text: Str) -> Int? {
  var pool = Pool(max_nodes: 0)
  pool.read(text).to_int()
}

test small_value {
  "2^3^2"                => 512
  "-2^2"                 => -4
  "(-2)^3"               => -8
  "10 - 3 - 2"           => 5
  " 2+3 * 4^2 "          => 50
  "007"                  => 7
  "0^0"                  => 1
  "-0"                   => 0
  "6*7"                  => 42
  "\t- 1\r\n+( -2 )\n"   => -3
  "-9223372036854775808" => Int.min_value()
}

test "decimals have any length" {
  var pool = Pool(max_nodes: 1_000_000)
  expect pool.read("10^6000") == pool.read("1" + "0".repeat(6000))
  expect small_value("0".repeat(6000) + "5") == 5
}

test "giant powers are read" {
  var pool = Pool(max_nodes: 1_000_000)
  expect pool.text(pool.read("(2^2^65536 + 1)^3"))
    == "2^(3*2^65536) + 3*2^2^65537 + 3*2^2^65536 + 1"
  expect pool.text(pool.read("4^2^65536")) == "2^2^65537"
  expect pool.read("(-1)^(2^2^100 + 1)") == giant.of(-1) and pool.read("0^2^2^100") == giant.of(0)
}

test "malformed text is refused at its first wrong byte, whatever the budget" {
  var pool = Pool(max_nodes: each(0, 1_000_000))
  (text, offset) = each(
    ("", 0),
    ("2^", 2),
    ("1 2", 2),
    ("(1+2", 4),
    ("1+2)", 3),
    ("2^-1", 2),
    ("1,000", 1),
    ("3^2^100 +", 9),
    ("2^(0-1) + ", 10),
    ("--1", 1),
    ("+1", 0),
    ("2(3)", 1),
    ("1 × 2", 2),
  )

  expect pool.read(text) fails Malformed { offset: at } and at == offset
  expect pool.node_count() == 0
}

test "text that's refused costs nothing" {
  var pool = Pool(max_nodes: 1_000_000)
  kept = pool.read("3^100")
  used = pool.node_count()
  expect pool.read("5 + 2^(1-2)") fails NegativeExponent { offset: 5 }
  expect pool.read("7^99 * 0 * 1^(-2^2^99) + 2^(-1)") fails NegativeExponent { offset: 12 }
  expect pool.read("2^(-1)^(-1)") fails NegativeExponent { offset: 6 }
  expect pool.read("3^2^100") fails OverBudget { max_nodes: 1_000_000 }
  expect pool.read("3^2^40") fails OverBudget { max_nodes: 1_000_000 }
  expect pool.node_count() == used and pool.read("3^100") == kept
  expect small_value("2^100") fails OverBudget { max_nodes: 0 }
}

test "reading leaves only its result behind" {
  var pool = Pool(max_nodes: 1_000_000)
  n = pool.read("2^2^2^65536 - 3")
  used = pool.node_count()
  pool.keep_only([n])
  expect pool.node_count() == used
  expect pool.sub(pool.tower(7), giant.of(3)) == n
}

test "words are added from the left, so a total that stays a word needs no nodes" {
  most = Int.max_value()
  expect small_value("-{most} + 0 + {most} + {most}") == most
}

test "a long flat sum takes room in proportion to its answer" {
  exponent = each("100", "2^100")
  text = List.filled_by(1000, at => "2^({1000 - at}*{exponent})").join(each(" + ", " - "))
  var roomy = Pool(max_nodes: 1_000_000)
  _ = roomy.read(text)

  var pool = Pool(max_nodes: 5 * roomy.node_count() / 2)
  expect pool.read(text) succeeds
}

// Each power has up to 420 runs, and three are needed at once: the first, the second and its
// factor.
test "the parts of an expression that are done with take no room" {
  var pool = Pool(max_nodes: 1400)
  text = List.filled_by(200, at => "(3^{300 + at} + 1 - 3^{300 + at})").join(" + ")
  expect pool.read(text) == giant.of(200)
}

test "a product with a giant power of two is the same on either side, and with any signs" {
  var pool = Pool(max_nodes: 1_000_000)
  n = pool.read("5*2^2^100")
  expect pool.read("2^2^100*5") == n and pool.read("(-5)*(-2^2^100)") == n
  expect pool.text(n) == "5*2^2^100"
  expect pool.read("0*2^2^100") == giant.of(0)
  expect pool.text(pool.read("2^2^100*2^2^100")) == "2^2^101"
}
