// Checks that large numbers with few runs get their answers promptly, in pools of a fair size.

import giant { Giant, Pool }
import ./by_hand
import ./timing { promptly }

fn main() {
  check_powers()
  check_cancelling_sum()
  check_top_bit(steps: 4000, max_nodes: 1_000_000)
  check_top_bit(steps: 16_000, max_nodes: 10_000_000)
  check_nested(steps: 40, max_nodes: 1_000_000)
  check_nested(steps: 100, max_nodes: 10_000_000)
  check_nested(steps: 200, max_nodes: 100_000_000)
}

fn check_powers() {
  var pool = Pool(max_nodes: 10_000_000)
  n = read_with_runs(edit pool, "(2^60000+1)^1500", 807_649)
  base = pool.read("2^60000+1")
  if promptly("a power", () => pool.pow(base, giant.of(1500))) != n { panic("pow differs") }
  if by_hand.power(edit pool, base, 1500) != n { panic("squaring by hand differs") }

  for max_nodes in [10_000_000, 1_000_000_000] {
    for gap in [20_000, 50_000, 100_000] {
      var fresh = Pool(max_nodes)
      _ = read_with_runs(edit fresh, "(2^{gap}+1)^1000", 358_325)
    }
  }
}

fn read_with_runs(edit pool: Pool, text: Str, run_count: Size) -> Giant {
  n = promptly(text, () => pool.read(text))
  if pool.run_lengths(n).size != run_count { panic("{text} has the wrong runs") }
  n
}

fn term(sign: Str, i: Int) -> Text { "{sign}2^({i}*2^2^100)" }

fn check_cancelling_sum() {
  var text = "2^(2666*2^2^100+3^160000)", reordered = copy text
  for i in 1..=8000 {
    text.add(term("+", i))
    reordered.add(term("+", i))
    if 2667 <= i <= 4666 { reordered.add(term("-", i)) }
  }

  for i in 2667..=4666 { text.add(term("-", i)) }
  if text.size != 168_918 { panic("the sum has {text.size} bytes") }

  var pool = Pool(max_nodes: 10_000_000)
  n = promptly("a sum that partly cancels", () => pool.read(text))
  if pool.node_count() != 266_535 { panic("the sum left {pool.node_count()} nodes") }
  if promptly("the sum reordered", () => pool.read(reordered)) != n { panic("the order matters") }
}

// Takes n -> n*2^(4^i) + 1 for each i from `steps` down to 1, and frees all else but `kept`. A step
// copies n, so they're gathered into one shift and sum for each hundred.
fn widening(edit pool: Pool, start: Int, steps: Size, kept: [Giant]) -> Giant {
  var n = giant.of(start), low = giant.of(0), bits = giant.of(0)
  for i in reverse 1..steps + 1 {
    gap = pool.power_of_two(giant.of(2 * i))
    low = pool.add(pool.shl(low, gap), giant.of(1))
    bits = pool.add(bits, gap)
    if i % 100 == 1 {
      n = pool.add(pool.shl(n, bits), low)
      (low, bits) = (giant.of(0), giant.of(0))
      pool.keep_only(kept + [n])
    }
  }

  n
}

fn check_top_bit(steps: Size, max_nodes: Size) {
  var pool = Pool(max_nodes)
  n = widening(edit pool, 1, steps, kept: [])
  if steps == 16_000 and pool.node_count() != 79_971 { panic("n has the wrong nodes") }

  top = pool.sub(pool.bit_length(n), giant.of(1))
  bit = promptly("getting the top bit", () => pool.shr(n, top))
  cleared = promptly("clearing the top bit", () => pool.sub(n, pool.power_of_two(top)))
  doubled = promptly("doubling the top bit", () => pool.add(n, pool.power_of_two(top)))
  if bit != giant.of(1) { panic("the top bit isn't 1") }
  if cleared != widening(edit pool, 0, steps, kept: [cleared, doubled]) { panic("wrongly cleared") }
  if doubled != widening(edit pool, 2, steps, kept: [doubled]) { panic("wrongly doubled") }
}

// Takes steps of n -> n*2^n + 1, and of q -> q*2^n + 3, which keep q at 3n.
fn check_nested(steps: Size, max_nodes: Size) {
  var pool = Pool(max_nodes), n = giant.of(3), q = giant.of(9), previous = n
  for _ in 0..steps {
    q = pool.add(pool.shl(q, n), giant.of(3))
    previous = replace(edit n, pool.add(pool.shl(n, n), giant.of(1)))
    pool.keep_only([n, q, previous])
  }

  if promptly("n*3", () => pool.mul(n, giant.of(3))) != q { panic("n*3 is wrong") }
  if promptly("n + 2n", () => pool.add(n, pool.add(n, n))) != q { panic("n + 2n is wrong") }
  if promptly("undoing a shift", () => pool.shr(n, previous)) != previous {
    panic("it's not undone")
  }
}
