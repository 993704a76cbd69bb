// Runs the built package on numbers that are too tall or too wide for the ordinary tests.

import big
import giant { Giant, Pool }
import ./shapes { Sequence, ragged_tower, sequence_start }

fn main() {
  check_tall()
  check_wide()
  check_reading_back()
  check_nesting()
  check_loading_back()
  check_unprintable()
  check_doubling()
}

// Recursion through this many levels would overflow the stack.
fn check_tall() {
  height = 300_000
  var pool = Pool(max_nodes: 100 * height)
  a = pool.tower(height, top: giant.of(101))
  b = pool.tower(height, top: giant.of(100))
  if pool.compare(a, b) != 1 { panic("tall towers are in the wrong order") }
  if pool.add(pool.sub(a, b), b) != a { panic("a - b + b isn't a, for tall towers") }
  if pool.text(a) != "2^".repeat(height) + "101" { panic("a tall tower is misprinted") }
}

// Each factor of (1 + x)(1 + x^2)(1 + x^4)... doubles the runs, until the budget is spent. The last
// product that fitted is 1 + x + x^2 + ..., whose runs are known.
fn check_wide() {
  var pool = Pool(max_nodes: 2_000_000)
  one = giant.of(1)
  x = pool.tower(6)
  var series = one, power = x
  loop {
    pool.keep_only([series, power, x])
    factor = pool.add(power, one)
    used = pool.node_count()
    longer = pool.mul(series, factor) catch _ {
      if pool.node_count() != used { panic("a failed product kept some nodes") }
      break
    }

    series = longer
    power = pool.mul(power, power)
  }

  // Scratch numbers take most of the budget, since every other run is giant.
  lengths = pool.run_lengths(series)
  if lengths.size < 250_000 { panic("the budget ran out early") }

  gap = pool.sub(pool.tower(5), one)
  for at, length in lengths {
    if length != (if at % 2 == 0 { one } else { gap }) { panic("the failure damaged an operand") }
  }

  if pool.shr(power, pool.sub(pool.bit_length(series), one)) != x { panic("terms are missing") }
}

type Large = dense | tower | ragged_tower

fn make(edit pool: Pool, large: Large) -> Giant {
  one = giant.of(1)
  match large {
    :dense => pool.from_big(big.Integer.from_int(3).pow(1_000_000))
    :tower => pool.sub(pool.tower(100_000), one)
    :ragged_tower => ragged_tower(edit pool, 100_000, top: 3, factor: 7, offset: -1)
  }
}

fn check_reading_back() {
  for large in Large.all {
    var pool = Pool(max_nodes: 10_000_000)
    n = make(edit pool, large)
    text = pool.text(n)
    if large == :dense and text.size != 621_260 { panic("3^1000000 prints differently") }
    if pool.read(text) != n { panic("{large} doesn't read back") }

    var fresh = Pool(max_nodes: 10_000_000)
    if fresh.read(text) != make(edit fresh, large) { panic("{large} is misread by a new pool") }
  }
}

fn check_nesting() {
  depth = 1_000_000
  var pool = Pool(max_nodes: 0)
  for opening in ["(", "(-", "(1*", "(0+", "(1^"] {
    text = opening.repeat(depth) + "1" + ")".repeat(depth)
    if pool.read(text) != giant.of(1) { panic("nested {opening} is misread") }
  }
}

fn check_loading_back() {
  for large in Large.all {
    var pool = Pool(max_nodes: 10_000_000), fresh = Pool(max_nodes: 10_000_000)
    n = make(edit pool, large)
    if fresh.load(pool.save([n])) != [make(edit fresh, large)] { panic("{large} doesn't load") }
  }
}

fn check_unprintable() {
  var pool = Pool(max_nodes: 1_000_000), fresh = Pool(max_nodes: 10_000_000)
  x = Sequence.times_power.after(edit pool, 400)
  saved = pool.save([x, x.neg(), giant.of(0), x])
  if saved.size > 12_846_900 { panic("the saved text is too long") }

  [first, second, zero, last] = fresh.load(saved) else panic("four numbers were saved")
  if fresh.node_count() != 321_166 { panic("loading left {fresh.node_count()} nodes") }
  if first != Sequence.times_power.after(edit fresh, 400) or last != first {
    panic("x was loaded as another")
  }

  if zero != giant.of(0) or fresh.add(first, second) != zero { panic("-x or 0 was misloaded") }

  var small = Pool(max_nodes: 1000)
  _ = small.load(saved) catch giant.OverBudget(_) {
    if small.node_count() != 0 { panic("a failed load kept some nodes") }
    return
  }

  panic("x was loaded into a pool that's too small")
}

fn check_doubling() {
  var pool = Pool(max_nodes: 1000), n = sequence_start, steps = 0
  while steps < 400 {
    n = Sequence.times_power.next(edit pool, n, steps + 1) catch _ {
      pool.set_max_nodes(2 * pool.max_nodes())
      continue
    }

    pool.keep_only([n])
    steps += 1
  }

  if pool.node_count() != 321_166 { panic("doubling the budget left {pool.node_count()} nodes") }

  var roomy = Pool(max_nodes: 10_000_000)
  expected = Sequence.times_power.after(edit roomy, 400)
  if pool.save([n]) != roomy.save([expected]) { panic("doubling the budget changed the answer") }
}
