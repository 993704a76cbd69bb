// A tour of the package.

import giant { Giant, Pool }

fn main() {
  show_towers()
  show_sequence()
  show_budget()
}

fn show_towers() {
  var pool = Pool(max_nodes: 1_000_000)
  one = giant.of(1)

  // The Goodstein sequence that starts at 4 ends when its base is this.
  goodstein = pool.sub(pool.shl(giant.of(3), giant.of(402_653_211)), one)
  Console.print("g = {pool.text(goodstein)}")
  Console.print("g * g = {pool.text(pool.mul(goodstein, goodstein))}")

  tower = pool.tower(7)
  total = pool.add(tower, goodstein)
  Console.print("t = {pool.text(tower)}, which has {pool.text(pool.bit_length(tower))} bits")
  Console.print("t + g = {pool.text(total)}")
  Console.print("t + g - t == g is {pool.sub(total, tower) == goodstein}")

  product = pool.mul(pool.add(tower, one), pool.sub(tower, one))
  Console.print("(t + 1) * (t - 1) = {pool.text(product)}")
}

// Repeats n -> n * 2^n, which is the second function of the fast-growing hierarchy.
fn show_sequence() {
  var pool = Pool(max_nodes: 1000), n = giant.of(3)
  for step in 1..=4 {
    n = pool.shl(n, n)
    Console.print("step {step}: {pool.text(n)}")

    // A pool holds every result until it's told which ones are still wanted.
    pool.keep_only([n])
  }
}

fn show_budget() {
  var pool = Pool(max_nodes: 100)
  n = pool.add(pool.tower(6), giant.of(1))
  Console.print("the last square that fitted: {pool.text(square_until_full(edit pool, n))}")
}

fn square_until_full(edit pool: Pool, start: Giant) -> Giant {
  var n = start
  loop {
    n = pool.mul(n, n) catch failure {
      Console.print("{failure}")
      return n
    }

    pool.keep_only([n])
  }
}
