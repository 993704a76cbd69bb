// Checks that the built package's time grows about as fast as its input does. This is for work that
// takes no nodes, which the tight budgets in tests/cost.tests can't see.

import giant { Giant, Pool }
import random

const max_nodes = 100_000_000

fn main() {
  expect_linear("a sum of towers 64 high, with wide tops", 100, size => add_wide_tops(64, size))
}

// The larger input is 32 times the smaller, so a quadratic method takes 1,000 times as long on it.
// Caches and logarithms account for some of what's allowed.
const scale = 32
const max_slowdown = 200

// A busy machine can spoil a timing, so it only fails if every try is too slow.
const tries = 3

fn expect_linear<E>(name: Str, size: Size, time: fn(Size) -> Duration fails E) fails E {
  for try_number in 1..=tries {
    small = time(size)
    large = time(size * scale)
    if large <= small * max_slowdown { return }
    if try_number == tries {
      panic("{name} took {small}, and {large} at {scale} times the size")
    }
  }
}

fn timed<E>(work: fn() fails E) -> Duration fails E {
  start = Clock.monotonic()
  work()
  Clock.monotonic() - start
}

// Returns a number with `count` runs of ones and as many of zeros, each a bit longer than `least`.
// allow(may-not-terminate): each call gets about half of the runs.
fn striped(edit pool: Pool, edit rng: random.Rng, count: Size, least: Giant) -> Giant {
  if count == 1 {
    ones = pool.add(least, giant.of(1 + rng.below(1 << 30)))
    zeros = pool.add(least, giant.of(1 + rng.below(1 << 30)))
    return pool.shl(pool.sub(pool.power_of_two(ones), giant.of(1)), zeros)
  }

  low = striped(edit pool, edit rng, count / 2, least)
  high = striped(edit pool, edit rng, count - count / 2, least)
  pool.add(pool.shl(high, pool.bit_length(low)), low)
}

fn add_wide_tops(height: Size, size: Size) -> Duration {
  var pool = Pool(max_nodes), rng = random.new(1)
  least = pool.tower(6)
  a = pool.tower(height, top: striped(edit pool, edit rng, size, least))
  b = pool.tower(height, top: striped(edit pool, edit rng, size, least))
  timed(() => _ = pool.add(a, b))
}
