// Builds the numbers that the tests, the scripts and the benchmark have in common.

import giant { Giant, Pool }
import random

// Each level is factor * 2^(below + lift) + offset, where `below` starts as `top`. With the
// defaults, there's something to carry at every level.
pub fn ragged_tower(
  edit pool: Pool,
  height: Size,
  top: Int,
  factor: Int = 3,
  offset: Int = -5,
  lift: Int = 0,
) -> Giant {
  var n = giant.of(top)
  for _ in 0..height {
    power = pool.shl(giant.of(factor), pool.add(n, giant.of(lift)))
    n = pool.add(power, giant.of(offset))
  }

  n
}

// Returns the number whose bits are those of the pieces, from the lowest.
// allow(may-not-terminate): each call gets about half of the pieces.
pub fn stacked(edit pool: Pool, pieces: [Giant]) -> Giant {
  if pieces is [piece] { return piece }

  low = stacked(edit pool, pieces[..pieces.size / 2])
  high = stacked(edit pool, pieces[pieces.size / 2..])
  pool.add(pool.shl(high, pool.bit_length(low)), low)
}

// Returns a number with `count` runs of ones and as many of zeros. Each is from 1 to `spread` bits
// longer than `least`.
pub fn striped(
  edit pool: Pool,
  edit rng: random.Rng,
  count: Size,
  least: Giant,
  spread: Size,
) -> Giant {
  stripes = List.filled_by(count, _ => {
    ones = pool.add(least, giant.of(1 + rng.below(spread)))
    zeros = pool.add(least, giant.of(1 + rng.below(spread)))
    pool.shl(pool.sub(pool.power_of_two(ones), giant.of(1)), zeros)
  })

  stacked(edit pool, stripes)
}

// Sequences whose numbers have many giant runs, with lengths that have many too.
pub type Sequence = times_power | times_power_less_one | power_plus | power_minus | plus_tower

pub const sequence_start = giant.of(3)

// Returns the number after `n`. Steps are counted from 1.
pub fn Sequence.next(self, edit pool: Pool, n: Giant, step: Size) -> Giant {
  match self {
    :times_power => pool.shl(n, n)
    :times_power_less_one => pool.sub(pool.shl(n, n), giant.of(1))
    :power_plus => pool.add(pool.power_of_two(n), n)
    :power_minus => pool.sub(pool.power_of_two(n), n)
    :plus_tower => pool.add(n, pool.tower(step))
  }
}

// Returns the number after so many steps, and frees none of those before it.
pub fn Sequence.after(self, edit pool: Pool, steps: Size) -> Giant {
  var n = sequence_start
  for step in 1..=steps { n = @next(edit pool, n, step) }
  n
}
