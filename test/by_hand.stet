// A power as a caller would work it out, for the scripts in this folder.

import giant { Giant, Pool }

pub fn power(edit pool: Pool, base: Giant, exponent: Size) -> Giant {
  var n = giant.of(1)
  for bit in reverse 0..exponent.bit_width() {
    n = pool.mul(n, n)
    if (exponent >> bit) % 2 == 1 { n = pool.mul(n, base) }
  }

  n
}
