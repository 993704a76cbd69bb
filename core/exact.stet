// The arithmetic of exact integers that the package's claims compare it with, and the cases in
// which an operation is promised not to fail.

import ./flat_sum
import ./natural { max_word }
import ./product
import ./shift

pub spec fn magnitude_of(value: Int) -> Int { max(value, -value) }

// value * 2^count, rounded down.
pub spec fn shifted(value: Int, count: Int) -> Int {
  if count >= 0 { value * pow2(count) } else { value.floor_div(pow2(-count)) }
}

pub proof fn rounding_down(value: Int, divisor: Int) {
  spec quotient = magnitude_of(value) / divisor
  spec is_inexact = magnitude_of(value) % divisor != 0

  require divisor > 0

  claim value.floor_div(divisor) == if value < 0 { -quotient - Int(is_inexact) } else { quotient }
}

pub spec fn tower_of(height: Int, top: Int) -> Int {
  if height <= 0 { top } else { pow2(tower_of(height - 1, top)) }
}

pub spec fn sum_fits(a: Int, b: Int, room: Int) -> Bool {
  x = magnitude_of(a)
  y = magnitude_of(b)
  max(max(x, y), magnitude_of(a + b)) <= max_word or flat_sum.has_room(x, y, room)
}

pub spec fn product_fits(a: Int, b: Int, room: Int) -> Bool {
  x = magnitude_of(a)
  y = magnitude_of(b)
  max(x, y) <= max_word and product.is_sure_to_fit(x, y, room)
}

// This leaves out a negative number's shift to the right, which may need a sum too.
pub spec fn shift_fits(value: Int, count: Int, room: Int) -> Bool {
  (value >= 0 or count >= 0) and shift.is_sure_to_fit(magnitude_of(value), max(count, 0), room)
}
