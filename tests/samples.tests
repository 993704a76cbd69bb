// Numbers in ordinary binary, for tests that compare the package with `big`.

import big
import giant { Giant, Pool }

// Short runs, and those that end near the edge of a word, are where carries and forms go wrong.
pub type Short = Int where 1 <= it <= 3
pub type Run = short(Short) | near_word(Short) | any_length(u8)
pub data Sample { is_negative: Bool, runs: List<Run> }

// Appends each run below those before it.
pub fn Sample.value(self) -> big.Integer {
  var value = big.Integer.from_int(0)
  for at, run in @runs {
    length = match run {
      :short(n) => n
      :near_word(n) => 61 + n
      :any_length(n) => Int(n) + 1
    }

    value = if at % 2 == 0 { value.add_int(1).shl(length).sub_int(1) } else { value.shl(length) }
  }

  if @is_negative { value.neg() } else { value }
}

// Returns the numbers around zero, and around each place where the stored form changes.
pub fn edge_values() -> List<big.Integer> {
  var values = List<big.Integer>()
  for exponent in [0, 32, 62, 63, 64, 65, 127, 128] {
    for offset in -2..=2 {
      value = big.Integer.from_int(1).shl(exponent).add_int(offset)
      values.push(value.neg())
      values.push(value)
    }
  }

  values
}

// Expects that `n` has this value, and the same form as if it had been made from it.
pub fn expect_value(edit pool: Pool, n: Giant, value: big.Integer) {
  expect pool.to_big(n, max_bits: 1 << 24) == value
  expect pool.from_big(value) == n
  expect pool.bit_length(n) == giant.of(value.magnitude.bit_length())
  expect n.to_int() == value.to_int() and n.sign() == value.sign()
}
