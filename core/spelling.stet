// What a list of run lengths means, as an exact integer. The claims are stated in these terms, and
// none of this is built.

// The lowest `width` bits of a number.
pub spec data Bits { value: Int = 0, width: Int = 0 }

// Puts `length` copies of `digit` on top. A negative length takes them off again.
pub spec fn Bits.with_run(self, digit: Bool, length: Int) -> Bits {
  added = if digit { pow2(@width + length) - pow2(@width) } else { 0 }
  Bits { value: @value + added, width: @width + length }
}

// The bits of these runs, lowest first. They alternate, and the last is of `top_digit`.
pub spec fn spelled(lengths: [Int], top_digit: Bool) -> Bits {
  last = lengths.last() else return Bits {}
  spelled(lengths[..lengths.size - 1], not top_digit).with_run(top_digit, last)
}

pub spec fn are_positive(lengths: [Int]) -> Bool {
  every length in lengths { length > 0 }
}

// How many binary digits a number has.
pub spec fn width_of(n: Int) -> Int {
  opaque

  decreases max(n, 0)
  claim if n <= 0 { result == 0 } else { result > 0 and pow2(result - 1) <= n < pow2(result) }

  if n <= 0 { 0 } else { 1 + width_of(n / 2) }
}

// The lengths of a number's runs, lowest first. Flipping all its bits takes the highest run away.
pub spec fn lengths_of(n: Int) -> [Int] {
  opaque

  decreases max(n, 0)
  claim (result.size == 0) == (n <= 0)

  if n <= 0 { return [] }
  flipped = pow2(width_of(n)) - 1 - n
  lengths_of(flipped) + [width_of(n) - width_of(flipped)]
}

pub proof fn width_is_at_most(n: Int, width: Int) {
  require width >= 0
  claim (width_of(n) <= width) == (n < pow2(width))
}

pub proof fn digits_flip(lengths: [Int]) {
  spec ones = spelled(lengths, true)
  spec zeros = spelled(lengths, false)

  claim zeros.width == ones.width and zeros.value + ones.value == pow2(ones.width) - 1

  if lengths.size > 0 { digits_flip(lengths[..lengths.size - 1]) }
}

pub proof fn spelled_bounds(lengths: [Int], top_digit: Bool) {
  spec bits = spelled(lengths, top_digit)

  require are_positive(lengths)

  claim bits.width >= lengths.size and 0 <= bits.value < pow2(bits.width)
  claim if lengths.size > 0 { top_digit == (2 * bits.value >= pow2(bits.width)) }

  if lengths.size > 0 {
    lower = lengths[..lengths.size - 1]
    spelled_bounds(lower, not top_digit)
    pow2_grows(spelled(lower, not top_digit).width, bits.width)
  }
}

// Every number has a list of runs.
pub proof fn runs_spell_their_number(n: Int) {
  require n >= 0
  decreases n
  claim are_positive(lengths_of(n))
  claim spelled(lengths_of(n), true) == Bits { value: n, width: width_of(n) }

  if n > 0 {
    flipped = pow2(width_of(n)) - 1 - n
    runs_spell_their_number(flipped)
    digits_flip(lengths_of(flipped))
  }
}

// No number has two lists of runs.
pub proof fn spelling_is_unique(lengths: [Int]) {
  spec bits = spelled(lengths, true)

  require are_positive(lengths)

  claim width_of(bits.value) == bits.width
  claim lengths_of(bits.value) == lengths

  if lengths.size > 0 {
    lower = lengths[..lengths.size - 1]
    spelled_bounds(lengths, true)
    width_is_at_most(bits.value, bits.width)
    width_is_at_most(bits.value, bits.width - 1)
    spelling_is_unique(lower)
    digits_flip(lower)
  }
}

// The bits of a number's lowest `count` runs.
pub spec fn low_runs(n: Int, count: Int) -> Bits {
  opaque

  lengths = lengths_of(n)
  if not 0 <= count <= lengths.size { return Bits {} }
  spelled(lengths[..count], (lengths.size - count) % 2 == 0)
}

pub proof fn no_runs_or_all(n: Int) {
  require n >= 0
  claim low_runs(n, 0) == Bits {}
  claim low_runs(n, lengths_of(n).size) == Bits { value: n, width: width_of(n) }

  runs_spell_their_number(n)
}

pub proof fn one_more_run(n: Int, count: Int) {
  spec lengths = lengths_of(n)
  spec is_ones = (lengths.size - count) % 2 == 1

  require 0 <= count < lengths.size

  claim lengths[count] > 0
  claim low_runs(n, count + 1) == low_runs(n, count).with_run(is_ones, lengths[count])

  runs_spell_their_number(n)
}

pub proof fn low_runs_bounds(n: Int, count: Int) {
  spec bits = low_runs(n, count)
  spec above = lengths_of(n).size - count

  require n >= 0, count >= 0, above >= 0
  decreases above

  claim count <= bits.width <= width_of(n) - above and 0 <= bits.value < pow2(bits.width)
  claim if count > 0 { (above % 2 == 0) == (2 * bits.value >= pow2(bits.width)) }

  runs_spell_their_number(n)
  spelled_bounds(lengths_of(n)[..count], above % 2 == 0)
  if above > 0 { low_runs_bounds(n, count + 1) }
}

pub proof fn width_is_less(n: Int) {
  require n >= 0
  decreases n
  claim width_of(n) <= n and (n < 3 or width_of(n) < n)

  if n > 0 { width_is_less(n / 2) }
}

pub proof fn lengths_fit_width(n: Int) {
  claim every at in 0..lengths_of(n).size { 0 < lengths_of(n)[at] <= width_of(n) }
}

// The number that has these bits, and `high` above them.
pub spec fn Bits.under(self, high: Int) -> Int { @value + pow2(@width) * high }

// What's left of a number when its lowest `count` runs are shifted away.
pub spec fn high_runs(n: Int, count: Int) -> Int {
  opaque

  decreases max(lengths_of(n).size - count, 0)

  lengths = lengths_of(n)
  length = lengths.get(count) else return 0
  Bits {}.with_run((lengths.size - count) % 2 == 1, length).under(high_runs(n, count + 1))
}

// Moving a run from the bottom of the high part to the top of the low part changes nothing.
pub proof fn run_moves_down(low: Bits, n: Int, count: Int) {
  spec lengths = lengths_of(n)
  spec longer = low.with_run((lengths.size - count) % 2 == 1, lengths[count])

  require low.width >= 0, 0 <= count < lengths.size

  claim longer.under(high_runs(n, count + 1)) == low.under(high_runs(n, count))

  one_more_run(n, count)
  pow2_of_sum(low.width, lengths[count])
}

pub proof fn low_and_high_runs(n: Int, count: Int) {
  require n >= 0, 0 <= count <= lengths_of(n).size
  decreases lengths_of(n).size - count
  claim low_runs(n, count).under(high_runs(n, count)) == n

  no_runs_or_all(n)
  if count < lengths_of(n).size {
    low_and_high_runs(n, count + 1)
    one_more_run(n, count)
    low_runs_bounds(n, count)
    run_moves_down(low_runs(n, count), n, count)
  }
}
