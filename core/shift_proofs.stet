// How a number's runs are related to its quotient and remainder by a power of two.

part of shift

// The lowest `count` runs are just zeros, and `bits` more are put with them.
proof fn more_zeros_multiply(n: Int, count: Int, bits: Int) {
  spec zeros = low_runs(n, count)

  require n >= 0, 0 <= count <= lengths_of(n).size, zeros.value == 0, bits >= 0

  claim Bits { width: zeros.width + bits }.under(high_runs(n, count)) == n * pow2(bits)

  spelling.low_runs_bounds(n, count)
  spelling.low_and_high_runs(n, count)
  pow2_of_sum(zeros.width, bits)
}

// Cuts a number at bit `count`, which is within run `at` or at either end of it.
proof fn cut_in_run(n: Int, at: Int, count: Int) {
  spec is_ones = (lengths_of(n).size - at) % 2 == 1
  spec below = low_runs(n, at)
  spec low = below.with_run(is_ones, count - below.width)
  spec upper = Bits {}.with_run(is_ones, low_runs(n, at + 1).width - count)

  require 0 <= at < lengths_of(n).size, below.width <= count <= low_runs(n, at + 1).width

  claim n / pow2(count) == upper.under(high_runs(n, at + 1)) and n % pow2(count) == low.value

  spelling.one_more_run(n, at)
  spelling.low_runs_bounds(n, at)
  spelling.low_and_high_runs(n, at + 1)
  pow2_of_sum(count, upper.width)
  pow2_grows(below.width, count)
}

// Run `at` is the lowest that's of ones.
pub proof fn lowest_one_decides(n: Int, at: Int, count: Int) {
  spec zeros = low_runs(n, at)
  spec high = high_runs(n, at)

  require 0 <= at < lengths_of(n).size, (lengths_of(n).size - at) % 2 == 1
  require zeros.value == 0, count >= 0

  claim (n % pow2(count) == 0) == (count <= zeros.width)

  spelling.one_more_run(n, at)
  spelling.low_runs_bounds(n, at)
  if count <= zeros.width {
    spelling.low_and_high_runs(n, at)
    lower_powers_divide(n, high, zeros.width, count)
  } else if n % pow2(count) == 0 {
    cut_in_run(n, at, zeros.width + 1)
    lower_powers_divide(n, n / pow2(count), count, zeros.width + 1)
  }
}

proof fn lower_powers_divide(n: Int, factor: Int, exponent: Int, lower: Int) {
  require n >= 0, n == factor * pow2(exponent), 0 <= lower <= exponent
  claim n % pow2(lower) == 0

  pow2_of_sum(lower, exponent - lower)
}

proof fn word_shifts(bits: u64, count: u64) {
  require count < 64
  claim bits >> count == bits / pow2(count) and bits << count == bits * pow2(count)

  pow2_is_shift(count)
}
