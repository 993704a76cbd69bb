// Converts between a plain word and its runs.

import ./natural { Natural, low_ones }
import ./spelling {
  are_positive, digits_flip, lengths_of, spelled, spelled_bounds, width_is_at_most, width_of,
}

// Returns the word with these runs.
pub fn from_runs(runs: [Natural], lengths: ProofOnly<List<Int>>) -> u64 {
  proved require are_positive(lengths), runs.size == lengths.size
  proved require every at, run in runs { run.bits == lengths[at] }
  claim result == spelled(lengths, true).value

  // Each run flips all the bits up to its top, so the last run is flipped once, and so on down.
  var value: u64 = 0, top = 0
  for at, run in runs {
    invariant value == spelled(lengths[..at], true).value
      and top == spelled(lengths[..at], true).width

    top += Int(run.bits)
    value = low_ones(top) - value
    proof digits_flip(lengths[..at])
  }

  value
}

pub fn run_count(bits: u64) -> Int {
  claim result == lengths_of(bits).size by { edges_count_runs(bits) }

  edges(bits).count_ones()
}

// Takes the lowest run off a word, and returns its length.
pub inline fn pop_run(edit bits: u64) -> Int {
  require bits != 0
  claim lengths_of(old bits) == [result] + lengths_of(bits)

  proof lowest_run_comes_first(bits)
  top = edges(bits).trailing_zeros()
  bits = (bits >> top) >> 1
  top + 1
}

// Returns a word with a one at the top of each run.
fn edges(bits: u64) -> u64 { bits ^ (bits >> 1) }

spec fn lowest_top(bits: u64) -> Int { min(edges(bits).trailing_zeros(), 63) }

spec fn upper_runs(bits: u64) -> u64 { (bits >> lowest_top(bits)) >> 1 }

spec fn flipped(bits: u64) -> u64 {
  if bits == 0 { 0 } else { low_ones(bits.bit_width()) ^ bits }
}

pub proof fn word_width(bits: u64) {
  decreases bits
  claim width_of(bits) == bits.bit_width()

  if bits != 0 { word_width(bits >> 1) }
}

proof fn highest_run_comes_last(bits: u64) {
  require bits != 0
  claim flipped(bits) < bits by bits
  claim lengths_of(bits)
    == lengths_of(flipped(bits)) + [bits.bit_width() - flipped(bits).bit_width()]

  word_width(flipped(bits))
  prove flipped(bits) == low_ones(bits.bit_width()) - bits by bits
}

// The lemmas below go a bit at a time, since a shift by a variable is slow to prove by bits.
proof fn lowest_run_grows(bits: u64) {
  require bits != 0
  claim lowest_top(bits) == if edges(bits) & 1 == 1 { 0 } else { lowest_top(bits >> 1) + 1 } by bits
}

proof fn flipping_halves(bits: u64) {
  claim flipped(bits >> 1) == flipped(bits) >> 1 by bits
  claim bits <= 1 or edges(flipped(bits)) & 1 == edges(bits) & 1 by bits
  claim bits <= 1
    or (flipped(bits) == 0) == (edges(bits) & 1 == 0 and flipped(bits >> 1) == 0) by bits
}

proof fn flipping_keeps_lowest_top(bits: u64) {
  require bits != 0
  decreases bits
  claim if flipped(bits) == 0 {
    lowest_top(bits) == width_of(bits) - 1
  } else {
    lowest_top(bits) < width_of(bits) - 1 and lowest_top(flipped(bits)) == lowest_top(bits)
  }

  unfold width_of(bits)
  if bits > 1 {
    flipping_keeps_lowest_top(bits >> 1)
    flipping_halves(bits)
    lowest_run_grows(bits)
    if flipped(bits) != 0 { lowest_run_grows(flipped(bits)) }
  }
}

proof fn flipping_commutes_with_shift(bits: u64, count: Int) {
  require 0 <= count < 64
  claim flipped(bits >> count) == flipped(bits) >> count

  if count > 0 {
    flipping_commutes_with_shift(bits >> 1, count - 1)
    flipping_halves(bits)
    shifts_add(bits, count)
    shifts_add(flipped(bits), count)
  }
}

proof fn shifts_add(bits: u64, count: Int) {
  require 0 < count < 64
  claim (bits >> 1) >> (count - 1) == bits >> count by bits
}

proof fn shifting_narrows(bits: u64, count: Int) {
  require 0 <= count < 64
  decreases count
  claim width_of(bits >> count) == max(width_of(bits) - count, 0)

  if count > 0 {
    unfold width_of(bits)
    shifting_narrows(bits >> 1, count - 1)
    shifts_add(bits, count)
  }
}

proof fn width_of_upper_runs(bits: u64) {
  require bits != 0
  claim upper_runs(bits).bit_width() == bits.bit_width() - lowest_top(bits) - 1
  claim (flipped(bits) == 0) == (upper_runs(bits) == 0)

  flipping_keeps_lowest_top(bits)
  shifting_narrows(bits, lowest_top(bits))
  shifting_narrows(bits >> lowest_top(bits), 1)
  word_width(bits)
  word_width(upper_runs(bits))
}

proof fn flipping_keeps_lowest_run(bits: u64) {
  spec lower = flipped(bits)

  require bits != 0

  claim lower == 0 or lowest_top(lower) == lowest_top(bits)
  claim lower == 0 or flipped(upper_runs(bits)) == upper_runs(lower)

  flipping_keeps_lowest_top(bits)
  flipping_commutes_with_shift(bits, lowest_top(bits))
  flipping_commutes_with_shift(bits >> lowest_top(bits), 1)
}

proof fn lowest_run_comes_first(bits: u64) {
  require bits != 0
  decreases bits
  claim lengths_of(bits) == [lowest_top(bits) + 1] + lengths_of(upper_runs(bits))

  highest_run_comes_last(bits)
  flipping_keeps_lowest_run(bits)
  width_of_upper_runs(bits)
  if flipped(bits) != 0 {
    width_of_upper_runs(flipped(bits))
    lowest_run_comes_first(flipped(bits))
    highest_run_comes_last(upper_runs(bits))
  }
}

proof fn lowest_bit_counts(bits: u64) {
  require bits != 0
  claim bits.count_ones() == Int(bits & 1) + (bits >> 1).count_ones()
  claim bits.trailing_zeros() == if bits & 1 == 1 { 0 } else { (bits >> 1).trailing_zeros() + 1 }
}

proof fn lowest_one_counts(bits: u64) {
  require bits != 0
  decreases bits
  claim bits.count_ones() == 1 + ((bits >> bits.trailing_zeros()) >> 1).count_ones()

  lowest_bit_counts(bits)
  if bits & 1 == 0 {
    lowest_one_counts(bits >> 1)
    shifts_add(bits, bits.trailing_zeros())
  }
}

proof fn edges_count_runs(bits: u64) {
  decreases bits
  claim edges(bits).count_ones() == lengths_of(bits).size

  if bits != 0 {
    prove edges(upper_runs(bits)) == (edges(bits) >> edges(bits).trailing_zeros()) >> 1 by bits
    lowest_one_counts(edges(bits))
    lowest_run_comes_first(bits)
    edges_count_runs(upper_runs(bits))
  }
}
