// A natural number in 64 bits, which hold either its value or the slot where a Store keeps its
// runs.

// The largest value that's a plain word. It's the magnitude of the lowest Int, so no Int needs a
// store. Every larger value is stored as runs, and no smaller one is.
pub const max_word: u64 = 1 << 63

// A store keeps each value once, so two Naturals are `==` exactly when their values are equal.
pub data Natural { bits: u64 }

pub const zero = Natural { bits: 0 }
pub const one = Natural { bits: 1 }

pub const no_slot = -1

pub fn word(value: u64) -> Natural {
  require value <= max_word

  Natural { bits: value }
}

pub fn in_slot(slot: Size) -> Natural {
  claim not result.is_word() and result.slot() == slot

  Natural { bits: max_word + 1 + u64(slot) }
}

pub fn Natural.is_word(self) -> Bool { @bits <= max_word }

pub fn Natural.slot(self) -> Int {
  require not @is_word()

  Int(@bits - max_word - 1)
}

// Returns a word whose lowest `count` bits are set.
pub fn low_ones(count: Int) -> u64 {
  require 1 <= count <= 64
  claim result == pow2(count) - 1

  u64.max_value() >> (64 - count)
}
