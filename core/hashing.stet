// Hashes a stored number from the hashes of its run lengths.

import ./natural { max_word }
import ./spelling { lengths_of }

pub const seed: u64 = 0x243f_6a88_85a3_08d3

pub fn with_length(hash: u64, length_hash: u64) -> u64 { mix(hash ^ length_hash) }

// Without a last round, a length would cancel any runs below it that were the same as its own.
pub fn finish(hash: u64) -> u64 { mix(~hash) }

fn mix(bits: u64) -> u64 {
  product = bits *% 0x9e37_79b9_7f4a_7c15
  product ^ (product >> 32)
}

// A hash depends only on the value, and not on any slot.
pub spec fn hash_of(n: Int) -> u64 {
  opaque

  decreases (max(n, 0), lengths_of(n).size + 1)
  claim if 0 <= n <= max_word { result == n }

  if n <= max_word { u64(max(n, 0)) } else { finish(hash_of_runs(n, lengths_of(n).size)) }
}

pub spec fn hash_of_runs(n: Int, count: Int) -> u64 {
  opaque

  decreases (max(n, 0), max(count, 0))

  if lengths_of(n).get(count - 1) is some(length) and 0 <= length < n {
    with_length(hash_of_runs(n, count - 1), hash_of(length))
  } else {
    seed
  }
}
