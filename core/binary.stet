// Converts between runs and ordinary binary.

import big
import ./natural { Natural, word }
import ./store { Store }

// Returns the number with these digits in base 2^64, lowest first.
pub fn from_limbs(edit store: Store, limbs: [u64]) -> Natural {
  from = store.drafts.size
  var width = 0
  for at, limb in limbs {
    var edges = edges_of(limb, is_one_above: at + 1 < limbs.size and (limbs[at + 1] & 1) == 1)
    while edges != 0 {
      top = at * 64 + edges.trailing_zeros() + 1
      store.push(word(u64(top - width)))
      width = top
      edges &= edges - 1
    }
  }

  store.finish(from, word(u64(width)))
}

// Returns the number bit by bit, or none if that's more than `max_bits`.
pub fn to_nat(store: Store, n: Natural, max_bits: Size) -> big.Nat? {
  width = store.width(n)
  if not width.is_word() or width.bits > max_bits { return none }
  if n.is_word() { return big.Nat.from_u64(n.bits) }

  var limbs = List.filled(Int(width.bits).ceil_div(64), u64(0)), top = -1
  for length in store.runs_of(n) {
    top += Int(length.bits)
    limbs[top >> 6] |= u64(1) << (top & 63)
  }

  var is_one_above = false
  for at in reverse 0..limbs.size {
    limbs[at] = from_edges(limbs[at], is_one_above)
    is_one_above = (limbs[at] & 1) == 1
  }

  big.Nat { limbs }
}

// Returns a word with a one at the top of each run. `is_one_above` is the next limb's lowest bit.
fn edges_of(limb: u64, is_one_above: Bool) -> u64 {
  claim from_edges(result, is_one_above) == limb by bits

  limb ^ (limb >> 1) ^ (if is_one_above { 1 << 63 } else { 0 })
}

// Each edge flips all the bits from itself down.
fn from_edges(edges: u64, is_one_above: Bool) -> u64 {
  var limb = edges
  for step in 0..6 { limb ^= limb >> (1 << step) }
  if is_one_above { ~limb } else { limb }
}
