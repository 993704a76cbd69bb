// Converts between runs and ordinary binary.

part binary_proofs

import big
import ./natural { Natural, word }
import ./spelling { Bits, lengths_of, low_runs, spelled, width_of }
import ./store { Store }

// Returns the number with these digits in base 2^64, lowest first.
pub fn from_limbs(edit store: Store, limbs: [u64]) -> Natural {
  claim store.follows(old store, succeeds)
  claim if succeeds { store.value(result) == big.limbs_value(limbs) }
  claim if (old store).room() >= 64 * limbs.size { succeeds }

  from = store.drafts.size
  var width = 0
  for at, limb in limbs {
    invariant 0 <= width <= 64 * at and has_drafted(store, old store, limbs, width)
    invariant every position in width..64 * at { not is_edge(limbs, position) }

    var edges = edges_of(limb, is_one_above: at + 1 < limbs.size and (limbs[at + 1] & 1) == 1)
    proof edges_of_limb(limbs, at, edges)
    while edges != 0 {
      invariant 0 <= width <= 64 * at + 64 and has_drafted(store, old store, limbs, width)
      invariant are_edges_left(edges, limbs, at, width)

      top = at * 64 + edges.trailing_zeros() + 1
      proof next_edge(edges, limbs, at, width)
      store.push(word(u64(top - width)))
      width = top
      edges &= edges - 1
    }
  }

  proof nothing_above(limbs, width)
  store.finish(from, word(u64(width)))
}

// Returns the number bit by bit, or none if that's more than `max_bits`.
pub fn to_nat(store: Store, n: Natural, max_bits: Size) -> big.Nat? {
  spec value = store.value(n)

  proved require value >= 0
  claim (result is none) == (width_of(value) > max_bits)
  claim if result is some(nat) { nat.value() == value }

  width = store.width(n)
  if not width.is_word() or width.bits > max_bits { return none }
  if n.is_word() { return big.Nat.from_u64(n.bits) }

  var limbs = tops_of_runs(store, n), is_one_above = false
  spec tops = limbs
  for at in reverse 0..limbs.size {
    invariant limbs.size == tops.size and is_one_above == has_one_above(limbs, at - 1)
    invariant every lower in 0..at { limbs[lower] == tops[lower] }
    invariant every upper in at..limbs.size {
      are_edges(tops[upper], limbs[upper], has_one_above(limbs, upper))
    }

    limbs[at] = from_edges(limbs[at], is_one_above)
    is_one_above = (limbs[at] & 1) == 1
  }

  proof tops_give_the_number(limbs, tops, value)
  big.Nat { limbs }
}

// Returns limbs with a one at the top of each of a stored number's runs.
fn tops_of_runs(store: Store, n: Natural) -> List<u64> {
  spec value = store.value(n)

  proved require value >= 0 and width_of(value) <= natural.max_word
  claim width_of(value) <= 64 * result.size and marks_tops(result, value, lengths_of(value).size)

  var limbs = List.filled(Int(store.width(n).bits).ceil_div(64), u64(0)), top = -1
  proof spelling.lengths_fit_width(value)
  for at, length in store.runs_of(n) {
    invariant top == low_runs(value, at).width - 1 and marks_tops(limbs, value, at)

    proof spelling.one_more_run(value, at)
    prove store.value(length) == length.bits
    top += Int(length.bits)
    spec before = limbs
    limbs[top >> 6] |= u64(1) << (top & 63)
    prove every position in 0..64 * limbs.size {
      bit_at(limbs, position) == is_top(value, at + 1, position)
    } by {
      setting_a_bit(before, top, position)
      unfold is_top(value, at + 1, position)
    }
  }

  limbs
}

// Returns a word with a one at the top of each run. `is_one_above` is the next limb's lowest bit.
fn edges_of(limb: u64, is_one_above: Bool) -> u64 {
  claim from_edges(result, is_one_above) == limb by bits

  limb ^ (limb >> 1) ^ (if is_one_above { 1 << 63 } else { 0 })
}

// Each edge flips all the bits from itself down.
fn from_edges(edges: u64, is_one_above: Bool) -> u64 {
  claim are_edges(edges, result, is_one_above) by bits

  var limb = edges
  for step in 0..6 { limb ^= limb >> (1 << step) }
  if is_one_above { ~limb } else { limb }
}
