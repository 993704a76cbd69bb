// How limbs, their single bits and their runs are related.

part of binary

spec fn bit_at(limbs: [u64], position: Int) -> Bool {
  opaque

  position >= 0 and has_bit(limbs.get(position / 64) else 0, position % 64)
}

// The bit at this position is the highest of its run.
spec fn is_edge(limbs: [u64], position: Int) -> Bool {
  opaque

  bit_at(limbs, position) != bit_at(limbs, position + 1)
}

// `edges` has a one at the top of each run in `limb`.
spec fn are_edges(edges: u64, limb: u64, is_one_above: Bool) -> Bool {
  edges == limb ^ (limb >> 1) ^ (if is_one_above { 1 << 63 } else { 0 })
}

spec fn has_one_above(limbs: [u64], at: Int) -> Bool { ((limbs.get(at + 1) else 0) & 1) == 1 }

spec fn low_bits(limbs: [u64], width: Int) -> Bits {
  opaque

  decreases max(width, 0)
  claim result.width == max(width, 0) and (width > 0 or result.value == 0)

  if width <= 0 {
    Bits {}
  } else {
    low_bits(limbs, width - 1).with_run(bit_at(limbs, width - 1), 1)
  }
}

proof fn bit_of_edges(edges: u64, limb: u64, above: Bool, bit: Int) {
  require are_edges(edges, limb, above), 0 <= bit < 64
  claim has_bit(edges, bit)
    == (has_bit(limb, bit) != if bit == 63 { above } else { has_bit(limb, bit + 1) }) by bits
}

proof fn edges_of_limb(limbs: [u64], at: Int, edges: u64) {
  require 0 <= at < limbs.size, are_edges(edges, limbs[at], has_one_above(limbs, at))
  claim every position in 64 * at..64 * at + 64 {
    is_edge(limbs, position) == has_bit(edges, position - 64 * at)
  } by {
    bit_of_edges(edges, limbs[at], has_one_above(limbs, at), position - 64 * at)
  }
}

// Bits with no edge between them are one run.
proof fn one_run(limbs: [u64], start: Int, end: Int) {
  require 0 <= start <= end, every position in start..end - 1 { not is_edge(limbs, position) }
  decreases end
  claim low_bits(limbs, end) == low_bits(limbs, start).with_run(bit_at(limbs, start), end - start)
  claim start == end or is_edge(limbs, end - 1) == (bit_at(limbs, end) != bit_at(limbs, start))

  if start < end { one_run(limbs, start, end - 1) }
}

// The newest draft spells the lowest `width` bits, which end at an edge.
spec fn has_drafted(store: Store, earlier: Store, limbs: [u64], width: Int) -> Bool {
  earlier.drafted.lengths.is_prefix_of(store.drafted.lengths)
    and store.room() >= earlier.room() - width
    and spelled(store.drafted.lengths[earlier.drafts.size..], not bit_at(limbs, width))
      == low_bits(limbs, width)
}

// `edges` has just the edges from `width` to the top of limb `at`.
spec fn are_edges_left(edges: u64, limbs: [u64], at: Int, width: Int) -> Bool {
  every position in 0..64 * at + 64 {
    (is_edge(limbs, position) and position >= width) == has_bit(edges, position - 64 * at)
  }
}

proof fn next_edge(edges: u64, limbs: [u64], at: Int, width: Int) {
  spec top = 64 * at + edges.trailing_zeros() + 1
  spec digit = bit_at(limbs, width)

  require edges != 0, at >= 0, width >= 0, are_edges_left(edges, limbs, at, width)

  claim width < top <= 64 * at + 64 and are_edges_left(edges & (edges - 1), limbs, at, top)
  claim bit_at(limbs, top) != digit
    and low_bits(limbs, top) == low_bits(limbs, width).with_run(digit, top - width)

  one_run(limbs, width, top)
}

proof fn shifting_drops_a_bit(limb: u64, bit: Int) {
  require 0 <= bit < 64
  claim shifted(limb, bit) == 2 * shifted(limb, bit + 1) + Int(has_bit(limb, bit))
}

spec fn shifted(limb: u64, count: Int) -> Int {
  if 0 <= count < 64 { limb >> count } else { 0 }
}

proof fn bits_of_limb(limbs: [u64], at: Int, count: Int) {
  require 0 <= at < limbs.size, 0 <= count <= 64
  decreases count
  claim low_bits(limbs, 64 * at + count).under(shifted(limbs[at], count))
    == low_bits(limbs, 64 * at).under(limbs[at])

  if count > 0 {
    bits_of_limb(limbs, at, count - 1)
    shifting_drops_a_bit(limbs[at], count - 1)
  }
}

proof fn bits_of_limbs(limbs: [u64], count: Int) {
  require 0 <= count <= limbs.size
  decreases count
  claim low_bits(limbs, 64 * count).under(big.limbs_value(limbs[count..])) == big.limbs_value(limbs)

  if count > 0 {
    bits_of_limbs(limbs, count - 1)
    bits_of_limb(limbs, count - 1, 64)
    pow2_of_sum(64 * (count - 1), 64)
  }
}

// There are only zeros above the highest edge.
proof fn nothing_above(limbs: [u64], width: Int) {
  require 0 <= width <= 64 * limbs.size,
    every position in width..64 * limbs.size { not is_edge(limbs, position) }
  claim not bit_at(limbs, width) and low_bits(limbs, width).value == big.limbs_value(limbs)

  one_run(limbs, width, 64 * limbs.size)
  bits_of_limbs(limbs, limbs.size)
}

// This position is the top of one of the number's lowest `count` runs.
spec fn is_top(n: Int, count: Int, position: Int) -> Bool {
  opaque

  decreases max(count, 0)

  count > 0 and (position == low_runs(n, count).width - 1 or is_top(n, count - 1, position))
}

proof fn tops_are_below(n: Int, count: Int, position: Int) {
  require 0 <= count <= lengths_of(n).size
  decreases count
  claim if is_top(n, count, position) { position < low_runs(n, count).width }

  if count > 0 {
    tops_are_below(n, count - 1, position)
    spelling.one_more_run(n, count - 1)
  }
}

// Limbs whose edges are the tops of a number's runs have its bits, given the digit above them.
proof fn same_edges_same_bits(limbs: [u64], n: Int, count: Int) {
  spec width = low_runs(n, count).width

  require n >= 0, 0 <= count <= lengths_of(n).size
  require every position in 0..width { is_edge(limbs, position) == is_top(n, count, position) }
  require bit_at(limbs, width) == ((lengths_of(n).size - count) % 2 == 1)
  decreases count

  claim low_bits(limbs, width) == low_runs(n, count)

  if count > 0 {
    start = low_runs(n, count - 1).width
    spelling.one_more_run(n, count - 1)
    spelling.low_runs_bounds(n, count - 1)
    prove every position in 0..width {
      is_edge(limbs, position)
        == if position < start { is_top(n, count - 1, position) } else { position == width - 1 }
    } by {
      tops_are_below(n, count - 1, position)
    }

    one_run(limbs, start, width)
    same_edges_same_bits(limbs, n, count - 1)
  }
}

spec fn marks_tops(tops: [u64], n: Int, count: Int) -> Bool {
  every position in 0..64 * tops.size { bit_at(tops, position) == is_top(n, count, position) }
}

proof fn setting_a_bit(limbs: [u64], top: Int, position: Int) {
  spec changed = limbs.with_item_at(top / 64, limbs[top / 64] | (u64(1) <<% (top % 64)))

  require 0 <= top < 64 * limbs.size

  claim bit_at(changed, position) == (position == top or bit_at(limbs, position))
}

proof fn tops_give_the_number(limbs: [u64], tops: [u64], n: Int) {
  require n >= 0,
    limbs.size == tops.size,
    width_of(n) <= 64 * tops.size,
    marks_tops(tops, n, lengths_of(n).size)
  require every at in 0..limbs.size { are_edges(tops[at], limbs[at], has_one_above(limbs, at)) }
  claim big.limbs_value(limbs) == n

  spelling.no_runs_or_all(n)
  prove every position in 0..64 * limbs.size {
    is_edge(limbs, position) == bit_at(tops, position)
  } by {
    edges_of_limb(limbs, position / 64, tops[position / 64])
  }

  prove every position in width_of(n)..64 * limbs.size { not is_edge(limbs, position) } by {
    tops_are_below(n, lengths_of(n).size, position)
  }

  nothing_above(limbs, width_of(n))
  same_edges_same_bits(limbs, n, lengths_of(n).size)
}
