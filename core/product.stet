// Multiplies, a run at a time.
//
// A run of ones from bit `low` up to `high` is 2^high - 2^low, so its product with any number is
// two shifts and a subtraction, however long it is. Many short runs are quicker in ordinary binary.

part product_proofs

import ./binary
import ./effort { Shape, is_long, limbs_in, limbs_per_run, min_joined_runs }
import ./natural { Natural, max_word, one, word, zero }
import ./runs { Runs }
import ./shift
import ./spelling { Bits, lengths_of, low_runs, width_of }
import ./store { Store }
import ./sum
import ./values { Values }

pub fn multiply(edit store: Store, a: Natural, b: Natural) -> Natural {
  proved require store.holds(a) and store.holds(b)
  claim store.follows(old store, succeeds)
  claim if succeeds {
    store.holds(result) and store.value(result) == (old store).value(a) * (old store).value(b)
  }

  claim if a.is_word() and b.is_word() and is_sure_to_fit(a.bits, b.bits, (old store).room()) {
    succeeds
  }

  if a == zero or b == zero { return zero }
  if a.is_word() and b.is_word() { return by_words(edit store, a.bits, b.bits) }

  (n, multiplier) = if store.run_count(a) < store.run_count(b) { (b, a) } else { (a, b) }
  if suits_binary(edit store, n, multiplier)
      and by_limbs(edit store, a, b, store.room() / 2) is some(product) {
    return product
  }

  by_runs(edit store, n, multiplier, effort.limb_limit(store.run_count(a) + store.run_count(b)))
}

// Says whether the whole product has few limbs for the runs that it would otherwise take. Partial
// products may overlap and add up to very few runs, so where that matters, the lowest are tried.
fn suits_binary(edit store: Store, n: Natural, multiplier: Natural) -> Bool {
  proved require store.holds(n) and store.holds(multiplier)
  claim store.follows(old store, succeeds)

  n_runs = store.run_count(n)
  multiplier_runs = store.run_count(multiplier)
  limbs = limbs_in(i128(store.width(n).bits) + store.width(multiplier).bits)

  // A limb takes about as long as a pair of runs that overlaps no other. It counts as a node, and
  // the product has as many limbs again.
  if limbs > min(i128(n_runs) * multiplier_runs * 2, store.room() / 2) { return false }

  enough_runs = Int(limbs) / limbs_per_run
  if n_runs + multiplier_runs >= enough_runs { return true }

  block_count = (2 * enough_runs).ceil_div(n_runs)
  if block_count > multiplier_runs / runs_per_tried_block { return false }

  start = store.checkpoint()
  blocks = blocks_of(store, multiplier)
  spec place = first_place(store.value(multiplier))
  proof halves_have_places(place, store.values, store.values, blocks, block_count)
  tried =
    times_blocks(edit store, n, blocks[..block_count], effort.limb_limit(n_runs), proof_only(place))
  has_enough = store.run_count(tried) >= enough_runs
  store.roll_back(start, kept: [])
  has_enough
}

// What's tried is thrown away, so it's at most an eighth of the product.
const runs_per_tried_block = 16

// The product of two words is a word, or there's room for a run at each of its bits.
pub spec fn is_sure_to_fit(a: Int, b: Int, room: Int) -> Bool { a * b <= max_word or room >= 128 }

fn by_words(edit store: Store, a: u64, b: u64) -> Natural {
  claim store.follows(old store, succeeds)
  claim if succeeds { store.value(result) == a * b }
  claim if is_sure_to_fit(a, b, (old store).room()) { succeeds }

  low = a *% b
  high = a.mul_high(b)
  if high == 0 and low <= max_word { word(low) } else { binary.from_limbs(edit store, [low, high]) }
}

// Multiplies in ordinary binary, or returns none if the operands come to more than `max_limbs`.
fn by_limbs(edit store: Store, a: Natural, b: Natural, max_limbs: Size) -> Natural? {
  // The limbs of the operands and of their product all fit in what's left of the budget.
  proved require 2 * max_limbs <= store.room()
  proved require store.holds(a) and store.holds(b)
  claim store.follows(old store, succeeds)
  claim if succeeds and result is some(n) {
    store.holds(n) and store.value(n) == (old store).value(a) * (old store).value(b)
  }

  // A width that isn't a word has bits that are too large for a Size.
  bits = try Size.of(i128(store.width(a).bits) + store.width(b).bits)
  if bits.ceil_div(64) > max_limbs { return none }

  product = (try binary.to_nat(store, a, bits)).mul(try binary.to_nat(store, b, bits))
  binary.from_limbs(edit store, product.limbs)
}

// A run of ones, and the run of zeros below it, which only the lowest block can lack.
data Block { zeros: Natural, ones: Natural }

// Pieces that have up to `max_limbs` together may still be multiplied in binary.
fn by_runs(edit store: Store, n: Natural, multiplier: Natural, max_limbs: Int) -> Natural {
  spec value = (old store).value(multiplier)

  proved require store.holds(n) and value >= 0
  claim store.follows(old store, succeeds)
  claim if succeeds {
    store.holds(result) and store.value(result) == (old store).value(n) * value
  }

  spec place = first_place(value)
  blocks = blocks_of(store, multiplier)
  proof spelling.no_runs_or_all(value)
  prove place.below() == Bits {} and place.after(blocks.size).below().value == value
  times_blocks(edit store, n, blocks, max_limbs, proof_only(place))
}

fn blocks_of(store: Store, multiplier: Natural) -> List<Block> {
  spec value = store.value(multiplier)
  spec place = first_place(value)

  proved require value >= 0
  claim place.has(store.values, result)
  claim place.after(result.size).first == lengths_of(value).size

  var runs = Runs(store, multiplier), blocks = List<Block>()
  while runs.remaining() > 0 {
    invariant runs.passed() == max(place.after(blocks.size).first, 0)

    zeros = runs.next_zeros(store)
    blocks.push(Block { zeros, ones: runs.next(store) })
  }

  blocks
}

// Splitting in halves puts each partial product through a logarithmic number of sums, where a
// running total would be copied once for every block.
// allow(may-not-terminate): each call gets half of the blocks.
fn times_blocks(
  edit store: Store,
  n: Natural,
  blocks: [Block],
  max_limbs: Int,
  place: ProofOnly<Place>,
) -> Natural {
  spec value = (old store).value(n)

  require not blocks.is_empty()
  proved require value >= 0 and place.has(store.values, blocks)
  claim store.follows(old store, succeeds)
  claim if succeeds {
    store.holds(result) and place.gives(blocks.size, value, store.value(result))
  }

  store.scoped((edit inner) => {
    if blocks is [block] { return times_block(edit inner, n, block, place) }

    step = next_step(inner, n, blocks, max_limbs)
    if step != :cut {
      joined = times_halves(edit inner, one, blocks, max_limbs, place)
      if step == :swap { return by_runs(edit inner, joined, n, max_limbs) }
      if by_limbs(edit inner, n, joined, inner.room() / 2) is some(product) { return product }
    }

    times_halves(edit inner, n, blocks, max_limbs, place)
  })
}

fn next_step(store: Store, n: Natural, blocks: [Block], max_limbs: Int) -> effort.Step {
  if n.is_word() or min(store.run_count(n), 2 * blocks.size) < min_joined_runs { return :cut }
  if is_one_block_repeated(blocks) { return :cut }
  effort.next_step(Shape(store, n), shape_of(blocks), min(max_limbs, store.room() / 2))
}

// The lowest block may differ, as it does in 1 + x + x^2 + ..., where it has no zeros.
fn is_one_block_repeated(blocks: [Block]) -> Bool { blocks[1..].all(block => block == blocks[1]) }

fn shape_of(blocks: [Block]) -> Shape {
  Shape {
    runs: 2 * blocks.size,
    long_runs: blocks.sum(block => Int(is_long(block.zeros)) + Int(is_long(block.ones))),
    limbs: limbs_in(blocks.sum(block => i128(block.zeros.bits) + block.ones.bits)),
  }
}

fn times_halves(
  edit store: Store,
  n: Natural,
  blocks: [Block],
  max_limbs: Int,
  place: ProofOnly<Place>,
) -> Natural {
  spec value = (old store).value(n)

  proved require value >= 0 and place.has(store.values, blocks)
  claim store.follows(old store, succeeds)
  claim if succeeds {
    store.holds(result) and place.gives(blocks.size, value, store.value(result))
  }

  half = place_to_cut(blocks)
  low = times_blocks(edit store, n, blocks[..half], max_limbs, place)
  proof halves_have_places(place, old store.values, store.values, blocks, half)
  high = if blocks[..half] == blocks[half..] {
    proof equal_halves(place, store.values, blocks, half, value, store.value(low))
    low
  } else {
    times_blocks(edit store, n, blocks[half..], max_limbs, place_after(place, half))
  }

  low_width = total_width(edit store, blocks[..half], place)
  raised = shift.left(edit store, high, low_width)
  proof halves_add_up(place, half, blocks.size, value, store.value(low), store.value(high))
  sum.add(edit store, low, raised)
}

// Returns how many of the blocks go in the lower part, which is usually half of them.
fn place_to_cut(blocks: [Block]) -> Size {
  claim result <= blocks.size

  middle = blocks.size / 2

  // Equal halves only take one product, so a lowest block that would spoil them comes off first.
  if is_one_block_repeated(blocks) {
    return if blocks[..middle] == blocks[middle..] { middle } else { 1 }
  }

  // Closing in on a long run by halves would leave the short runs beside it in many small pieces.
  if not shape_of(blocks).is_clustered() { return middle }
  for distance in 0..=middle {
    for at in [middle - distance, blocks.size - 1 - (middle - distance)] {
      if is_long(blocks[at].zeros) or is_long(blocks[at].ones) { return max(at, 1) }
    }
  }

  middle
}

fn times_block(edit store: Store, n: Natural, block: Block, place: ProofOnly<Place>) -> Natural {
  spec value = (old store).value(n)

  proved require value >= 0 and place.has(store.values, [block])
  claim store.follows(old store, succeeds)
  claim if succeeds {
    store.holds(result) and place.gives(1, value, store.value(result))
  }

  proof block_has_its_lengths(place, store.values, block)
  ones = times_ones(edit store, n, block.ones)
  product = shift.left(edit store, ones, block.zeros)
  proof one_block(place, value)
  product
}

fn times_ones(edit store: Store, n: Natural, count: Natural) -> Natural {
  spec value = (old store).value(n)

  proved require value >= 0 and store.holds(count)
  claim store.follows(old store, succeeds)
  claim if succeeds {
    store.holds(result) and store.value(result) == value * pow2((old store).value(count)) - value
  }

  if count == one {
    n
  } else {
    sum.subtract(edit store, shift.left(edit store, n, count), n)
  }
}

// allow(may-not-terminate): each call gets half of the blocks.
fn total_width(edit store: Store, blocks: [Block], place: ProofOnly<Place>) -> Natural {
  require not blocks.is_empty()
  proved require place.has(store.values, blocks)
  claim store.follows(old store, succeeds)
  claim if succeeds {
    store.holds(result) and store.value(result) == place.width(blocks.size)
  }

  proof one_block(place, 0)
  if blocks is [block] { return sum.add(edit store, block.zeros, block.ones) }

  store.scoped((edit inner) => {
    half = blocks.size / 2
    low = total_width(edit inner, blocks[..half], place)
    high = total_width(edit inner, blocks[half..], place_after(place, half))
    sum.add(edit inner, low, high)
  })
}
