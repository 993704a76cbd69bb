// Multiplies, a run at a time.
//
// A run of ones from bit `low` up to `high` is 2^high - 2^low, so its product with any number is
// two shifts and a subtraction, however long it is. Many short runs are quicker in ordinary binary.
// strategy.stet makes every choice between the two.

part product_proofs

import ./binary
import ./natural { Natural, max_word, one, word, zero }
import ./runs { Block, Runs }
import ./shift
import ./spelling { Bits, lengths_of, low_runs, width_of }
import ./store { Store }
import ./strategy { Trial, limb_limit_for, room_for_limbs }
import ./sum
import ./values { Values }

pub fn multiply(edit store: Store, a: Natural, b: Natural) -> Natural {
  proved require store.holds(a) and store.holds(b)
  claim store.follows(old store, succeeds)
  claim if succeeds {
    store.holds(result) and store.value(result) == (old store).value(a) * (old store).value(b)
  }

  claim if a.is_word() and b.is_word() and is_sure_to_fit(a.bits, b.bits, (old store).room()) {
    succeeds
  }

  if a == zero or b == zero { return zero }
  if a.is_word() and b.is_word() { return by_words(edit store, a.bits, b.bits) }

  (n, multiplier) = if store.run_count(a) < store.run_count(b) { (b, a) } else { (a, b) }
  suits_binary = match strategy.for_whole(store, n, multiplier) {
    :binary => true
    :runs => false
    :trial(trial) => run_trial(edit store, n, multiplier, trial) >= trial.enough_runs
  }

  if suits_binary and by_limbs(edit store, a, b, room_for_limbs(store)) is some(product) {
    return product
  }

  by_runs(edit store, n, multiplier, limb_limit_for(store.run_count(a) + store.run_count(b)))
}

// Returns how many runs the product with the multiplier's lowest blocks has, and frees it.
fn run_trial(edit store: Store, n: Natural, multiplier: Natural, trial: Trial) -> Size {
  proved require store.holds(n) and store.holds(multiplier)
  proved require 2 * trial.block_count <= lengths_of(store.value(multiplier)).size
  claim store.follows(old store, succeeds)

  start = store.checkpoint()
  blocks = blocks_of(store, multiplier)
  spec place = first_place(store.value(multiplier))
  max_limbs = limb_limit_for(store.run_count(n))
  tried = times_blocks(edit store, n, blocks[..trial.block_count], max_limbs, proof_only(place))
  run_count = store.run_count(tried)
  store.roll_back(start, kept: [])
  run_count
}

// The product of two words is a word, or there's room for a run at each of its bits.
pub spec fn is_sure_to_fit(a: Int, b: Int, room: Int) -> Bool { a * b <= max_word or room >= 128 }

fn by_words(edit store: Store, a: u64, b: u64) -> Natural {
  claim store.follows(old store, succeeds)
  claim if succeeds { store.value(result) == a * b }
  claim if is_sure_to_fit(a, b, (old store).room()) { succeeds }

  low = a *% b
  high = a.mul_high(b)
  if high == 0 and low <= max_word { word(low) } else { binary.from_limbs(edit store, [low, high]) }
}

// Multiplies in ordinary binary, or returns none if the operands come to more than `max_limbs`.
fn by_limbs(edit store: Store, a: Natural, b: Natural, max_limbs: Size) -> Natural? {
  // The limbs of the operands and of their product all fit in what's left of the budget.
  proved require 2 * max_limbs <= store.room()
  proved require store.holds(a) and store.holds(b)
  claim store.follows(old store, succeeds)
  claim if succeeds and result is some(n) {
    store.holds(n) and store.value(n) == (old store).value(a) * (old store).value(b)
  }

  // A width that isn't a word has bits that are too large for a Size.
  bits = try Size.of(i128(store.width(a).bits) + store.width(b).bits)
  if bits.ceil_div(64) > max_limbs { return none }

  product = (try binary.to_nat(store, a, bits)).mul(try binary.to_nat(store, b, bits))
  binary.from_limbs(edit store, product.limbs)
}

// Pieces that have up to `max_limbs` together may still be multiplied in binary.
// allow(may-not-terminate): the factors only change places again once the wider has been cut.
fn by_runs(edit store: Store, n: Natural, multiplier: Natural, max_limbs: Int) -> Natural {
  spec value = (old store).value(multiplier)

  proved require store.holds(n) and value >= 0
  claim store.follows(old store, succeeds)
  claim if succeeds {
    store.holds(result) and store.value(result) == (old store).value(n) * value
  }

  spec place = first_place(value)
  blocks = blocks_of(store, multiplier)
  proof spelling.no_runs_or_all(value)
  prove place.below() == Bits {} and place.after(blocks.size).below().value == value
  times_blocks(edit store, n, blocks, max_limbs, proof_only(place))
}

fn blocks_of(store: Store, multiplier: Natural) -> List<Block> {
  spec value = store.value(multiplier)
  spec place = first_place(value)

  proved require value >= 0
  claim place.has(store.values, result)
  claim place.after(result.size).first == lengths_of(value).size

  var runs = Runs(store, multiplier), blocks = List<Block>()
  while runs.remaining() > 0 {
    invariant runs.passed() == max(place.after(blocks.size).first, 0)

    zeros = runs.next_zeros(store)
    blocks.push(Block { zeros, ones: runs.next(store) })
  }

  blocks
}

// Splitting in halves puts each partial product through a logarithmic number of sums, where a
// running total would be copied once for every block.
// allow(may-not-terminate): each call gets half of the blocks.
fn times_blocks(
  edit store: Store,
  n: Natural,
  blocks: [Block],
  max_limbs: Int,
  place: ProofOnly<Place>,
) -> Natural {
  spec value = (old store).value(n)

  require not blocks.is_empty()
  proved require value >= 0 and place.has(store.values, blocks)
  claim store.follows(old store, succeeds)
  claim if succeeds {
    store.holds(result) and place.gives(blocks.size, value, store.value(result))
  }

  store.scoped((edit inner) => {
    if blocks is [block] { return times_block(edit inner, n, block, place) }

    step = strategy.for_piece(inner, n, blocks, max_limbs)
    if step != :cut {
      joined = join(edit inner, blocks, max_limbs, place)
      if step == :swap { return by_runs(edit inner, joined, n, max_limbs) }
      if by_limbs(edit inner, n, joined, room_for_limbs(inner)) is some(product) { return product }
    }

    times_halves(edit inner, n, blocks, max_limbs, place)
  })
}

// Returns the number that some blocks spell, which is their product with 1. That's a word, so
// `for_piece` always cuts, and it takes only shifts and sums.
inline fn join(
  edit store: Store,
  blocks: [Block],
  max_limbs: Int,
  place: ProofOnly<Place>,
) -> Natural {
  proved require place.has(store.values, blocks)

  times_halves(edit store, one, blocks, max_limbs, place)
}

fn times_halves(
  edit store: Store,
  n: Natural,
  blocks: [Block],
  max_limbs: Int,
  place: ProofOnly<Place>,
) -> Natural {
  spec value = (old store).value(n)

  proved require value >= 0 and place.has(store.values, blocks)
  claim store.follows(old store, succeeds)
  claim if succeeds {
    store.holds(result) and place.gives(blocks.size, value, store.value(result))
  }

  half = strategy.place_to_cut(blocks)
  low = times_blocks(edit store, n, blocks[..half], max_limbs, place)
  proof halves_have_places(place, old store.values, store.values, blocks, half)
  high = if blocks[..half] == blocks[half..] {
    proof equal_halves(place, store.values, blocks, half, value, store.value(low))
    low
  } else {
    times_blocks(edit store, n, blocks[half..], max_limbs, place_after(place, half))
  }

  low_width = total_width(edit store, blocks[..half], place)
  raised = shift.left(edit store, high, low_width)
  proof halves_add_up(place, half, blocks.size, value, store.value(low), store.value(high))
  sum.add(edit store, low, raised)
}

fn times_block(edit store: Store, n: Natural, block: Block, place: ProofOnly<Place>) -> Natural {
  spec value = (old store).value(n)

  proved require value >= 0 and place.has(store.values, [block])
  claim store.follows(old store, succeeds)
  claim if succeeds {
    store.holds(result) and place.gives(1, value, store.value(result))
  }

  proof block_has_its_lengths(place, store.values, block)
  ones = times_ones(edit store, n, block.ones)
  product = shift.left(edit store, ones, block.zeros)
  proof one_block(place, value)
  product
}

fn times_ones(edit store: Store, n: Natural, count: Natural) -> Natural {
  spec value = (old store).value(n)

  proved require value >= 0 and store.holds(count)
  claim store.follows(old store, succeeds)
  claim if succeeds {
    store.holds(result) and store.value(result) == value * pow2((old store).value(count)) - value
  }

  if count == one {
    n
  } else {
    sum.subtract(edit store, shift.left(edit store, n, count), n)
  }
}

// allow(may-not-terminate): each call gets half of the blocks.
fn total_width(edit store: Store, blocks: [Block], place: ProofOnly<Place>) -> Natural {
  require not blocks.is_empty()
  proved require place.has(store.values, blocks)
  claim store.follows(old store, succeeds)
  claim if succeeds {
    store.holds(result) and store.value(result) == place.width(blocks.size)
  }

  proof one_block(place, 0)
  if blocks is [block] { return sum.add(edit store, block.zeros, block.ones) }

  store.scoped((edit inner) => {
    half = blocks.size / 2
    low = total_width(edit inner, blocks[..half], place)
    high = total_width(edit inner, blocks[half..], place_after(place, half))
    sum.add(edit inner, low, high)
  })
}
