// Multiplies, a run at a time.
//
// A run of ones from bit `low` up to `high` is 2^high - 2^low, so its product with any number is
// two shifts and a subtraction, however long it is. Many short runs are quicker in ordinary binary.

part product_proofs

import ./binary
import ./natural { Natural, max_word, one, word, zero }
import ./runs { Runs }
import ./shift
import ./spelling { Bits, lengths_of, low_runs, width_of }
import ./store { Store }
import ./sum
import ./values { Values }

pub fn multiply(edit store: Store, a: Natural, b: Natural) -> Natural {
  proved require store.holds(a) and store.holds(b)
  claim store.follows(old store, succeeds)
  claim if succeeds {
    store.holds(result) and store.value(result) == (old store).value(a) * (old store).value(b)
  }

  claim if a.is_word() and b.is_word() and is_sure_to_fit(a.bits, b.bits, (old store).room()) {
    succeeds
  }

  if a == zero or b == zero { return zero }
  if a.is_word() and b.is_word() { return by_words(edit store, a.bits, b.bits) }

  a_runs = Runs(store, a).remaining()
  b_runs = Runs(store, b).remaining()

  // A limb takes about as long as a pair of runs does, and as much memory as a node. The product
  // has as many limbs again.
  max_limbs = Int(min(i128(a_runs) * b_runs * 2, store.room() / 2))
  if by_limbs(edit store, a, b, max_limbs) is some(product) { return product }
  if a_runs < b_runs { by_runs(edit store, b, a) } else { by_runs(edit store, a, b) }
}

// The product of two words is a word, or there's room for a run at each of its bits.
pub spec fn is_sure_to_fit(a: Int, b: Int, room: Int) -> Bool { a * b <= max_word or room >= 128 }

fn by_words(edit store: Store, a: u64, b: u64) -> Natural {
  claim store.follows(old store, succeeds)
  claim if succeeds { store.value(result) == a * b }
  claim if is_sure_to_fit(a, b, (old store).room()) { succeeds }

  low = a *% b
  high = a.mul_high(b)
  if high == 0 and low <= max_word { word(low) } else { binary.from_limbs(edit store, [low, high]) }
}

// Multiplies in ordinary binary, or returns none if the operands come to more than `max_limbs`.
fn by_limbs(edit store: Store, a: Natural, b: Natural, max_limbs: Size) -> Natural? {
  // The limbs of the operands and of their product all fit in what's left of the budget.
  proved require 2 * max_limbs <= store.room()
  proved require store.holds(a) and store.holds(b)
  claim store.follows(old store, succeeds)
  claim if succeeds and result is some(n) {
    store.holds(n) and store.value(n) == (old store).value(a) * (old store).value(b)
  }

  // A width that isn't a word has bits that are too large for a Size.
  bits = try Size.of(i128(store.width(a).bits) + store.width(b).bits)
  if bits.ceil_div(64) > max_limbs { return none }

  product = (try binary.to_nat(store, a, bits)).mul(try binary.to_nat(store, b, bits))
  binary.from_limbs(edit store, product.limbs)
}

// A run of ones, and the run of zeros below it, which only the lowest block can lack.
data Block { zeros: Natural, ones: Natural }

fn by_runs(edit store: Store, n: Natural, multiplier: Natural) -> Natural {
  spec value = (old store).value(multiplier)

  proved require store.holds(n) and value >= 0
  claim store.follows(old store, succeeds)
  claim if succeeds {
    store.holds(result) and store.value(result) == (old store).value(n) * value
  }

  spec place = Place { multiplier: value, first: -(lengths_of(value).size % 2) }
  var runs = Runs(store, multiplier), blocks = List<Block>()
  while runs.remaining() > 0 {
    invariant runs.passed() == max(place.after(blocks.size).first, 0)

    zeros = if runs.next_is_ones() { zero } else { runs.next(store) }
    blocks.push(Block { zeros, ones: runs.next(store) })
  }

  proof spelling.no_runs_or_all(value)
  prove place.below() == Bits {} and place.after(blocks.size).below().value == value
  times_blocks(edit store, n, blocks, proof_only(place))
}

// Splitting in halves puts each partial product through a logarithmic number of sums, where a
// running total would be copied once for every block.
// allow(may-not-terminate): each call gets half of the blocks.
fn times_blocks(
  edit store: Store,
  n: Natural,
  blocks: [Block],
  place: ProofOnly<Place>,
) -> Natural {
  spec value = (old store).value(n)

  require not blocks.is_empty()
  proved require value >= 0 and place.has(store.values, blocks)
  claim store.follows(old store, succeeds)
  claim if succeeds {
    store.holds(result) and place.gives(blocks.size, value, store.value(result))
  }

  store.scoped((edit inner) => {
    if blocks is [block] {
      times_block(edit inner, n, block, place)
    } else if is_worth_joining(inner, n, blocks) {
      times_joined(edit inner, n, blocks, place)
    } else {
      times_halves(edit inner, n, blocks, place)
    }
  })
}

// With at least `min_joined_runs` in each, a product of short runs has fewer limbs than pairs of
// runs.
const max_short_run = 2048
const min_joined_runs = 64

fn is_long(length: Natural) -> Bool { length.bits > max_short_run }

// Says whether the blocks are many short runs, and nearly all of `n` is too.
fn is_worth_joining(store: Store, n: Natural, blocks: [Block]) -> Bool {
  if n.is_word() or 2 * blocks.size < min_joined_runs { return false }
  if blocks.any(block => is_long(block.zeros) or is_long(block.ones)) { return false }

  lengths = store.runs_of(n)
  lengths.size / min_joined_runs > lengths.count(is_long)
}

// Multiplies by the blocks as one number, in binary. If `n` has long runs, it's split around them
// first, by making it the multiplier. The joined blocks have none, so they only change places once.
fn times_joined(
  edit store: Store,
  n: Natural,
  blocks: [Block],
  place: ProofOnly<Place>,
) -> Natural {
  spec value = (old store).value(n)

  proved require value >= 0 and place.has(store.values, blocks)
  claim store.follows(old store, succeeds)
  claim if succeeds {
    store.holds(result) and place.gives(blocks.size, value, store.value(result))
  }

  joined = times_halves(edit store, one, blocks, place)
  if store.runs_of(n).any(is_long) { return by_runs(edit store, joined, n) }
  if by_limbs(edit store, n, joined, store.room() / 2) is some(product) { return product }
  times_halves(edit store, n, blocks, place)
}

fn times_halves(
  edit store: Store,
  n: Natural,
  blocks: [Block],
  place: ProofOnly<Place>,
) -> Natural {
  spec value = (old store).value(n)

  proved require value >= 0 and place.has(store.values, blocks)
  claim store.follows(old store, succeeds)
  claim if succeeds {
    store.holds(result) and place.gives(blocks.size, value, store.value(result))
  }

  half = blocks.size / 2
  proof halves_have_places(place, store.values, store.values, blocks, half)
  low = times_blocks(edit store, n, blocks[..half], place)
  proof halves_have_places(place, old store.values, store.values, blocks, half)
  high = times_blocks(edit store, n, blocks[half..], place_after(place, half))
  proof halves_have_places(place, old store.values, store.values, blocks, half)
  low_width = total_width(edit store, blocks[..half], place)
  raised = shift.left(edit store, high, low_width)
  proof halves_add_up(place, half, blocks.size, value, store.value(low), store.value(high))
  sum.add(edit store, low, raised)
}

fn times_block(edit store: Store, n: Natural, block: Block, place: ProofOnly<Place>) -> Natural {
  spec value = (old store).value(n)

  proved require value >= 0 and place.has(store.values, [block])
  claim store.follows(old store, succeeds)
  claim if succeeds {
    store.holds(result) and place.gives(1, value, store.value(result))
  }

  proof block_has_its_lengths(place, store.values, block)
  ones = times_ones(edit store, n, block.ones)
  product = shift.left(edit store, ones, block.zeros)
  proof one_block(place, value)
  product
}

fn times_ones(edit store: Store, n: Natural, count: Natural) -> Natural {
  spec value = (old store).value(n)

  proved require value >= 0 and store.holds(count)
  claim store.follows(old store, succeeds)
  claim if succeeds {
    store.holds(result) and store.value(result) == value * pow2((old store).value(count)) - value
  }

  if count == one {
    n
  } else {
    sum.subtract(edit store, shift.left(edit store, n, count), n)
  }
}

// allow(may-not-terminate): each call gets half of the blocks.
fn total_width(edit store: Store, blocks: [Block], place: ProofOnly<Place>) -> Natural {
  require not blocks.is_empty()
  proved require place.has(store.values, blocks)
  claim store.follows(old store, succeeds)
  claim if succeeds {
    store.holds(result) and store.value(result) == place.width(blocks.size)
  }

  proof one_block(place, 0)
  if blocks is [block] { return sum.add(edit store, block.zeros, block.ones) }

  store.scoped((edit inner) => {
    half = blocks.size / 2
    low = total_width(edit inner, blocks[..half], place)
    high = total_width(edit inner, blocks[half..], place_after(place, half))
    sum.add(edit inner, low, high)
  })
}
