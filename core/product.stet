// Multiplies, a run at a time.
//
// A run of ones from bit `low` up to `high` is 2^high - 2^low, so its product with any number is
// two shifts and a subtraction, however long it is.

import ./binary
import ./natural { Natural, max_word, one, word, zero }
import ./runs { Runs }
import ./shift
import ./store { Store }
import ./sum

pub fn multiply(edit store: Store, a: Natural, b: Natural) -> Natural {
  if a == zero or b == zero { return zero }
  if a.is_word() and b.is_word() { return by_words(edit store, a.bits, b.bits) }

  a_runs = Runs(store, a).remaining()
  b_runs = Runs(store, b).remaining()

  // A limb takes about as long as a pair of runs does, and as much memory as a node. The product
  // has as many limbs again.
  max_limbs = Int(min(i128(a_runs) * b_runs * 2, store.room() / 2))
  if by_limbs(edit store, a, b, max_limbs) is some(product) { return product }
  if a_runs < b_runs { by_runs(edit store, b, a) } else { by_runs(edit store, a, b) }
}

fn by_words(edit store: Store, a: u64, b: u64) -> Natural {
  low = a *% b
  high = a.mul_high(b)
  if high == 0 and low <= max_word { word(low) } else { binary.from_limbs(edit store, [low, high]) }
}

// Multiplies in ordinary binary, or returns none if the operands come to more than `max_limbs`.
fn by_limbs(edit store: Store, a: Natural, b: Natural, max_limbs: Size) -> Natural? {
  // The limbs of the operands and of their product all fit in what's left of the budget.
  proved require 2 * max_limbs <= store.room()

  // A width that isn't a word has bits that are too large for a Size.
  bits = try Size.of(i128(store.width(a).bits) + store.width(b).bits)
  if bits.ceil_div(64) > max_limbs { return none }

  product = (try binary.to_nat(store, a, bits)).mul(try binary.to_nat(store, b, bits))
  binary.from_limbs(edit store, product.limbs)
}

// A run of ones, and the run of zeros below it, which only the lowest block can lack.
data Block { zeros: Natural, ones: Natural }

fn by_runs(edit store: Store, n: Natural, multiplier: Natural) -> Natural {
  var runs = Runs(store, multiplier), blocks = List<Block>()
  while runs.remaining() > 0 {
    zeros = if runs.next_is_ones() { zero } else { runs.next(store) }
    blocks.push(Block { zeros, ones: runs.next(store) })
  }

  times_blocks(edit store, n, blocks)
}

// Splitting in halves puts each partial product through a logarithmic number of sums, where a
// running total would be copied once for every block.
// allow(may-not-terminate): each call gets half of the blocks.
fn times_blocks(edit store: Store, n: Natural, blocks: [Block]) -> Natural {
  store.scoped((edit inner) => {
    if blocks is [block] {
      return shift.left(edit inner, times_ones(edit inner, n, block.ones), block.zeros)
    }

    half = blocks.size / 2
    low = times_blocks(edit inner, n, blocks[..half])
    high = times_blocks(edit inner, n, blocks[half..])
    low_width = total_width(edit inner, blocks[..half])
    sum.add(edit inner, low, shift.left(edit inner, high, low_width))
  })
}

fn times_ones(edit store: Store, n: Natural, count: Natural) -> Natural {
  if count == one {
    n
  } else {
    sum.subtract(edit store, shift.left(edit store, n, count), n)
  }
}

// allow(may-not-terminate): each call gets half of the blocks.
fn total_width(edit store: Store, blocks: [Block]) -> Natural {
  if blocks is [block] { return sum.add(edit store, block.zeros, block.ones) }

  store.scoped((edit inner) => {
    low = total_width(edit inner, blocks[..blocks.size / 2])
    high = total_width(edit inner, blocks[blocks.size / 2..])
    sum.add(edit inner, low, high)
  })
}
