// Multiplies, a run at a time.
//
// A run of ones from bit `low` up to `high` is 2^high - 2^low, so its product with any number is
// two shifts and a subtraction, however long it is.

import ./binary
import ./natural { Natural, max_word, one, word, zero }
import ./runs { Runs }
import ./shift
import ./store { Store }
import ./sum

pub fn multiply(edit store: Store, a: Natural, b: Natural) -> Natural {
  if a == zero or b == zero { return zero }
  if a.is_word() and b.is_word() { return by_words(edit store, a.bits, b.bits) }
  if by_limbs(edit store, a, b) is some(product) { return product }

  a_runs = Runs(store, a)
  b_runs = Runs(store, b)
  if a_runs.remaining() < b_runs.remaining() {
    by_runs(edit store, b, a_runs)
  } else {
    by_runs(edit store, a, b_runs)
  }
}

fn by_words(edit store: Store, a: u64, b: u64) -> Natural {
  low = a *% b
  high = a.mul_high(b)
  if high == 0 and low <= max_word { word(low) } else { binary.from_limbs(edit store, [low, high]) }
}

// Binary is quicker for numbers whose runs are shorter than this on average.
const max_dense_run = 256

// Returns none if the runs are too long for binary to pay, or there's no room for the limbs.
fn by_limbs(edit store: Store, a: Natural, b: Natural) -> Natural? {
  a_bits = try dense_width(store, a)
  b_bits = try dense_width(store, b)

  // A limb is as large as a node, and the product has as many as both operands.
  if 2 * (a_bits.ceil_div(64) + b_bits.ceil_div(64)) > store.room() { return none }
  product = (try binary.to_nat(store, a, a_bits)).mul(try binary.to_nat(store, b, b_bits))
  binary.from_limbs(edit store, product.limbs)
}

fn dense_width(store: Store, n: Natural) -> Size? {
  width = try Size.of(store.width(n).bits)
  if width / max_dense_run < Runs(store, n).remaining() { width } else { none }
}

// A run of ones, and the run of zeros below it, which only the lowest block can lack.
data Block { zeros: Natural, ones: Natural }

fn by_runs(edit store: Store, n: Natural, take multiplier: Runs) -> Natural {
  var blocks = List<Block>()
  while multiplier.remaining() > 0 {
    zeros = if multiplier.next_is_ones() { zero } else { multiplier.next(store) }
    blocks.push(Block { zeros, ones: multiplier.next(store) })
  }

  times_blocks(edit store, n, blocks)
}

// Splitting in halves puts each partial product through a logarithmic number of sums, where a
// running total would be copied once for every block.
fn times_blocks(edit store: Store, n: Natural, blocks: [Block]) -> Natural {
  store.scoped((edit inner) => {
    if blocks is [block] {
      return shift.left(edit inner, times_ones(edit inner, n, block.ones), block.zeros)
    }

    half = blocks.size / 2
    low = times_blocks(edit inner, n, blocks[..half])
    high = times_blocks(edit inner, n, blocks[half..])
    low_width = total_width(edit inner, blocks[..half])
    sum.add(edit inner, low, shift.left(edit inner, high, low_width))
  })
}

fn times_ones(edit store: Store, n: Natural, count: Natural) -> Natural {
  if count == one {
    n
  } else {
    sum.subtract(edit store, shift.left(edit store, n, count), n)
  }
}

fn total_width(edit store: Store, blocks: [Block]) -> Natural {
  if blocks is [block] { return sum.add(edit store, block.zeros, block.ones) }

  store.scoped((edit inner) => {
    low = total_width(edit inner, blocks[..blocks.size / 2])
    high = total_width(edit inner, blocks[blocks.size / 2..])
    sum.add(edit inner, low, high)
  })
}
