// Chooses how to multiply. product.stet and powers.stet do the work, and are exact whatever is
// chosen here, so the estimates may be rough. Nothing here makes a number.
//
// A product can go by runs, with a shift and a sum for each block of one factor, the multiplier. Or
// it can go in ordinary binary, whose 64-bit digits are called limbs. There are four choices:
// - `for_whole` says which way the whole product starts.
// - Going by runs, `for_piece` says whether some of the blocks should go in binary after all.
// - If not, `place_to_cut` says where to cut them in two.
// - `should_square` says whether a power squares, or multiplies by its base.

import ./natural { Natural }
import ./runs { Block }
import ./spelling { lengths_of }
import ./store { Store }

// A trial multiplies by just the lowest `block_count` blocks. The whole product suits binary if
// that gives at least `enough_runs`.
pub data Trial { block_count: Size, enough_runs: Int }

pub type Start = binary | runs | trial(Trial)

// What's tried is thrown away, so it's at most an eighth of the product.
const runs_per_tried_block = 16

// Binary suits a product that has few limbs for the runs that it would otherwise take. Partial
// products may overlap and add up to very few runs, so where that matters, it takes a trial to
// tell.
pub fn for_whole(store: Store, n: Natural, multiplier: Natural) -> Start {
  proved require store.holds(multiplier)
  claim if result is :trial(trial) {
    2 * trial.block_count <= lengths_of(store.value(multiplier)).size
  }

  n_runs = store.run_count(n)
  multiplier_runs = store.run_count(multiplier)
  limbs = limbs_in(i128(store.width(n).bits) + store.width(multiplier).bits)

  // A limb takes about as long as a pair of runs that overlaps no other.
  if limbs > min(i128(n_runs) * multiplier_runs * 2, room_for_limbs(store)) { return :runs }

  enough_runs = Int(limbs) / limbs_per_run
  if n_runs + multiplier_runs >= enough_runs { return :binary }

  block_count = (2 * enough_runs).ceil_div(n_runs)
  if block_count > multiplier_runs / runs_per_tried_block { return :runs }
  :trial(Trial { block_count, enough_runs })
}

// What to do with some blocks: multiply in binary, cut them in two, or make `n` the multiplier.
pub type Step = binary | cut | swap

// A swap lets `n` be cut into pieces that suit binary. Only a wider `n` is swapped, so the factors
// don't change places again until it has been cut.
pub fn for_piece(store: Store, n: Natural, blocks: [Block], limb_limit: Int) -> Step {
  if n.is_word() or min(store.run_count(n), 2 * blocks.size) < min_joined_runs { return :cut }
  if is_one_block_repeated(blocks) { return :cut }

  factor = Shape(store, n)
  piece = Shape.of_blocks(blocks)
  max_limbs = min(limb_limit, room_for_limbs(store))
  prefers_binary = factor.long_runs + piece.long_runs == 0
    or cost_in_binary(factor, piece, max_limbs) <= cost_by_runs(factor, piece)
  if prefers_binary and factor.limbs + piece.limbs <= max_limbs { return :binary }

  has_binary_pieces = prefers_binary or (piece.long_runs == 0 and factor.is_clustered())
  if has_binary_pieces and factor.limbs > piece.limbs { :swap } else { :cut }
}

// Returns how many of the blocks go in the lower part, which is usually half of them.
pub fn place_to_cut(blocks: [Block]) -> Size {
  claim result <= blocks.size

  middle = blocks.size / 2

  // Equal halves only take one product, so a lowest block that would spoil them comes off first.
  if is_one_block_repeated(blocks) {
    return if blocks[..middle] == blocks[middle..] { middle } else { 1 }
  }

  // Closing in on a long run by halves would leave the short runs beside it in many small pieces.
  if not Shape.of_blocks(blocks).is_clustered() { return middle }
  for distance in 0..=middle {
    for at in [middle - distance, blocks.size - 1 - (middle - distance)] {
      if is_long(blocks[at].zeros) or is_long(blocks[at].ones) { return max(at, 1) }
    }
  }

  middle
}

// The lowest block may differ, as it does in 1 + x + x^2 + ..., where it has no zeros.
fn is_one_block_repeated(blocks: [Block]) -> Bool { blocks[1..].all(block => block == blocks[1]) }

// The powers grow, so the products by the base that are left average this many times the next one.
const growth = 3.0

// Says whether squaring `root` looks quicker than multiplying `power` by `base` so many more times,
// which gives the same answer. Squaring can multiply each long run by all the runs.
pub inline fn should_square(
  store: Store,
  root: Shape,
  power: Natural,
  base: Natural,
  times: Int,
) -> Bool {
  shape = Shape(store, power)
  max_limbs = min(limb_limit_for(root.runs + shape.runs), room_for_limbs(store))
  by_base = growth * F64(times) * cost(shape, Shape(store, base), max_limbs)
  cost(root, root, max_limbs) <= by_base
}

// Returns how many limbs the budget allows a binary product's factors. A limb counts as a node, and
// the product has as many limbs again.
pub fn room_for_limbs(store: Store) -> Size { store.room() / 2 }

// A binary product takes about 50 bytes for each limb of its factors. So that a larger budget never
// takes much more memory, its limbs are limited by the runs that any method has to hold.
const limbs_per_run = 16
const min_limb_limit = 1 << 19

pub fn limb_limit_for(run_count: Int) -> Int { max(limbs_per_run * run_count, min_limb_limit) }

fn limbs_in(bits: i128) -> i128 { (bits + 63) / 64 }

// All that the estimates know of a factor. A giant width counts as more limbs than any budget has.
pub type Shape { runs: Size, long_runs: Size, limbs: i128 }

pub fn Shape.new(store: Store, n: Natural) -> Shape {
  Shape {
    runs: store.run_count(n),
    long_runs: if n.is_word() { 0 } else { store.runs_of(n).count(is_long) },
    limbs: limbs_in(store.width(n).bits),
  }
}

fn Shape.of_blocks(blocks: [Block]) -> Shape {
  Shape {
    runs: 2 * blocks.size,
    long_runs: blocks.sum(block => Int(is_long(block.zeros)) + Int(is_long(block.ones))),
    limbs: limbs_in(blocks.sum(block => i128(block.zeros.bits) + block.ones.bits)),
  }
}

// With at least `min_joined_runs` in each, a product of short runs has fewer limbs than pairs of
// runs.
const max_short_run = 2048
const min_joined_runs = 64

fn is_long(length: Natural) -> Bool { length.bits > max_short_run }

// Says whether there are enough short runs between its long ones to be multiplied in binary.
fn Shape.is_clustered(self) -> Bool { @runs / min_joined_runs > @long_runs }

// Estimates the time for the quicker method. The unit is the time for a pair of runs, one from each
// factor.
fn cost(a: Shape, b: Shape, max_limbs: Int) -> F64 {
  min(cost_in_binary(a, b, max_limbs) + F64(a.runs + b.runs), cost_by_runs(a, b))
}

// What it costs to put a limb through a binary product, and a run through that of two clusters.
const limb_cost = 12.0
const clustered_run_cost = 20.0

// Factors with more than `max_limbs` together are cut into pieces, and multiplied pair by pair.
fn cost_in_binary(a: Shape, b: Shape, max_limbs: Int) -> F64 {
  piece = F64(max(max_limbs / 2, 1))
  a_pieces = (F64(a.limbs) / piece).ceil()
  b_pieces = (F64(b.limbs) / piece).ceil()
  limb_cost * (F64(a.limbs) * b_pieces + F64(b.limbs) * a_pieces)
}

fn cost_by_runs(a: Shape, b: Shape) -> F64 {
  if not a.is_clustered() or not b.is_clustered() { return F64(a.runs) * F64(b.runs) }
  clustered_run_cost * (F64(a.runs) * F64(b.long_runs + 1) + F64(b.runs) * F64(a.long_runs + 1))
}
