// Estimates what a product costs by each method. That only guides which one is used, so it may be
// inexact. The unit is the time for a pair of runs, one from each factor.

import ./natural { Natural }
import ./store { Store }

// All that the estimates know of a factor. A giant width counts as more limbs than any budget has.
pub data Shape { runs: Size, long_runs: Size, limbs: i128 }

pub fn Shape.new(store: Store, n: Natural) -> Shape {
  Shape {
    runs: store.run_count(n),
    long_runs: if n.is_word() { 0 } else { store.runs_of(n).count(is_long) },
    limbs: limbs_in(store.width(n).bits),
  }
}

pub fn limbs_in(bits: i128) -> i128 { (bits + 63) / 64 }

// With at least `min_joined_runs` in each, a product of short runs has fewer limbs than pairs of
// runs.
const max_short_run = 2048
pub const min_joined_runs = 64

pub fn is_long(length: Natural) -> Bool { length.bits > max_short_run }

// Says whether there are enough short runs between its long ones to be multiplied in binary.
pub fn Shape.is_clustered(self) -> Bool { @runs / min_joined_runs > @long_runs }

// A binary product takes about 50 bytes for each limb of its factors. So that a larger budget never
// takes much more memory, its limbs are limited by the runs that any method has to hold.
pub const limbs_per_run = 16
const min_limb_limit = 1 << 19

pub fn limb_limit(runs: Int) -> Int { max(limbs_per_run * runs, min_limb_limit) }

// What it costs to put a limb through a binary product, and a run through that of two clusters.
const limb_cost = 12.0
const clustered_run_cost = 20.0

// Factors with more than `max_limbs` together are cut into pieces, and multiplied pair by pair.
fn in_binary(a: Shape, b: Shape, max_limbs: Int) -> F64 {
  piece = F64(max(max_limbs / 2, 1))
  a_pieces = (F64(a.limbs) / piece).ceil()
  b_pieces = (F64(b.limbs) / piece).ceil()
  limb_cost * (F64(a.limbs) * b_pieces + F64(b.limbs) * a_pieces)
}

fn by_runs(a: Shape, b: Shape) -> F64 {
  if not a.is_clustered() or not b.is_clustered() { return F64(a.runs) * F64(b.runs) }
  clustered_run_cost * (F64(a.runs) * F64(b.long_runs + 1) + F64(b.runs) * F64(a.long_runs + 1))
}

pub fn of_product(a: Shape, b: Shape, max_limbs: Int) -> F64 {
  min(in_binary(a, b, max_limbs) + F64(a.runs + b.runs), by_runs(a, b))
}

// What to do next: multiply in binary, cut the multiplier in two, or make `n` the multiplier.
pub type Step = binary | cut | swap

// A swap lets `n` be cut into pieces that suit binary. Only a wider `n` is swapped, so the factors
// don't change places again until it has been cut.
pub fn next_step(n: Shape, multiplier: Shape, max_limbs: Int) -> Step {
  prefers_binary = n.long_runs + multiplier.long_runs == 0
    or in_binary(n, multiplier, max_limbs) <= by_runs(n, multiplier)
  if prefers_binary and n.limbs + multiplier.limbs <= max_limbs { return :binary }

  has_binary_pieces = prefers_binary or (multiplier.long_runs == 0 and n.is_clustered())
  if has_binary_pieces and n.limbs > multiplier.limbs { :swap } else { :cut }
}
