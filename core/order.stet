// Compares numbers, without making any.

import ./natural { Natural }
import ./spelling {
  lengths_of, low_runs, low_runs_bounds, no_runs_or_all, one_more_run, width_is_at_most, width_of,
}
import ./store { Store, one_form }
import ./values { Values }

// Returns -1, 0 or 1 as `a` is less than, equal to or greater than `b`.
//
// Two stored numbers are told apart by one pair of far smaller ones: their widths, or else the
// highest runs that differ. So this is a loop, which goes down one level of a tower in each pass.
pub fn compare(store: Store, a: Natural, b: Natural) -> Int {
  proved require store.holds(a) and store.holds(b)
  claim result == sign_of(store.value(a) - store.value(b))

  if a == b { return 0 }

  var left = a, right = b
  while not left.is_word() and not right.is_word() {
    // Each pair is in the same order as `a` and `b`.
    invariant are_ordered(store.values, left, right, store.value(a) < store.value(b))

    (left, right) = deciding_pair(store, left, right)
  }

  // A slot's bits are above every word's, as its value is.
  if left.bits < right.bits { -1 } else { 1 }
}

pub spec fn sign_of(n: Int) -> Int {
  if n < 0 { -1 } else { Int(n > 0) }
}

// They're two different numbers of this store, and `is_less` says whether the first is the lesser.
pub spec fn are_ordered(values: Values, a: Natural, b: Natural, is_less: Bool) -> Bool {
  if is_less { 0 <= values.of(a) < values.of(b) } else { 0 <= values.of(b) < values.of(a) }
}

// Given two different stored numbers, returns two smaller numbers that are in the same order.
pub fn deciding_pair(store: Store, a: Natural, b: Natural) -> (Natural, Natural) {
  spec x = store.value(a)
  spec y = store.value(b)

  proved require x >= 0 and y >= 0
  claim are_ordered(store.values, result.0, result.1, x < y)

  proof width_is_at_most(x, width_of(y))
  proof width_is_at_most(y, width_of(x))
  if store.width(a) != store.width(b) { return (store.width(a), store.width(b)) }

  // The runs have the same sum, so they differ before either list ends.
  a_runs = store.runs_of(a)
  b_runs = store.runs_of(b)
  var from_top = 1
  proof no_runs_or_all(x)
  proof no_runs_or_all(y)
  while a_runs[a_runs.size - from_top] == b_runs[b_runs.size - from_top] {
    // The numbers have the same bits above these runs.
    invariant 1 <= from_top
      and agree_above(x, a_runs.size - from_top + 1, y, b_runs.size - from_top + 1)

    proof one_more_run(x, a_runs.size - from_top)
    proof one_more_run(y, b_runs.size - from_top)
    from_top += 1
  }

  // More ones make a number greater, and more zeros make it less.
  a_run = a_runs[a_runs.size - from_top]
  b_run = b_runs[b_runs.size - from_top]
  proof highest_difference_decides(x, y, from_top)
  proof one_form(store, a_run, b_run)
  if from_top % 2 == 1 { (a_run, b_run) } else { (b_run, a_run) }
}

// Two numbers have the same bits above their lowest `x_count` and `y_count` runs.
spec fn agree_above(x: Int, x_count: Int, y: Int, y_count: Int) -> Bool {
  x_low = low_runs(x, x_count)
  y_low = low_runs(y, y_count)
  x_low.width == y_low.width and x - x_low.value == y - y_low.value
}

proof fn highest_difference_decides(x: Int, y: Int, from_top: Int) {
  spec x_at = lengths_of(x).size - from_top
  spec y_at = lengths_of(y).size - from_top
  spec x_run = lengths_of(x)[x_at]
  spec y_run = lengths_of(y)[y_at]

  require from_top > 0, x_at >= 0, y_at >= 0, agree_above(x, x_at + 1, y, y_at + 1)

  claim x_run > 0 and y_run > 0
  claim if x_run != y_run { (x < y) == ((x_run < y_run) == (from_top % 2 == 1)) }

  one_more_run(x, x_at)
  one_more_run(y, y_at)
  low_runs_bounds(x, x_at)
  low_runs_bounds(y, y_at)
  x_end = low_runs(x, x_at).width
  y_end = low_runs(y, y_at).width
  pow2_grows(min(x_end, y_end), max(x_end, y_end))
}
