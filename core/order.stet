// Compares numbers, without making any.

import ./natural { Natural }
import ./store { Store }

// Returns -1, 0 or 1 as `a` is less than, equal to or greater than `b`.
//
// Two stored numbers are told apart by one pair of far smaller ones: their widths, or else the
// highest runs that differ. So this is a loop, which goes down one level of a tower in each pass.
pub fn compare(store: Store, a: Natural, b: Natural) -> Int {
  if a == b { return 0 }

  var left = a, right = b
  while not left.is_word() and not right.is_word() {
    (left, right) = deciding_pair(store, left, right)
  }

  // A slot's bits are above every word's, as its value is.
  if left.bits < right.bits { -1 } else { 1 }
}

// Given two different stored numbers, returns two smaller numbers that are in the same order.
pub fn deciding_pair(store: Store, a: Natural, b: Natural) -> (Natural, Natural) {
  if store.width(a) != store.width(b) { return (store.width(a), store.width(b)) }

  // The runs have the same sum, so they differ before either list ends.
  a_runs = store.runs_of(a)
  b_runs = store.runs_of(b)
  var from_top = 1
  while a_runs[a_runs.size - from_top] == b_runs[b_runs.size - from_top] { from_top += 1 }

  // More ones make a number greater, and more zeros make it less.
  a_run = a_runs[a_runs.size - from_top]
  b_run = b_runs[b_runs.size - from_top]
  if from_top % 2 == 1 { (a_run, b_run) } else { (b_run, a_run) }
}
