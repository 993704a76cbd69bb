// Finds a number's factors of two, which are its lowest run if that's of zeros.

import ./natural { Natural, one, zero }
import ./runs { Runs }
import ./shift { lowest_one_decides }
import ./spelling { lengths_of, low_runs }
import ./store { Store }

pub spec fn twos_in(n: Int) -> Int { low_runs(n, 1 - lengths_of(n).size % 2).width }

// Returns how many times 2 divides a number, which mustn't be 0.
pub fn count(store: Store, n: Natural) -> Natural {
  spec value = store.value(n)

  proved require value > 0
  claim store.holds(result) and store.value(result) == twos_in(value)
  claim value % pow2(twos_in(value)) == 0

  var runs = Runs(store, n)
  zeros = runs.next_zeros(store)
  proof lowest_one_decides(value, runs.passed(), store.value(zeros))
  zeros
}

pub fn is_odd(store: Store, n: Natural) -> Bool {
  proved require store.holds(n)
  claim result == (store.value(n) % 2 == 1)

  if n == zero { return false }

  is_lowest_one = Runs(store, n).next_is_ones()
  proof lowest_one_decides(store.value(n), Int(not is_lowest_one), 1)
  is_lowest_one
}

// Says whether a number is a power of two. If so, `count` gives its exponent.
pub fn is_power(store: Store, n: Natural) -> Bool {
  proved require store.holds(n)
  claim if result { store.value(n) == pow2(twos_in(store.value(n))) }

  var runs = Runs(store, n)
  if not 1 <= runs.remaining() <= 2 { return false }

  _ = runs.next_zeros(store)
  runs.next(store) == one
}
