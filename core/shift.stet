// Multiplies and divides by powers of two, whose exponents may be giant.

part shift_proofs

import ./exact { tower_of }
import ./natural { Natural, max_word, one, word, zero }
import ./order { compare }
import ./runs { Runs }
import ./spelling { Bits, high_runs, lengths_of, low_runs, spelled, width_of }
import ./store { Store }
import ./sum

// The result's width is a word, and there's room for another copy of the runs.
pub spec fn is_sure_to_fit(n: Int, added_bits: Int, room: Int) -> Bool {
  width_of(n) + added_bits <= max_word and room >= lengths_of(n).size + 1
}

pub fn left(edit store: Store, n: Natural, count: Natural) -> Natural {
  spec value = (old store).value(n)
  spec bits = (old store).value(count)

  proved require value >= 0 and bits >= 0
  claim store.follows(old store, succeeds)
  claim if succeeds {
    store.holds(result) and store.value(result) == value * pow2(bits)
  }

  claim if is_sure_to_fit(value, bits, (old store).room()) { succeeds }

  if n == zero or count == zero { return n }
  proof if count.bits < 64 { word_shifts(n.bits, count.bits) }
  if count.bits < 64 and n.bits <= max_word >> count.bits { return word(n.bits << count.bits) }

  from = store.drafts.size
  var runs = Runs(store, n)
  zeros = runs.next_zeros(store)
  store.push(sum.add(edit store, zeros, count))
  prove store.drafted.lengths[from..] == [runs.done().width + bits]
  prove draft(store, from, runs) == Bits { width: runs.done().width + bits }
  proof more_zeros_multiply(value, runs.passed(), bits)
  prove with_rest(store, from, runs)
    == Bits { value: value * pow2(bits), width: width_of(value) + bits }
  push_rest(edit store, edit runs, proof_only(from))
  store.finish(from, sum.add(edit store, store.width(n), count))
}

// Drops the lowest `count` bits.
pub fn right(edit store: Store, n: Natural, count: Natural) -> Natural {
  spec value = (old store).value(n)
  spec bits = (old store).value(count)

  proved require value >= 0 and bits >= 0
  claim store.follows(old store, succeeds)
  claim if succeeds {
    store.holds(result) and store.value(result) == value / pow2(bits)
  }

  claim if is_sure_to_fit(value, 0, (old store).room()) { succeeds }

  if count == zero { return n }
  proof spelling.width_is_at_most(value, bits)
  if compare(store, count, store.width(n)) >= 0 { return zero }
  proof if count.bits < 64 { word_shifts(n.bits, count.bits) }
  if n.is_word() { return word(n.bits >> count.bits) }

  from = store.drafts.size
  var runs = Runs(store, n)
  store.push(skip_bits(edit store, n, edit runs, count))
  prove store.drafted.lengths[from..] == [runs.done().width - bits]
  proof cut_in_run(value, runs.passed() - 1, bits)
  prove with_rest(store, from, runs)
    == Bits { value: value / pow2(bits), width: width_of(value) - bits }
  push_rest(edit store, edit runs, proof_only(from))
  store.finish(from, sum.subtract(edit store, store.width(n), count))
}

pub fn right_rounding_up(edit store: Store, n: Natural, count: Natural) -> Natural {
  spec value = (old store).value(n)
  spec divisor = pow2((old store).value(count))

  proved require value >= 0 and store.holds(count)
  claim store.follows(old store, succeeds)
  claim if succeeds {
    store.holds(result) and store.value(result) == value / divisor + Int(value % divisor != 0)
  }

  is_inexact = drops_ones(store, n, count)
  truncated = right(edit store, n, count)
  if is_inexact { sum.add(edit store, truncated, one) } else { truncated }
}

pub fn tower(edit store: Store, height: Size, top: Natural) -> Natural {
  spec value = (old store).value(top)

  proved require value >= 0
  claim store.follows(old store, succeeds)
  claim if succeeds {
    store.holds(result) and store.value(result) == tower_of(height, value)
  }

  var power = top
  for _ in 0..height { power = left(edit store, one, power) }

  power
}

// Says whether any of the lowest `count` bits is a one.
fn drops_ones(store: Store, n: Natural, count: Natural) -> Bool {
  proved require store.holds(n) and store.holds(count)
  claim result == (store.value(n) % pow2(store.value(count)) != 0)

  if n == zero or count == zero { return false }

  var runs = Runs(store, n)
  zeros = runs.next_zeros(store)
  proof lowest_one_decides(store.value(n), runs.passed(), store.value(count))
  compare(store, zeros, count) < 0
}

// Reads through the run that holds bit number `count`, and returns its length from that bit up.
fn skip_bits(edit store: Store, n: Natural, edit runs: Runs, count: Natural) -> Natural {
  proved require runs.number.value == store.value(n) and runs.passed() == 0
  proved require runs.is_in(store) and runs.done().width == 0 and store.holds(count)
  claim store.follows(old store, succeeds) and runs.is_in(store) and runs.number == old runs.number
  claim if succeeds {
    store.value(result) > 0 and store.value(result) == runs.done().width - store.value(count)
  }

  claim if succeeds {
    runs.passed() > 0 and low_runs(runs.number.value, runs.passed() - 1).width <= store.value(count)
  }

  claim if count.is_word() and width_of(runs.number.value) <= max_word {
    succeeds and store.room() == (old store).room()
  }

  var to_skip = count
  if not count.is_word() {
    (whole_runs, rest) = sum.runs_within(edit store, n, count)
    runs.skip(store, whole_runs)
    to_skip = rest
  }

  var length = runs.next(store)
  while compare(store, length, to_skip) <= 0 {
    invariant store.follows(old store, true) and runs.is_in(store) and runs.passed() > 0
    invariant if count.is_word() { store.room() == (old store).room() }
    invariant 0 <= store.value(length) <= runs.done().width and store.holds(to_skip)
    invariant runs.done().width - store.value(length) == store.value(count) - store.value(to_skip)
    invariant runs.done().width - store.value(length)
      == low_runs(runs.number.value, runs.passed() - 1).width

    to_skip = sum.subtract(edit store, to_skip, length)
    length = runs.next(store)
  }

  sum.subtract(edit store, length, to_skip)
}

fn push_rest(edit store: Store, edit runs: Runs, from: ProofOnly<Size>) {
  proved require runs.is_in(store)
    and from <= store.drafts.size
    and draft(store, from, runs).width >= 0
  claim (old store.drafted.lengths).is_prefix_of(store.drafted.lengths)
  claim if succeeds {
    spelled(store.drafted.lengths[from..], true) == with_rest(old store, from, old runs)
  }

  claim succeeds == ((old store).room() >= (old runs).remaining())

  while runs.remaining() > 0 {
    invariant with_rest(store, from, runs) == with_rest(old store, from, old runs)
    invariant store.room() - runs.remaining() == (old store).room() - (old runs).remaining()

    proof spelling.run_moves_down(draft(store, from, runs), runs.number.value, runs.passed())
    store.push(runs.next(store))
  }
}

// The bits of a draft that the next of `runs` is to go on top of.
spec fn draft(store: Store, from: Size, runs: Runs) -> Bits {
  spelled(store.drafted.lengths[min(from, store.drafts.size)..], not runs.next_is_ones())
}

// What that draft will spell once the rest of `runs` are pushed.
spec fn with_rest(store: Store, from: Size, runs: Runs) -> Bits {
  low = draft(store, from, runs)
  n = runs.number.value
  Bits {
    value: low.under(high_runs(n, runs.passed())),
    width: low.width + width_of(n) - runs.done().width,
  }
}
