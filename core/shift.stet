// Multiplies and divides by powers of two, whose exponents may be giant.

import ./natural { Natural, max_word, word, zero }
import ./order { compare }
import ./runs { Runs }
import ./store { Store }
import ./sum

pub fn left(edit store: Store, n: Natural, count: Natural) -> Natural {
  if n == zero or count == zero { return n }
  if count.bits < 64 and n.bits <= max_word >> count.bits { return word(n.bits << count.bits) }

  from = store.drafts.size
  var runs = Runs(store, n)
  zeros = if runs.next_is_ones() { zero } else { runs.next(store) }
  store.push(sum.add(edit store, zeros, count))
  push_rest(edit store, edit runs)
  store.finish(from, sum.add(edit store, store.width(n), count))
}

// Drops the lowest `count` bits.
pub fn right(edit store: Store, n: Natural, count: Natural) -> Natural {
  if count == zero { return n }
  if compare(store, count, store.width(n)) >= 0 { return zero }
  if n.is_word() { return word(n.bits >> count.bits) }

  from = store.drafts.size
  var runs = Runs(store, n)
  store.push(skip_bits(edit store, edit runs, count))
  push_rest(edit store, edit runs)
  store.finish(from, sum.subtract(edit store, store.width(n), count))
}

// Says whether any of the lowest `count` bits is a one.
pub fn drops_ones(store: Store, n: Natural, count: Natural) -> Bool {
  if n == zero or count == zero { return false }

  var runs = Runs(store, n)
  runs.next_is_ones() or compare(store, runs.next(store), count) < 0
}

// Reads through the run that holds bit number `count`, and returns its length from that bit up.
fn skip_bits(edit store: Store, edit runs: Runs, count: Natural) -> Natural {
  var to_skip = count, length = runs.next(store)
  while compare(store, length, to_skip) <= 0 {
    var skipped = replace(edit length, runs.next(store))

    // Short runs come off a giant count together, since each subtraction makes a giant number.
    while not to_skip.is_word() and skipped.is_word() and length.bits <= max_word - skipped.bits {
      skipped = word(skipped.bits + length.bits)
      length = runs.next(store)
    }

    to_skip = sum.subtract(edit store, to_skip, skipped)
  }

  sum.subtract(edit store, length, to_skip)
}

fn push_rest(edit store: Store, edit runs: Runs) {
  while runs.remaining() > 0 { store.push(runs.next(store)) }
}
