// Multiplies and divides by powers of two, whose exponents may be giant.

import ./natural { Natural, max_word, word, zero }
import ./order { compare }
import ./runs { Runs }
import ./store { Store }
import ./sum

pub fn left(edit store: Store, n: Natural, count: Natural) -> Natural {
  if n == zero or count == zero { return n }
  if count.bits < 64 and n.bits <= max_word >> count.bits { return word(n.bits << count.bits) }

  from = store.drafts.size
  var runs = Runs(store, n)
  zeros = if runs.next_is_ones() { zero } else { runs.next(store) }
  store.push(sum.add(edit store, zeros, count))
  push_rest(edit store, edit runs)
  store.finish(from, sum.add(edit store, store.width(n), count))
}

// Drops the lowest `count` bits.
pub fn right(edit store: Store, n: Natural, count: Natural) -> Natural {
  if count == zero { return n }
  if compare(store, count, store.width(n)) >= 0 { return zero }
  if n.is_word() { return word(n.bits >> count.bits) }

  from = store.drafts.size
  var runs = Runs(store, n)
  store.push(skip_bits(edit store, edit runs, count))
  push_rest(edit store, edit runs)
  store.finish(from, sum.subtract(edit store, store.width(n), count))
}

// Says whether any of the lowest `count` bits is a one.
pub fn drops_ones(store: Store, n: Natural, count: Natural) -> Bool {
  if n == zero or count == zero { return false }

  var runs = Runs(store, n)
  runs.next_is_ones() or compare(store, runs.next(store), count) < 0
}

// Reads through the run that holds bit number `count`, and returns its length from that bit up.
fn skip_bits(edit store: Store, edit runs: Runs, count: Natural) -> Natural {
  var to_skip = if count.is_word() { count } else { skip_groups(edit store, edit runs, count) }
  var length = runs.next(store)
  while compare(store, length, to_skip) <= 0 {
    to_skip = sum.subtract(edit store, to_skip, length)
    length = runs.next(store)
  }

  sum.subtract(edit store, length, to_skip)
}

// Reads the groups of runs that fit in `count` bits, and returns how many bits are left over. Their
// totals are positions in the number, which are far simpler than a giant count less each in turn.
fn skip_groups(edit store: Store, edit runs: Runs, count: Natural) -> Natural {
  var ahead = runs, skipped = zero
  while skipped != count {
    group = next_group(store, edit ahead)
    if compare(store, group, count) > 0 { break }
    total = sum.add(edit store, skipped, group)
    if compare(store, total, count) > 0 { break }
    runs = ahead
    skipped = total
  }

  sum.subtract(edit store, count, skipped)
}

// Reads one giant run, or as many short ones as add up to a word, and returns their length. Adding
// each short run to a giant total would make a giant number for each.
fn next_group(store: Store, edit runs: Runs) -> Natural {
  var total = runs.next(store), ahead = runs
  while total.is_word() and ahead.remaining() > 0 {
    length = ahead.next(store)
    if length.bits > max_word - total.bits { break }
    total = word(total.bits + length.bits)
    runs = ahead
  }

  total
}

fn push_rest(edit store: Store, edit runs: Runs) {
  while runs.remaining() > 0 { store.push(runs.next(store)) }
}
