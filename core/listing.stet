// Lists some numbers, with all the stored numbers that are their run lengths, apart from any store.

import ./natural { Natural, in_slot }
import ./signed { Signed }
import ./spelling { lengths_of, spelled }
import ./store { Store, are_copies, copy_of }
import ./values { Values }

// A part is the run lengths of a stored number, lowest first. Here, a Natural that isn't a word has
// a part's position as its slot, and a part only refers to earlier ones.
pub data Listing { parts: List<List<Natural>> = [], numbers: List<Signed> = [] }

// The number that each part spells.
pub spec fn values_of(parts: [List<Natural>]) -> Values {
  claim result.in_slots.size == parts.size

  last = parts.last() else return Values {}
  earlier = values_of(parts[..parts.size - 1])
  Values { in_slots: earlier.in_slots + [spelled(last.map(n => earlier.of(n)), true).value] }
}

// Two lists have the same numbers, though each has its own slots.
pub spec fn are_equal(a: [Signed], a_values: Values, b: [Signed], b_values: Values) -> Bool {
  a.size == b.size and every at in 0..a.size {
    a[at].is_negative == b[at].is_negative
      and a_values.of(a[at].magnitude) >= 0
      and a_values.of(a[at].magnitude) == b_values.of(b[at].magnitude)
  }
}

// Each part comes as soon as its lengths have, so the order depends only on the numbers' values.
pub fn of(store: Store, numbers: [Signed]) -> Listing {
  proved require every n in numbers { store.holds(n.magnitude) }
  claim are_equal(numbers, store.values, result.numbers, values_of(result.parts))

  var listing = Listing {}, places = Map<Natural, Natural>()
  for at, n in numbers {
    invariant are_equal(numbers[..at], store.values, listing.numbers, values_of(listing.parts))

    list_parts(store, n.magnitude, edit listing.parts, edit places)
    listing.numbers.push(Signed { ..n, magnitude: copy_of(n.magnitude, places) })
  }

  listing
}

// A tower may be too tall for recursion. A number is met once to find the lengths that it's
// waiting for, and once more when they're all listed.
fn list_parts(
  store: Store,
  n: Natural,
  edit parts: List<List<Natural>>,
  edit places: Map<Natural, Natural>,
) {
  proved require store.holds(n) and are_copies(places, store.values, values_of(parts))
  claim are_copies(places, store.values, values_of(parts))
  claim values_of(parts).extends(values_of(old parts))

  var pending: List<Natural> = [n]
  while pending.pop() is some(part) {
    invariant every other in pending { store.holds(other) }
    invariant are_copies(places, store.values, values_of(parts))
    invariant values_of(parts).extends(values_of(old parts))

    proof spelling.runs_spell_their_number(store.value(part))
    if is_listed(part, places) { continue }

    missing = store.runs_of(part).filter(length => not is_listed(length, places))
    if missing.is_empty() {
      parts.push(store.runs_of(part).map(length => copy_of(length, places)))
      places[part] = in_slot(parts.size - 1)
    } else {
      pending.push(part)
      pending.append(missing.reversed())
    }
  }
}

fn is_listed(n: Natural, places: Map<Natural, Natural>) -> Bool { n.is_word() or places.has(n) }
