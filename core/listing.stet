// Lists some numbers, with all the stored numbers that are their run lengths, apart from any store.

import ./natural { Natural, in_slot }
import ./store { Store, copy_of }

pub data Signed { is_negative: Bool, magnitude: Natural }

// A part is the run lengths of a stored number, lowest first. Here, a Natural that isn't a word has
// a part's position as its slot, and a part only refers to earlier ones.
pub data Listing { parts: List<List<Natural>> = [], numbers: List<Signed> = [] }

// Each part comes as soon as its lengths have, so the order depends only on the numbers' values.
pub fn of(store: Store, numbers: [Signed]) -> Listing {
  var listing = Listing {}, places = Map<Natural, Natural>()
  for n in numbers {
    list_parts(store, n.magnitude, edit listing.parts, edit places)
    listing.numbers.push(Signed { ..n, magnitude: copy_of(n.magnitude, places) })
  }

  listing
}

// A tower may be too tall for recursion. A number is met once to find the lengths that it's
// waiting for, and once more when they're all listed.
fn list_parts(
  store: Store,
  n: Natural,
  edit parts: List<List<Natural>>,
  edit places: Map<Natural, Natural>,
) {
  var pending: List<Natural> = [n]
  while pending.pop() is some(part) {
    if is_listed(part, places) { continue }

    missing = store.runs_of(part).filter(length => not is_listed(length, places))
    if missing.is_empty() {
      parts.push(store.runs_of(part).map(length => copy_of(length, places)))
      places[part] = in_slot(parts.size - 1)
    } else {
      pending.push(part)
      pending.append(missing.reversed())
    }
  }
}

fn is_listed(n: Natural, places: Map<Natural, Natural>) -> Bool { n.is_word() or places.has(n) }
