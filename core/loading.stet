// Makes a listing's numbers in a store. Each part's width has to be added up from its lengths, and
// the order of those sums decides whether that's cheap.

import ./binary
import ./listing { Listing, Signed }
import ./natural { Natural, max_word, word }
import ./store { Checkpoint, OverBudget, Store }
import ./sum { Adder }

pub fn load(edit store: Store, listing: Listing) -> List<Signed> {
  var loader = Loader { start: store.checkpoint() }
  for part in listing.parts { loader.add_part(edit store, part) }

  listing.numbers.map(n => Signed { ..n, magnitude: loader.look_up(n.magnitude).number })
}

// `weight` is how many runs the number would have if none of its parts were shared. It only guides
// the order of sums, so it may be inexact or infinite.
data Weighed { number: Natural, weight: F64 }

// Parts often have most of their lengths in common, and then most of their sums too. So they share
// an Adder, whose scratch numbers are only freed when they're in the way.
type Loader {
  start: Checkpoint,
  parts: List<Weighed> = [],
  sums: List<Weighed> = [],  // They add up to the lengths of the next part that have been seen.
  adder: Adder = Adder(),
}

fn Loader.look_up(self, n: Natural) -> Weighed {
  if n.is_word() { Weighed { number: n, weight: 0.0 } } else { @parts[n.slot()] }
}

fn Loader.add_part(edit self, edit store: Store, part: [Natural]) {
  @add_up(edit store, part)
  total = @sums[0]
  lengths = part.map(length => @look_up(length).number)
  number =
    @step(edit store, (edit inner, edit _adder) => from_lengths(edit inner, lengths, total.number))
  @sums.clear()
  @parts.push(Weighed { number, weight: total.weight + F64(part.size) })
}

// Leaves a part's width as the only sum. Where each length is made from the ones before it, they
// go into a running total, just as they did when the number was computed. Where they weigh about
// the same, that would take quadratic time, so they're paired off as in a binary counter. The words
// come last, since they'd make a difference to every sum that parts could otherwise share.
fn Loader.add_up(edit self, edit store: Store, part: [Natural]) {
  stored = part.filter(length => not length.is_word()).map(length => @look_up(length))
  for length in stored.sorted_by(length => length.weight) {
    @sums.push(length)
    while @sums is [.., below, top] and below.weight <= 2.0 * top.weight {
      @join_last_two(edit store)
    }
  }

  while @sums.size > 1 { @join_last_two(edit store) }

  words = @step(edit store, (edit inner, edit _adder) => total_of_words(edit inner, part))
  @sums.push(Weighed { number: words, weight: 0.0 })
  if @sums.size > 1 { @join_last_two(edit store) }
}

fn Loader.join_last_two(edit self, edit store: Store) {
  below = @sums[@sums.size - 2]
  top = @sums[@sums.size - 1]
  number =
    @step(edit store, (edit inner, edit adder) => adder.add(edit inner, below.number, top.number))
  @sums.truncate(@sums.size - 2)
  @sums.push(Weighed { number, weight: below.weight + top.weight })
}

// Makes a number from the parts and sums, and only fails if it doesn't fit beside them.
fn Loader.step(
  edit self,
  edit store: Store,
  make: fn(edit Store, edit Adder) -> Natural fails OverBudget,
) -> Natural {
  make(edit store, edit @adder) catch _ {
    kept = (@parts + @sums).map(held => held.number)
    store.roll_back(@start, kept, earlier: proof_only(store))
    @adder = Adder()
    make(edit store, edit @adder)
  }
}

fn total_of_words(edit store: Store, lengths: [Natural]) -> Natural {
  total = lengths.sum(length => if length.is_word() { i128(length.bits) } else { 0 })
  if total <= max_word { return word(u64(total)) }
  binary.from_limbs(edit store, [u64.wrap(total), u64(total >> 64)])
}

fn from_lengths(edit store: Store, lengths: [Natural], width: Natural) -> Natural {
  from = store.drafts.size
  for length in lengths { store.push(length) }

  store.finish(from, width)
}
