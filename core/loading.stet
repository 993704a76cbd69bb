// Makes a listing's numbers in a store. Each part's width has to be added up from its lengths, and
// the order of those sums decides whether that's cheap.

import ./binary
import ./listing { Listing, are_equal, values_of }
import ./natural { Natural, max_word, word, zero }
import ./runs { Number }
import ./scratch { Scratch }
import ./signed { Signed, magnitudes }
import ./spelling { spelled }
import ./store { Answer, Checkpoint, OverBudget, Store }
import ./sum { Adder }
import ./values { Values }

pub data Loaded { numbers: List<Signed> }

pub Loaded is Answer {
  fn keep(self, edit store: Store, since: Checkpoint) {
    store.roll_back(since, kept: magnitudes(@numbers))
  }
}

pub fn load(edit store: Store, listing: Listing) -> Loaded {
  claim store.follows(old store, succeeds)
  claim if succeeds {
    are_equal(result.numbers, store.values, listing.numbers, values_of(listing.parts))
  }

  var loader = Loader { scratch: Scratch(store) }
  for at, part in listing.parts {
    invariant loader.is_in(store) and identical(loader.scratch.start.store, old store)
    invariant loader.sums.is_empty()
    invariant exact_values(loader.parts) == values_of(listing.parts[..at]).in_slots

    loader.add_part(edit store, part)
  }

  numbers = listing.numbers.map(n => Signed { ..n, magnitude: loader.look_up(n.magnitude).number })
  Loaded { numbers }
}

// `weight` is how many runs the number would have if none of its parts were shared. It only guides
// the order of sums, so it may be inexact or infinite.
data Weighed { number: Natural, weight: F64, exact: ProofOnly<Number> }

fn numbers_of(weighed: [Weighed]) -> List<Natural> { weighed.map(n => n.number) }

spec fn exact_values(numbers: [Weighed]) -> [Int] { numbers.map(n => n.exact.value) }

spec fn exact_total(numbers: [Weighed]) -> Int { numbers.sum(n => n.exact.value) }

spec fn are_held(numbers: [Weighed], values: Values) -> Bool {
  every n in numbers { n.exact.value >= 0 and values.of(n.number) == n.exact.value }
}

// Parts often have most of their lengths in common, and then most of their sums too. So they share
// an Adder, whose scratch numbers are only freed when they're in the way.
type Loader {
  scratch: Scratch,
  parts: List<Weighed> = [],
  sums: List<Weighed> = [],  // They add up to the lengths of the next part that have been seen.
  adder: Adder = Adder(),
}

spec fn Loader.is_in(self, store: Store) -> Bool {
  store.follows(@scratch.start.store, true)
    and @adder.is_right(store.values)
    and are_held(@parts, store.values)
    and are_held(@sums, store.values)
}

// It's a word or one of the parts, so freeing the scratch numbers leaves it alone.
spec fn Loader.keeps(self, n: Weighed) -> Bool {
  if n.number.is_word() {
    n.exact.value == n.number.bits
  } else {
    any part in @parts {
      part.number == n.number and part.exact.value == n.exact.value
    }
  }
}

fn Loader.look_up(self, n: Natural) -> Weighed {
  if not n.is_word() { return @parts[n.slot()] }
  Weighed { number: n, weight: 0.0, exact: proof_only(Number { value: n.bits }) }
}

fn Loader.add_part(edit self, edit store: Store, part: [Natural]) {
  spec earlier = Values { in_slots: exact_values(old @parts) }
  spec value = spelled(part.map(n => earlier.of(n)), true).value

  proved require @is_in(store) and @sums.is_empty()
  claim store.builds_on(@scratch.start.store)
  claim if succeeds { @is_in(store) and @sums.is_empty() }
  claim if succeeds { exact_values(@parts) == earlier.in_slots + [value] }

  lengths = part.map(length => @look_up(length))
  prove exact_values(lengths) == part.map(n => earlier.of(n))
  @add_up(edit store, lengths)
  width = @sums[0]
  number = @step(edit store, (edit inner, edit _adder) => from_lengths(edit inner, lengths, width))
  weight = width.weight + F64(part.size)
  @parts.push(Weighed { number, weight, exact: proof_only(Number { value }) })
  @sums.clear()
}

// Leaves the lengths' total as the only sum. Where each length is made from the ones before it,
// they go into a running total, just as they did when the number was computed. Where they weigh
// about the same, that would take quadratic time, so they're paired off as in a binary counter. The
// words come last, since they'd make a difference to every sum that parts could otherwise share.
fn Loader.add_up(edit self, edit store: Store, lengths: [Weighed]) {
  proved require @is_in(store) and @sums.is_empty() and every n in lengths { @keeps(n) }
  claim store.builds_on(@scratch.start.store)
  claim if succeeds {
    @is_in(store) and @sums.size == 1 and exact_total(@sums) == exact_total(lengths)
  }

  stored = lengths.filter(n => not n.number.is_word()).sorted_by(n => n.weight)
  for at, length in stored {
    invariant @is_in(store) and exact_total(@sums) == exact_total(stored[..at])

    @sums.push(length)
    while @sums is [.., below, top] and below.weight <= 2.0 * top.weight {
      invariant @is_in(store) and exact_total(@sums) == exact_total(stored[..at + 1])

      @join_last_two(edit store)
    }
  }

  while @sums.size > 1 {
    invariant @is_in(store) and exact_total(@sums) == exact_total(stored)

    @join_last_two(edit store)
  }

  bits = lengths.sum(n => if n.number.is_word() { i128(n.number.bits) } else { 0 })
  number = @step(edit store, (edit inner, edit _adder) => from_i128(edit inner, bits))
  @sums.push(Weighed { number, weight: 0.0, exact: proof_only(Number { value: bits }) })
  if @sums.size > 1 { @join_last_two(edit store) }
}

fn Loader.join_last_two(edit self, edit store: Store) {
  require @sums.size >= 2
  proved require @is_in(store)
  claim store.builds_on(@scratch.start.store)
  claim if succeeds { @is_in(store) and @sums.size == old @sums.size - 1 }
  claim if succeeds { exact_total(@sums) == exact_total(old @sums) }

  a = @sums[@sums.size - 2]
  b = @sums[@sums.size - 1]
  number = @step(edit store, (edit inner, edit adder) => adder.add(edit inner, a.number, b.number))
  spec total = Number { value: a.exact.value + b.exact.value }
  @sums.truncate(@sums.size - 2)
  @sums.push(Weighed { number, weight: a.weight + b.weight, exact: proof_only(total) })
}

// Makes a number from the parts and sums.
inline fn Loader.step(
  edit self,
  edit store: Store,
  make: fn(edit Store, edit Adder) -> Natural fails OverBudget,
) -> Natural {
  @scratch.step(edit store, kept: () => numbers_of(@parts) + numbers_of(@sums), (edit inner) => {
    make(edit inner, edit @adder) catch failure {
      @adder = Adder()  // What it remembers is about to be freed.
      fail failure
    }
  })
}

fn from_i128(edit store: Store, value: i128) -> Natural {
  require value >= 0
  claim store.follows(old store, succeeds)
  claim if succeeds { store.value(result) == value }

  if value <= max_word { return word(u64(value)) }
  binary.from_limbs(edit store, [u64.wrap(value), u64(value >> 64)])
}

fn from_lengths(edit store: Store, lengths: [Weighed], width: Weighed) -> Natural {
  spec exact = exact_values(lengths)

  require every length in lengths { length.number != zero }
  proved require are_held(lengths, store.values)
  proved require store.value(width.number) == exact_total(lengths)
  claim store.follows(old store, succeeds)
  claim if succeeds {
    store.holds(result) and store.value(result) == spelled(exact, true).value
  }

  from = store.drafts.size
  for at, length in lengths {
    invariant store.drafted.lengths == old store.drafted.lengths + exact[..at]

    store.push(length.number)
  }

  proof width_is_the_total(lengths, true)
  store.finish(from, width.number)
}

proof fn width_is_the_total(lengths: [Weighed], top_digit: Bool) {
  claim spelled(exact_values(lengths), top_digit).width == exact_total(lengths)

  if lengths.size > 0 {
    width_is_the_total(lengths[..lengths.size - 1], not top_digit)
  }
}
