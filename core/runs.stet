// Reads a number's runs from the lowest up, whether it's a word or stored.

import ./natural { Natural, word }
import ./store { Store }

// It holds positions and not a slice, so that numbers can be made while it's in use. It's valid
// until something older than its number is freed.
pub type Runs {
  edges: u64 = 0,  // For a word, this has a one at the top of each run that's left.
  at: Size = 0,
  end: Size,
}

pub fn Runs.new(store: Store, n: Natural) -> Runs {
  if n.is_word() {
    edges = n.bits ^ (n.bits >> 1)
    return Runs { edges, end: edges.count_ones() }
  }

  entry = store.entry(n)
  Runs { at: entry.start, end: entry.end }
}

pub fn Runs.remaining(self) -> Int { @end - @at }

// Runs alternate, and the last is of ones.
pub fn Runs.next_is_ones(self) -> Bool { (@remaining() & 1) == 1 }

pub inline fn Runs.next(edit self, store: Store) -> Natural {
  require @remaining() > 0

  @at += 1
  if @edges == 0 { return store.arena.runs[@at - 1] }
  top = @edges.trailing_zeros()
  @edges = (@edges >> top) >> 1
  word(u64(top + 1))
}

// Returns how many of their next runs two stored numbers have in common.
pub fn Runs.shared_count(self, store: Store, other: Runs) -> Size {
  most = min(@remaining(), other.remaining())
  var count = 0
  while count < most and store.arena.runs[@at + count] == store.arena.runs[other.at + count] {
    count += 1
  }

  count
}

// Passes over some runs of a stored number.
pub fn Runs.skip(edit self, count: Size) {
  require @edges == 0, count <= @remaining()

  @at += count
}

pub fn lengths(store: Store, n: Natural) -> List<Natural> {
  var runs = Runs(store, n), all = List<Natural>()
  while runs.remaining() > 0 { all.push(runs.next(store)) }
  all
}
