// Reads a number's runs from the lowest up, whether it's a word or stored.

import ./natural { Natural, word }
import ./store { Store }
import ./words

// It holds positions and not a slice, so that numbers can be made while it's in use. It's valid
// until something older than its number is freed.
pub type Runs {
  bits: u64 = 0,  // For a word, these are the runs that are left.
  at: Size = 0,
  end: Size,
}

pub fn Runs.new(store: Store, n: Natural) -> Runs {
  if n.is_word() { return Runs { bits: n.bits, end: words.run_count(n.bits) } }

  entry = store.entry(n)
  Runs { at: entry.start, end: entry.end }
}

pub fn Runs.remaining(self) -> Int { @end - @at }

// Runs alternate, and the last is of ones.
pub fn Runs.next_is_ones(self) -> Bool { (@remaining() & 1) == 1 }

pub inline fn Runs.next(edit self, store: Store) -> Natural {
  require @remaining() > 0

  @at += 1
  if @bits == 0 { store.arena.runs[@at - 1] } else { word(u64(words.pop_run(edit @bits))) }
}

// Returns how many of their next runs two stored numbers have in common.
pub fn Runs.shared_count(self, store: Store, other: Runs) -> Size {
  most = min(@remaining(), other.remaining())
  var count = 0
  while count < most and store.arena.runs[@at + count] == store.arena.runs[other.at + count] {
    count += 1
  }

  count
}

// Passes over some runs of a stored number.
pub fn Runs.skip(edit self, count: Size) {
  require @bits == 0, count <= @remaining()

  @at += count
}

pub fn lengths(store: Store, n: Natural) -> List<Natural> {
  var runs = Runs(store, n), all = List<Natural>()
  while runs.remaining() > 0 { all.push(runs.next(store)) }
  all
}
