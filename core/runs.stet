// Reads a number's runs from the lowest up, whether it's a word or stored.

import ./arena { Arena }
import ./natural { Natural, word, zero }
import ./spelling { Bits, lengths_of, low_runs, width_of }
import ./store { Store, stored_form }
import ./values { Values }
import ./words

// A run of ones, and the run of zeros below it, which only the lowest block can lack.
pub data Block { zeros: Natural, ones: Natural }

// It holds positions and not a slice, so that numbers can be made while it's in use. It's valid
// until something older than its number is freed.
pub type Runs {
  bits: u64 = 0,  // For a word, these are the runs that are left.
  at: Size = 0,
  end: Size,
  pub readonly number: ProofOnly<Number>,
}
  claim @number.value >= 0 and 0 <= @end - @at <= lengths_of(@number.value).size

pub spec data Number { value: Int }

pub fn Runs.new(store: Store, n: Natural) -> Runs {
  proved require store.holds(n)
  claim result.number.value == store.value(n) and result.is_in(store)
  claim result.passed() == 0 and result.done() == Bits {}

  spec number = Number { value: store.value(n) }
  if n.is_word() {
    return Runs { bits: n.bits, end: words.run_count(n.bits), number: proof_only(number) }
  }

  proof stored_form(store, n)
  entry = store.entry(n)
  Runs { at: entry.start, end: entry.end, number: proof_only(number) }
}

pub fn Runs.remaining(self) -> Int { @end - @at }

pub spec fn Runs.passed(self) -> Int { lengths_of(@number.value).size - (@end - @at) }

// The bits of the runs that have been read.
pub spec fn Runs.done(self) -> Bits {
  claim 0 <= result.width <= width_of(@number.value) - @remaining() by {
    spelling.low_runs_bounds(@number.value, @passed())
  }

  claim if @remaining() == 0 {
    result == Bits { value: @number.value, width: width_of(@number.value) }
  } by {
    spelling.no_runs_or_all(@number.value)
  }

  low_runs(@number.value, @passed())
}

pub spec fn Runs.is_in(self, store: Store) -> Bool { @reads_its_number(store.arena, store.values) }

spec fn Runs.reads_its_number(self, arena: Arena, values: Values) -> Bool {
  opaque

  left = lengths_of(@number.value)[@passed()..]
  if @bits != 0 {
    lengths_of(@bits) == left
  } else {
    @at == @end or (@end <= arena.runs.size and values.are(arena.runs[@at..@end], left))
  }
}

pub proof fn runs_last(
  runs: Runs,
  arena: Arena,
  values: Values,
  old_arena: Arena,
  old_values: Values,
) {
  about runs.reads_its_number(arena, values), runs.reads_its_number(old_arena, old_values)
  claim if runs.reads_its_number(old_arena, old_values)
      and arena.extends(old_arena)
      and values.extends(old_values) {
    runs.reads_its_number(arena, values)
  }

  spelling.lengths_fit_width(runs.number.value)
}

// Runs alternate, and the last is of ones.
pub fn Runs.next_is_ones(self) -> Bool {
  claim result == (@remaining() % 2 == 1)

  (@remaining() & 1) == 1
}

pub inline fn Runs.next(edit self, store: Store) -> Natural {
  require @remaining() > 0
  proved require @is_in(store)
  claim @is_in(store) and @number == old @number and @remaining() == (old self).remaining() - 1
  claim store.value(result) > 0 and store.value(result) == lengths_of(@number.value)[@passed() - 1]
  claim @done() == (old self).done().with_run((old self).next_is_ones(), store.value(result))

  proof spelling.one_more_run(@number.value, @passed())
  @at += 1
  if @bits == 0 { store.arena.runs[@at - 1] } else { word(u64(words.pop_run(edit @bits))) }
}

// Reads the next run if it's of zeros, and otherwise returns 0. Only an odd number's lowest run of
// ones has no zeros below it.
pub inline fn Runs.next_zeros(edit self, store: Store) -> Natural {
  proved require @is_in(store)

  if @next_is_ones() { zero } else { @next(store) }
}

// Returns how many of their next runs two stored numbers have in common.
pub fn Runs.shared_count(self, store: Store, other: Runs) -> Size {
  spec mine = lengths_of(@number.value)[@passed()..]
  spec theirs = lengths_of(other.number.value)[other.passed()..]

  require @bits == 0 and other.bits == 0
  proved require @is_in(store) and other.is_in(store)
  claim result <= min(@remaining(), other.remaining())
  claim every at in 0..result { mine[at] == theirs[at] }

  most = min(@remaining(), other.remaining())
  runs = store.arena.runs
  var count = 0
  while count < most and runs[@at + count] == runs[other.at + count] { count += 1 }

  count
}

// Passes over some runs of a stored number.
pub fn Runs.skip(edit self, _store: Store, count: Size) {
  require @bits == 0, count <= @remaining()
  proved require @is_in(_store)
  claim @is_in(_store) and @number == old @number and @remaining() == (old self).remaining() - count

  @at += count
}

pub fn lengths(store: Store, n: Natural) -> List<Natural> {
  proved require store.holds(n)
  claim store.values.are(result, lengths_of(store.value(n)))

  var runs = Runs(store, n), all = List<Natural>()
  while runs.remaining() > 0 { all.push(runs.next(store)) }

  all
}
