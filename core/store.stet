// Keeps the runs of each number that's too large for a word, once, and within a budget of nodes.
//
// A node is one run length. To make a number, push its runs from the lowest up, and call `finish`.
// Drafts form a stack, so a run's length can itself be made while its number is unfinished.

import ./arena { Arena, Entry }
import ./index { Index }
import ./marks { mark_needed }
import ./natural { Natural, in_slot, low_ones, max_word, no_slot, word }
import ./neighbors { Neighbors }

// An operation needed more nodes than its pool had left, out of `max_nodes`.
pub data OverBudget { max_nodes: Size }

OverBudget is Shown {
  fn text(self) -> Text {
    "the operation would exceed the node budget (max_nodes: {@max_nodes})"
  }
}

// Tells a stored number from the others that have had its slot. A store never gives out a serial
// twice. The hash depends only on the value, and tells apart the numbers of different stores.
pub data Stamp { serial: Int = 0, hash: u64 }

pub type Store {
  pub readonly max_nodes: Size,
  pub readonly drafts: List<Natural> = [],
  lent: Size = 0,  // These nodes stand for scratch space that an operation keeps elsewhere.
  pub readonly arena: Arena = Arena.new(),
  index: Index = Index.new(),
  neighbors: Neighbors = Neighbors.new(),
  marks: List<Bool> = [],  // One for each slot. They only mean anything during `keep_only`.
}
  claim @arena.runs.size + @drafts.size + @lent <= @max_nodes

pub fn Store.new(max_nodes: Size) -> Store { Store { max_nodes } }

pub fn Store.entry(self, n: Natural) -> read Entry { @arena.entries[n.slot()] }

// Returns the run lengths of a number that isn't a word, lowest first.
pub fn Store.runs_of(self, n: Natural) -> [Natural] {
  entry = @entry(n)
  @arena.runs[entry.start..entry.end]
}

// Returns how many binary digits a number has.
pub fn Store.width(self, n: Natural) -> Natural {
  if n.is_word() { word(u64(n.bits.bit_width())) } else { @entry(n).width }
}

pub fn Store.stamp(self, n: Natural) -> Stamp {
  Stamp { serial: if n.is_word() { 0 } else { @entry(n).serial }, hash: @hash(n) }
}

fn Store.hash(self, n: Natural) -> u64 {
  if n.is_word() { n.bits } else { @index.hash(n.slot()) }
}

// Says whether `n` is here, and is still the number that `stamp` was taken from.
pub fn Store.has(self, n: Natural, stamp: Stamp) -> Bool {
  if n.is_word() { return true }
  entry = @arena.entries.get(n.slot()) else return false
  entry.start < entry.end and @stamp(n) == stamp
}

// Records that `upper` is `lower` + 1, for as long as both are stored. It doesn't keep either
// alive.
pub fn Store.set_neighbors(edit self, lower: Natural, upper: Natural) {
  if lower.is_word() { return }
  @neighbors.add(lower.slot(), upper.slot())
}

// Returns n + 1 or n - 1, if that has been recorded.
pub fn Store.neighbor(self, n: Natural, is_upper: Bool) -> Natural? {
  if n.is_word() { return none }
  in_slot(try @neighbors.get(n.slot(), is_upper))
}

pub fn Store.room(self) -> Int { @max_nodes - @arena.runs.size - @drafts.size - @lent }

// Adds a run to the newest draft.
pub inline fn Store.push(edit self, length: Natural) {
  claim fails == ((old self).room() == 0)

  if @room() < 1 { fail OverBudget { max_nodes: @max_nodes } }
  @drafts.push(length)
}

pub fn Store.push_all(edit self, lengths: [Natural]) {
  if @room() < lengths.size { fail OverBudget { max_nodes: @max_nodes } }
  @drafts.extend(lengths)
}

pub fn Store.drop_drafts(edit self, from: Size) { @drafts.truncate(from) }

// Counts one more node against the budget, until the current scope ends.
pub fn Store.lend_node(edit self) {
  if @room() < 1 { fail OverBudget { max_nodes: @max_nodes } }
  @lent += 1
}

// Pops the runs in `drafts[from..]`, and returns the one form of the number that they spell. The
// last is of ones, and `width` is their sum.
pub fn Store.finish(edit self, from: Size, width: Natural) -> Natural {
  n = as_word(@drafts[from..], width) else return @intern(from, width)
  @drafts.truncate(from)
  n
}

fn as_word(lengths: [Natural], width: Natural) -> Natural? {
  if not width.is_word() or width.bits > 64 { return none }

  // Each run flips all the bits up to its top, so the last run is flipped once, and so on down.
  var value: u64 = 0, top = 0
  for length in lengths {
    top += Int(length.bits)
    value ^= low_ones(top)
  }

  if value <= max_word { word(value) } else { none }
}

fn Store.intern(edit self, from: Size, width: Natural) -> Natural {
  hash = @hash_runs(@drafts[from..])
  if @find(@drafts[from..], hash) is some(known) {
    @drafts.truncate(from)
    return known
  }

  slot = @arena.add(@drafts[from..], width)
  @drafts.truncate(from)
  @index.add(slot, hash)
  in_slot(slot)
}

// Returns this store's number with the value that `n` has in `source`.
pub fn Store.copy_from(edit self, source: Store, n: Natural) -> Natural {
  var copies = Map<Natural, Natural>()
  for part in source.stored_parts(n) {
    from = @drafts.size
    for length in source.runs_of(part) { @push(copy_of(length, copies)) }
    copies[part] = @finish(from, copy_of(source.width(part), copies))
  }

  copy_of(n, copies)
}

fn copy_of(n: Natural, copies: Map<Natural, Natural>) -> Natural {
  if n.is_word() {
    n
  } else {
    copies.get(n) else panic("a number's parts are older than it")
  }
}

// Returns the stored numbers that `n` needs, including itself, oldest first.
fn Store.stored_parts(self, n: Natural) -> List<Natural> {
  var found = Set<Natural>(), pending: List<Natural> = [n]
  while pending.pop() is some(part) {
    if part.is_word() or found.has(part) { continue }
    found.add(part)
    pending.push(@width(part))
    pending.append(@runs_of(part).filter(length => not length.is_word()))
  }

  found.keys().sorted_by(part => @entry(part).start)
}

fn Store.hash_runs(self, lengths: [Natural]) -> u64 {
  var hash: u64 = 0x243f_6a88_85a3_08d3
  for length in lengths { hash = mix(hash ^ @hash(length)) }

  // Without a last round, a length would cancel any runs below it that were the same as its own.
  mix(~hash)
}

fn mix(bits: u64) -> u64 {
  product = bits *% 0x9e37_79b9_7f4a_7c15
  product ^ (product >> 32)
}

fn Store.find(self, lengths: [Natural], hash: u64) -> Natural? {
  var slot = @index.first(hash)
  while slot != no_slot {
    if @index.hash(slot) == hash and @runs_of(in_slot(slot)) == lengths { return in_slot(slot) }
    slot = @index.next(slot)
  }

  none
}

// Runs `make`, and frees all that it made except what its result needs. If it fails, the store is
// left with just what it had before.
pub fn Store.scoped(edit self, make: fn(edit Store) -> Natural fails OverBudget) -> Natural {
  before = Checkpoint { age: @arena.by_age.size, draft_count: @drafts.size, lent: @lent }
  made = make(edit self) catch failure {
    @roll_back(before, kept: [])
    fail failure
  }

  @roll_back(before, kept: [made])
  made
}

data Checkpoint { age: Size, draft_count: Size, lent: Size }

fn Store.roll_back(edit self, to: Checkpoint, kept: [Natural]) {
  require to.lent <= @lent

  @lent = to.lent
  @drafts.truncate(to.draft_count)
  @keep_only(kept, from_age: to.age)
}

// Frees the numbers that neither `roots` nor the drafts need, apart from the oldest `from_age`. The
// others stay in their slots, and their runs are moved down to close the gaps.
pub fn Store.keep_only(edit self, roots: [Natural], from_age: Size = 0) {
  if from_age >= @arena.by_age.size { return }

  @marks.grow_to(@arena.entries.size, false)
  mark_needed(@arena, edit @marks, roots, @drafts, from_age)
  for age in from_age..@arena.by_age.size {
    slot = @arena.by_age[age]
    if @marks[slot] { continue }
    @index.remove(slot)
    @neighbors.forget(slot)
  }

  @arena.sweep(@marks, from_age)
}
