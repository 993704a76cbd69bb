// Keeps the runs of each number that's too large for a word, once, and within a budget of nodes.
//
// A node is one run length. To make a number, push its runs from the lowest up, and call `finish`.
// Drafts form a stack, so a run's length can itself be made while its number is unfinished.

part store_proofs

import ./arena { Arena, Entry, Record }
import ./column { Operation }
import ./contents { Drafted, are_distinct, are_drafted, are_indexed, are_spelled, spells }
import ./hashing { hash_of, hash_of_runs }
import ./index { Index }
import ./marks { mark_needed, refers_back }
import ./natural { Natural, in_slot, max_word, no_slot, word }
import ./recent { Recent }
import ./spelling { lengths_of, spelled, width_of }
import ./values { Values }
import ./words

// An operation needed more nodes than its pool had left, out of `max_nodes`.
pub data OverBudget { max_nodes: Size }

OverBudget is Shown {
  fn text(self) -> Text {
    "the operation would exceed the node budget (max_nodes: {@max_nodes})"
  }
}

// A pool can't have a budget of `max_nodes`, because it already holds `node_count`.
pub data BudgetTooSmall { max_nodes: Size, node_count: Size }

BudgetTooSmall is Shown {
  fn text(self) -> Text {
    "the pool holds more nodes than that budget (max_nodes: {@max_nodes}, held: {@node_count})"
  }
}

// Tells a stored number from the others that have had its slot. A store never gives out a serial
// twice. The hash depends only on the value, and tells apart the numbers of different stores.
pub data Stamp { serial: Int = 0, hash: u64 }

pub type Store {
  pub readonly max_nodes: Size,
  pub readonly drafts: List<Natural> = [],
  lent: Size = 0,  // These nodes stand for scratch space that an operation keeps elsewhere.
  pub readonly arena: Arena = Arena.new(),
  index: Index = Index.new(),
  recent: Recent = Recent.new(),
  marks: List<Bool> = [],  // One for each slot. They only mean anything during `keep_only`.
  pub readonly values: ProofOnly<Values> = proof_only(Values {}),
  pub readonly drafted: ProofOnly<Drafted> = proof_only(Drafted {}),
}
  claim @arena.runs.size + @drafts.size + @lent <= @max_nodes
  claim are_spelled(@values, @arena) and refers_back(@arena)
  claim are_distinct(@values)
  claim are_indexed(@values, @index)
  claim @recent.is_right(@arena, @values)
  claim @drafted.lengths.size == @drafts.size and are_drafted(@values, @drafts, @drafted.lengths)
  claim every method except [scoped, set_max_nodes] { @max_nodes == old @max_nodes }

pub fn Store.new(max_nodes: Size) -> Store { Store { max_nodes } }

pub fn Store.set_max_nodes(edit self, max_nodes: Size) {
  node_count = @max_nodes - @room()
  if max_nodes < node_count { fail BudgetTooSmall { max_nodes, node_count } }
  @max_nodes = max_nodes
}

// The exact value of a number, or -1 if it isn't here.
pub spec fn Store.value(self, n: Natural) -> Int {
  claim n.is_word() or result == -1 or result > max_word

  @values.of(n)
}

pub spec fn Store.holds(self, n: Natural) -> Bool { @value(n) >= 0 }

// Every number that `earlier` had is still here, in the same place.
pub spec fn Store.extends(self, earlier: Store) -> Bool {
  @arena.extends(earlier.arena) and @values.extends(earlier.values)
}

// It has all of `earlier`'s numbers and drafts.
pub spec fn Store.builds_on(self, earlier: Store) -> Bool {
  @extends(earlier) and earlier.drafted.lengths.is_prefix_of(@drafted.lengths)
}

// What every operation promises. It only adds to the store, and leaves drafts only if it fails.
pub spec fn Store.follows(self, earlier: Store, has_succeeded: Bool) -> Bool {
  @builds_on(earlier) and if has_succeeded { @drafted == earlier.drafted }
}

pub fn Store.entry(self, n: Natural) -> read Entry { @arena.entries[n.slot()] }

// Returns the run lengths of a number that isn't a word, lowest first.
pub fn Store.runs_of(self, n: Natural) -> [Natural] {
  claim if @holds(n) { @values.are(result, lengths_of(@value(n))) }

  entry = @entry(n)
  @arena.runs[entry.start..entry.end]
}

pub fn Store.run_count(self, n: Natural) -> Size {
  claim if @holds(n) { result == lengths_of(@value(n)).size }

  if n.is_word() { words.run_count(n.bits) } else { @runs_of(n).size }
}

// Returns how many binary digits a number has.
pub fn Store.width(self, n: Natural) -> Natural {
  claim if @holds(n) { @value(result) == width_of(@value(n)) }

  proof if n.is_word() { words.word_width(n.bits) } else if @holds(n) { stored_form(self, n) }
  if n.is_word() { word(u64(n.bits.bit_width())) } else { @entry(n).width }
}

pub fn Store.stamp(self, n: Natural) -> Stamp {
  claim if @holds(n) { result == @stamp_of(n) }

  Stamp { serial: if n.is_word() { 0 } else { @entry(n).serial }, hash: @hash(n) }
}

pub spec fn Store.stamp_of(self, n: Natural) -> Stamp {
  serial = if n.is_word() { 0 } else { @arena.entries.get(n.slot())?.serial else 0 }
  Stamp { serial, hash: hash_of(@value(n)) }
}

fn Store.hash(self, n: Natural) -> u64 {
  claim if @holds(n) { result == hash_of(@value(n)) }

  if n.is_word() { n.bits } else { @index.hash(n.slot()) }
}

// Says whether `n` is here, and is still the number that `stamp` was taken from.
pub fn Store.has(self, n: Natural, stamp: Stamp) -> Bool {
  claim result == (n.is_word() or (@holds(n) and stamp == @stamp_of(n)))

  if n.is_word() { return true }
  entry = @arena.entries.get(n.slot()) else return false
  entry.start < entry.end and @stamp(n) == stamp
}

// Notes the answer to a sum or a difference. It doesn't keep any of the three numbers alive.
pub fn Store.note(edit self, operation: Operation, a: Natural, b: Natural, answer: Natural) {
  proved require @holds(answer) and @value(answer) == operation.of(@value(a), @value(b))

  @recent.put(@arena, operation, a, b, answer)
}

// Returns an answer that was noted, unless it has been forgotten.
pub fn Store.recall(self, operation: Operation, a: Natural, b: Natural) -> Natural? {
  claim if result is some(n) {
    @holds(n) and @value(n) == operation.of(@value(a), @value(b))
  }

  @recent.get(@arena, operation, a, b)
}

pub fn Store.room(self) -> Int { @max_nodes - @arena.runs.size - @drafts.size - @lent }

// Adds a run to the newest draft.
pub inline fn Store.push(edit self, length: Natural) {
  proved require @value(length) > 0
  claim fails == ((old self).room() == 0)
  claim @drafted.lengths == old @drafted.lengths + if succeeds { [@value(length)] } else { [] }

  if @room() < 1 { fail OverBudget { max_nodes: @max_nodes } }
  @drafts.push(length)
  @drafted = proof_only(Drafted { lengths: @drafted.lengths + [@values.of(length)] })
}

// Adds runs whose lengths are all words.
pub fn Store.push_all(edit self, lengths: [Natural]) {
  spec added = lengths.map(length => Int(length.bits))

  proved require every length in lengths { 0 < length.bits <= max_word }
  claim fails == ((old self).room() < lengths.size)
  claim @drafted.lengths == old @drafted.lengths + if succeeds { added } else { [] }

  if @room() < lengths.size { fail OverBudget { max_nodes: @max_nodes } }
  @drafts.extend(lengths)
  @drafted = proof_only(Drafted { lengths: @drafted.lengths + added })
}

pub fn Store.drop_drafts(edit self, from: Size) {
  require from <= @drafts.size
  claim @drafted.lengths == (old @drafted.lengths)[..from]

  @drafts.truncate(from)
  @drafted = proof_only(Drafted { lengths: @drafted.lengths[..from] })
}

// Counts one more node against the budget, until the current scope ends.
pub fn Store.lend_node(edit self) {
  if @room() < 1 { fail OverBudget { max_nodes: @max_nodes } }
  @lent += 1
}

// Pops the runs in `drafts[from..]`, and returns the one form of the number that they spell. The
// last is of ones, and `width` is their sum.
pub fn Store.finish(edit self, from: Size, width: Natural) -> Natural {
  spec lengths = (old @drafted.lengths)[from..]

  require from <= @drafts.size
  proved require @value(width) == spelled(lengths, true).width
  claim @holds(result) and @value(result) == spelled(lengths, true).value
  claim @extends(old self) and @drafted.lengths == (old @drafted.lengths)[..from]
  claim @room() >= (old self).room()

  proof draft_has_its_form(self, from)
  if width.bits <= 64 {
    value = words.from_runs(@drafts[from..], proof_only(lengths))
    if value <= max_word {
      @drop_drafts(from)
      return word(value)
    }
  }

  proof spelling.width_is_at_most(spelled(lengths, true).value, 64)
  @intern(from, width)
}

fn Store.intern(edit self, from: Size, width: Natural) -> Natural {
  spec value = spelled((old @drafted.lengths)[from..], true).value

  require from <= @drafts.size
  proved require value > max_word and @value(width) == width_of(value)
  claim @value(result) == value
  claim @extends(old self) and @drafted.lengths == (old @drafted.lengths)[..from]
  claim @room() >= (old self).room()

  proof draft_has_its_form(self, from)
  hash = @hash_runs(@drafts[from..], proof_only(spelled(@drafted.lengths[from..], true)))
  if @find(@drafts[from..], hash) is some(known) {
    proof same_runs_same_value(self, known.slot(), @drafts[from..], value)
    @drop_drafts(from)
    return known
  }

  prove every slot in 0..@values.in_slots.size { @values.in_slots[slot] != value }

  slot = @arena.add(@drafts[from..], width)
  @index.add(slot, hash)
  @drafts.truncate(from)
  @drafted = proof_only(Drafted { lengths: @drafted.lengths[..from] })
  @values = proof_only(@values.with_value(slot, value))
  proof adding_keeps_spellings(old self, @arena, slot, value)
  proof recent.notes_last(@recent, @arena, @values, old @arena, old @values)
  in_slot(slot)
}

fn Store.hash_runs(self, lengths: [Natural], number: ProofOnly<spelling.Bits>) -> u64 {
  proved require number.value > max_word and @values.are(lengths, lengths_of(number.value))
  claim result == hash_of(number.value)

  proof spelling.lengths_fit_width(number.value)
  proof spelling.width_is_less(number.value)
  var hash = hashing.seed
  for at, length in lengths {
    invariant hash == hash_of_runs(number.value, at)

    hash = hashing.with_length(hash, @hash(length))
  }

  hashing.finish(hash)
}

fn Store.find(self, lengths: [Natural], hash: u64) -> Natural? {
  claim if result is some(n) {
    not n.is_word() and @holds(n) and @arena.record(n.slot()).runs == lengths
  } else {
    every slot: Int {
      if @index.hash_in(slot) == hash { @arena.record(slot).runs != lengths }
    }
  }

  var slot = @index.first(hash)
  while slot != no_slot {
    invariant slot == no_slot or @index.hash_in(slot) is not none
    invariant every wanted: Int {
      if @index.hash_in(wanted) == hash and @arena.record(wanted).runs == lengths {
        slot != no_slot and @index.leads_to(slot, wanted)
      }
    }

    if @index.hash(slot) == hash and @arena.runs_in(slot) == lengths { return in_slot(slot) }
    slot = @index.next(slot)
  }

  none
}

// Returns this store's number with the value that `n` has in `source`.
pub fn Store.copy_from(edit self, source: Store, n: Natural) -> Natural {
  proved require source.holds(n)
  claim if succeeds { @value(result) == source.value(n) }

  var copies = Map<Natural, Natural>()
  for part in source.stored_parts(n) {
    invariant are_copies(copies, source.values, @values)

    spec value = source.value(part)
    proof spelling.runs_spell_their_number(value)
    from = @drafts.size
    for at, length in source.runs_of(part) {
      invariant @drafts.size == from + at and @drafted.lengths[from..] == lengths_of(value)[..at]

      @push(copy_of(length, copies))
    }

    copies[part] = @finish(from, copy_of(source.width(part), copies))
  }

  copy_of(n, copies)
}

pub spec fn are_copies(copies: Map<Natural, Natural>, source: Values, target: Values) -> Bool {
  every n: Natural {
    if copies.get(n) is some(made) { 0 <= source.of(n) and source.of(n) == target.of(made) }
  }
}

pub fn copy_of(n: Natural, copies: Map<Natural, Natural>) -> Natural {
  if n.is_word() { n } else { copies.get(n) else panic("a number's parts come before it") }
}

// Returns the stored numbers that `n` needs, including itself, oldest first.
fn Store.stored_parts(self, n: Natural) -> List<Natural> {
  proved require @holds(n)
  claim every part in result { @holds(part) }

  var found = Set<Natural>(), pending: List<Natural> = [n]
  while pending.pop() is some(part) {
    invariant every other in pending { @holds(other) }
    invariant every other in found { @holds(other) }

    if part.is_word() or found.has(part) { continue }
    proof spelling.lengths_fit_width(@value(part))
    found.add(part)
    pending.push(@width(part))
    pending.append(@runs_of(part).filter(length => not length.is_word()))
  }

  found.keys().sorted_by(part => @entry(part).start)
}

// What an operation returns.
pub trait Answer {
  // Frees all that has been made since a checkpoint, except what this needs.
  keep(self, edit store: Store, since: Checkpoint)
}

pub Natural is Answer {
  fn keep(self, edit store: Store, since: Checkpoint) { store.roll_back(since, kept: [self]) }
}

// Runs `make`, and frees all that it made except what its answer needs. If it fails, the store is
// left with just what it had before. Every operation of a pool that makes numbers runs in here.
pub inline fn Store.scoped<A: Answer + Owned, E>(edit self, make: fn(edit Store) -> A fails E) -> A
    fails E {
  before = @checkpoint()
  made = make(edit self) catch failure {
    @roll_back(before, kept: [])
    fail failure
  }

  made.keep(edit self, since: before)
  made
}

pub type Checkpoint {
  age: Size,
  draft_count: Size,
  lent: Size,
  pub readonly store: ProofOnly<Store>,  // As it was then.
}
  claim @age == @store.arena.by_age.size and @draft_count == @store.drafts.size
  claim @lent == @store.lent

pub fn Store.checkpoint(self) -> Checkpoint {
  Checkpoint {
    age: @arena.by_age.size,
    draft_count: @drafts.size,
    lent: @lent,
    store: proof_only(self),
  }
}

// Frees all that has been made since a checkpoint, except what `kept` needs.
pub fn Store.roll_back(edit self, to: Checkpoint, kept: [Natural]) {
  spec earlier = to.store

  require to.lent <= @lent
  claim @lent == to.lent
    and @drafts.size == to.draft_count
    and @arena.runs.size <= old @arena.runs.size
  claim every n in kept {
    if (old self).holds(n) { @value(n) == (old self).value(n) }
  }

  claim if (old self).builds_on(earlier) {
    @follows(earlier, true)
      and if kept.is_empty() and to.draft_count == 0 { @arena.runs.size == earlier.arena.runs.size }
  }

  @lent = to.lent
  @drop_drafts(to.draft_count)
  @keep_only(kept, from_age: to.age)
  proof if (old self).extends(earlier) { older_numbers_survive(earlier, old self, self) }
}

// Frees the numbers that neither `roots` nor the drafts need, apart from the oldest `from_age`. The
// others stay in their slots, and their runs are moved down to close the gaps.
pub fn Store.keep_only(edit self, roots: [Natural], from_age: Size = 0) {
  claim every root in roots { @value(root) == (old self).value(root) }
  claim @is_part_of(old self) and @arena.runs.size <= old @arena.runs.size
  claim if roots.is_empty() and @drafts.is_empty() { @arena.by_age.size <= from_age }
  claim every earlier: Arena {
    if (old @arena).extends(earlier) and earlier.by_age.size == from_age { @arena.extends(earlier) }
  }

  if from_age >= @arena.by_age.size { return }

  @marks.grow_to(@arena.entries.size, false)
  mark_needed(@arena, edit @marks, roots, @drafts, from_age)
  forget_unmarked(@arena, @marks, from_age, edit @index)
  @arena.sweep(@marks, from_age)
  @values = proof_only(still_in(@arena, @values))
  proof sweeping_keeps_spellings(old self, @arena, @marks, from_age)
  proof recent.notes_last(@recent, @arena, @values, old @arena, old @values)
}

// It has no number that `whole` doesn't have, with the same value and stamp.
pub spec fn Store.is_part_of(self, whole: Store) -> Bool {
  @arena.last_serial == whole.arena.last_serial and every n: Natural {
    if @holds(n) {
      @value(n) == whole.value(n) and @stamp_of(n) == whole.stamp_of(n)
    }
  }
}

fn forget_unmarked(arena: Arena, is_marked: [Bool], from_age: Size, edit index: Index) {
  require from_age <= arena.by_age.size
  claim has_forgotten(arena, is_marked, from_age, arena.by_age.size, old index, index)

  for age in from_age..arena.by_age.size {
    invariant has_forgotten(arena, is_marked, from_age, age, old index, index)

    slot = arena.by_age[age]
    if not is_marked[slot] { index.remove(slot) }
  }
}
