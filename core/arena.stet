// Keeps lists of runs end to end, each under a slot that never moves, and closes the gaps when some
// are freed. It knows nothing of what the runs mean.

import ./natural { Natural }

// A stored number. Its runs are `start..end` of the arena's, and a vacant slot has none.
pub data Entry {
  start: Size,
  end: Size,
  width: Natural,  // The sum of the runs. With this at hand, comparing needs no arithmetic.
  serial: Int,     // A newer number has a higher one, and none is given out twice.
}

pub type Arena {
  pub readonly runs: List<Natural> = [],
  pub readonly entries: List<Entry> = [],
  pub readonly by_age: List<Size> = [],  // The slots in use, oldest first.
  pub readonly last_serial: Int = 0,
  vacant: List<Size> = [],
  ages: ProofOnly<List<Int>> = proof_only([]),  // Where each slot in use is in `by_age`.
}
  claim is_laid_out(@runs.size, @entries, @by_age, @ages, @last_serial)
  claim are_vacant(@vacant, @entries)

spec fn is_used(entries: [Entry], slot: Int) -> Bool {
  0 <= slot < entries.size and entries[slot].start < entries[slot].end
}

// `by_age` lists just the slots in use, in the order of their runs and of their serials.
spec fn is_laid_out(
  run_count: Int,
  entries: [Entry],
  by_age: [Size],
  ages: [Int],
  last_serial: Int,
) -> Bool {
  opaque

  ages.size == entries.size
    and (every age, slot in by_age { is_used(entries, slot) and ages[slot] == age })
    and (every slot, entry in entries {
      if is_used(entries, slot) {
        by_age.get(ages[slot]) == slot and entry.end <= run_count and entry.serial <= last_serial
      }
    })
    and (every age, slot in by_age {
      every older in 0..age { entries[by_age[older]].is_before(entries[slot]) }
    })
    and run_count == end_of_oldest(by_age.size, entries, by_age)
}

spec fn Entry.is_before(self, later: Entry) -> Bool {
  @end <= later.start and @serial < later.serial
}

// Where the runs of the oldest `count` numbers end.
spec fn end_of_oldest(count: Int, entries: [Entry], by_age: [Size]) -> Int {
  if by_age.get(count - 1) is some(slot) and slot < entries.size { entries[slot].end } else { 0 }
}

spec fn are_vacant(vacant: [Size], entries: [Entry]) -> Bool {
  opaque

  every at, slot in vacant {
    slot < entries.size
      and not is_used(entries, slot)
      and every other in 0..at { vacant[other] != slot }
  }
}

pub fn Arena.new() -> Arena { Arena {} }

pub spec fn Arena.has(self, slot: Int) -> Bool { is_used(@entries, slot) }

// What a slot holds, wherever its runs are.
pub spec data Record { runs: List<Natural>, width: Natural, serial: Int }

pub spec fn Arena.record(self, slot: Int) -> Record {
  opaque

  if @has(slot) and @entries[slot].end <= @runs.size {
    entry = @entries[slot]
    Record { runs: @runs[entry.start..entry.end], width: entry.width, serial: entry.serial }
  } else {
    Record { runs: [], width: Natural { bits: 0 }, serial: 0 }
  }
}

// How many numbers are older than the one in this slot.
pub spec fn Arena.age(self, slot: Int) -> Int { @ages.get(slot) else 0 }

// Nothing that `earlier` had has been freed or moved, and all else is newer.
pub spec fn Arena.extends(self, earlier: Arena) -> Bool {
  opaque

  earlier.last_serial <= @last_serial
    and earlier.by_age.size <= @by_age.size
    and earlier.runs.size <= @runs.size
    and (every age, slot in earlier.by_age { @by_age[age] == slot })
    and (every at, run in earlier.runs { @runs[at] == run })
    and every slot: Int {
      if earlier.has(slot) {
        slot < @entries.size and @entries[slot] == earlier.entries[slot]
      } else {
        not @has(slot) or @entries[slot].serial > earlier.last_serial
      }
    }
}

pub proof fn arenas_keep_extending(last: Arena, middle: Arena, first: Arena) {
  about last.extends(middle), middle.extends(first)
  claim if last.extends(middle) and middle.extends(first) { last.extends(first) }
}

// Says whether `n` is a word, or was already stored when `since` was the last serial.
pub fn Arena.has_had(self, n: Natural, since: Int) -> Bool {
  if n.is_word() { return true }
  entry = @entries.get(n.slot()) else return false
  entry.start < entry.end and entry.serial <= since
}

pub fn Arena.runs_in(self, slot: Int) -> [Natural] {
  claim result == @record(slot).runs

  entry = @entries[slot]
  @runs[entry.start..entry.end]
}

pub fn Arena.add(edit self, lengths: [Natural], width: Natural) -> Size {
  require not lengths.is_empty()
  claim @has(result) and not (old self).has(result) and result <= old @entries.size
  claim @entries.size == max(old @entries.size, result + 1)
  claim @record(result) == Record { runs: lengths, width, serial: @last_serial }
  claim every slot: Int {
    slot == result
      or (@has(slot) == (old self).has(slot) and @record(slot) == (old self).record(slot))
  }

  claim @runs.size == old @runs.size + lengths.size and @last_serial == old @last_serial + 1
  claim @extends(old self)

  start = @runs.size
  @runs.extend(lengths)
  @last_serial += 1

  entry = Entry { start, end: @runs.size, width, serial: @last_serial }
  slot = @vacant.pop() else @entries.size
  if slot == @entries.size {
    @entries.push(entry)
    @ages = proof_only(@ages + [@by_age.size])
  } else {
    @entries[slot] = entry
    @ages = proof_only(@ages.with_item_at(slot, @by_age.size))
  }

  @by_age.push(slot)
  slot
}

pub spec fn are_unmarked(arena: Arena, is_marked: [Bool], from_age: Size) -> Bool {
  every age in from_age..arena.by_age.size { is_marked.get(arena.by_age[age]) == false }
}

// Frees the slots that aren't marked, apart from the oldest `from_age`, and moves the others' runs
// down to close the gaps.
pub fn Arena.sweep(edit self, is_marked: [Bool], from_age: Size) {
  spec before = old self

  require from_age < @by_age.size, is_marked.size == @entries.size
  claim @entries.size == before.entries.size and @last_serial == before.last_serial
  claim @runs.size <= before.runs.size
  claim if are_unmarked(before, is_marked, from_age) { @by_age.size == from_age }
  claim every slot: Int {
    @has(slot) == (before.has(slot) and (before.age(slot) < from_age or is_marked[slot]))
  }

  claim every slot: Int {
    if @has(slot) { @record(slot) == before.record(slot) }
  }

  claim every earlier: Arena {
    if before.extends(earlier) and earlier.by_age.size == from_age { @extends(earlier) }
  }

  var end = if from_age == 0 { 0 } else { @entries[@by_age[from_age - 1]].end }, kept = from_age
  spec first_end = end
  count = @by_age.size
  for age in from_age..count {
    invariant from_age <= kept <= age and first_end <= end <= @runs.size
    invariant @runs.size == before.runs.size and @ages.size == @entries.size
    invariant end == end_of_oldest(kept, @entries, @by_age)
    invariant end <= end_of_oldest(age, before.entries, before.by_age)

    invariant every at, slot in before.by_age {
      if at < from_age or at >= age { @by_age[at] == slot }
    }

    invariant every slot, entry in @entries {
      was = before.entries[slot]
      entry.width == was.width
        and entry.serial == was.serial
        and if before.has(slot) and from_age <= before.age(slot) < age {
          entry.end - entry.start == if is_marked[slot] { was.end - was.start } else { 0 }
        } else {
          entry == was
        }
    }

    invariant every at in 0..kept {
      slot = @by_age[at]
      is_used(@entries, slot) and @ages[slot] == at and before.age(slot) < age
    }

    invariant every slot, entry in @entries {
      if is_used(@entries, slot) and before.age(slot) < age {
        0 <= @ages[slot] < kept and @by_age[@ages[slot]] == slot and entry.end <= end
      }
    }

    invariant every at in 0..kept {
      every older in 0..at { @entries[@by_age[older]].is_before(@entries[@by_age[at]]) }
    }

    // Moving runs down never overwrites the older ones, or those that are still to be moved.
    invariant every at, run in before.runs {
      if at < first_end or at >= end { @runs[at] == run }
    }

    // Each slot that has been kept still has its own runs.
    invariant every slot, entry in @entries {
      if is_used(@entries, slot) and before.age(slot) < age {
        @runs[entry.start..entry.end] == before.record(slot).runs
      }
    }

    slot = @by_age[age]
    entry = @entries[slot]
    prove before.has(slot) and before.age(slot) == age and entry == before.entries[slot]
    if is_marked[slot] {
      size = entry.end - entry.start
      @runs.copy_items(entry.start, end, size)
      @entries[slot] = Entry { ..entry, start: end, end: end + size }
      @by_age[kept] = slot
      @ages = proof_only(@ages.with_item_at(slot, kept))
      end += size
      kept += 1
    } else {
      @entries[slot].end = entry.start
      @vacant.push(slot)
    }
  }

  @runs.truncate(end)
  @by_age.truncate(kept)
}
