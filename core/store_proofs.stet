// Why adding and freeing numbers keep a store's claims true.

part of store

pub proof fn stored_form(store: Store, n: Natural) {
  spec value = store.value(n)

  require store.holds(n), not n.is_word()

  claim store.arena.entries.get(n.slot()) is some(entry)
    and entry.start < entry.end <= store.arena.runs.size
    and store.value(entry.width) == width_of(value)
    and store.values.are(store.arena.runs[entry.start..entry.end], lengths_of(value))
}

pub proof fn one_form(store: Store, a: Natural, b: Natural) {
  require store.holds(a), store.holds(b)
  claim (a == b) == (store.value(a) == store.value(b))
}

proof fn draft_has_its_form(store: Store, from: Size) {
  spec lengths = store.drafted.lengths[from..]
  spec bits = spelled(lengths, true)

  require from <= store.drafts.size

  claim bits.value >= 0 and width_of(bits.value) == bits.width and lengths_of(bits.value) == lengths
  claim store.values.are(store.drafts[from..], lengths) and spelling.are_positive(lengths)
  claim if bits.width <= max_word {
    every at, run in store.drafts[from..] {
      store.value(run) <= bits.width and run.bits == lengths[at]
    }
  }

  spelling.spelling_is_unique(lengths)
  spelling.lengths_fit_width(bits.value)
}

proof fn same_runs_same_value(store: Store, slot: Int, runs: [Natural], value: Int) {
  spec stored = store.values.in_slot(slot)
  spec record = store.arena.record(slot)

  require value >= 0, store.values.are(runs, lengths_of(value))

  claim if stored >= 0 { (record.runs == runs) == (stored == value) }

  if stored < 0 { return }
  prove spells(store.values, record, stored)
  spelling.runs_spell_their_number(value)
  spelling.runs_spell_their_number(stored)
  if stored == value {
    prove every at in 0..runs.size { record.runs[at] == runs[at] } by {
      one_form(store, record.runs[at], runs[at])
    }
  }
}

// A record spells the same value for as long as its own parts keep theirs.
proof fn spelling_lasts(before: Values, after: Values, record: Record, value: Int) {
  require spells(before, record, value)
  require after.extends(before)
    or (after.of(record.width) == before.of(record.width)
      and every run in record.runs { after.of(run) == before.of(run) })
  claim spells(after, record, value)

  spelling.lengths_fit_width(value)
}

proof fn adding_keeps_spellings(before: Store, arena: Arena, slot: Size, value: Int) {
  spec values = before.values.with_value(slot, value)
  spec added = arena.record(slot)

  require arena.has(slot), not before.arena.has(slot), slot <= before.arena.entries.size
  require arena.entries.size == max(before.arena.entries.size, slot + 1)
  require spells(before.values, added, value), added.serial > before.arena.last_serial
  require every other: Int {
    other == slot
      or (arena.has(other) == before.arena.has(other)
        and arena.record(other) == before.arena.record(other))
  }

  claim before.values.in_slot(slot) == -1 and slot <= before.values.in_slots.size
  claim values.extends(before.values) and are_spelled(values, arena) and refers_back(arena)

  prove every other in 0..arena.entries.size {
    if arena.has(other) { spells(values, arena.record(other), values.in_slots[other]) }
  } by {
    spelling_lasts(before.values, values, arena.record(other), values.in_slots[other])
  }

  spelling.lengths_fit_width(value)
  prove every n: Natural {
    if before.holds(n) { marks.is_older(arena, n, added.serial) }
  }

  unfold refers_back(before.arena)
}

// The values of just those slots that the arena still has.
spec fn still_in(arena: Arena, values: Values) -> Values {
  opaque

  claim result.in_slots.size == values.in_slots.size
  claim every slot, value in result.in_slots {
    value == if arena.has(slot) { values.in_slots[slot] } else { -1 }
  }

  slots = range_list(0, values.in_slots.size)
  Values { in_slots: slots.map(slot => if arena.has(slot) { values.in_slot(slot) } else { -1 }) }
}

proof fn sweeping_keeps_spellings(before: Store, arena: Arena, is_marked: [Bool], from_age: Size) {
  spec values = still_in(arena, before.values)

  require arena.entries.size == before.arena.entries.size, is_marked.size == arena.entries.size
  require every slot: Int {
    arena.has(slot)
      == (before.arena.has(slot) and (before.arena.age(slot) < from_age or is_marked[slot]))
  }

  require every slot: Int {
    if arena.has(slot) { arena.record(slot) == before.arena.record(slot) }
  }

  require every slot in 0..is_marked.size {
    if arena.has(slot) { marks.parts_survive(before.arena, is_marked, from_age, slot) }
  }

  claim every n: Natural {
    values.of(n)
      == if marks.survives(before.arena, is_marked, from_age, n) { before.value(n) } else { -1 }
  }

  claim every slot: Int {
    values.in_slot(slot)
      == if is_swept(before.arena, is_marked, from_age, before.arena.by_age.size, slot) {
        -1
      } else {
        before.values.in_slot(slot)
      }
  }

  claim every slot, entry in arena.entries {
    if values.in_slot(slot) >= 0 { entry.serial == before.arena.entries[slot].serial }
  }

  claim are_spelled(values, arena) and refers_back(arena) and are_distinct(values)

  prove every n: Natural {
    values.of(n)
      == if marks.survives(before.arena, is_marked, from_age, n) { before.value(n) } else { -1 }
  }

  prove every slot in 0..arena.entries.size {
    if arena.has(slot) { spells(values, arena.record(slot), values.in_slots[slot]) }
  }
}

// A sweep of the ages `from_age..to_age` would free this slot.
spec fn is_swept(arena: Arena, is_marked: [Bool], from_age: Int, to_age: Int, slot: Int) -> Bool {
  arena.has(slot) and from_age <= arena.age(slot) < to_age and is_marked.get(slot) != true
}

spec fn has_forgotten(
  arena: Arena,
  is_marked: [Bool],
  from_age: Int,
  to_age: Int,
  old_index: Index,
  index: Index,
) -> Bool {
  every slot: Int {
    index.hash_in(slot)
      == if is_swept(arena, is_marked, from_age, to_age, slot) {
        none
      } else {
        old_index.hash_in(slot)
      }
  }
}

proof fn older_numbers_survive(earlier: Store, before: Store, after: Store) {
  require before.extends(earlier), after.is_part_of(before), after.arena.extends(earlier.arena)
  claim after.extends(earlier)
  claim if after.arena.by_age.size <= earlier.arena.by_age.size {
    after.arena.runs.size == earlier.arena.runs.size
  }

  prove every slot in 0..earlier.values.in_slots.size {
    if earlier.values.in_slot(slot) >= 0 {
      after.values.in_slot(slot) == earlier.values.in_slot(slot)
    }
  } by {
    prove earlier.arena.has(slot) and after.arena.has(slot)
    prove after.holds(in_slot(slot)) and earlier.holds(in_slot(slot))
  }
}

// As a store grows, a slot's stamp either stays the same or has a new serial.
pub spec fn keeps_stamp(later: Store, earlier: Store, n: Natural) -> Bool {
  if later.extends(earlier) {
    later.arena.last_serial >= earlier.arena.last_serial
      and if earlier.holds(n) {
        later.value(n) == earlier.value(n) and later.stamp_of(n) == earlier.stamp_of(n)
      } else {
        not later.holds(n) or later.stamp_of(n).serial > earlier.arena.last_serial
      }
  }
}
