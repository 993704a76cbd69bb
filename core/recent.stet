// Remembers recent sums and differences. It keeps none of their numbers alive, and a new note may
// take an older one's place.

import ./arena { Arena }
import ./column { Operation }
import ./hashing
import ./natural { Natural, zero }
import ./values { Values }

// A number that's newer than `last_serial` has taken the slot of the one that was meant.
data Note { operation: Operation, a: Natural, b: Natural, answer: Natural, last_serial: Int }

const blank = Note { operation: :add, a: zero, b: zero, answer: zero, last_serial: 0 }

fn Note.is_current(self, arena: Arena) -> Bool {
  arena.has_had(@a, since: @last_serial)
    and arena.has_had(@b, since: @last_serial)
    and arena.has_had(@answer, since: @last_serial)
}

spec fn Note.is_right(self, arena: Arena, values: Values) -> Bool {
  0 <= @last_serial <= arena.last_serial
    and if @is_current(arena) {
      values.of(@answer) >= 0 and values.of(@answer) == @operation.of(values.of(@a), values.of(@b))
    }
}

pub type Recent { notes: List<Note> = [blank] }  // The size is a power of two.

pub spec fn Recent.is_right(self, arena: Arena, values: Values) -> Bool {
  opaque

  arena.last_serial >= 0 and every note in @notes { note.is_right(arena, values) }
}

// Notes stay right however the store changes, so long as each serial keeps its value.
pub proof fn notes_last(
  recent: Recent,
  arena: Arena,
  values: Values,
  old_arena: Arena,
  old_values: Values,
) {
  require recent.is_right(old_arena, old_values), old_arena.last_serial <= arena.last_serial
  require every slot, entry in arena.entries {
    if arena.has(slot) and entry.serial <= old_arena.last_serial {
      old_arena.has(slot)
        and old_arena.entries[slot].serial == entry.serial
        and old_values.in_slot(slot) == values.in_slot(slot)
    }
  }

  claim recent.is_right(arena, values)
}

pub fn Recent.new() -> Recent { Recent {} }

pub fn Recent.get(self, arena: Arena, operation: Operation, a: Natural, b: Natural) -> Natural? {
  claim every values: Values {
    if @is_right(arena, values) and result is some(n) {
      values.of(n) >= 0 and values.of(n) == operation.of(values.of(a), values.of(b))
    }
  }

  note = @notes[place(operation, a, b, @notes.size)]
  is_known = note.operation == operation and note.a == a and note.b == b and note.is_current(arena)
  if is_known { note.answer } else { none }
}

pub fn Recent.put(
  edit self,
  arena: Arena,
  operation: Operation,
  a: Natural,
  b: Natural,
  answer: Natural,
) {
  claim every values: Values {
    if (old self).is_right(arena, values)
        and values.of(answer) >= 0
        and values.of(answer) == operation.of(values.of(a), values.of(b)) {
      @is_right(arena, values)
    }
  }

  // Either half may be a note's new place, so each gets a copy.
  while @notes.size * slots_per_note < arena.entries.size { @notes += copy @notes }

  @notes[place(operation, a, b, @notes.size)] = Note {
    operation,
    a,
    b,
    answer,
    last_serial: arena.last_serial,
  }
}

const slots_per_note = 2

// A tower's slots are evenly spaced. Without a full hash, one kind of note could evict all of
// another.
fn place(operation: Operation, a: Natural, b: Natural, note_count: Size) -> Int {
  start = if operation == :add { hashing.seed } else { ~hashing.seed }
  hash = hashing.finish(hashing.with_length(hashing.with_length(start, a.bits), b.bits))
  Int(hash & u64(note_count - 1))
}
