// What's always true of a store's parts. Every claim about a number's value rests on this.

import ./arena { Arena, Record }
import ./hashing { hash_of }
import ./index { Index }
import ./natural { Natural, max_word }
import ./spelling { are_positive, lengths_of, width_of }
import ./values { Values }

// Each slot in use has the very runs and width of its value, which is too large for a word.
pub spec fn are_spelled(values: Values, arena: Arena) -> Bool {
  opaque

  values.in_slots.size == arena.entries.size and every slot, value in values.in_slots {
    if arena.has(slot) { spells(values, arena.record(slot), value) } else { value == -1 }
  }
}

pub spec fn spells(values: Values, record: Record, value: Int) -> Bool {
  opaque

  value > max_word
    and values.of(record.width) == width_of(value)
    and values.are(record.runs, lengths_of(value))
}

// No value is stored twice.
pub spec fn are_distinct(values: Values) -> Bool {
  opaque

  every slot, value in values.in_slots {
    value < 0 or every other in 0..slot { values.in_slots[other] != value }
  }
}

pub spec fn are_indexed(values: Values, index: Index) -> Bool {
  opaque

  every slot: Int {
    value = values.in_slot(slot)
    if value >= 0 { index.hash_in(slot) == hash_of(value) } else { index.hash_in(slot) is none }
  }
}

// The values of the runs that have been pushed, and aren't yet part of a number.
pub spec data Drafted { lengths: List<Int> = [] }

pub spec fn are_drafted(values: Values, drafts: [Natural], lengths: [Int]) -> Bool {
  opaque

  values.are(drafts, lengths) and are_positive(lengths)
}
