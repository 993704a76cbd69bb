// Finds the stored numbers that are still needed.

import ./arena { Arena, are_unmarked }
import ./natural { Natural }

// A number's runs and width are words or older numbers. If the width is a word, so is every run.
pub spec fn refers_back(arena: Arena) -> Bool {
  opaque

  every slot: Int {
    if arena.has(slot) {
      record = arena.record(slot)
      is_older(arena, record.width, record.serial) and every run in record.runs {
        is_older(arena, run, record.serial) and (run.is_word() or not record.width.is_word())
      }
    }
  }
}

pub spec fn is_older(arena: Arena, n: Natural, serial: Int) -> Bool {
  n.is_word() or (arena.has(n.slot()) and arena.record(n.slot()).serial < serial)
}

// A sweep with these marks would keep `n`.
pub spec fn survives(arena: Arena, marks: [Bool], from_age: Int, n: Natural) -> Bool {
  n.is_word() or arena.age(n.slot()) < from_age or marks.get(n.slot()) == true
}

pub spec fn parts_survive(arena: Arena, marks: [Bool], from_age: Int, slot: Int) -> Bool {
  record = arena.record(slot)
  survives(arena, marks, from_age, record.width)
    and every run in record.runs { survives(arena, marks, from_age, run) }
}

// Of the slots from `from_age` on, marks just those that `roots` or `drafts` need.
pub fn mark_needed(
  arena: Arena,
  edit marks: [Bool],
  roots: [Natural],
  drafts: [Natural],
  from_age: Size,
) {
  require marks.size == arena.entries.size, from_age <= arena.by_age.size
  claim every root in roots { survives(arena, marks, from_age, root) }
  claim every draft in drafts { survives(arena, marks, from_age, draft) }
  claim if refers_back(arena) {
    every slot in 0..marks.size {
      if arena.has(slot) and (arena.age(slot) < from_age or marks[slot]) {
        parts_survive(arena, marks, from_age, slot)
      }
    }
  }

  claim if roots.is_empty() and drafts.is_empty() { are_unmarked(arena, marks, from_age) }

  for age in from_age..arena.by_age.size {
    invariant every done in from_age..age { marks.get(arena.by_age[done]) == false }

    marks[arena.by_age[age]] = false
  }

  mark_all(edit marks, roots)
  mark_all(edit marks, drafts)

  // Numbers only refer to older ones, so one pass from the newest finds them all, with no
  // recursion.
  for age in reverse from_age..arena.by_age.size {
    invariant if refers_back(arena) {
      every slot in 0..marks.size {
        if arena.has(slot) and arena.age(slot) >= age and marks[slot] {
          parts_survive(arena, marks, from_age, slot)
        }
      }
    }

    slot = arena.by_age[age]
    entry = arena.entries[slot]
    if not marks[slot] or entry.width.is_word() { continue }
    marks[entry.width.slot()] = true
    mark_all(edit marks, arena.runs[entry.start..entry.end])
  }
}

fn mark_all(edit marks: [Bool], numbers: [Natural]) {
  claim every n in numbers { n.is_word() or marks.get(n.slot()) == true }
  claim every slot, was_marked in old marks {
    marks[slot] == was_marked
      or (marks[slot] and any n in numbers { not n.is_word() and n.slot() == slot })
  }

  for n in numbers {
    if not n.is_word() { marks[n.slot()] = true }
  }
}
