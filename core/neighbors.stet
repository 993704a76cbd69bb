// Remembers pairs of slots whose numbers differ by 1.

import ./natural { no_slot }

data Pair { below: Int = no_slot, above: Int = no_slot }

pub type Neighbors { slots: List<Pair> = [] }
  // Each link has one coming back, so a slot that's forgotten leaves no link to itself.
  claim are_mutual(@slots)

spec fn are_mutual(slots: [Pair]) -> Bool {
  opaque

  every slot, pair in slots {
    (pair.above == no_slot or (0 <= pair.above < slots.size and slots[pair.above].below == slot))
      and (pair.below == no_slot
        or (0 <= pair.below < slots.size and slots[pair.below].above == slot))
  }
}

pub fn Neighbors.new() -> Neighbors { Neighbors {} }

pub spec fn Neighbors.has(self, lower: Int, upper: Int) -> Bool {
  opaque

  0 <= lower < @slots.size and upper != no_slot and @slots[lower].above == upper
}

pub fn Neighbors.get(self, slot: Int, is_upper: Bool) -> Int? {
  claim if result is some(found) {
    if is_upper { @has(slot, found) } else { @has(found, slot) }
  }

  pair = try @slots.get(slot)
  found = if is_upper { pair.above } else { pair.below }
  if found == no_slot { none } else { found }
}

// It does nothing if either slot already has a neighbor on that side.
pub fn Neighbors.add(edit self, lower: Size, upper: Size) {
  claim every a: Int {
    every b: Int {
      if @has(a, b) { (old self).has(a, b) or (a == lower and b == upper) }
    }
  }

  @slots.grow_to(max(lower, upper) + 1, Pair {})
  if @slots[lower].above != no_slot or @slots[upper].below != no_slot { return }
  @slots[lower].above = upper
  @slots[upper].below = lower
}

pub fn Neighbors.forget(edit self, slot: Size) {
  claim every a: Int {
    every b: Int {
      if @has(a, b) { (old self).has(a, b) and a != slot and b != slot }
    }
  }

  pair = @slots.get(slot) else return
  if pair.below != no_slot { @slots[pair.below].above = no_slot }
  if pair.above != no_slot { @slots[pair.above].below = no_slot }
  @slots[slot] = Pair {}
}
