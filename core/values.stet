// The exact integer that each Natural stands for, which only proofs keep.

import ./natural { Natural }

// The value in each slot, or -1 if it's vacant.
pub spec data Values { in_slots: List<Int> = [] }

pub spec fn Values.in_slot(self, slot: Int) -> Int { @in_slots.get(slot) else -1 }

pub spec fn Values.of(self, n: Natural) -> Int {
  opaque

  claim if n.is_word() { result == n.bits }

  if n.is_word() { n.bits } else { @in_slot(n.slot()) }
}

// `slot` may be one past the last.
pub spec fn Values.with_value(self, slot: Int, value: Int) -> Values {
  Values {
    in_slots: if 0 <= slot < @in_slots.size {
      @in_slots.with_item_at(slot, value)
    } else {
      @in_slots + [value]
    },
  }
}

pub spec fn Values.are(self, numbers: [Natural], values: [Int]) -> Bool {
  numbers.size == values.size and every at in 0..numbers.size { @of(numbers[at]) == values[at] }
}

// Every number that `earlier` has is still here, with the same value.
pub spec fn Values.extends(self, earlier: Values) -> Bool {
  opaque

  every slot, value in earlier.in_slots { value < 0 or @in_slot(slot) == value }
}

pub proof fn values_last(later: Values, earlier: Values, n: Natural) {
  about later.extends(earlier), earlier.of(n)
  claim if later.extends(earlier) and earlier.of(n) >= 0 { later.of(n) == earlier.of(n) }
}

pub proof fn values_keep_extending(last: Values, middle: Values, first: Values) {
  about last.extends(middle), middle.extends(first)
  claim if last.extends(middle) and middle.extends(first) { last.extends(first) }
}
