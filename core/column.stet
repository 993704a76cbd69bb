// One column of a binary sum or difference.

pub type Operation = add | subtract

pub spec fn Operation.of(self, a: Int, b: Int) -> Int {
  if self == :add { a + b } else { a - b }
}

// In a difference, the carry is what's borrowed.
pub data Column { digit: Bool, carry: Bool }

pub inline fn column(operation: Operation, a: Bool, b: Bool, carry: Bool) -> Column {
  claim match operation {
    :add => Int(a) + Int(b) + Int(carry) == Int(result.digit) + 2 * Int(result.carry)
    :subtract => Int(a) - Int(b) - Int(carry) == Int(result.digit) - 2 * Int(result.carry)
  }

  Column { digit: (a != b) != carry, carry: if passes_carry(operation, a, b) { carry } else { b } }
}

pub inline fn passes_carry(operation: Operation, a: Bool, b: Bool) -> Bool {
  (a != b) == (operation == :add)
}

// This is why a carry can cross a whole run at once. While neither operand's digit changes, the
// carry is settled by the first column, so all the later columns are alike.
pub proof fn carry_settles(operation: Operation, a: Bool, b: Bool, carry: Bool) {
  spec first = column(operation, a, b, carry)

  claim column(operation, a, b, first.carry).carry == first.carry
}
