// Works out an expression. It may be nested too deeply for recursion, so the operations that are
// waiting for their last operand are kept on a stack.

import big
import ./binary
import ./natural { max_word, word }
import ./scratch { Scratch }
import ./shift
import ./signed { Signed, magnitudes }
import ./store { OverBudget, Store }
import ./syntax
import ./twos
import ./values { Values }

// An exponent in an expression is negative. `offset` is that of its ^.
pub data NegativeExponent { offset: Size }

NegativeExponent is Shown {
  fn text(self) -> Text { "the ^ at byte {@offset} has a negative exponent" }
}

// `add` has the weight of the terms before it, and `raise` has the offset of its ^.
type Waiting = parenthesis | add(Size) | negate | multiply | raise(Size)

type Reader { values: List<Signed> = [], waiting: List<Waiting> = [], scratch: Scratch }

// The store still has all that it had before the reading began, and the operands that are waiting.
spec fn Reader.is_in(self, store: Store) -> Bool {
  store.follows(@scratch.start.store, true) and are_held(@values, store.values)
}

spec fn are_held(numbers: [Signed], values: Values) -> Bool {
  every n in numbers { values.of(n.magnitude) >= 0 }
}

// The text has to be well formed.
pub fn evaluate(edit store: Store, text: Str) -> Signed {
  claim store.follows(old store, succeeds) and store.max_nodes == old store.max_nodes
  claim if succeeds { store.holds(result.magnitude) }

  var reader = Reader { scratch: Scratch(store) }, tokens = syntax.Tokens(text)
  while tokens.next() is some(token) { reader.accept(edit store, token) }

  reader.end_sum(edit store)
  reader.values[0]
}

fn Reader.accept(edit self, edit store: Store, token: syntax.Token) {
  proved require @is_in(store)
  claim @is_in(store)

  match token {
    :number(digits) =>
      @values.push(@step(edit store, (edit inner) => from_digits(edit inner, digits)))
    :open => @waiting.push(:parenthesis)
    :close => @end_sum(edit store)
    :negate => @waiting.push(:negate)
    :plus | :minus => {
      @end_term(edit store)
      if token is :minus { @waiting.push(:negate) }
    }
    :times => {
      while @waiting.last() is some(:raise(_) | :multiply) { @finish_last(edit store) }
      @waiting.push(:multiply)
    }
    :caret(offset) => @waiting.push(:raise(offset))
  }
}

fn from_digits(edit store: Store, digits: Str) -> Signed {
  claim store.follows(old store, succeeds)
  claim if succeeds { store.holds(result.magnitude) }

  if digits.to_u64() is some(bits) and bits <= max_word { return Signed(false, word(bits)) }

  nat = big.Nat.parse_decimal(digits, digits.size) else panic("a number is made of digits")
  signed.make(edit store, false, (edit inner) => binary.from_limbs(edit inner, nat.limbs))
}

// Ends a term that has another after it. A running total would be copied once for every term, so
// a partial sum waits until the terms after it weigh as much as it does, as in a binary counter.
fn Reader.end_term(edit self, edit store: Store) {
  proved require @is_in(store)
  claim @is_in(store)

  while @waiting.last() is some(:raise(_) | :multiply | :negate) { @finish_last(edit store) }

  var weight = @last_weight(0)
  while @waiting.last() is some(:add(earlier)) and earlier <= weight {
    @finish_last(edit store)
    weight = @last_weight(earlier + weight)
  }

  @waiting.push(:add(weight))
}

// A stored number weighs as much as its parts did, and at least 1. A word weighs nothing, so words
// are added from the left, and need no nodes while their total is a word too.
fn Reader.last_weight(self, of_parts: Size) -> Size {
  if @values[@values.size - 1].magnitude.is_word() { 0 } else { max(of_parts, 1) }
}

// Ends the innermost parenthesis, or else the whole expression.
fn Reader.end_sum(edit self, edit store: Store) {
  proved require @is_in(store)
  claim @is_in(store)

  while @waiting.last() is some(last) and last != :parenthesis { @finish_last(edit store) }
  _ = @waiting.pop()
}

// Does the last operation that's waiting, and puts its answer in the place of its operands.
fn Reader.finish_last(edit self, edit store: Store) {
  proved require @is_in(store)
  claim @is_in(store)

  top = @values.size - 1
  b = @values[top]
  match @waiting.pop() {
    some(:negate) => @values[top] = b.neg()
    some(:add(_)) => @combine(edit store, (edit inner, a) => signed.add(edit inner, a, b))
    some(:multiply) => @combine(edit store, (edit inner, a) => times(edit inner, a, b))
    some(:raise(offset)) => {
      if b.is_negative { fail NegativeExponent { offset } }
      @combine(edit store, (edit inner, a) => signed.raise(edit inner, a, b.magnitude))
    }
    some(:parenthesis) | none => panic("an operation is waiting")
  }
}

// A printed term is a coefficient times a power of two. A product may get to it by way of a larger
// number, whose sums are then forgotten, so each level of a tower would redo all those below.
fn times(edit store: Store, a: Signed, b: Signed) -> Signed {
  proved require store.holds(a.magnitude) and store.holds(b.magnitude)
  claim store.follows(old store, succeeds)
  claim if succeeds {
    store.holds(result.magnitude) and result.value(store) == a.value(old store) * b.value(old store)
  }

  is_stored = not b.is_negative and not b.magnitude.is_word()
  if not is_stored or not twos.is_power(store, b.magnitude) {
    return signed.multiply(edit store, a, b)
  }

  bits = twos.count(store, b.magnitude)
  signed.make(edit store, a.is_negative, (edit inner) => shift.left(edit inner, a.magnitude, bits))
}

inline fn Reader.combine(
  edit self,
  edit store: Store,
  operation: fn(edit Store, Signed) -> Signed fails OverBudget,
) {
  first = @values.size - 2
  a = @values[first]
  answer = @step(edit store, (edit inner) => operation(edit inner, a))
  @values.truncate(first)
  @values.push(answer)
}

// Makes a number from those in `values`.
inline fn Reader.step(
  edit self,
  edit store: Store,
  make: fn(edit Store) -> Signed fails OverBudget,
) -> Signed {
  if @scratch.is_due(store, @values.size) { _ = @scratch.free(edit store, magnitudes(@values)) }
  @scratch.step(edit store, kept: () => magnitudes(@values), make)
}
