// Works out an expression. It may be nested too deeply for recursion, so the operations that are
// waiting for their last operand are kept on a stack.

part of giant

// An exponent in an expression is negative. `offset` is that of its ^.
pub data NegativeExponent { offset: Size }

NegativeExponent is Shown {
  fn text(self) -> Text { "the ^ at byte {@offset} has a negative exponent" }
}

// `add` has the weight of the terms before it, and `raise` has the offset of its ^.
type Waiting = parenthesis | add(Size) | negate | multiply | raise(Size)

type Reader { values: List<Giant> = [], waiting: List<Waiting> = [], scratch: Scratch }

// The pool still has all that it had before the reading began.
spec fn Reader.is_in(self, pool: Pool) -> Bool { pool.store.extends(@scratch.start.store) }

// The text has to be well formed.
fn evaluate(edit pool: Pool, text: Str) -> Giant {
  claim pool.store.extends(old pool.store) and pool.max_nodes() == (old pool).max_nodes()

  var reader = Reader { scratch: Scratch(pool.store) }, tokens = syntax.Tokens(text)
  while tokens.next() is some(token) { reader.accept(edit pool, token) }

  reader.end_sum(edit pool)
  reader.values[0]
}

fn Reader.accept(edit self, edit pool: Pool, token: syntax.Token) {
  proved require @is_in(pool)
  claim @is_in(pool)

  match token {
    :number(digits) =>
      @values.push(@step(edit pool, (edit inner) => from_digits(edit inner, digits)))
    :open => @waiting.push(:parenthesis)
    :close => @end_sum(edit pool)
    :negate => @waiting.push(:negate)
    :plus | :minus => {
      @end_term(edit pool)
      if token is :minus { @waiting.push(:negate) }
    }
    :times => {
      while @waiting.last() is some(:raise(_) | :multiply) { @finish_last(edit pool) }
      @waiting.push(:multiply)
    }
    :caret(offset) => @waiting.push(:raise(offset))
  }
}

fn from_digits(edit pool: Pool, digits: Str) -> Giant {
  if digits.to_u64() is some(bits) and bits <= max_word { return pool.signed(false, word(bits)) }

  nat = big.Nat.parse_decimal(digits, digits.size) else panic("a number is made of digits")
  pool.from_big(nat.to_integer())
}

// Ends a term that has another after it. A running total would be copied once for every term, so
// a partial sum waits until the terms after it weigh as much as it does, as in a binary counter.
fn Reader.end_term(edit self, edit pool: Pool) {
  proved require @is_in(pool)
  claim @is_in(pool)

  while @waiting.last() is some(:raise(_) | :multiply | :negate) { @finish_last(edit pool) }

  var weight = @last_weight(0)
  while @waiting.last() is some(:add(earlier)) and earlier <= weight {
    @finish_last(edit pool)
    weight = @last_weight(earlier + weight)
  }

  @waiting.push(:add(weight))
}

// A stored number weighs as much as its parts did, and at least 1. A word weighs nothing, so words
// are added from the left, and need no nodes while their total is a word too.
fn Reader.last_weight(self, of_parts: Size) -> Size {
  if @values[@values.size - 1].magnitude.is_word() { 0 } else { max(of_parts, 1) }
}

// Ends the innermost parenthesis, or else the whole expression.
fn Reader.end_sum(edit self, edit pool: Pool) {
  proved require @is_in(pool)
  claim @is_in(pool)

  while @waiting.last() is some(last) and last != :parenthesis { @finish_last(edit pool) }
  _ = @waiting.pop()
}

// Does the last operation that's waiting, and puts its answer in the place of its operands.
fn Reader.finish_last(edit self, edit pool: Pool) {
  proved require @is_in(pool)
  claim @is_in(pool)

  top = @values.size - 1
  b = @values[top]
  match @waiting.pop() {
    some(:negate) => @values[top] = b.neg()
    some(:add(_)) => @combine(edit pool, (edit inner, a) => inner.add(a, b))
    some(:multiply) => @combine(edit pool, (edit inner, a) => times(edit inner, a, b))
    some(:raise(offset)) => {
      if b.is_negative { fail NegativeExponent { offset } }
      @combine(edit pool, (edit inner, a) => inner.pow(a, b))
    }
    some(:parenthesis) | none => panic("an operation is waiting")
  }
}

// A printed term is a coefficient times a power of two. A product may get to it by way of a larger
// number, whose sums are then forgotten, so each level of a tower would redo all those below.
fn times(edit pool: Pool, a: Giant, b: Giant) -> Giant {
  is_stored = not b.is_negative and not b.magnitude.is_word()
  if is_stored and twos.is_power(pool.store, pool.magnitude(b)) {
    pool.shl(a, pool.signed(false, twos.count(pool.store, b.magnitude)))
  } else {
    pool.mul(a, b)
  }
}

inline fn Reader.combine(
  edit self,
  edit pool: Pool,
  operation: fn(edit Pool, Giant) -> Giant fails OverBudget,
) {
  first = @values.size - 2
  a = @values[first]
  answer = @step(edit pool, (edit inner) => operation(edit inner, a))
  @values.truncate(first)
  @values.push(answer)
}

// Makes a number from those in `values`, and only fails if it doesn't fit beside them.
inline fn Reader.step(
  edit self,
  edit pool: Pool,
  make: fn(edit Pool) -> Giant fails OverBudget,
) -> Giant {
  if @scratch.is_due(pool.store, @values.size) { _ = @free_scratch(edit pool) }
  make(edit pool) catch failure {
    if not @free_scratch(edit pool) { fail failure }
    make(edit pool)
  }
}

fn Reader.free_scratch(edit self, edit pool: Pool) -> Bool {
  proved require @is_in(pool)
  claim @is_in(pool)

  @scratch.free(edit pool.store, kept: @values.map(n => n.magnitude))
}
