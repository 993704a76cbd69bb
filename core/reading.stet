// Works out an expression. It may be nested too deeply for recursion, so the operations that are
// waiting for their last operand are kept on a stack.

part of giant

// An exponent in an expression is negative. `offset` is that of its ^.
pub data NegativeExponent { offset: Size }

NegativeExponent is Shown {
  fn text(self) -> Text { "the ^ at byte {@offset} has a negative exponent" }
}

// `raise` has the offset of its ^.
type Waiting = parenthesis | add | negate | multiply | raise(Size)

type Reader { values: List<Giant> = [], waiting: List<Waiting> = [] }

// The text has to be well formed.
fn evaluate(edit pool: Pool, text: Str) -> Giant {
  var reader = Reader {}, tokens = syntax.Tokens(text)
  while tokens.next() is some(token) { reader.accept(edit pool, token) }

  reader.end_sum(edit pool)
  reader.values[0]
}

fn Reader.accept(edit self, edit pool: Pool, token: syntax.Token) {
  match token {
    :number(digits) => @values.push(from_digits(edit pool, digits))
    :open => @waiting.push(:parenthesis)
    :close => @end_sum(edit pool)
    :negate => @waiting.push(:negate)
    :plus | :minus => {
      @end_term(edit pool)
      if token is :minus { @waiting.push(:negate) }
    }
    :times => {
      while @waiting.last() is some(:raise(_) | :multiply) { @finish_last(edit pool) }
      @waiting.push(:multiply)
    }
    :caret(offset) => @waiting.push(:raise(offset))
  }
}

fn from_digits(edit pool: Pool, digits: Str) -> Giant {
  if digits.to_u64() is some(bits) and bits <= max_word { return pool.signed(false, word(bits)) }

  nat = big.Nat.parse_decimal(digits, digits.size) else panic("a number is made of digits")
  pool.from_big(nat.to_integer())
}

// Ends a term that has another after it.
fn Reader.end_term(edit self, edit pool: Pool) {
  while @waiting.last() is some(last) and last != :parenthesis { @finish_last(edit pool) }
  @waiting.push(:add)
}

// Ends the innermost parenthesis, or else the whole expression.
fn Reader.end_sum(edit self, edit pool: Pool) {
  while @waiting.last() is some(last) and last != :parenthesis { @finish_last(edit pool) }
  _ = @waiting.pop()
}

// Does the last operation that's waiting, and puts its answer in the place of its operands.
fn Reader.finish_last(edit self, edit pool: Pool) {
  top = @values.size - 1
  b = @values[top]
  match @waiting.pop() {
    some(:negate) => @values[top] = b.neg()
    some(:add) => @combine(edit pool, (edit inner, a) => inner.add(a, b))
    some(:multiply) => @combine(edit pool, (edit inner, a) => inner.mul(a, b))
    some(:raise(offset)) => {
      if b.is_negative { fail NegativeExponent { offset } }
      @combine(edit pool, (edit inner, a) => inner.pow(a, b))
    }
    some(:parenthesis) | none => panic("an operation is waiting")
  }
}

fn Reader.combine(
  edit self,
  edit pool: Pool,
  operation: fn(edit Pool, Giant) -> Giant fails OverBudget,
) {
  first = @values.size - 2
  @values[first] = operation(edit pool, @values[first])
  @values.truncate(first + 1)
}
