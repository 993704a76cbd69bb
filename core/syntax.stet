// Splits an expression into tokens, and refuses any token that can't come next.

// A text isn't an expression. `offset` is that of the first byte that can't continue one, or the
// text's size if it stops early.
pub data Malformed { offset: Size }

Malformed is Shown {
  fn text(self) -> Text { "the expression is malformed at byte {@offset}" }
}

pub const white_space = ascii_set(" \t\r\n")
const digits = ascii_set("0123456789")

// `negate` is a minus sign with no term before it, and `caret` has its own offset.
pub type Token = number(Str) | open | close | negate | plus | minus | times | caret(Size)

type Expected = first_term | operand | operator

pub type Tokens { text: Str, at: Size = 0, depth: Size = 0, expected: Expected = :first_term }

pub fn Tokens.new(text: Str) -> Tokens { Tokens { text } }

// Returns none at the end of a whole expression.
pub fn Tokens.next(edit self) -> Token? {
  start = @text.bytes.skip(@at, white_space)
  byte = @text.get(start) else {
    if @expected == :operator and @depth == 0 { return none }
    fail Malformed { offset: start }
  }

  @at = if digits.has(byte) { @text.bytes.skip(start, digits) } else { start + 1 }
  token: Token = match (@expected, byte) {
    (:first_term | :operand, '0'..='9') => :number(@text[start..@at])
    (:first_term | :operand, '(') => :open
    (:first_term, '-') => :negate
    (:operator, ')') if @depth > 0 => :close
    (:operator, '+') => :plus
    (:operator, '-') => :minus
    (:operator, '*') => :times
    (:operator, '^') => :caret(start)
    else => fail Malformed { offset: start }
  }

  @depth += Int(token is :open) - Int(token is :close)
  @expected = match token {
    :open => :first_term
    :number(_) | :close => :operator
    :negate | :plus | :minus | :times | :caret(_) => :operand
  }

  token
}

pub fn check(text: Str) {
  var tokens = Tokens(text)
  while tokens.next() is not none {}
}
