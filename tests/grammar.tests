// Compares reading with a plain reader, which has a function for each rule and works in binary.

import big
import giant { Malformed, NegativeExponent, Pool }
import random

type Outcome = value(big.Integer) | malformed(Size) | negative_exponent(Size) | too_large

// Once it has a `problem`, it only goes on to see whether the text is well formed.
type Plain { text: Str, at: Size = 0, problem: Outcome? = none }

fn Plain.skip_space(edit self) {
  while @text.get(@at) is some(' ' | '\t' | '\r' | '\n') { @at += 1 }
}

fn Plain.eat(edit self, symbol: u8) -> Bool {
  @skip_space()
  if @text.get(@at) != symbol { return false }
  @at += 1
  true
}

fn Plain.sum(edit self) -> big.Integer {
  var total = if @eat('-') { @product().neg() } else { @product() }
  loop {
    if @eat('+') {
      total = total.add(@product())
    } else if @eat('-') {
      total = total.sub(@product())
    } else {
      return total
    }
  }
}

fn Plain.product(edit self) -> big.Integer {
  var total = @power()
  while @eat('*') { total = total.mul(@power()) }
  total
}

fn Plain.power(edit self) -> big.Integer {
  base = @operand()
  if not @eat('^') { return base }

  caret = @at - 1
  exponent = @power()
  if @problem is not none { return base }
  if exponent.negative {
    @problem = :negative_exponent(caret)
  } else if exponent.to_int() is some(n) and n <= 2000 / max(base.magnitude.bit_length(), 1) {
    return base.pow(n)
  } else {
    @problem = :too_large
  }

  base
}

fn Plain.operand(edit self) -> big.Integer {
  if @eat('(') {
    inner = @sum()
    if not @eat(')') { fail Malformed { offset: @at } }
    return inner
  }

  start = @at
  while @text.get(@at) is some('0'..='9') { @at += 1 }
  big.Integer.parse_decimal(@text[start..@at]) else fail Malformed { offset: start }
}

fn plain_outcome(text: Str) -> Outcome {
  var plain = Plain { text }
  value = plain.sum() catch failure { return :malformed(failure.offset) }
  plain.skip_space()
  if plain.at < text.size { :malformed(plain.at) } else { plain.problem else :value(value) }
}

fn expect_plain_outcome(text: Str) {
  var pool = Pool(max_nodes: 1_000_000)
  match plain_outcome(text) {
    :value(value) => expect pool.to_big(pool.read(text), max_bits: 1 << 24) == value
    :malformed(at) => {
      expect pool.read(text) fails Malformed { offset } and offset == at and pool.node_count() == 0
    }
    :negative_exponent(at) => {
      expect pool.read(text) fails NegativeExponent { offset } and offset == at
      expect pool.node_count() == 0
    }
    :too_large => {}
  }
}

const symbols = "02+-*^() x"

test "every text of up to five symbols has the plain reader's outcome" {
  var texts: List<Text> = [""]
  for _ in 0..5 {
    texts = texts.flat_map(text => symbols.char_list().map(symbol => "{text}{symbol}"))
    for text in texts { expect_plain_outcome(text) }
  }
}

const decimals: List<Text> = ["0", "1", "2", "3", "012", "9223372036854775808", "7".repeat(25)]
const operators: List<Text> = ["+", " + ", "-", "\n- ", "*", "\t*\r\n", "^"]

fn random_expression(edit rng: random.Rng, depth: Size) -> Text {
  var text: Text = if rng.chance(0.3) { "-" } else { "" }
  for at in 0..=rng.below(if depth == 0 { 3 } else { 12 }) {
    if at > 0 { text.add(operators[rng.below(operators.size)]) }
    if depth > 0 and rng.chance(0.2) {
      text.add("({random_expression(edit rng, depth - 1)})")
    } else {
      text.add(decimals[rng.below(decimals.size)])
    }
  }

  text
}

test "longer expressions have the plain reader's outcome, even with a symbol put in" (seed: u32) {
  var rng = random.new(seed)
  for _ in 0..20 {
    text = random_expression(edit rng, depth: rng.below(3))
    expect_plain_outcome(text)

    at = rng.below(text.size + 1)
    expect_plain_outcome("{text[..at]}{Char(symbols[rng.below(symbols.size)])}{text[at..]}")
  }
}
