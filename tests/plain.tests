// A slow, plain model of giant integers, which knows nothing of runs. A number is a sum of terms
// ±2^e, where each e is such a sum too. The terms are in rising order, and no two exponents are
// equal or adjacent. That's the non-adjacent form, of which each integer has exactly one.

pub data Sum { terms: List<Term> }
pub data Term { sign: Int, exponent: Sum }

pub fn of(value: Int) -> Sum {
  var terms = List<Term>(), rest = i128(value), position = 0
  while rest != 0 {
    digit = lowest_digit(Int(rest.floor_mod(4)))
    if digit != 0 { terms.push(Term { sign: digit, exponent: of(position) }) }
    rest = (rest - digit) / 2
    position += 1
  }

  Sum { terms }
}

// Picks the digit that leaves a zero above it.
fn lowest_digit(value: Int) -> Int {
  if value % 2 == 0 { 0 } else { 2 - value.floor_mod(4) }
}

pub fn Sum.sign(self) -> Int { @terms.last()?.sign else 0 }

pub fn Sum.neg(self) -> Sum {
  Sum { terms: @terms.map(term => Term { ..term, sign: -term.sign }) }
}

pub fn Sum.abs(self) -> Sum {
  if @sign() < 0 { @neg() } else { self }
}

pub fn Sum.add(self, other: Sum) -> Sum { normalized(@terms + other.terms) }

pub fn Sum.sub(self, other: Sum) -> Sum { @add(other.neg()) }

pub fn Sum.shl(self, count: Sum) -> Sum {
  Sum { terms: @terms.map(term => Term { sign: term.sign, exponent: term.exponent.add(count) }) }
}

// The dropped terms come to less than 2^count either way, so they matter only if they're negative.
pub fn Sum.shr(self, count: Sum) -> Sum {
  dropped = Sum { terms: @terms.filter(term => term.exponent.compare(count) < 0) }
  kept = Sum { terms: copy @terms[dropped.terms.size..] }
  kept.shl(count.neg()).add(of(min(dropped.sign(), 0)))
}

pub fn Sum.mul(self, other: Sum) -> Sum {
  normalized(@terms.flat_map(a => {
    other.terms.map(b => Term { sign: a.sign * b.sign, exponent: a.exponent.add(b.exponent) })
  }))
}

// The highest digit that differs decides.
pub fn Sum.compare(self, other: Sum) -> Int {
  var mine = @terms.size, theirs = other.terms.size
  while mine > 0 and theirs > 0 and @terms[mine - 1] == other.terms[theirs - 1] {
    mine -= 1
    theirs -= 1
  }

  a = @terms.get(mine - 1) else return -(other.terms.get(theirs - 1)?.sign else 0)
  b = other.terms.get(theirs - 1) else return a.sign
  if a.exponent.compare(b.exponent) >= 0 { a.sign } else { -b.sign }
}

// Settles one digit at a time from the lowest, and carries the rest to the next exponent.
fn normalized(take pending: List<Term>) -> Sum {
  var terms = List<Term>()
  while pending.size > 1 {
    pending.sort_with((a, b) => a.exponent.compare(b.exponent) < 0)
    here = copy pending[0].exponent
    next = here.add(of(1))
    total = take_at(edit pending, here) + 2 * take_at(edit pending, next)
    digit = lowest_digit(total)
    if digit != 0 { terms.push(Term { sign: digit, exponent: here }) }
    carry = (total - digit) / 2
    for _ in 0..carry.abs() { pending.push(Term { sign: carry.sign(), exponent: next }) }
  }

  Sum { terms: terms + pending }
}

fn take_at(edit terms: List<Term>, exponent: Sum) -> Int {
  total = terms.sum(term => if term.exponent == exponent { term.sign } else { 0 })
  terms.retain(term => term.exponent != exponent)
  total
}

test "the model agrees with Int" (a: i16, b: i16, count: u8) {
  x = of(a)
  y = of(b)
  bits = Int(count) % 20
  expect x.add(y) == of(Int(a) + b) and x.sub(y) == of(Int(a) - b) and x.mul(y) == of(Int(a) * b)
  expect x.compare(y) == (Int(a) - b).sign()
  expect x.shl(of(bits)) == of(Int(a) * (1 << bits)) and x.shr(of(bits)) == of(Int(a) >> bits)
}
