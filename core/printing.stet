// Prints a number in decimal, or as an expression in powers of two, such as 3*2^(2^70 + 1) - 2.
//
// A run of ones is 2^high - 2^low, so each end of a run is a term. Terms that are close together
// are gathered into one with a coefficient.

import ./binary
import ./natural { Natural, max_word, one, word, zero }
import ./store { OverBudget, Store }
import ./sum

// A number's text would be longer than `max_size` bytes.
pub data TooLong { max_size: Size }

TooLong is Shown {
  fn text(self) -> Text { "the number is too long to print (max_size: {@max_size})" }
}

pub fn text(
  store: Store,
  is_negative: Bool,
  n: Natural,
  decimal_bits: Size,
  max_size: Size,
) -> Text {
  claim if succeeds { result.size <= max_size }

  sign = if is_negative { "-" } else { "" }
  printed = if n.is_word() {
    "{sign}{n.bits}"
  } else if store.width(n).bits <= decimal_bits {
    // A digit holds less than four bits, so a number that's far too long is never expanded.
    value = binary.to_nat(store, n, min(4 * max_size, decimal_bits)) else fail TooLong { max_size }
    "{sign}{value.decimal()}"
  } else {
    expression(store, is_negative, n, max_size) catch OverBudget(_) {
      panic("the scratch store's budget is more than memory can hold")
    }
  }

  if printed.size > max_size { fail TooLong { max_size } }
  printed
}

// The exponents have to be worked out, since only lengths are stored. That's done in a scratch
// store, so that a number can be printed even when its own store is full.
fn expression(store: Store, is_negative: Bool, n: Natural, max_size: Size) -> Text {
  var scratch = Store.new(max_nodes: 1 << 56), out = ""

  // Each sum here is an exponent in the one before it. A tower may be too tall for recursion.
  var open: List<Terms> = [Terms(scratch.copy_from(store, n), is_negative)]
  while not open.is_empty() {
    if out.size > max_size { fail TooLong { max_size } }

    edit terms = open[open.size - 1]
    is_first = terms.passed == 0
    term = terms.next(edit scratch) else {
      if open.size > 1 and not is_power_of_two(scratch, terms.number) { out.push(')') }
      _ = open.pop()
      continue
    }

    write_term(edit out, term, is_first)
    if not term.exponent.is_word() {
      if not is_power_of_two(scratch, term.exponent) { out.push('(') }
      open.push(Terms(term.exponent, is_negative: false))
    }
  }

  out
}

// These need no parentheses as exponents, because ^ groups from the right.
fn is_power_of_two(store: Store, n: Natural) -> Bool {
  store.runs_of(n) is [_, ones] and ones == one
}

// coefficient * 2^exponent
data Term { coefficient: i128, exponent: Natural }

// Leaves a giant exponent for the caller to write.
fn write_term(edit out: Text, term: Term, is_first: Bool) {
  if term.coefficient < 0 {
    out.add(if is_first { "-" } else { " - " })
  } else if not is_first {
    out.add(" + ")
  }

  factor = term.coefficient.abs()
  if term.exponent == zero { return out.add("{factor}") }
  if factor != 1 { out.add("{factor}*") }
  out.add("2^")
  if term.exponent.is_word() { out.add("{term.exponent.bits}") }
}

// A run this long separates two terms, unless it's below `constant_bits`, where a plain decimal
// reads better.
const separating_run = 16
const constant_bits = 64

// A coefficient has to fit in an i128.
const coefficient_bits = 126

// The terms of a stored number, from the highest.
type Terms {
  number: Natural,
  is_negative: Bool,
  passed: Size = 0,          // How many ends of runs have gone into terms, counting from the top.
  exponent: Natural = zero,  // That of the latest term.
}

fn Terms.new(number: Natural, is_negative: Bool) -> Terms { Terms { number, is_negative } }

fn Terms.next(edit self, edit store: Store) -> Term? {
  end_count = store.runs_of(@number).size.round_up(2)  // There are two for each run of ones.
  if @passed == end_count { return none }

  top = @next_end(edit store)
  var coefficient = i128(@pass_end()), bits: u64 = 0
  while @passed < end_count {
    run = @run_above_next_end(store)
    if not is_gathered(run, top, bits) { break }
    coefficient = coefficient * (i128(1) << run.bits) + @pass_end()
    bits += run.bits
  }

  @exponent = sum.subtract(edit store, top, word(bits))
  if @passed == end_count and is_gathered(@exponent, top, bits) {
    return Term { coefficient: coefficient * (i128(1) << @exponent.bits), exponent: zero }
  }

  Term { coefficient, exponent: @exponent }
}

// Says whether a run joins a coefficient that already covers `bits` bits down from `top`.
fn is_gathered(run: Natural, top: Natural, bits: u64) -> Bool {
  is_in_constant = top.is_word() and top.bits - bits < constant_bits
  run.bits <= coefficient_bits - bits and (run.bits < separating_run or is_in_constant)
}

// Returns the position of the highest end that hasn't been passed.
fn Terms.next_end(self, edit store: Store) -> Natural {
  if @passed == 0 { return store.width(@number) }

  // Subtracting a giant run works down through a whole tower, so count from below if that's easy.
  run = @run_above_next_end(store)
  runs = store.runs_of(@number)
  if not run.is_word() and sum_as_word(runs[..runs.size - @passed]) is some(end) { return end }
  sum.subtract(edit store, @exponent, run)
}

// This goes downward, so that it stops at the nearest giant run and no run is visited twice.
fn sum_as_word(lengths: [Natural]) -> Natural? {
  var total: u64 = 0
  for length in reverse lengths {
    if length.bits > max_word - total { return none }
    total += length.bits
  }

  word(total)
}

fn Terms.run_above_next_end(self, store: Store) -> Natural {
  runs = store.runs_of(@number)
  runs[runs.size - @passed]
}

// Returns the sign of the next end's power of two. They alternate.
fn Terms.pass_end(edit self) -> Int {
  @passed += 1
  if (@passed % 2 == 1) != @is_negative { 1 } else { -1 }
}
