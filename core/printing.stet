// Prints a number in decimal, or as an expression in powers of two, such as 3*2^(2^70 + 1) - 2.
//
// A run of ones is 2^high - 2^low, so each end of a run is a term. Terms that are close together
// are gathered into one with a coefficient.

import ./binary
import ./natural { Natural, max_word, word, zero }
import ./spelling { lengths_of, low_runs, width_of }
import ./store { OverBudget, Store }
import ./sum
import ./twos

// A number's text would be longer than `max_size` bytes.
pub data TooLong { max_size: Size }

TooLong is Shown {
  fn text(self) -> Text { "the number is too long to print (max_size: {@max_size})" }
}

pub fn text(
  store: Store,
  is_negative: Bool,
  n: Natural,
  decimal_bits: Size,
  max_size: Size,
) -> Text {
  spec value = store.value(n)
  spec digits = signed_decimal(if is_negative { -value } else { value })

  proved require value >= Int(is_negative)
  claim if succeeds { result.size <= max_size }
  claim if value <= max_word or width_of(value) <= decimal_bits {
    if digits.size <= max_size { succeeds and result == digits } else { fails }
  }

  proof digits_hold_under_four_bits(value)
  sign = if is_negative { "-" } else { "" }
  printed = if n.is_word() {
    "{sign}{n.bits}"
  } else if store.width(n).bits <= decimal_bits {
    // A digit holds less than four bits, so a number that's far too long is never expanded.
    value = binary.to_nat(store, n, min(4 * max_size, decimal_bits)) else fail TooLong { max_size }
    "{sign}{value.decimal()}"
  } else {
    expression(store, is_negative, n, max_size) catch OverBudget(_) {
      panic("the scratch store's budget is more than memory can hold")
    }
  }

  if printed.size > max_size { fail TooLong { max_size } }
  printed
}

proof fn digits_hold_under_four_bits(n: Int) {
  require n >= 0
  decreases n
  claim n < pow2(4 * decimal(n).size)
  claim width_of(n) <= 4 * decimal(n).size by { spelling.width_is_at_most(n, 4 * decimal(n).size) }

  if n >= 10 { digits_hold_under_four_bits(n / 10) }
}

// The exponents have to be worked out, since only lengths are stored. That's done in a scratch
// store, so that a number can be printed even when its own store is full.
fn expression(store: Store, is_negative: Bool, n: Natural, max_size: Size) -> Text {
  proved require store.value(n) > 0

  var scratch = Store.new(max_nodes: 1 << 56), out = ""

  // Each sum here is an exponent in the one before it. A tower may be too tall for recursion.
  var open: List<Terms> = [Terms(scratch.copy_from(store, n), is_negative)]
  while not open.is_empty() {
    invariant every terms in open { terms.is_in(scratch) }

    if out.size > max_size { fail TooLong { max_size } }

    edit terms = open[open.size - 1]
    is_first = terms.passed == 0
    term = terms.next(edit scratch) else {
      if open.size > 1 and needs_parentheses(scratch, terms.number) { out.push(')') }
      _ = open.pop()
      continue
    }

    write_term(edit out, term, is_first)
    if not term.exponent.is_word() {
      if needs_parentheses(scratch, term.exponent) { out.push('(') }
      open.push(Terms(term.exponent, is_negative: false))
    }
  }

  out
}

// A power of two needs none as an exponent, because ^ groups from the right.
fn needs_parentheses(store: Store, exponent: Natural) -> Bool {
  proved require store.holds(exponent)

  not twos.is_power(store, exponent)
}

// coefficient * 2^exponent
data Term { coefficient: i128, exponent: Natural }

// Leaves a giant exponent for the caller to write.
fn write_term(edit out: Text, term: Term, is_first: Bool) {
  if term.coefficient < 0 {
    out.add(if is_first { "-" } else { " - " })
  } else if not is_first {
    out.add(" + ")
  }

  factor = term.coefficient.abs()
  if term.exponent == zero { return out.add("{factor}") }
  if factor != 1 { out.add("{factor}*") }
  out.add("2^")
  if term.exponent.is_word() { out.add("{term.exponent.bits}") }
}

// A run this long separates two terms, unless it's below `constant_bits`, where a plain decimal
// reads better.
const separating_run = 16
const constant_bits = 64

// A coefficient has to fit in an i128.
const coefficient_bits = 126

// The terms of a stored number, from the highest.
type Terms {
  number: Natural,
  is_negative: Bool,
  passed: Size = 0,          // How many ends of runs have gone into terms, counting from the top.
  exponent: Natural = zero,  // That of the latest term.
}

fn Terms.new(number: Natural, is_negative: Bool) -> Terms { Terms { number, is_negative } }

spec fn Terms.is_in(self, store: Store) -> Bool {
  n = store.value(@number)
  n > 0
    and store.holds(@exponent)
    and @passed <= count_of_ends(n)
    and if @passed > 0 { store.value(@exponent) == end_position(n, @passed - 1) }
}

// What the terms that are still to come add up to.
spec fn Terms.rest(self, store: Store) -> Int {
  left = ends_from(store.value(@number), @passed)
  if @is_negative { -left } else { left }
}

spec fn count_of_ends(n: Int) -> Int { lengths_of(n).size + lengths_of(n).size % 2 }

// Ends are numbered from the top.
spec fn end_position(n: Int, end: Int) -> Int { low_runs(n, lengths_of(n).size - end).width }

// The sum of the signed powers of two at this end and at those below it.
spec fn ends_from(n: Int, end: Int) -> Int {
  opaque

  claim if n >= 0 and end == 0 { result == n } by { spelling.no_runs_or_all(n) }
  claim if n >= 0 and end == count_of_ends(n) { result == 0 } by { spelling.no_runs_or_all(n) }

  low = low_runs(n, lengths_of(n).size - end)
  if end % 2 == 0 { low.value } else { low.value - pow2(low.width) }
}

proof fn one_more_end(n: Int, end: Int) {
  spec at = lengths_of(n).size - end
  spec power = pow2(end_position(n, end))

  require n > 0, 0 <= end < count_of_ends(n)

  claim end_position(n, end) >= 0
  claim ends_from(n, end) - ends_from(n, end + 1) == if end % 2 == 0 { power } else { -power }
  claim if end > 0 {
    0 < lengths_of(n)[at] and lengths_of(n)[at] == end_position(n, end - 1) - end_position(n, end)
  }

  spelling.low_runs_bounds(n, at)
  if end > 0 { spelling.one_more_run(n, at) }
}

fn Terms.next(edit self, edit store: Store) -> Term? {
  spec n = (old store).value(old @number)

  proved require @is_in(store)
  claim store.follows(old store, succeeds) and if succeeds { @is_in(store) }

  // Each term comes off what's left of the number, and they only end when nothing is left.
  claim if succeeds {
    if result is some(term) {
      store.holds(term.exponent)
        and (old self).rest(store) - @rest(store)
          == term.coefficient * pow2(store.value(term.exponent))
    } else {
      (old self).rest(store) == 0
    }
  }

  end_count = store.runs_of(@number).size.round_up(2)  // There are two for each run of ones.
  if @passed == end_count { return none }

  proof one_more_end(n, @passed)
  top = @next_end(edit store)
  var coefficient = i128(@pass_end()), bits: u64 = 0
  while @passed < end_count {
    invariant 0 < @passed <= end_count and store.value(top) - bits == end_position(n, @passed - 1)
    invariant (old self).rest(store) - @rest(store)
      == coefficient * pow2(end_position(n, @passed - 1))

    run = @run_above_next_end(store)
    if not is_gathered(run, top, bits) { break }
    proof one_more_end(n, @passed)
    proof lowering_an_exponent(coefficient, end_position(n, @passed), run.bits)
    coefficient = coefficient * (i128(1) << run.bits) + @pass_end()
    bits += run.bits
  }

  @exponent = sum.subtract(edit store, top, word(bits))
  if @passed == end_count and is_gathered(@exponent, top, bits) {
    proof lowering_an_exponent(coefficient, 0, @exponent.bits)
    return Term { coefficient: coefficient * (i128(1) << @exponent.bits), exponent: zero }
  }

  Term { coefficient, exponent: @exponent }
}

proof fn lowering_an_exponent(coefficient: Int, exponent: Int, bits: Int) {
  require exponent >= 0, bits >= 0
  claim coefficient * pow2(exponent + bits) == coefficient * (1 << bits) * pow2(exponent)

  pow2_of_sum(exponent, bits)
  pow2_is_shift(bits)
}

// Says whether a run joins a coefficient that already covers `bits` bits down from `top`.
fn is_gathered(run: Natural, top: Natural, bits: u64) -> Bool {
  is_in_constant = top.is_word() and top.bits - bits < constant_bits
  run.bits <= coefficient_bits - bits and (run.bits < separating_run or is_in_constant)
}

// Returns the position of the highest end that hasn't been passed.
fn Terms.next_end(self, edit store: Store) -> Natural {
  proved require @is_in(store) and @passed < count_of_ends(store.value(@number))
  claim store.follows(old store, succeeds)
  claim if succeeds {
    store.value(result) == end_position(store.value(@number), @passed)
  }

  proof spelling.no_runs_or_all(store.value(@number))
  if @passed == 0 { return store.width(@number) }

  // Subtracting a giant run works down through a whole tower, so count from below if that's easy.
  proof one_more_end(store.value(@number), @passed)
  run = @run_above_next_end(store)
  if not run.is_word() and @next_end_as_word(store) is some(end) { return end }
  sum.subtract(edit store, @exponent, run)
}

// This goes downward, so that it stops at the nearest giant run and no run is visited twice.
fn Terms.next_end_as_word(self, store: Store) -> Natural? {
  spec n = store.value(@number)

  proved require @is_in(store) and @passed < count_of_ends(n)
  claim if result is some(end) { store.value(end) == end_position(n, @passed) }

  runs = store.runs_of(@number)
  var total: u64 = 0
  for at in reverse 0..runs.size - @passed {
    invariant total == end_position(n, @passed) - low_runs(n, at).width

    if runs[at].bits > max_word - total { return none }
    total += runs[at].bits
  }

  word(total)
}

fn Terms.run_above_next_end(self, store: Store) -> Natural {
  runs = store.runs_of(@number)
  runs[runs.size - @passed]
}

// Returns the sign of the next end's power of two. They alternate.
fn Terms.pass_end(edit self) -> Int {
  @passed += 1
  if (@passed % 2 == 1) != @is_negative { 1 } else { -1 }
}
