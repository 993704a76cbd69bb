// Exact integers that are stored as runs of equal bits, whose lengths are such integers too.
//
// Numbers live in a Pool, which has a budget of nodes. A node is one run length. An operation that
// needs more nodes than are left fails with OverBudget, and leaves the pool as it was.

pub module

import big
import ./core/binary
import ./core/exact { magnitude_of, product_fits, shift_fits, shifted, sum_fits, tower_of }
import ./core/listing
import ./core/loading
import ./core/natural { Natural, max_word, word, zero }
import ./core/order
import ./core/printing
import ./core/reading
import ./core/runs
import ./core/saving
import ./core/seal { is_intact, is_sealed }
import ./core/shift
import ./core/signed { Signed }
import ./core/spelling { lengths_of, width_of }
import ./core/store { Stamp, Store, one_form }
import ./core/syntax

pub type BudgetTooSmall = store.BudgetTooSmall
pub type Damaged = saving.Damaged
pub type Malformed = syntax.Malformed
pub type NegativeExponent = reading.NegativeExponent
pub type OverBudget = store.OverBudget
pub type TooLong = printing.TooLong

// An integer in a Pool. It's a small value that can be copied freely, or be a Map's key. Two Giants
// of one pool are `==` exactly when their values are equal.
pub type Giant {
  is_negative: Bool,
  magnitude: Natural,
  stamp: Stamp,  // This shows whether the magnitude's slot still holds the same number.
} where not (is_negative and magnitude == zero)
  claim if @magnitude.is_word() { @stamp == Stamp { hash: @magnitude.bits } }

Giant is Equal

// Returns an Int as a Giant. It's a plain word, which takes no nodes and works with any pool.
pub fn of(value: Int) -> Giant {
  claim result.to_int() == value

  magnitude = word(u64(i128(value).abs()))
  Giant { is_negative: value < 0, magnitude, stamp: Stamp { hash: magnitude.bits } }
}

// Returns none if the number doesn't fit in an Int.
pub fn Giant.to_int(self) -> Int? {
  if @magnitude.is_word() { Int.of(i128(@magnitude.bits) * @sign()) } else { none }
}

// Returns -1, 0 or 1.
pub fn Giant.sign(self) -> Int {
  if @is_negative { -1 } else { Int(@magnitude != zero) }
}

pub fn Giant.neg(self) -> Giant { Giant { ..self, is_negative: @sign() > 0 } }

pub fn Giant.abs(self) -> Giant { Giant { ..self, is_negative: false } }

// Holds numbers, each of them once, however many others have it as a run length. Passing it a
// number that it doesn't have is a caller's mistake, and panics.
pub type Pool { store: Store }
  // Between calls, no scratch work takes any of the budget.
  claim @store.drafts.is_empty() and @store.room() == @store.max_nodes - @store.arena.runs.size

  // An operation leaves every number as it was, and if it fails, it leaves the same room too.
  claim every pub method except [keep_only] { @store.extends(old @store) }
  claim every pub method except [keep_only] { @keeps_all_of(old self) }
  claim every pub method except [keep_only] {
    if fails { @node_count() == (old self).node_count() }
  }
  claim every pub method except [set_max_nodes] { @max_nodes() == (old self).max_nodes() }

  // A number that has been freed never comes back, whatever takes its place.
  claim every pub method { @revives_nothing_of(old self) }

// The exact integer that one of this pool's numbers stands for.
pub spec fn Pool.value(self, n: Giant) -> Int {
  magnitude = @store.value(n.magnitude)
  if n.is_negative { -magnitude } else { magnitude }
}

// What `has` returns.
pub spec fn Pool.contains(self, n: Giant) -> Bool {
  @store.holds(n.magnitude) and n.stamp == @store.stamp_of(n.magnitude)
}

// The pool has `n`, and this is its value.
pub spec fn Pool.holds(self, n: Giant, value: Int) -> Bool { @contains(n) and @value(n) == value }

// The pool doesn't have `n`, and has already given out its serial.
pub spec fn Pool.has_freed(self, n: Giant) -> Bool {
  not @contains(n) and n.stamp.serial <= @store.arena.last_serial
}

pub spec fn Pool.keeps_all_of(self, earlier: Pool) -> Bool {
  opaque

  every n: Giant {
    if earlier.contains(n) { @holds(n, earlier.value(n)) }
  }
}

pub spec fn Pool.revives_nothing_of(self, earlier: Pool) -> Bool {
  opaque

  every n: Giant {
    if earlier.has_freed(n) { @has_freed(n) }
  }
}

proof fn growing_changes_no_number(later: Pool, earlier: Pool) {
  about later.keeps_all_of(earlier)
  claim if later.store.extends(earlier.store) {
    later.keeps_all_of(earlier) and later.revives_nothing_of(earlier)
  }

  prove every n: Natural { store.keeps_stamp(later.store, earlier.store, n) }
}

pub spec fn Pool.room(self) -> Int { @max_nodes() - @node_count() }

// Each value has one form, however it was computed.
pub proof fn equal_values_are_equal(pool: Pool, a: Giant, b: Giant) {
  require pool.contains(a), pool.contains(b)
  claim (a == b) == (pool.value(a) == pool.value(b))
}

// The calls that need no pool are right in every pool.
pub proof fn plain_calls_are_exact(pool: Pool, n: Giant, small: Int) {
  spec value = pool.value(n)

  require pool.contains(n)

  claim pool.holds(of(small), small) and (n.to_int() == small) == (value == small)
  claim pool.holds(n.neg(), -value) and pool.holds(n.abs(), magnitude_of(value))
  claim n.sign() == order.sign_of(value)
}

pub fn Pool.new(max_nodes: Size) -> Pool {
  claim result.max_nodes() == max_nodes and result.node_count() == 0

  Pool { store: Store.new(max_nodes) }
}

pub fn Pool.max_nodes(self) -> Size { @store.max_nodes }

// Changes the budget. A pool never holds more than its budget, so one that's below `node_count()`
// is refused, and the old one stays.
pub fn Pool.set_max_nodes(edit self, max_nodes: Size) fails BudgetTooSmall {
  claim fails == (max_nodes < (old self).node_count())
  claim @max_nodes() == if succeeds { max_nodes } else { (old self).max_nodes() }
  claim @node_count() == (old self).node_count()
  claim every n: Giant { @contains(n) == (old self).contains(n) }
  claim never panics
  claim never allocates

  @store.set_max_nodes(max_nodes)
}

// Returns how many nodes are in use.
pub fn Pool.node_count(self) -> Size {
  claim result <= @max_nodes()

  @store.arena.runs.size
}

// Says whether `n` can be used with this pool, rather than being another's or having been freed.
pub fn Pool.has(self, n: Giant) -> Bool {
  claim result == @contains(n)
  claim never panics

  @store.has(n.magnitude, n.stamp)
}

// Frees every number that `kept` doesn't need. Until then, a pool holds every result that it has
// returned. Numbers that fit in an Int needn't be listed.
pub fn Pool.keep_only(edit self, kept: [Giant]) {
  claim every n in kept { (old self).contains(n) and @holds(n, (old self).value(n)) }
  claim every n: Giant {
    if (old self).contains(n) { @holds(n, (old self).value(n)) or @has_freed(n) }
  }

  claim @node_count() <= if kept.is_empty() { 0 } else { (old self).node_count() }

  @store.keep_only(kept.map(n => @magnitude(n)))
}

pub fn Pool.from_big(edit self, value: big.Integer) -> Giant fails OverBudget {
  claim if succeeds { @holds(result, value.value()) }
  claim if (old self).room() >= 64 * value.magnitude.limbs.size { succeeds }

  @make(value.negative, (edit store) => binary.from_limbs(edit store, value.magnitude.limbs))
}

// Returns the number in ordinary binary, or none if it has more than `max_bits` bits.
pub fn Pool.to_big(self, n: Giant, max_bits: Size) -> big.Integer? {
  claim @contains(n) and (result is none) == (width_of(magnitude_of(@value(n))) > max_bits)
  claim if result is some(integer) { integer.value() == @value(n) }

  magnitude = try binary.to_nat(@store, @magnitude(n), max_bits)
  big.Integer.from_sign_and_magnitude(n.is_negative, magnitude)
}

// Returns how many binary digits the number has, without its sign. Zero has none.
pub fn Pool.bit_length(self, n: Giant) -> Giant {
  claim @contains(n) and @holds(result, width_of(magnitude_of(@value(n))))

  @stamped(Signed(false, @store.width(@magnitude(n))))
}

// Returns the lengths of the runs in the number's magnitude, lowest first. The last is of ones.
pub fn Pool.run_lengths(self, n: Giant) -> List<Giant> {
  spec lengths = lengths_of(magnitude_of(@value(n)))

  claim @contains(n) and result.size == lengths.size
  claim every at, length in result { @holds(length, lengths[at]) }

  proof spelling.lengths_fit_width(magnitude_of(@value(n)))
  runs.lengths(@store, @magnitude(n)).map(length => @stamped(Signed(false, length)))
}

// Returns -1, 0 or 1 as `a` is less than, equal to or greater than `b`. It needs no nodes.
pub fn Pool.compare(self, a: Giant, b: Giant) -> Int {
  claim @contains(a) and @contains(b) and result == order.sign_of(@value(a) - @value(b))

  by_magnitude = order.compare(@store, @magnitude(a), @magnitude(b))
  if a.sign() == b.sign() { by_magnitude * a.sign() } else { (a.sign() - b.sign()).sign() }
}

pub fn Pool.add(edit self, a: Giant, b: Giant) -> Giant fails OverBudget {
  spec first = (old self).value(a)
  spec second = (old self).value(b)

  claim (old self).contains(a) and (old self).contains(b)
  claim if succeeds { @holds(result, first + second) }
  claim if sum_fits(first, second, (old self).room()) { succeeds }

  @stamped(signed.add(edit @store, @unstamped(a), @unstamped(b)))
}

pub fn Pool.sub(edit self, a: Giant, b: Giant) -> Giant fails OverBudget {
  spec first = (old self).value(a)
  spec second = (old self).value(b)

  claim (old self).contains(a) and (old self).contains(b)
  claim if succeeds { @holds(result, first - second) }
  claim if sum_fits(first, -second, (old self).room()) { succeeds }

  @add(a, b.neg())
}

// The work can grow with each number's count of long runs, times the other's count of all runs.
pub fn Pool.mul(edit self, a: Giant, b: Giant) -> Giant fails OverBudget {
  spec first = (old self).value(a)
  spec second = (old self).value(b)

  claim (old self).contains(a) and (old self).contains(b)
  claim if succeeds { @holds(result, first * second) }
  claim if product_fits(first, second, (old self).room()) { succeeds }

  @stamped(signed.multiply(edit @store, @unstamped(a), @unstamped(b)))
}

// Returns n * 2^count. A negative count shifts right.
pub fn Pool.shl(edit self, n: Giant, count: Giant) -> Giant fails OverBudget {
  spec first = (old self).value(n)
  spec second = (old self).value(count)

  claim (old self).contains(n) and (old self).contains(count)
  claim if succeeds { @holds(result, shifted(first, second)) }
  claim if shift_fits(first, second, (old self).room()) { succeeds }

  x = @magnitude(n)
  bits = @magnitude(count)
  proof exact.rounding_down(first, pow2(-second))
  @make(n.is_negative, (edit store) => {
    if not count.is_negative {
      shift.left(edit store, x, bits)
    } else if n.is_negative {
      shift.right_rounding_up(edit store, x, bits)
    } else {
      shift.right(edit store, x, bits)
    }
  })
}

// Returns n / 2^count, rounded down as `>>` does for an Int. A negative count shifts left.
pub fn Pool.shr(edit self, n: Giant, count: Giant) -> Giant fails OverBudget {
  spec first = (old self).value(n)
  spec second = (old self).value(count)

  claim (old self).contains(n) and (old self).contains(count)
  claim if succeeds { @holds(result, shifted(first, -second)) }
  claim if shift_fits(first, -second, (old self).room()) { succeeds }

  @shl(n, count.neg())
}

pub fn Pool.power_of_two(edit self, exponent: Giant) -> Giant fails OverBudget {
  require exponent.sign() >= 0
  claim (old self).contains(exponent)
  claim if succeeds { @holds(result, pow2((old self).value(exponent))) }

  @shl(of(1), exponent)
}

// Returns base^exponent, where 0^0 is 1. Unless the base is 0 or plus or minus a power of two, an
// exponent of 2^63 or more is over budget at once.
pub fn Pool.pow(edit self, base: Giant, exponent: Giant) -> Giant fails OverBudget {
  spec first = (old self).value(base)
  spec second = (old self).value(exponent)

  require exponent.sign() >= 0
  claim (old self).contains(base) and (old self).contains(exponent)
  claim if succeeds { @holds(result, first.power(second)) }

  @stamped(signed.raise(edit @store, @unstamped(base), @magnitude(exponent)))
}

// Returns 2^2^...^2^top, with `height` twos. So tower(4) is 65536.
pub fn Pool.tower(edit self, height: Size, top: Giant = of(1)) -> Giant fails OverBudget {
  require top.sign() >= 0
  claim (old self).contains(top)
  claim if succeeds { @holds(result, tower_of(height, (old self).value(top))) }

  exponent = @magnitude(top)
  @make(false, (edit store) => shift.tower(edit store, height, exponent))
}

// Returns the number in decimal if it's a plain word or has at most `decimal_bits` bits, and
// otherwise as an expression such as "3*2^(2^70 + 1) - 2", in which ^ groups from the right.
//
// It takes none of the pool's nodes. But a part that's stored once is written out wherever it's
// used, so a few hundred nodes can spell more text than memory holds. `max_size` guards against
// that.
pub fn Pool.text(self, n: Giant, decimal_bits: Size = 128, max_size: Size = 1 << 24) -> Text
    fails TooLong {
  spec magnitude = magnitude_of(@value(n))
  spec digits = signed_decimal(@value(n))

  claim @contains(n)
  claim if succeeds { result.size <= max_size }
  claim if magnitude <= max_word or width_of(magnitude) <= decimal_bits {
    if digits.size <= max_size { succeeds and result == digits } else { fails }
  }

  printing.text(@store, n.is_negative, @magnitude(n), decimal_bits, max_size)
}

// Returns the value of an expression such as "-3*2^(2^70 + 1) + 10^100", or of any that `text`
// returns. Malformed text is refused before any of it is worked out.
pub fn Pool.read(edit self, text: Str) -> Giant fails Malformed | NegativeExponent | OverBudget {
  claim if succeeds { @contains(result) }

  syntax.check(text)
  @stamped(@store.scoped((edit store) => reading.evaluate(edit store, text)))
}

// Returns the numbers as one line of printable ASCII, which depends only on their values. A part
// that's stored once is written once, so this suits numbers that are too long for `text`. It takes
// none of the pool's nodes.
pub fn Pool.save(self, numbers: [Giant]) -> Text {
  claim every n in numbers { @contains(n) }
  claim is_sealed(result.bytes)

  saving.text(listing.of(@store, numbers.map(n => @unstamped(n))))
}

// Returns the numbers that `save` was given, by any pool. Damaged text is refused before any of
// them is made.
pub fn Pool.load(edit self, saved: Str) -> List<Giant> fails Damaged | OverBudget {
  claim if not is_intact(saved.bytes) { fails Damaged }
  claim if succeeds {
    every n in result { @contains(n) }
  }

  listed = saving.parse(saved)
  loaded = @store.scoped((edit store) => loading.load(edit store, listed))
  loaded.numbers.map(n => @stamped(n))
}

// So by the claims of `save` and `load`, a text that's cut short or has a byte changed is refused.
pub proof fn damage_shows(saved: [u8], at: Int, byte: u8) {
  require is_sealed(saved), 0 <= at < saved.size
  claim not is_intact(saved[..at])
  claim byte == saved[at] or not is_intact(saved.with_item_at(at, byte))

  if byte != saved[at] { seal.changing_breaks_it(saved, at, byte) }
}

fn Pool.magnitude(self, n: Giant) -> Natural {
  if not @has(n) {
    panic("this Giant was freed by keep_only, or is from another pool")
  }

  n.magnitude
}

fn Pool.unstamped(self, n: Giant) -> Signed {
  Signed { is_negative: n.is_negative, magnitude: @magnitude(n) }
}

// A forged text can spell a negative zero, which loses its sign here.
fn Pool.stamped(self, n: Signed) -> Giant {
  Giant {
    is_negative: n.is_negative and n.magnitude != zero,
    magnitude: n.magnitude,
    stamp: @store.stamp(n.magnitude),
  }
}

fn Pool.make(
  edit self,
  is_negative: Bool,
  compute: fn(edit Store) -> Natural fails OverBudget,
) -> Giant {
  @stamped(signed.make(edit @store, is_negative, compute))
}
