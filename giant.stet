// Exact integers that are stored as runs of equal bits, whose lengths are such integers too.
//
// Numbers live in a Pool, which has a budget of nodes. A node is one run length. An operation that
// needs more nodes than are left fails with OverBudget, and leaves the pool as it was.

pub module

import big
import ./core/binary
import ./core/natural { Natural, one, word, zero }
import ./core/order
import ./core/printing
import ./core/product
import ./core/runs
import ./core/shift
import ./core/store { Stamp, Store }
import ./core/sum

pub type OverBudget = store.OverBudget
pub type TooLong = printing.TooLong

// An integer in a Pool. It's a small value that can be copied freely, or be a Map's key. Two Giants
// of one pool are `==` exactly when their values are equal.
pub type Giant {
  is_negative: Bool,
  magnitude: Natural,
  stamp: Stamp,  // This shows whether the magnitude's slot still holds the same number.
} where not (is_negative and magnitude == zero)

Giant is Equal

// Returns an Int as a Giant. It's a plain word, which takes no nodes and works with any pool.
pub fn of(value: Int) -> Giant {
  claim result.to_int() == value

  magnitude = word(u64(i128(value).abs()))
  Giant { is_negative: value < 0, magnitude, stamp: Stamp { hash: magnitude.bits } }
}

// Returns none if the number doesn't fit in an Int.
pub fn Giant.to_int(self) -> Int? {
  if @magnitude.is_word() { Int.of(i128(@magnitude.bits) * @sign()) } else { none }
}

// Returns -1, 0 or 1.
pub fn Giant.sign(self) -> Int {
  if @is_negative { -1 } else { Int(@magnitude != zero) }
}

pub fn Giant.neg(self) -> Giant { Giant { ..self, is_negative: @sign() > 0 } }

pub fn Giant.abs(self) -> Giant { Giant { ..self, is_negative: false } }

// Holds numbers, each of them once, however many others have it as a run length. Passing it a
// number that it doesn't have is a caller's mistake, and panics.
pub type Pool { store: Store }

pub fn Pool.new(max_nodes: Size) -> Pool { Pool { store: Store.new(max_nodes) } }

pub fn Pool.max_nodes(self) -> Size { @store.max_nodes }

// Returns how many nodes are in use.
pub fn Pool.node_count(self) -> Size {
  claim result <= @max_nodes()

  @store.arena.runs.size
}

// Says whether `n` can be used with this pool, rather than being another's or having been freed.
pub fn Pool.has(self, n: Giant) -> Bool { @store.has(n.magnitude, n.stamp) }

// Frees every number that `kept` doesn't need. Until then, a pool holds every result that it has
// returned. Numbers that fit in an Int needn't be listed.
pub fn Pool.keep_only(edit self, kept: [Giant]) { @store.keep_only(kept.map(n => @magnitude(n))) }

pub fn Pool.from_big(edit self, value: big.Integer) -> Giant fails OverBudget {
  @make(value.negative, (edit store) => binary.from_limbs(edit store, value.magnitude.limbs))
}

// Returns the number in ordinary binary, or none if it has more than `max_bits` bits.
pub fn Pool.to_big(self, n: Giant, max_bits: Size) -> big.Integer? {
  magnitude = try binary.to_nat(@store, @magnitude(n), max_bits)
  big.Integer.from_sign_and_magnitude(n.is_negative, magnitude)
}

// Returns how many binary digits the number has, without its sign. Zero has none.
pub fn Pool.bit_length(self, n: Giant) -> Giant { @signed(false, @store.width(@magnitude(n))) }

// Returns the lengths of the runs in the number's magnitude, lowest first. The last is of ones.
pub fn Pool.run_lengths(self, n: Giant) -> List<Giant> {
  runs.lengths(@store, @magnitude(n)).map(length => @signed(false, length))
}

// Returns -1, 0 or 1 as `a` is less than, equal to or greater than `b`. It needs no nodes.
pub fn Pool.compare(self, a: Giant, b: Giant) -> Int {
  by_magnitude = order.compare(@store, @magnitude(a), @magnitude(b))
  if a.sign() == b.sign() { by_magnitude * a.sign() } else { (a.sign() - b.sign()).sign() }
}

pub fn Pool.add(edit self, a: Giant, b: Giant) -> Giant fails OverBudget {
  x = @magnitude(a)
  y = @magnitude(b)
  if a.is_negative == b.is_negative {
    @make(a.is_negative, (edit store) => sum.add(edit store, x, y))
  } else if order.compare(@store, x, y) >= 0 {
    @make(a.is_negative, (edit store) => sum.subtract(edit store, x, y))
  } else {
    @make(b.is_negative, (edit store) => sum.subtract(edit store, y, x))
  }
}

pub fn Pool.sub(edit self, a: Giant, b: Giant) -> Giant fails OverBudget { @add(a, b.neg()) }

// The work grows with the product of the two numbers' counts of runs.
pub fn Pool.mul(edit self, a: Giant, b: Giant) -> Giant fails OverBudget {
  x = @magnitude(a)
  y = @magnitude(b)
  @make(a.is_negative != b.is_negative, (edit store) => product.multiply(edit store, x, y))
}

// Returns n * 2^count. A negative count shifts right.
pub fn Pool.shl(edit self, n: Giant, count: Giant) -> Giant fails OverBudget {
  x = @magnitude(n)
  bits = @magnitude(count)
  @make(n.is_negative, (edit store) => {
    if not count.is_negative { return shift.left(edit store, x, bits) }

    truncated = shift.right(edit store, x, bits)
    rounds_away = n.is_negative and shift.drops_ones(store, x, bits)
    if rounds_away { sum.add(edit store, truncated, one) } else { truncated }
  })
}

// Returns n / 2^count, rounded down as `>>` does for an Int. A negative count shifts left.
pub fn Pool.shr(edit self, n: Giant, count: Giant) -> Giant fails OverBudget {
  @shl(n, count.neg())
}

pub fn Pool.power_of_two(edit self, exponent: Giant) -> Giant fails OverBudget {
  require exponent.sign() >= 0

  @shl(of(1), exponent)
}

// Returns 2^2^...^2^top, with `height` twos. So tower(4) is 65536.
pub fn Pool.tower(edit self, height: Size, top: Giant = of(1)) -> Giant fails OverBudget {
  require top.sign() >= 0

  exponent = @magnitude(top)
  @make(false, (edit store) => {
    var power = exponent
    for _ in 0..height { power = shift.left(edit store, one, power) }
    power
  })
}

// Returns the number in decimal if it's a plain word or has at most `decimal_bits` bits, and
// otherwise as an expression such as "3*2^(2^70 + 1) - 2", in which ^ groups from the right.
//
// It takes none of the pool's nodes. But a part that's stored once is written out wherever it's
// used, so a few hundred nodes can spell more text than memory holds. `max_size` guards against
// that.
pub fn Pool.text(self, n: Giant, decimal_bits: Size = 128, max_size: Size = 1 << 24) -> Text
    fails TooLong {
  printing.text(@store, n.is_negative, @magnitude(n), decimal_bits, max_size)
}

fn Pool.magnitude(self, n: Giant) -> Natural {
  if not @has(n) {
    panic("this Giant was freed by keep_only, or is from another pool")
  }

  n.magnitude
}

fn Pool.signed(self, is_negative: Bool, magnitude: Natural) -> Giant {
  Giant {
    is_negative: is_negative and magnitude != zero,
    magnitude,
    stamp: @store.stamp(magnitude),
  }
}

// Every operation that makes a number goes through here, so that none leaves scratch work behind.
fn Pool.make(
  edit self,
  is_negative: Bool,
  compute: fn(edit Store) -> Natural fails OverBudget,
) -> Giant {
  magnitude = @store.scoped(compute)
  @signed(is_negative, magnitude)
}
