// The arithmetic with signs that a pool and its reader share. No operation leaves scratch behind.

import ./natural { Natural, zero }
import ./order
import ./powers
import ./product
import ./store { Answer, Checkpoint, OverBudget, Store }
import ./sum
import ./twos

pub data Signed { is_negative: Bool, magnitude: Natural }

pub spec fn Signed.value(self, store: Store) -> Int {
  if @is_negative { -store.value(@magnitude) } else { store.value(@magnitude) }
}

// Zero is never negative.
pub fn Signed.new(is_negative: Bool, magnitude: Natural) -> Signed {
  Signed { is_negative: is_negative and magnitude != zero, magnitude }
}

pub fn Signed.neg(self) -> Signed { Signed(not @is_negative, @magnitude) }

pub fn magnitudes(numbers: [Signed]) -> List<Natural> { numbers.map(n => n.magnitude) }

pub Signed is Answer {
  fn keep(self, edit store: Store, since: Checkpoint) { store.roll_back(since, kept: [@magnitude]) }
}

// Works out a magnitude in a scope of its own, and gives it a sign.
pub inline fn make(
  edit store: Store,
  is_negative: Bool,
  compute: fn(edit Store) -> Natural fails OverBudget,
) -> Signed {
  Signed(is_negative, store.scoped(compute))
}

pub inline fn add(edit store: Store, a: Signed, b: Signed) -> Signed {
  proved require store.holds(a.magnitude) and store.holds(b.magnitude)
  claim store.follows(old store, succeeds)
  claim if succeeds {
    store.holds(result.magnitude) and result.value(store) == a.value(old store) + b.value(old store)
  }

  (x, y) = (a.magnitude, b.magnitude)
  if a.is_negative == b.is_negative {
    make(edit store, a.is_negative, (edit inner) => sum.add(edit inner, x, y))
  } else if order.compare(store, x, y) >= 0 {
    make(edit store, a.is_negative, (edit inner) => sum.subtract(edit inner, x, y))
  } else {
    make(edit store, b.is_negative, (edit inner) => sum.subtract(edit inner, y, x))
  }
}

pub inline fn multiply(edit store: Store, a: Signed, b: Signed) -> Signed {
  proved require store.holds(a.magnitude) and store.holds(b.magnitude)
  claim store.follows(old store, succeeds)
  claim if succeeds {
    store.holds(result.magnitude) and result.value(store) == a.value(old store) * b.value(old store)
  }

  (x, y) = (a.magnitude, b.magnitude)
  make(
    edit store,
    a.is_negative != b.is_negative,
    (edit inner) => product.multiply(edit inner, x, y),
  )
}

pub inline fn raise(edit store: Store, base: Signed, exponent: Natural) -> Signed {
  proved require store.holds(base.magnitude) and store.holds(exponent)
  claim store.follows(old store, succeeds)
  claim if succeeds {
    store.holds(result.magnitude)
      and result.value(store) == base.value(old store).power((old store).value(exponent))
  }

  proof powers.odd_powers_keep_the_sign(store.value(base.magnitude), store.value(exponent))
  is_negative = base.is_negative and twos.is_odd(store, exponent)
  make(edit store, is_negative, (edit inner) => powers.raise(edit inner, base.magnitude, exponent))
}
