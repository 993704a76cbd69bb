// Raises a number to a power. Its factors of two only move the answer, so they're taken out first.

import ./natural { Natural, max_word, one, zero }
import ./product
import ./shift
import ./store { OverBudget, Store }
import ./strategy { Shape }
import ./twos

pub fn raise(edit store: Store, base: Natural, exponent: Natural) -> Natural {
  spec value = (old store).value(base)
  spec count = (old store).value(exponent)

  proved require value >= 0 and count >= 0
  claim store.follows(old store, succeeds)
  claim if succeeds {
    store.holds(result) and store.value(result) == value.power(count)
  }

  proof powers_of_one(count)
  if exponent == zero { return one }
  if exponent == one or base == zero or base == one { return base }

  zeros = twos.count(store, base)
  spec odd = value / pow2(store.value(zeros))
  proof twos_move_the_power(odd, store.value(zeros), count)
  odd_power = if twos.is_power(store, base) {
    one
  } else if exponent.bits < max_word {
    by_products(edit store, shift.right(edit store, base, zeros), Int(exponent.bits))
  } else {
    fail OverBudget { max_nodes: store.max_nodes }
  }

  all_zeros = if zeros == one { exponent } else { product.multiply(edit store, zeros, exponent) }
  shift.left(edit store, odd_power, all_zeros)
}

// Goes through the exponent's leading bits, one more each time, and keeps only the latest power.
fn by_products(edit store: Store, base: Natural, exponent: Int) -> Natural {
  spec value = (old store).value(base)

  require exponent >= 1
  proved require value >= 0
  claim store.follows(old store, succeeds)
  claim if succeeds {
    store.holds(result) and store.value(result) == value.power(exponent)
  }

  start = store.checkpoint()
  var power = base, reached = 1
  for bits_left in reverse 0..exponent.bit_width() - 1 {
    invariant store.follows(old store, true) and reached == exponent >> bits_left
    invariant store.holds(power) and store.value(power) == value.power(reached)

    target = exponent >> bits_left
    power = square(edit store, base, power, reached)
    if target > 2 * reached {
      store.roll_back(start, kept: [power])
      power = product.multiply(edit store, power, base)
    }

    reached = target
    store.roll_back(start, kept: [power])
  }

  power
}

// Returns the square of `root`, which is base^count. It multiplies by the base instead, for as long
// as finishing that way looks quicker.
fn square(edit store: Store, base: Natural, root: Natural, count: Int) -> Natural {
  spec value = (old store).value(base)

  proved require value >= 0 and count >= 0
  proved require store.holds(root) and store.value(root) == value.power(count)
  claim store.follows(old store, succeeds)
  claim if succeeds {
    store.holds(result) and store.value(result) == value.power(2 * count)
  }

  proof power_of_sum(value, count, count)
  start = store.checkpoint()
  root_shape = Shape(store, root)
  var power = root
  for done in 0..count {
    invariant store.follows(old store, true)
    invariant store.holds(power) and store.value(power) == value.power(count + done)

    if strategy.should_square(store, root_shape, power, base, times: count - done) {
      store.roll_back(start, kept: [])
      return product.multiply(edit store, root, root)
    }

    power = product.multiply(edit store, power, base)
    store.roll_back(start, kept: [power])
  }

  power
}

proof fn powers_of_one(count: Int) {
  decreases max(count, 0)
  claim Int(1).power(count) == 1

  if count > 0 { powers_of_one(count - 1) }
}

proof fn twos_move_the_power(odd: Int, zeros: Int, count: Int) {
  require zeros >= 0, count >= 0
  decreases count
  claim (odd * pow2(zeros)).power(count) == odd.power(count) * pow2(zeros * count)

  if count > 0 {
    twos_move_the_power(odd, zeros, count - 1)
    pow2_of_sum(zeros, zeros * (count - 1))
  }
}

pub proof fn odd_powers_keep_the_sign(magnitude: Int, count: Int) {
  require count >= 0
  decreases count
  claim (-magnitude).power(count)
    == if count % 2 == 1 { -magnitude.power(count) } else { magnitude.power(count) }

  if count > 0 { odd_powers_keep_the_sign(magnitude, count - 1) }
}
