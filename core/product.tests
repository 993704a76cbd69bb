import big
import random

// Callers' numbers of this size mostly go by limbs, which would leave `by_runs` little tested.
test "multiplying by runs agrees with binary" (x: List<u64>, y: List<u64>) {
  var store = Store.new(1_000_000)
  a = binary.from_limbs(edit store, x.first_items(8))
  b = binary.from_limbs(edit store, y.first_items(8))
  if b == zero { return }

  expected = (try binary.to_nat(store, a, 512)).mul(try binary.to_nat(store, b, 512))
  product = by_runs(edit store, a, b, max_limbs: each(0, 6, 16))
  expect binary.to_nat(store, product, 1024) == expected
}

// A factor has stretches of short runs, or of one block over and over, with long runs between.
fn draw_limbs(edit rng: random.Rng) -> List<u64> {
  var limbs: List<u64> = [1]
  for _ in 0..rng.below(6) {
    repeats = rng.chance(0.3)
    for _ in 0..rng.below(if repeats { 80 } else { 12 }) {
      limbs.push(if repeats { 1 } else { u64(rng.below(1 << 62)) })
    }

    limbs.grow_by(rng.below(3) * 40, if rng.chance(0.5) { 0 } else { u64.max_value() })
  }

  limbs
}

test "multiplying in pieces agrees with binary, however few limbs they may have" (seed: u32) {
  var store = Store.new(1_000_000), rng = random.new(seed)
  x = big.Nat.from_limbs(draw_limbs(edit rng))
  y = big.Nat.from_limbs(draw_limbs(edit rng))
  a = binary.from_limbs(edit store, x.limbs)
  b = binary.from_limbs(edit store, y.limbs)
  product = by_runs(edit store, a, b, max_limbs: rng.below(1 << rng.below(11)))
  expect binary.to_nat(store, product, 1 << 20) == x.mul(y)
}
