// Callers' numbers of this size mostly go by limbs, which would leave `by_runs` little tested.
test "multiplying by runs agrees with binary" (x: List<u64>, y: List<u64>) {
  var store = Store.new(1_000_000)
  a = binary.from_limbs(edit store, x.first_items(8))
  b = binary.from_limbs(edit store, y.first_items(8))
  if b == zero { return }

  expected = (try binary.to_nat(store, a, 512)).mul(try binary.to_nat(store, b, 512))
  product = by_runs(edit store, a, b, max_limbs: each(0, 6, 16))
  expect binary.to_nat(store, product, 1024) == expected
}
