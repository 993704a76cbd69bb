// Returns a number whose one run is as long as another such number, `height` times over.
fn nested_ones(edit store: Store, height: Size, top: u64) -> Natural {
  var n = word(top)
  for _ in 0..height {
    store.push(n)
    n = store.finish(0, width: n)
  }

  n
}

test "each entry in an adder's tables takes a node" {
  var store = Store.new(100_000), adder = Adder {}
  a = nested_ones(edit store, 2 * max_nesting, top: 101)
  b = nested_ones(edit store, 2 * max_nesting, top: 100)
  _ = adder.solve(edit store, Problem { operation: :subtract, a, b })

  expect adder.answers.size > max_nesting and adder.orders.size > 0
  expect store.room() == 100_000 - store.arena.runs.size - adder.answers.size - adder.orders.size
}
