fn Store.spell(edit self, lengths: [u64]) -> Natural {
  from = @drafts.size
  for length in lengths { @push(word(length)) }
  @finish(from, word(lengths.sum()))
}

test "values up to 2^63 are words, and take no nodes" {
  var store = Store.new(10)
  expect store.spell([]) == word(0)
  expect store.spell([2, 1, 3]) == word(0b111011)
  expect store.spell([63]) == word(max_word - 1)
  expect store.spell([63, 1]) == word(max_word)
  expect store.room() == 10

  expect not store.spell([1, 62, 1]).is_word()
  expect not store.spell([64]).is_word()
  expect store.room() == 6
}

test "a value is stored once, as the table grows" {
  var store = Store.new(10_000), first = List<Natural>()
  for zeros in 64..1064 { first.push(store.spell([u64(zeros), 1])) }
  for at, n in first {
    expect store.spell([u64(at + 64), 1]) == n
    expect store.runs_of(n) == [word(u64(at + 64)), word(1)]
  }

  expect store.runs.size == 2000
}

test "a number isn't mistaken for another with the same hash" {
  var store = Store.new(10)
  n = store.spell([100, 1])
  expect store.find([word(100), word(1)], store.hash(n)) == n
  expect store.find([word(101), word(1)], store.hash(n)) is none
}

test "a length can be made in the middle of a draft" {
  var store = Store.new(10)
  store.push(word(1))
  length = store.spell([70])
  width = store.spell([70, 1])
  store.push(length)
  n = store.finish(0, width)
  expect store.runs_of(n) == [word(1), length] and store.width(n) == width
}

test "the budget can be filled, but not exceeded" {
  var store = Store.new(3)
  _ = store.spell([1, 100, 1])
  expect store.push(word(1)) fails OverBudget { max_nodes: 3 }
}
