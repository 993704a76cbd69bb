fn Store.spell(edit self, lengths: [u64]) -> Natural {
  from = @drafts.size
  for length in lengths { @push(word(length)) }
  @finish(from, word(lengths.sum()))
}

test "values up to 2^63 are words, and take no nodes" {
  var store = Store.new(10)
  expect store.spell([]) == word(0)
  expect store.spell([2, 1, 3]) == word(0b111011)
  expect store.spell([63]) == word(max_word - 1)
  expect store.spell([63, 1]) == word(max_word)
  expect store.room() == 10

  expect not store.spell([1, 62, 1]).is_word()
  expect not store.spell([64]).is_word()
  expect store.room() == 6
}

test "a value is stored once, as the table grows" {
  var store = Store.new(10_000), first = List<Natural>()
  for zeros in 64..1064 { first.push(store.spell([u64(zeros), 1])) }
  for at, n in first {
    expect store.spell([u64(at + 64), 1]) == n
    expect store.runs_of(n) == [word(u64(at + 64)), word(1)]
  }

  expect store.arena.runs.size == 2000
}

test "a number isn't mistaken for another with the same hash" {
  var store = Store.new(10)
  n = store.spell([100, 1])
  expect store.find([word(100), word(1)], store.stamp(n).hash) == n
  expect store.find([word(101), word(1)], store.stamp(n).hash) is none
}

test "a length can be made in the middle of a draft" {
  var store = Store.new(10)
  store.push(word(1))
  length = store.spell([70])
  width = store.spell([70, 1])
  store.push(length)
  n = store.finish(0, width)
  expect store.runs_of(n) == [word(1), length] and store.width(n) == width
}

test "the budget can be filled, but not exceeded" {
  var store = Store.new(3)
  _ = store.spell([1, 100, 1])
  expect store.push(word(1)) fails OverBudget { max_nodes: 3 }
}

test "a scope keeps its result, with its lengths and width, and nothing else" {
  var store = Store.new(20)
  older = store.spell([99])
  n = store.scoped((edit inner) => {
    _ = inner.spell([80, 1])
    length = inner.spell([70])
    _ = inner.spell([90, 1])
    width = inner.spell([70, 1])
    inner.push(word(1))
    inner.push(length)
    inner.finish(0, width)
  })

  expect store.arena.runs.size == 6 and store.runs_of(older) == [word(99)]
  expect store.runs_of(store.runs_of(n)[1]) == [word(70)]
  expect store.runs_of(store.width(n)) == [word(70), word(1)]
}

test "a scope that fails gives back its numbers and its drafts" {
  var store = Store.new(5)
  older = store.spell([99])
  expect store.scoped((edit inner) => {
    _ = inner.spell([80, 1])
    inner.spell([1, 90, 1])
  }) fails OverBudget { .. }

  expect store.room() == 4 and store.spell([99]) == older
}

test "a freed number is told apart from the one that takes its slot" {
  var store = Store.new(5)
  freed = store.spell([99])
  stamp = store.stamp(freed)
  store.keep_only([])
  expect not store.has(freed, stamp)
  expect store.spell([98]).slot() == freed.slot()
  expect not store.has(freed, stamp)
}

type Step = make(u8) | let_go(u8) | collect

test "kept numbers are found again, whatever is freed around them" (steps: List<Step>) {
  var store = Store.new(1000), held = Map<u8, Natural>()
  for step in steps {
    match step {
      :make(key) => held[key] = store.spell([u64(key) + 64, 1])
      :let_go(key) => _ = held.swap_remove(key)
      :collect => {
        store.keep_only(held.values())
        expect store.arena.runs.size == 2 * held.size
      }
    }

    for key, n in held {
      expect store.runs_of(n) == [word(u64(key) + 64), word(1)]
      expect store.spell([u64(key) + 64, 1]) == n
    }
  }
}

test "a noted sum is forgotten when one of its numbers is freed, whatever takes the slot" {
  var store = Store.new(10)
  a = store.spell([99])
  b = store.spell([99, 1])
  total = store.spell([100])
  store.note(:add, a, b, total)
  expect store.recall(:add, a, b) == total and store.recall(:subtract, a, b) is none

  freed = each(a, b, total)
  store.keep_only([a, b, total].filter(n => n != freed))
  expect store.recall(:add, a, b) is none
  expect store.spell([98]) == freed and store.recall(:add, a, b) is none
}
