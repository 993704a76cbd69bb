import giant { Giant, Pool }
import ./samples { Sample }

// Texts that were saved have to go on loading, so these mustn't change. Their checksums are zlib's.
test "these are the saved texts" {
  var pool = Pool(max_nodes: 1000)
  expect pool.save([]) == "giant1[=845b1acc]"
  expect pool.save([pool.read("2^2^65537 - 1"), giant.of(-5)])
    == "giant1[65537,1;#0;#1,-5=b3890d73]"

  n = pool.read("2^(2^80 + 2^70) - 2^2^80")
  expect pool.save([n.neg(), giant.of(0), pool.read("2^70"), n])
    == "giant1[80,1;70,1;#0,#1;-#2,0,#1,#2=039ffeaf]"
}

test "equal values give the same text, however they were computed" {
  one = giant.of(1)
  var first = Pool(max_nodes: 1_000_000), second = Pool(max_nodes: 1_000_000)
  t = first.tower(6)
  product = first.mul(first.add(t, one), first.sub(t, one))

  _ = second.read("3^200 + 2^2^65537")
  second.keep_only([second.read("2^65537")])
  u = second.tower(6)
  expect first.save([product]) == second.save([second.sub(second.mul(u, u), one)])
}

// Returns a number with giant runs and short ones.
fn mixed(edit pool: Pool, sample: Sample) -> Giant {
  low = pool.from_big(sample.value())
  pool.add(pool.shl(low, low.abs()), low)
}

type Samples = List<Sample> where it.size <= 4

test "a text doesn't depend on the order in which numbers were made" (samples: Samples) {
  var first = Pool(max_nodes: 1_000_000), second = Pool(max_nodes: 1_000_000)
  forward = samples.map(sample => mixed(edit first, sample))
  backward = samples.reversed().map(sample => mixed(edit second, sample))
  expect first.save(forward) == second.save(backward.reversed())
}

test "a text is printable, and within its bound" (samples: Samples) {
  var pool = Pool(max_nodes: 1_000_000)
  numbers = samples.map(sample => mixed(edit pool, sample))
  pool.keep_only(numbers)
  text = pool.save(numbers)
  expect text.bytes.all(byte => byte is '!'..='~')
  expect text.size <= 100 + 40 * numbers.size + 40 * pool.node_count()
}

test "a full pool can save its numbers" {
  var roomy = Pool(max_nodes: 1000), full = Pool(max_nodes: 2)
  n = full.power_of_two(giant.of(100))
  expect full.node_count() == 2 and full.save([n]) == roomy.save([roomy.read("2^100")])
}
