import crc
import giant { Damaged, Giant, OverBudget, Pool }
import random
import ./samples { Sample, edge_values, expect_value }

// Texts that were saved have to go on loading, so these mustn't change. Their checksums are zlib's.
test "these are the saved texts" {
  var pool = Pool(max_nodes: 1000)
  expect pool.save([]) == "giant1[=845b1acc]"
  expect pool.save([pool.read("2^2^65537 - 1"), giant.of(-5)])
    == "giant1[65537,1;#0;#1,-5=b3890d73]"

  n = pool.read("2^(2^80 + 2^70) - 2^2^80")
  expect pool.save([n.neg(), giant.of(0), pool.read("2^70"), n])
    == "giant1[80,1;70,1;#0,#1;-#2,0,#1,#2=039ffeaf]"
}

test "equal values give the same text, however they were computed" {
  one = giant.of(1)
  var first = Pool(max_nodes: 1_000_000), second = Pool(max_nodes: 1_000_000)
  t = first.tower(6)
  product = first.mul(first.add(t, one), first.sub(t, one))

  _ = second.read("3^200 + 2^2^65537")
  second.keep_only([second.read("2^65537")])
  u = second.tower(6)
  expect first.save([product]) == second.save([second.sub(second.mul(u, u), one)])
}

// Returns a number with giant runs and short ones.
fn mixed(edit pool: Pool, sample: Sample) -> Giant {
  low = pool.from_big(sample.value())
  pool.add(pool.shl(low, low.abs()), low)
}

type Samples = List<Sample> where it.size <= 4

test "a text doesn't depend on the order in which numbers were made" (samples: Samples) {
  var first = Pool(max_nodes: 1_000_000), second = Pool(max_nodes: 1_000_000)
  forward = samples.map(sample => mixed(edit first, sample))
  backward = samples.reversed().map(sample => mixed(edit second, sample))
  expect first.save(forward) == second.save(backward.reversed())
}

test "a text is printable, and within its bound" (samples: Samples) {
  var pool = Pool(max_nodes: 1_000_000)
  numbers = samples.map(sample => mixed(edit pool, sample))
  pool.keep_only(numbers)
  text = pool.save(numbers)
  expect text.bytes.all(byte => byte is '!'..='~')
  expect text.size <= 100 + 40 * numbers.size + 40 * pool.node_count()
}

test "a full pool can save its numbers" {
  var roomy = Pool(max_nodes: 1000), full = Pool(max_nodes: 2)
  n = full.power_of_two(giant.of(100))
  expect full.node_count() == 2 and full.save([n]) == roomy.save([roomy.read("2^100")])
}

test "a list loads in order, in its own pool or a new one, and leaves nothing else" (
  samples: Samples,
) {
  var pool = Pool(max_nodes: 1_000_000), fresh = Pool(max_nodes: 1_000_000)
  numbers = samples.map(sample => mixed(edit pool, sample))
  pool.keep_only(numbers)
  text = pool.save(numbers)
  expect pool.load(text) == numbers

  loaded = fresh.load(text)
  expect fresh.node_count() == pool.node_count()
  expect loaded == samples.map(sample => mixed(edit fresh, sample))
}

test "numbers without giant runs load with no room to spare" {
  var pool = Pool(max_nodes: 1000)
  numbers = edge_values().map(value => pool.from_big(value))
  var exact = Pool(max_nodes: pool.node_count())
  for at, n in exact.load(pool.save(numbers)) {
    expect exact.to_big(n, max_bits: 200) == edge_values()[at]
  }
}

test "the empty list and plain words load in any pool" {
  var pool = Pool(max_nodes: 0)
  expect pool.load(pool.save([])).is_empty()

  words = [giant.of(Int.min_value()), giant.of(0), giant.of(Int.min_value()).abs()]
  expect pool.load(" \t\r\n{pool.save(words)}\r\n") == words
}

test "a text that's cut short or has one character changed is damaged, whatever the budget" {
  var source = Pool(max_nodes: 1_000_000), pool = Pool(max_nodes: each(0, 1_000_000))
  numbers = [source.read("2^2^65536 * 2^2^65536 - 1"), giant.of(-5)]
  text = source.save(numbers)
  expect source.load(text + "\n") == numbers

  others = List.filled_by(128, code => "{Char(u8(code))}") + ["é", "\u{a0}"]
  for at in 0..text.size {
    expect pool.load(text[..at]) fails Damaged {}
    expect pool.load("{text[..at]}\n") fails Damaged {}
    for other in others {
      changed = "{text[..at]}{other}{text[at + 1..]}"
      if changed != text { expect pool.load(changed) fails Damaged {} }
    }
  }

  expect pool.node_count() == 0
}

fn forged(contents: Str) -> Text {
  start = "giant1[{contents}="
  "{start}{crc.crc32(0, start).hex(8)}]"
}

test "a forged text that spells no numbers is damaged" {
  var pool = Pool(max_nodes: each(0, 1000))
  contents = each(
    ";1",
    "100,0,1;#0",
    "0,100;#0",
    "-100,1;#0",
    "100,,1;#0",
    "#0;#0",
    "#1;100;#0",
    "100;#1",
    "100;#18446744073709551616",
    "9223372036854775809",
    "9223372036854775809;#0",
    "1,",
    "--1",
    "+1",
    "1 ",
    "1]",
  )

  expect pool.load(forged(contents)) fails Damaged {}
  expect pool.node_count() == 0
}

test "a forged text gives a value its one form" {
  var pool = Pool(max_nodes: 1000)
  (contents, value) = each(
    ("1,2;#0", "6"),
    ("63,1;-#0", "-2^63"),
    ("64;#0", "2^64 - 1"),
    ("-0", "0"),
    ("0100,1;100,1;#1", "2^100"),
    ("2,1;1;#0,#1;#2", "16"),
    ("7;1;200,3;#0,#1;#3", "2^127"),
    ("9223372036854775808,9223372036854775808;#0", "2^2^64 - 2^2^63"),
  )

  loaded = pool.load(forged(contents))
  used = pool.node_count()
  expect loaded == [pool.read(value)] and pool.node_count() == used
  pool.keep_only(loaded)
  expect pool.node_count() == used
}

test "any forged runs load as the number that they spell" (sample: Sample) {
  var pool = Pool(max_nodes: 1_000_000)
  lengths = pool.run_lengths(pool.from_big(sample.value()))
  if lengths.is_empty() { return }

  loaded = pool.load(forged(lengths.map(length => pool.text(length)).join(",") + ";#0"))
  expect_value(edit pool, loaded[0], sample.value().abs())
}

type Piece = one | long | widest | first | second | third | comma | semicolon | minus

test "no forged text panics, or costs anything if it's refused" (pieces: List<Piece>) {
  spellings = ["1", "70", "9223372036854775808", "#0", "#1", "#2", ",", ";", "-"]
  var pool = Pool(max_nodes: each(3, 100_000))
  loaded = pool.load(forged(pieces.map(piece => spellings[Int(piece)]).join(""))) catch _ {
    expect pool.node_count() == 0
    return
  }

  var roomy = Pool(max_nodes: 100_000)
  expect roomy.save(roomy.load(pool.save(loaded))) == pool.save(loaded)
}

const forged_words = [1, 2, 63, 64, 1 << 61, 1 << 62, Int.max_value()]

test "forged parts that refer to each other load as the number that's printed" (seed: u32) {
  var rng = random.new(seed), contents = ""
  count = 1 + rng.below(6)
  for at in 0..count {
    lengths = List.filled_by(1 + rng.below(3), _ => {
      is_part = at > 0 and rng.chance(0.5)
      if is_part { "#{rng.below(at)}" } else { "{forged_words[rng.below(forged_words.size)]}" }
    })

    contents.add(lengths.join(",") + ";")
  }

  var pool = Pool(max_nodes: 1_000_000), fresh = Pool(max_nodes: 1_000_000)
  loaded = pool.load(forged("{contents}#{count - 1}"))
  text = pool.text(loaded[0])
  expect fresh.save([fresh.read(text)]) == pool.save(loaded)
  expect fresh.node_count() == pool.node_count() and pool.read(text) == loaded[0]
}

test "a list that doesn't fit is over budget, and costs nothing" {
  var source = Pool(max_nodes: 1000), pool = Pool(max_nodes: 100)
  text = source.save([source.read("3^50"), source.read("3^100")])
  kept = pool.tower(7)
  used = pool.node_count()
  expect pool.load(text) fails OverBudget { max_nodes: 100 }
  expect pool.node_count() == used and pool.tower(7) == kept
}

test "loading a number that was freed doesn't bring the freed one back" {
  var pool = Pool(max_nodes: 1_000_000)
  n = pool.read("2^2^100")
  text = pool.save([n])
  expect text == "giant1[100,1;#0,1;#1=f4a0057a]"

  pool.keep_only([])
  loaded = pool.load(text)[0]
  expect pool.has(loaded) and pool.text(loaded) == "2^2^100"
  expect not pool.has(n)
}
