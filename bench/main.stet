// Times each operation on wide numbers and on tall ones, and checks the answers by identities.

import big
import giant { Giant, Pool }
import random
import /test/shapes { Sequence, ragged_tower, sequence_start, striped }

const max_nodes = 200_000_000

fn main() {
  time_words()
  time_wide("a million short runs", run_count: 1_000_000, longest: 3)
  time_wide("a million long runs", run_count: 1_000_000, longest: 1_000_000_000)
  time_product("100,000 short runs", run_count: 100_000, longest: 3)
  time_product("2,000 runs of up to 1,000 bits", run_count: 2000, longest: 1000)
  time_product("1,000 long runs", run_count: 1000, longest: 1_000_000_000)
  for height in [10, 1000, 100_000] { time_towers(height) }
  time_sequences(400)
}

fn timed<R: Owned, E>(name: Str, work: fn() -> R fails E) -> R fails E {
  start = Clock.monotonic()
  answer = work()
  Console.print("  {name.pad_end(28)}{Clock.monotonic() - start}")
  answer
}

fn verify(is_right: Bool) {
  if not is_right { panic("wrong answer") }
}

fn time_words() {
  Console.print("plain words")
  var pool = Pool(max_nodes), total = giant.of(0)
  timed("ten million mul and add", () => {
    for i in 0..10_000_000 { total = pool.add(total, pool.mul(giant.of(i), giant.of(3))) }
  })

  verify(total == giant.of(149_999_985_000_000))
}

// Returns two numbers with an even `run_count`, whose runs have up to `longest` bits each.
fn striped_pair(edit pool: Pool, run_count: Size, longest: Size) -> (Giant, Giant) {
  var rng = random.new(1)
  a = striped(edit pool, edit rng, run_count / 2, least: giant.of(0), spread: longest)
  pool.keep_only([a])
  b = striped(edit pool, edit rng, run_count / 2, least: giant.of(0), spread: longest)
  pool.keep_only([a, b])
  (a, b)
}

fn time_wide(title: Str, run_count: Size, longest: Size) {
  Console.print(title)
  var pool = Pool(max_nodes)
  (a, b) = striped_pair(edit pool, run_count, longest)
  tower = pool.tower(10)
  total = timed("add", () => pool.add(a, b))
  verify(timed("sub", () => pool.sub(total, b)) == a)
  next = timed("add 1", () => pool.add(a, giant.of(1)))
  verify(timed("compare", () => pool.compare(a, next)) < 0)
  verify(pool.add(timed("sub from a tower", () => pool.sub(tower, a)), a) == tower)
  shifted = timed("shl by a tower", () => pool.shl(a, tower))
  verify(timed("shr by a tower", () => pool.shr(shifted, tower)) == a)
  _ = timed("text", () => pool.text(a, max_size: 1 << 30))
}

fn time_product(title: Str, run_count: Size, longest: Size) {
  Console.print(title)
  var pool = Pool(max_nodes)
  (a, b) = striped_pair(edit pool, run_count, longest)
  product = timed("mul", () => pool.mul(a, b))
  verify(pool.mul(pool.add(a, giant.of(1)), b) == pool.add(product, b))

  x: big.Integer = pool.to_big(a, max_bits: 1 << 24) else return
  y: big.Integer = pool.to_big(b, max_bits: 1 << 24) else return
  verify(pool.from_big(timed("the same by big.Integer", () => x.mul(y))) == product)
}

fn time_towers(height: Size) {
  Console.print("towers {height.with_commas()} high, which differ at every level")
  var pool = Pool(max_nodes)
  a = timed("build", () => ragged_tower(edit pool, height, top: 4))
  b = ragged_tower(edit pool, height, top: 3)
  verify(timed("compare", () => pool.compare(a, b)) > 0)
  total = timed("add", () => pool.add(a, b))
  difference = timed("sub", () => pool.sub(a, b))
  product = timed("mul", () => pool.mul(total, difference))
  verify(product == pool.sub(pool.mul(a, a), pool.mul(b, b)))
  _ = timed("text", () => pool.text(a))
}

fn time_sequences(steps: Size) {
  Console.print("{steps} steps")
  var pool = Pool(max_nodes), n = sequence_start, total = giant.of(0)
  timed("n -> n * 2^n", () => {
    for step in 1..=steps {
      n = Sequence.times_power.next(edit pool, n, step)
      pool.keep_only([n])
    }
  })

  timed("adding up towers", () => {
    for step in 1..=steps { total = Sequence.plus_tower.next(edit pool, total, step) }
  })
}
