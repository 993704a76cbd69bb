// Checks that the built package's time grows about as fast as its input does. This is for work that
// takes no nodes, which the tight budgets in tests/room.tests can't see.

import big
import giant { Giant, Pool }
import random
import ./shapes { ragged_tower, stacked, striped }
import ./timing { expect_within, timed }

const max_nodes = 100_000_000

fn main() {
  check_wide_tops()
  check_tall_lengths()
  check_ragged_towers()
  check_repeated_lengths()
  check_products()
  check_series()
  check_reading()
  check_loading()
}

// A quadratic method takes 1,000 times as long on 32 times the input. What's allowed leaves room
// for caches and logarithms.
fn expect_linear<E>(name: Str, size: Size, time: fn(Size) -> Duration fails E) fails E {
  expect_within(name, times: 200, () => (time(size), time(32 * size)))
}

fn add_wide_tops(height: Size, size: Size) -> Duration {
  var pool = Pool(max_nodes), rng = random.new(1)
  least = pool.tower(6)
  a = pool.tower(height, top: striped(edit pool, edit rng, size, least, spread: 1 << 30))
  b = pool.tower(height, top: striped(edit pool, edit rng, size, least, spread: 1 << 30))
  timed(() => _ = pool.add(a, b))
}

// A wide number costs in proportion to its runs, and the same at whatever level of a tower it is.
fn check_wide_tops() {
  expect_linear("a sum of towers with wide tops", 100, size => add_wide_tops(64, size))
  for height in 2..=130 {
    name = "a sum of towers {height} high"
    expect_within(name, times: 8, () => (add_wide_tops(1, 200), add_wide_tops(height, 200)))
  }
}

// Returns the sum of `count` towers, whose tops count up from `top`.
// allow(may-not-terminate): each call gets about half of the towers.
fn sum_of_towers(edit pool: Pool, height: Size, top: Int, count: Size) -> Giant {
  if count == 1 { return pool.tower(height, top: giant.of(top)) }

  half = count / 2
  low = sum_of_towers(edit pool, height, top, half)
  pool.add(low, sum_of_towers(edit pool, height, top + half, count - half))
}

fn add_tall_lengths(height: Size) -> Duration {
  var pool = Pool(max_nodes)
  a = sum_of_towers(edit pool, height, top: 100, count: 1000)
  b = pool.shl(a, giant.of(1))
  timed(() => _ = pool.add(a, b))
}

// Each of a wide number's lengths can be a different tower, and costs in proportion to its height.
fn check_tall_lengths() {
  expect_within(
    "a sum of many towers",
    times: 8,
    () => (add_tall_lengths(35), add_tall_lengths(70)),
  )
}

fn print_ragged_tower(height: Size, factor: Int, offset: Int) -> Duration {
  var pool = Pool(max_nodes)
  n = ragged_tower(edit pool, height, top: 100, factor, offset)
  timed(() => _ = pool.text(n))
}

fn check_ragged_towers() {
  for factor in [1, 3, 7] {
    for offset in -3..=3 {
      expect_linear("printing a tower of {factor}*2^below + {offset}", 50, height => {
        print_ragged_tower(height, factor, offset)
      })
    }
  }
}

// The number has `size` gaps that are all the same length, which has about as many runs.
fn get_top_bit(size: Size) -> Duration {
  var pool = Pool(max_nodes), n = pool.read("2^3^{size}"), gaps = 1
  while gaps < size {
    n = pool.add(pool.shl(n, pool.bit_length(n)), n)
    gaps *= 2
  }

  top = pool.sub(pool.bit_length(n), giant.of(1))
  timed(() => _ = pool.shr(n, top))
}

// A length that's stored once is paid for about once, however often it's used.
fn check_repeated_lengths() {
  expect_linear("getting the top bit over equal gaps", 512, size => get_top_bit(size))
}

// Where a long run is, among many short ones.
type Layout = nowhere | zeros_below | zeros_above | ones_above | zeros_between

fn laid_out(edit pool: Pool, layout: Layout, exponent: Size, length: Giant) -> Giant {
  n = pool.from_big(big.Integer.from_int(3).pow(exponent))
  match layout {
    :nowhere => n
    :zeros_below => pool.shl(n, length)
    :zeros_above => pool.add(pool.power_of_two(length), n)
    :ones_above => pool.sub(pool.power_of_two(length), n)
    :zeros_between => pool.add(pool.shl(n, length), n)
  }
}

fn multiply(first: Layout, second: Layout, exponent: Size) -> Duration {
  var pool = Pool(max_nodes)
  a = laid_out(edit pool, first, exponent, length: pool.tower(6))
  b = laid_out(edit pool, second, exponent, length: giant.of(1 << 40))
  timed(() => _ = pool.mul(a, b))
}

// A few long runs don't make a product of short ones quadratic.
fn check_products() {
  for first in Layout.all {
    for second in Layout.all {
      expect_linear("{first} times {second}", 300, exponent => multiply(first, second, exponent))
    }
  }
}

fn square_series(terms: Size, gap: Str) -> Duration {
  var pool = Pool(max_nodes)
  n = pool.read(List.filled_by(terms, at => "2^({at}*{gap})").join("+"))
  timed(() => _ = pool.mul(n, n))
}

// Squaring 1 + x + x^2 + ... is nearly linear, whether or not its gaps suit binary.
fn check_series() {
  for gap in ["10", "1000", "5000", "20000", "500000", "2^100"] {
    expect_linear("squaring a series in 2^{gap}", 500, terms => square_series(terms, gap))
  }
}

fn read_afresh(text: Str) -> Duration {
  var pool = Pool(max_nodes)
  timed(() => _ = pool.read(text))
}

// Each term is 2^ followed by `exponent`, with a different number in the place of its n.
fn flat_sum(count: Size, exponent: Str) -> Text {
  List.filled_by(count, at => "2^" + exponent.replace("n", "{100 + count - at}")).join(" - ")
}

fn check_reading() {
  for exponent in ["(100*n)", "(n*2^100)", "2^n", "(2^2^n + 5)"] {
    expect_linear("reading a sum of 2^{exponent}", 500, count => {
      read_afresh(flat_sum(count, exponent))
    })
  }

  for factor in [1, 3, 7, 15] {
    for offset in -3..=3 {
      expect_linear("reading a tower of {factor}*2^below + {offset}", 50, height => {
        var pool = Pool(max_nodes)
        n = ragged_tower(edit pool, height, top: 100, factor, offset)
        read_afresh(pool.text(n))
      })
    }
  }
}

fn save_and_load(pool: Pool, n: Giant) -> Duration {
  var fresh = Pool(max_nodes)
  timed(() => _ = fresh.load(pool.save([n])))
}

// Returns a number with `count` giant runs, whose lengths are different powers of two.
fn unrelated_runs(edit pool: Pool, count: Size) -> Giant {
  stacked(edit pool, List.filled_by(count, at => pool.tower(2, top: giant.of(100 + 2 * at))))
}

// Each of these is slow to load if its widths are added up in the order that suits the other.
fn check_loading() {
  expect_linear("loading unrelated runs", 500, count => {
    var pool = Pool(max_nodes)
    n = unrelated_runs(edit pool, count)
    save_and_load(pool, n)
  })

  for factor in [1, 3, 7] {
    for offset in -3..=3 {
      expect_linear("loading a tower of {factor}*2^below + {offset}", 100, height => {
        var pool = Pool(max_nodes)
        n = ragged_tower(edit pool, height, top: 100, factor, offset)
        save_and_load(pool, n)
      })
    }
  }
}
