// Checks that an operation takes about as long as some other work that it's comparable to.

import giant { Giant, Pool }
import random
import ./by_hand
import ./shapes { Sequence, sequence_start }
import ./timing { expect_within, timed }

const max_nodes = 100_000_000

fn main() {
  check_running_totals()
  check_shifts()
  check_powers()
  check_loading()
  check_changing_budget()
}

// Adds `term` to a running total, with each of `count` numbers from `first` in the place of its i.
// Returns how long that took, and how many runs the total has.
fn running_total(term: Str, first: Int, count: Size) -> (Duration, Size) {
  var pool = Pool(max_nodes: 1_000_000), total = giant.of(0)
  terms = List.filled_by(count, at => term.replace("i", "{first + at}"))
  took = timed(() => {
    for text in terms {
      total = pool.add(total, pool.read(text))
      pool.keep_only([total])
    }
  })

  if total != pool.read(terms.join("+")) { panic("a running total of {term} is wrong") }
  (took, pool.run_lengths(total).size)
}

// A term above the total crosses all its runs at once, whether or not the lowest of them is giant.
fn check_running_totals() {
  power = "2^(i*2^100)"
  expect_within("a running total from 2^2^100", times: 3, () => {
    (usual, runs_from_one) = running_total(power, first: 0, count: 8000)
    (took, runs) = running_total(power, first: 1, count: 8000)
    if runs != 16_000 or runs_from_one != 15_999 { panic("a running total has the wrong runs") }
    (usual, took)
  })

  for term in ["(-3)*{power}", "{power} - 2^2^100", "{power} + 2^(5*2^100 + 7)", "2^(i*2^62)"] {
    expect_within("a running total of {term}", times: 3, () => {
      (running_total(power, first: 0, count: 4000).0, running_total(term, first: 1, count: 4000).0)
    })
  }
}

// Each works on a copy of the pool, so that it can't use what the other has left there.
fn add_power(take pool: Pool, n: Giant, exponent: Giant) -> Duration {
  timed(() => _ = pool.add(n, pool.power_of_two(exponent)))
}

fn shift_right(take pool: Pool, n: Giant, count: Giant) -> Duration {
  timed(() => _ = pool.shr(n, count))
}

// Adding 2^count has to find the same bit that a shift by `count` does, wherever that is.
fn check_shifts() {
  for sequence in [Sequence.power_minus, :power_plus, :plus_tower] {
    var pool = Pool(max_nodes), n = sequence_start, counts = List<Giant>()
    for step in 1..=300 {
      n = sequence.next(edit pool, n, step)
      if step % 100 == 0 { counts.push(pool.sub(pool.bit_length(n), giant.of(64))) }
    }

    for count in counts {
      for signed in [n, n.neg()] {
        expect_within("a shift of {sequence}", times: 6, () => {
          (add_power(pool, signed, count), shift_right(pool, signed, count))
        })
      }
    }
  }
}

fn time_power(base: Str, exponent: Size) -> Duration {
  var pool = Pool(max_nodes)
  n = pool.read(base)
  timed(() => _ = pool.pow(n, giant.of(exponent)))
}

fn time_by_hand(base: Str, exponent: Size) -> Duration {
  var pool = Pool(max_nodes)
  n = pool.read(base)
  timed(() => _ = by_hand.power(edit pool, n, exponent))
}

// A power takes about as long as squaring and multiplying by hand, or less. Each base is a sum of
// terms that are evenly spaced or scattered, and its exponent is just large enough to time.
fn check_powers() {
  var rng = random.new(1)
  for gap_bits in 2..=24 by 2 {
    for terms in [2, 3, 12] {
      for scatter in [1, 1 << gap_bits] {
        base = List
          .filled_by(terms, at => {
            "({2 * rng.below(4) - 3})*2^{(at << gap_bits) + rng.below(scatter)}"
          })
          .join("+")

        var exponent = 2
        while time_by_hand(base, exponent) < 10ms { exponent += exponent / 2 }
        expect_within("({base})^{exponent}", times: 3, () => {
          (time_by_hand(base, exponent), time_power(base, exponent))
        })
      }
    }
  }
}

// Returns how long the steps took, and how long their result took to save and load.
fn compute_and_load(sequence: Sequence) -> (Duration, Duration) {
  var pool = Pool(max_nodes), n = giant.of(0)
  steps = if sequence == :times_power_less_one { 100 } else { 400 }
  took = timed(() => n = sequence.after(edit pool, steps))
  var fresh = Pool(max_nodes)
  (took, timed(() => _ = fresh.load(pool.save([n]))))
}

// Each of these is slow to load if its widths are added up in the order that suits another.
fn check_loading() {
  for sequence in [Sequence.times_power, :times_power_less_one, :power_plus, :power_minus] {
    expect_within("loading {sequence}", times: 15, () => compute_and_load(sequence))
  }
}

// If a change went through the pool's nodes, these would take far longer than making them did.
fn check_changing_budget() {
  expect_within("changing a budget 10,000 times", times: 1, () => {
    var pool = Pool(max_nodes)
    filling = timed(() => _ = pool.tower(100_000))
    changing = timed(() => {
      for at in 0..10_000 {
        pool.set_max_nodes(if at % 2 == 0 { 1 << 56 } else { max_nodes })
      }
    })

    (filling, changing)
  })
}
