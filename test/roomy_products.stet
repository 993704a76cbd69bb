// Checks that a larger budget doesn't make a product cost much more. Its limbs are outside the
// pool, so this limits bytes, and not just nodes.

import giant { Pool }
import random
import tasks
import ./timing { expect_within, promptly, timed }

const budgets = [1_000_000, 1_000_000_000, 1_000_000_000_000_000]

fn main() {
  check_even_square(terms: 4000, gap: 500_000, run_count: 52_291)
  check_even_square(terms: 8000, gap: 2_000_000, run_count: 112_579)
  check_drawn_products()
}

const little_memory = tasks.Limits { memory: 50_000_000 }

fn check_even_square(terms: Size, gap: Size, run_count: Size) {
  text = List.filled_by(terms, at => "2^{gap * at}").join("+")
  saved = budgets.map(max_nodes => tasks.isolated(limits: little_memory, () => {
    name = "squaring {terms} terms with a budget of {max_nodes}"
    var pool = Pool(max_nodes)
    a = pool.read(text)
    square = promptly(name, () => pool.mul(a, a))
    if pool.run_lengths(square).size != run_count { panic("{name} gave the wrong runs") }
    pool.save([square])
  }))

  if Set.of(saved).size != 1 { panic("the budget changed a square") }
}

// Partial products that are evenly spaced overlap, and add up to few runs. Scattered ones don't.
type Spacing = even | signed | clustered | scattered

fn draw_factor(edit rng: random.Rng, spacing: Spacing, gap: Size) -> Text {
  terms = match spacing {
    :even => List.filled_by(1000 + rng.below(2000), at => "2^{gap * at + rng.below(3)}")
    :signed => List.filled_by(400 + rng.below(800), at => "({rng.below(99) - 49})*2^{gap * at}")
    :clustered => List.filled_by(20 + rng.below(40), at => "3^{50 + rng.below(200)}*2^{gap * at}")
    :scattered => List.filled_by(100 + rng.below(300), at => "2^{gap * at + rng.below(gap)}")
  }

  terms.join("+")
}

// Returns how long the product took, and how many nodes it and its factors have.
fn multiply(first: Str, second: Str, max_nodes: Size) -> (Duration, Size) {
  tasks.isolated(limits: little_memory, () => {
    var pool = Pool(max_nodes)
    a = pool.read(first)
    b = pool.read(second)
    (timed(() => _ = pool.mul(a, b)), pool.node_count())
  })
}

// On a busy machine, one wait for a core can triple any time that's shorter than this.
const shortest_timing = 5ms

fn check_drawn_products() {
  var rng = random.new(1)
  for spacing in Spacing.all {
    for gap_bits in 6..=22 {
      gap = (1 << gap_bits) + rng.below(1 << gap_bits)
      a = draw_factor(edit rng, spacing, gap)
      b = draw_factor(edit rng, spacing, gap)
      expect_within("a roomy product of {spacing} terms {gap} bits apart", times: 3, () => {
        (roomy, nodes) = multiply(a, b, max_nodes: 1 << 56)
        (max(multiply(a, b, max_nodes: 6 * nodes).0, shortest_timing), roomy)
      })
    }
  }
}
