// Checks that a larger budget doesn't make a product cost much more. Its limbs are outside the
// pool, so this limits bytes, and not just nodes.

import giant { Pool }
import tasks
import ./timing { promptly }

const budgets = [1_000_000, 1_000_000_000, 1_000_000_000_000_000]

fn main() {
  check_even_square(terms: 4000, gap: 500_000, run_count: 52_291)
  check_even_square(terms: 8000, gap: 2_000_000, run_count: 112_579)
}

const little_memory = tasks.Limits { memory: 50_000_000 }

fn check_even_square(terms: Size, gap: Size, run_count: Size) {
  text = List.filled_by(terms, at => "2^{gap * at}").join("+")
  saved = budgets.map(max_nodes => tasks.isolated(limits: little_memory, () => {
    name = "squaring {terms} terms with a budget of {max_nodes}"
    var pool = Pool(max_nodes)
    a = pool.read(text)
    square = promptly(name, () => pool.mul(a, a))
    if pool.run_lengths(square).size != run_count { panic("{name} gave the wrong runs") }
    pool.save([square])
  }))

  if Set.of(saved).size != 1 { panic("the budget changed a square") }
}
