// Changing the budget of a pool that's in use.

import giant { BudgetTooSmall, Giant, OverBudget, Pool }

test "a text that was over budget reads once the budget is raised" {
  var pool = Pool(max_nodes: 0)
  expect pool.read("3*(-2^100)") fails OverBudget { max_nodes: 0 }

  pool.set_max_nodes(1000)
  expect pool.max_nodes() == 1000
  expect pool.text(pool.read("3*(-2^100)")) == "-3802951800684688204490109616128"
  expect pool.node_count() == 2
}

// Returns t*t - 1, where t is the tower of height 6. It takes 3 nodes.
fn square_less_one(edit pool: Pool) -> Giant {
  t = pool.tower(6)
  pool.sub(pool.mul(t, t), giant.of(1))
}

test "a budget can be tightened, and then put back" {
  var pool = Pool(max_nodes: 1_000_000)
  pool.keep_only([square_less_one(edit pool)])
  expect pool.node_count() == 3

  pool.set_max_nodes(1000)
  expect pool.read("3^100000") fails OverBudget { max_nodes: 1000 }
  expect pool.node_count() == 3

  pool.set_max_nodes(1_000_000)
  _ = pool.read("3^100000")
  expect pool.node_count() == 79_248
}

test "an empty pool's budget can be changed to 0" {
  var pool = Pool(max_nodes: 1_000_000)
  pool.set_max_nodes(0)
  expect pool.read("6*7") == giant.of(42)
  expect pool.read("2^100") fails OverBudget { max_nodes: 0 }
}

test "a kept number goes on working, and a freed one stays freed" {
  var pool = Pool(max_nodes: 1000)
  kept = square_less_one(edit pool)
  freed = pool.add(pool.tower(6), giant.of(5))
  pool.keep_only([kept])
  names = Map.of_pairs([(kept, "kept")])

  for max_nodes in [1000, 1_000_000_000_000_000, 1 << 56] {
    pool.set_max_nodes(max_nodes)
    expect pool.max_nodes() == max_nodes and pool.node_count() == 3
    expect pool.text(kept) == "2^2^65537 - 1" and not pool.has(freed)

    again = pool.read("2^2^65537 - 1")
    expect again == kept and names.get(again) == "kept"
  }
}

test "a copy of a pool has its own budget" {
  var source = Pool(max_nodes: 1_000_000)
  saved = source.save([source.read("3^100000")])

  var first = Pool(max_nodes: 1000), second = copy first
  second.set_max_nodes(1_000_000)
  _ = second.load(saved)
  expect second.node_count() == 79_245
  expect first.max_nodes() == 1000
  expect first.load(saved) fails OverBudget { max_nodes: 1000 }
}

test "a budget below what the pool holds is refused, until enough is freed" {
  var pool = Pool(max_nodes: 1000)
  kept = square_less_one(edit pool)
  pool.keep_only([kept])

  max_nodes = each(0..3)
  expect pool.set_max_nodes(max_nodes) fails BudgetTooSmall { max_nodes, node_count: 3 }
  expect pool.max_nodes() == 1000 and pool.node_count() == 3
  expect pool.read("2^2^65537 - 1") == kept

  pool.keep_only([])
  pool.set_max_nodes(max_nodes)
  expect pool.max_nodes() == max_nodes
}

test "a budget can be just what the pool holds" {
  var pool = Pool(max_nodes: 1000)
  kept = square_less_one(edit pool)
  pool.keep_only([kept])

  pool.set_max_nodes(3)
  expect pool.text(kept) == "2^2^65537 - 1"
  expect pool.power_of_two(giant.of(100)) fails OverBudget { max_nodes: 3 }
}

test "a power that could never fit names the new budget" {
  var pool = Pool(max_nodes: 1000)
  exponent = pool.tower(5)
  max_nodes = each(100, 1 << 56)
  pool.set_max_nodes(max_nodes)
  expect pool.pow(giant.of(3), exponent) fails OverBudget { max_nodes }
}

type Step = set_budget(u8) | make(u8) | let_go(u8)

fn expression(key: u8) -> Text { "3*2^2^{Int(key) + 64} - 5" }

test "a pool whose budget keeps changing holds what a roomy one does" (steps: List<Step>) {
  var pool = Pool(max_nodes: 50), roomy = Pool(max_nodes: 1_000_000), budget = 50
  var held = Map<u8, Giant>(), expected = Map<u8, Giant>(), freed = List<Giant>()
  for step in steps {
    match step {
      :set_budget(max_nodes) => if max_nodes < roomy.node_count() {
        expect pool.set_max_nodes(max_nodes) fails BudgetTooSmall { .. }
      } else {
        pool.set_max_nodes(max_nodes)
        budget = max_nodes
      }
      :make(key) => {
        held[key] = pool.read(expression(key)) catch OverBudget(failure) {
          expect failure.max_nodes == budget
          budget += 100
          pool.set_max_nodes(budget)
          pool.read(expression(key))
        }

        expected[key] = roomy.read(expression(key))
      }
      :let_go(at) => if held.keys().get(at % 4) is some(key) {
        if held.swap_remove(key) is some(n) { freed.push(n) }
        _ = expected.swap_remove(key)
        pool.keep_only(held.values())
        roomy.keep_only(expected.values())
      }
    }

    expect pool.max_nodes() == budget and pool.node_count() <= budget
    expect pool.node_count() == roomy.node_count()
    expect pool.save(held.values()) == roomy.save(expected.values())
    expect not freed.any(n => pool.has(n))
  }
}

test "a refusal says how many nodes the pool holds" {
  expect "{BudgetTooSmall { max_nodes: 2, node_count: 3 }}"
    == "the pool holds more nodes than that budget (max_nodes: 2, held: 3)"
}
