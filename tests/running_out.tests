// What happens when an operation runs out of nodes, and what it leaves behind.

import big
import giant { Damaged, Giant, OverBudget, Pool }

type Operation = add | sub | mul | shl | shr | pow | power_of_two | tower | from_big | read | load
type Shape = words | dense | towers

fn run(edit pool: Pool, operation: Operation, a: Giant, b: Giant) -> Giant {
  match operation {
    :add => pool.add(a.abs(), b)
    :sub => pool.sub(b, a.abs())
    :mul => pool.mul(a, b)
    :shl => pool.shl(a, b)
    :shr => pool.shr(a, pool.bit_length(b))
    :pow => pool.pow(b, giant.of(2))
    :power_of_two => pool.power_of_two(b)
    :tower => pool.tower(4, top: b)
    :from_big => pool.from_big(big.Integer.from_int(7).pow(50))
    :read => pool.read("3*({pool.text(b)}) - (2^70 + 1)^2") catch failure {
      OverBudget(over_budget) = failure else panic("{failure}")
      fail over_budget
    }
    :load => {
      var source = Pool(max_nodes: 1000)
      saved = source.save([source.read("3*2^(2^2^70 - 5) - 2^2^80 + 9")]) catch _ {
        panic("no room")
      }

      pool.load(saved)[0] catch Damaged(_) { panic("a saved text was refused") }
    }
  }
}

// Returns a negative number and a positive one, and leaves nothing else in the pool.
fn operands(edit pool: Pool, shape: Shape) -> (Giant, Giant) {
  (a, b) = match shape {
    :words => (giant.of(Int.min_value()), giant.of(Int.max_value()))
    :dense => (
      pool.from_big(big.Integer.from_int(-3).pow(101)),
      pool.from_big(big.Integer.from_int(5).pow(30)),
    )
    :towers => (pool.sub(giant.of(5), pool.tower(8)), pool.mul(pool.tower(7), giant.of(11)))
  }

  pool.keep_only([a, b])
  (a, b)
}

// Spells out all that's stored for a number, in a way that doesn't depend on its pool.
fn stored_form(pool: Pool, n: Giant) -> Text {
  if n.to_int() is some(small) { return "{small}" }
  lengths = pool.run_lengths(n).map(length => stored_form(pool, length)).join(" ")
  "{n.sign()}[{lengths}]:{stored_form(pool, pool.bit_length(n))}"
}

// Fills the pool with numbers of one run each, until just `room` nodes are left.
fn leave_room(edit pool: Pool, room: Size) {
  for at in 0..pool.max_nodes() - pool.node_count() - room {
    _ = pool.from_big(big.Integer.from_int(1).shl(1000 + at).sub_int(1))
  }

  expect pool.max_nodes() - pool.node_count() == room
}

test "wherever an operation runs out of nodes, it leaves the pool as it was" {
  operation = each(Operation.all)
  var roomy = Pool(max_nodes: 400)
  (a, b) = operands(edit roomy, each(Shape.all))
  var reference = copy roomy
  answer = run(edit reference, operation, a, b)
  expected = stored_form(reference, answer)

  for room in 0..=roomy.max_nodes() - roomy.node_count() {
    var pool = copy roomy
    leave_room(edit pool, room)
    made = run(edit pool, operation, a, b) catch failure {
      expect failure == OverBudget { max_nodes: 400 }
      expect pool.node_count() == 400 - room
      for n in [a, b] { expect stored_form(pool, n) == stored_form(roomy, n) }

      pool.keep_only([a, b])
      retried = run(edit pool, operation, a, b)
      expect stored_form(pool, retried) == expected
      continue
    }

    expect stored_form(pool, made) == expected
    expect room > 0 or made.to_int() is not none
    return
  }

  panic("the operation never fitted")
}

test "an operation that ran out works once the budget is raised enough, with the same answer" {
  operation = each(Operation.all)
  var pool = Pool(max_nodes: 1_000_000)
  (a, b) = operands(edit pool, each(Shape.all))
  var roomy = copy pool
  answer = run(edit roomy, operation, a, b)

  // It's one pool throughout, so each try meets whatever the failures before it left behind.
  held = pool.node_count()
  for max_nodes in held..=400 {
    pool.set_max_nodes(max_nodes)
    made = run(edit pool, operation, a, b) catch failure {
      expect failure == OverBudget { max_nodes } and pool.node_count() == held
      continue
    }

    expect stored_form(pool, made) == stored_form(roomy, answer)
    expect pool.node_count() == roomy.node_count() and pool.max_nodes() == max_nodes
    return
  }

  panic("the operation never fitted")
}

test "an operation leaves only its result behind, and repeating it takes no more" {
  operation = each(Operation.all)
  var pool = Pool(max_nodes: 1000)
  (a, b) = operands(edit pool, each(Shape.all))
  made = run(edit pool, operation, a, b)
  used = pool.node_count()
  expect run(edit pool, operation, a, b) == made and pool.node_count() == used
  pool.keep_only([a, b, made])
  expect pool.node_count() == used
  pool.keep_only([])
  expect pool.node_count() == 0
}

test "arithmetic that stays within an Int needs no nodes" (x: i32, y: i32) {
  var pool = Pool(max_nodes: 0)
  a = giant.of(x)
  b = giant.of(y)
  expect pool.add(a, b) == giant.of(Int(x) + y) and pool.sub(a, b) == giant.of(Int(x) - y)
  expect pool.mul(a, b) == giant.of(Int(x) * y)
  expect pool.shl(a, giant.of(32)) == giant.of(Int(x) * (1 << 32))
  expect pool.shr(a, giant.of(7)) == giant.of(Int(x) >> 7)
}

test "a tower that could never fit stops at the budget" {
  var pool = Pool(max_nodes: 1000)
  expect pool.tower(1 << 56) fails OverBudget { max_nodes: 1000 }
  expect pool.node_count() == 0
}

// (1 + x + x^2 + ...)(x - 1) is a single run, but it takes thousands of limbs or runs to find that.
test "a product's limbs have to fit in the room that's left" {
  power = big.Integer.from_int(1).shl(64 * 1000)
  factor = big.Integer.from_int(1).shl(64).sub_int(1)
  var pool = Pool(max_nodes: 10_000)
  a = pool.from_big(big.Nat { limbs: List.filled(1000, u64(1)) }.to_integer())
  b = pool.from_big(factor)

  leave_room(edit pool, 2002)
  var roomier = copy pool
  expect roomier.mul(a, b) == roomier.from_big(power.sub_int(1))

  _ = pool.from_big(power.sub_int(2))
  expect pool.mul(a, b) fails OverBudget { .. }
}

test "a full pool can measure, compare and convert its numbers" {
  var pool = Pool(max_nodes: 1_000_000)
  n = pool.read("2^2^100")
  _ = pool.read("3^100")
  pool.keep_only([n.neg(), n.neg()])
  expect pool.has(n) and pool.node_count() == 7

  pool.set_max_nodes(7)
  bits = pool.bit_length(n)
  expect pool.compare(bits, n) == -1
  expect pool.to_big(bits, max_bits: 101) == big.Integer.from_int(1).shl(100).add_int(1)
  expect pool.to_big(bits, max_bits: 100) is none
}
