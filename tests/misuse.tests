// A caller's mistakes are refused, and never answered with some other number.

import giant { Giant, Pool }
import sim
import tasks

type Unary = keep_only | to_big | bit_length | run_lengths | power_of_two | tower | text | save
type Binary = compare | add | sub | mul | shl | shr | pow

fn call_unary(take pool: Pool, call: Unary, n: Giant) {
  match call {
    :keep_only => pool.keep_only([giant.of(1), n])
    :to_big => _ = pool.to_big(n, max_bits: 0)
    :bit_length => _ = pool.bit_length(n)
    :run_lengths => _ = pool.run_lengths(n)
    :power_of_two => _ = pool.power_of_two(n)
    :tower => _ = pool.tower(0, top: n)
    :text => _ = pool.text(n)
    :save => _ = pool.save([giant.of(1), n])
  }
}

fn call_binary(take pool: Pool, call: Binary, a: Giant, b: Giant) {
  match call {
    :compare => _ = pool.compare(a, b)
    :add => _ = pool.add(a, b)
    :sub => _ = pool.sub(a, b)
    :mul => _ = pool.mul(a, b)
    :shl => _ = pool.shl(a, b)
    :shr => _ = pool.shr(a, b)
    :pow => _ = pool.pow(a, b)
  }
}

type Stranger = freed | replaced | foreign

// Returns a number that the pool has, and one that it doesn't.
fn own_and_stranger(edit pool: Pool, kind: Stranger) -> (Giant, Giant) {
  own = pool.power_of_two(giant.of(100))
  var other = copy pool
  stranger = match kind {
    :freed | :replaced => pool.power_of_two(giant.of(200))
    :foreign => other.power_of_two(giant.of(200))
  }

  pool.keep_only([own])
  if kind != :freed { _ = pool.power_of_two(giant.of(300)) }
  (own, stranger)
}

test "each call of one number refuses one that the pool doesn't have" {
  var pool = Pool(max_nodes: 1000)
  (own, stranger) = own_and_stranger(edit pool, each(Stranger.all))
  call = each(Unary.all)
  call_unary(pool, call, own)

  sim.allow_panics(1)
  expect tasks.isolated(() => call_unary(pool, call, stranger)) fails tasks.StopReport { .. }
}

test "each call of two numbers refuses one that the pool doesn't have, on either side" {
  var pool = Pool(max_nodes: 1000)
  (own, stranger) = own_and_stranger(edit pool, each(Stranger.all))
  call = each(Binary.all)
  call_binary(pool, call, own, own)

  other = each(own, own.neg(), giant.of(0), stranger)
  (a, b) = each((stranger, other), (other, stranger))
  sim.allow_panics(1)
  expect tasks.isolated(() => call_binary(pool, call, a, b)) fails tasks.StopReport { .. }
}

test "a negative exponent is refused" {
  var pool = Pool(max_nodes: 1000)
  exponent = each(giant.of(1), pool.tower(5)).neg()
  call = each(Unary.power_of_two, Unary.tower)
  sim.allow_panics(1)
  expect tasks.isolated(() => call_unary(pool, call, exponent)) fails tasks.StopReport { .. }
}

test "a negative exponent is refused, whatever the base" {
  var pool = Pool(max_nodes: 1000)
  base = giant.of(each(-1..=3))
  exponent = each(giant.of(1), pool.tower(5)).neg()
  sim.allow_panics(1)
  expect tasks.isolated(() => call_binary(pool, :pow, base, exponent)) fails tasks.StopReport { .. }
}

// These two lengths were chosen so that the shifted number has the same hash as 2^100.
test "a freed number isn't mistaken for one with the same slot and hash" {
  var pool = Pool(max_nodes: 100)
  kept = pool.sub(pool.power_of_two(giant.of(3_289_513_857_156_196_140)), giant.of(1))
  pool.keep_only([kept])
  freed = pool.power_of_two(giant.of(100))
  pool.keep_only([kept])

  shifted = pool.shl(kept, giant.of(105))
  expect not pool.has(freed) and freed != shifted
}

test "a freed number stays freed when its value is made again" {
  var pool = Pool(max_nodes: 100)
  freed = pool.power_of_two(giant.of(100))
  pool.keep_only([])
  expect pool.has(pool.power_of_two(giant.of(100))) and not pool.has(freed)
}
