# giant

Exact integers that are far too long to store bit by bit, such as 2^2^2^65536 - 7. A number is kept
as the lengths of its runs of equal bits, and each length is such a number too. Arithmetic carries
across a whole run at once. Any Int is a plain word.

Add the package with `stet add DIR local/giant`, where DIR is this folder.

```stet
import local/giant { Pool }

fn main() {
  var pool = Pool(max_nodes: 1_000_000)
  one = giant.of(1)
  t = pool.tower(6)  // 2^2^2^2^2^2

  product = pool.mul(pool.add(t, one), pool.sub(t, one))
  Console.print(pool.text(product))                            // 2^2^65537 - 1
  Console.print(pool.text(pool.sub(pool.mul(t, t), product)))  // 1

  pool.keep_only([product])  // This frees all the other results.
}
```

demo/main.stet is a longer tour. Build it with `stet build demo/main.stet -o tmp/demo`.

| Call | What it does |
|-|-|
| `giant.of(int)`, `pool.from_big(integer)` | Make a `Giant` from an Int or a `big.Integer`. |
| `pool.power_of_two(e)`, `pool.tower(height, top)` | Make 2^e, or 2^2^…^top. `top` is 1 unless given. |
| `pool.add(a, b)`, `sub`, `mul` | Exact arithmetic. |
| `pool.shl(n, count)`, `shr` | Shift by a giant count. `shr` rounds down. |
| `pool.compare(a, b)`, `a == b` | `compare` returns -1, 0 or 1. A Giant can also be a Map's key. |
| `n.neg()`, `n.abs()`, `n.sign()` | These need no pool. |
| `pool.text(n, decimal_bits, max_size)` | Decimal up to 128 bits, and then an expression. It fails with `TooLong` above 16 MiB. The last two arguments change those limits. |
| `n.to_int()`, `pool.to_big(n, max_bits)` | Convert back, or return none if it doesn't fit. |
| `pool.bit_length(n)`, `pool.run_lengths(n)` | Show how the number is made up. |
| `pool.keep_only(numbers)` | Frees every other number. |
| `pool.node_count()`, `pool.max_nodes()`, `pool.has(n)` | Show what the pool holds. |

## Pools and the budget
A pool stores each value once, and a node is one stored run length. An operation that needs more
nodes than are left fails with `OverBudget`, and leaves the pool as it was. Scratch work counts too,
and where the runs are giant it can be ten times the result or more, so be generous. Memory is only
taken as it's needed: 8 bytes for a node, and about 100 more for a stored number.

A pool holds every result until you call `keep_only`, so call that in long loops. Don't use a number
that you didn't keep, or another pool's: the pool's methods panic, and `==` on it can't be trusted.
A freed number stays freed, even if its value is made again.

## Speed
These are from bench/main.stet, on one core.

| Operands | add | mul | compare |
|-|-|-|-|
| Plain words | under 10 ns | under 10 ns | |
| A million runs | 15 to 50 ms | | 1 ms |
| 100,000 short runs, which are multiplied in binary | | 1.5 ms | |
| 1,000 long runs | | 0.2 s | |
| Towers 10 high, which differ at every level | 11 µs | 80 µs | under 1 µs |
| The same, 100,000 high | 0.4 s | 4 s | 5 ms |

400 steps of n -> n * 2^n take 0.05 s, and adding up the towers of height 1 to 400 takes 0.04 s.

A sum's time grows with the runs at every level: the number's own, its lengths', and so on. So a
number can have two runs and still be large, as that sequence's last is, with 320,000 nodes. A
right shift costs about as much as a sum. A product takes a shift and a sum for each run of ones in
one factor, but where both have long stretches of short runs, of up to 2,048 bits each, those are
multiplied in binary. The budget limits memory, and not time.

## What's proved
The claims are in giant.stet, and compare each call with exact integers of any size. They cover every
call that returns or fails, and say nothing of one that panics or never ends.
- **Answers are exact.** That's every sum, difference, product, shift, power, tower and comparison,
  each conversion from or to an Int or a `big.Integer`, and a number's sign, width and run lengths.
- **Each value has one form.** Two numbers that a pool has are `==` exactly when they're equal.
- **A pool never holds more run lengths than the budget that you gave it,** even in the middle of an
  operation. Scratch memory outside the pool, such as printing's, isn't covered.
- **A failure costs nothing.** Every number keeps its value, and the pool has the same room.
- **A kept number never changes, and a freed one never comes back,** whatever is made afterward. No
  call on a pool returns if it's given a number that the pool doesn't have, apart from `has`.
- **A decimal is exactly the number,** and is refused only if it's longer than `max_size`. No text
  that's returned is longer than that.
- **These never fail:**

  | Operation | With this many nodes free |
  |-|-|
  | A sum, difference or product, if its operands and its answer are plain words | 0 |
  | Any product of two words | 128 |
  | A sum or difference of numbers of up to 2^62 bits | Twice their runs, and 2 more |
  | A shift, if the number and the answer have up to 2^63 bits, except a negative number's to the right | Its runs, and 1 more |
  | `from_big` | 64 for each limb |

Products by limbs and long decimals rely on the claims of Stet's `big`.

## What's only tested
- That calls on a pool's own numbers end, and don't panic. They're run against `big.Integer` where
  that's feasible, and beyond it against a plain model of signed powers of two. Towers are tried up
  to 300,000 high.
- That the operations outside that table succeed when there's room.
- That an expression reads back as the same number, and is refused only if it's too long. Its terms
  are proved to add up to the number, but writing them out is only tested.
- That a sum's tables and a product's limbs count against the budget, that an operation leaves only
  its result behind, and that `keep_only` frees all that its list doesn't need.
- That numbers with few runs are cheap. That's tried on the shapes in tests/cost.tests and
  tests/towers.tests, under budgets that are too tight for a slow method. test/growth.stet times the
  work that takes no nodes.

## What's checked at run time
A number from another pool is refused unless its slot, its serial and a 64-bit hash of its value all
match one of this pool's. That catches accidents, but not numbers that are chosen to collide. A copy
of a pool has the numbers that it was copied with, and is another pool for those that are made later.

## Where the proofs are
core/spelling.stet says what runs mean, core/contents.stet what's always true of a store, and
core/exact.stet defines the other terms that the claims use.

A program that imports the package proves part of it again, which adds about a minute to its first
`stet prove`.
