# giant

Exact integers that are far too long to store bit by bit, such as 2^2^2^65536 - 7. A number is kept
as the lengths of its runs of equal bits, and each length is such a number too. Arithmetic carries
across a whole run at once. Any Int is a plain word.

Add the package with `stet add DIR local/giant`, where DIR is this folder.

```stet
import local/giant { Pool }

fn main() {
  var pool = Pool(max_nodes: 1_000_000)
  one = giant.of(1)
  t = pool.tower(6)  // 2^2^2^2^2^2

  product = pool.mul(pool.add(t, one), pool.sub(t, one))
  Console.print(pool.text(product))                            // 2^2^65537 - 1
  Console.print(pool.text(pool.sub(pool.mul(t, t), product)))  // 1

  pool.keep_only([product])  // This frees all the other results.
}
```

demo/main.stet is a longer tour. Build it with `stet build demo/main.stet -o tmp/demo`.

| Call | What it does |
|-|-|
| `giant.of(int)`, `pool.from_big(integer)` | Make a `Giant` from an Int or a `big.Integer`. |
| `pool.power_of_two(e)`, `pool.tower(height, top)` | Make 2^e, or 2^2^…^top. `top` is 1 unless given. |
| `pool.add(a, b)`, `sub`, `mul` | Exact arithmetic. |
| `pool.shl(n, count)`, `shr` | Shift by a giant count. `shr` rounds down. |
| `pool.compare(a, b)`, `a == b` | `compare` returns -1, 0 or 1. A Giant can also be a Map's key. |
| `n.neg()`, `n.abs()`, `n.sign()` | These need no pool. |
| `pool.text(n, decimal_bits, max_size)` | Decimal up to 128 bits, and then an expression. It fails with `TooLong` above 16 MiB. The last two arguments change those limits. |
| `n.to_int()`, `pool.to_big(n, max_bits)` | Convert back, or return none if it doesn't fit. |
| `pool.bit_length(n)`, `pool.run_lengths(n)` | Show how the number is made up. |
| `pool.keep_only(numbers)` | Frees every other number. |
| `pool.node_count()`, `pool.max_nodes()`, `pool.has(n)` | Show what the pool holds. |

## Pools and the budget
A pool stores each value once, and a node is one stored run length. An operation that needs more
nodes than are left fails with `OverBudget`, and leaves the pool as it was. Scratch work counts too,
and where the runs are giant it can be ten times the result or more, so be generous. Memory is only
taken as it's needed: 8 bytes for a node, and about 90 more for a stored number.

A pool holds every result until you call `keep_only`, so call that in long loops. Don't use a number
that you didn't keep, or another pool's: the pool's methods panic, and `==` on it can't be trusted.

## Speed
These are from bench/main.stet, on one core.

| Operands | add | mul | compare |
|-|-|-|-|
| Plain words | under 10 ns | under 10 ns | |
| A million runs | 15 to 50 ms | | 1 ms |
| 100,000 short runs, which are multiplied in binary | | 1.5 ms | |
| 1,000 long runs | | 0.2 s | |
| Towers 10 high, which differ at every level | 11 µs | 80 µs | under 1 µs |
| The same, 100,000 high | 0.4 s | 4 s | 5 ms |

A sum's time grows with the runs and the height. A product's grows with one count of runs times the
other. The budget limits memory, and not time.

## What's proved
- A pool never holds more run lengths than its budget, even in the middle of an operation. The proof
  doesn't cover scratch memory outside the pool, such as printing's.
- One column of a sum or difference gives the right digit and carry, and the carry doesn't change
  again until an operand's run ends. Lining up the runs is only tested.
- Every Int comes back unchanged from `giant.of` and `to_int`.
- A text that's returned is no longer than `max_size`.

## What's only tested
- That answers are right, and equal values have one form. They're compared with `big.Integer` where
  that's feasible, and beyond it with a plain model of signed powers of two, and by identities.
- That a failed operation changes nothing. Each is tried with every amount of room that's too little.
- That printed text reads back as the same number.
- That kept numbers survive `keep_only`, and that towers 300,000 high don't overflow the stack.

A freed or foreign number is checked for on every call, by a 64-bit hash of its value. That catches
accidents, but the hash isn't made to resist numbers that are chosen to collide.
