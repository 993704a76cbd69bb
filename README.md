# giant

This package does exact arithmetic on integers that are far too long to store bit by bit, such as
2^2^2^65536 - 7. Combinatorics produces such numbers, and their binary digits often change only a
few times. The package can add, subtract, multiply, shift and compare them, raise them to powers,
print them and save them.

## How a number is stored
A **run** is a stretch of equal binary digits. The number 228 is 11100100 in binary. From its lowest
digit up, it has 2 zeros, 1 one, 2 zeros and 3 ones, so its run lengths are 2, 1, 2 and 3. In the
same way, 2^1000 has just two runs, which are 1000 zeros and then 1 one.

The package keeps those lengths in place of the digits, and carries across a whole run at once. A
length can be such a number too. That's how it holds a **tower** of powers such as 2^2^1000, whose
run of zeros is 2^1000 digits long. In this page, `^` groups from the right.

- A **plain word** is a number from -2^63 to 2^63, which includes every Int. It's kept as an
  ordinary machine integer, so 228 isn't really stored as runs.
- A **giant** number is any other. The type `Giant` holds both kinds.
- A **node** is one stored run length. A plain word takes no nodes, and 2^1000 takes two.
- A number's **width** is how many binary digits it has. It's stored with the number, and takes
  nodes too if it's giant.
- A **pool** holds your giant numbers, and stores each value once. Its **budget** is the most nodes
  that it may hold, and its **room** is how many of those are free.
- **Scratch** is the nodes that an operation uses on the way to its answer, and then frees.

## A first program
These commands make a new program and add the package to it. Replace DIR with this folder's path.

```sh
stet new hello tool empty
cd hello
stet add DIR local/giant
```

Put this in src/main.stet:

```stet
import local/giant { Pool }

fn main() {
  var pool = Pool(max_nodes: 1_000_000)
  runs = pool.run_lengths(giant.of(228))
  Console.print(runs.map(length => pool.text(length)).join(" "))

  // Work out (t + 1) * (t - 1), and check that it's one less than t * t.
  one = giant.of(1)
  t = pool.tower(6)  // This is 2^2^2^2^2^2.
  product = pool.mul(pool.add(t, one), pool.sub(t, one))
  Console.print(pool.text(product))
  Console.print(pool.text(pool.sub(pool.mul(t, t), product)))

  pool.keep_only([product])  // This frees all the other results.

  saved = pool.save([product, pool.read("10^100")])  // Any later run can load this line of text.
  var later = Pool(max_nodes: 1_000_000)
  numbers = later.load(saved)
  Console.print(later.text(numbers[0]))
}
```

Then `stet run` prints:

```text
2 1 2 3
2^2^65537 - 1
1
2^2^65537 - 1
```

For a longer tour, run `stet run demo/main.stet` in this folder.

## The calls
| Call | What it does |
|-|-|
| `giant.of(int)`, `pool.from_big(integer)` | Make a `Giant` from an Int or a `big.Integer`. |
| `pool.power_of_two(e)`, `pool.tower(height, top)` | Make 2^e, or 2^2^…^top. `top` is 1 unless given. |
| `pool.add(a, b)`, `sub`, `mul` | Add, subtract or multiply exactly. |
| `pool.pow(base, e)` | Returns base^e, where 0^0 is 1. An e of 2^63 or more is over budget at once, unless the base is 0 or plus or minus a power of two. |
| `pool.shl(n, count)`, `shr` | Multiply or divide by 2^count, where the count may be giant. `shr` rounds down. |
| `pool.compare(a, b)`, `a == b` | `compare` returns -1, 0 or 1. A Giant can also be a Map's key. |
| `n.neg()`, `n.abs()`, `n.sign()` | Return the negation, the absolute value or the sign, and need no pool. |
| `pool.text(n, decimal_bits, max_size)` | Prints a number of up to 128 bits in decimal, and a wider one as an expression. It fails with `TooLong` above 16 MiB. The last two arguments change those limits. |
| `pool.read(text)` | Returns the value of an expression, such as any that `text` returns. |
| `pool.save(numbers)`, `pool.load(text)` | Turn a list into one line of text and back, even if it's too long to print. |
| `n.to_int()`, `pool.to_big(n, max_bits)` | Convert back, or return none if it doesn't fit. |
| `pool.bit_length(n)`, `pool.run_lengths(n)` | Return the width, or the run lengths. Runs are listed from the lowest, and end with ones. |
| `pool.keep_only(numbers)` | Frees every other number. |
| `pool.set_max_nodes(max_nodes)` | Changes the budget. |
| `pool.node_count()`, `pool.max_nodes()`, `pool.has(n)` | Show what the pool holds. |

## Pools and the budget
An operation that needs more nodes than are left fails with `OverBudget`, and leaves the pool as it
was. Its scratch counts too, so it can fail even though its answer alone would have fitted. It's
safe to be generous with the budget, and "What it costs" says how much to allow.

A pool holds every result until you call `keep_only`, so call that in long loops. Don't use a number
that you didn't keep, or another pool's: the pool's methods panic, and `==` on it can't be trusted.
A freed number stays freed, even if its value is made again.

## Changing the budget
`pool.set_max_nodes(max_nodes)` raises or lowers the budget, and your numbers go on working as they
are. No other call changes the budget, and a copy of a pool has its own.

```stet
var pool = Pool(max_nodes: 1000)
n = pool.read("3^100000") catch giant.OverBudget(_) {
  pool.set_max_nodes(1_000_000)
  pool.read("3^100000")
}
```

A pool never holds more than its budget, so one that's below `pool.node_count()` fails with
`BudgetTooSmall { max_nodes, node_count }`, and the old budget stays. To go lower, call `keep_only`
first. To allow a stranger's text just 1,000 more nodes, set `pool.node_count() + 1000`.

If you raise the budget in a loop, stop at what your memory can hold. Some answers, such as 3^2^64,
are over every budget.

## Reading
An expression has decimals of any length, `+`, `-`, `*`, `^` and parentheses, with any spaces, tabs
or line ends around them. `^` binds tightest and groups from the right. Then comes `*`, and then `+`
and `-` from the left. A minus sign may also begin the text or follow an opening parenthesis, and
negates the first term. So `-2^2` is -4, and `2^-1` is malformed.

| `read` fails with | When |
|-|-|
| `Malformed { offset }` | The text isn't an expression, whatever the budget. The offset is that of the first byte that can't continue one, from 0, or the text's size if it stops early. |
| `NegativeExponent { offset }` | An exponent is negative. The offset is that of its `^`. |
| `OverBudget` | The nodes ran out first. |

## Saving and loading
`save` never fails, and takes none of the budget. Its text depends only on the numbers' values, and
has at most 100 bytes, plus 40 for each number and 40 for each node that they need. This is the list
2^2^65537 - 1, -5:

    giant1[65537,1;#0;#1,-5=b3890d73]

- After `giant1[` come the parts, each ended by `;`. A part is a magnitude above 2^63, written as
  its run lengths from the lowest, with commas between. The last run is of ones.
- A length of up to 2^63 is a decimal. Any other is `#` and the position of an earlier part, from 0.
  So here part 0 is 2^65537, and part 1 is that many ones.
- Each part is written once, straight after any of its lengths that are new. The list is gone
  through in order, and each part's lengths from the lowest.
- Then come the list's numbers, with commas between. Each is written as a length is, with `-` before
  it if it's negative.
- After `=` is the CRC-32 of all the text up to and including it, in eight lowercase hex digits, and
  then the only `]`.

`load` ignores white space around the text. It fails with `Damaged` if the text was cut short or had
a character changed, whatever the budget.

## What's proved
Stet's prover has checked these rules for numbers of any size. They cover every call that returns or
fails. Unless a rule says otherwise, it's only tested that a call ends without a panic. Nothing is
proved about speed.
- **Arithmetic is exact.** That's every sum, difference, product, shift, power, tower and
  comparison, each conversion from or to an Int or a `big.Integer`, and a number's sign, width and
  run lengths. That `read` and `load` give the right numbers is only tested.
- **Each value has one form.** Two of a pool's numbers are `==` exactly when they're equal. That
  includes any that were read or loaded, from any text.
- **A pool never holds more nodes than its budget,** even in the middle of an operation. That isn't
  a limit in bytes: it leaves out the working memory of sums, products, printing, reading and
  loading.
- **Changing the budget changes none of your numbers.** It's refused just when the pool holds more
  than the new budget. It never panics or takes memory, and no other call changes the budget.
- **A failure costs nothing.** Every number keeps its value, and the pool has the same room. That
  includes text that's refused.
- **A saved text that's cut short, or has one byte changed, fails as damaged,** in any pool.
- **A kept number never changes, and a freed one never comes back,** whatever is made afterward. A
  pool gives no answer for a freed number, except that `has` says false. Another pool's number isn't
  always caught: see "What's checked at run time".
- **A number of up to `decimal_bits` bits prints as its exact decimal,** and is refused only if
  that's longer than `max_size`. What a larger number prints as is only tested, but it's never
  longer than `max_size`.
- **These are never over budget:**

  | Operation | With this many nodes free |
  |-|-|
  | A sum, difference or product, if its operands and its answer are plain words | 0 |
  | Any product of two plain words | 128 |
  | A sum or difference of numbers of up to 2^62 bits | Twice the runs of both together, and 2 more |
  | A left shift, if the number's bits and the count add up to at most 2^63 | Its runs, and 1 more |
  | A right shift of a positive number of up to 2^63 bits | Its runs, and 1 more |
  | `from_big` | One for each bit, rounded up to a multiple of 64 |

The proofs rely on the claims of two of Stet's libraries: `big` for binary products and long
decimals, and `crc` for the checksum.

## What's only tested
The tests try each of these on many inputs, but none is proved.
- That calls on a pool's own numbers end, and don't panic. They're run against `big.Integer` where
  that's feasible, and beyond it against a plain model of signed powers of two. Towers are tried up
  to 300,000 high.
- That the operations outside that table succeed when there's room, including one that failed before
  the budget was raised, and that `OverBudget` names the current budget.
- That an expression reads back as the same number, and is refused only if it's too long. Its terms
  are proved to add up to the number, but writing them out is only tested.
- That `read` gives an expression's value, or the right error and offset. It's run against a plain
  reader in tests/grammar.tests. Each sum, product and power that it asks for is proved exact.
- That a saved text loads as the same numbers, depends only on their values and is within its size.
  Splitting numbers into parts and rebuilding them are each proved to keep their values, but writing
  the parts as text, parsing it and joining those steps up are only tested.
- That no text panics `read` or `load`. Parentheses are tried a million deep.
- That the working tables of a sum and the binary digits of a product count against the budget, that
  an operation leaves only its result behind, and that `keep_only` frees all that its list doesn't
  need.
- That numbers with few runs are cheap. That's tried on the shapes in tests/room.tests,
  tests/towers.tests and test/time_limits.stet, under budgets that are too tight for a slow method.
  test/time_growth.stet times the work that takes no nodes, reading and loading.
- That a power is about as quick as squaring by hand, and that a running total and a change of
  budget are quick, in test/time_ratios.stet.
- That a larger budget doesn't make a product much slower or larger, in test/roomy_products.stet.

## What's checked at run time
A number from another pool is refused unless its place in the pool, its serial number and a 64-bit
hash of its value all match one of this pool's. That catches accidents, but not numbers that are
chosen to collide. A copy of a pool has the numbers that it was copied with, and is another pool for
those that are made later.

## Text from strangers
No text can panic `read` or `load`, exceed the budget or give a value a second form. But numbers
aren't assumed to be hostile, and the pool's hash has no key. So a stranger's text can:
- **Take a very long time.** The budget limits memory, and not time, so limit the text's size, the
  budget and the time yourself. "What's still costly" has examples.
- **Defeat the check for another pool's number,** if your program mixes up its pools.
- **Be any numbers that they like.** The checksum catches accidents, and isn't a signature.

## What it costs
### Room
Allow five times the nodes of the operands and the answer together, or fifteen times where the runs
are giant. A few shapes need more: see "What's still costly".

Reading a long sum needs about twice its answer's nodes, or ten times or more if giant terms cancel.

Loading works out each part's width with sums, so numbers that have giant runs need scratch too.
They may load in little more than their own nodes, but it's far quicker with four times as many, and
sums of tall towers can need over three times.

### Memory
Memory is only taken as it's needed, so raising the budget takes none. A node takes 8 bytes, and a
stored number about 100 more. A pool keeps the memory of its largest operation.

A product may use spare room to work in binary, which takes up to about 35 MB, or 1 KB for each run
of its factors or of a partial product. That can be five times its memory in the smallest pool that
it fits in, and it doesn't grow any further with the budget.

### Time
The budget limits memory, and not time. These times are from bench/main.stet, on one core.

| Operands | add | mul | compare |
|-|-|-|-|
| Plain words | under 10 ns | under 10 ns | |
| A million runs | 15 to 50 ms | | 1 ms |
| 100,000 short runs, which are multiplied in binary | | 1.5 ms | |
| 1,000 long runs | | 0.2 s | |
| Towers 10 high, which differ at every level | 11 µs | 80 µs | under 1 µs |
| The same, 100,000 high | 0.4 s | 4 s | 5 ms |

400 steps of n -> n * 2^n take 0.04 s, and adding up the towers of height 1 to 400 takes 0.05 s.
Adding 2^(i*2^100) to a running total, for each i from 1 to 8000, takes 1.6 s.

These are shapes from test/time_limits.stet. The room includes the operands and the answer.

| Operation | Time | Room, in nodes |
|-|-|-|
| Tripling the 677,000 nodes that 100 steps of n -> n * 2^n + 1 make | 1 ms | 700,000 |
| Undoing its last shift | 30 ms | 1,000,000 |
| Getting, clearing or doubling the top bit, above 16,000 gaps of 4^i bits | 2 ms | 210,000 |
| Reading a sum of 10,000 giant terms that partly cancel, whose answer has 267,000 nodes | 0.3 s | 2,700,000 |
| `(2^60000+1)^1500`, which has 808,000 nodes | 0.2 s | 3,100,000 |

A sum's time grows with the runs at every level: the number's own, its lengths', and so on. So a
number can have two runs and still be large, as the last of those 400 steps is, with 320,000 nodes.
A right shift costs about as much as a sum. A product takes a shift and a sum for each run of ones
in one factor, unless it's quicker to multiply the factors, or pieces of them, in binary. A power
squares, or multiplies by its base over and over, whichever looks quicker. Changing the budget is
quick however much the pool holds.

Reading takes 0.15 s for the 621,260 bytes that 3^1000000 prints as, and 0.3 s for a tower 100,000
high. A flat sum, which is one long row of terms, is read in nearly linear time, but a product's
factors are multiplied from the left. Loading the result of those 400 steps takes 0.02 s, or 0.4 s
in a pool that's only a tenth larger than it.

### What's still costly
These shapes are known to take more time or room than their size suggests.

| Shape | Example | Cost |
|-|-|-|
| A product of many different terms that are evenly spaced and far apart | Squaring 20,000 terms c * 2^(30000*i), with each c under 256 | 12 s |
| | (2^1000000+1)^1000, by squaring with `mul` | 30 s, or 3 s by `pow` |
| A high power of such a sum | `(2^6000000+1)^1500` | 9 s |
| Many short runs above a giant one, in both factors | Squaring `3^10000000*2^2^100` | 5 s and 1 GB, or 0.6 s by `pow` |
| Nested numbers whose lengths interleave | With m for the previous n, take 100 steps of n -> m * 2^n + 1, which make 180,000 nodes. Then n + m - n | 4,600,000 nodes, 0.8 s |
| A few lengths that have many runs, used over and over in no pattern | The top bit above 8,000 gaps of 3^16000 or 5^11000 bits, which have 54,000 nodes | 8,300,000 nodes, 0.2 s |
| Reading a tower that has a product at each level | `4^(4^(…)-1)-1`, 5,000 high | 5 s, and it's quadratic |
| Reading a long product | `1*2*…*30000` | 12 s, and it's quadratic |
| Reading a sum that's nested from the left | `((2^0+2^100)+2^200)+…`, with 40,000 terms | 9 s, and it's quadratic |
| Loading many lengths that are over 1,000 levels deep, in a roomy pool | 126,000 nodes | 550 MB |
| Loading into a pool that's too small, which is slow to fail | 1,000 steps of n -> n * 2^n from 3, with a budget of 2,000,000 | 29 s to fail with `OverBudget` |
| A decimal that's a little too long, which is worked out before it's refused | Printing 2^67000000, with `decimal_bits` at 10^8 | 11 s to fail with `TooLong` |
| Numbers whose hashes are chosen to collide | Storing 40,000 of them | 2.7 s in place of 12 ms, and it's quadratic |
| A short power that could never fit | Using up a million nodes | Seconds |

The first of those is a choice. Binary is quickest for such products, but takes tens of times the
memory that the answer does, so the package saves the memory. Squaring and multiplying
(2^1000000+1)^1000 with `mul` takes 30 s and 170 MB, where plain binary takes 3 s and 560 MB. `pow`
takes 3 s and 15 MB.

## Where the proofs are
A claim is a rule that's written beside the code, for the prover to check. Most are in giant.stet.
Those on a saved number's parts are in core/listing.stet and core/loading.stet, and those on the
arithmetic that `read` does are in core/signed.stet and core/reading.stet. core/spelling.stet says
what runs mean, core/contents.stet says what's always true of a pool's stored numbers, and
core/exact.stet defines the other terms that the claims use.

A program that imports the package proves part of it again, which adds one to three minutes to its
first `stet prove`.

To check the package itself, run `stet prove --thorough` and then `stet test --thorough --scripts`.
AGENTS.md says where each kind of test goes.
