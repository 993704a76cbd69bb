# Reviews

## 2027-01-08, at 537f3d5
Two bugs, both of cost. I found no wrong answer, panic or lost number. Times are from an optimized
build of a caller that isn't committed.

### Bugs
**1. Raising the budget can make a cheap product take half a minute, or gigabytes.**
- Input: read `2^0 + 2^500000 + 2^1000000 + …`, with 4,000 terms, as `a`. It has 7,999 runs. Call
  `pool.mul(a, a)` with a budget of 1,000,000, and again after `pool.set_max_nodes(1_000_000_000)`.
- Right: about the same time and memory under both. README.md says to be generous with the budget,
  rule 6 says that a number with few runs is cheap however long it is, and the answer has only
  52,291 runs.
- Seen: 0.5 s and 2 MB with the small budget, and **33 s and 1.6 GB** with the large one. The answer
  is the same.
- With 8,000 terms that are 2,000,000 bits apart, it takes 2.4 s and 5 MB with a budget of
  1,000,000. With the ticket's budget of 10^15, it had **passed 6 GB** after 10 s, and I killed it.

**2. A power of a short sum can take minutes, where squaring takes under a second.**
- Input: in a pool of 10,000,000 nodes, `pool.read("(2^60000+1)^1500")`, or the same by `pool.pow`.
- Right: the answer, of 807,649 nodes, in a few seconds at most. Squaring and multiplying by hand
  with `pool.mul`, in the same pool, gives an `==` number in 0.3 s. Even `(2^6000000+1)^1500`, which
  has as many runs and is 100 times as long, takes only 10 s.
- Seen: the right answer after **180 s** by `read`, and 168 s by `pow`.
- It's a whole range of bases. With a budget of 10^9, `(2^g+1)^1000` takes:

  | g | 3,000 | 10,000 | 20,000 | 50,000 | 100,000 | 200,000 |
  |-|-|-|-|-|-|-|
  | Seconds | 0.1 | 1.6 | 20 | 59 | 47 | 2.7 |

### Named gaps that could hurt a user, for the owner to decide
- **Loading is slow unless the pool is very roomy, and slow to fail.** 1,000 steps of n -> n * 2^n
  from 3 take about a second, and 2,002,966 nodes. Their saved text loads in 0.3 s with a budget of
  8,000,000, but takes 29 s with 4,000,000, and 41 s to fail with 2,000,000. Doubling the budget from
  1,000 until it loads, as the ticket's case 2 does for a computation, takes 63 s. README.md warns of
  this, but its only figure is 2 s.
- **A short text can take minutes to run out of budget.** `(2^2^65536+1)^2^40` fails after 80 s with
  about 8,000,000 nodes free. `(2^50000+1)^2^40` fails after 30 s in a pool of 1,000,000, and
  `(2^60000+1)^2^40` was still going after 100 s in one of 10,000,000. README.md says "seconds".
- **Only a flat sum reads in nearly linear time.** `2^0 + 2^100 + 2^200 + …`, with 40,000 terms,
  reads in 0.02 s. Written as `((a+b)+c)+…`, as a program might print it, it takes 17 s.
- **The budget is a loose limit on a product's memory.** At 8 bytes each, 12,600,000 nodes are
  100 MB. Squaring a sum like bug 1's, of 2,000 terms 100,000 bits apart, takes 289 MB in that pool.
- **A budget below what the pool holds is refused,** though the ticket allows any. That's the open
  question in NOTES.md. The refusal changed nothing when I tried it.
- **A chosen number passes for another pool's,** which the owner has accepted. Copy a pool that holds
  just k = 2^3289513857156196140 - 1. Make 2^100 in the first, and shift k left by 105 in the copy.
  The copy then `has` the first's 2^100, and prints it as `2^3289513857156196245 - 2^105`.

### What else I tried, and found right
- 970,000 results of random chains of operations, on words at their edges and on towers up to 130
  high. Each was saved and loaded in a new pool, and printed and read back if it fitted in 200 KB.
  Three in ten were first tried with almost no room, and again as the budget was raised. Each failure
  named the budget and lost no room, and each retry gave the roomy answer.
- 120,000 expressions, some with a wrong character, against a separate reader in Python. Values,
  errors and offsets all agree. So do the printed forms, and `max_size` at and just below their size.
- 46,000 forged texts with right checksums, loaded as the budget rose from 0. Each was refused, or
  gave numbers with one form that saved within the size limit.
- Saving, loading, printing and reading 20 families of wide or deeply nested numbers, of up to
  2,000,000 nodes. Apart from loading in a tight pool, none took over 5 s.
- Parentheses and `1^1^…` a million deep, a tower 300,000 high, decimals of 4,000,000 digits, and
  README.md's examples of a retry and of a saved text.

## 2027-01-08, a second review, at 2dd5f4a
Five more bugs, all of cost, and again no wrong answer, panic or lost number. I looked mostly at what
sums and shifts cost where the runs are giant, which the first review didn't. The code hasn't changed
since, so its two bugs are still open. Times are from an optimized build of a caller that isn't
committed.

### Bugs
**1. Tripling a number, or undoing a shift, can need 100 times its nodes, or a minute and 10 GB.**
- Input: take steps of n -> n * 2^n + 1 from 3, by `shl` and `add`. Let m be the value before the
  last step. Call `pool.mul(n, giant.of(3))`, or `pool.shr(n, m)`, whose answer is just m.
- Right: about the time and room that making n took. Rule 6 says that a number is cheap by its count
  of runs at every level. Taking steps of q -> q * 2^n + 3 from 9 alongside gives the same 3n: for 100
  steps that fits in a pool of 1,000,000, and 200 steps of both take 0.6 s.
- Seen, with a budget of 10^10 for the times:

  | Steps | Nodes in n | `mul` by 3 | `shr` by m |
  |-|-|-|-|
  | 40 | 44,277 | over budget in 1,000,000 | |
  | 100 | 676,827 | over budget in **72,000,000**; 3 s, 0.6 GB | over budget in 65,000,000; 4 s, 0.6 GB |
  | 200 | 5,373,877 | **52 s, 10 GB** | **75 s, 10 GB** |

- At 100 steps, adding n to 2n needs as much room as `mul` does. Steps of n * 2^n - 1 and
  (n - 1) * 2^n are as slow to triple.

**2. A flat sum can take time and room that grow with the square of its length.**
- Input: read one text of 168,918 bytes. It's `2^(2666*2^2^100+3^160000)`, then `+2^(i*2^2^100)` for
  each i from 1 to 8000, and then `-2^(i*2^2^100)` for each i from 2667 to 4666.
- Right: NOTES.md says that a long flat sum takes neither time nor room that grows with the square of
  its length. The answer has 266,535 nodes. With each subtracted term moved to just after the one that
  it cancels, the same number reads in 0.14 s and 17 MB.
- Seen: **over budget in a pool of 100,000,000.** With 10^9, it takes 7 s and **3.5 GB**. Scaled down
  to a half, a quarter and an eighth of the text, it takes 882, 221 and 59 MB. The eighth, of 20 KB,
  is over budget in 1,000,000.

**3. Getting or clearing the top bit of an 80,000-node number takes 4 GB.**
- Input: from n = 1, take n -> n * 2^(4^i) + 1 for each i from 16000 down to 1. It has 79,971 nodes.
  Let c be `bit_length(n)` less 1. Call `pool.shr(n, c)`, or add 2^c to n, or subtract it.
- Right: the shift gives 1, and by rule 6 all three are cheap. Tripling this n takes 0.01 s and 10 MB.
- Seen: each is **over budget in a pool of 100,000,000.** With room, each takes 5 to 11 s and
  **3.9 GB**. With i from 4000, it's 248 MB, so it grows with the square.

**4. A giant power of two in both factors makes a product nearly 300 times slower.**
- Input: in a pool of 100,000,000, read `3^10000000*2^2^100` as b, and call `pool.mul(b, b)`.
- Right: about a second. README.md says that long stretches of short runs are multiplied in binary.
  `pool.pow(b, giant.of(2))` gives an `==` number in 0.6 s, and `mul` squares 3^10000000 in 0.4 s.
- Seen: the right answer after **116 s**. With 3^1000000, it's 9 s, against 0.03 s by `pow`.

**5. Some towers take time that grows with the square of their height to read.**
- Input: in a pool of 10,000,000, read `4^(` 20,000 times, then `3`, and then `)-1` 20,000 times.
- Right: under a second. The text is 120 KB, the answer has 59,994 nodes, and README.md gives 0.3 s
  for a tower 100,000 high. A new pool reads this same number's printed form in 0.05 s.
- Seen: the right answer after **148 s**. It takes 5 s at a height of 5,000, and 23 s at 10,000.
  Levels of `2^(…-1)*3` grow in the same way.

### Gaps that could hurt a user, for the owner to decide
- **A long product takes minutes to read.** `1*2*3*…*100000` takes 215 s, and 0.09 s with its factors
  paired off by parentheses. README.md says that factors are multiplied from the left, but gives no
  figure.
- **A pool keeps the memory of its largest operation.** After bug 3's shift and `keep_only([])`, it
  holds 0 nodes, and the program still has 3.9 GB. README.md doesn't say so.
- **`TooLong` can be slow to come.** `text` of 2^67000000, with `decimal_bits` at 10^8, takes 9 s to
  fail.
- **Loading has a cliff at about 1,000 levels.** Let x be 1,030 steps of x -> (2^x - 1) * 2^x from
  100. From n = 1, take n -> n * 2^2^(x + 2i) + 1 for each i from 8000 down to 1. In a pool of 10^9,
  n's 125,760 nodes take 1.4 s and 509 MB to load. With 1,000 steps for x, it's 0.03 s and 18 MB. Both
  still load in a pool of 136,000.

### What else I tried, and found right
- 138 random recurrences of shifts, sums and small products, for up to 2,000 steps. Their results were
  printed, added to, multiplied, shifted, saved and loaded. I checked these for panics and cost, and
  not for values. None panicked. About a quarter had a step or a call that was slow for its nodes, and
  bug 1 is the plainest of those.
- 5,301 sums, differences, products, shifts and powers of words at their edges, read with 40 leading
  zeros, in a pool of 0 nodes. Each gave Python's answer if that's a plain word, and otherwise failed.
- Flat sums of 32,000 giant powers that don't cancel, and of 3^1000000 with 40,000 small terms after
  it. Each reads in under half a second.
- `stet add` into a new program, as README.md says. That program builds, and `stet prove` passes.
