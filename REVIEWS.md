# Reviews

## 2027-01-08, at 537f3d5
Two bugs, both of cost. I found no wrong answer, panic or lost number. Times are from an optimized
build of a caller that isn't committed.

### Bugs
**1. Raising the budget can make a cheap product take half a minute, or gigabytes.**
- Input: read `2^0 + 2^500000 + 2^1000000 + …`, with 4,000 terms, as `a`. It has 7,999 runs. Call
  `pool.mul(a, a)` with a budget of 1,000,000, and again after `pool.set_max_nodes(1_000_000_000)`.
- Right: about the same time and memory under both. README.md says to be generous with the budget,
  rule 6 says that a number with few runs is cheap however long it is, and the answer has only
  52,291 runs.
- Seen: 0.5 s and 2 MB with the small budget, and **33 s and 1.6 GB** with the large one. The answer
  is the same.
- With 8,000 terms that are 2,000,000 bits apart, it takes 2.4 s and 5 MB with a budget of
  1,000,000. With the ticket's budget of 10^15, it had **passed 6 GB** after 10 s, and I killed it.

**2. A power of a short sum can take minutes, where squaring takes under a second.**
- Input: in a pool of 10,000,000 nodes, `pool.read("(2^60000+1)^1500")`, or the same by `pool.pow`.
- Right: the answer, of 807,649 nodes, in a few seconds at most. Squaring and multiplying by hand
  with `pool.mul`, in the same pool, gives an `==` number in 0.3 s. Even `(2^6000000+1)^1500`, which
  has as many runs and is 100 times as long, takes only 10 s.
- Seen: the right answer after **180 s** by `read`, and 168 s by `pow`.
- It's a whole range of bases. With a budget of 10^9, `(2^g+1)^1000` takes:

  | g | 3,000 | 10,000 | 20,000 | 50,000 | 100,000 | 200,000 |
  |-|-|-|-|-|-|-|
  | Seconds | 0.1 | 1.6 | 20 | 59 | 47 | 2.7 |

### Named gaps that could hurt a user, for the owner to decide
- **Loading is slow unless the pool is very roomy, and slow to fail.** 1,000 steps of n -> n * 2^n
  from 3 take about a second, and 2,002,966 nodes. Their saved text loads in 0.3 s with a budget of
  8,000,000, but takes 29 s with 4,000,000, and 41 s to fail with 2,000,000. Doubling the budget from
  1,000 until it loads, as the ticket's case 2 does for a computation, takes 63 s. README.md warns of
  this, but its only figure is 2 s.
- **A short text can take minutes to run out of budget.** `(2^2^65536+1)^2^40` fails after 80 s with
  about 8,000,000 nodes free. `(2^50000+1)^2^40` fails after 30 s in a pool of 1,000,000, and
  `(2^60000+1)^2^40` was still going after 100 s in one of 10,000,000. README.md says "seconds".
- **Only a flat sum reads in nearly linear time.** `2^0 + 2^100 + 2^200 + …`, with 40,000 terms,
  reads in 0.02 s. Written as `((a+b)+c)+…`, as a program might print it, it takes 17 s.
- **The budget is a loose limit on a product's memory.** At 8 bytes each, 12,600,000 nodes are
  100 MB. Squaring a sum like bug 1's, of 2,000 terms 100,000 bits apart, takes 289 MB in that pool.
- **A budget below what the pool holds is refused,** though the ticket allows any. That's the open
  question in NOTES.md. The refusal changed nothing when I tried it.
- **A chosen number passes for another pool's,** which the owner has accepted. Copy a pool that holds
  just k = 2^3289513857156196140 - 1. Make 2^100 in the first, and shift k left by 105 in the copy.
  The copy then `has` the first's 2^100, and prints it as `2^3289513857156196245 - 2^105`.

### What else I tried, and found right
- 970,000 results of random chains of operations, on words at their edges and on towers up to 130
  high. Each was saved and loaded in a new pool, and printed and read back if it fitted in 200 KB.
  Three in ten were first tried with almost no room, and again as the budget was raised. Each failure
  named the budget and lost no room, and each retry gave the roomy answer.
- 120,000 expressions, some with a wrong character, against a separate reader in Python. Values,
  errors and offsets all agree. So do the printed forms, and `max_size` at and just below their size.
- 46,000 forged texts with right checksums, loaded as the budget rose from 0. Each was refused, or
  gave numbers with one form that saved within the size limit.
- Saving, loading, printing and reading 20 families of wide or deeply nested numbers, of up to
  2,000,000 nodes. Apart from loading in a tight pool, none took over 5 s.
- Parentheses and `1^1^…` a million deep, a tower 300,000 high, decimals of 4,000,000 digits, and
  README.md's examples of a retry and of a saved text.
