# Notes

## Open questions about the spec
- **What is a node, and whose is the budget?** Here a node is one stored run length, and the budget
  belongs to a pool of numbers. It covers what the pool holds and what an operation needs while it
  works, so an operation can fail even though its result alone would have fitted. Printing is
  outside it, and works on its own copy of the number.
- **Which runs count in rule 6?** Here they're all that the number is stored as, including the runs
  of its lengths and widths. A short recipe can make very many: n -> n * 2^n - 1 reaches 680,000
  nodes in 100 steps, and 43 million in 400, which take 6 s and 700 MB. Making that cheap would need
  another stored form.
- **May the numbers come from someone hostile?** It's assumed that they don't. The hash has no key,
  so it's easy to choose numbers that collide. Storing 40,000 of those takes 2.7 s in place of
  12 ms, and the time grows with the square of their count. Their answers are still exact.
- **Must a pool always recognize another pool's number?** It goes by that hash, so a chosen number
  can pass for one of its own: one pool's 2^3289513857156196245 - 2^105 can be read as another's
  2^100. A pool's own freed numbers are always recognized. A random key for each pool would settle
  this question and the last, but callers would have to grant a port or pass one in.
- **Are the integers signed?** They are, so subtraction always has an answer.
- **How short is short enough for decimal?** Up to 128 bits, unless the caller says otherwise.

## Rules that must always hold
1. Equal numbers are stored in the same way, and are `==`, however I computed them.
2. Every sum, difference, shift, product and comparison is the one that binary arithmetic gives.
3. My pool never holds more nodes than its budget.
4. An operation that fails costs me nothing: my numbers keep their values, and no room is lost.
5. What's printed is exactly the number, and is never cut short.
6. A number with few runs is cheap, however long it is, and no tower is too tall for the stack.
7. A number that I kept never changes, and one that I let go is never read as another.

## Other rules
- A shift by a negative count goes the other way.
- A negative exponent for `power_of_two`, or a negative `top` for `tower`, panics.
- `bit_length` and `run_lengths` ignore the sign. Runs are listed from the lowest, and end with ones.
- Magnitudes up to 2^63 are plain words. They take no nodes, and always print in decimal.
- Comparing, printing and `to_big` take none of the budget, so they work on a full pool.
- In an expression, `^` groups from the right. Powers that are fewer than 16 bits apart share a
  coefficient, as in `3*2^1000`, and those below 2^64 are gathered into a decimal.
