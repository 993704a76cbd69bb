# Notes

## Rules that must always hold
1. Equal numbers are stored in the same way, and are `==`, however I computed them. Even a saved
   text that's forged by hand can't give a value a second form.
2. Every sum, difference, shift, product, power and comparison is the one that binary arithmetic
   gives.
3. My pool never holds more nodes than its budget, and only `set_max_nodes` changes the budget.
4. A call that fails costs me nothing: my numbers keep their values, and no room is lost. That
   includes text that's refused for any reason, and a budget that's refused because it's below what
   my pool holds.
5. An operation that failed only for lack of room works once I've raised the budget enough, and
   gives the answer that a roomy pool gives, unless that's over every budget, as 3^2^64 is.
6. A number that I kept never changes, even when the budget does, and one that I let go is never
   read as another.
7. What's printed is exactly the number, and is never cut short. Given room, it reads back as the
   same number, and whatever is saved loads as the same numbers.
8. A saved text that's cut short, or has one character changed, is never loaded as any numbers.
9. No text makes reading or loading panic, however deeply it's nested, and no tower is too tall for
   the stack.
10. A number with few runs is cheap, however long it is. That counts the runs at every level: its
    own, and those of its lengths and widths. The room for a sum or a shift grows about as the nodes
    of its operands and answer do, and not as their square. Nor does the time or room for reading a
    long flat sum grow with the square of its length. README.md lists the shapes that are known to
    fall short.
11. A product that fits in one budget is never much slower, or much larger in memory, with a larger
    one.
12. A power takes about as long as squaring and multiplying by hand, or less.

## Other rules
- Reading and loading take memory in proportion to their text, which is outside the budget. So a
  pool of 0 nodes can read any text whose values all stay plain words, such as a flat sum whose
  terms and running total do.
- Comparing, printing and `to_big` take none of the budget, so they work on a full pool.
- A shift by a negative count goes the other way.
- A negative exponent for `pow` or `power_of_two`, or a negative `top` for `tower`, panics.
- `bit_length` and `run_lengths` ignore the sign.
- A plain word prints in decimal, whatever `decimal_bits` is.
- In a printed expression, powers that are fewer than 16 bits apart share a coefficient, as in
  `3*2^1000`, and those below 2^64 are gathered into a decimal.
- Every part of an expression is worked out, so `0 * 2^(0-1)` fails. Of several negative exponents,
  the one that's reported is the first to end in the text.
- White space, in an expression or around a saved text, is spaces, tabs, line feeds and carriage
  returns.
- A forged text with a right checksum loads as the numbers that it spells, if it spells any.
