# Notes

## Open questions about the spec
- **May a product be slower than it was, to keep its memory small?** What was quick should stay
  quick, but a larger budget mustn't take much more memory. They clash where many different terms
  are evenly spaced and far apart, since binary is quickest there, and takes tens of times what the
  answer does. Here memory wins. Squaring and multiplying (2^1000000+1)^1000 by hand takes 30 s and
  170 MB, where plain binary takes 3 s and 560 MB. `pow` takes 3 s and 15 MB.

## Rules that must always hold
1. Equal numbers are stored in the same way, and are `==`, however I computed them. Even a saved
   text that's forged by hand can't give a value a second form.
2. Every sum, difference, shift, product, power and comparison is the one that binary arithmetic
   gives.
3. My pool never holds more nodes than its budget.
4. An operation that fails costs me nothing: my numbers keep their values, and no room is lost. That
   includes text that's refused, for any reason.
5. What's printed is exactly the number, and is never cut short.
6. A number with few runs is cheap, however long it is, and no tower is too tall for the stack. That
   counts the runs at every level: its own, and those of its lengths and widths. The room for a sum
   or a shift grows about as the nodes of its operands and answer do, and not as their square.
   README.md lists the shapes that are known to fall short.
7. A number that I kept never changes, and one that I let go is never read as another.
8. Whatever is printed reads back as the same number, and whatever is saved loads as the same
   numbers, given room.
9. A saved text that's cut short, or has one character changed, is never loaded as any numbers.
10. No text makes reading or loading panic, however deeply it's nested.
11. Changing the budget changes none of my numbers, and no other call changes the budget.
12. An operation that failed only for lack of room works once I've raised the budget enough, and
    gives the answer that a roomy pool gives, unless that's over every budget, as 3^2^64 is.
13. A budget below what my pool holds is refused, and changes nothing.
14. A product that fits in one budget is never much slower, or much larger in memory, with a larger
    one.
15. A power takes about as long as squaring and multiplying by hand, or less.

## Other rules
- A node is one stored run length. The budget is the pool's, and includes an operation's scratch, so
  an operation can fail even though its result alone would have fitted.
- A text's own scratch is outside the budget. Reading and loading take memory in proportion to their
  text, so a pool of 0 nodes can read any text whose values all stay plain words.
- Room to load includes the scratch for the sums that work out each number's width again.
- Comparing, printing, saving and `to_big` take none of the budget, so they work on a full pool.
- Numbers aren't assumed to be hostile, so the hash has no key. Numbers that are chosen to collide
  are slow to store, and one pool's can pass for another's.
- Integers are signed, so subtraction always has an answer.
- A number prints in decimal up to 128 bits, unless the caller says otherwise.
- A shift by a negative count goes the other way.
- A negative exponent for `pow` or `power_of_two`, or a negative `top` for `tower`, panics.
- `bit_length` and `run_lengths` ignore the sign. Runs are listed from the lowest, and end with ones.
- Magnitudes up to 2^63 are plain words. They take no nodes, and always print in decimal.
- In a printed expression, powers that are fewer than 16 bits apart share a coefficient, as in
  `3*2^1000`, and those below 2^64 are gathered into a decimal.
- Every part of an expression is worked out, so `0 * 2^(0-1)` fails. Of several negative exponents,
  the one that's reported is the first to end in the text.
- White space, in an expression or around a saved text, is spaces, tabs, line feeds and carriage
  returns.
- A long flat sum takes neither time nor room that grows with the square of its length. One whose
  terms and running total are all plain words takes no nodes.
- A forged text with a right checksum loads as the numbers that it spells, if it spells any.
