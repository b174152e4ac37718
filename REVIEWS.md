# Reviews

## 2027-01-08, at 75cc572
**No bug found.** Everything was tried from programs that import the package.

- About 216,000 random calls agreed with a separate model in exact arithmetic. They added,
  converted, trimmed, coarsened and combined Ints, Decimals and floats, with late starts, unfinished
  periods, empty triangles, results combined again, and amounts at both ends of Int. The floats
  were whole numbers. About 9,000 calls were forecasts of Ints and Decimals, with windows and own
  factors. Those left out exact halves and very large totals, which were tried by hand.
- Also by hand: the years 0 and 9999, the largest and smallest ages, the largest window, text that's
  nearly a period, floats that cancel or overflow, and README's three programs. An amount type with
  a `where` is refused by the compiler.
- Time grows with the cells. With 8 million, no call took over 0.4 s, even with sums that overflow
  on the way. Printing 2 million took 0.4 s, and a million own factors took 0.1 s.

### For the owner to decide
README.md or NOTES.md allows each of these, but each could hurt a user. Rows are parted by `/`.

1. **Triangles that end in different periods can't be combined.** January to March with January to
   February fails with `Behind`, and so does a new, empty triangle from January with either. The
   ticket says to take "the one amount", but SPEC.md says that the future never reads as zero. So a
   branch that has closed needs a diagonal for every later period. Yet January to June with January
   to April is accepted once both are by quarter, and the second quarter is marked partial.
2. **Combining can remove a partial mark.** March to June, with every increment 10, is
   `*10 *30 / 60` by quarter. With January to June, every increment 1, it gives `16 39 / 66`, all
   observed, so that row now counts toward factors. That's right if the branch opened in March. If
   only its records begin in March, the first row is too low and nothing says so.
3. **A forecast of floats can be wild where one of money is unknown.** Take the running totals
   `0.1 1 1 1 / 0.2 1 1 / -0.3 1 / 5`. As `Decimal(2)`, the divisor at age 0 is zero, and the last
   row is `5.00 ? ? ?`. As floats it's just off zero, and each estimate is `~270215977642229760`.
4. **Estimates of Ints and Decimals have a float's precision.** The running totals `10 7 / 45` give
   `~31`, though 31.5 rounded away from zero is 32. As `Decimal(18)`, `1 1.1 / 3` gives
   `~3.300000000000000512`.
5. **Correcting a partial diagonal loses its mark.** January to April, with every increment 10, is
   `60 *30 / *10` by quarter. Trim it to the first quarter and add `30, 10` again, and it's
   `60 30 / 10`, as if June had ended. NOTES.md warns of this, but README.md doesn't.
6. **One form's forecast can be refused while the other's isn't.** It takes amounts near the limit.
   The running totals `4e18 -4e18 / 6e18`, as Ints, give `~-6e18`. Their increments all fit, but
   the forecast of those fails with `Overflow`. Rule 9 in NOTES.md doesn't mention that exception.
