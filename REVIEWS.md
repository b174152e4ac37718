# Reviews

## 2027-01-08, at 75cc572
**No bug found.** Everything was tried from programs that import the package.

- About 216,000 random calls agreed with a separate model in exact arithmetic. They added,
  converted, trimmed, coarsened and combined Ints, Decimals and floats, with late starts, unfinished
  periods, empty triangles, results combined again, and amounts at both ends of Int. The floats
  were whole numbers. About 9,000 calls were forecasts of Ints and Decimals, with windows and own
  factors. Those left out exact halves and very large totals, which were tried by hand.
- Also by hand: the years 0 and 9999, the largest and smallest ages, the largest window, text that's
  nearly a period, floats that cancel or overflow, and README's three programs. An amount type with
  a `where` is refused by the compiler.
- Time grows with the cells. With 8 million, no call took over 0.4 s, even with sums that overflow
  on the way. Printing 2 million took 0.4 s, and a million own factors took 0.1 s.

### For the owner to decide
README.md or NOTES.md allows each of these, but each could hurt a user. Rows are parted by `/`.

1. **Triangles that end in different periods can't be combined.** January to March with January to
   February fails with `Behind`, and so does a new, empty triangle from January with either. The
   ticket says to take "the one amount", but SPEC.md says that the future never reads as zero. So a
   branch that has closed needs a diagonal for every later period. Yet January to June with January
   to April is accepted once both are by quarter, and the second quarter is marked partial.
2. **Combining can remove a partial mark.** March to June, with every increment 10, is
   `*10 *30 / 60` by quarter. With January to June, every increment 1, it gives `16 39 / 66`, all
   observed, so that row now counts toward factors. That's right if the branch opened in March. If
   only its records begin in March, the first row is too low and nothing says so.
3. **A forecast of floats can be wild where one of money is unknown.** Take the running totals
   `0.1 1 1 1 / 0.2 1 1 / -0.3 1 / 5`. As `Decimal(2)`, the divisor at age 0 is zero, and the last
   row is `5.00 ? ? ?`. As floats it's just off zero, and each estimate is `~270215977642229760`.
4. **Estimates of Ints and Decimals have a float's precision.** The running totals `10 7 / 45` give
   `~31`, though 31.5 rounded away from zero is 32. As `Decimal(18)`, `1 1.1 / 3` gives
   `~3.300000000000000512`.
5. **Correcting a partial diagonal loses its mark.** January to April, with every increment 10, is
   `60 *30 / *10` by quarter. Trim it to the first quarter and add `30, 10` again, and it's
   `60 30 / 10`, as if June had ended. NOTES.md warns of this, but README.md doesn't.
6. **One form's forecast can be refused while the other's isn't.** It takes amounts near the limit.
   The running totals `4e18 -4e18 / 6e18`, as Ints, give `~-6e18`. Their increments all fit, but
   the forecast of those fails with `Overflow`. Rule 9 in NOTES.md doesn't mention that exception.

## 2027-01-08, at 1fc2f0b
**No bug found.** This looked where the review above didn't.

- 12,000 random cases agreed with a new model in exact fractions, to a float's precision. Each
  coarsened and combined up to four branches, coarsened again, and asked for a forecast, often with
  a window or own factors. They had floats with fractions, money, many zeros and ties, and totals
  near Int's limit. Of 331 exact halves, one fell the other way, as NOTES.md allows. With Ints and
  Decimals, combining the branches in reverse gave the same triangle.
- Each of the 170,000 periods parses back from its text, and contains its first and last days.
- The 130 tests in tests/ pass as JavaScript, as Wasm and optimized. `stet prove deps` passes in an
  importing project, and a test there with 600 months takes 2 s.
- An importer can't change a triangle's form, first period or cells directly. A triangle can be
  replaced by its sum with itself, and a forecast or a row that was taken earlier stays as it was.
- Reading takes time in proportion to what's read. Four million cells of a triangle and of its
  forecast took 0.12 s one at a time, and 0.19 s by rows, columns and diagonals.

### For the owner to decide
The tickets, README.md or NOTES.md allow each of these, but each could hurt a user.

7. **An oldest group of zeros wipes out the sum to come, and NOTES.md advises adding one:** "start
   the months there anyway, with zeros". The running totals `100 150 180 / 200 330 / 60` from
   February have 121 to come. With `0 0 0 0` for January, the sum is 0 and all three real groups are
   in `left_out`, since the last factor's divisor is zero. Combining with an older branch that has
   only zeros does the same. An own factor of 1 at age 2 brings back the 121.
8. **A group can have 0 to come, though it has already passed its forecast.** Take 23 months from
   January 2026, with every increment 10. By month, 2,530 is to come. By year, the running totals
   are `780 *2100 / *660`, and the forecast is `780 / ?`. The sum is 0, and only 2027 is named as
   left out, so 2026 looks finished at 780.
9. **A triangle can't be saved, and rebuilding a coarse one loses its partial marks.**
   `json.encode(triangle)` doesn't compile, so a user saves the diagonals and adds them again. March
   to October, with every increment 10, has the last rows `60 *90 / *10` as quarterly running
   totals, and their forecast is `60 ~150 / ? ?`. Rebuilt from `value_so_far()`, it's
   `60 90 ~118 ~135 / 10 ~22 ~28 ~32`. Nothing tells users to save the months instead. See also 5.
10. **A program that says `must not panic` can't be released if it prints a forecast.** With
    `Console.print("{triangle.forecast()}")`, `stet release` fails as `unproved`. Printing a triangle
    or a single cell is accepted, and so is `must only panic explicitly`. No panic was seen.
    README.md says only that the proof doesn't cover printing.
11. **A branch that hadn't opened yet can be refused as behind.** Take January to December and June
    to December, and trim both through April. As months they combine. By quarter they fail with
    "one triangle goes up to 2026-Q2, but the other has yet to add 2026-Q2". See also 1.
