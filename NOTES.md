# Notes

## Open questions
- **May groups of zeros change a forecast by completing a partial first row?** They do. Months from
  February have a partial first quarter, which has no estimates and counts toward no factor. With
  zeros for January, it's whole, so it counts, and the other quarters' estimates can move. Rule 7
  and the settled rule for a late branch both need that, so rule 15 gives way there. The alternative
  is to keep the row partial, but then no late start could ever be mended.

## Rules that must always hold
1. A cell's calendar period is its origin plus its age, and any two of them find the same cell.
2. A cell that hasn't happened yet never reads as zero, or as any other number.
3. Adding a diagonal never changes what I've already recorded, and a refused one changes nothing.
4. With whole numbers, converting to running totals and back gives exactly what I started with.
5. Trimming shows what was known at that date: nothing later leaks in, and nothing earlier changes.
6. With whole numbers, coarsening keeps the grand total. If I had a total before, I have the same
   one after. A total or a coarse cell is refused only if it doesn't itself fit in its type.
7. A coarse cell is marked partial exactly when one of its parts is unobserved.
8. An estimate never passes for an observation. A forecast's observed cells are exactly the
   triangle's, and no factor or estimated cell depends on a partial cell's amount.
9. With whole numbers, both forms give the same forecast: a group's increments add up exactly to its
   running totals.
10. Forecasting leaves the triangle unchanged, never panics, and takes time in proportion to the
    forecast's cells, counting any observed zeros past the final age.
11. Combining two triangles gives the same triangle in either order.
12. With whole numbers, a combined triangle's grand total is exactly the sum of the two grand
    totals, where those and their sum fit.
13. Combining leaves both triangles unchanged, never panics, and takes time in proportion to the
    cells.
14. A group whose recorded total has moved since the final age is never given an amount to come.
15. Putting groups of zeros before the oldest changes no other group's estimates or amount to come,
    unless they complete a partial first row (see the open questions).
16. A program that promises never to panic can make every call, and print whatever other programs
    can.

## Other rules
- A late start leaves the first coarse row partial. If nothing began in January, start the months
  there anyway, with zeros.
- No past cell is missing: a diagonal has a value for every group.
- An unfinished period can't be added, since it would read as observed. Add its months, and coarsen.
- Periods are calendar months, quarters and years. There are no weeks, terms or fiscal years.
- Amounts may be negative, so a running total may fall.
- To correct a diagonal, trim the triangle to the period before, and add the rest again. If the
  latest is partial, correct the finer triangle and coarsen it again, or it would lose its mark.
- Trimming never splits a diagonal. Quarters trimmed to 15 May end with the first quarter, so trim
  the months and then coarsen to get a partial second one.
- A cell with a negative age, or an origin before the first, is `:outside` and not future.
- If a diagonal has several floats that aren't finite, its refusal names the oldest one's origin.
- The grand total of an empty triangle is 0.
- A group counts toward a factor even if its totals are zero. With a window, the count that I read
  is of the groups inside it.
- My own factor may be zero or negative. The one that it replaces isn't worked out, so it can't be
  too large.
- If several choices are bad, the window is refused first. Next is the first own factor that isn't
  finite or has a negative or repeated age, and then the first that's beyond the final age.
- An estimate is worked out in floats, so an exact half may fall to either side: 45 times 0.7 is
  just under 31.5, and gives 31. But factors of 1 leave even the largest total exactly as it is.
- With floats, a factor is also refused as too large if one of its two sums is, unless its divisor
  counts as zero.
- An estimated increment that doesn't fit refuses the forecast, even if both of its totals fit.
- An origin that the triangle doesn't have has no amount to come, and isn't named as left out.
- An own factor doesn't change how many groups count at its age, unless it moves the final age past
  it. Then the groups of zeros that reach the next age count there, as at any age before the final.
- An amount to come that's too large refuses only itself and the sum to come, and not the forecast.
- A partial cell's running total has to fit like any other, or the forecast is refused.
- Combining refuses different grains first, then different forms, then a triangle that's behind the
  other, and last a cell that's too large.
- A late branch's partial first row is whole once it's combined with a triangle that had begun by
  the start of that quarter or year, just as if I'd combined the months and then coarsened.
- To combine many triangles, start from one of them. A new, empty one would be behind.
- Two triangles may stop in different months of their latest quarter or year. A cell there is
  partial if one that has it stops short, and then no diagonal can follow. Trimming keeps that
  diagonal only once the later of those months has ended.
