# Notes

## Open questions
There are none.

## Rules that must always hold
1. A cell's calendar period is its origin plus its age, and any two of them find the same cell.
2. A cell that hasn't happened yet never reads as zero, or as any other number.
3. Adding a diagonal never changes what I've already recorded, and a refused one changes nothing.
4. With whole numbers, converting to running totals and back gives exactly what I started with.
5. Trimming shows what was known at that date: nothing later leaks in, and nothing earlier changes.
6. With whole numbers, coarsening keeps the grand total. If I had a total before, I have the same
   one after. A total or a coarse cell is refused only if it doesn't itself fit in its type.
7. A coarse cell is marked partial exactly when one of its parts is unobserved.
8. An estimate never passes for an observation. A forecast's observed cells are exactly the
   triangle's, and no factor or estimated cell depends on a partial cell's amount.
9. With whole numbers, both forms give the same forecast, if neither is refused: a group's
   increments add up exactly to its running totals. One may be too large though the other isn't.
10. Forecasting and combining leave their triangles unchanged, and take time in proportion to the
    cells. For a forecast those are its own cells, and any observed zeros past the final age.
11. Combining two triangles gives the same triangle in either order.
12. With whole numbers, a combined triangle's grand total is exactly the sum of the two grand
    totals, where those and their sum fit.
13. No call on a triangle or a forecast panics. A program that promises never to panic can make
    every call, and print whatever other programs can.
14. A group whose recorded total has moved since the final age is never given an amount to come.
15. Putting groups of zeros before the oldest changes no other group's estimates or amount to come,
    unless they complete a partial first row. That row is then whole, so it counts.

## Other rules
### Triangles
- Trimming keeps the form and the first period, and never splits a diagonal. Quarters trimmed to
  15 May end with the first quarter, so trim the months and then coarsen to get a partial second.
- If a diagonal has several floats that aren't finite, its refusal names the oldest one's origin.
- The grand total of an empty triangle is 0.

### Combining
- Combining refuses different grains first, then different forms, then a triangle that's behind the
  other, and last a cell that's too large.
- To combine many triangles, start from one of them. A new, empty one would be behind.
- Two triangles may stop in different months of their latest quarter or year. No diagonal can follow
  while any cell there is unfinished, and trimming keeps that diagonal only once the later of those
  months has ended.

### Forecasts
- With a window, the count of groups that I read is of those inside it.
- My own factor may be zero or negative. The one that it replaces isn't worked out, so it can't be
  too large.
- An own factor doesn't change how many groups count at its age, unless it moves the final age past
  it. Then the groups of zeros that reach the next age count there, as at any age before the final.
- If several choices are bad, the window is refused first. Next is the first own factor that isn't
  finite or has a negative or repeated age, and then the first that's beyond the final age.
- Factors of 1 leave even the largest total exactly as it is.
- With floats, a factor is also refused as too large if one of its two sums is, unless its divisor
  counts as zero.
- A forecast is refused if even a partial cell's running total doesn't fit, or if an estimated
  increment doesn't, though both of its totals do.
- An amount to come that's too large refuses only itself and the sum to come, and not the forecast.
- An origin that the triangle doesn't have has no amount to come, and isn't named as left out.
