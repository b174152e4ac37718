# Notes

## Open questions
- **Is a group partial if the triangle starts in the middle of it?** Months that start in February
  say nothing of the group that began in January, so the whole first quarter's row is marked
  partial. If nothing began in January, start the triangle there, with zeros.
- **What is a coarse cell's age?** The spec keeps calendar = origin + age, so it counts calendar
  quarters or years, and not months since each group began. What March's group did in April is at
  age 1 of the first quarter.
- **Can a past cell be missing?** No. The spec names only the future as unobserved, and running
  totals couldn't be converted back exactly across a hole. A diagonal has a value for every group.
- **Can I add a period that hasn't finished?** No. An added diagonal is taken to count all of its
  period, so a quarter's figures to date would read as observed. Add the months, and coarsen. The
  alternative is a call that adds a partial diagonal, and says how far it goes.

## Rules that must always hold
1. A cell's calendar period is its origin plus its age, and any two of them find the same cell.
2. A cell that hasn't happened yet never reads as zero, or as any other number.
3. Adding a diagonal never changes what I've already recorded, and a refused one changes nothing.
4. With whole numbers, converting to running totals and back gives exactly what I started with.
5. Trimming shows what was known at that date: nothing later leaks in, and nothing earlier changes.
6. With whole numbers, coarsening keeps the grand total. If I had a total before, I have the same
   one after. A total or a coarse cell is refused only if it doesn't itself fit in its type.
7. A coarse cell is marked partial exactly when one of its parts is unobserved.

## Other rules
- Periods are calendar months, quarters and years. There are no weeks, terms or fiscal years.
- Amounts may be negative, so a running total may fall.
- To correct a diagonal, trim the triangle to the period before, and add the rest again. If the
  latest is partial, correct the finer triangle and coarsen it again, or it would lose its mark.
- Trimming never splits a diagonal. Quarters trimmed to 15 May end with the first quarter, so trim
  the months and then coarsen to get a partial second one.
- A cell with a negative age, or an origin before the first, is `:outside` and not future.
- If a diagonal has several floats that aren't finite, its refusal names the oldest one's origin.
- The grand total of an empty triangle is 0.
