# triangles
This Stet package keeps tables by origin and age, such as customer retention, insurance claims or
class enrollments. A group's *origin* is the period in which it began, and its *age* is 0 in that
period. A cell's *calendar period* is its origin plus its age. Newer groups have had less time, so
the table is a triangle, and the cells that haven't happened yet are `:future`, never zero.

You can read a triangle, convert it, trim it to an earlier date, coarsen it into quarters or years,
combine it with another, and forecast its future. The main rules are [proved](#whats-proved).

## Getting started
Add the package with `stet add PATH local/triangles`, where PATH is this folder. Then make a
triangle, and add each calendar period's observations as a *diagonal*.

```stet
import local/triangles { Period, Triangle }

fn main() {
  january = Period.month(2026, 1)
  var orders = Triangle<Int>.new(january, :increments)

  // A diagonal has a value for each origin, oldest first.
  orders.add_diagonal(january, [100])
  orders.add_diagonal(Period.month(2026, 2), [60, 120])
  orders.add_diagonal(Period.month(2026, 3), [0, 70, 90])
  orders.add_diagonal(Period.month(2026, 4), [30, 50, 40, 110])

  match orders.at_origin_age(january, 4) {
    :observed(count) => Console.print("{count} orders")
    :partial(count) => Console.print("{count} orders so far")
    :future => Console.print("too soon to say")
    :outside => Console.print("no such cell")
  }

  Console.print("{orders.to_running_totals()}")
  Console.print("{orders.coarsened(:quarter)}")
}
```
```text
too soon to say
origin     0    1    2    3
2026-01  100  160  160  190
2026-02  120  190  240    .
2026-03   90  130    .    .
2026-04  110    .    .    .
origin      0     1
2026-Q1   440  *120
2026-Q2  *110     .
```
A `.` is the future, and a `*` marks a *partial* cell, since the second quarter has only April so
far. demo/main.stet is a longer program, with money.

## Working with a triangle
A `Triangle<T>` holds Ints, any Decimal type without a `where`, or finite F64s, and amounts may be
negative. Ints and Decimals add exactly, so keep money in those. A triangle's *form* is
`:increments` if each cell holds what happened in its own period, or `:running_totals` if it holds
where its group stands at that age.

Its *grain* is calendar months, quarters or years. There are no weeks, terms or fiscal years. Write
a period as `Period.month(2026, 3)`, `Period.quarter(2026, 1)` or `Period.year(2026)`. For outside
input, use `Period.parse("2026-Q1")` or `Period.containing(date, :month)`. A period has
`plus(count)`, `first_day()` and `last_day()`.

| Call | What it does |
|-|-|
| `Triangle<T>.new(first, form)` | Makes an empty triangle, whose periods are as long as `first`. |
| `add_diagonal(calendar, values)` | Records the whole of the next period, with a value for each origin. |
| `at_origin_age`, `at_origin_calendar`, `at_age_calendar` | Return the cell at those two coordinates. |
| `row(origin)`, `column(age)`, `diagonal(calendar)` | Read by group, by age or by calendar period, future cells included. Each entry has `origin`, `age`, `calendar()` and `cell`. |
| `first`, `form`, `size()`, `latest()`, `origins()` | Say what the triangle covers. |
| `to_running_totals()`, `to_increments()` | Convert it, unless it has that form already. |
| `as_of(date)`, `through(period)` | Trim it to the diagonals that were known at the end of that day or period. |
| `coarsened(grain)` | Regroups it by `:quarter` or `:year`, in either form. |
| `combined_with(other)` | Adds two triangles of one grain and form, cell by cell. |
| `grand_total()` | Adds up all the increments, or the latest diagonal of running totals. |

Only `add_diagonal` changes a triangle, and the other calls return a new value. Each takes time in
proportion to the cells that it reads, and [Failures](#failures) says when it's refused.

A cell's `value()` is none unless it's fully observed, and `value_so_far()` accepts a partial one
too. A cell with a negative age, or an origin before the first, is `:outside`.

### Coarsening
Coarsening sends each cell to the coarse cell that holds its origin and its calendar period. So what
March's group did in April is at age 1 of the first quarter. A coarse cell is partial if some of its
parts are unobserved, and it's still future if all of them are.

The latest diagonal is therefore partial if its quarter or year is unfinished. The first row is
partial if the triangle starts partway through one, and stays so in any diagonals that you add
later. If nothing began in January, start the months there anyway, with zeros.

### Saving and correcting
**Save and correct the months, and coarsen them again when you need quarters or years.** A diagonal
that you add counts as the whole of its period. So a coarse triangle loses its partial marks if you
rebuild it from its cells, and so does a partial latest diagonal that you trim and add again. An
unfinished quarter would then pass for a finished one, and forecasts would rely on it.

To save a triangle, store its first period, its form and each diagonal's values, and add those to a
new one when you load it. To correct a diagonal, trim the triangle to the period before, and add the
rest again.

## Forecasts
A forecast says what each group will come to, if it grows as the older ones did.

```stet
import local/triangles { OwnFactor, Period, Triangle }

fn main() {
  var paid = Triangle<Int>.new(Period.year(2023), :running_totals)
  paid.add_diagonal(Period.year(2023), [100])
  paid.add_diagonal(Period.year(2024), [150, 200])
  paid.add_diagonal(Period.year(2025), [180, 330, 60])

  forecast = paid.forecast()
  sum = forecast.sum_to_come()
  Console.print("{forecast}")
  Console.print("{sum.amount} to come, leaving out {sum.left_out.size} groups")

  // Go by the newest group at each age, and expect a quarter more after age 2.
  tail = OwnFactor { age: 2, factor: 1.25 }
  Console.print("{paid.forecast(window: 1, own_factors: [tail])}")
}
```
```text
origin    0    1     2
2023    100  150   180
2024    200  330  ~396
2025     60  ~96  ~115
121 to come, leaving out 0 groups
origin    0    1     2     3
2023    100  150   180  ~225
2024    200  330  ~396  ~495
2025     60  ~99  ~119  ~149
```
A `~` marks an estimate, and a `?` is unknown.

**Head counts, such as active customers, belong in `:running_totals`,** though they fall. As
`:increments` they'd be added up, and you would forecast customer-months and not customers.

A forecast is worked out on running totals, and has its triangle's form. A group *counts* at an age
if its cells there and at the next age are fully observed. The *factor* is the sum of those groups'
totals at the next age, divided by their sum at this one, and there's none if that's zero. The
*final age* is the greatest age of any fully observed cell, passing over
[groups of zeros](#groups-of-zeros), or 0 if there's none.

A cell is `:observed` or `:outside` just as it is in the triangle. A future or partial one is
`:estimated`, as its group's latest fully observed total times each factor from there. It's
`:unknown` if there's no such total, a factor is missing or it's past the final age.

You have two optional choices. A `window` of N uses only the newest N groups that count at each age.
An own factor replaces the one at its age or fills a gap, and one at the final age moves the final
age on by one.

| Call | What it does |
|-|-|
| `triangle.forecast(window, own_factors)` | Makes a `Forecast<T>`, in time proportional to its cells. |
| `factor(age)`, `groups_counted(age)` | Return the factor from that age to the next, if any, and how many groups counted. |
| `final_age()`, `form()`, `origins()` | Say what the forecast covers. |
| `at_origin_age`, `at_origin_calendar`, `at_age_calendar`, `row`, `column`, `diagonal` | Read it as a triangle is read. A row ends at the final age. A cell's `value()` is none unless it's observed, and `value_or_estimate()` accepts an estimate too. |
| `to_come(origin)` | Returns the group's total at the final age, less its latest recorded total, partial or not. It's none if the first is unknown, or if the group's total has moved since that age, in a partial cell. |
| `sum_to_come()` | Returns the sum of the known amounts as `amount`, and the other origins as `left_out`. Check those before you rely on the sum. |

## Combining
Two branches, or payments and reserves, add up to a triangle like any other.

```stet
import local/triangles { Period, Triangle }

fn main() {
  var north = Triangle<Int>.new(Period.month(2026, 1), :increments)
  north.add_diagonal(Period.month(2026, 1), [100])
  north.add_diagonal(Period.month(2026, 2), [60, 120])
  north.add_diagonal(Period.month(2026, 3), [0, 70, 90])

  var west = Triangle<Int>.new(Period.month(2026, 2), :increments)
  west.add_diagonal(Period.month(2026, 2), [7])
  west.add_diagonal(Period.month(2026, 3), [3, 4])

  Console.print("{north.combined_with(west)}")
}
```
```text
origin     0   1  2
2026-01  100  60  0
2026-02  127  73  .
2026-03   94   .  .
```
The result starts with the earlier of the two, since a branch that opened later has nothing for the
older groups. **But both have to be up to date.** If one has a calendar period that the other has
yet to add, the call fails with `Behind`, and doesn't count the other's future as zero. Add the
missing diagonals, or trim the one that's ahead with `through`.

## What's proved
The compiler proves these rules for triangles of any size. *Whole numbers* here means Ints and
Decimals. The exact statements are in laws/, and in the claims at the top of each function.

**The package's five main promises are all proved.**
1. A cell's calendar period is its origin plus its age, so any two of the three find the same cell.
   Rows, columns and diagonals list those same cells.
2. A future cell never reads as zero. A cell has an amount exactly when it's inside the triangle and
   its calendar period has been added.
3. With whole numbers, converting to running totals and back gives the same triangle, and so does
   the other way round. A conversion fails only if one of its answers doesn't fit.
4. With whole numbers, coarsening keeps the grand total, and each coarse cell has the exact amount
   of its parts. A cell or a total is too large only if it doesn't itself fit.
5. A coarse cell has an amount exactly when one of its parts has, and is then partial exactly when
   one of its parts isn't fully observed.

**So are these rules of the other calls.**
- An added diagonal reads back as it was given, and no other cell changes. A diagonal is refused
  only for a true reason, and then nothing changes.
- Converting leaves each cell observed, partial or future, as it was. With whole numbers it keeps
  the grand total, and gives the same triangle before coarsening as after, if neither overflows.
  With floats, each cell is the sum or the difference that F64 gives.
- Trimming leaves a cell as it was if the months that its diagonal counts had ended by that date,
  and otherwise makes it future. Each period begins and ends on the calendar's days for it.
- Combining gives the same triangle in either order, and each cell is the sum of the two amounts, or
  the one amount. It marks cells partial, and is refused, exactly as this page says. With whole
  numbers, the grand total is the sum of the two, if those and their sum fit.
- No call on a triangle or a forecast panics, and nor does printing one, unless memory runs out.
  That takes it as given that printing a single amount doesn't panic.

**These are proved of forecasts that aren't refused.** Where a rule compares two, one may be refused
as too large though the other isn't.
- An estimate never passes for an observation. The observed cells are exactly the triangle's, and
  only they have a `value()`. Any two coordinates find the same cell.
- No factor or cell depends on a partial cell's amount.
- An estimated total is the latest fully observed one times each factor from there, rounded once.
  Each own factor is used at its age, and estimates stop only at a missing factor or the final age.
- A group whose recorded total has moved since the final age has no amount to come.
- With whole numbers, both forms have the same factors and amounts to come, and a group's increments
  add up exactly to its running totals. The amounts to come and their sum follow exactly from the
  estimates, so they're only as precise as those.

## What's only tested
- A forecast's factors, the groups that count, the window, the exact final age and the rounding of
  estimates are compared with a model in exact fractions, which lets a half fall to either side.
- Tests check when and why a forecast is refused, and that groups of zeros before the oldest change
  no other group's forecast, unless they complete a partial first row.
- With floats, tests check when a divisor counts as zero. They also check the amounts of coarse
  cells, grand totals, estimated increments and what's to come, and when those overflow.
- Examples cover parsing and printing periods, printed tables, the wording of failures, and which
  reason a refused diagonal gets if several are true.
- The scripts in test/ try the speed, on a forecast of 9 million cells and a combined triangle of 18
  million. They also release a program that says `must not panic`, makes every call and prints the
  results.

Beside the proofs, the tests compare triangles of each type with a plain list of events, through
random series of calls. To check it all, run `stet prove` and `stet test --scripts`.

## Failures
| Failure | When you get it |
|-|-|
| `BadDiagonal` | `add_diagonal` is given any period but the next, a period that follows an unfinished one, the wrong number of values, a NaN or an infinity. |
| `WrongGrain` | You read or add with a period of another grain, or combine two grains. It names both. |
| `WrongForm` | You combine increments with running totals. It names both. |
| `Behind` | You combine two triangles, and one has yet to add a period that the other has. It names that one's next period and the other's latest. |
| `TooFine` | You coarsen a triangle to a shorter period than its own. |
| `BadChoice` | A window is below 1, or an own factor isn't finite, or its age is negative, repeated or still beyond the final age. |
| `Overflow` | A cell, a total or an amount to come that a call would return doesn't fit its type. `forecast` also fails if a running total, a factor or an estimate doesn't. |

Periods lie in the years 0 to 9999. The numbers that you pass to `Period.month` and the like, or put
in a Period yourself, are checked at run time, and it's a panic if they're out of range.

## Rare cases
### Rounding
With whole numbers, each estimated total is worked out in floats and rounded once, with halves away
from zero. So an exact half may fall to either side: in floats, 45 times 0.7 is just under 31.5, and
gives 31. An estimated increment is that total less the one before.

A triangle of floats rounds as it adds, so converting and back needn't be exact, and two grand
totals may differ.

### Floats that cancel
Floats that cancel seldom come to exactly zero. So a factor's divisor counts as zero if it's no more
than a trillionth (1e-12) of the largest running total that any group counted for it has at that age
or an earlier one, ignoring signs. But amounts that cancelled inside one cell can't be seen, whether
you added them up yourself or coarsening or combining did. What's left of them can still give a wild
factor.

### Groups of zeros
A group whose fully observed cells are all zero doesn't set the final age. It still counts before
that age, and its zeros past that age still read as observed. From the final age on, there's no
factor and no group counts.

### Combining empty or coarse triangles
An empty triangle is behind, unless both are empty, or the month that it starts in comes after the
last month that the other counts, even within one quarter or year. That branch hadn't opened yet, so
the result is the other triangle, as it was.

With coarse triangles, a cell is partial if a triangle that has it stops partway through its
calendar period, or if neither had begun by the start of its origin. So a late branch's partial
first row is whole once it's combined with a triangle that had begun by then.

### Very large amounts
These bounds are proved for whole numbers. A unit is 1 in an Int, and 0.01 in a `Decimal(2)`. If the
cells add up to less than 2^63 units with their signs ignored, you can coarsen the triangle or
convert it to running totals, and take the grand total before or after, with no overflow. Every
triangle whose amounts are within 10^9 units of zero is that small. Coarsening itself can't overflow
while every amount is within 10^16 units of zero.
