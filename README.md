# triangles
A Stet package for tables by origin and age, such as customer retention, insurance claims or class
enrollments. A group's *origin* is the period in which it began, and its *age* is 0 in that period.
A cell's *calendar period* is its origin plus its age. You add a diagonal for each calendar period,
and the cells that haven't happened yet are `:future`, never zero. A forecast estimates them.

Add the package with `stet add PATH local/triangles`, where PATH is this folder.

```stet
import local/triangles { Period, Triangle }

fn main() {
  january = Period.month(2026, 1)
  var orders = Triangle<Int>.new(january, :increments)

  // A diagonal has a value for each origin, oldest first.
  orders.add_diagonal(january, [100])
  orders.add_diagonal(Period.month(2026, 2), [60, 120])
  orders.add_diagonal(Period.month(2026, 3), [0, 70, 90])
  orders.add_diagonal(Period.month(2026, 4), [30, 50, 40, 110])

  match orders.at_origin_age(january, 4) {
    :observed(count) => Console.print("{count} orders")
    :partial(count) => Console.print("{count} orders so far")
    :future => Console.print("too soon to say")
    :outside => Console.print("no such cell")
  }

  Console.print("{orders.to_running_totals()}")
  Console.print("{orders.coarsened(:quarter)}")
}
```
```text
too soon to say
origin     0    1    2    3
2026-01  100  160  160  190
2026-02  120  190  240    .
2026-03   90  130    .    .
2026-04  110    .    .    .
origin      0     1
2026-Q1   440  *120
2026-Q2  *110     .
```
A `.` is the future, and a `*` marks a partial cell. demo/main.stet is a longer program, with money.

## The calls
A `Triangle<T>` holds Ints, any Decimal type without a `where`, or finite F64s. Only `add_diagonal`
changes one, and the other calls return a new value. Each takes time in proportion to the cells that
it reads.

| Call | What it does |
|-|-|
| `Triangle<T>.new(first, form)` | Makes an empty triangle of `:increments` or `:running_totals`, whose periods are as long as `first`. |
| `add_diagonal(calendar, values)` | Records the whole of the next period. It fails with `BadDiagonal` for a repeated or skipped period, the wrong number of values, a NaN or an infinity, or a period that follows an unfinished one. |
| `at_origin_age`, `at_origin_calendar`, `at_age_calendar` | Return the cell at those two coordinates. |
| `row(origin)`, `column(age)`, `diagonal(calendar)` | Read by group, by age or by calendar period, future cells included. Each entry has `origin`, `age`, `calendar()` and `cell`. |
| `first`, `form`, `size()`, `latest()`, `origins()` | Say what the triangle covers. |
| `to_running_totals()`, `to_increments()` | Convert it, unless it has that form already. |
| `as_of(date)`, `through(period)` | Trim it to the diagonals that were known at the end of that day or period. |
| `coarsened(grain)` | Regroups it by `:quarter` or `:year`, in either form. It fails with `TooFine` for a shorter period than its own. |
| `combined_with(other)` | Adds two triangles of one grain and form, cell by cell. |
| `grand_total()` | Adds up all the increments, or the latest diagonal of running totals. |

A cell's `value()` is none unless it's fully observed, and `value_so_far()` accepts a partial one
too. A call fails with `Overflow` if a total or a cell that it would return doesn't fit its type.
Reading or adding with a period of another grain fails with `WrongGrain`.

A period is `Period.month(2026, 3)`, `Period.quarter(2026, 1)` or `Period.year(2026)`, in the years
0 to 9999. For outside input, use `Period.parse("2026-Q1")` or `Period.containing(date, :month)`.
It has `plus(count)`, `first_day()` and `last_day()`.

**Coarsening** sends each cell to the coarse cell that holds its origin and its calendar period. So
what March's group did in April is at age 1 of the first quarter. The latest diagonal is partial if
its quarter or year is unfinished, and the first row is partial if the triangle starts partway
through one. That row stays partial in any diagonals that you add later. A cell with no observed
part is still future.

## Combining
Two branches, or payments and reserves, add up to a triangle like any other.

```stet
import local/triangles { Period, Triangle }

fn main() {
  var north = Triangle<Int>.new(Period.month(2026, 1), :increments)
  north.add_diagonal(Period.month(2026, 1), [100])
  north.add_diagonal(Period.month(2026, 2), [60, 120])
  north.add_diagonal(Period.month(2026, 3), [0, 70, 90])

  var west = Triangle<Int>.new(Period.month(2026, 2), :increments)
  west.add_diagonal(Period.month(2026, 2), [7])
  west.add_diagonal(Period.month(2026, 3), [3, 4])

  Console.print("{north.combined_with(west)}")
}
```
```text
origin     0   1  2
2026-01  100  60  0
2026-02  127  73  .
2026-03   94   .  .
```
The result starts with the earlier of the two, since a branch that opened later has nothing for the
older groups. **But both have to be up to date.** If one has a calendar period that the other has
yet to add, the call fails with `Behind`, and doesn't count the other's future as zero. Add the
missing diagonals, or trim the one that's ahead with `through`. An empty triangle is behind too,
unless both are empty, or the month that it starts in comes after the last month that the other
counts, even within one quarter or year. That branch hadn't opened yet, so the result is the other
triangle, as it was.

It fails with `WrongGrain` or `WrongForm` if those differ, naming both, and with `Overflow` if a
cell doesn't fit its type. With coarse triangles, a cell is partial if a triangle that has it stops
partway through its calendar period, or if neither had begun by the start of its origin.

## Forecasts
A forecast says what each group will come to, if it grows as the older ones did.

```stet
import local/triangles { OwnFactor, Period, Triangle }

fn main() {
  var paid = Triangle<Int>.new(Period.year(2023), :running_totals)
  paid.add_diagonal(Period.year(2023), [100])
  paid.add_diagonal(Period.year(2024), [150, 200])
  paid.add_diagonal(Period.year(2025), [180, 330, 60])

  forecast = paid.forecast()
  sum = forecast.sum_to_come()
  Console.print("{forecast}")
  Console.print("{sum.amount} to come, leaving out {sum.left_out.size} groups")

  // Go by the newest group at each age, and expect a quarter more after age 2.
  tail = OwnFactor { age: 2, factor: 1.25 }
  Console.print("{paid.forecast(window: 1, own_factors: [tail])}")
}
```
```text
origin    0    1     2
2023    100  150   180
2024    200  330  ~396
2025     60  ~96  ~115
121 to come, leaving out 0 groups
origin    0    1     2     3
2023    100  150   180  ~225
2024    200  330  ~396  ~495
2025     60  ~99  ~119  ~149
```
A `~` marks an estimate, and a `?` is unknown.

**Head counts, such as active customers, belong in `:running_totals`,** though they fall. Each is
where its group stands at that age. As `:increments` they'd be added up, and you would forecast
customer-months and not customers.

A forecast is worked out on running totals, and has its triangle's form. A group counts at an age if
its cells there and at the next age are fully observed. The *factor* is the sum of those groups'
totals at the next age, divided by their sum at this one, and there's none if that's zero. The
*final age* is the greatest age of any fully observed cell, or 0, passing over each group whose
fully observed cells are all zero. Such a group still counts before the final age, and its zeros
past that age still read as observed. From the final age on, there's no factor and no group counts.

**Floats that cancel** seldom come to exactly zero. So their divisor counts as zero if it's no more
than a trillionth (1e-12) of the largest running total that any group counted for it has at that age
or an earlier one, ignoring signs. But amounts that cancelled inside one cell can't be seen, whether
you added them up yourself or coarsening or combining did. What's left of them can still give a wild
factor. Ints and Decimals are exact, so keep money in those.

A cell is `:observed` or `:outside` just as it is in the triangle. A future or partial one is
`:estimated`, as its group's latest fully observed total times each factor from there. It's
`:unknown` if there's no such total, a factor is missing or it's past the final age. With Ints and
Decimals, each estimated total is worked out in floats and rounded once, with halves away from zero.
An estimated increment is that total less the one before.

| Call | What it does |
|-|-|
| `triangle.forecast(window, own_factors)` | Makes a `Forecast<T>`, in time proportional to its cells. Both choices are optional. |
| `factor(age)`, `groups_counted(age)` | Return the factor from that age to the next, if any, and how many groups counted. |
| `final_age()`, `form()`, `origins()` | Say what the forecast covers. |
| `at_origin_age`, `at_origin_calendar`, `at_age_calendar`, `row`, `column`, `diagonal` | Read it as a triangle is read. A row ends at the final age. A cell's `value()` is none unless it's observed, and `value_or_estimate()` accepts an estimate too. |
| `to_come(origin)` | Returns the group's total at the final age, less its latest recorded total, partial or not. It's none if the first is unknown, or if the group has a partial cell past the final age and its running total has moved since that age. |
| `sum_to_come()` | Returns the sum of the known amounts as `amount`, and the other origins as `left_out`. |

A `window` of N uses only the newest N groups that count at each age. An own factor replaces the one
at its age or fills a gap, and one at the final age moves the final age on by one. `forecast` fails
with `BadChoice` for a window below 1, or for an own factor that isn't finite or whose age is
negative, repeated or still beyond the final age. It fails with `Overflow` if a running total, a
factor or an estimate doesn't fit its type. `to_come` and `sum_to_come` do if an amount or their sum
doesn't.

## What's proved
The proofs hold for triangles of any size. The laws about several calls are in proved.stet,
proved_combining.stet and proved_forecasts.stet.

**For Ints, Decimals and floats**
- Any two of origin, age and calendar period find the same cell. Rows, columns and diagonals list
  those same cells.
- A cell has an amount exactly when it's inside the triangle and its calendar period has been added.
  Its `value()` is none exactly when it's partial, future or outside. Only a triangle that has been
  coarsened, or combined from one that was, has partial cells.
- An added diagonal reads back as it was given, and no other cell changes. The next diagonal is
  accepted if it has a finite value for each origin and doesn't follow an unfinished period.
- A refused diagonal changes nothing. The reason that's given is true, and names the right period.
- Converting leaves each cell observed, partial or future, as it was.
- Trimming to a date or a period leaves a cell as it was if the months that its diagonal counts had
  ended by then, and otherwise makes it future. The form and the first period stay as they were.
- A coarse cell has an amount exactly when one of its parts has, and is then partial exactly when
  one of its parts isn't fully observed.
- Combining gives the same triangle in either order. Each cell is the sum of the two amounts, as
  their type adds, or the one amount. It's future exactly when it's future in one of the two, and
  partial exactly as [Combining](#combining) says. The one exception is a branch that hadn't opened
  yet, which leaves the other triangle as it was, partial cells included.
- Trimming a combined triangle keeps no cell that either of the two would lose at that date.
- If two triangles combine, neither is behind once both are coarsened.
- Combining is refused exactly for different grains, different forms, a triangle that's behind or a
  cell that doesn't fit. It gives the first of those that applies, and names the right grains, forms
  or periods.
- A month, quarter or year begins and ends on the calendar's days for it.
- No call on a triangle or a forecast panics, and nor does printing one, unless memory runs out. That
  takes it as given that printing a single amount doesn't panic.

**For Ints and Decimals**, whose sums are exact. A unit is 1 in an Int, and 0.01 in a `Decimal(2)`.
- Converting to running totals and back, or the other way round, gives the same triangle. A
  conversion fails only if one of its answers doesn't fit.
- Each coarse cell has the exact amount of its parts, and the grand total is the exact sum.
  They overflow only if that cell or that total doesn't fit, whatever the order of the amounts.
- A triangle that has a grand total has the same one once it's been coarsened or converted.
- A combined triangle's grand total is the sum of the two grand totals, if those and their sum fit.
- Converting and then coarsening gives the same triangle as the other order, if neither overflows.
- If the cells add up to less than 2^63 units with their signs ignored, you can coarsen the triangle
  or convert it to running totals, and take the grand total before or after, with no overflow.
  Every triangle whose amounts are within 10^9 units of zero is that small.
- Coarsening itself also can't overflow while every amount is within 10^16 units of zero.

These are proved once, for any type that counts in whole units. Int, and each Decimal from
`Decimal(0)` to `Decimal(18)`, are proved to be such types.

**For floats**, a running total is the previous one plus the increment, and an increment is the
difference of two totals, each rounded as F64 rounds it. A conversion fails only if one of those
isn't finite. Floats round, so a round trip needn't be exact, and two grand totals may differ.

**For forecasts** that aren't refused. Where a rule compares two, one may be refused as too large
though the other isn't.
- A cell is observed or outside exactly where it is in the triangle, with the same amount. Only an
  observed one has a `value()`.
- Triangles that differ only in their partial cells' amounts have the same factors and cells.
- Any two coordinates find the same cell, and rows, columns and diagonals list those cells.
- An estimated total is the latest fully observed one times each factor from there, multiplied as
  floats and rounded once. A group's estimates stop only at a missing factor or the final age.
- Each own factor is the one that's used at its age. Only a group of zeros has an observed cell past
  the final age.
- A group whose recorded total has moved since the final age has no amount to come.
- With Ints and Decimals, both forms have the same factors, kinds of cell and amounts to come, and a
  group's increments add up exactly to its running totals.
- With Ints and Decimals, an amount to come is exactly the group's total at the final age less its
  recorded one, so it's only as precise as that estimate. The sum adds those amounts exactly, and
  names the origins whose amounts are unknown. Only an amount or a sum that doesn't fit is refused.

**Only tested**
- A forecast's worked-out factors, what `factor` returns, which groups count, the window, the exact
  final age, and which way an estimate rounds. The tests compare these with a model in exact
  fractions, but let a half fall to either side: in floats, 45 times 0.7 is just under 31.5, and
  gives 31.
- That groups of zeros before the oldest change no other group's estimates or amount to come.
- When a divisor of floats counts as zero. The tests also compare tenths as floats and as Decimals.
- When a forecast is refused, and with which reason.
- With floats, the amounts of coarse cells, grand totals, estimated increments and what's to come,
  and when those overflow.
- That forecasting and combining take time in proportion to the cells. The scripts in test/ make a
  forecast of 9 million cells and a combined triangle of 18 million.
- That a program that says `must not panic` can make the calls and print their results, which
  test/importer.sh and test/printed_forecast.sh try.
- Parsing and printing periods, printed tables, and the wording of failures.
- Which reason a refused diagonal gets if several are true.

The tests also compare triangles of Ints, Decimals and floats with a plain list of events, through
random series of calls.

**Checked at run time** are the year, month and quarter that you pass to `Period.month` and the
like, and the number in a Period that you build yourself. They panic if they're out of range.
