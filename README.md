# triangles
A Stet package for tables by origin and age, such as customer retention, insurance claims or class
enrollments. A group's *origin* is the period in which it began, and its *age* is 0 in that period.
A cell's *calendar period* is its origin plus its age. You add a diagonal for each calendar period,
and the cells that haven't happened yet are `:future`, never zero.

Add the package with `stet add PATH local/triangles`, where PATH is this folder.

```stet
import local/triangles { Period, Triangle }

fn main() {
  january = Period.month(2026, 1)
  var orders = Triangle<Int>.new(january, :increments)

  // A diagonal has a value for each origin, oldest first.
  orders.add_diagonal(january, [100])
  orders.add_diagonal(Period.month(2026, 2), [60, 120])
  orders.add_diagonal(Period.month(2026, 3), [0, 70, 90])
  orders.add_diagonal(Period.month(2026, 4), [30, 50, 40, 110])

  match orders.at_origin_age(january, 4) {
    :observed(count) => Console.print("{count} orders")
    :partial(count) => Console.print("{count} orders so far")
    :future => Console.print("too soon to say")
    :outside => Console.print("no such cell")
  }

  Console.print("{orders.to_running_totals()}")
  Console.print("{orders.coarsened(:quarter)}")
}
```
```text
too soon to say
origin     0    1    2    3
2026-01  100  160  160  190
2026-02  120  190  240    .
2026-03   90  130    .    .
2026-04  110    .    .    .
origin      0     1
2026-Q1   440  *120
2026-Q2  *110     .
```
A `.` is the future, and a `*` marks a partial cell. demo/main.stet is a longer program, with money.

## The calls
A `Triangle<T>` holds Ints, any Decimal type without a `where`, or finite F64s. Only `add_diagonal`
changes one, and the other calls return a new value. Each takes time in proportion to the cells that
it reads.

| Call | What it does |
|-|-|
| `Triangle<T>.new(first, form)` | Makes an empty triangle of `:increments` or `:running_totals`, whose periods are as long as `first`. |
| `add_diagonal(calendar, values)` | Records the whole of the next period. It fails with `BadDiagonal` for a repeated or skipped period, the wrong number of values, a NaN or an infinity, or a period that follows an unfinished one. |
| `at_origin_age`, `at_origin_calendar`, `at_age_calendar` | Return the cell at those two coordinates. |
| `row(origin)`, `column(age)`, `diagonal(calendar)` | Read by group, by age or by calendar period, future cells included. Each entry has `origin`, `age`, `calendar()` and `cell`. |
| `first`, `form`, `size()`, `latest()`, `origins()` | Say what the triangle covers. |
| `to_running_totals()`, `to_increments()` | Convert it, unless it has that form already. |
| `as_of(date)`, `through(period)` | Trim it to the diagonals that were known at the end of that day or period. |
| `coarsened(grain)` | Regroups it by `:quarter` or `:year`, in either form. It fails with `TooFine` for a shorter period than its own. |
| `grand_total()` | Adds up all the increments, or the latest diagonal of running totals. |

A cell's `value()` is none unless it's fully observed, and `value_so_far()` accepts a partial one
too. A call fails with `Overflow` if a total or a cell that it would return doesn't fit its type.
Reading or adding with a period of another grain fails with `WrongGrain`.

A period is `Period.month(2026, 3)`, `Period.quarter(2026, 1)` or `Period.year(2026)`, in the years
0 to 9999. For outside input, use `Period.parse("2026-Q1")` or `Period.containing(date, :month)`.
It has `plus(count)`, `first_day()` and `last_day()`.

**Coarsening** sends each cell to the coarse cell that holds its origin and its calendar period. So
what March's group did in April is at age 1 of the first quarter. The latest diagonal is partial if
its quarter or year is unfinished, and the first row is partial if the triangle starts partway
through one. That row stays partial in any diagonals that you add later. A cell with no observed
part is still future.

## What's proved
The proofs hold for triangles of any size. The laws about several calls are in proved.stet.

**For Ints, Decimals and floats**
- Any two of origin, age and calendar period find the same cell. Rows, columns and diagonals list
  those same cells.
- A cell has an amount exactly when it's inside the triangle and its calendar period has been added.
  Its `value()` is none exactly when it's partial, future or outside. Only a triangle that has been
  coarsened has partial cells.
- An added diagonal reads back as it was given, and no other cell changes. The next diagonal is
  accepted if it has a finite value for each origin and doesn't follow an unfinished period.
- A refused diagonal changes nothing. The reason that's given is true, and names the right period.
- Converting leaves each cell observed, partial or future, as it was.
- Trimming to a date or a period leaves a cell as it was if the months that its diagonal counts had
  ended by then, and otherwise makes it future. The form and the first period stay as they were.
- A coarse cell has an amount exactly when one of its parts has, and is then partial exactly when
  one of its parts isn't fully observed.
- A month, quarter or year begins and ends on the calendar's days for it.
- No call on a triangle panics, short of running out of memory. That leaves out printing. A program
  that says `must not panic` can make these calls, which test/importer.sh tries.

**For Ints and Decimals**, whose sums are exact. A unit is 1 in an Int, and 0.01 in a `Decimal(2)`.
- Converting to running totals and back, or the other way round, gives the same triangle. A
  conversion fails only if one of its answers doesn't fit.
- Each coarse cell has the exact amount of its parts, and the grand total is the exact sum.
  They overflow only if that cell or that total doesn't fit, whatever the order of the amounts.
- A triangle that has a grand total has the same one once it's been coarsened or converted.
- Converting and then coarsening gives the same triangle as the other order, if neither overflows.
- If the cells add up to less than 2^63 units with their signs ignored, nothing overflows in
  coarsening, or in the grand total before or after it. That's so for every triangle whose amounts
  are within 10^9 units of zero. If the cells are increments, their running totals and the grand
  total of those can be had too.
- Coarsening itself also can't overflow while every amount is within 10^16 units of zero.

These are proved once, for any type that counts in whole units. Int, and each Decimal from
`Decimal(0)` to `Decimal(18)`, are proved to be such types.

**For floats**, a running total is the previous one plus the increment, and an increment is the
difference of two totals, each rounded as F64 rounds it. A conversion fails only if one of those
isn't finite. Floats round, so a round trip needn't be exact, and two grand totals may differ.

**Only tested**
- The amounts in a coarse cell or a grand total of floats, and when those overflow.
- Parsing and printing periods, printed tables, and the wording of failures.
- Which reason a refused diagonal gets if several are true.

The tests also compare triangles of Ints, Decimals and floats with a plain list of events, through
random series of calls.

**Checked at run time** are the year, month and quarter that you pass to `Period.month` and the
like, and the number in a Period that you build yourself. They panic if they're out of range.
