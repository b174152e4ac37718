import triangles { Amount, Forecast, Form, Period, Triangle }

pub type Usd = Decimal(2)

// This only holds numbers up to about 9.22.
pub type Tokens = Decimal(18)

pub fn period(text: Str) -> Period { Period.parse(text) else panic("{text} is a period") }

pub fn after(start: Period, count: Int) -> Period {
  start.plus(count) else panic("the tests stay inside the calendar")
}

pub fn built<T: Amount>(first: Str, form: Form, diagonals: [List<T>]) -> Triangle<T> {
  var triangle = Triangle<T>.new(period(first), form)
  for offset, values in diagonals { triangle.add_diagonal(after(period(first), offset), values) }
  triangle
}

// Asks for each cell's amount by its origin's offset and its age.
pub fn built_by<T: Amount>(
  first: Str,
  form: Form,
  size: Size,
  cell: fn(Int, Int) -> T,
) -> Triangle<T> {
  diagonals = List.filled_by(size, calendar => {
    List.filled_by(calendar + 1, origin => cell(origin, calendar - origin))
  })

  built<T>(first, form, diagonals)
}

pub fn uniform<T: Amount>(first: Str, size: Size, increment: T) -> Triangle<T> {
  built_by<T>(first, :increments, size, (_, _) => increment)
}

//          age 0   1   2
// 2025-11     10   5   0
// 2025-12     20  -7
// 2026-01     30
pub fn sample() -> Triangle<Int> {
  built<Int>("2025-11", :increments, [[10], [5, 20], [0, -7, 30]])
}

// Every increment is 1, so a coarse cell counts its observed parts.
pub fn ones(first: Str, size: Size) -> Triangle<Int> { uniform<Int>(first, size, 1) }

// Builds running totals from a row for each year from 2023.
pub fn years<T: Amount>(rows: [List<T>]) -> Triangle<T> {
  built_by<T>("2023", :running_totals, rows.size, (origin, age) => rows[origin][age])
}

pub fn claims_paid() -> Triangle<Int> { years<Int>([[100, 150, 180], [200, 330], [60]]) }

// The running totals by quarter of some months in which every increment is 10.
pub fn quarters_of_tens(first: Str, months: Size) -> Triangle<Int> {
  uniform<Int>(first, months, 10).coarsened(:quarter).to_running_totals()
}

// A forecast's rows on one line, parted by slashes.
pub fn rows_of<T: Amount>(forecast: Forecast<T>) -> Text {
  forecast.origins()
    .map(origin => forecast.row(origin).map(entry => "{entry.cell}").join(" "))
    .join(" / ")
}

// Each age's factor and how many groups counted, up to the final age.
pub fn factors<T: Amount>(forecast: Forecast<T>) -> List<(F64?, Int)> {
  List.filled_by(
    forecast.final_age() + 1,
    age => (forecast.factor(age), Int(forecast.groups_counted(age))),
  )
}

// Each group's amount to come, their sum, and the origins that it leaves out.
pub fn summary<T: Amount>(forecast: Forecast<T>) -> Text {
  amounts = forecast.origins()
    .map(origin => if forecast.to_come(origin) is some(amount) { "{amount}" } else { "?" })
  sum = forecast.sum_to_come()
  "{amounts.join(" + ")} = {sum.amount} without {sum.left_out}"
}

// Two of these don't fit in an Int.
pub const huge = 6_000_000_000_000_000_000
