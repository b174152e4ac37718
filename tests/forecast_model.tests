// Compares a forecast with a slow model of README.md's words. The model reads a triangle's cells
// as a user would, works each answer out from scratch, and keeps its fractions exact.
import triangles { Amount, BadChoice, Cell, Forecast, Form, Grain, OwnFactor, Period, Triangle }
import ./helpers { Usd, after, built, built_by }

data Fraction { above: i128, below: i128 }

fn Fraction.float(self) -> F64 { F64(@above) / F64(@below) }

type Age = Int where 0 <= it <= 6
type Halves = Int where -2 <= it <= 5
type Window = Int where 1 <= it <= 3

data Own { age: Age, halves: Halves }
data Model { totals: Triangle<Int>, window: Int?, own: List<Own> }

fn Model.cell(self, origin: Int, age: Int) -> Cell<Int> {
  @totals.at_origin_age(after(@totals.first, origin), age)
}

fn Model.final_age(self) -> Int {
  var final_age = 0
  for origin in @totals.origins() {
    observed = @totals.row(origin).filter(entry => entry.cell is :observed(_))
    if observed.all(entry => entry.cell == :observed(0)) { continue }
    for entry in observed { final_age = max(final_age, entry.age) }
  }

  while @own.any(own => own.age == final_age) { final_age += 1 }
  final_age
}

// Returns the factor at an age, and how many groups count.
fn Model.factor(self, age: Int) -> (Fraction?, Int) {
  if age >= @final_age() { return (none, 0) }
  var sums = Fraction { above: 0, below: 0 }, groups = 0
  for origin in reverse 0..@totals.size() {
    if @window == groups { break }
    if @cell(origin, age) is :observed(total) and @cell(origin, age + 1) is :observed(next) {
      sums = Fraction { above: sums.above + next, below: sums.below + total }
      groups += 1
    }
  }

  if @own.first_where(given => given.age == age) is some(own) {
    return (Fraction { above: own.halves, below: 2 }, groups)
  }

  (if sums.below == 0 { none } else { sums }, groups)
}

// Returns an observed total, or an estimated one before it's rounded.
fn Model.total(self, origin: Int, age: Int) -> Fraction? {
  if age < 0 or age > @final_age() { return none }
  if @cell(origin, age) is :observed(total) { return Fraction { above: total, below: 1 } }
  before = try @total(origin, age - 1)
  factor = try @factor(age - 1).0
  Fraction { above: before.above * factor.above, below: before.below * factor.below }
}

fn Model.recorded(self, origin: Int) -> Int? {
  List
    .filled_by(@final_age() + 1, age => @cell(origin, age))
    .filter_map(cell => cell.value_so_far())
    .last()
}

// Whether a group has a partial cell past the final age, with another total than it had then.
fn Model.has_moved_on(self, origin: Int) -> Bool {
  @totals.row(after(@totals.first, origin)).any(entry => {
    entry.age > @final_age() and entry.cell is :partial(total) and @recorded(origin) != total
  })
}

// The model's whole numbers stand for units of any type.
trait Modeled: Amount {
  of_count(count: Int) -> Self uses nothing
  is_estimate_of(self, exact: Fraction) -> Bool uses nothing
}

// An estimate is worked out in floats, so an exact half may fall to either side. The halves
// that floats do hold are tested in estimates.tests.
fn is_nearest(units: Int, exact: Fraction) -> Bool {
  2 * (exact.below * units - exact.above).abs() <= exact.below.abs()
}

Int is Modeled {
  fn of_count(count: Int) -> Int { count }
  fn is_estimate_of(self, exact: Fraction) -> Bool { is_nearest(self, exact) }
}

Usd is Modeled {
  fn of_count(count: Int) -> Usd { Usd.units(count) }
  fn is_estimate_of(self, exact: Fraction) -> Bool { is_nearest(@units, exact) }
}

F64 is Modeled {
  fn of_count(count: Int) -> F64 { F64(count) }
  fn is_estimate_of(self, exact: Fraction) -> Bool {
    (self - exact.float()).abs() <= @abs() * 1e-14
  }
}

fn expect_same_cells<T: Modeled>(forecast: Forecast<T>, model: Model) {
  for origin in -1..=model.totals.size() {
    for age in -1..=max(model.final_age() + 2, model.totals.size()) {
      cell = forecast.at_origin_age(after(model.totals.first, origin), age)
      match (model.cell(origin, age), model.total(origin, age)) {
        (:outside, _) => expect cell == :outside
        (:observed(total), _) => expect cell == :observed(T.of_count(total))
        (_, some(exact)) => expect cell is :estimated(total) and total.is_estimate_of(exact)
        (_, none) => expect cell == :unknown
      }
    }
  }
}

fn expect_same_factors<T: Modeled>(forecast: Forecast<T>, model: Model) {
  expect forecast.final_age() == model.final_age()
  for age in -1..=model.final_age() + 1 {
    (factor, groups) = model.factor(age)
    expect forecast.factor(age) == factor.map(exact => exact.float())
    expect forecast.groups_counted(age) == groups
  }
}

// `totals` is the forecast of running totals, whose cells have been compared with the model's.
fn expect_same_to_come<T: Modeled>(forecast: Forecast<T>, totals: Forecast<T>, model: Model) {
  var sum: T? = T.zero(), left_out = List<Period>()
  for offset, entry in totals.column(model.final_age()) {
    recorded = T.of_count(model.recorded(offset) else panic("every group has a cell at age 0"))
    final_total = if model.has_moved_on(offset) { none } else { entry.cell.value_or_estimate() }
    expected = final_total?.minus(recorded)
    expect forecast.to_come(entry.origin) == expected
    if expected is some(amount) { sum = sum?.plus(amount) } else { left_out.push(entry.origin) }
  }

  expect sum == forecast.sum_to_come().amount
  expect forecast.sum_to_come().left_out == left_out
}

fn expect_differences<T: Modeled>(
  forecast: Forecast<T>,
  totals: Forecast<T>,
  increments: Triangle<T>,
) {
  for origin in totals.origins() {
    row = totals.row(origin)
    for age, entry in forecast.row(origin) {
      match row[age].cell {
        :observed(_) => expect entry.cell is :observed(increment)
          and increments.at_origin_age(origin, age) == :observed(increment)
        :estimated(total) => expect entry.cell is :estimated(increment)
          and row[age - 1].cell.value_or_estimate() is some(before)
          and total.minus(before) == increment
        :unknown | :outside => expect entry.cell == row[age].cell
      }
    }
  }
}

type Count = Int where -3 <= it <= 9
type Months = Int where 0 <= it <= 15
type BranchMonths = Int where 0 <= it <= 4
type Start = january | february | march
type OwnFactors = List<Own> where it.size <= 3

data Case {
  cells: [[Count; 15]; 15],
  months: Months,
  start: Start,
  is_quarterly: Bool,
  branch_months: BranchMonths,
  window: Window?,
  own: OwnFactors,
}

// There are at most six groups, so that the model's fractions fit in an i128.
fn Case.totals<T: Modeled>(self) -> Triangle<T> {
  size = if @is_quarterly { @months } else { @months / 3 }
  diagonals = List.filled_by(
    size,
    calendar => @cells[calendar][..calendar + 1].map(count => T.of_count(count)),
  )
  months = built<T>("2026-0{Int(@start) + 1}", :running_totals, diagonals)
  if not @is_quarterly { return months }
  quarters = months.coarsened(:quarter)

  // This branch stops in the latest quarter's first month, so its groups' cells there are partial.
  count = min(@branch_months, size)
  if count == 0 { return quarters }
  latest = quarters.latest() else panic("it has a month")
  first = after(Period.containing(latest.first_day(), :month), 1 - count)
  branch = built<T>("{first}", :running_totals, diagonals[..count])
  quarters.combined_with(branch.coarsened(:quarter))
}

fn Case.own_factors(self) -> List<OwnFactor> {
  @own.map(given => OwnFactor { age: given.age, factor: F64(given.halves) / 2.0 })
}

// Starts a triangle at the beginning of a period, with zeros for the groups that it lacked.
fn with_zeros_from<T: Amount>(triangle: Triangle<T>, first: Period) -> Triangle<T> {
  size = triangle.first.number + triangle.size() - first.number
  triangle.combined_with(built_by<T>("{first}", triangle.form, size, (_, _) => T.zero()))
}

fn with_whole_first_row<T: Amount>(triangle: Triangle<T>) -> Triangle<T> {
  with_zeros_from(triangle, triangle.first)
}

// Puts some groups of zeros before the oldest, one at a time.
fn after_zeros<T: Amount>(triangle: Triangle<T>, groups: Size) -> Triangle<T> {
  var longer = copy triangle
  for _ in 0..groups { longer = with_zeros_from(longer, after(longer.first, -1)) }
  longer
}

fn compare<T: Modeled>(case: Case, zeros: Size) {
  model = Model {
    totals: after_zeros(case.totals<Int>(), zeros),
    window: case.window,
    own: case.own,
  }

  own = case.own_factors()
  triangle = after_zeros(case.totals<T>(), zeros)
  bad_ages = own
    .map(given => given.age)
    .filter(age => age > model.final_age() or own.count(given => given.age == age) > 1)
  if not bad_ages.is_empty() {
    expect triangle.forecast(case.window, own) fails BadChoice(reason)
      and reason is :repeated_age(age) | :beyond_final_age(age)
      and bad_ages.has(age)
    return
  }

  totals = triangle.forecast(case.window, own)
  increments = triangle.to_increments().forecast(case.window, own)
  expect_same_cells(totals, model)
  expect_differences(increments, totals, triangle.to_increments())
  for forecast in [totals, increments] {
    expect_same_factors(forecast, model)
    expect_same_to_come(forecast, totals, model)
  }
}

fn compare_each_type(case: Case, zeros: Size = 0) {
  // Many sets of own factors are refused, so each triangle is tried with fewer of them too.
  for count in 0..=case.own.size {
    fewer = Case { ..case, own: case.own[..count] }
    compare<Int>(fewer, zeros)
    compare<Usd>(fewer, zeros)
    compare<F64>(fewer, zeros)
  }
}

test "a forecast agrees with the model, in both forms" (case: Case) {
  compare_each_type(Case { ..case, branch_months: 0 })
}

test "a forecast of combined quarters agrees with the model" (case: Case) {
  compare_each_type(Case { ..case, is_quarterly: true })
}

type Zeros = Int where 1 <= it <= 3

test "a forecast that starts with groups of zeros agrees with the model" (
  case: Case,
  zeros: Zeros,
) {
  compare_each_type(case, zeros)
}

fn expect_zeros_to_change_nothing<T: Amount>(triangle: Triangle<T>, case: Case, zeros: Zeros) {
  earlier = after_zeros(triangle, zeros)
  before = triangle.forecast(case.window, case.own_factors()) catch BadChoice(refusal) {
    expect earlier.forecast(case.window, case.own_factors()) fails BadChoice(reason)
      and reason == refusal
    return
  }

  forecast = earlier.forecast(case.window, case.own_factors())
  for origin in triangle.origins() {
    expect forecast.row(origin) == before.row(origin)
    expect forecast.to_come(origin) == before.to_come(origin)
  }

  expect forecast.sum_to_come().amount == before.sum_to_come().amount
}

test "groups of zeros before the oldest change no other group's forecast" (
  case: Case,
  zeros: Zeros,
) {
  whole = with_whole_first_row(case.totals<Int>())
  floats = with_whole_first_row(case.totals<F64>())
  for count in 0..=case.own.size {
    fewer = Case { ..case, own: case.own[..count] }
    expect_zeros_to_change_nothing(whole, fewer, zeros)
    expect_zeros_to_change_nothing(whole.to_increments(), fewer, zeros)
    expect_zeros_to_change_nothing(floats, fewer, zeros)
  }
}
