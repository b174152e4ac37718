// Forecasting what each group will come to.
part of triangles

pub type Forecast<T: Amount> {
  triangle: Triangle<T>,
  steps: List<Step>,

  // Each group's running totals from age 0, whatever the form. The observed ones come first and
  // then the estimated, which end at the final age or where they become unknown. Only a group of
  // zeros can have observed ones past the final age.
  totals: List<List<T>>,

  // Each group's latest recorded total, partial or not. It may be past the final age.
  recorded: List<T>,
}
  claim @totals.size == @triangle.size() and @recorded.size == @triangle.size()
  claim every origin, row in @totals {
    if @triangle.observed_ages(origin) == 0 { row.size == 0 }
  }

  claim if @triangle.form is :increments { @triangle.can_subtract(@totals) }

// Forecasts each group from the way that the older ones grew. With a window, each factor comes from
// only that many groups, the newest that count. An own factor replaces the one at its age, or fills
// a gap, and one at the final age moves the final age on by one.
pub fn Triangle.forecast(self, window: Int? = none, own_factors: [OwnFactor] = []) -> Forecast<T>
    fails BadChoice | Overflow {
  claim never panics
  claim if succeeds { identical(result.triangle, self) }

  // The factors and the estimates come from the fully observed running totals, and nothing else.
  claim if succeeds {
    @to_running_totals() returns converted
      and projection.steps_of(converted.observed_rows(), window, own_factors) returns worked_out
      and identical(result.steps, worked_out)
      and result.extends(converted.observed_rows())
      and identical(result.recorded, converted.latest_amounts())
  }

  running = @to_running_totals()
  observed = running.observed_rows()
  steps = projection.steps_of(observed, window, own_factors)
  totals = observed.map(row => projection.extended(row, steps))
  if @form is :increments and not @estimated_increments_fit(totals) { fail Overflow {} }
  Forecast { triangle: self, steps, totals, recorded: running.latest_amounts() }
}

// Whether each group's totals are its observed ones, carried on by this forecast's factors.
pub spec fn Forecast.extends(self, observed: [List<T>]) -> Bool {
  observed.size == @totals.size and every origin, row in observed {
    (row.size <= @steps.size + 1 or projection.are_zeros(row))
      and projection.extended(row, @steps) returns totals
      and identical(@totals[origin], totals)
      and totals.size >= row.size
      and every age, total in row { identical(totals[age], total) }
  }
}

// This is checked as a forecast is made, so that reading a cell can't overflow.
fn Triangle.estimated_increments_fit(self, totals: [List<T>]) -> Bool {
  require totals.size == @size()
  claim result == @can_subtract(totals)

  for origin, row in totals {
    for age in max(@observed_ages(origin), 1)..row.size {
      if row[age].minus(row[age - 1]) is none { return false }
    }
  }

  true
}

// Whether each estimated total, less the total before it, fits in its type.
spec fn Triangle.can_subtract(self, totals: [List<T>]) -> Bool {
  require totals.size == @size()

  every origin, row in totals {
    every age in max(@observed_ages(origin), 1)..row.size {
      row[age].minus(row[age - 1]) is not none
    }
  }
}

// Returns each group's fully observed amounts, from age 0.
fn Triangle.observed_rows(self) -> List<List<T>> {
  claim result.size == @size()
  claim every origin, row in result {
    row.size == @observed_ages(origin)
      and every age, value in row { identical(value, @diagonals[origin + age][origin]) }
  }

  List.filled_by(@size(), origin => {
    List.filled_by(@observed_ages(origin), age => @diagonals[origin + age][origin])
  })
}

// How many of a group's cells are fully observed. They're always its youngest.
fn Triangle.observed_ages(self, origin: Size) -> Size {
  require origin < @size()

  if origin == 0 and @missing_at_start > 0 { return 0 }
  latest_age = @size() - 1 - origin
  if latest_age < @unfinished_groups() { latest_age } else { latest_age + 1 }
}

// Returns each group's latest amount, partial or not.
fn Triangle.latest_amounts(self) -> List<T> {
  claim result.size == @size()
  claim every origin, value in result { identical(value, @diagonals[@size() - 1][origin]) }

  @diagonals.last() else []
}

pub fn Forecast.form(self) -> Form { @triangle.form }

// Returns the triangle's origins, oldest first.
pub fn Forecast.origins(self) -> List<Period> {
  claim never panics

  @triangle.origins()
}

// The age at which the forecast's rows end.
pub fn Forecast.final_age(self) -> Size { @steps.size }

// Returns the factor that takes a group from an age to the next, if there is one.
pub fn Forecast.factor(self, age: Int) -> F64? {
  claim never panics

  (try @steps.get(age)).factor
}

// Returns how many groups count toward the factor at an age, within the window if there is one.
// They count even if an own factor replaces theirs, but none does from the final age on.
pub fn Forecast.groups_counted(self, age: Int) -> Size {
  claim never panics

  if @steps.get(age) is some(step) { step.groups_counted } else { 0 }
}

// Whether two triangles have the same form, the same partial cells and the same observed amounts.
pub spec fn Triangle.differs_only_where_partial(self, other: Triangle<T>) -> Bool {
  @form == other.form and @has_shape_of(other) and every calendar in 0..@size() {
    every origin in 0..=calendar {
      if @cell(Place { origin, age: calendar - origin }) is :observed(value) {
        identical(value, other.diagonals[calendar][origin])
      }
    }
  }
}
