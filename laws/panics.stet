// The laws that no call panics.
part of proved

// The other claims are about calls that return or fail. This shows that there's no other ending.
// Each method also claims it for itself, since that's what an importer's `must not panic` reads.
pub fn no_call_panics<T: Amount>(
  edit triangle: Triangle<T>,
  second: Triangle<T>,
  period: Period,
  other: Period,
  age: Int,
  date: time.Date,
  grain: Grain,
  values: [T],
) {
  claim never panics

  _ = Triangle<T>.new(period, triangle.form)
  _ = triangle.latest()
  _ = triangle.origins()
  _ = triangle.at_origin_age(period, age) catch _ {}
  _ = triangle.at_origin_calendar(period, other) catch _ {}
  _ = triangle.at_age_calendar(age, period) catch _ {}
  _ = triangle.row(period) catch _ {}
  _ = triangle.column(age)
    .map(entry => (entry.calendar(), entry.cell.value(), entry.cell.value_so_far()))
  _ = triangle.diagonal(period) catch _ {}
  _ = triangle.to_running_totals() catch _ {}
  _ = triangle.to_increments() catch _ {}
  _ = triangle.as_of(date)
  _ = triangle.through(period)
  _ = triangle.coarsened(grain) catch _ {}
  _ = triangle.combined_with(second) catch _ {}
  _ = triangle.grand_total() catch _ {}
  triangle.add_diagonal(period, values) catch _ {}
}

pub fn no_forecast_call_panics<T: Amount>(
  triangle: Triangle<T>,
  window: Int?,
  own: [OwnFactor],
  period: Period,
  other: Period,
  age: Int,
) {
  claim never panics

  forecast = triangle.forecast(window, own) catch _ { return }
  _ = (forecast.form(), forecast.origins(), forecast.final_age())
  _ = (forecast.factor(age), forecast.groups_counted(age))
  _ = forecast.at_origin_age(period, age) catch _ {}
  _ = forecast.at_origin_calendar(period, other) catch _ {}
  _ = forecast.at_age_calendar(age, period) catch _ {}
  _ = forecast.row(period) catch _ {}
  _ = forecast.column(age)
    .map(entry => (entry.calendar(), entry.cell.value(), entry.cell.value_or_estimate()))
  _ = forecast.diagonal(period) catch _ {}
  _ = forecast.to_come(period) catch _ {}
  _ = forecast.sum_to_come() catch _ {}
}

// Those take Amount's own functions to return, as these do. decimals_add_exactly covers the rest.
pub fn no_amount_panics(count: (Int, Int), rate: (F64, F64), units: F64) {
  claim never panics

  use_amounts(count.0, count.1, units)
  use_amounts(rate.0, rate.1, units)
}

fn use_amounts<T: Amount>(a: T, b: T, units: F64) {
  _ = (T.zero(), a.is_valid(), a.plus(b), a.minus(b), a.float_units(), T.from_float_units(units))
}
