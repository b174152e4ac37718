// The laws of a forecast, stated with the calls that a user makes.
part of proved

pub proof fn an_estimate_never_passes_for_an_observation<T: Amount>(
  triangle: Triangle<T>,
  window: Int?,
  own: [OwnFactor],
  origin: Period,
  age: Int,
) {
  require origin.grain == triangle.first.grain

  spec recorded = triangle.at_origin_age(origin, age)

  claim if triangle.forecast(window, own) returns forecast {
    cell = forecast.at_origin_age(origin, age)
    (cell is :observed(_)) == (recorded is :observed(_))
      and identical(cell.value(), recorded.value())
      and (cell is :outside) == (recorded is :outside)
  }
}

// Two triangles that differ only in their partial cells' amounts have the same factors and cells.
pub proof fn partial_amounts_change_no_estimate<T: Amount>(
  one: Triangle<T>,
  other: Triangle<T>,
  window: Int?,
  own: [OwnFactor],
  origin: Period,
  age: Int,
) {
  require one.differs_only_where_partial(other) and origin.grain == one.first.grain

  claim if one.forecast(window, own) returns a and other.forecast(window, own) returns b {
    have_same_factors(a, b)
      and identical(a.at_origin_age(origin, age), b.at_origin_age(origin, age))
  }

  triangles.observed_totals_agree(one, other)
  if one.forecast(window, own) returns a
      and other.forecast(window, own) returns b
      and one.to_running_totals() returns totals {
    triangles.extensions_agree(a, b, totals)
  }
}

spec fn have_same_factors<T: Amount>(a: Forecast<T>, b: Forecast<T>) -> Bool {
  a.final_age() == b.final_age() and every age: Int {
    identical(a.factor(age), b.factor(age)) and a.groups_counted(age) == b.groups_counted(age)
  }
}

pub proof fn any_two_find_the_same_forecast_cell<T: Amount>(
  forecast: Forecast<T>,
  origin: Period,
  age: Int,
  calendar: Period,
) {
  require origin.plus(age) == calendar

  claim if forecast.at_origin_age(origin, age) returns cell {
    identical(cell, forecast.at_origin_calendar(origin, calendar))
      and identical(cell, forecast.at_age_calendar(age, calendar))
  }
}

pub fn no_forecast_call_panics<T: Amount>(
  triangle: Triangle<T>,
  window: Int?,
  own: [OwnFactor],
  period: Period,
  other: Period,
  age: Int,
) {
  claim never panics

  forecast = triangle.forecast(window, own) catch _ { return }
  _ = (forecast.form(), forecast.origins(), forecast.final_age())
  _ = (forecast.factor(age), forecast.groups_counted(age))
  _ = forecast.at_origin_age(period, age) catch _ {}
  _ = forecast.at_origin_calendar(period, other) catch _ {}
  _ = forecast.at_age_calendar(age, period) catch _ {}
  _ = forecast.row(period) catch _ {}
  _ = forecast.column(age)
    .map(entry => (entry.calendar(), entry.cell.value(), entry.cell.value_or_estimate()))
  _ = forecast.diagonal(period) catch _ {}
  _ = forecast.to_come(period) catch _ {}
  _ = forecast.sum_to_come() catch _ {}
}
