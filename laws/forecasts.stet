// The laws of a forecast, stated with the calls that a user makes.
part of proved

pub proof fn an_estimate_never_passes_for_an_observation<T: Amount>(
  triangle: Triangle<T>,
  window: Int?,
  own: [OwnFactor],
  origin: Period,
  age: Int,
) {
  require origin.grain == triangle.first.grain

  spec recorded = triangle.at_origin_age(origin, age)

  claim if triangle.forecast(window, own) returns forecast {
    cell = forecast.at_origin_age(origin, age)
    (cell is :observed(_)) == (recorded is :observed(_))
      and identical(cell.value(), recorded.value())
      and (cell is :outside) == (recorded is :outside)
  }
}

// Two triangles that differ only in their partial cells' amounts have the same factors and cells.
pub proof fn partial_amounts_change_no_estimate<T: Amount>(
  one: Triangle<T>,
  other: Triangle<T>,
  window: Int?,
  own: [OwnFactor],
  origin: Period,
  age: Int,
) {
  require one.differs_only_where_partial(other) and origin.grain == one.first.grain

  claim if one.forecast(window, own) returns a and other.forecast(window, own) returns b {
    have_same_factors(a, b)
      and identical(a.at_origin_age(origin, age), b.at_origin_age(origin, age))
  }

  triangles.observed_totals_agree(one, other)
}

// Increments that were made from running totals convert back to them, so this covers converting in
// either direction.
pub proof fn both_forms_give_the_same_forecast<T: Amount>(
  increments: Triangle<T>,
  window: Int?,
  own: [OwnFactor],
  origin: Period,
  age: Size,
) {
  require is_whole<T>()
    and increments.form is :increments
    and origin.grain == increments.first.grain

  claim if increments.to_running_totals() returns totals
      and increments.forecast(window, own) returns of_increments
      and totals.forecast(window, own) returns of_totals {
    have_same_factors(of_increments, of_totals)
      and adds_up(of_increments, of_totals, origin, age)
      and if of_totals.to_come(origin) returns to_come {
        identical(of_increments.to_come(origin), to_come)
      }
  }

  if increments.to_running_totals() returns totals
      and increments.forecast(window, own) returns of_increments
      and totals.forecast(window, own) returns of_totals {
    triangles.extensions_agree(of_increments, of_totals, totals)
    triangles.totals_begin_as_observed(of_totals, totals)
    prove of_totals.is_totals_of(of_increments)
    increments_add_up(of_increments, of_totals, origin, age)
  }
}

// Whether a cell is of the same kind in both forecasts, and the increments up to it make its total.
spec fn adds_up<T: Amount>(
  increments: Forecast<T>,
  totals: Forecast<T>,
  origin: Period,
  age: Size,
) -> Bool {
  increments.at_origin_age(origin, age) returns increment
    and totals.at_origin_age(origin, age) returns cell
    and match cell {
      :observed(total) =>
        increment is :observed(_) and total.exact_units() == row_sum(increments, origin, age)
      :estimated(total) =>
        increment is :estimated(_) and total.exact_units() == row_sum(increments, origin, age)
      :unknown => increment is :unknown
      :outside => increment is :outside
    }
}

// The sum of a group's observed and estimated cells, from age 0 to an age.
spec fn row_sum<T: Amount>(forecast: Forecast<T>, origin: Period, age: Size) -> Int {
  decreases age

  before = if age == 0 { 0 } else { row_sum(forecast, origin, age - 1) }
  if forecast.at_origin_age(origin, age) returns cell
      and cell.value_or_estimate() is some(increment) {
    before + increment.exact_units()
  } else {
    before
  }
}

proof fn increments_add_up<T: Amount>(
  increments: Forecast<T>,
  totals: Forecast<T>,
  origin: Period,
  age: Size,
) {
  require T.is_exact
    and totals.is_totals_of(increments)
    and increments.at_origin_age(origin, age) returns _
  decreases age

  claim adds_up(increments, totals, origin, age)

  if age > 0 { increments_add_up(increments, totals, origin, age - 1) }
}

spec fn have_same_factors<T: Amount>(a: Forecast<T>, b: Forecast<T>) -> Bool {
  a.final_age() == b.final_age() and every age: Int {
    identical(a.factor(age), b.factor(age)) and a.groups_counted(age) == b.groups_counted(age)
  }
}

pub proof fn any_two_find_the_same_forecast_cell<T: Amount>(
  forecast: Forecast<T>,
  origin: Period,
  age: Int,
  calendar: Period,
) {
  require origin.plus(age) == calendar

  claim if forecast.at_origin_age(origin, age) returns cell {
    identical(cell, forecast.at_origin_calendar(origin, calendar))
      and identical(cell, forecast.at_age_calendar(age, calendar))
  }
}

// This is stated for running totals, since the increments' amounts to come are the same.
pub proof fn to_come_is_the_final_total_less_the_recorded<T: Amount>(
  totals: Triangle<T>,
  window: Int?,
  own: [OwnFactor],
  origin: Period,
) {
  require T.is_exact and totals.form is :running_totals and origin.grain == totals.first.grain

  claim if totals.forecast(window, own) returns forecast
      and forecast.to_come(origin) returns to_come {
    latest_age = totals.first.number + totals.size() - 1 - origin.number
    recorded = totals.at_origin_age(origin, latest_age)
    match forecast.at_origin_age(origin, forecast.final_age()).value_or_estimate() {
      some(final_total) => recorded.value_so_far() is some(so_far)
        and if latest_age > forecast.final_age() and so_far != final_total {
          to_come is none
        } else {
          to_come is some(known)
            and known.exact_units() == final_total.exact_units() - so_far.exact_units()
        }
      none => to_come is none
    }
  }

  if totals.forecast(window, own) returns forecast {
    triangles.totals_begin_as_observed(forecast, totals)
  }
}

// No group looks finished, or nearly so, once its record shows that it didn't stop at the final
// age.
pub proof fn a_group_that_has_moved_on_has_no_amount_to_come<T: Amount>(
  triangle: Triangle<T>,
  window: Int?,
  own: [OwnFactor],
  origin: Period,
  age: Int,
) {
  require origin.grain == triangle.first.grain

  claim if triangle.forecast(window, own) returns forecast
      and triangle.to_running_totals() returns totals
      and age > forecast.final_age()
      and totals.at_origin_age(origin, forecast.final_age()).value_so_far() is some(final_total)
      and totals.at_origin_age(origin, age).value_so_far() is some(later)
      and later != final_total {
    forecast.to_come(origin) is none
  }
}
