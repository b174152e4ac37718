// Why two triangles with the same fully observed running totals have the same forecast.
part of triangles

// A fully observed cell has only fully observed ones before it, so its total counts no partial one.
proof fn observed_total_agrees<T: Amount>(
  one: Triangle<T>,
  other: Triangle<T>,
  origin: Int,
  calendar: Int,
) {
  require one.differs_only_where_partial(other)
  require 0 <= origin <= calendar < one.size() and calendar - origin < one.observed_ages(origin)
  decreases calendar

  claim identical(one.added_through(origin, calendar), other.added_through(origin, calendar))
  claim identical(one.diagonals[calendar][origin], other.diagonals[calendar][origin])

  if origin < calendar { observed_total_agrees(one, other, origin, calendar - 1) }
}

internal proof fn observed_totals_agree<T: Amount>(one: Triangle<T>, other: Triangle<T>) {
  require one.differs_only_where_partial(other)

  claim if one.to_running_totals() returns a and other.to_running_totals() returns b {
    identical(a.observed_rows(), b.observed_rows())
  }

  if one.to_running_totals() returns a and other.to_running_totals() returns b {
    prove every calendar in 0..one.size() {
      every origin in 0..=calendar {
        if calendar - origin < one.observed_ages(origin) {
          identical(a.diagonals[calendar][origin], b.diagonals[calendar][origin])
        }
      }
    } by {
      observed_total_agrees(one, other, origin, calendar)
    }
  }
}

internal proof fn extensions_agree<T: Amount>(a: Forecast<T>, b: Forecast<T>, totals: Triangle<T>) {
  require identical(a.steps, b.steps)
  require a.extends(totals.observed_rows()) and b.extends(totals.observed_rows())

  claim identical(a.totals, b.totals)
}

// Whether these are forecasts of a triangle's running totals and of its increments.
internal spec fn Forecast.is_totals_of(self, increments: Forecast<T>) -> Bool {
  @triangle.is_totals_of(increments.triangle)
    and identical(@totals, increments.totals)
    and @begins_with(@triangle)
}

// Whether each group's totals begin with those that are fully observed.
internal spec fn Forecast.begins_with(self, totals: Triangle<T>) -> Bool {
  @totals.size == totals.size() and every origin, row in @totals {
    row.size >= totals.observed_ages(origin) and every age in 0..totals.observed_ages(origin) {
      identical(row[age], totals.diagonals[origin + age][origin])
    }
  }
}

internal proof fn totals_begin_as_observed<T: Amount>(forecast: Forecast<T>, totals: Triangle<T>) {
  require forecast.extends(totals.observed_rows())

  claim forecast.begins_with(totals)
}
