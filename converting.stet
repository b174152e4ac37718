// Converting between increments and running totals.
part of triangles

// Returns a triangle in which each cell is its group's total up to that age.
pub fn Triangle.to_running_totals(self) -> Triangle<T> fails Overflow {
  claim never panics
  claim if succeeds { result.form is :running_totals and result.has_shape_of(self) }
  claim if @form is :running_totals { succeeds and identical(result, self) }
  claim if T.is_exact and @form is :increments {
    if succeeds {
      every calendar in 0..@size() {
        every origin in 0..=calendar {
          result.diagonals[calendar][origin].exact_units() == @sum_through(origin, calendar)
        }
      }
    } else {
      any calendar in 0..@size() {
        any origin in 0..=calendar { not amount.fits(@sum_through(origin, calendar)) }
      }
    }
  }

  // Floats have no exact units, so this says the same in terms of any type's own addition.
  claim if @form is :increments {
    if succeeds {
      every calendar in 0..@size() {
        every origin in 0..=calendar {
          @added_through(origin, calendar) is some(total)
            and identical(result.diagonals[calendar][origin], total)
        }
      }
    } else {
      any calendar in 0..@size() {
        any origin in 0..=calendar { @added_through(origin, calendar) is none }
      }
    }
  }

  if @form is :running_totals { return self }
  var totals = List<List<T>>()
  for calendar, increments in @diagonals {
    invariant totals.size == calendar
    invariant every done, diagonal in totals { diagonal.size == done + 1 }

    var diagonal = copy increments
    for origin in 0..calendar {
      diagonal[origin] = totals[calendar - 1][origin].plus(increments[origin]) else fail Overflow {}
    }

    totals.push(diagonal)
  }

  Triangle { ..self, form: :running_totals, diagonals: totals }
}

// Returns a triangle in which each cell is what its group's total changed by at that age.
pub fn Triangle.to_increments(self) -> Triangle<T> fails Overflow {
  claim never panics
  claim if succeeds { result.form is :increments and result.has_shape_of(self) }
  claim if @form is :increments { succeeds and identical(result, self) }
  claim if T.is_exact and @form is :running_totals {
    if succeeds {
      every calendar in 0..@size() {
        every origin in 0..=calendar {
          result.diagonals[calendar][origin].exact_units() == @change_at(origin, calendar)
        }
      }
    } else {
      any calendar in 0..@size() {
        any origin in 0..=calendar { not amount.fits(@change_at(origin, calendar)) }
      }
    }
  }

  claim if @form is :running_totals {
    if succeeds {
      every calendar in 0..@size() {
        every origin in 0..=calendar {
          @subtracted_at(origin, calendar) is some(change)
            and identical(result.diagonals[calendar][origin], change)
        }
      }
    } else {
      any calendar in 0..@size() {
        any origin in 0..=calendar { @subtracted_at(origin, calendar) is none }
      }
    }
  }

  if @form is :increments { return self }
  var increments = List<List<T>>()
  for calendar, totals in @diagonals {
    var diagonal = copy totals
    for origin in 0..calendar {
      diagonal[origin] = totals[origin].minus(@diagonals[calendar - 1][origin])
        else fail Overflow {}
    }

    increments.push(diagonal)
  }

  Triangle { ..self, form: :increments, diagonals: increments }
}

// Whether two triangles cover the same periods, and have the same partial cells.
pub spec fn Triangle.has_shape_of(self, other: Triangle<T>) -> Bool {
  @first == other.first
    and @size() == other.size()
    and @missing_at_start == other.missing_at_start
    and @ending == other.ending
}

// The exact amount at two offsets. Sums count nothing for a cell that has no value.
pub spec fn Triangle.units_at(self, origin: Int, calendar: Int) -> Int {
  if 0 <= origin <= calendar < @size() { @diagonals[calendar][origin].exact_units() } else { 0 }
}

// The sum of a group's cells, from age 0 to a calendar period.
pub spec fn Triangle.sum_through(self, origin: Int, calendar: Int) -> Int {
  decreases calendar - origin + 1

  if calendar < origin { return 0 }
  @sum_through(origin, calendar - 1) + @units_at(origin, calendar)
}

// How much a cell differs from its group's previous one.
pub spec fn Triangle.change_at(self, origin: Int, calendar: Int) -> Int {
  @units_at(origin, calendar) - @units_at(origin, calendar - 1)
}

// A group's cells up to a calendar period, added in order as their type adds. It's none if a sum is
// too large.
pub spec fn Triangle.added_through(self, origin: Int, calendar: Int) -> T? {
  require 0 <= origin <= calendar < @size()
  decreases calendar

  value = @diagonals[calendar][origin]
  if origin == calendar { return value }
  (try @added_through(origin, calendar - 1)).plus(value)
}

// A cell minus its group's previous one, as their type subtracts.
pub spec fn Triangle.subtracted_at(self, origin: Int, calendar: Int) -> T? {
  require 0 <= origin <= calendar < @size()

  value = @diagonals[calendar][origin]
  if origin == calendar { return value }
  value.minus(@diagonals[calendar - 1][origin])
}
