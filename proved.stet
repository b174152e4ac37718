// The package's laws, stated with the calls that a user makes. Nothing here is part of a build.
import time
import ./triangles { Period, Triangle }

pub proof fn any_two_find_the_same_cell(
  triangle: Triangle<Int>,
  origin: Period,
  age: Int,
  calendar: Period,
) {
  require origin.grain == triangle.first.grain and origin.plus(age) == calendar

  claim triangle.at_origin_age(origin, age) == triangle.at_origin_calendar(origin, calendar)
  claim triangle.at_origin_age(origin, age) == triangle.at_age_calendar(age, calendar)
}

pub proof fn only_the_past_has_values(triangle: Triangle<Int>, origin: Period, age: Int) {
  require origin.grain == triangle.first.grain

  spec cell = triangle.at_origin_age(origin, age)
  spec is_inside = origin.number >= triangle.first.number and age >= 0
  spec is_past = triangle.latest() is some(latest) and origin.number + age <= latest.number

  claim (cell is :outside) == not is_inside
  claim (cell is :future) == (is_inside and not is_past)
  claim (cell.value_so_far() is not none) == (is_inside and is_past)
}

// The new period reads as it was given, and every other cell reads as it did.
pub fn adding_changes_one_diagonal(
  edit triangle: Triangle<Int>,
  added: Period,
  values: [Int],
  origin: Period,
  calendar: Period,
) -> Bool {
  claim if succeeds { result }

  before = triangle.at_origin_calendar(origin, calendar)
  triangle.add_diagonal(added, values)
  after = triangle.at_origin_calendar(origin, calendar)
  if calendar == added and before is not :outside {
    before is :future and after.value_so_far() == values[origin.number - triangle.first.number]
  } else {
    after == before
  }
}

// If the running totals fit, the way back can't fail.
pub proof fn totals_and_back_is_exact(triangle: Triangle<Int>) {
  require triangle.form is :increments

  claim if triangle.to_running_totals() returns totals { totals.to_increments() == triangle }
}

pub proof fn increments_and_back_is_exact(triangle: Triangle<Int>) {
  require triangle.form is :running_totals

  claim if triangle.to_increments() returns steps { steps.to_running_totals() == triangle }

  if triangle.to_increments() returns steps {
    prove every calendar in 0..triangle.size() {
      every origin in 0..=calendar {
        steps.sum_through(origin, calendar) == triangle.units_at(origin, calendar)
      }
    } by {
      changes_add_up(triangle, steps, origin, calendar)
    }
  }
}

proof fn changes_add_up(totals: Triangle<Int>, steps: Triangle<Int>, origin: Int, calendar: Int) {
  require 0 <= origin <= calendar
  require every at in origin..=calendar {
    steps.units_at(origin, at) == totals.change_at(origin, at)
  }

  decreases calendar

  claim steps.sum_through(origin, calendar) == totals.units_at(origin, calendar)

  if calendar > origin { changes_add_up(totals, steps, origin, calendar - 1) }
}

// A diagonal is known once the last month that it counts has ended. That's the last month of its
// period, unless it's partial.
pub proof fn trimming_keeps_what_was_known(
  triangle: Triangle<Int>,
  date: time.Date,
  origin: Period,
  calendar: Period,
) {
  require origin.grain == triangle.first.grain and calendar.grain == triangle.first.grain

  spec before = triangle.at_origin_calendar(origin, calendar)
  spec after = triangle.as_of(date).at_origin_calendar(origin, calendar)
  spec is_last_day = date.day == time.days_in_month(date.year, date.month)
  spec months_ended = date.year * 12 + date.month - if is_last_day { 0 } else { 1 }
  spec is_known = min(calendar.end_month(), triangle.end_month()) <= months_ended

  claim after == if is_known or before is :outside { before } else { :future }
}
