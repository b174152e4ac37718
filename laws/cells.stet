// The laws of reading a triangle's cells, and of adding a diagonal.
part of proved

pub proof fn any_two_find_the_same_cell<T: Amount>(
  triangle: Triangle<T>,
  origin: Period,
  age: Int,
  calendar: Period,
) {
  require origin.grain == triangle.first.grain and origin.plus(age) == calendar

  claim identical(
    triangle.at_origin_age(origin, age),
    triangle.at_origin_calendar(origin, calendar),
  )
  claim identical(triangle.at_origin_age(origin, age), triangle.at_age_calendar(age, calendar))
}

pub proof fn only_the_past_has_values<T: Amount>(triangle: Triangle<T>, origin: Period, age: Int) {
  require origin.grain == triangle.first.grain

  spec cell = triangle.at_origin_age(origin, age)
  spec is_inside = origin.number >= triangle.first.number and age >= 0
  spec is_past = triangle.latest() is some(latest) and origin.number + age <= latest.number

  claim (cell is :outside) == not is_inside
  claim (cell is :future) == (is_inside and not is_past)
  claim (cell.value_so_far() is not none) == (is_inside and is_past)
  claim if cell.value() is not none { is_inside and is_past }
}

// A new triangle's observations begin with its first period, and an added diagonal counts all of
// its own. So only coarsening makes a cell partial, and combining can only pass that on.
pub proof fn a_fully_covered_cell_is_observed<T: Amount>(
  triangle: Triangle<T>,
  origin: Period,
  calendar: Period,
) {
  require origin.grain == triangle.first.grain and calendar.grain == triangle.first.grain

  spec age = calendar.number - origin.number
  spec is_covered = origin.number <= calendar.number
    and triangle.first_month() <= origin.first_month()
    and calendar.end_month() <= triangle.end_month()
    and not (triangle.has_uneven_ending() and triangle.has_unfinished_cell(origin, age))

  claim (triangle.at_origin_calendar(origin, calendar).value() is not none) == is_covered
}

// That exception is only for what has been combined. A new triangle ends evenly, and so does one
// that has just accepted a diagonal.
pub proof fn only_combining_makes_an_uneven_end<T: Amount>(
  triangle: Triangle<T>,
  date: time.Date,
  grain: Grain,
) {
  require not triangle.has_uneven_ending()

  claim not triangle.as_of(date).has_uneven_ending()
  claim if triangle.coarsened(grain) returns coarse { not coarse.has_uneven_ending() }
  claim if triangle.to_running_totals() returns totals { not totals.has_uneven_ending() }
  claim if triangle.to_increments() returns increments { not increments.has_uneven_ending() }
}

// The new period reads as it was given, and every other cell reads as it did.
pub fn adding_changes_one_diagonal<T: Amount>(
  edit triangle: Triangle<T>,
  added: Period,
  values: [T],
  origin: Period,
  calendar: Period,
) -> ProofOnly<Bool> {
  claim if succeeds { result }

  before = triangle.at_origin_calendar(origin, calendar)
  triangle.add_diagonal(added, values)
  after = triangle.at_origin_calendar(origin, calendar)
  proof_only(
    if calendar == added and before is not :outside {
      before is :future
        and after.value_so_far() is some(value)
        and identical(value, values[origin.number - triangle.first.number])
    } else {
      identical(after, before)
    }
  )
}
