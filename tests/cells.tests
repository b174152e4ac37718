import triangles { BadDiagonal, Triangle, WrongGrain }
import ./helpers { built, period, sample }

test "any two of origin, age and calendar period find a cell" {
  triangle = sample()
  expect triangle.at_origin_age(period("2025-12"), 1) == :observed(-7)
  expect triangle.at_origin_calendar(period("2025-12"), period("2026-01")) == :observed(-7)
  expect triangle.at_age_calendar(1, period("2026-01")) == :observed(-7)
  expect triangle.size() == 3 and triangle.latest() == period("2026-01")
}

test "the future is not an observed zero" {
  triangle = sample()
  expect triangle.at_origin_age(period("2025-11"), 2).value() == 0
  expect triangle.at_origin_age(period("2025-11"), 3).value() is none
  expect triangle.at_origin_age(period("2025-12"), each(2, Int.max_value())) == :future
  expect triangle.at_origin_age(period("9999-12"), 0) == :future
}

test "an empty triangle is all future" {
  triangle = Triangle<Int>.new(period("2026"), :increments)
  expect triangle.at_origin_age(period("2026"), 0) == :future
  expect triangle.latest() is none
}

test "a cell that can never have a value is outside" {
  triangle = sample()
  expect triangle.at_origin_age(period("2025-10"), 1) == :outside
  expect triangle.at_origin_age(period("2025-12"), each(-1, Int.min_value())) == :outside
  expect triangle.at_origin_calendar(period("2026-01"), period("2025-12")) == :outside
  expect triangle.at_age_calendar(each(-1, 3, Int.min_value(), Int.max_value()), period("2026-01"))
    == :outside
}

test "a period of another grain is refused" {
  var triangle = sample()
  year = period("2026")
  wrong = WrongGrain { expected: :month, given: :year }
  expect triangle.at_origin_age(year, 0) fails wrong
  expect triangle.at_origin_calendar(year, period("2026-01")) fails wrong
  expect triangle.at_origin_calendar(period("2026-01"), year) fails wrong
  expect triangle.at_age_calendar(-1, year) fails wrong
  expect triangle.add_diagonal(year, [1, 2, 3, 4]) fails WrongGrain {
    expected: :month,
    given: :year,
  }

  expect "{wrong}" == "expected a month, but got a year"
}

test "a triangle of quarters asks for a quarter, even if it's given a shorter period" {
  var quarters = built<Int>("2026-Q1", :increments, [[1]])
  expect quarters.add_diagonal(period("2026-04"), [1, 2]) fails WrongGrain {
    expected: :quarter,
    given: :month,
  }

  expect quarters.at_origin_age(period("2026-01"), 0) fails WrongGrain {
    expected: :quarter,
    given: :month,
  }
}

fn refusal(calendar: Str, values: [Int]) -> Text {
  var triangle = sample()
  triangle.add_diagonal(period(calendar), values) catch BadDiagonal(problem) {
    expect triangle == sample()
    return "{problem}"
  }

  "accepted"
}

test "a diagonal that doesn't fit is refused, and changes nothing" {
  expect refusal("2026-02", [1, 2, 3, 4]) == "accepted"
  expect refusal("2025-10", [1]) == "the triangle only starts in 2025-11"
  expect refusal("2025-11", [1]) == "2025-11 has already been added"
  expect refusal("2026-01", [1, 2, 3]) == "2026-01 has already been added"
  expect refusal("2026-03", [1, 2, 3, 4]) == "2026-02 has to be added first"
  expect refusal("2027-03", [1, 2, 3, 4]) == "2026-02 has to be added first"
  expect refusal("2026-02", [1, 2, 3]) == "expected a value for each origin (4), but got 3"
  expect refusal("2026-02", [1, 2, 3, 4, 5]) == "expected a value for each origin (4), but got 5"
}

test "a float has to be finite" {
  var triangle = built<F64>("2025", :increments, [[0.5]])
  bad = each(0.0 / 0.0, F64.infinity(), -F64.infinity())
  expect triangle.add_diagonal(period("2026"), [1.0, bad]) fails BadDiagonal(:not_finite(_))
  expect triangle.size() == 1
}

test "the origin of the first float that isn't finite is named" {
  var triangle = built<F64>("2024", :increments, [[0.5], [1.0, 2.0], [3.0, 4.0, 5.0]])
  (values, origin) = each<(List<F64>, Str)>(
    ([F64.infinity(), 1.0, 1.0, 1.0], "2024"),
    ([1.0, 0.0 / 0.0, F64.infinity(), 1.0], "2025"),
    ([1.0, 1.0, 1.0, 0.0 / 0.0], "2027"),
  )

  reason = BadDiagonal.not_finite(period(origin))
  expect triangle.add_diagonal(period("2027"), values) fails BadDiagonal(given) and given == reason
  expect "{reason}" == "the value for {origin} isn't a finite number"
}

test "a triangle can reach the end of the calendar" {
  triangle = built<Int>("9999-Q3", :increments, [[1], [2, 3]])
  expect triangle.latest() == period("9999-Q4")
  expect triangle.at_origin_age(period("9999-Q4"), 1) == :future
}
