import time
import ./helpers { built, ones, period, sample }

fn date(text: Str) -> time.Date { time.Date.parse(text) else panic("{text} is a date") }

test "trimmed diagonals are future again" {
  trimmed = sample().through(period("2025-12"))
  expect trimmed == built<Int>("2025-11", :increments, [[10], [5, 20]])
  expect trimmed.at_origin_age(period("2025-11"), 2) == :future
}

test "a period of any grain can be the last" {
  expect sample().through(period(each("2025-Q4", "2025"))) == sample().through(period("2025-12"))
}

test "trimmed running totals are still running totals" {
  totals = sample().to_running_totals()
  expected = built<Int>("2025-11", :running_totals, [[10], [15, 20]])
  expect totals.through(period("2025-12")) == expected
  expect totals.as_of(date("2026-01-15")) == expected
}

test "a month counts from its last day" {
  expect ones("2024-01", 4).as_of(date("2024-02-28")) == ones("2024-01", 1)
  expect ones("2024-01", 4).as_of(date("2024-02-29")) == ones("2024-01", 2)
  expect ones("2024-01", 4).as_of(date("2024-03-01")) == ones("2024-01", 2)
}

test "a later date changes nothing, and one before the start leaves nothing" {
  expect sample().as_of(date(each("2026-01-31", "9999-12-31"))) == sample()
  expect sample().as_of(date(each("0000-01-01", "2025-11-29"))) == ones("2025-11", 0)
}

test "a partial quarter is kept only if all of its observations came by the date" {
  quarters = ones("2026-01", 5).coarsened(:quarter)
  expect quarters.as_of(date("2026-05-31")) == quarters
  expect quarters.as_of(date("2026-05-30")) == ones("2026-01", 3).coarsened(:quarter)
}

test "a trimmed triangle can grow again" {
  var quarters = ones("2026-02", 4).coarsened(:quarter).through(period("2026-Q1"))
  quarters.add_diagonal(period("2026-Q2"), [6, 6])
  expect quarters == ones("2026-02", 5).coarsened(:quarter)
}

test "a late start is still partial after all of it is trimmed and added again" {
  var quarters = ones("2026-02", 4).coarsened(:quarter).through(period("2025"))
  expect quarters.size() == 0
  quarters.add_diagonal(period("2026-Q1"), [3])
  expect quarters.at_origin_age(period("2026-Q1"), 0) == :partial(3)
}

test "an added diagonal counts all of its period, even in place of a partial one" {
  var quarters = ones("2026-01", 4).coarsened(:quarter)
  expect quarters.at_origin_age(period("2026-Q2"), 0) == :partial(1)

  quarters = quarters.through(period("2026-Q1"))
  quarters.add_diagonal(period("2026-Q2"), [9, 6])
  expect quarters.at_origin_age(period("2026-Q2"), 0) == :observed(6)
}
