// A group that has only zeros shows nothing of how long the others go on growing.
import triangles { BadChoice, OwnFactor, Triangle }
import ./helpers { built, built_by, factors, period, quarters_of_tens, rows_of, summary, years }

fn after_a_year_of_zeros() -> Triangle<Int> {
  built<Int>("2022", :running_totals, [[0], [0, 100], [0, 150, 200], [0, 180, 330, 60]])
}

test "an oldest group of zeros counts toward the factors, but doesn't set the final age" {
  paid = after_a_year_of_zeros()
  forecast = each(paid, paid.to_increments()).forecast()
  expect factors(forecast) == [(1.6, 3), (1.2, 2), (none, 0)]
  expect summary(forecast) == "0 + 0 + 66 + 55 = 121 without []"
}

test "rows and tables end at the final age, but the zeros past it are still observed" {
  forecast = after_a_year_of_zeros().forecast()
  expect rows_of(forecast) == "0 0 0 / 100 150 180 / 200 330 ~396 / 60 ~96 ~115"
  expect "{forecast}".starts_with("origin    0    1     2\n2022      0    0     0\n")
  expect forecast.column(3).map(entry => entry.cell) == [:observed(0), :unknown, :unknown, :unknown]
}

test "own factors go on from the final age of the other groups" {
  paid = after_a_year_of_zeros()
  forecast = paid.forecast(own_factors: [OwnFactor { age: 2, factor: 1.25 }])
  expect summary(forecast) == "0 + 45 + 165 + 84 = 294 without []"
  expect factors(forecast) == [(1.6, 3), (1.2, 2), (1.25, 1), (none, 0)]
  expect paid.forecast(own_factors: [OwnFactor { age: 3, factor: 1.25 }]) fails BadChoice(reason)
    and reason == :beyond_final_age(3)
}

test "a year of zeros doesn't hide a group that has moved since the final age" {
  months =
    built_by<Int>("2025-01", :increments, 35, (origin, _) => if origin < 12 { 0 } else { 10 })
  increments = months.coarsened(:year)
  forecast = each(increments, increments.to_running_totals()).forecast()
  expect rows_of(forecast) == "0 / 780 / ?"
  expect summary(forecast) == "0 + ? + ? = 0 without [2026, 2027]"
}

test "a group of zeros whose partial cell has moved is left out" {
  months = built_by<Int>("2026-01", :increments, 7, (origin, age) => (origin + age) / 6)
  forecast = months.coarsened(:quarter).forecast()
  expect forecast.final_age() == 0 and forecast.at_origin_age(period("2026-Q1"), 1) == :observed(0)
  expect summary(forecast) == "? + ? + ? = 0 without [2026-Q1, 2026-Q2, 2026-Q3]"
}

test "with nothing but zeros, the final age is 0 and no group is left out" {
  whole = years<Int>([[0, 0], [0]]).forecast()
  expect factors(whole) == [(none, 0)] and summary(whole) == "0 + 0 = 0 without []"

  floats = years<F64>([[each(0.0, -0.0), each(0.0, -0.0)], [0.0]]).forecast()
  expect factors(floats) == [(none, 0)] and summary(floats) == "0 + 0 = 0 without []"
}

test "a group of zeros that isn't the oldest counts too, and takes up room in a window" {
  paid = years<Int>([[100, 150, 180], [0, 0], [60]])
  forecast = paid.forecast()
  expect factors(forecast) == [(1.5, 2), (1.2, 1), (none, 0)]
  expect rows_of(forecast) == "100 150 180 / 0 0 ~0 / 60 ~90 ~108"
  expect summary(forecast) == "0 + 0 + 48 = 48 without []"

  newest = paid.forecast(window: 1)
  expect factors(newest) == [(none, 1), (1.2, 1), (none, 0)]
  expect rows_of(newest) == "100 150 180 / 0 0 ~0 / 60 ? ?"
  expect summary(newest) == "0 + 0 + ? = 0 without [2025]"
}

test "a group that has fallen to zero still sets the final age" {
  forecast = years<Int>([[10, 0, 0], [20, 5], [8]]).forecast()
  expect factors(forecast) == [(5.0 / 30.0, 2), (none, 1), (none, 0)]
  expect summary(forecast) == "0 + ? + ? = 0 without [2024, 2025]"
}

test "zeros that complete a partial first row let it count" {
  expect rows_of(quarters_of_tens("2026-02", 5).forecast()) == "? / 60"

  months = built_by<Int>("2026-01", :increments, 6, (origin, _) => min(origin, 1) * 10)
  completed = months.coarsened(:quarter).to_running_totals()
  expect rows_of(completed.forecast()) == "30 90 / 60 ~180"
}
