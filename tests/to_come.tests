import triangles { Grain, Overflow, OwnFactor, WrongGrain }
import ./helpers {
  Usd, built, built_by, claims_paid, factors, huge, period, quarters_of_tens, rows_of, summary,
  uniform, years,
}

test "the amounts to come are the same in either form" {
  paid = each(claims_paid(), claims_paid().to_increments())
  expect summary(paid.forecast()) == "0 + 66 + 55 = 121 without []"
  expect summary(paid.forecast(window: 9)) == "0 + 66 + 55 = 121 without []"
  expect summary(paid.forecast(window: 1)) == "0 + 66 + 59 = 125 without []"

  own = [OwnFactor { age: 0, factor: 2.0 }, OwnFactor { age: 2, factor: 1.25 }]
  expect summary(paid.forecast(own_factors: own)) == "45 + 165 + 120 = 330 without []"
}

test "what a partial cell has recorded is no longer to come" {
  expect summary(quarters_of_tens("2026-01", 8).forecast())
    == "? + 30 + ? = 30 without [2026-Q1, 2026-Q3]"
  expect summary(quarters_of_tens("2026-02", 11).forecast())
    == "? + 0 + 90 + 180 = 270 without [2026-Q1]"
}

test "a group that has moved since the final age is left out, in either form" {
  increments = uniform<Int>("2026-01", 23, 10).coarsened(:year)
  paid = each(increments, increments.to_running_totals())
  expect rows_of(paid.forecast()) == "780 / ?"
  expect summary(paid.forecast()) == "? + ? = 0 without [2026, 2027]"
}

test "an own factor that reaches a group's partial cell gives it an amount to come" {
  paid = uniform<Int>("2026-01", 23, 10).coarsened(:year).to_running_totals()
  forecast = paid.forecast(own_factors: [OwnFactor { age: 0, factor: 3.0 }])
  expect rows_of(forecast) == "780 ~2340 / ? ?"
  expect summary(forecast) == "240 + ? = 240 without [2027]"
}

test "a partial cell past the final age leaves 0 to come only if the total is where it was" {
  (april, expected) = each(
    ([0, 0, 0, 10], "0 + ? = 0 without [2026-Q2]"),
    ([5, -5, 0, 10], "0 + ? = 0 without [2026-Q2]"),
    ([0, -1, 0, 10], "? + ? = 0 without [2026-Q1, 2026-Q2]"),
  )

  increments =
    built<Int>("2026-01", :increments, [[10], [0, 10], [0, 0, 10], april]).coarsened(:quarter)
  expect summary(each(increments, increments.to_running_totals()).forecast()) == expected
}

test "quarters that are rebuilt from their amounts lose their partial marks" {
  quarters = quarters_of_tens("2026-01", 4)
  expect quarters.diagonal(period("2026-Q2")).map(entry => entry.cell)
    == [:partial(90), :partial(10)]
  expect rows_of(quarters.forecast()) == "60 / ?"
  expect summary(quarters.forecast()) == "? + ? = 0 without [2026-Q1, 2026-Q2]"

  rebuilt = built<Int>("2026-Q1", :running_totals, [[60], [90, 10]])
  expect rows_of(rebuilt.forecast()) == "60 90 / 10 ~15"
  expect summary(rebuilt.forecast()) == "0 + 5 = 5 without []"
}

test "a group that lacks a factor is left out, until the gap is filled" {
  paid = years<Int>([[0, 40, 50], [0, 20], [8]])
  expect summary(paid.forecast()) == "0 + 5 + ? = 5 without [2025]"
  expect summary(paid.forecast(own_factors: [OwnFactor { age: 0, factor: 3.0 }]))
    == "0 + 5 + 22 = 27 without []"
}

test "an empty triangle has nothing to come" {
  sum = years<Int>([]).forecast().sum_to_come()
  expect sum.amount == 0 and sum.left_out == []
}

test "an amount to come may be negative" {
  expect summary(years<Int>([[8, 4, 2], [8, 4], [5]]).forecast()) == "0 + -2 + -4 = -6 without []"
  expect summary(years<Usd>([[8, 4], [0.05]]).forecast()) == "0.00 + -0.02 = -0.02 without []"
  expect summary(years<F64>([[8.0, 4.0], [5.0]]).forecast()) == "0 + -2.5 = -2.5 without []"
}

test "head counts that fall have the same loss to come in either form" {
  heads = years<Int>([[100, 80, 60], [200, 160], [50]])
  expect rows_of(heads.forecast()) == "100 80 60 / 200 160 ~120 / 50 ~40 ~30"
  expect rows_of(heads.to_increments().forecast()) == "100 -20 -20 / 200 -40 ~-40 / 50 ~-10 ~-10"

  forecast = each(heads, heads.to_increments()).forecast()
  expect factors(forecast) == [(0.8, 2), (0.75, 1), (none, 0)]
  expect summary(forecast) == "0 + -40 + -20 = -60 without []"
}

test "every grain has the same sum to come, but for a newest group that's only partial" {
  (size, grain, expected) = each(
    (36, Grain.month, "2394 without []"),
    (36, Grain.quarter, "2394 without []"),
    (36, Grain.year, "2394 without []"),
    (37, Grain.month, "2394 without []"),
    (37, Grain.quarter, "1594 without [2026-Q1]"),
    (37, Grain.year, "1594 without [2026]"),
  )

  by_age = [200, 250, 180, 120, 80, 60, 40, 30, 20, 10, 6, 4]
  months = built_by<Int>("2023-01", :increments, size, (_, age) => by_age.get(age) else 0)
  sum = months.coarsened(grain).forecast().sum_to_come()
  expect "{sum.amount} without {sum.left_out}" == expected
}

test "only the triangle's origins have an amount to come" {
  forecast = claims_paid().forecast()
  expect forecast.to_come(period(each("2022", "2026"))) is none
  expect forecast.to_come(period("2025-01")) fails WrongGrain { expected: :year, given: :month }
}

test "an amount to come that's too large is refused, and the estimates can still be read" {
  forecast = years<Int>([[1, -1], [huge]]).forecast()
  expect rows_of(forecast) == "1 -1 / {huge} ~-{huge}"
  expect forecast.to_come(period("2023")) == 0
  expect forecast.to_come(period("2024")) fails Overflow {}
  expect forecast.sum_to_come() fails Overflow {}
}

test "the sum to come has to fit, but not each sum on the way to it" {
  // Every group ends at 0, so it has the opposite of its total to come.
  own = [OwnFactor { age: 2, factor: 0.0 }]
  fitting = years<Int>([[huge, huge, huge], [huge, huge], [-huge]]).forecast(own_factors: own)
  expect fitting.sum_to_come().amount == -huge
  too_large = years<Int>([[huge, huge, huge], [huge, huge], [0]]).forecast(own_factors: own)
  expect too_large.sum_to_come() fails Overflow {}
}
