import triangles { BadChoice, OwnFactor }
import ./helpers { claims_paid, quarters_of_tens, rows_of, years }

fn own(age: Int, factor: F64) -> OwnFactor { OwnFactor { age, factor } }

fn expect_refusal(own_factors: [OwnFactor], expected: BadChoice) {
  expect claims_paid().forecast(own_factors: own_factors) fails BadChoice(reason)
    and reason == expected
}

test "a window uses only the newest groups that count" {
  forecast = claims_paid().forecast(window: 1)
  expect forecast.factor(0) == 1.65 and forecast.groups_counted(0) == 1
  expect rows_of(forecast) == "100 150 180 / 200 330 ~396 / 60 ~99 ~119"
}

test "a window that's wider than the triangle changes nothing" {
  forecast = claims_paid().forecast(window: each(2, 9, Int.max_value()))
  expect forecast.groups_counted(0) == 2 and rows_of(forecast) == rows_of(claims_paid().forecast())
}

test "a partial cell takes up no room in a window" {
  forecast = quarters_of_tens("2026-01", 8).forecast(window: 1)
  expect forecast.factor(0) == 2.5 and forecast.groups_counted(0) == 1
}

test "a window below 1 is refused, even by an empty triangle" {
  window = each(0, -1, Int.min_value())
  triangle = each(claims_paid(), years<Int>([]))
  expect triangle.forecast(window) fails BadChoice(reason) and reason == :window_too_small(window)
}

test "own factors replace those worked out, and move the final age on" {
  forecast = claims_paid().forecast(own_factors: [own(0, 2.0), own(2, 1.25)])
  expect forecast.final_age() == 3
  expect rows_of(forecast) == "100 150 180 ~225 / 200 330 ~396 ~495 / 60 ~120 ~144 ~180"
  expect [0, 1, 2, 3].map(age => forecast.factor(age)) == [2.0, 1.2, 1.25, none]
  expect [0, 1, 2, 3].map(age => forecast.groups_counted(age)) == [2, 1, 0, 0]
}

test "own factors move the final age on repeatedly, in any order" {
  forecast =
    claims_paid().forecast(own_factors: [own(4, -1.0), own(2, 1.0), own(5, 0.0), own(3, 2.0)])
  expect forecast.final_age() == 6
  expect rows_of(forecast).starts_with("100 150 180 ~180 ~360 ~-360 ~0 /")
}

test "an own factor fills a gap" {
  forecast = years<Int>([[0, 40, 50], [0, 20], [8]]).forecast(own_factors: [own(0, 3.0)])
  expect rows_of(forecast) == "0 40 50 / 0 20 ~25 / 8 ~24 ~30"
}

test "an own factor can replace one that's too large" {
  forecast = years<F64>([[1e-300, 1e300], [4.0]]).forecast(own_factors: [own(0, 2.0)])
  expect rows_of(forecast).ends_with("/ 4 ~8")
}

test "a total of zero stays zero, however large the factors' product is" {
  forecast = years<Int>([[0]]).forecast(own_factors: [own(0, 1e300), own(1, 1e300)])
  expect rows_of(forecast) == "0 ~0 ~0"
}

test "a bad own factor is refused by its age" {
  expect_refusal([own(3, 1.1)], :beyond_final_age(3))
  expect_refusal([own(2, 1.1), own(5, 1.1), own(4, 1.1)], :beyond_final_age(5))
  expect_refusal([own(Int.max_value(), 1.1)], :beyond_final_age(Int.max_value()))
  expect_refusal([own(9, 1.1), own(-1, 1.1)], :negative_age(-1))
  expect_refusal([own(2, 1.1), own(0, 1.1), own(2, 1.1)], :repeated_age(2))
  expect_refusal([own(1, each(F64.nan(), F64.infinity(), -F64.infinity()))], :not_finite(1))
}

test "of several bad choices, the window is refused, or else the first that's bad in itself" {
  expect claims_paid().forecast(window: 0, own_factors: [own(-1, 2.0)]) fails BadChoice(reason)
    and reason == :window_too_small(0)
  expect_refusal([own(9, 2.0), own(0, 2.0), own(0, 3.0), own(1, F64.nan())], :repeated_age(0))
}

test "a refused choice says what's wrong" {
  expect "{BadChoice.window_too_small(0)}" == "a window needs at least 1 group, but got 0"
  expect "{BadChoice.not_finite(1)}" == "the factor for age 1 isn't a finite number"
  expect "{BadChoice.negative_age(-1)}" == "there can't be a factor for age -1, which is negative"
  expect "{BadChoice.repeated_age(2)}" == "there's more than one factor for age 2"
  expect "{BadChoice.beyond_final_age(3)}" == "the factor for age 3 is beyond the final age"
}
