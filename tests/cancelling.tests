// Floats that cancel leave a little rounding error, which mustn't become a factor's divisor.
import ./helpers { built, factors, rows_of, summary, years }

type Usd = Decimal(2)

test "groups of floats that cancel each other have no factor" {
  forecast = years<F64>([[0.1, 1.0, 1.0, 1.0], [0.2, 1.0, 1.0], [-0.3, 1.0], [5.0]]).forecast()
  expect factors(forecast) == [(none, 3), (1.0, 2), (1.0, 1), (none, 0)]
  expect rows_of(forecast).ends_with("/ 5 ? ? ?")
  expect summary(forecast) == "0 + 0 + 0 + ? = 0 without [2026]"
}

test "a payment of floats that's recovered in full has no factor, in either form" {
  steps = built<F64>("2023", :increments, [
    [100.1],
    [200.2, 100.0],
    [-300.3, 100.0, 100.0],
    [4.0, 100.0, 100.0, 50.0],
  ])

  forecast = each(steps, steps.to_running_totals()).forecast()
  expect [0, 1, 2].map(age => forecast.factor(age) is not none) == [true, true, false]
  expect summary(forecast) == "0 + ? + ? + ? = 0 without [2024, 2025, 2026]"
}

test "a divisor of floats is small only beside its own groups' totals" {
  expect years<F64>([[1e-20, 2e-20], [3e-20]]).forecast().factor(0) == 2.0
  expect years<F64>([[1e9, 1.0, 2.0], [1.0, 1.0], [1.0]]).forecast().factor(1) == 2.0
  expect years<F64>([[1e13, 1.0, 2.0], [1.0, 1.0], [1.0]]).forecast().factor(1) is none
}

test "a divisor of exactly a trillionth counts as zero, whatever the signs" {
  largest = each(1e12, -1e12)
  sign = each(1.0, -1.0)
  expect years<F64>([[largest, sign, 2.0], [1.0, 1.0], [1.0]]).forecast().factor(1) is none
  expect years<F64>([[largest - largest / 1e12, sign, 2.0], [1.0, 1.0], [1.0]]).forecast().factor(1)
    == 2.0 * sign
}

test "whole numbers and decimals have a factor, however small its divisor is" {
  expect years<Int>([[10_000_000_000_000, 1, 2], [1, 1], [1]]).forecast().factor(1) == 2.0
  expect years<Usd>([[10_000_000_000_000, 1, 2], [1, 1], [1]]).forecast().factor(1) == 2.0
}
