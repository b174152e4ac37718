// Floats that cancel leave a little rounding error, which mustn't become a factor's divisor.
import triangles { Form, OwnFactor }
import ./helpers { Usd, built, built_by, factors, rows_of, summary, years }

test "groups of floats that cancel each other have no factor" {
  forecast = years<F64>([[0.1, 1.0, 1.0, 1.0], [0.2, 1.0, 1.0], [-0.3, 1.0], [5.0]]).forecast()
  expect factors(forecast) == [(none, 3), (1.0, 2), (1.0, 1), (none, 0)]
  expect rows_of(forecast).ends_with("/ 5 ? ? ?")
  expect summary(forecast) == "0 + 0 + 0 + ? = 0 without [2026]"
}

test "a payment of floats that's recovered in full has no factor, in either form" {
  increments = built<F64>("2023", :increments, [
    [100.1],
    [200.2, 100.0],
    [-300.3, 100.0, 100.0],
    [4.0, 100.0, 100.0, 50.0],
  ])

  forecast = each(increments, increments.to_running_totals()).forecast()
  expect [0, 1, 2].map(age => forecast.factor(age) is not none) == [true, true, false]
  expect summary(forecast) == "0 + ? + ? + ? = 0 without [2024, 2025, 2026]"
}

test "a divisor of floats is small only beside its own groups' totals" {
  expect years<F64>([[1e-20, 2e-20], [3e-20]]).forecast().factor(0) == 2.0
  expect years<F64>([[1e9, 1.0, 2.0], [1.0, 1.0], [1.0]]).forecast().factor(1) == 2.0
  expect years<F64>([[1e13, 1.0, 2.0], [1.0, 1.0], [1.0]]).forecast().factor(1) is none
}

test "a divisor of exactly a trillionth counts as zero, whatever the signs" {
  largest = each(1e12, -1e12)
  sign = each(1.0, -1.0)
  expect years<F64>([[largest, sign, 2.0], [1.0, 1.0], [1.0]]).forecast().factor(1) is none
  expect years<F64>([[largest - largest / 1e12, sign, 2.0], [1.0, 1.0], [1.0]]).forecast().factor(1)
    == 2.0 * sign
}

test "a total counts toward the trillionth even if its own age has an own factor" {
  paid = years<F64>([[1e13, 1.0, 2.0], [1.0, 1.0], [1.0]])
  expect paid.forecast(own_factors: [OwnFactor { age: 0, factor: 1.0 }]).factor(1) is none
}

test "a large total matters just where its group is in the window, though it wasn't at the time" {
  paid = years<F64>([[1e13, 1.0, 2.0, 2.0], [1.0, 1.0, 2.0], [1.0, 1.0], [1.0]])
  expect [1, 2].map(age => paid.forecast().factor(age)) == [none, none]
  expect [1, 2].map(age => paid.forecast(window: 1).factor(age)) == [2.0, none]
}

test "floats that are too large to add aren't refused if their divisor is zero" {
  forecast = years<F64>([[1.0, 1e308, 1e308], [-1.0, 1e308], [5.0]]).forecast()
  expect factors(forecast) == [(none, 2), (1.0, 1), (none, 0)]
  expect rows_of(forecast).ends_with("/ 5 ? ?")
  expect summary(forecast) == "0 + 0 + ? = 0 without [2025]"
}

test "whole numbers and decimals have a factor, however small its divisor is" {
  expect years<Int>([[10_000_000_000_000, 1, 2], [1, 1], [1]]).forecast().factor(1) == 2.0
  expect years<Usd>([[10_000_000_000_000, 1, 2], [1, 1], [1]]).forecast().factor(1) == 2.0
}

type Count = Int where -3 <= it <= 3
type Groups = Int where 0 <= it <= 6
type Window = Int where 1 <= it <= 4
type Fine = Decimal(9)

// A float can't hold a tenth, so these sums round.
test "tenths have the same forecast as floats that they have as decimals" (
  tenths: [[Count; 6]; 6],
  groups: Groups,
  form: Form,
  window: Window?,
) {
  floats = built_by<F64>("2023", form, groups, (origin, age) => F64(tenths[origin][age]) / 10.0)
    .forecast(window)

  decimals = built_by<Fine>("2023", form, groups, (origin, age) => {
    Fine.units(tenths[origin][age] * 100_000_000)
  }).forecast(window)

  expect floats.final_age() == decimals.final_age()
  for origin in decimals.origins() {
    for entry in decimals.row(origin) {
      float = floats.at_origin_age(origin, entry.age).value_or_estimate()
      match entry.cell.value_or_estimate() {
        some(exact) => expect float is some(near) and (near - F64(exact.units) / 1e9).abs() < 1e-8
        none => expect float is none
      }
    }
  }

  expect floats.sum_to_come().left_out == decimals.sum_to_come().left_out
}

// Whole numbers this small add exactly as floats, so the rule can be worked out in Ints.
test "a factor of floats is missing just if its divisor is within a trillionth of its totals" (
  cells: [[(Count, Bool); 6]; 6],
  groups: Groups,
  window: Window?,
) {
  trillion = 1_000_000_000_000
  totals = cells.map(row => row.map(((count, is_large)) => {
    if is_large { count * trillion } else { count }
  }))

  floats = built_by<F64>("2023", :running_totals, groups, (origin, age) => F64(totals[origin][age]))
  forecast = each(floats, floats.to_increments()).forecast(window)
  for age in 0..forecast.final_age() {
    counted = totals[..groups - age - 1].last_items(window else groups)
    divisor = i128(counted.sum(row => row[age]))
    is_zero =
      counted.any(row => row[..age + 1].any(total => divisor.abs() * trillion <= total.abs()))
    expect (forecast.factor(age) is none) == is_zero
  }
}
