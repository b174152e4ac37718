import triangles { Amount, Form, Grain, Overflow, Triangle }
import ./helpers { Usd, built, period, sample, uniform }

test "the grand total is the same in either form" {
  expect sample().grand_total() == 58
  expect sample().to_running_totals().grand_total() == 58
}

test "nothing has been observed in an empty triangle" {
  expect Triangle<Int>.new(period("2026"), each(:increments, :running_totals)).grand_total() == 0
}

test "a grand total that doesn't fit is a failure" {
  triangle = built<Int>("2025", each(:increments, :running_totals), [[0], [Int.max_value(), 1]])
  expect triangle.grand_total() fails Overflow {}
  expect "{Overflow {}}" == "an amount is too large for its type"
}

test "a grand total can be as large as its type allows" {
  most = Int.max_value()
  expect built<Int>("2025", :increments, [[1], [most - 3, 2]]).grand_total() == most
  expect built<Int>("2025", :increments, [[-1], [2 - most, -2]]).grand_total() == Int.min_value()
  expect built<Int>("2025", :running_totals, [[most], [most - 2, 2]]).grand_total() == most
}

test "only the grand total has to fit, and not each sum on the way to it" {
  most = Int.max_value()
  expect built<Int>("2025", :increments, [[most], [1, -1]]).grand_total() == most

  largest = F64.max_value()
  expect built<F64>("2025", :increments, [[largest], [largest, -largest]]).grand_total() == largest
}

test "coarsening keeps a grand total that fits, though it changes the order of the amounts" {
  most = Int.max_value()
  months = built<Int>("2026-03", :increments, [[most], [0, -1], [1, 0, 0]])
  expect months.grand_total() == most
  expect months.coarsened(:quarter).grand_total() == most
}

test "converting keeps a grand total that fits, though it changes the order of the amounts" {
  most = Int.max_value()
  increments = built<Int>("2026-01", :increments, [[most], [0, 0], [0, 0, -1], [0, 1, 0, 0]])
  expect increments.grand_total() == most
  expect increments.to_running_totals().grand_total() == most
}

test "a grand total of floats is never infinite" {
  most = each(F64.max_value(), -F64.max_value())
  expect built<F64>("2025", :increments, [[most], [0.0, most]]).grand_total() fails Overflow {}
}

fn expect_total_of_50_years<T: Amount>(amount: T, total: T) {
  months = uniform("1977-02", 600, amount)
  totals = months.to_running_totals()
  expect totals.to_increments() == months
  for triangle in [months, totals] {
    expect triangle.grand_total() == total
    expect triangle.coarsened(:quarter).grand_total() == total
    expect triangle.coarsened(:year).grand_total() == total
  }
}

test "50 years of months have one grand total, in each form and grain" {
  // There are 180,300 cells.
  expect_total_of_50_years<Int>(3, 540_900)
  expect_total_of_50_years<Usd>(0.07, 12_621)
  expect_total_of_50_years<F64>(0.25, 45_075.0)
}

// The model's floats never round. Here at most 36 amounts, each under 2^25, have sums under 2^30.
// So each addition is off by at most 2^-24, and all the rounding together by less than 0.00001.
test "floats that round stay close to the exact amounts of money" (
  cents: [[i32; 8]; 8],
  form: Form,
  grain: Grain,
) {
  prices =
    List.filled_by(8, calendar => cents[calendar][..calendar + 1].map(count => Usd.units(count)))
  floats = prices.map(diagonal => diagonal.map(price => F64(price)))
  exact = built<Usd>("2025-11", form, prices).coarsened(grain)
  rounded = built<F64>("2025-11", form, floats).coarsened(grain)
  expect is_close(rounded.grand_total(), exact.grand_total())
  for calendar in exact.origins() {
    for entry in exact.diagonal(calendar) {
      expect entry.cell.value_so_far() is some(price)
        and rounded.at_origin_age(entry.origin, entry.age).value_so_far() is some(float)
        and is_close(float, price)
    }
  }
}

fn is_close(float: F64, price: Usd) -> Bool { (float - F64(price)).abs() < 0.00001 }
