import triangles { Overflow }
import ./helpers { Usd, built, period, sample }

test "running totals add up along each row, and stop at the future" {
  totals = sample().to_running_totals()
  expect totals == built<Int>("2025-11", :running_totals, [[10], [15, 20], [15, 13, 30]])
  expect totals.at_origin_age(period("2026-01"), 1) == :future
  expect totals.to_increments() == sample()
}

test "converting to the form that it has changes nothing" {
  totals = sample().to_running_totals()
  expect totals.to_running_totals() == totals
  expect sample().to_increments() == sample()
}

test "the largest whole numbers convert exactly" {
  most = Int.max_value()
  triangle = built<Int>("2024", :increments, [[most], [Int.min_value(), most - 1], [most, 1, 0]])
  expect triangle.to_running_totals().to_increments() == triangle
}

test "an answer that doesn't fit is a failure" {
  most = Int.max_value()
  expect built<Int>("2025", :increments, [[most], [1, 0]]).to_running_totals() fails Overflow {}
  expect built<Int>("2025", :running_totals, [[-1], [most, 0]]).to_increments() fails Overflow {}
}

test "decimals convert exactly" {
  paid = built<Usd>("2025", :increments, [[0.1], [0.2, 5]])
  expect paid.to_running_totals() == built<Usd>("2025", :running_totals, [[0.1], [0.3, 5]])
  expect paid.to_running_totals().to_increments() == paid

  most = Usd.units(Int.max_value())
  expect built<Usd>("2025", :increments, [[most], [0.01, 0]]).to_running_totals() fails Overflow {}
  expect built<Usd>("2025", :running_totals, [[-1], [most, 0]]).to_increments() fails Overflow {}
}

test "floats convert, but never to infinity" {
  rates = built<F64>("2025", :increments, [[0.5], [0.25, 2.0]])
  expect rates.to_running_totals() == built<F64>("2025", :running_totals, [[0.5], [0.75, 2.0]])
  expect rates.to_running_totals().to_increments() == rates

  most = F64.max_value()
  expect built<F64>("2025", :increments, [[most], [most, 0.0]])
    .to_running_totals() fails Overflow {}
  expect built<F64>("2025", :running_totals, [[-most], [most, 0.0]])
    .to_increments() fails Overflow {}
}

test "a running total that falls converts to a negative increment, even below zero" {
  expect built<F64>("2024", :running_totals, [[2.0], [0.5, -1.0], [-0.25, -3.5, 1.0]])
      .to_increments()
    == built<F64>("2024", :increments, [[2.0], [-1.5, -1.0], [-0.75, -2.5, 1.0]])

  expect built<Usd>("2024", :running_totals, [[2], [0.5, -1], [-0.25, -3.5, 1]]).to_increments()
    == built<Usd>("2024", :increments, [[2], [-1.5, -1], [-0.75, -2.5, 1]])
}

test "floats keep all of their precision" {
  totals = built<F64>("2025", :increments, [[0.1], [0.2, 1e-300]]).to_running_totals()
  expect totals == built<F64>("2025", :running_totals, [[0.1], [0.30000000000000004, 1e-300]])
  expect totals.to_increments()
    == built<F64>("2025", :increments, [[0.1], [0.20000000000000004, 1e-300]])
}
