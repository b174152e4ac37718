import triangles { Overflow, Triangle }
import ./helpers { built, period, sample }

test "the grand total is the same in either form" {
  expect sample().grand_total() == 58
  expect sample().to_running_totals().grand_total() == 58
}

test "nothing has been observed in an empty triangle" {
  expect Triangle<Int>.new(period("2026"), each(:increments, :running_totals)).grand_total() == 0
}

test "a grand total that doesn't fit is a failure" {
  triangle = built<Int>("2025", each(:increments, :running_totals), [[0], [Int.max_value(), 1]])
  expect triangle.grand_total() fails Overflow {}
}
