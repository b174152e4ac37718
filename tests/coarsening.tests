import triangles { BadDiagonal, Grain, Overflow, TooFine }
import ./helpers { Tokens, Usd, built, ones, period, sample, uniform }

test "whole quarters make an ordinary triangle" {
  expect ones("2026-01", 6).coarsened(:quarter) == built<Int>("2026-Q1", :increments, [[6], [9, 6]])
}

test "a coarse age counts calendar quarters, and not months since the origin" {
  // December's group was one month old in January, but that's already the next quarter.
  quarters = sample().coarsened(:quarter)
  expect quarters.at_origin_age(period("2025-Q4"), 0) == :partial(35)
  expect quarters.at_origin_age(period("2025-Q4"), 1) == :partial(-7)
  expect quarters.at_origin_age(period("2026-Q1"), 0) == :partial(30)
  expect quarters.grand_total() == 58
}

test "an unfinished quarter is a partial diagonal" {
  quarters = ones("2026-01", 8).coarsened(:quarter)
  expect "{quarters}" == """
    origin    0   1   2
    2026-Q1   6   9  *6
    2026-Q2   6  *6   .
    2026-Q3  *3   .   .
    """

  cell = quarters.at_origin_age(period("2026-Q3"), 0)
  expect cell.value() is none and cell.value_so_far() == 3
}

test "a late start is a partial row" {
  expect "{ones("2026-02", 5).coarsened(:quarter)}" == """
    origin    0   1
    2026-Q1  *3  *6
    2026-Q2   6   .
    """
}

test "running totals take each period's last value" {
  expect "{ones("2026-01", 5).to_running_totals().coarsened(:quarter)}" == """
    origin    0    1
    2026-Q1   6  *12
    2026-Q2  *3    .
    """
}

test "a year stays partial when its last quarter is" {
  years = ones("2026-01", 11).coarsened(:quarter).coarsened(:year)
  expect years.at_origin_age(period("2026"), 0) == :partial(66)
}

test "a diagonal can follow a whole quarter, but not a partial one" {
  var whole = ones("2026-02", 2).coarsened(:quarter)
  whole.add_diagonal(period("2026-Q2"), [6, 6])
  expect whole == ones("2026-02", 5).coarsened(:quarter)

  var unfinished = ones("2026-01", 2).coarsened(:quarter)
  expect unfinished.add_diagonal(period("2026-Q2"), [9, 6]) fails BadDiagonal(:after_partial(_))
  expect "{BadDiagonal.after_partial(period("2026-Q1"))}"
    == "2026-Q1 is only partly observed, so nothing can follow it"
}

test "the partial quarter is named, however far the refused one is past it" {
  var quarters = ones("2026-01", 8).coarsened(:quarter)
  expect quarters.add_diagonal(period(each("2026-Q4", "2027-Q2")), [9, 9, 9, 6]) fails BadDiagonal(
    :after_partial(latest)
  ) and latest == period("2026-Q3")

  expect quarters.add_diagonal(period("2026-Q3"), [9, 9, 6]) fails BadDiagonal(:already_added(_))
  expect quarters == ones("2026-01", 8).coarsened(:quarter)
}

test "an empty triangle stays empty" {
  expect ones("2026-02", 0).coarsened(each(Grain.all)).size() == 0
}

test "the same grain changes nothing, and a finer one is refused" {
  years = sample().coarsened(:year)
  expect years.coarsened(:year) == years
  expect years.coarsened(:quarter) fails TooFine { grain: :year, wanted: :quarter }
  expect ones("2026-Q1", 1).coarsened(:month) fails TooFine { grain: :quarter, wanted: :month }
  expect "{TooFine { grain: :year, wanted: :quarter }}" == "a year can't be split into quarters"
}

test "a coarse cell that doesn't fit is a failure" {
  triangle = built<Int>("2026-01", :increments, [[Int.max_value()], [1, 0]])
  expect triangle.coarsened(:quarter) fails Overflow {}
}

test "only a coarse cell has to fit, and not each sum of its parts" {
  quarters = built<Tokens>("2026-01", :increments, [[5], [5, -4]]).coarsened(:quarter)
  expect quarters.at_origin_age(period("2026-Q1"), 0) == :partial(6)
}

test "decimals and floats coarsen too" {
  expect built<Usd>("2026-Q1", :increments, [[0.1], [0.2, 5]]).coarsened(:year).grand_total() == 5.3
  expect built<F64>("2026-Q1", :increments, [[0.5], [0.25, 5.0]]).coarsened(:year).grand_total()
    == 5.75
}

test "a year of amounts as large as 10^16 fits" {
  amount = each(10_000_000_000_000_000, -10_000_000_000_000_000)
  years = uniform<Int>("2025-01", 24, amount).coarsened(:year)
  expect years.at_origin_age(period("2025"), 1) == :observed(144 * amount)
}
