import triangles { ForecastEntry, Overflow, WrongGrain }
import ./helpers { Usd, built, claims_paid, huge, period, quarters_of_tens, rows_of, years }

fn listed(entries: [ForecastEntry<Int>]) -> Text {
  entries.map(entry => "{entry.origin}+{entry.age}={entry.cell}").join(" ")
}

test "a forecast estimates the future, which stays future in the triangle" {
  paid = claims_paid()
  expect rows_of(paid.forecast()) == "100 150 180 / 200 330 ~396 / 60 ~96 ~115"
  expect paid.at_origin_age(period("2024"), 2) == :future
}

test "a forecast of increments is in increments" {
  forecast = claims_paid().to_increments().forecast()
  expect forecast.form() == :increments
  expect rows_of(forecast) == "100 50 30 / 200 130 ~66 / 60 ~36 ~19"
  expect listed(forecast.diagonal(period("2026"))) == "2023+3=? 2024+2=~66 2025+1=~36"
}

test "a trimmed triangle gives the forecast of its day" {
  expect rows_of(claims_paid().through(period("2024")).forecast()) == "100 150 / 200 ~300"
}

test "any two coordinates find a forecast's cell" {
  forecast = claims_paid().forecast()
  expect forecast.at_origin_calendar(period("2025"), period("2027")) == :estimated(115)
  expect forecast.at_age_calendar(2, period("2027")) == :estimated(115)
  expect forecast.at_origin_age(period("2023"), each(3, Int.max_value())) == :unknown
  expect forecast.at_origin_age(period("2026"), 0) == :unknown
  expect forecast.at_origin_age(period("2022"), 0) == :outside
  expect forecast.at_age_calendar(each(Int.min_value(), Int.max_value()), period("2027"))
    == :outside
}

test "a forecast is read by row, column or diagonal" {
  forecast = claims_paid().forecast()
  expect listed(forecast.row(period("2026"))) == "2026+0=? 2026+1=? 2026+2=?"
  expect listed(forecast.row(period("2022"))) == "2022+0=- 2022+1=- 2022+2=-"
  expect listed(forecast.column(1)) == "2023+1=150 2024+1=330 2025+1=~96"
  expect listed(forecast.diagonal(period("2024"))) == "2023+1=150 2024+0=200"
  expect listed(forecast.diagonal(period("2022"))) == ""
  expect forecast.column(2)[2].calendar() == period("2027")
}

test "reading a forecast by another grain is refused" {
  forecast = claims_paid().forecast()
  month = period("2025-01")
  expect forecast.at_origin_age(month, 0) fails WrongGrain { expected: :year, given: :month }
  expect forecast.at_origin_calendar(month, period("2025")) fails WrongGrain { .. }
  expect forecast.at_origin_calendar(period("2025"), month) fails WrongGrain { .. }
  expect forecast.at_age_calendar(0, month) fails WrongGrain { .. }
  expect forecast.row(month) fails WrongGrain { .. }
  expect forecast.diagonal(month) fails WrongGrain { .. }
}

test "an estimate has no value(), and has to be asked for" {
  cells = claims_paid().forecast().column(1).map(entry => entry.cell)
  expect cells.map(cell => cell.value()) == [150, 330, none]
  expect cells.map(cell => cell.value_or_estimate()) == [150, 330, 96]
}

test "a partial cell is estimated, or unknown if its group has no whole one" {
  expect rows_of(quarters_of_tens("2026-01", 8).forecast()) == "60 150 / 60 ~150 / ? ?"
  expect rows_of(quarters_of_tens("2026-01", 8).to_increments().forecast())
    == "60 90 / 60 ~90 / ? ?"
  expect rows_of(quarters_of_tens("2026-02", 11).forecast())
    == "? ? ? / 60 150 240 / 60 150 ~240 / 60 ~150 ~240"
}

test "a missing factor leaves the rest of a row unknown" {
  expect rows_of(years<Int>([[0, 40, 50], [0, 20], [8]]).forecast()) == "0 40 50 / 0 20 ~25 / 8 ? ?"
}

test "an estimate is rounded once, with halves away from zero, unless it's a float" {
  expect rows_of(years<Int>([[8, 4, 2], [8, 4], [5]]).forecast()) == "8 4 2 / 8 4 ~2 / 5 ~3 ~1"
  expect rows_of(years<Int>([[8, 4, 2], [8, 4], [-5]]).forecast()) == "8 4 2 / 8 4 ~2 / -5 ~-3 ~-1"
  expect rows_of(years<Usd>([[8, 4], [0.05]]).forecast()) == "8.00 4.00 / 0.05 ~0.03"
  expect rows_of(years<Usd>([[8, 4], [-0.05]]).forecast()) == "8.00 4.00 / -0.05 ~-0.03"
  expect rows_of(years<F64>([[8.0, 4.0], [5.0]]).forecast()) == "8 4 / 5 ~2.5"
}

test "factors of 1 leave any total exactly as it is" {
  b = each(huge, huge + 1, Int.max_value(), Int.min_value())
  expect rows_of(years<Int>([[b, b, b], [b, b], [5]]).forecast())
    == "{b} {b} {b} / {b} {b} ~{b} / 5 ~5 ~5"
}

test "an estimate that's too large is refused" {
  expect years<Int>([[1, 2], [each(huge, -huge)]]).forecast() fails Overflow {}
  expect years<Usd>([[1, 2], [Usd.units(huge)]]).forecast() fails Overflow {}
  expect years<F64>([[1.0, 2.0], [F64.max_value()]]).forecast() fails Overflow {}
}

test "an estimated increment that's too large is refused, though its totals fit" {
  totals = years<Int>([[1, -1], [huge]])
  expect rows_of(totals.forecast()) == "1 -1 / {huge} ~-{huge}"
  expect totals.to_increments().forecast() fails Overflow {}
}

test "an observed increment of floats isn't rounded by way of its total" {
  increments = built<F64>("2023", :increments, [[1e16], [1.0, 2.0]])
  expect increments.forecast().at_origin_age(period("2023"), 1) == :observed(1.0)
}

test "a forecast can run past the end of the calendar" {
  forecast = built<Int>("9998", :running_totals, [[1], [2, 3]]).forecast()
  expect rows_of(forecast) == "1 2 / 3 ~6"
  expect forecast.row(period("9999"))[1].calendar() is none
}

test "a forecast prints as a table that ends at the final age" {
  expect "{quarters_of_tens("2026-01", 8).forecast()}" == """
    origin    0     1
    2026-Q1  60   150
    2026-Q2  60  ~150
    2026-Q3   ?     ?
    """

  expect "{years<Int>([]).forecast()}" == "origin  0"
}
