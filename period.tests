import time

test "periods print as people write them" {
  expect "{Period.month(2026, 3)}" == "2026-03"
  expect "{Period.quarter(2026, 4)}" == "2026-Q4"
  expect "{Period.year(812)}" == "0812"
}

test "every period reads back, and lies between its neighbors with no gap" {
  grain = each(Grain.all)
  for number in 0..120_000 / grain.months {
    period = Period { grain, number }
    expect Period.parse("{period}") == period
    expect FromText.read<Period>("{period}") == period
    expect Period.containing(period.first_day(), grain) == period
    expect Period.containing(period.last_day(), grain) == period
    expect period.last_day().plus_days(1) == period.plus(1).map(next => next.first_day())
  }
}

test "text that isn't a period is refused" {
  text = each(
    "",
    "26",
    "26-03",
    "2026-",
    "2026-3",
    "2026-00",
    "2026-13",
    "2026-Q0",
    "2026-Q5",
    "2026-Q",
    "2026-03-01",
    "+026",
    "-2026",
    "10000",
  )

  expect Period.parse(text) is none
}

test "a near miss is only read if it's how another period prints" {
  printed = each("2026", "2026-03", "2026-12", "2026-Q1")
  for at in 0..=printed.size {
    for piece in ["", "0", "1", "5", "Q", "q", "-", "+", "_", " ", "\n", "２"] {
      inserted = "{printed[..at]}{piece}{printed[at..]}"
      replaced = "{printed[..at]}{piece}{printed[min(at + 1, printed.size)..]}"
      for text in [inserted, replaced] {
        if Period.parse(text) is some(period) { expect "{period}" == text }
      }
    }
  }
}

test "a quarter follows the calendar" {
  expect Period.quarter(2024, 2).first_day() == time.Date.of(2024, 4, 1)
  expect Period.quarter(2024, 2).last_day() == time.Date.of(2024, 6, 30)
  expect Period.quarter(2024, 1).plus(-1) == Period.quarter(2023, 4)
}

test "there is no period outside the calendar" {
  expect Period.month(0, 1).plus(each(-1, Int.min_value())) is none
  expect Period.month(9999, 12).plus(each(1, Int.max_value())) is none
}
