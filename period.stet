// Months, quarters and years of the calendar.
import time

// The calendar covers the same years as time.Date, which are 0 to 9999.
pub const calendar_months = 120_000

// How long a period is.
pub table Grain | months: Int {
  month         | 1
  quarter       | 3
  year          | 12
}

pub type Quarter = Int where 1 <= it <= 4

// One month, quarter or year. Its number counts periods of its grain from the start of the year 0,
// so consecutive periods have consecutive numbers.
pub data Period { grain: Grain, number: Int }
  where 0 <= number < calendar_months and number * grain.months < calendar_months

pub fn Period.month(year: time.Year, month: time.Month) -> Period {
  Period { grain: :month, number: year * 12 + month - 1 }
}

pub fn Period.quarter(year: time.Year, quarter: Quarter) -> Period {
  Period { grain: :quarter, number: year * 4 + quarter - 1 }
}

pub fn Period.year(year: time.Year) -> Period { Period { grain: :year, number: year } }

// Returns the month, quarter or year that a date falls in.
pub fn Period.containing(date: time.Date, grain: Grain) -> Period {
  Period { grain, number: Period.month(date.year, date.month).number / grain.months }
}

// Returns the period that is `count` later, or earlier if that's negative. Returns none if it's
// outside the years 0 to 9999.
pub fn Period.plus(self, count: Int) -> Period? {
  claim (result is not none) == (0 <= (@number + count) * @grain.months < calendar_months)
  claim if result is some(moved) { moved.grain == @grain and moved.number == @number + count }

  if count < -@number or count >= calendar_months / @grain.months - @number { return none }
  Period { grain: @grain, number: @number + count }
}

pub fn Period.first_day(self) -> time.Date { year_month(@first_month()).first_day() }

pub fn Period.last_day(self) -> time.Date { year_month(@end_month() - 1).last_day() }

// A period covers the months in first_month()..end_month(), by their numbers.
internal fn Period.first_month(self) -> Int { @number * @grain.months }

internal fn Period.end_month(self) -> Int { (@number + 1) * @grain.months }

fn year_month(number: Int) -> time.YearMonth {
  require 0 <= number < calendar_months

  time.YearMonth { year: number / 12, month: number % 12 + 1 }
}

// Reads a period as it's printed: 2026-03, 2026-Q1 or 2026.
pub fn Period.parse(text: Str) -> Period? {
  (head, tail) = text.cut('-')
  year = try time.Year.of(try digits(head, 4))
  rest = tail else return Period.year(year)
  if rest.strip_prefix("Q") is some(quarter) {
    return Period.quarter(year, try Quarter.of(try digits(quarter, 1)))
  }

  Period.month(year, try time.Month.of(try digits(rest, 2)))
}

// The width is fixed so that 26-03 isn't taken for a month in the year 26.
fn digits(text: Str, width: Int) -> Int? {
  if text.size == width { Int.of(try text.to_u64()) } else { none }
}

pub Period is Shown, FromText {
  fn text(self) -> Text {
    start = year_month(@first_month())
    match @grain {
      :month => "{start}"
      :quarter => "{start.year.zero_pad(4)}-Q{@number % 4 + 1}"
      :year => start.year.zero_pad(4)
    }
  }

  fn read(text: Str) -> Period? { Period.parse(text) }
}
