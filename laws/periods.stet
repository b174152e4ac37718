// The laws of months, quarters and years.
part of proved

// The laws count in months, by first_month() and end_month(). These tie those to the calendar.
pub proof fn periods_follow_the_calendar(year: time.Year, quarter: Quarter, month: time.Month) {
  claim has_months(Period.month(year, month), year, month, month)
  claim has_months(Period.quarter(year, quarter), year, 3 * quarter - 2, 3 * quarter)
  claim has_months(Period.year(year), year, 1, 12)
}

spec fn has_months(period: Period, year: time.Year, first: Int, last: Int) -> Bool {
  start = period.first_day()
  end = period.last_day()
  period.first_month() == year * 12 + first - 1
    and period.end_month() == year * 12 + last
    and start.year == year
    and start.month == first
    and start.day == 1
    and end.year == year
    and end.month == last
    and end.day == time.days_in_month(year, end.month)
}

pub proof fn a_period_contains_its_date(date: time.Date, grain: Grain) {
  spec period = Period.containing(date, grain)

  claim period.grain == grain
  claim period.first_month() < date.year * 12 + date.month <= period.end_month()
}
