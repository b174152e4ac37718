// The laws of trimming a triangle to an earlier date.
part of proved

// A diagonal is known once the last month that it counts has ended. That's the last month of its
// period, unless it's partial.
pub proof fn trimming_keeps_what_was_known<T: Amount>(
  triangle: Triangle<T>,
  date: time.Date,
  origin: Period,
  calendar: Period,
) {
  require origin.grain == triangle.first.grain and calendar.grain == triangle.first.grain

  spec before = triangle.at_origin_calendar(origin, calendar)
  spec after = triangle.as_of(date).at_origin_calendar(origin, calendar)
  spec is_last_day = date.day == time.days_in_month(date.year, date.month)
  spec months_ended = date.year * 12 + date.month - if is_last_day { 0 } else { 1 }
  spec is_known = min(calendar.end_month(), triangle.end_month()) <= months_ended

  claim identical(after, if is_known or before is :outside { before } else { :future })
}

// Trimming to a period of any grain keeps the diagonals that count no month after it.
pub proof fn trimming_to_a_period_keeps_what_was_known<T: Amount>(
  triangle: Triangle<T>,
  last: Period,
  origin: Period,
  calendar: Period,
) {
  require origin.grain == triangle.first.grain and calendar.grain == triangle.first.grain

  spec before = triangle.at_origin_calendar(origin, calendar)
  spec after = triangle.through(last).at_origin_calendar(origin, calendar)
  spec is_known = min(calendar.end_month(), triangle.end_month()) <= last.end_month()

  claim identical(after, if is_known or before is :outside { before } else { :future })
}
