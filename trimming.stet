// Trimming a triangle to an earlier date.
part of triangles

import time

// Returns the triangle as it stood at the end of a day. A diagonal is kept only if all that it
// counts had happened by then, and the others are future again. A later date changes nothing.
pub fn Triangle.as_of(self, date: time.Date) -> Triangle<T> {
  claim never panics
  claim result.first == @first and result.form == @form
  claim result.size() <= @size() and identical(result.diagonals, @diagonals[..result.size()])

  // The first row stays partial if it was, even once it's trimmed away and added again.
  claim result.first_month() == @first_month()

  // If a diagonal goes, then those that stay are whole, and the next can be added.
  claim if result.size() == @size() { identical(result, self) } else { result.ending is :finished }

  // Nothing that's kept counts a month after the date's.
  claim if result.size() > 0 { result.end_month() <= date.year * 12 + date.month }

  month = Period.containing(date, :month)
  end_month = if date == month.last_day() { month.end_month() } else { month.first_month() }
  if end_month >= @end_month() { return self }

  // A partial diagonal is always the latest, so it's among those that go.
  size = max(end_month / @first.grain.months - @first.number, 0)
  Triangle {
    first: @first,
    form: @form,
    diagonals: @diagonals[..size],
    missing_at_start: @missing_at_start,
    ending: :finished,
  }
}

// Returns the triangle as it stood at the end of a period, which may be of any grain.
pub fn Triangle.through(self, last: Period) -> Triangle<T> {
  claim never panics
  claim result.first == @first and result.form == @form and result.first_month() == @first_month()

  @as_of(last.last_day())
}
