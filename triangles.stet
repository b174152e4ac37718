// A table of amounts by origin and age, which grows one calendar period at a time.
//
// A group's origin is the period in which it began, and its age is 0 in that period. A cell's
// calendar period is its origin plus its age, so any two of the three find it.

pub module

import ./amount { is_whole }
import ./failures
import ./period
import ./projection { Step }
import ./tally { Tally }

part coarsening, combining, converting, ending, forecast_cells, forecasting, places, printing
part summing, to_come, trimming
part proofs/combining, proofs/forecast, proofs/forms, proofs/grand_total, proofs/magnitude

pub trait Amount = amount.Amount
pub type Grain = period.Grain
pub type Period = period.Period
pub type Quarter = period.Quarter
pub type OwnFactor = projection.OwnFactor
pub type WrongGrain = failures.WrongGrain
pub type WrongForm = failures.WrongForm
pub type Behind = failures.Behind
pub type BadDiagonal = failures.BadDiagonal
pub type BadChoice = failures.BadChoice
pub type TooFine = failures.TooFine
pub type Overflow = failures.Overflow

// Whether a cell holds what happened in its own period, or all that has happened to its group so
// far.
pub type Form = increments | running_totals

pub type Cell<T: Amount> =
  | observed(T)
  // A coarse cell with unobserved parts. The amount covers only the parts that were observed.
  | partial(T)
  // Its calendar period is later than the last one that was added.
  | future
  // It will never have a value, since its age is negative or its origin is before the first.
  | outside

// Returns the amount of a cell that has been observed in full.
pub fn Cell.value(self) -> T? {
  claim (result is none) == (self is :partial(_) | :future | :outside)
  claim if result is some(amount) { identical(self, :observed(amount)) }

  if self is :observed(value) { value } else { none }
}

// Returns the amount of a cell that has been observed in full or in part.
pub fn Cell.value_so_far(self) -> T? {
  claim (result is none) == (self is :future | :outside)
  claim if result is some(amount) {
    identical(self, :observed(amount)) or identical(self, :partial(amount))
  }

  match self {
    :observed(value) | :partial(value) => value
    :future | :outside => none
  }
}

// A cell of a row, a column or a diagonal, and where it is.
pub data Entry<T: Amount> { origin: Period, age: Int, cell: Cell<T> }

// Returns the origin plus the age, which is none only if that's outside the years 0 to 9999.
pub fn Entry.calendar(self) -> Period? {
  claim (result is not none)
    == (0 <= (@origin.number + @age) * @origin.grain.months < period.calendar_months)
  claim if result is some(calendar) {
    calendar.grain == @origin.grain and calendar.number == @origin.number + @age
  }

  @origin.plus(@age)
}

// Origins and calendar periods are kept as offsets from the first period, and a cell's amount is
// diagonals[calendar][origin]. Ages aren't stored, and nor is anything about the future.
pub type Triangle<T: Amount> {
  pub readonly first: Period,
  pub readonly form: Form,
  diagonals: List<List<T>>,

  // After coarsening, the first period may begin before the observations do. This counts the months
  // in between.
  missing_at_start: Int,
  ending: Ending,
}
  claim 0 <= @missing_at_start < @first.grain.months
  claim if @ending is :early(months) {
    @diagonals.size > 0
      and 0 < months < @first.grain.months
      and if @diagonals.size == 1 { @missing_at_start + months < @first.grain.months }
  }

  claim if @ending is :uneven(groups) { 0 < groups <= @diagonals.size }
  claim every calendar, diagonal in @diagonals { diagonal.size == calendar + 1 }
  claim (@first.number + @diagonals.size) * @first.grain.months <= period.calendar_months

Triangle is Equal

// Makes an empty triangle, whose periods are all as long as `first`.
pub fn Triangle.new(first: Period, form: Form) -> Triangle<T> {
  claim result.first == first and result.form == form and result.size() == 0
  claim result.first_month() == first.first_month() and result.ending is :finished

  Triangle { first, form, diagonals: [], missing_at_start: 0, ending: :finished }
}

// The number of diagonals, which is also the number of origins and of ages.
pub fn Triangle.size(self) -> Size { @diagonals.size }

// Returns the last calendar period that was added.
pub fn Triangle.latest(self) -> Period? {
  claim never panics
  claim result == if @size() == 0 { none } else { @first.plus(@size() - 1) }

  if @diagonals.is_empty() { none } else { @period_at(@size() - 1) }
}

// Returns the origins, oldest first. They're also the calendar periods that have been added.
pub fn Triangle.origins(self) -> List<Period> {
  claim never panics
  claim result.size == @size() and every at, origin in result { @first.plus(at) == origin }

  List.filled_by(@size(), offset => @period_at(offset))
}

// Records the next calendar period, with a value for each origin from the oldest to the newest. The
// last value is for the group that began in this period. The values are in the triangle's form.
pub fn Triangle.add_diagonal(edit self, calendar: Period, values: [T])
    fails WrongGrain | BadDiagonal {
  claim never panics
  claim succeeds
    == (calendar.grain == @first.grain
      and calendar.number == @first.number + (old self).size()
      and old @ending == :finished
      and values.size == (old self).size() + 1
      and values.all(value => value.is_valid()))

  claim (fails WrongGrain) == (calendar.grain != @first.grain)
  claim if fails WrongGrain(wrong) {
    wrong.expected == @first.grain and wrong.given == calendar.grain
  }

  claim if fails BadDiagonal(reason) { @is_true_reason(reason, calendar, values) }
  claim if fails { identical(self, old self) }
  claim identical(self, Triangle { ..old self, diagonals: @diagonals })
  claim if succeeds { identical(@diagonals, old @diagonals + [values]) }
  claim if succeeds { @end_month() == calendar.end_month() }

  offset = @offset_of(calendar)
  if offset < 0 { fail BadDiagonal.before_start(@first) }
  if offset < @size() { fail BadDiagonal.already_added(calendar) }

  // The rest of that period would be left as a hole in the past.
  if @ending is not :finished { fail BadDiagonal.after_partial(@period_at(@size() - 1)) }
  if offset > @size() { fail BadDiagonal.skips(@period_at(@size())) }
  if values.size != offset + 1 { fail BadDiagonal.wrong_count(offset + 1, values.size) }
  if values.find_where(value => not value.is_valid()) is some(origin) {
    fail BadDiagonal.not_finite(@period_at(origin))
  }

  @diagonals.push(values)
}

// Whether a reason for refusing a diagonal is true, and names the period that needs attention.
pub spec fn Triangle.is_true_reason(
  self,
  reason: BadDiagonal,
  calendar: Period,
  values: [T],
) -> Bool {
  next = @first.number + @size()
  match reason {
    :before_start(first) => first == @first and calendar.number < first.number
    :already_added(added) => added == calendar and @first.number <= added.number < next
    :after_partial(latest) =>
      @latest() == latest and @ending is not :finished and calendar.number >= next
    :skips(missing) => @first.plus(@size()) == missing and calendar.number > next
    :wrong_count(expected, given) =>
      expected == @size() + 1 and given == values.size and given != expected
    :not_finite(origin) => {
      at = origin.number - @first.number
      origin.grain == @first.grain
        and 0 <= at < values.size
        and not values[at].is_valid()
        and every earlier in 0..at { values[earlier].is_valid() }
    }
  }
}

pub fn Triangle.at_origin_age(self, origin: Period, age: Int) -> Cell<T> fails WrongGrain {
  claim never panics
  claim fails == (origin.grain != @first.grain)

  // This ties the claims about sums, which speak of what's stored, to what a caller reads.
  claim if succeeds and result.value_so_far() is some(value) {
    offset = origin.number - @first.number
    identical(value, @diagonals[offset + age][offset])
  }

  @cell(@place_by_origin_age(origin, age))
}

pub fn Triangle.at_origin_calendar(self, origin: Period, calendar: Period) -> Cell<T>
    fails WrongGrain {
  claim never panics
  claim fails == (origin.grain != @first.grain or calendar.grain != @first.grain)

  @cell(@place_by_origin_calendar(origin, calendar))
}

pub fn Triangle.at_age_calendar(self, age: Int, calendar: Period) -> Cell<T> fails WrongGrain {
  claim never panics
  claim fails == (calendar.grain != @first.grain)
  claim if succeeds {
    (result is :outside) == (age < 0 or calendar.number - age < @first.number)
  }

  @cell(@place_by_age_calendar(age, calendar) else return :outside)
}

// Follows one group, with an entry for each age in 0..size(), including those still in its future.
pub fn Triangle.row(self, origin: Period) -> List<Entry<T>> fails WrongGrain {
  claim never panics
  claim fails == (origin.grain != @first.grain)
  claim if succeeds { result.size == @size() and @holds(result) }
  claim if succeeds {
    every age, entry in result { entry.origin == origin and entry.age == age }
  }

  offset = @offset_of(origin)
  List.filled_by(@size(), age => Entry { origin, age, cell: @cell(Place { origin: offset, age }) })
}

// Compares the groups at one age, with an entry for each origin, including those that are too
// young.
pub fn Triangle.column(self, age: Int) -> List<Entry<T>> {
  claim never panics
  claim result.size == @size() and @holds(result)
  claim every at, entry in result {
    entry.origin.number == @first.number + at and entry.age == age
  }

  List.filled_by(@size(), origin => @entry(Place { origin, age }))
}

// Reads one calendar period, with an entry for each of the triangle's origins that isn't later than
// it. They're in the order that add_diagonal takes.
pub fn Triangle.diagonal(self, calendar: Period) -> List<Entry<T>> fails WrongGrain {
  claim never panics
  claim fails == (calendar.grain != @first.grain)
  claim if succeeds {
    result.size == max(0, min(@size(), calendar.number - @first.number + 1)) and @holds(result)
  }

  claim if succeeds {
    every at, entry in result {
      entry.origin.number == @first.number + at and entry.calendar() == calendar
    }
  }

  diagonal = @places_in(calendar)
  List.filled_by(diagonal.size, origin => @entry(diagonal.place(origin)))
}

// Whether each entry has the cell that's at its origin and age.
pub spec fn Triangle.holds(self, entries: [Entry<T>]) -> Bool {
  every entry in entries {
    @at_origin_age(entry.origin, entry.age) returns cell and identical(entry.cell, cell)
  }
}

fn Triangle.entry(self, place: Place) -> Entry<T> {
  Entry { origin: @period_at(place.origin), age: place.age, cell: @cell(place) }
}

fn Triangle.cell(self, place: Place) -> Cell<T> {
  Place { origin, age } = place

  // This comes before the tests so that a caller's loop works it out only once.
  unfinished = @unfinished_groups()
  if origin < 0 or age < 0 { return :outside }
  if age >= @size() - origin { return :future }
  calendar = origin + age
  value = @diagonals[calendar][origin]
  starts_late = origin == 0 and @missing_at_start > 0
  ends_early = calendar == @size() - 1 and age < unfinished
  if starts_late or ends_early { :partial(value) } else { :observed(value) }
}

// The observations cover the months in first_month()..end_month(), by their numbers.
internal fn Triangle.first_month(self) -> Int { @first.first_month() + @missing_at_start }

internal fn Triangle.end_month(self) -> Int {
  if @size() == 0 { return @first_month() }
  (@first.number + @size()) * @first.grain.months - @missing_at_end()
}
