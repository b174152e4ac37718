// Reading a forecast's cells, as a triangle's are read.
part of triangles

// This isn't a Cell, so code that expects observations can't be handed an estimate.
pub type ForecastCell<T: Amount> =
  | observed(T)
  // It's future or partial in the triangle.
  | estimated(T)
  // Its group has no fully observed total, a factor is missing, or it's past the final age.
  | unknown
  // Its age is negative, or its origin is before the first.
  | outside

// Returns the amount of a cell that has been observed in full.
pub fn ForecastCell.value(self) -> T? {
  claim (result is none) == (self is :estimated(_) | :unknown | :outside)
  claim if result is some(amount) { identical(self, :observed(amount)) }

  if self is :observed(value) { value } else { none }
}

// Returns the amount of a cell that's observed or estimated.
pub fn ForecastCell.value_or_estimate(self) -> T? {
  claim (result is none) == (self is :unknown | :outside)
  claim if result is some(amount) {
    identical(self, :observed(amount)) or identical(self, :estimated(amount))
  }

  match self {
    :observed(value) | :estimated(value) => value
    :unknown | :outside => none
  }
}

// A cell of a forecast's row, column or diagonal, and where it is.
pub data ForecastEntry<T: Amount> { origin: Period, age: Int, cell: ForecastCell<T> }

// Returns the origin plus the age, which is none only if that's outside the years 0 to 9999.
pub fn ForecastEntry.calendar(self) -> Period? { @origin.plus(@age) }

pub fn Forecast.at_origin_age(self, origin: Period, age: Int) -> ForecastCell<T> fails WrongGrain {
  claim never panics
  claim fails == (origin.grain != @triangle.first.grain)

  // These tie the claims about estimates, which speak of what's stored, to what a caller reads.
  spec offset = origin.number - @triangle.first.number

  claim if succeeds and result is :unknown { offset >= @totals.size or age >= @totals[offset].size }
  claim if succeeds and result is :estimated(total) and @form() is :running_totals {
    identical(total, @totals[offset][age])
  }

  @cell(@triangle.place_by_origin_age(origin, age))
}

pub fn Forecast.at_origin_calendar(self, origin: Period, calendar: Period) -> ForecastCell<T>
    fails WrongGrain {
  claim never panics
  claim fails == (origin.grain != @triangle.first.grain or calendar.grain != @triangle.first.grain)

  @cell(@triangle.place_by_origin_calendar(origin, calendar))
}

pub fn Forecast.at_age_calendar(self, age: Int, calendar: Period) -> ForecastCell<T>
    fails WrongGrain {
  claim never panics
  claim fails == (calendar.grain != @triangle.first.grain)
  claim if succeeds {
    (result is :outside) == (age < 0 or calendar.number - age < @triangle.first.number)
  }

  @cell(@triangle.place_by_age_calendar(age, calendar) else return :outside)
}

// Follows one group, with an entry for each age from 0 to the final age.
pub fn Forecast.row(self, origin: Period) -> List<ForecastEntry<T>> fails WrongGrain {
  claim never panics
  claim fails == (origin.grain != @triangle.first.grain)
  claim if succeeds { result.size == @final_age() + 1 and @holds(result) }
  claim if succeeds {
    every age, entry in result { entry.origin == origin and entry.age == age }
  }

  offset = @triangle.offset_of(origin)
  List.filled_by(@final_age() + 1, age => ForecastEntry {
    origin,
    age,
    cell: @cell(Place { origin: offset, age }),
  })
}

// Compares the groups at one age, with an entry for each origin.
pub fn Forecast.column(self, age: Int) -> List<ForecastEntry<T>> {
  claim never panics
  claim result.size == @triangle.size() and @holds(result)
  claim every at, entry in result {
    entry.origin.number == @triangle.first.number + at and entry.age == age
  }

  List.filled_by(@triangle.size(), origin => @entry(Place { origin, age }))
}

// Reads one calendar period, with an entry for each of the triangle's origins that isn't later than
// it, oldest first.
pub fn Forecast.diagonal(self, calendar: Period) -> List<ForecastEntry<T>> fails WrongGrain {
  spec first = @triangle.first

  claim never panics
  claim fails == (calendar.grain != first.grain)
  claim if succeeds {
    result.size == max(0, min(@triangle.size(), calendar.number - first.number + 1))
      and @holds(result)
  }

  claim if succeeds {
    every at, entry in result {
      entry.origin.number == first.number + at and entry.calendar() == calendar
    }
  }

  diagonal = @triangle.places_in(calendar)
  List.filled_by(diagonal.size, origin => @entry(diagonal.place(origin)))
}

// Whether each entry has the cell that's at its origin and age.
pub spec fn Forecast.holds(self, entries: [ForecastEntry<T>]) -> Bool {
  every entry in entries {
    @at_origin_age(entry.origin, entry.age) returns cell and identical(entry.cell, cell)
  }
}

fn Forecast.entry(self, place: Place) -> ForecastEntry<T> {
  ForecastEntry { origin: @triangle.period_at(place.origin), age: place.age, cell: @cell(place) }
}

fn Forecast.cell(self, place: Place) -> ForecastCell<T> {
  // An importer's `must not panic` needs this to print a forecast. The claim on `text` won't do.
  claim never panics

  match @triangle.cell(place) {
    :observed(value) => :observed(value)
    :partial(_) | :future => if @estimate(place) is some(value) {
      :estimated(value)
    } else {
      :unknown
    }
    :outside => :outside
  }
}

// Returns the estimate, in the triangle's form, for a cell that's partial or future.
fn Forecast.estimate(self, place: Place) -> T? {
  Place { origin, age } = place
  totals = try @totals.get(origin)
  total = try totals.get(age)
  match @form() {
    :running_totals => total
    :increments => total.minus(totals[age - 1]) else panic("a forecast's increments fit")
  }
}
