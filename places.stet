// Turning a caller's coordinates into places. A triangle and its forecast are both read by these.
part of triangles

// Where a cell is, by its age and its origin's offset from the first period. Either may be negative
// or past the end.
data Place { origin: Int, age: Int }

fn Triangle.place_by_origin_age(self, origin: Period, age: Int) -> Place fails WrongGrain {
  Place { origin: @offset_of(origin), age }
}

fn Triangle.place_by_origin_calendar(self, origin: Period, calendar: Period) -> Place
    fails WrongGrain {
  start = @offset_of(origin)
  Place { origin: start, age: @offset_of(calendar) - start }
}

// Returns none if the cell is outside, since its origin might then not fit in an Int.
fn Triangle.place_by_age_calendar(self, age: Int, calendar: Period) -> Place? fails WrongGrain {
  offset = @offset_of(calendar)
  if 0 <= age <= offset { Place { origin: offset - age, age } } else { none }
}

// A calendar period's places. There's one for each of the triangle's origins that isn't later.
data Diagonal { calendar: Int, size: Size }

fn Diagonal.place(self, origin: Int) -> Place { Place { origin, age: @calendar - origin } }

fn Triangle.places_in(self, calendar: Period) -> Diagonal fails WrongGrain {
  offset = @offset_of(calendar)
  Diagonal { calendar: offset, size: if offset < 0 { 0 } else { min(offset + 1, @size()) } }
}

fn Triangle.offset_of(self, given: Period) -> Int fails WrongGrain {
  claim if fails WrongGrain(wrong) {
    wrong.expected == @first.grain and wrong.given == given.grain
  }

  if given.grain != @first.grain {
    fail WrongGrain { expected: @first.grain, given: given.grain }
  }

  given.number - @first.number
}

fn Triangle.period_at(self, offset: Int) -> Period {
  Period { grain: @first.grain, number: @first.number + offset }
}
