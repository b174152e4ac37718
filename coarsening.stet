// Coarsening months into quarters or years, and quarters into years.
part of triangles

// Returns a triangle of longer periods, in the same form. A cell goes to the coarse cell that holds
// its origin and its calendar period, so a coarse age counts whole calendar quarters or years. A
// coarse cell is partial if any of its parts is future, or has an origin before this triangle's
// first.
pub fn Triangle.coarsened(self, grain: Grain) -> Triangle<T> fails TooFine | Overflow {
  claim (fails TooFine) == (grain.months < @first.grain.months)
  claim if succeeds { result.first.grain == grain and result.form == @form }
  claim if succeeds {
    result.first_month() == @first_month() and result.end_month() == @end_month()
  }

  if grain.months < @first.grain.months { fail TooFine { grain: @first.grain, wanted: grain } }
  first = Period { grain, number: @first_month() / grain.months }
  size = if @size() == 0 { 0 } else { @end_month().ceil_div(grain.months) - first.number }
  spans = List.filled_by(size, offset => @span_of(Period { grain, number: first.number + offset }))

  var diagonals = List<List<T>>()
  for calendar in 0..size {
    var diagonal = List<T>()
    for origin in 0..calendar + 1 { diagonal.push(@amount_in(spans[origin], spans[calendar])) }
    diagonals.push(diagonal)
  }

  Triangle {
    first,
    form: @form,
    diagonals,
    missing_at_start: @first_month() - first.first_month(),
    missing_at_end: if size == 0 { 0 } else { (first.number + size) * grain.months - @end_month() },
  }
}

// Returns the offsets of this triangle's periods that lie within a coarser one.
fn Triangle.span_of(self, coarse: Period) -> Span {
  from = coarse.first_month() / @first.grain.months - @first.number
  to = coarse.end_month() / @first.grain.months - @first.number
  Span { from: max(from, 0), to: min(to, @size()) }
}
