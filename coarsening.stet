// Coarsening months into quarters or years, and quarters into years.
part of triangles

// A year's cell has at most 144 parts, and that many amounts of 10^16 units fit in an Int.
const modest_units = 10_000_000_000_000_000

// Returns a triangle of longer periods, in the same form. A cell goes to the coarse cell that holds
// its origin and its calendar period, so a coarse age counts whole calendar quarters or years. A
// coarse cell is partial if any of its parts is future, or has an origin before this triangle's
// first.
pub fn Triangle.coarsened(self, grain: Grain) -> Triangle<T> fails TooFine | Overflow {
  claim never panics
  claim (fails TooFine) == (grain.months < @first.grain.months)
  claim if fails TooFine(refusal) { refusal.grain == @first.grain and refusal.wanted == grain }
  claim if is_whole<T>() and fails Overflow { @has_oversized_cell(grain) }
  claim if is_whole<T>() and @has_amounts_within(modest_units) { never (fails Overflow) }
  claim if is_whole<T>() and amount.fits(@magnitude()) { never (fails Overflow) }
  claim if succeeds { result.first.grain == grain and result.form == @form }
  claim if succeeds {
    result.first_month() == @first_month() and result.end_month() == @end_month()
  }

  claim if succeeds and result.ending is not :early(_) {
    result.unfinished_groups() == @unfinished_by(grain)
  }

  claim if T.is_exact and succeeds { result.has_coarse_amounts_of(self) }
  claim if T.is_exact and succeeds { result.total_units() == @total_units() }

  if grain.months < @first.grain.months { fail TooFine { grain: @first.grain, wanted: grain } }
  first = Period { grain, number: @first_month() / grain.months }
  size = if @size() == 0 { 0 } else { @end_month().ceil_div(grain.months) - first.number }
  spans = List.filled_by(size, offset => @span_of(Period { grain, number: first.number + offset }))

  prove every offset, span in spans {
    span.from == @periods_before(first, offset) and span.to == @periods_before(first, offset + 1)
  }

  var diagonals = List<List<T>>()
  for calendar in 0..size {
    invariant diagonals.size == calendar
    invariant every done, diagonal in diagonals { diagonal.size == done + 1 }
    invariant if T.is_exact {
      every done in 0..calendar {
        every origin in 0..=done {
          diagonals[done][origin].exact_units() == @coarse_units(first, origin, done)
        }
      }
    }

    var diagonal = List<T>()
    for origin in 0..calendar + 1 {
      invariant diagonal.size == origin
      invariant if T.is_exact {
        every done, value in diagonal {
          value.exact_units() == @coarse_units(first, done, calendar)
        }
      }

      proof part_is_within_magnitude(self, spans[origin], spans[calendar])
      proof modest_part_fits(self, spans[origin], spans[calendar])
      diagonal.push(@amount_in(spans[origin], spans[calendar]))
    }

    diagonals.push(diagonal)
  }

  missing_at_end = if size == 0 { 0 } else { (first.number + size) * grain.months - @end_month() }
  coarse = Triangle {
    first,
    form: @form,
    diagonals,
    missing_at_start: @first_month() - first.first_month(),
    ending: Ending.new(missing_at_end, @unfinished_by(grain)),
  }

  prove if T.is_exact { coarse.total_units() == @total_units() } by { totals_agree(self, coarse) }
  coarse
}

// Returns the offsets of this triangle's periods that lie within a coarser one.
fn Triangle.span_of(self, coarse: Period) -> Span {
  from = coarse.first_month() / @first.grain.months - @first.number
  to = coarse.end_month() / @first.grain.months - @first.number
  Span { from: max(from, 0), to: min(to, @size()) }
}

// Returns how many coarser periods hold the origins of the unfinished groups.
fn Triangle.unfinished_by(self, grain: Grain) -> Size {
  if @ending is :finished { return 0 }
  oldest = @period_at(@size() - @unfinished_groups())
  @end_month().ceil_div(grain.months) - oldest.first_month() / grain.months
}

// Whether each cell has the exact amount of its parts.
pub spec fn Triangle.has_coarse_amounts_of(self, fine: Triangle<T>) -> Bool {
  every calendar in 0..@size() {
    every origin in 0..=calendar {
      @units_at(origin, calendar) == fine.coarse_units(@first, origin, calendar)
    }
  }
}

// Whether the exact amount of some cell of a coarser grain is too large for its type.
pub spec fn Triangle.has_oversized_cell(self, grain: Grain) -> Bool {
  first = Period { grain, number: @first_month() / grain.months }
  any calendar in 0..@size() {
    any origin in 0..=calendar { not amount.fits(@coarse_units(first, origin, calendar)) }
  }
}

// The amount that lies within the coarse cell at two offsets from the coarse period `first`.
pub spec fn Triangle.coarse_units(self, first: Period, origin: Int, calendar: Int) -> Int {
  @units_in(
    @periods_before(first, origin),
    @periods_before(first, origin + 1),
    @periods_before(first, calendar),
    @periods_before(first, calendar + 1),
  )
}

// How many of this triangle's periods come before the coarse one at an offset from `first`.
pub spec fn Triangle.periods_before(self, first: Period, offset: Int) -> Int {
  month = (first.number + offset) * first.grain.months
  max(0, min(month / @first.grain.months - @first.number, @size()))
}
