// Adding up blocks of cells.
part of triangles

// Returns the total of all that has been observed. For running totals that's the sum of the latest
// diagonal, so it's the same in either form.
pub fn Triangle.grand_total(self) -> T fails Overflow {
  claim never panics
  claim if T.is_exact and succeeds { result.exact_units() == @total_units() }
  claim if is_whole<T>() { succeeds == amount.fits(@total_units()) }
  claim if is_whole<T>() and amount.fits(@magnitude()) { succeeds }

  whole = Span { from: 0, to: @size() }
  proof part_is_within_magnitude(self, whole, whole)
  @amount_in(whole, whole)
}

// The offsets in from..to.
data Span { from: Size, to: Size } where from <= to

// Returns the amount that some groups have in some calendar periods, in the triangle's own form.
// Running totals already include the earlier periods, so only the last period's are added.
fn Triangle.amount_in(self, origins: Span, calendars: Span) -> T fails Overflow {
  require calendars.to <= @size()
  spec units = @units_in(origins.from, origins.to, calendars.from, calendars.to)
  claim if is_whole<T>() { succeeds == amount.fits(units) }
  claim if T.is_exact and succeeds { result.exact_units() == units }

  since = if @form is :increments { calendars.from } else { max(calendars.from, calendars.to - 1) }
  var sum = Tally<T>.new()
  for calendar in since..calendars.to {
    // A cell adds at most one piece, so the tally can't outgrow a list.
    invariant sum.pieces.size <= 1 + calendar * period.calendar_months
    invariant if T.is_exact {
      sum.units() == @block_sum(origins.from, origins.to, since, calendar)
    }

    spec before = sum.units()
    for origin in origins.from..origins.to {
      invariant sum.pieces.size <= 1 + calendar * period.calendar_months + min(origin, calendar + 1)
      invariant if T.is_exact {
        sum.units() == before + @strip_sum(origins.from, origin, calendar)
      }

      if origin <= calendar { sum.add(@diagonals[calendar][origin]) }
    }
  }

  sum.total() else fail Overflow {}
}

// Whether no amount is more than `limit` units from zero.
pub spec fn Triangle.has_amounts_within(self, limit: Int) -> Bool {
  every diagonal in @diagonals {
    every value in diagonal { -limit <= value.exact_units() <= limit }
  }
}

// The exact grand total, however large it is.
pub spec fn Triangle.total_units(self) -> Int { @units_in(0, @size(), 0, @size()) }

// The exact amount of the origins in from..to, over the calendar periods in since..until.
pub spec fn Triangle.units_in(self, from: Int, to: Int, since: Int, until: Int) -> Int {
  match @form {
    :increments => @block_sum(from, to, since, until)
    :running_totals => if since < until { @strip_sum(from, to, until - 1) } else { 0 }
  }
}

pub spec fn Triangle.block_sum(self, from: Int, to: Int, since: Int, until: Int) -> Int {
  decreases until - since

  if until <= since { return 0 }
  @block_sum(from, to, since, until - 1) + @strip_sum(from, to, until - 1)
}

pub spec fn Triangle.strip_sum(self, from: Int, to: Int, calendar: Int) -> Int {
  decreases to - from

  if to <= from { return 0 }
  @strip_sum(from, to - 1, calendar) + @units_at(to - 1, calendar)
}

// A magnitude is a sum that ignores the amounts' signs, so no sum of some of them can exceed it.
pub spec fn Triangle.magnitude(self) -> Int { @block_magnitude(0, @size(), 0, @size()) }

pub spec fn Triangle.block_magnitude(self, from: Int, to: Int, since: Int, until: Int) -> Int {
  decreases until - since
  claim result >= 0

  if until <= since { return 0 }
  @block_magnitude(from, to, since, until - 1) + @strip_magnitude(from, to, until - 1)
}

pub spec fn Triangle.strip_magnitude(self, from: Int, to: Int, calendar: Int) -> Int {
  decreases to - from
  claim result >= 0

  if to <= from { return 0 }
  units = @units_at(to - 1, calendar)
  @strip_magnitude(from, to - 1, calendar) + max(units, -units)
}
