// What a forecast says is still to come.
part of triangles

// The sum of the amounts to come that are known, and the origins of the others, oldest first.
pub data SumToCome<T: Amount> { amount: T, left_out: List<Period> }

// Returns a group's total at the final age, less its latest recorded total, partial or not. Returns
// none if there's no total at the final age, or the recorded one has moved since that age.
pub fn Forecast.to_come(self, origin: Period) -> T? fails WrongGrain | Overflow {
  spec offset = origin.number - @triangle.first.number

  claim never panics
  claim (fails WrongGrain) == (origin.grain != @triangle.first.grain)
  claim if succeeds { (result is not none) == @has_amount_to_come(offset) }
  claim if T.is_exact and succeeds and result is some(known) {
    known.exact_units() == @units_to_come(offset)
  }

  claim if T.is_exact and fails Overflow(_) { not amount.fits(@units_to_come(offset)) }

  @amount_to_come(@triangle.offset_of(origin))
}

pub fn Forecast.sum_to_come(self) -> SumToCome<T> fails Overflow {
  spec size = @triangle.size()

  claim never panics
  claim if succeeds { result.left_out == @left_out_before(size) }
  claim if T.is_exact and succeeds { result.amount.exact_units() == @to_come_before(size) }
  claim if is_whole<T>() and fails {
    not amount.fits(@to_come_before(size))
      or any origin in 0..size { not amount.fits(@units_to_come(origin)) }
  }

  var sum = Tally<T>.new(), left_out = List<Period>()
  for origin in 0..@triangle.size() {
    invariant sum.pieces.size <= origin + 1
    invariant left_out == @left_out_before(origin)
    invariant if T.is_exact { sum.units() == @to_come_before(origin) }

    match @amount_to_come(origin) {
      some(known) => sum.add(known)
      none => left_out.push(@triangle.period_at(origin))
    }
  }

  SumToCome { amount: sum.total() else fail Overflow {}, left_out }
}

fn Forecast.amount_to_come(self, origin: Int) -> T? fails Overflow {
  totals = try @totals.get(origin)
  final_total = try totals.get(@final_age())
  latest_age = @triangle.size() - 1 - origin
  if latest_age > @final_age() and @recorded[origin] != final_total { return none }
  final_total.minus(@recorded[origin]) else fail Overflow {}
}

// Whether a group has a total at the final age, and no other has been recorded since.
pub spec fn Forecast.has_amount_to_come(self, origin: Int) -> Bool {
  0 <= origin < @totals.size
    and @final_age() < @totals[origin].size
    and if origin + @final_age() < @triangle.size() - 1 {
      @recorded[origin] == @totals[origin][@final_age()]
    }
}

// A group's exact amount to come. Sums count nothing for one that's unknown.
pub spec fn Forecast.units_to_come(self, origin: Int) -> Int {
  if not @has_amount_to_come(origin) { return 0 }
  @totals[origin][@final_age()].exact_units() - @recorded[origin].exact_units()
}

// The exact sum to come of the groups before an offset, however large it is.
pub spec fn Forecast.to_come_before(self, origin: Int) -> Int {
  decreases origin

  if origin <= 0 { 0 } else { @to_come_before(origin - 1) + @units_to_come(origin - 1) }
}

// The origins before an offset whose amounts to come are unknown.
pub spec fn Forecast.left_out_before(self, origin: Int) -> [Period] {
  require origin <= @triangle.size()
  decreases origin

  if origin <= 0 { return [] }
  earlier = @left_out_before(origin - 1)
  if @has_amount_to_come(origin - 1) {
    earlier
  } else {
    earlier + [@triangle.period_at(origin - 1)]
  }
}
