// What a forecast says is still to come.
part of triangles

// The sum of the amounts to come that are known, and the origins of the others, oldest first.
pub data SumToCome<T: Amount> { amount: T, left_out: List<Period> }

// Returns a group's total at the final age, less its latest recorded total up to that age, partial
// or not. Returns none if there's no total at the final age.
pub fn Forecast.to_come(self, origin: Period) -> T? fails WrongGrain | Overflow {
  claim never panics

  @amount_to_come(@triangle.offset_of(origin))
}

pub fn Forecast.sum_to_come(self) -> SumToCome<T> fails Overflow {
  claim never panics

  var sum = Tally<T>.new(), left_out = List<Period>()
  for origin in 0..@triangle.size() {
    match @amount_to_come(origin) {
      some(known) => sum.add(known)
      none => left_out.push(@triangle.period_at(origin))
    }
  }

  SumToCome { amount: sum.total() else fail Overflow {}, left_out }
}

fn Forecast.amount_to_come(self, origin: Int) -> T? fails Overflow {
  totals = try @totals.get(origin)
  final_total = try totals.get(@final_age())
  final_total.minus(@recorded[origin]) else fail Overflow {}
}
