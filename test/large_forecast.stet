// Forecasts 250 years of months, and then one group with a million own factors. Each takes seconds
// at most, and would take far longer if the work grew faster than the cells do.
import triangles { Amount, OwnFactor, Period, Triangle }

const first = Period.month(2000, 1)

// Every group starts with one amount, gains another in its next month, and then stays as it is.
fn months<T: Amount>(size: Size, start: T, gain: T) -> Triangle<T> {
  var triangle = Triangle<T>.new(first, :increments)
  for calendar in 0..size {
    var values = List.filled(calendar + 1, T.zero())
    values[calendar] = start
    if calendar > 0 { values[calendar - 1] = gain }
    triangle.add_diagonal(first.plus(calendar) else panic("it's inside the calendar"), values)
  }

  triangle
}

fn main() {
  wide = months<Int>(3000, 1000, 500).forecast()
  if wide.final_age() != 2999 or wide.sum_to_come().amount != 500 {
    panic("only the newest group has 500 to come")
  }

  if months<F64>(3000, 1000.0, 500.0).forecast().sum_to_come().amount != 500.0 {
    panic("floats should have the same 500 to come")
  }

  own = List.filled_by(1_000_000, age => OwnFactor {
    age,
    factor: if age == 0 { 3.0 } else { 1.0 },
  })

  long = months<Int>(1, 1000, 500).forecast(own_factors: own.reversed())
  if long.final_age() != own.size or long.sum_to_come().amount != 2000 {
    panic("the group should triple, once")
  }
}
