// Forecasts 250 years of months, and then one group with a million own factors. Each takes seconds
// at most, and would take far longer if the work grew faster than the cells do.
import triangles { OwnFactor, Period, Triangle }

const first = Period.month(2000, 1)

// Every group starts with 1,000, gains 500 in its next month, and then stays as it is.
fn months(size: Size) -> Triangle<Int> {
  var triangle = Triangle<Int>.new(first, :increments)
  for calendar in 0..size {
    var values = List.filled(calendar + 1, 0)
    values[calendar] = 1000
    if calendar > 0 { values[calendar - 1] = 500 }
    triangle.add_diagonal(first.plus(calendar) else panic("it's inside the calendar"), values)
  }

  triangle
}

fn main() {
  wide = months(3000).forecast()
  if wide.final_age() != 2999 or wide.sum_to_come().amount != 500 {
    panic("only the newest group has 500 to come")
  }

  own = List.filled_by(1_000_000, age => OwnFactor {
    age,
    factor: if age == 0 { 3.0 } else { 1.0 },
  })

  long = months(1).forecast(own_factors: own.reversed())
  if long.final_age() != own.size or long.sum_to_come().amount != 2000 {
    panic("the group should triple, once")
  }
}
