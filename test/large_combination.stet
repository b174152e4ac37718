// Combines 500 years of months with a branch that opened a century later. That takes about a
// second, and would take far longer if the work grew faster than the cells do.
import triangles { Period, Triangle }

fn ones(first: Period, size: Size) -> Triangle<Int> {
  var triangle = Triangle<Int>.new(first, :increments)
  for calendar in 0..size {
    period = first.plus(calendar) else panic("it's inside the calendar")
    triangle.add_diagonal(period, List.filled(calendar + 1, 1))
  }

  triangle
}

fn main() {
  both = ones(Period.month(2100, 1), 4800).combined_with(ones(Period.month(2000, 1), 6000))
  if both.size() != 6000 or both.grand_total() != (6000 * 6001 + 4800 * 4801) / 2 {
    panic("every cell of both should be counted once")
  }
}
