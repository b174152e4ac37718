// Combining two triangles into one.
part of triangles

// Returns the sum of two triangles of one grain and form. They may start in different periods, as
// the later one has nothing for the older groups. But neither may have a calendar period that the
// other has yet to add, since that would count the other's future as zero.
pub fn Triangle.combined_with(self, other: Triangle<T>) -> Triangle<T>
    fails WrongGrain | WrongForm | Behind | Overflow {
  if other.first.grain != @first.grain {
    fail WrongGrain { expected: @first.grain, given: other.first.grain }
  }

  if other.form != @form { fail WrongForm { expected: @form, given: other.form } }
  @check_not_behind(other)
  other.check_not_behind(self)
  if @first_month() <= other.first_month() { @plus_later(other) } else { other.plus_later(self) }
}

fn Triangle.check_not_behind(self, other: Triangle<T>) fails Behind {
  if other.latest() is some(latest) and latest.number >= @first.number + @size() {
    fail Behind { missing: @period_at(@size()), latest }
  }
}

// Adds a triangle that starts no earlier, and is either empty or has the same latest period. So
// each of its cells is one of this triangle's.
fn Triangle.plus_later(self, later: Triangle<T>) -> Triangle<T> fails Overflow {
  if later.size() == 0 { return self }
  shift = later.first.number - @first.number
  var diagonals = copy @diagonals
  for calendar, values in later.diagonals {
    edit sums = diagonals[shift + calendar]
    for origin, value in values {
      sums[shift + origin] = sums[shift + origin].plus(value) else fail Overflow {}
    }
  }

  // The sum counts every month that either does, so trimming keeps it only once they've all ended.
  Triangle {
    ..self,
    diagonals,
    missing_at_end: min(@missing_at_end, later.missing_at_end),
    unfinished: max(@unfinished, later.unfinished),
  }
}
