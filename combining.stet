// Combining two triangles into one.
part of triangles

// Returns the sum of two triangles of one grain and form. They may start in different periods, as
// the later one has nothing for the older groups. But neither may have a calendar period that the
// other has yet to add, since that would count the other's future as zero. The exception is an
// empty one that starts after the last month that the other counts, and then the result is the
// other.
pub fn Triangle.combined_with(self, other: Triangle<T>) -> Triangle<T>
    fails WrongGrain | WrongForm | Behind | Overflow {
  spec is_same_grain = other.first.grain == @first.grain
  spec is_alike = is_same_grain and other.form == @form

  claim never panics
  claim (fails WrongGrain) == not is_same_grain
  claim if fails WrongGrain(wrong) {
    wrong.expected == @first.grain and wrong.given == other.first.grain
  }

  claim (fails WrongForm) == (is_same_grain and other.form != @form)
  claim if fails WrongForm(wrong) { wrong.expected == @form and wrong.given == other.form }
  claim (fails Behind) == (is_alike and (@is_behind(other) or other.is_behind(self)))
  claim if fails Behind(gap) { @is_behind_by(gap, other) or other.is_behind_by(gap, self) }
  claim if fails Overflow(_) {
    if @first_month() <= other.first_month() {
      @overflows_with(other)
    } else {
      other.overflows_with(self)
    }
  }

  claim if succeeds {
    if @first_month() <= other.first_month() {
      result.is_combination_of(self, other)
    } else {
      result.is_combination_of(other, self)
    }
  }

  if other.first.grain != @first.grain {
    fail WrongGrain { expected: @first.grain, given: other.first.grain }
  }

  if other.form != @form { fail WrongForm { expected: @form, given: other.form } }
  @check_not_behind(other)
  other.check_not_behind(self)
  if @first_month() <= other.first_month() { @plus_later(other) } else { other.plus_later(self) }
}

fn Triangle.check_not_behind(self, other: Triangle<T>) fails Behind {
  if @size() == 0 and @first_month() >= other.end_month() { return }
  if other.latest() is some(latest) and latest.number >= @first.number + @size() {
    fail Behind { missing: @period_at(@size()), latest }
  }
}

// Adds a triangle that starts no earlier, and is either empty or has the same latest period. So
// each of its cells is one of this triangle's.
fn Triangle.plus_later(self, later: Triangle<T>) -> Triangle<T> fails Overflow {
  require later.size() == 0 or (later.latest() == @latest() and later.size() <= @size())
  claim never panics
  claim if @can_hold(later) {
    if succeeds { result.is_combination_of(self, later) } else { @overflows_with(later) }
  }

  if later.size() == 0 { return self }
  shift = later.first.number - @first.number
  diagonals = List.filled_by(@size(), calendar => {
    List.filled_by(calendar + 1, origin => {
      value = @diagonals[calendar][origin]
      if origin < shift { return value }
      value.plus(later.diagonals[calendar - shift][origin - shift]) else fail Overflow {}
    })
  })

  // The sum counts every month that either does, so trimming keeps it only once they've all ended.
  missing_months = min(@missing_at_end(), later.missing_at_end())
  unfinished_groups = max(@unfinished_groups(), later.unfinished_groups())
  Triangle { ..self, diagonals, ending: Ending.new(missing_months, unfinished_groups) }
}

// Whether the other triangle has a calendar period that's in this one's future. A branch that has
// yet to open isn't behind.
pub spec fn Triangle.is_behind(self, other: Triangle<T>) -> Bool {
  other.size() > 0
    and other.first.number + other.size() > @first.number + @size()
    and not @opens_after(other)
}

// Whether this is empty, and starts after the last month that the other counts.
pub spec fn Triangle.opens_after(self, other: Triangle<T>) -> Bool {
  @size() == 0 and @first_month() >= other.end_month()
}

// Whether a refusal is true, and names this one's next period and the other's latest.
pub spec fn Triangle.is_behind_by(self, gap: Behind, other: Triangle<T>) -> Bool {
  @is_behind(other) and @first.plus(@size()) == gap.missing and other.latest() == gap.latest
}

// Whether two triangles may be combined, and this one starts no later.
pub spec fn Triangle.can_hold(self, later: Triangle<T>) -> Bool {
  later.first.grain == @first.grain
    and later.form == @form
    and @first_month() <= later.first_month()
    and not @is_behind(later)
    and not later.is_behind(self)
}

// Whether this has the earlier triangle's periods, and each cell is the sum of the two.
pub spec fn Triangle.is_combination_of(self, earlier: Triangle<T>, later: Triangle<T>) -> Bool {
  earlier.can_hold(later)
    and @first == earlier.first
    and @form == earlier.form
    and @size() == earlier.size()
    and @missing_at_start == earlier.missing_at_start
    and @missing_at_end()
      == (if later.size() == 0 {
        earlier.missing_at_end()
      } else {
        min(earlier.missing_at_end(), later.missing_at_end())
      })
    and @unfinished_groups() == max(earlier.unfinished_groups(), later.unfinished_groups())
    and every calendar in 0..@size() {
      every origin in 0..=calendar {
        earlier.added_to(later, origin, calendar) is some(sum)
          and identical(@diagonals[calendar][origin], sum)
      }
    }
}

// Whether the sum at some cell is too large for its type.
pub spec fn Triangle.overflows_with(self, later: Triangle<T>) -> Bool {
  any calendar in 0..@size() {
    any origin in 0..=calendar { @added_to(later, origin, calendar) is none }
  }
}

// A cell plus the later triangle's, if it has one there, as their type adds.
pub spec fn Triangle.added_to(self, later: Triangle<T>, origin: Int, calendar: Int) -> T? {
  require 0 <= origin <= calendar < @size()

  shift = later.first.number - @first.number
  value = @diagonals[calendar][origin]
  if origin < shift or calendar - shift >= later.size() { return value }
  value.plus(later.diagonals[calendar - shift][origin - shift])
}
