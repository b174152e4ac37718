// The laws of converting between increments and running totals.
part of proved

// If the running totals fit, the way back can't fail.
pub proof fn totals_and_back_is_exact<T: Amount>(triangle: Triangle<T>) {
  require is_whole<T>() and triangle.form is :increments

  claim if triangle.to_running_totals() returns totals { totals.to_increments() == triangle }
}

pub proof fn increments_and_back_is_exact<T: Amount>(triangle: Triangle<T>) {
  require is_whole<T>() and triangle.form is :running_totals

  claim if triangle.to_increments() returns increments {
    increments.to_running_totals() == triangle
  }

  if triangle.to_increments() returns increments {
    prove every calendar in 0..triangle.size() {
      every origin in 0..=calendar {
        increments.sum_through(origin, calendar) == triangle.units_at(origin, calendar)
      }
    }
  }
}

pub proof fn running_totals_keep_the_grand_total<T: Amount>(increments: Triangle<T>) {
  require is_whole<T>() and increments.form is :increments

  claim if increments.to_running_totals() returns totals
      and increments.grand_total() returns total {
    totals.grand_total() == total
  }

  // None of those calls can fail while the increments' sum fits with their signs ignored.
  claim if amount.fits(increments.magnitude()) {
    increments.to_running_totals().grand_total() == increments.grand_total()
  }

  prove every calendar in 0..increments.size() {
    every origin in 0..=calendar {
      -increments.magnitude() <= increments.sum_through(origin, calendar) <= increments.magnitude()
    }
  } by {
    triangles.total_is_within_magnitude(increments, origin, calendar)
  }

  if increments.to_running_totals() returns totals {
    triangles.forms_have_one_total(increments, totals)
  }
}

pub proof fn increments_keep_the_grand_total<T: Amount>(totals: Triangle<T>) {
  require is_whole<T>() and totals.form is :running_totals

  claim if totals.to_increments() returns increments and totals.grand_total() returns total {
    increments.grand_total() == total
  }

  // The increments convert back to these totals, so the argument for the other direction applies.
  increments_and_back_is_exact(totals)
  if totals.to_increments() returns increments {
    triangles.forms_have_one_total(increments, totals)
  }
}

// Converting leaves each cell observed, partial, future or outside, as it was.
pub proof fn converting_keeps_each_kind_of_cell<T: Amount>(
  triangle: Triangle<T>,
  origin: Period,
  age: Int,
) {
  require origin.grain == triangle.first.grain

  spec before = triangle.at_origin_age(origin, age)

  claim if triangle.to_running_totals() returns totals {
    is_same_kind(totals.at_origin_age(origin, age), before)
  }

  claim if triangle.to_increments() returns increments {
    is_same_kind(increments.at_origin_age(origin, age), before)
  }
}

spec fn is_same_kind<T: Amount>(a: Cell<T>, b: Cell<T>) -> Bool {
  match a {
    :observed(_) => b is :observed(_)
    :partial(_) => b is :partial(_)
    :future => b is :future
    :outside => b is :outside
  }
}

// With floats, a running total is the previous one plus the increment, as floats add.
pub proof fn float_totals_add_up(increments: Triangle<F64>, origin: Period, age: Int) {
  require increments.form is :increments and origin.grain == increments.first.grain

  claim if increments.to_running_totals() returns totals
      and increments.at_origin_age(origin, age).value_so_far() is some(increment) {
    totals.at_origin_age(origin, age).value_so_far() is some(total)
      and if age == 0 {
        identical(total, increment)
      } else {
        totals.at_origin_age(origin, age - 1).value_so_far() is some(before)
          and identical(total, before + increment)
          and total.is_finite()
      }
  }
}

// And an increment is the difference of two totals, whether they rise or fall.
pub proof fn float_increments_are_differences(totals: Triangle<F64>, origin: Period, age: Int) {
  require totals.form is :running_totals and origin.grain == totals.first.grain

  claim if totals.to_increments() returns increments
      and totals.at_origin_age(origin, age).value_so_far() is some(total) {
    increments.at_origin_age(origin, age).value_so_far() is some(increment)
      and if age == 0 {
        identical(increment, total)
      } else {
        totals.at_origin_age(origin, age - 1).value_so_far() is some(before)
          and identical(increment, total - before)
          and increment.is_finite()
      }
  }
}
