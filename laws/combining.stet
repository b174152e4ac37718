// The laws of combining two triangles, stated with the calls that a user makes.
part of proved

pub proof fn either_order_gives_the_same_triangle<T: Amount>(a: Triangle<T>, b: Triangle<T>) {
  require is_whole<T>()

  claim if a.combined_with(b) returns both { identical(b.combined_with(a), both) }
}

pub proof fn either_order_gives_the_same_floats(a: Triangle<F64>, b: Triangle<F64>) {
  claim if a.combined_with(b) returns both { identical(b.combined_with(a), both) }

  prove every x: F64 {
    every y: F64 { identical(Amount.plus(x, y), Amount.plus(y, x)) }
  }
}

pub proof fn combining_adds_the_grand_totals<T: Amount>(a: Triangle<T>, b: Triangle<T>) {
  require is_whole<T>()

  claim if a.combined_with(b) returns both
      and a.grand_total() returns of_a
      and b.grand_total() returns of_b
      and of_a.plus(of_b) is some(sum) {
    both.grand_total() == sum
  }

  if a.combined_with(b) returns both {
    if a.first_month() <= b.first_month() {
      triangles.totals_add_up(a, b, both)
    } else {
      triangles.totals_add_up(b, a, both)
    }
  }
}

// Whether two branches are up to date with each other can't be undone by a coarser view of them.
pub proof fn coarsening_puts_neither_behind<T: Amount>(
  a: Triangle<T>,
  b: Triangle<T>,
  grain: Grain,
) {
  claim if a.combined_with(b) returns _
      and a.coarsened(grain) returns coarse_a
      and b.coarsened(grain) returns coarse_b {
    not (coarse_a.combined_with(coarse_b) fails Behind(_))
  }
}

pub proof fn a_branch_that_has_yet_to_open_changes_nothing<T: Amount>(
  open: Triangle<T>,
  empty: Triangle<T>,
) {
  require empty.first.grain == open.first.grain and empty.form == open.form
  require open.size() > 0 and empty.size() == 0 and empty.first_month() >= open.end_month()

  claim identical(open.combined_with(empty), open) and identical(empty.combined_with(open), open)
}

// A cell has the sum of the two amounts there, or the one amount, or none if neither has one.
pub proof fn a_combined_cell_is_the_sum<T: Amount>(
  a: Triangle<T>,
  b: Triangle<T>,
  origin: Period,
  age: Int,
) {
  require origin.grain == a.first.grain

  claim if a.combined_with(b) returns both {
    value = both.at_origin_age(origin, age).value_so_far()
    match (
      a.at_origin_age(origin, age).value_so_far(),
      b.at_origin_age(origin, age).value_so_far(),
    ) {
      (some(x), some(y)) =>
        value is not none and (identical(value, x.plus(y)) or identical(value, y.plus(x)))
      (some(x), none) | (none, some(x)) => value is some(only) and identical(only, x)
      (none, none) => value is none
    }
  }
}

// Whether a cell is partial in the open triangle, and counts only months before the other opens.
spec fn ends_before_opening<T: Amount>(
  open: Triangle<T>,
  other: Triangle<T>,
  origin: Period,
  age: Int,
) -> Bool {
  other.opens_after(open) and open.at_origin_age(origin, age) returns cell and cell is :partial(_)
}

// No amount leaves out a triangle for which that cell hasn't happened yet, unless it's a partial
// amount from before that triangle opens.
pub proof fn combining_never_counts_the_future_as_zero<T: Amount>(
  a: Triangle<T>,
  b: Triangle<T>,
  origin: Period,
  age: Int,
) {
  require origin.grain == a.first.grain

  claim if a.combined_with(b) returns both {
    (both.at_origin_age(origin, age) is :future)
      == ((a.at_origin_age(origin, age) is :future and not ends_before_opening(b, a, origin, age))
        or (b.at_origin_age(origin, age) is :future and not ends_before_opening(a, b, origin, age)))
  }
}

// A cell is partial if one of its two is, unless all that one lacks is groups from before it opened
// and the other has those.
pub proof fn a_combined_cell_is_partial_if_it_lacks_a_part<T: Amount>(
  a: Triangle<T>,
  b: Triangle<T>,
  origin: Period,
  age: Int,
) {
  require origin.grain == a.first.grain

  claim if a.combined_with(b) returns both
      and both.at_origin_age(origin, age).value_so_far() is not none {
    (both.at_origin_age(origin, age) is :partial(_))
      == (origin.first_month() < min(a.first_month(), b.first_month())
        or a.has_unfinished_cell(origin, age)
        or b.has_unfinished_cell(origin, age))
  }
}

// Trimming a combined triangle lets in nothing that either of the two counted after that date.
pub proof fn trimming_a_combination_leaks_nothing<T: Amount>(
  a: Triangle<T>,
  b: Triangle<T>,
  date: time.Date,
  origin: Period,
  age: Int,
) {
  require origin.grain == a.first.grain

  claim if a.combined_with(b) returns both {
    if (a.as_of(date).at_origin_age(origin, age) is :future
          and not ends_before_opening(b, a, origin, age))
        or (b.as_of(date).at_origin_age(origin, age) is :future
          and not ends_before_opening(a, b, origin, age)) {
      both.as_of(date).at_origin_age(origin, age) is :future
    }
  }
}
