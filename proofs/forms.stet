// Why the two forms of a triangle agree. A strip of running totals is the block of increments that
// leads up to it.
part of triangles

// Whether this is what converting some increments gives.
internal spec fn Triangle.is_totals_of(self, increments: Triangle<T>) -> Bool {
  @form is :running_totals
    and increments.form is :increments
    and @has_shape_of(increments)
    and every calendar in 0..@size() {
      every origin in 0..=calendar {
        @units_at(origin, calendar) == increments.sum_through(origin, calendar)
      }
    }
}

internal proof fn forms_have_one_total<T: Amount>(increments: Triangle<T>, totals: Triangle<T>) {
  require totals.is_totals_of(increments)

  claim totals.total_units() == increments.total_units()

  if increments.size() > 0 {
    strip_is_block(increments, totals, 0, increments.size(), increments.size())
  }
}

proof fn strip_is_block<T: Amount>(
  increments: Triangle<T>,
  totals: Triangle<T>,
  from: Int,
  to: Int,
  until: Int,
) {
  require totals.is_totals_of(increments) and 0 <= from <= to and 0 < until <= increments.size()
  decreases to - from

  claim totals.strip_sum(from, to, until - 1) == increments.block_sum(from, to, 0, until)

  if to > from {
    strip_is_block(increments, totals, from, to - 1, until)
    block_gains_a_row(increments, from, to, until)
  }
}

proof fn block_gains_a_row<T: Amount>(increments: Triangle<T>, from: Int, to: Int, until: Int) {
  require 0 <= from < to and until >= 0

  claim increments.block_sum(from, to, 0, until)
    == increments.block_sum(from, to - 1, 0, until) + increments.sum_through(to - 1, until - 1)
}

proof fn row_is_within_magnitude<T: Amount>(increments: Triangle<T>, origin: Int, until: Int) {
  require origin >= 0 and until >= 0

  spec sum = increments.sum_through(origin, until - 1)

  claim max(sum, -sum) <= increments.block_magnitude(origin, origin + 1, 0, until)
}

// So no running total is further from zero than the magnitude of all the increments.
internal proof fn total_is_within_magnitude<T: Amount>(
  increments: Triangle<T>,
  origin: Int,
  calendar: Int,
) {
  require 0 <= origin <= calendar < increments.size()

  spec sum = increments.sum_through(origin, calendar)

  claim max(sum, -sum) <= increments.magnitude()

  row_is_within_magnitude(increments, origin, calendar + 1)
  block_magnitudes_join(increments, 0, origin, origin + 1, 0, calendar + 1)
  block_magnitudes_join(increments, 0, origin + 1, increments.size(), 0, calendar + 1)
}

// Coarsening both forms of a triangle gives both forms of one coarse triangle.
internal proof fn coarse_forms_agree<T: Amount>(
  increments: Triangle<T>,
  totals: Triangle<T>,
  coarse_increments: Triangle<T>,
  coarse_totals: Triangle<T>,
) {
  require totals.is_totals_of(increments)
  require coarse_increments.is_coarsening_of(increments) and coarse_totals.is_coarsening_of(totals)
  require coarse_increments.first.grain == coarse_totals.first.grain

  claim coarse_totals.is_totals_of(coarse_increments)

  prove coarse_totals.has_shape_of(coarse_increments)
  prove every calendar in 0..coarse_increments.size() {
    every origin in 0..=calendar {
      totals.coarse_units(coarse_increments.first, origin, calendar)
        == coarse_increments.sum_through(origin, calendar)
    }
  } by {
    coarse_cells_agree(increments, totals, coarse_increments, origin, calendar)
  }
}

// Whether this is what coarsening a triangle gives.
internal spec fn Triangle.is_coarsening_of(self, fine: Triangle<T>) -> Bool {
  @form == fine.form
    and @first.grain.months >= fine.first.grain.months
    and @first_month() == fine.first_month()
    and @end_month() == fine.end_month()
    and (@ending is :early(_) or @unfinished_groups() == fine.unfinished_by(@first.grain))
    and @has_coarse_amounts_of(fine)
}

proof fn coarse_cells_agree<T: Amount>(
  increments: Triangle<T>,
  totals: Triangle<T>,
  coarse: Triangle<T>,
  origin: Int,
  calendar: Int,
) {
  require totals.is_totals_of(increments) and coarse.is_coarsening_of(increments)
  require 0 <= origin <= calendar < coarse.size()

  claim totals.coarse_units(coarse.first, origin, calendar) == coarse.sum_through(origin, calendar)

  from = increments.periods_before(coarse.first, origin)
  to = increments.periods_before(coarse.first, origin + 1)
  until = increments.periods_before(coarse.first, calendar + 1)
  prove increments.periods_before(coarse.first, calendar) < until
  strip_is_block(increments, totals, from, to, until)
  coarse_row_is_block(increments, coarse, origin, calendar)
}

// A coarse row, up to a calendar period, adds up to all that its groups have had by then.
proof fn coarse_row_is_block<T: Amount>(
  increments: Triangle<T>,
  coarse: Triangle<T>,
  origin: Int,
  calendar: Int,
) {
  require increments.form is :increments and coarse.has_coarse_amounts_of(increments)
  require 0 <= origin <= calendar + 1 <= coarse.size()
  decreases calendar + 1

  spec from = increments.periods_before(coarse.first, origin)
  spec to = increments.periods_before(coarse.first, origin + 1)
  spec until = increments.periods_before(coarse.first, calendar + 1)

  claim coarse.sum_through(origin, calendar) == increments.block_sum(from, to, 0, until)

  if calendar < origin {
    nothing_comes_before_age_zero(increments, from, to, until)
  } else {
    coarse_row_is_block(increments, coarse, origin, calendar - 1)
    blocks_join_in_time(
      increments,
      from,
      to,
      increments.periods_before(coarse.first, calendar),
      until,
    )
  }
}

proof fn nothing_comes_before_age_zero<T: Amount>(
  increments: Triangle<T>,
  from: Int,
  to: Int,
  until: Int,
) {
  require until <= from
  decreases until

  claim increments.block_sum(from, to, 0, until) == 0

  if until > 0 {
    nothing_comes_before_age_zero(increments, from, to, until - 1)
  }
}
