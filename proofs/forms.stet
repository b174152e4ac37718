// Why the two forms of a triangle agree. A strip of running totals is the block of increments that
// leads up to it.
part of triangles

// Whether this is what converting some increments gives.
internal spec fn Triangle.is_totals_of(self, steps: Triangle<T>) -> Bool {
  @form is :running_totals
    and steps.form is :increments
    and @has_shape_of(steps)
    and every calendar in 0..@size() {
      every origin in 0..=calendar {
        @units_at(origin, calendar) == steps.sum_through(origin, calendar)
      }
    }
}

internal proof fn forms_have_one_total<T: Amount>(steps: Triangle<T>, totals: Triangle<T>) {
  require totals.is_totals_of(steps)

  claim totals.total_units() == steps.total_units()
  claim totals.total_magnitude() <= steps.total_magnitude()

  if steps.size() > 0 { strip_is_block(steps, totals, 0, steps.size(), steps.size()) }
}

proof fn strip_is_block<T: Amount>(
  steps: Triangle<T>,
  totals: Triangle<T>,
  from: Int,
  to: Int,
  until: Int,
) {
  require totals.is_totals_of(steps) and 0 <= from <= to and 0 < until <= steps.size()
  decreases to - from

  claim totals.strip_sum(from, to, until - 1) == steps.block_sum(from, to, 0, until)
  claim totals.strip_magnitude(from, to, until - 1) <= steps.block_magnitude(from, to, 0, until)

  if to > from {
    strip_is_block(steps, totals, from, to - 1, until)
    block_gains_a_row(steps, from, to, until)
    row_is_within_magnitude(steps, to - 1, until)
    block_magnitudes_join(steps, from, to - 1, to, 0, until)
  }
}

proof fn block_gains_a_row<T: Amount>(steps: Triangle<T>, from: Int, to: Int, until: Int) {
  require 0 <= from < to and until >= 0

  claim steps.block_sum(from, to, 0, until)
    == steps.block_sum(from, to - 1, 0, until) + steps.sum_through(to - 1, until - 1)
}

proof fn row_is_within_magnitude<T: Amount>(steps: Triangle<T>, origin: Int, until: Int) {
  require origin >= 0 and until >= 0

  spec sum = steps.sum_through(origin, until - 1)

  claim max(sum, -sum) <= steps.block_magnitude(origin, origin + 1, 0, until)
}

// So no running total is further from zero than the magnitude of all the increments.
internal proof fn total_is_within_magnitude<T: Amount>(
  steps: Triangle<T>,
  origin: Int,
  calendar: Int,
) {
  require 0 <= origin <= calendar < steps.size()

  spec sum = steps.sum_through(origin, calendar)

  claim max(sum, -sum) <= steps.magnitude()

  row_is_within_magnitude(steps, origin, calendar + 1)
  block_magnitudes_join(steps, 0, origin, origin + 1, 0, calendar + 1)
  block_magnitudes_join(steps, 0, origin + 1, steps.size(), 0, calendar + 1)
  block_magnitudes_join_in_time(steps, 0, steps.size(), 0, calendar + 1, steps.size())
}
