// Why combining adds the grand totals. Each strip of the sum is the earlier triangle's, plus the
// later one's at the same periods.
part of triangles

internal proof fn totals_add_up<T: Amount>(
  earlier: Triangle<T>,
  later: Triangle<T>,
  both: Triangle<T>,
) {
  require T.is_exact and both.is_combination_of(earlier, later)

  claim both.total_units() == earlier.total_units() + later.total_units()

  if both.size() > 0 {
    blocks_add_up(earlier, later, both, both.size())
    strips_add_up(earlier, later, both, both.size(), both.size() - 1)
  }
}

proof fn blocks_add_up<T: Amount>(
  earlier: Triangle<T>,
  later: Triangle<T>,
  both: Triangle<T>,
  until: Int,
) {
  require T.is_exact and both.is_combination_of(earlier, later) and 0 <= until <= both.size()
  decreases until

  spec shift = later.first.number - earlier.first.number

  claim both.block_sum(0, both.size(), 0, until)
    == earlier.block_sum(0, both.size(), 0, until)
      + later.block_sum(0, both.size() - shift, 0, until - shift)

  if until > 0 {
    blocks_add_up(earlier, later, both, until - 1)
    strips_add_up(earlier, later, both, both.size(), until - 1)
  }
}

proof fn strips_add_up<T: Amount>(
  earlier: Triangle<T>,
  later: Triangle<T>,
  both: Triangle<T>,
  to: Int,
  calendar: Int,
) {
  require T.is_exact
    and both.is_combination_of(earlier, later)
    and 0 <= calendar < both.size()
    and to >= 0
  decreases to

  spec shift = later.first.number - earlier.first.number

  claim both.strip_sum(0, to, calendar)
    == earlier.strip_sum(0, to, calendar) + later.strip_sum(0, to - shift, calendar - shift)
  claim if calendar < shift { later.strip_sum(0, to - shift, calendar - shift) == 0 }

  if to > 0 { strips_add_up(earlier, later, both, to - 1, calendar) }
}
