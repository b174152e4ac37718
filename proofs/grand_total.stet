// Why coarsening keeps the grand total. The coarse cells of a diagonal are blocks of the fine
// triangle that lie side by side, and the coarse diagonals are bands of it that follow each other.
part of triangles

proof fn totals_agree<T: Amount>(fine: Triangle<T>, coarse: Triangle<T>) {
  require coarse.form == fine.form and coarse.has_coarse_amounts_of(fine)
  require fine.periods_before(coarse.first, 0) == 0
  require fine.periods_before(coarse.first, coarse.size()) == fine.size()
  require if coarse.size() > 0 {
    fine.periods_before(coarse.first, coarse.size() - 1) < fine.size()
  }

  claim coarse.total_units() == fine.total_units()

  if fine.form is :increments {
    bands_agree(fine, coarse, coarse.size())
  } else if coarse.size() > 0 {
    cells_agree(fine, coarse, coarse.size(), coarse.size() - 1)
  }
}

// The first `count` coarse diagonals of increments add up to the fine ones that they cover.
proof fn bands_agree<T: Amount>(fine: Triangle<T>, coarse: Triangle<T>, count: Int) {
  require fine.form is :increments
    and coarse.has_coarse_amounts_of(fine)
    and 0 <= count <= coarse.size()
  require fine.periods_before(coarse.first, 0) == 0
  decreases count

  claim coarse.block_sum(0, coarse.size(), 0, count)
    == fine.block_sum(0, fine.size(), 0, fine.periods_before(coarse.first, count))

  if count > 0 {
    since = fine.periods_before(coarse.first, count - 1)
    until = fine.periods_before(coarse.first, count)
    bands_agree(fine, coarse, count - 1)
    cells_agree(fine, coarse, count, count - 1)
    strip_ends_at_age_zero(coarse, coarse.size(), count - 1)
    block_ends_at_age_zero(fine, until, since, until)
    blocks_join_in_time(fine, 0, fine.size(), since, until)
  }
}

// The first `count` cells of a coarse diagonal add up to the fine origins that they cover.
proof fn cells_agree<T: Amount>(fine: Triangle<T>, coarse: Triangle<T>, count: Int, calendar: Int) {
  require coarse.has_coarse_amounts_of(fine)
    and 0 <= calendar < coarse.size()
    and 0 <= count <= calendar + 1
  require fine.periods_before(coarse.first, 0) == 0
  decreases count

  spec since = fine.periods_before(coarse.first, calendar)
  spec until = fine.periods_before(coarse.first, calendar + 1)
  spec to = fine.periods_before(coarse.first, count)

  claim coarse.strip_sum(0, count, calendar) == fine.units_in(0, to, since, until)

  if count > 0 {
    from = fine.periods_before(coarse.first, count - 1)
    cells_agree(fine, coarse, count - 1, calendar)
    blocks_join(fine, from, to, since, until)
  }
}

proof fn strips_join<T: Amount>(triangle: Triangle<T>, from: Int, to: Int, calendar: Int) {
  require 0 <= from <= to

  claim triangle.strip_sum(0, to, calendar)
    == triangle.strip_sum(0, from, calendar) + triangle.strip_sum(from, to, calendar)
}

proof fn blocks_join<T: Amount>(triangle: Triangle<T>, from: Int, to: Int, since: Int, until: Int) {
  require 0 <= from <= to
  decreases until - since

  claim triangle.block_sum(0, to, since, until)
    == triangle.block_sum(0, from, since, until) + triangle.block_sum(from, to, since, until)

  if until > since {
    blocks_join(triangle, from, to, since, until - 1)
    strips_join(triangle, from, to, until - 1)
  }
}

proof fn blocks_join_in_time<T: Amount>(
  triangle: Triangle<T>,
  from: Int,
  to: Int,
  since: Int,
  until: Int,
) {
  require 0 <= since <= until

  claim triangle.block_sum(from, to, 0, until)
    == triangle.block_sum(from, to, 0, since) + triangle.block_sum(from, to, since, until)
}

// Groups that hadn't begun add nothing.
proof fn strip_ends_at_age_zero<T: Amount>(triangle: Triangle<T>, to: Int, calendar: Int) {
  require calendar < to

  claim triangle.strip_sum(0, to, calendar) == triangle.strip_sum(0, calendar + 1, calendar)
}

proof fn block_ends_at_age_zero<T: Amount>(triangle: Triangle<T>, to: Int, since: Int, until: Int) {
  require until <= to <= triangle.size()
  decreases until - since

  claim triangle.block_sum(0, triangle.size(), since, until)
    == triangle.block_sum(0, to, since, until)

  if until > since { block_ends_at_age_zero(triangle, to, since, until - 1) }
}
