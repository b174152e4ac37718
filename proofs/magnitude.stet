// Why a sum can't overflow while the magnitude of its cells fits.
part of triangles

// The sum of a block, up to and including one cell, is no further from zero than its magnitude.
proof fn sum_so_far_is_within_magnitude<T: Amount>(
  triangle: Triangle<T>,
  origins: Span,
  since: Int,
  until: Int,
  origin: Int,
  calendar: Int,
) {
  require origins.from <= origin < origins.to and since <= calendar < until

  spec sum = triangle.block_sum(origins.from, origins.to, since, calendar)
    + triangle.strip_sum(origins.from, origin + 1, calendar)

  claim max(sum, -sum) <= triangle.block_magnitude(origins.from, origins.to, since, until)

  block_is_within_magnitude(triangle, origins.from, origins.to, since, calendar)
  strip_is_within_magnitude(triangle, origins.from, origin + 1, calendar)

  // The rest of the strip, and then the later strips, can only add to the magnitude.
  strip_magnitudes_join(triangle, origins.from, origin + 1, origins.to, calendar)
  block_magnitudes_join_in_time(triangle, origins.from, origins.to, since, calendar + 1, until)
}

proof fn strip_is_within_magnitude<T: Amount>(
  triangle: Triangle<T>,
  from: Int,
  to: Int,
  calendar: Int,
) {
  spec sum = triangle.strip_sum(from, to, calendar)

  claim max(sum, -sum) <= triangle.strip_magnitude(from, to, calendar)
}

proof fn block_is_within_magnitude<T: Amount>(
  triangle: Triangle<T>,
  from: Int,
  to: Int,
  since: Int,
  until: Int,
) {
  decreases until - since

  spec sum = triangle.block_sum(from, to, since, until)

  claim max(sum, -sum) <= triangle.block_magnitude(from, to, since, until)

  if until > since {
    block_is_within_magnitude(triangle, from, to, since, until - 1)
  }
}

proof fn strip_magnitudes_join<T: Amount>(
  triangle: Triangle<T>,
  from: Int,
  middle: Int,
  to: Int,
  calendar: Int,
) {
  require from <= middle <= to

  claim triangle.strip_magnitude(from, to, calendar)
    == triangle.strip_magnitude(from, middle, calendar)
      + triangle.strip_magnitude(middle, to, calendar)
}

proof fn block_magnitudes_join_in_time<T: Amount>(
  triangle: Triangle<T>,
  from: Int,
  to: Int,
  since: Int,
  middle: Int,
  until: Int,
) {
  require since <= middle <= until

  claim triangle.block_magnitude(from, to, since, until)
    == triangle.block_magnitude(from, to, since, middle)
      + triangle.block_magnitude(from, to, middle, until)
}

proof fn block_magnitudes_join<T: Amount>(
  triangle: Triangle<T>,
  from: Int,
  middle: Int,
  to: Int,
  since: Int,
  until: Int,
) {
  require from <= middle <= to
  decreases until - since

  claim triangle.block_magnitude(from, to, since, until)
    == triangle.block_magnitude(from, middle, since, until)
      + triangle.block_magnitude(middle, to, since, until)

  if until > since {
    block_magnitudes_join(triangle, from, middle, to, since, until - 1)
  }
}

// Any block has at most the magnitude of the whole triangle.
proof fn part_is_within_magnitude<T: Amount>(
  triangle: Triangle<T>,
  origins: Span,
  calendars: Span,
) {
  require origins.to <= triangle.size() and calendars.to <= triangle.size()

  spec since = calendars.from
  spec until = calendars.to

  claim triangle.magnitude_in(origins.from, origins.to, since, until) <= triangle.magnitude()

  // Cutting off the later and earlier periods, and then the other origins, can only lose magnitude.
  block_magnitudes_join_in_time(triangle, 0, triangle.size(), 0, until, triangle.size())
  block_magnitudes_join_in_time(triangle, 0, triangle.size(), 0, since, until)
  block_magnitudes_join(triangle, 0, origins.to, triangle.size(), since, until)
  block_magnitudes_join(triangle, 0, origins.from, origins.to, since, until)
}

// Parts of opposite signs may cancel in a coarse cell, but nothing is counted twice. The argument
// goes by cells and then by bands, as the one in grand_total.stet does.
proof fn magnitude_never_grows<T: Amount>(fine: Triangle<T>, coarse: Triangle<T>) {
  require coarse.form == fine.form and coarse.is_summed_from(fine)
  require fine.periods_before(coarse.first, 0) == 0
  require fine.periods_before(coarse.first, coarse.size()) == fine.size()

  claim coarse.total_magnitude() <= fine.total_magnitude()

  if fine.form is :increments {
    bands_never_grow(fine, coarse, coarse.size())
  } else if coarse.size() > 0 {
    cells_never_grow(fine, coarse, coarse.size(), coarse.size() - 1)
  }
}

proof fn bands_never_grow<T: Amount>(fine: Triangle<T>, coarse: Triangle<T>, count: Int) {
  require fine.form is :increments and coarse.is_summed_from(fine) and 0 <= count <= coarse.size()
  require fine.periods_before(coarse.first, 0) == 0
  require fine.periods_before(coarse.first, coarse.size()) == fine.size()
  decreases count

  claim coarse.block_magnitude(0, coarse.size(), 0, count)
    <= fine.block_magnitude(0, fine.size(), 0, fine.periods_before(coarse.first, count))

  if count > 0 {
    since = fine.periods_before(coarse.first, count - 1)
    until = fine.periods_before(coarse.first, count)
    bands_never_grow(fine, coarse, count - 1)
    cells_never_grow(fine, coarse, coarse.size(), count - 1)
    block_magnitudes_join_in_time(fine, 0, fine.size(), 0, since, until)
  }
}

proof fn cells_never_grow<T: Amount>(
  fine: Triangle<T>,
  coarse: Triangle<T>,
  count: Int,
  calendar: Int,
) {
  require coarse.is_summed_from(fine) and 0 <= calendar < coarse.size() and count >= 0
  require fine.periods_before(coarse.first, 0) == 0
  decreases count

  spec since = fine.periods_before(coarse.first, calendar)
  spec until = fine.periods_before(coarse.first, calendar + 1)
  spec to = fine.periods_before(coarse.first, count)

  claim coarse.strip_magnitude(0, count, calendar) <= fine.magnitude_in(0, to, since, until)

  if count > 0 {
    from = fine.periods_before(coarse.first, count - 1)
    cells_never_grow(fine, coarse, count - 1, calendar)
    strip_magnitudes_join(fine, 0, from, to, until - 1)
    block_magnitudes_join(fine, 0, from, to, since, until)
    strip_is_within_magnitude(fine, from, to, until - 1)
    block_is_within_magnitude(fine, from, to, since, until)
  }
}

// Even the whole calendar of months has only 7,200,060,000 cells.
internal proof fn small_amounts_have_a_small_magnitude<T: Amount>(
  triangle: Triangle<T>,
  until: Int,
) {
  require triangle.has_amounts_within(1_000_000_000) and until >= 0
  decreases until

  claim triangle.block_magnitude(0, triangle.size(), 0, until) <= until * (until + 1) * 500_000_000

  if until > 0 {
    small_amounts_have_a_small_magnitude(triangle, until - 1)
    small_amounts_have_small_strips(triangle, triangle.size(), until - 1)
  }
}

proof fn small_amounts_have_small_strips<T: Amount>(triangle: Triangle<T>, to: Int, calendar: Int) {
  require triangle.has_amounts_within(1_000_000_000) and to >= 0 and calendar >= 0

  claim triangle.strip_magnitude(0, to, calendar) <= min(to, calendar + 1) * 1_000_000_000
}
