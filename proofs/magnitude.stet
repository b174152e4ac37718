// Why a sum can't overflow while the magnitude of its cells fits.
part of triangles

proof fn strip_is_within_magnitude<T: Amount>(
  triangle: Triangle<T>,
  from: Int,
  to: Int,
  calendar: Int,
) {
  spec sum = triangle.strip_sum(from, to, calendar)

  claim max(sum, -sum) <= triangle.strip_magnitude(from, to, calendar)
}

proof fn block_is_within_magnitude<T: Amount>(
  triangle: Triangle<T>,
  from: Int,
  to: Int,
  since: Int,
  until: Int,
) {
  decreases until - since

  spec sum = triangle.block_sum(from, to, since, until)

  claim max(sum, -sum) <= triangle.block_magnitude(from, to, since, until)

  if until > since {
    block_is_within_magnitude(triangle, from, to, since, until - 1)
  }
}

proof fn block_magnitudes_join_in_time<T: Amount>(
  triangle: Triangle<T>,
  from: Int,
  to: Int,
  since: Int,
  middle: Int,
  until: Int,
) {
  require since <= middle <= until

  claim triangle.block_magnitude(from, to, since, until)
    == triangle.block_magnitude(from, to, since, middle)
      + triangle.block_magnitude(from, to, middle, until)
}

proof fn block_magnitudes_join<T: Amount>(
  triangle: Triangle<T>,
  from: Int,
  middle: Int,
  to: Int,
  since: Int,
  until: Int,
) {
  require from <= middle <= to
  decreases until - since

  claim triangle.block_magnitude(from, to, since, until)
    == triangle.block_magnitude(from, middle, since, until)
      + triangle.block_magnitude(middle, to, since, until)

  if until > since {
    block_magnitudes_join(triangle, from, middle, to, since, until - 1)
  }
}

// No block's amount is further from zero than the magnitude of the whole triangle.
proof fn part_is_within_magnitude<T: Amount>(
  triangle: Triangle<T>,
  origins: Span,
  calendars: Span,
) {
  require origins.to <= triangle.size() and calendars.to <= triangle.size()

  spec since = calendars.from
  spec until = calendars.to
  spec units = triangle.units_in(origins.from, origins.to, since, until)

  claim max(units, -units) <= triangle.magnitude()

  block_is_within_magnitude(triangle, origins.from, origins.to, since, until)
  strip_is_within_magnitude(triangle, origins.from, origins.to, until - 1)

  // Cutting off the later and earlier periods, and then the other origins, can only lose magnitude.
  block_magnitudes_join_in_time(triangle, 0, triangle.size(), 0, until, triangle.size())
  block_magnitudes_join_in_time(triangle, 0, triangle.size(), 0, since, until)
  block_magnitudes_join(triangle, 0, origins.to, triangle.size(), since, until)
  block_magnitudes_join(triangle, 0, origins.from, origins.to, since, until)
}

// A coarse cell has at most 12 origins and 12 calendar periods.
proof fn modest_part_fits<T: Amount>(triangle: Triangle<T>, origins: Span, calendars: Span) {
  require origins.to - origins.from <= 12 and calendars.to - calendars.from <= 12

  claim if triangle.has_amounts_within(modest_units) {
    amount.fits(triangle.units_in(origins.from, origins.to, calendars.from, calendars.to))
  }

  if triangle.has_amounts_within(modest_units) {
    modest_block_is_bounded(triangle, origins, calendars.from, calendars.to)
  }
}

proof fn modest_block_is_bounded<T: Amount>(
  triangle: Triangle<T>,
  origins: Span,
  since: Int,
  until: Int,
) {
  require triangle.has_amounts_within(modest_units)
    and origins.to - origins.from <= 12
    and since <= until
  decreases until - since

  spec limit = 12 * (until - since) * modest_units

  claim -limit <= triangle.block_sum(origins.from, origins.to, since, until) <= limit

  if until > since { modest_block_is_bounded(triangle, origins, since, until - 1) }
}

// Even the whole calendar of months has only 7,200,060,000 cells.
internal proof fn small_amounts_have_a_small_magnitude<T: Amount>(
  triangle: Triangle<T>,
  until: Int,
) {
  require triangle.has_amounts_within(1_000_000_000) and until >= 0
  decreases until

  claim triangle.block_magnitude(0, triangle.size(), 0, until) <= until * (until + 1) * 500_000_000

  if until > 0 {
    small_amounts_have_a_small_magnitude(triangle, until - 1)
    small_amounts_have_small_strips(triangle, triangle.size(), until - 1)
  }
}

proof fn small_amounts_have_small_strips<T: Amount>(triangle: Triangle<T>, to: Int, calendar: Int) {
  require triangle.has_amounts_within(1_000_000_000) and to >= 0 and calendar >= 0

  claim triangle.strip_magnitude(0, to, calendar) <= min(to, calendar + 1) * 1_000_000_000
}
