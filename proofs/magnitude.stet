// Why a sum can't overflow while the magnitude of its cells fits.
part of triangles

// The sum of a block, up to and including one cell, is no further from zero than its magnitude.
proof fn sum_so_far_is_within_magnitude<T: Amount>(
  triangle: Triangle<T>,
  origins: Span,
  since: Int,
  until: Int,
  origin: Int,
  calendar: Int,
) {
  require origins.from <= origin < origins.to and since <= calendar < until

  spec sum = triangle.block_sum(origins.from, origins.to, since, calendar)
    + triangle.strip_sum(origins.from, origin + 1, calendar)

  claim max(sum, -sum) <= triangle.block_magnitude(origins.from, origins.to, since, until)

  block_is_within_magnitude(triangle, origins.from, origins.to, since, calendar)
  strip_is_within_magnitude(triangle, origins.from, origin + 1, calendar)
  strip_magnitudes_join(triangle, origins.from, origin + 1, origins.to, calendar)
  block_magnitudes_join_in_time(triangle, origins.from, origins.to, since, calendar + 1, until)
}

proof fn strip_is_within_magnitude<T: Amount>(
  triangle: Triangle<T>,
  from: Int,
  to: Int,
  calendar: Int,
) {
  spec sum = triangle.strip_sum(from, to, calendar)

  claim max(sum, -sum) <= triangle.strip_magnitude(from, to, calendar)
}

proof fn block_is_within_magnitude<T: Amount>(
  triangle: Triangle<T>,
  from: Int,
  to: Int,
  since: Int,
  until: Int,
) {
  decreases until - since

  spec sum = triangle.block_sum(from, to, since, until)

  claim max(sum, -sum) <= triangle.block_magnitude(from, to, since, until)

  if until > since {
    block_is_within_magnitude(triangle, from, to, since, until - 1)
    strip_is_within_magnitude(triangle, from, to, until - 1)
  }
}

proof fn strip_magnitudes_join<T: Amount>(
  triangle: Triangle<T>,
  from: Int,
  middle: Int,
  to: Int,
  calendar: Int,
) {
  require from <= middle <= to

  claim triangle.strip_magnitude(from, to, calendar)
    == triangle.strip_magnitude(from, middle, calendar)
      + triangle.strip_magnitude(middle, to, calendar)
}

proof fn block_magnitudes_join_in_time<T: Amount>(
  triangle: Triangle<T>,
  from: Int,
  to: Int,
  since: Int,
  middle: Int,
  until: Int,
) {
  require since <= middle <= until

  claim triangle.block_magnitude(from, to, since, until)
    == triangle.block_magnitude(from, to, since, middle)
      + triangle.block_magnitude(from, to, middle, until)
}
