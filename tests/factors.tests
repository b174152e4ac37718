import triangles { Overflow }
import ./helpers { Usd, built, claims_paid, factors, huge, quarters_of_tens, years }

test "a factor is a ratio of summed running totals, in either form" {
  forecast = each(claims_paid(), claims_paid().to_increments()).forecast()
  expect factors(forecast) == [(1.6, 2), (1.2, 1), (none, 0)]
}

test "money and floats have factors too" {
  expect years<Usd>([[0.10, 0.25], [7]]).forecast().factor(0) == 2.5
  expect years<F64>([[0.5, -0.125], [7.0]]).forecast().factor(0) == -0.25
}

test "an age outside the forecast has no factor" {
  age = each(Int.min_value(), -1, 3, Int.max_value())
  expect claims_paid().forecast().factor(age) is none
  expect claims_paid().forecast().groups_counted(age) == 0
}

test "a partial cell doesn't count toward a factor or the final age" {
  expect factors(quarters_of_tens("2026-01", 8).forecast()) == [(2.5, 1), (none, 0)]
  expect factors(quarters_of_tens("2026-02", 11).forecast()) == [(2.5, 2), (1.6, 1), (none, 0)]
}

test "zeros count, but there's no factor if the divisor is zero" {
  expect factors(years<Int>([[0, 40, 50], [0, 20], [8]]).forecast())
    == [(none, 2), (1.25, 1), (none, 0)]
  expect factors(years<Int>([[0, 40, 0], [10, 20], [8]]).forecast())
    == [(6.0, 2), (0.0, 1), (none, 0)]
}

test "with no fully observed cell, the final age is 0" {
  expect factors(years<Int>([]).forecast()) == [(none, 0)]
  expect factors(quarters_of_tens("2026-02", each(0..5)).forecast()) == [(none, 0)]
}

test "a divisor of whole numbers is zero only if it's exactly zero" {
  one = years<Int>([[huge + 1, 3, 0], [-huge, 4], [0]])
  expect one.forecast().factor(0) == 7.0
  zero = years<Int>([[huge + 1, 3, 0, 0], [-huge, 4, 0], [-1, 5], [0]])
  expect zero.forecast().factor(0) is none
}

test "a factor's sums needn't fit in an Int or a Decimal" {
  expect years<Int>([[huge, huge, huge], [huge, 0], [5]]).forecast().factor(0) == 0.5
  price = Usd.units(huge)
  expect years<Usd>([[price, price, price], [0, price], [5]]).forecast().factor(0) == 2.0
}

test "a running total that's too large is refused" {
  expect built<Int>("2023", :increments, [[huge], [huge, 0]]).forecast() fails Overflow {}
}

test "a running total that's too large is refused even if its cell is partial" {
  months = built<Int>("2026-01", :increments, [[huge], [0, 0], [0, 0, 0], [huge, 0, 0, 0]])
  quarters = months.coarsened(:quarter)
  expect quarters.forecast() fails Overflow {}
}

test "a factor of floats is refused if it or one of its sums is too large" {
  most = F64.max_value()
  expect years<F64>([[1e-300, 1e300], [0.0]]).forecast() fails Overflow {}
  expect years<F64>([[most, 1.0, 1.0], [most, 1.0], [0.0]]).forecast() fails Overflow {}
  expect years<F64>([[1.0, most, most], [1.0, most], [0.0]]).forecast() fails Overflow {}
}
