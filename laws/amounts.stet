// The laws of amounts, which show that those about whole units apply to Int and to every Decimal.
part of proved

pub proof fn ints_are_whole(count: Int) {
  claim is_whole<Int>() and Amount.is_valid(count) and Amount.exact_units(count) == count
}

proof fn decimals_are_whole<D: Decimal + Amount>(price: D) {
  claim is_whole<D>() and Amount.exact_units(price) == price.units
}

fn decimals_round_like_ints<D: Decimal + Amount>(price: D, units: F64) -> ProofOnly<Bool> {
  claim never panics
  claim result

  float = Amount.float_units(price)
  rounded = Amount.from_float_units<D>(units)
  proof_only(
    identical(float, Amount.float_units(price.units))
      and rounded.map(nearest => nearest.units) == Amount.from_float_units<Int>(units)
  )
}

fn decimals_add_exactly<D: Decimal + Amount>(a: D, b: D) -> (Bool, D, D?, D?) {
  claim never panics
  claim result.0 and result.1.units == 0
  claim amount.is_exactly(result.2, a.units + b.units)
  claim amount.is_exactly(result.3, a.units - b.units)

  // These calls have their claims proved for the same types.
  proof decimals_are_whole(a)
  _ = decimals_round_like_ints(a, 0.0)
  (Amount.is_valid(a), Amount.zero<D>(), Amount.plus(a, b), Amount.minus(a, b))
}

type Places0 = Decimal(0)
type Places1 = Decimal(1)
type Places2 = Decimal(2)
type Places3 = Decimal(3)
type Places4 = Decimal(4)
type Places5 = Decimal(5)
type Places6 = Decimal(6)
type Places7 = Decimal(7)
type Places8 = Decimal(8)
type Places9 = Decimal(9)
type Places10 = Decimal(10)
type Places11 = Decimal(11)
type Places12 = Decimal(12)
type Places13 = Decimal(13)
type Places14 = Decimal(14)
type Places15 = Decimal(15)
type Places16 = Decimal(16)
type Places17 = Decimal(17)
type Places18 = Decimal(18)

// That's only proved for the types that it's called with, so this calls it with every number of
// places that a Decimal can have.
pub fn every_decimal_adds_exactly(a: Int, b: Int) {
  _ = decimals_add_exactly(Places0.units(a), Places0.units(b))
  _ = decimals_add_exactly(Places1.units(a), Places1.units(b))
  _ = decimals_add_exactly(Places2.units(a), Places2.units(b))
  _ = decimals_add_exactly(Places3.units(a), Places3.units(b))
  _ = decimals_add_exactly(Places4.units(a), Places4.units(b))
  _ = decimals_add_exactly(Places5.units(a), Places5.units(b))
  _ = decimals_add_exactly(Places6.units(a), Places6.units(b))
  _ = decimals_add_exactly(Places7.units(a), Places7.units(b))
  _ = decimals_add_exactly(Places8.units(a), Places8.units(b))
  _ = decimals_add_exactly(Places9.units(a), Places9.units(b))
  _ = decimals_add_exactly(Places10.units(a), Places10.units(b))
  _ = decimals_add_exactly(Places11.units(a), Places11.units(b))
  _ = decimals_add_exactly(Places12.units(a), Places12.units(b))
  _ = decimals_add_exactly(Places13.units(a), Places13.units(b))
  _ = decimals_add_exactly(Places14.units(a), Places14.units(b))
  _ = decimals_add_exactly(Places15.units(a), Places15.units(b))
  _ = decimals_add_exactly(Places16.units(a), Places16.units(b))
  _ = decimals_add_exactly(Places17.units(a), Places17.units(b))
  _ = decimals_add_exactly(Places18.units(a), Places18.units(b))
}

// So add_diagonal takes every finite float, and no other.
pub proof fn valid_floats_are_the_finite_ones(rate: F64) {
  claim Amount.is_valid(rate) == (-F64.max_value() <= rate <= F64.max_value())
}
