// The kinds of number that a triangle can hold: Int, any Decimal, and F64.

pub trait Amount: Plain + Equal + Shown {
  // Whether an amount is a whole number of units, so that adding never rounds. Claims about sums
  // are only made of such types, and count in those units.
  const is_exact: Bool
  spec exact_units(self) -> Int

  // Whether this is a number at all. A float's NaN or infinity would spoil every later total.
  is_valid(self) -> Bool uses nothing

  zero() -> Self uses nothing
    claim if Self.is_exact { result.exact_units() == 0 }

  // These two return none if the answer is too large for the type.
  plus(self, other: Self) -> Self? uses nothing
    claim if Self.is_exact { is_exactly(result, @exact_units() + other.exact_units()) }

  minus(self, other: Self) -> Self? uses nothing
    claim if Self.is_exact { is_exactly(result, @exact_units() - other.exact_units()) }

  // The nearest float to the number of units. A float's is itself.
  float_units(self) -> F64 uses nothing

  // Rounds to the nearest unit, with halves away from zero, unless the type is a float. Returns
  // none if that's too large for the type.
  from_float_units(units: F64) -> Self? uses nothing
}

pub spec fn fits(units: Int) -> Bool { Int.min_value() <= units <= Int.max_value() }

// Whether a type counts in whole units. The laws about exact sums are for such types.
pub spec fn is_whole<T: Amount>() -> Bool {
  T.is_exact and every value: T { fits(value.exact_units()) } and every a: T {
    every b: T {
      if a.exact_units() == b.exact_units() { identical(a, b) }
    }
  }
}

pub spec fn is_exactly<T: Amount>(answer: T?, units: Int) -> Bool {
  if answer is some(value) { value.exact_units() == units } else { not fits(units) }
}

Int is Amount {
  is_exact = true
  spec fn exact_units(self) -> Int { self }
  fn is_valid(self) -> Bool { true }
  fn zero() -> Int { 0 }
  fn plus(self, other: Int) -> Int? { @checked_add(other) }
  fn minus(self, other: Int) -> Int? { @checked_sub(other) }
  fn float_units(self) -> F64 { F64(self) }
  fn from_float_units(units: F64) -> Int? { units.round().to_int() }
}

every Decimal is Amount {
  is_exact = true
  spec fn exact_units(self) -> Int { @units }
  fn is_valid(self) -> Bool { true }
  fn zero() -> Self { 0 }
  fn plus(self, other: Self) -> Self? { Self.units(try @units.checked_add(other.units)) }
  fn minus(self, other: Self) -> Self? { Self.units(try @units.checked_sub(other.units)) }
  fn float_units(self) -> F64 { F64(@units) }
  fn from_float_units(units: F64) -> Self? { Self.units(try units.round().to_int()) }
}

F64 is Amount {
  is_exact = false
  spec fn exact_units(self) -> Int { 0 }  // No claim uses this.
  fn is_valid(self) -> Bool { @is_finite() }
  fn zero() -> F64 { 0.0 }
  fn float_units(self) -> F64 { self }
  fn from_float_units(units: F64) -> F64? { if_finite(units) }

  fn plus(self, other: F64) -> F64? {
    claim is_unless_infinite(result, self + other)

    if_finite(self + other)
  }

  fn minus(self, other: F64) -> F64? {
    claim is_unless_infinite(result, self - other)

    if_finite(self - other)
  }
}

pub spec fn is_unless_infinite(answer: F64?, number: F64) -> Bool {
  if answer is some(value) {
    value.is_finite() and identical(value, number)
  } else {
    not number.is_finite()
  }
}

fn if_finite(number: F64) -> F64? {
  if number.is_finite() { number } else { none }
}
