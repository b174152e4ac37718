// The kinds of number that a triangle can hold: Int, any Decimal, and F64.

pub trait Amount: Plain + Equal + Shown {
  // Whether this is a number at all. A float's NaN or infinity would spoil every later total.
  is_valid(self) -> Bool uses nothing
}

Int is Amount {
  fn is_valid(self) -> Bool { true }
}

every Decimal is Amount {
  fn is_valid(self) -> Bool { true }
}

F64 is Amount {
  fn is_valid(self) -> Bool { @is_finite() }
}
