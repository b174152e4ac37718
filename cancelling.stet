// The rule for floats that cancel. They seldom come to exactly zero, but leave a rounding error in
// proportion to what they once were, and dividing by that would give a wild factor.
import ./amount { Amount }

const trillion = 1e12

// The largest of some totals, ignoring signs. Ints and Decimals leave no error, so theirs stays 0.
pub type Peak<T: Amount> { largest: F64 }

pub fn Peak.new() -> Peak<T> { Peak { largest: 0.0 } }

pub fn Peak.include_total(edit self, total: T) {
  if not T.is_exact { @include(Peak { largest: total.float_units().abs() }) }
}

pub fn Peak.include(edit self, other: Peak<T>) {
  if not T.is_exact and other.largest > @largest { @largest = other.largest }
}

// Whether a divisor may be just the rounding error of totals that have reached this peak.
pub fn Peak.counts_as_zero(self, divisor: F64) -> Bool { divisor.abs() <= @largest / trillion }
