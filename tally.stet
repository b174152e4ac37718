// Adds up amounts so that only their total has to fit in their type, and not each sum on the way.
import ./amount { Amount, fits, is_whole }

// The total is the sum of the pieces. There's only one, unless adding two would overflow. Two
// amounts can only overflow if they have the same sign, so then the total doesn't fit either.
pub type Tally<T: Amount> { pub readonly pieces: List<T> }
  claim @pieces.size > 0
  claim if T.is_exact { cannot_be_joined(@pieces) }

pub fn Tally.new() -> Tally<T> {
  claim if T.is_exact { result.units() == 0 }

  Tally { pieces: [T.zero()] }
}

pub fn Tally.add(edit self, value: T) {
  claim if T.is_exact { @units() == (old self).units() + value.exact_units() }
  claim @pieces.size <= old @pieces.size + 1

  var piece = value
  while @pieces.last() is some(last) and last.plus(piece) is some(joined) {
    invariant if T.is_exact {
      units_of(@pieces) + piece.exact_units() == units_of(old @pieces) + value.exact_units()
    }

    decreases @pieces.size

    _ = @pieces.pop()
    piece = joined
  }

  @pieces.push(piece)
}

// Returns none if the total is too large for the type.
pub fn Tally.total(self) -> T? {
  claim if T.is_exact and result is some(total) { total.exact_units() == @units() }
  claim if is_whole<T>() { (result is not none) == fits(@units()) }

  proof if is_whole<T>() and @pieces.size > 1 { several_pieces_are_too_large(@pieces) }
  if @pieces is [total] { total } else { none }
}

// The total's units as a float, even if it's too large for the type. The pieces all have one sign,
// so rounding can't cancel them, and this is zero only if the total is.
pub fn Tally.float_units(self) -> F64 { @pieces.sum(piece => piece.float_units()) }

// The exact total, however large it is.
pub spec fn Tally.units(self) -> Int { units_of(@pieces) }

spec fn units_of<T: Amount>(pieces: [T]) -> Int { pieces.sum(piece => piece.exact_units()) }

spec fn cannot_be_joined<T: Amount>(pieces: [T]) -> Bool {
  every at in 1..pieces.size {
    not fits(pieces[at - 1].exact_units() + pieces[at].exact_units())
  }
}

proof fn several_pieces_are_too_large<T: Amount>(pieces: [T]) {
  require is_whole<T>() and pieces.size > 1 and cannot_be_joined(pieces)
  decreases pieces.size

  claim not fits(units_of(pieces))
  claim (units_of(pieces) > 0) == (pieces[pieces.size - 1].exact_units() > 0)

  if pieces.size > 2 { several_pieces_are_too_large(pieces[..pieces.size - 1]) }
}
