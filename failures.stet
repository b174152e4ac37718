// What a triangle's methods fail with.
import ./period { Grain, Period }

// A triangle was given a period of another length than its own.
pub data WrongGrain { expected: Grain, given: Grain }

pub WrongGrain is Shown {
  fn text(self) -> Text { "expected a {@expected.name}, but got a {@given.name}" }
}

// Why a diagonal was refused.
pub type BadDiagonal =
  | before_start(first: Period)
  | already_added(calendar: Period)
  | after_partial(latest: Period)
  | skips(missing: Period)
  | wrong_count(expected: Int, given: Int)
  | not_finite(origin: Period)

pub BadDiagonal is Shown {
  fn text(self) -> Text {
    match self {
      :before_start(first) => "the triangle only starts in {first}"
      :already_added(calendar) => "{calendar} has already been added"
      :after_partial(latest) => "{latest} is only partly observed, so nothing can follow it"
      :skips(missing) => "{missing} has to be added first"
      :wrong_count(expected, given) =>
        "expected a value for each origin ({expected}), but got {given}"
      :not_finite(origin) => "the value for {origin} isn't a finite number"
    }
  }
}

// Coarsening was asked to split periods, and there's no telling how an amount was spread.
pub data TooFine { grain: Grain, wanted: Grain }

pub TooFine is Shown {
  fn text(self) -> Text { "a {@grain.name} can't be split into {@wanted.name}s" }
}

// A sum or a difference didn't fit in the type of the triangle's amounts.
pub data Overflow {}

pub Overflow is Shown {
  fn text(self) -> Text { "an amount is too large for its type" }
}
