// What a triangle's methods fail with.
import ./period { Grain, Period }
import ./triangles { Form }

// A triangle was given a period, or another triangle, of another grain than its own.
pub data WrongGrain { expected: Grain, given: Grain }

pub WrongGrain is Shown {
  fn text(self) -> Text { "expected a {@expected.name}, but got a {@given.name}" }
}

// A triangle was to be combined with one of the other form.
pub data WrongForm { expected: Form, given: Form }

pub WrongForm is Shown {
  fn text(self) -> Text { "expected {in_words(@expected)}, but got {in_words(@given)}" }
}

table in_words(form: Form) -> Str {
  :increments     => "increments"
  :running_totals => "running totals"
}

// One of two triangles has yet to add the periods from `missing` to the other's `latest`.
pub data Behind { missing: Period, latest: Period }

pub Behind is Shown {
  fn text(self) -> Text {
    "one triangle goes up to {@latest}, but the other has yet to add {@missing}"
  }
}

// Why a diagonal was refused.
pub type BadDiagonal =
  | before_start(first: Period)
  | already_added(calendar: Period)
  | after_partial(latest: Period)
  | skips(missing: Period)
  | wrong_count(expected: Int, given: Int)
  | not_finite(origin: Period)

pub BadDiagonal is Shown {
  fn text(self) -> Text {
    match self {
      :before_start(first) => "the triangle only starts in {first}"
      :already_added(calendar) => "{calendar} has already been added"
      :after_partial(latest) => "{latest} is only partly observed, so nothing can follow it"
      :skips(missing) => "{missing} has to be added first"
      :wrong_count(expected, given) =>
        "expected a value for each origin ({expected}), but got {given}"
      :not_finite(origin) => "the value for {origin} isn't a finite number"
    }
  }
}

// Coarsening was asked to split periods, and there's no telling how an amount was spread.
pub data TooFine { grain: Grain, wanted: Grain }

pub TooFine is Shown {
  fn text(self) -> Text { "a {@grain.name} can't be split into {@wanted.name}s" }
}

// Why a forecast's window, or one of the user's own factors, was refused.
pub type BadChoice =
  | window_too_small(window: Int)
  | not_finite(age: Int)
  | negative_age(age: Int)
  | repeated_age(age: Int)
  | beyond_final_age(age: Int)

pub BadChoice is Shown {
  fn text(self) -> Text {
    match self {
      :window_too_small(window) => "a window needs at least 1 group, but got {window}"
      :not_finite(age) => "the factor for age {age} isn't a finite number"
      :negative_age(age) => "there can't be a factor for age {age}, which is negative"
      :repeated_age(age) => "there's more than one factor for age {age}"
      :beyond_final_age(age) => "the factor for age {age} is beyond the final age"
    }
  }
}

// A sum, a difference, a factor or an estimate didn't fit in its type.
pub data Overflow {}

pub Overflow is Shown {
  fn text(self) -> Text { "an amount is too large for its type" }
}
