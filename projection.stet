// The arithmetic of a forecast. It's given each group's fully observed running totals, oldest group
// first, and never the triangle. So nothing here can depend on a partial cell or on the form.
import ./amount { Amount }
import ./cancelling { Peak }
import ./failures { BadChoice, Overflow }
import ./tally { Tally }

// A factor that the user chooses, which takes a group from `age` to the next age.
pub data OwnFactor { age: Int, factor: F64 }

// What takes a group from one age to the next.
pub data Step { factor: F64?, groups_counted: Size }

// There's a step for each age before the final one.
pub fn steps_of<T: Amount>(
  observed: [List<T>],
  window: Int?,
  own_factors: [OwnFactor],
) -> List<Step> fails BadChoice | Overflow {
  claim if succeeds {
    every totals in observed { totals.size <= result.size + 1 or are_zeros(totals) }
  }

  claim if succeeds { (window else 1) >= 1 }
  claim if succeeds {
    every given in own_factors {
      0 <= given.age < result.size
        and given.factor.is_finite()
        and result[given.age].factor == given.factor
    }
  }

  // The final age is that of an observed total in a group that isn't all zeros, unless an own
  // factor leads to it.
  claim if succeeds and result.size > 0 {
    observed.any(totals => totals.size == result.size + 1 and not are_zeros(totals))
      or own_factors.any(given => given.age == result.size - 1)
  }

  if window is some(size) and size < 1 { fail BadChoice.window_too_small(size) }
  own = by_age(own_factors)
  final_age = moved_on(greatest_age(observed), own)
  if own_factors.first_where(given => given.age > final_age) is some(beyond) {
    fail BadChoice.beyond_final_age(beyond.age)
  }

  growths = growths_by_age(observed, final_age, window, own)
  List.filled_by(final_age, age => step_at(growths, age, own.get(age)))
}

fn by_age(own_factors: [OwnFactor]) -> Map<Int, F64> fails BadChoice {
  claim if succeeds {
    every own in own_factors {
      own.age >= 0 and own.factor.is_finite() and result.get(own.age) == own.factor
    }
  }

  claim if succeeds {
    every age, _ in result {
      any own in own_factors { own.age == age }
    }
  }

  var factors = Map<Int, F64>()
  for own in own_factors {
    if not own.factor.is_finite() { fail :not_finite(own.age) }
    if own.age < 0 { fail :negative_age(own.age) }
    if factors.has(own.age) { fail :repeated_age(own.age) }
    factors[own.age] = own.factor
  }

  factors
}

// A group of zeros doesn't count here, since it could give the others no factor to reach its age.
fn greatest_age<T: Amount>(observed: [List<T>]) -> Size {
  claim every totals in observed { totals.size <= result + 1 or are_zeros(totals) }
  claim result == 0
    or any totals in observed { totals.size == result + 1 and not are_zeros(totals) }

  var age = 0
  for totals in observed {
    if not are_zeros(totals) { age = max(age, totals.size - 1) }
  }

  age
}

pub fn are_zeros<T: Amount>(totals: [T]) -> Bool { totals.all(total => total == T.zero()) }

// Returns the first age from `start` on that has no own factor.
fn moved_on(start: Size, own: Map<Int, F64>) -> Int {
  claim start <= result <= start + own.size
  claim not own.has(result) and every passed in start..result { own.has(passed) }

  var age = Int(start), unused = copy own
  while unused.swap_remove(age) is not none {
    invariant age >= start and age + unused.size == start + own.size
    invariant every later: Int {
      if later >= age { unused.has(later) == own.has(later) }
    }

    decreases unused.size

    age += 1
  }

  age
}

// The groups that count at one age, and the sums of their totals at that age and at the next. The
// peak is of their totals at that age and all the earlier ones.
type Growth<T: Amount> {
  groups: Size,
  before: Tally<T>,
  after: Tally<T>,
  peak: Peak<T>,

  // If an own factor takes this one's place, the groups are only counted.
  is_replaced: Bool,
}
  // A group adds at most one piece, so a tally can't outgrow a list.
  claim @before.pieces.size <= @groups + 1 and @after.pieces.size <= @groups + 1

fn Growth.new(is_replaced: Bool) -> Growth<T> {
  Growth { groups: 0, before: Tally.new(), after: Tally.new(), peak: Peak.new(), is_replaced }
}

fn Growth.add_group(edit self, total: T, next: T, peak: Peak<T>) {
  @groups += 1
  if @is_replaced { return }
  @before.add(total)
  @after.add(next)
  @peak.include(peak)
}

// Returns a growth for each age before the final one, for as long as some group has a next total.
fn growths_by_age<T: Amount>(
  observed: [List<T>],
  final_age: Int,
  window: Int?,
  own: Map<Int, F64>,
) -> List<Growth<T>> {
  longest = observed.max_by(totals => totals.size)?.size else 0
  ages = max(min(longest - 1, final_age), 0)
  starts = List.filled_by(ages, age => window_start(observed, age, window))
  var growths = List.filled_by(ages, age => Growth<T>.new(is_replaced: own.has(age)))
  for origin, totals in observed {
    invariant every growth in growths { growth.groups <= origin }

    var peak = Peak<T>.new()
    for age in 0..min(totals.size - 1, ages) {
      peak.include_total(totals[age])
      if origin >= starts[age] { growths[age].add_group(totals[age], totals[age + 1], peak) }
    }
  }

  growths
}

// Returns the offset at which an age's window begins, so that it holds the newest groups that
// count.
fn window_start<T: Amount>(observed: [List<T>], age: Size, window: Int?) -> Size {
  size = window else return 0
  var counted = 0
  for origin, totals in reverse observed {
    if age < totals.size - 1 { counted += 1 }
    if counted == size { return origin }
  }

  0
}

fn step_at<T: Amount>(growths: [Growth<T>], age: Size, own_factor: F64?) -> Step fails Overflow {
  claim if succeeds and own_factor is not none { identical(result.factor, own_factor) }

  growth = growths.get(age) else return Step { factor: own_factor, groups_counted: 0 }
  Step { factor: own_factor else growth.factor(), groups_counted: growth.groups }
}

fn Growth.factor(self) -> F64? fails Overflow {
  divisor = @before.float_units()
  if @peak.counts_as_zero(divisor) { return none }
  ratio = @after.float_units() / divisor

  // An infinite divisor would pass for a factor of 0.
  if not (divisor.is_finite() and ratio.is_finite()) { fail Overflow {} }
  ratio
}

// Returns a group's observed totals and then its estimated ones, for as long as there are factors.
pub fn extended<T: Amount>(observed: [T], steps: [Step]) -> List<T> fails Overflow {
  claim never panics
  claim if observed.is_empty() { succeeds and result.is_empty() }
  claim if succeeds {
    observed.size <= result.size <= max(observed.size, steps.size + 1)
  }

  claim if succeeds {
    every age, total in observed { identical(result[age], total) }
  }

  // The estimates stop only at the final age or a missing factor, and fail only if one is too
  // large.
  claim if succeeds and 0 < result.size <= steps.size { steps[result.size - 1].factor is none }
  claim if succeeds {
    every age in observed.size..result.size {
      grown(observed, steps, age) is some(product)
        and rounded(product, observed[observed.size - 1]) is some(total)
        and identical(result[age], total)
    }
  } else {
    any age in observed.size..=steps.size {
      grown(observed, steps, age) is some(product)
        and rounded(product, observed[observed.size - 1]) is none
    }
  }

  latest = observed.last() else return []
  var totals = copy observed, units = latest.float_units()
  for age in observed.size - 1..steps.size {
    invariant totals.size == age + 1
    invariant grown(observed, steps, age) is some(product) and identical(units, product)
    invariant every done in observed.size..totals.size {
      grown(observed, steps, done) is some(product)
        and rounded(product, latest) is some(total)
        and identical(totals[done], total)
    }

    factor = steps[age].factor else break

    // The next age goes on from this product, and not from its rounded total.
    units *= factor
    prove grown(observed, steps, age + 1) is some(product) and identical(units, product)
    totals.push(rounded(units, latest) else fail Overflow {})
  }

  totals
}

// A group's latest observed total, times each factor from there to an age.
pub spec fn grown<T: Amount>(observed: [T], steps: [Step], age: Int) -> F64? {
  decreases age

  if age < observed.size { return (try observed.last()).float_units() }
  factor = try (try steps.get(age - 1)).factor
  (try grown(observed, steps, age - 1)) * factor
}

// A float can't hold every digit of a large total, so one that the factors haven't moved is kept as
// it is. Otherwise a group that has stopped growing would still have a few units to come.
fn rounded<T: Amount>(units: F64, latest: T) -> T? {
  if units == latest.float_units() { latest } else { T.from_float_units(units) }
}
