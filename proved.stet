// The package's laws, stated with the calls that a user makes. Nothing here is part of a build.
// A law about a Triangle<T> is proved for any type that keeps Amount's claims.
import time
import ./amount { is_whole }
import ./triangles { Amount, Behind, Cell, Forecast, Grain, OwnFactor, Period, Quarter, Triangle }

part proved_combining, proved_forecasts

pub proof fn ints_are_whole(count: Int) {
  claim is_whole<Int>() and Amount.is_valid(count) and Amount.exact_units(count) == count
}

proof fn decimals_are_whole<D: Decimal + Amount>(price: D) {
  claim is_whole<D>() and Amount.exact_units(price) == price.units
}

fn decimals_round_like_ints<D: Decimal + Amount>(price: D, units: F64) -> ProofOnly<Bool> {
  claim never panics
  claim result

  float = Amount.float_units(price)
  rounded = Amount.from_float_units<D>(units)
  proof_only(
    identical(float, Amount.float_units(price.units))
      and rounded.map(nearest => nearest.units) == Amount.from_float_units<Int>(units)
  )
}

fn decimals_add_exactly<D: Decimal + Amount>(a: D, b: D) -> (Bool, D, D?, D?) {
  claim never panics
  claim result.0 and result.1.units == 0
  claim amount.is_exactly(result.2, a.units + b.units)
  claim amount.is_exactly(result.3, a.units - b.units)

  // These calls have their claims proved for the same types.
  proof decimals_are_whole(a)
  _ = decimals_round_like_ints(a, 0.0)
  (Amount.is_valid(a), Amount.zero<D>(), Amount.plus(a, b), Amount.minus(a, b))
}

type Places0 = Decimal(0)
type Places1 = Decimal(1)
type Places2 = Decimal(2)
type Places3 = Decimal(3)
type Places4 = Decimal(4)
type Places5 = Decimal(5)
type Places6 = Decimal(6)
type Places7 = Decimal(7)
type Places8 = Decimal(8)
type Places9 = Decimal(9)
type Places10 = Decimal(10)
type Places11 = Decimal(11)
type Places12 = Decimal(12)
type Places13 = Decimal(13)
type Places14 = Decimal(14)
type Places15 = Decimal(15)
type Places16 = Decimal(16)
type Places17 = Decimal(17)
type Places18 = Decimal(18)

// That's only proved for the types that it's called with, so this calls it with every number of
// places that a Decimal can have.
pub fn every_decimal_adds_exactly(a: Int, b: Int) {
  _ = decimals_add_exactly(Places0.units(a), Places0.units(b))
  _ = decimals_add_exactly(Places1.units(a), Places1.units(b))
  _ = decimals_add_exactly(Places2.units(a), Places2.units(b))
  _ = decimals_add_exactly(Places3.units(a), Places3.units(b))
  _ = decimals_add_exactly(Places4.units(a), Places4.units(b))
  _ = decimals_add_exactly(Places5.units(a), Places5.units(b))
  _ = decimals_add_exactly(Places6.units(a), Places6.units(b))
  _ = decimals_add_exactly(Places7.units(a), Places7.units(b))
  _ = decimals_add_exactly(Places8.units(a), Places8.units(b))
  _ = decimals_add_exactly(Places9.units(a), Places9.units(b))
  _ = decimals_add_exactly(Places10.units(a), Places10.units(b))
  _ = decimals_add_exactly(Places11.units(a), Places11.units(b))
  _ = decimals_add_exactly(Places12.units(a), Places12.units(b))
  _ = decimals_add_exactly(Places13.units(a), Places13.units(b))
  _ = decimals_add_exactly(Places14.units(a), Places14.units(b))
  _ = decimals_add_exactly(Places15.units(a), Places15.units(b))
  _ = decimals_add_exactly(Places16.units(a), Places16.units(b))
  _ = decimals_add_exactly(Places17.units(a), Places17.units(b))
  _ = decimals_add_exactly(Places18.units(a), Places18.units(b))
}

// So add_diagonal takes every finite float, and no other.
pub proof fn valid_floats_are_the_finite_ones(rate: F64) {
  claim Amount.is_valid(rate) == (-F64.max_value() <= rate <= F64.max_value())
}

// The laws count in months, by first_month() and end_month(). These tie those to the calendar.
pub proof fn periods_follow_the_calendar(year: time.Year, quarter: Quarter, month: time.Month) {
  claim has_months(Period.month(year, month), year, month, month)
  claim has_months(Period.quarter(year, quarter), year, 3 * quarter - 2, 3 * quarter)
  claim has_months(Period.year(year), year, 1, 12)
}

spec fn has_months(period: Period, year: time.Year, first: Int, last: Int) -> Bool {
  start = period.first_day()
  end = period.last_day()
  period.first_month() == year * 12 + first - 1
    and period.end_month() == year * 12 + last
    and start.year == year
    and start.month == first
    and start.day == 1
    and end.year == year
    and end.month == last
    and end.day == time.days_in_month(year, end.month)
}

pub proof fn a_period_contains_its_date(date: time.Date, grain: Grain) {
  spec period = Period.containing(date, grain)

  claim period.grain == grain
  claim period.first_month() < date.year * 12 + date.month <= period.end_month()
}

pub proof fn any_two_find_the_same_cell<T: Amount>(
  triangle: Triangle<T>,
  origin: Period,
  age: Int,
  calendar: Period,
) {
  require origin.grain == triangle.first.grain and origin.plus(age) == calendar

  claim identical(
    triangle.at_origin_age(origin, age),
    triangle.at_origin_calendar(origin, calendar),
  )
  claim identical(triangle.at_origin_age(origin, age), triangle.at_age_calendar(age, calendar))
}

pub proof fn only_the_past_has_values<T: Amount>(triangle: Triangle<T>, origin: Period, age: Int) {
  require origin.grain == triangle.first.grain

  spec cell = triangle.at_origin_age(origin, age)
  spec is_inside = origin.number >= triangle.first.number and age >= 0
  spec is_past = triangle.latest() is some(latest) and origin.number + age <= latest.number

  claim (cell is :outside) == not is_inside
  claim (cell is :future) == (is_inside and not is_past)
  claim (cell.value_so_far() is not none) == (is_inside and is_past)
  claim if cell.value() is not none { is_inside and is_past }
}

// A new triangle's observations begin with its first period, and an added diagonal counts all of
// its own. So only coarsening makes a cell partial, and combining can only pass that on.
pub proof fn a_fully_covered_cell_is_observed<T: Amount>(
  triangle: Triangle<T>,
  origin: Period,
  calendar: Period,
) {
  require origin.grain == triangle.first.grain and calendar.grain == triangle.first.grain

  spec age = calendar.number - origin.number
  spec is_covered = origin.number <= calendar.number
    and triangle.first_month() <= origin.first_month()
    and calendar.end_month() <= triangle.end_month()
    and not (triangle.has_uneven_ending() and triangle.has_unfinished_cell(origin, age))

  claim (triangle.at_origin_calendar(origin, calendar).value() is not none) == is_covered
}

// That exception is only for what has been combined. A new triangle ends evenly, and so does one
// that has just accepted a diagonal.
pub proof fn only_combining_makes_an_uneven_end<T: Amount>(
  triangle: Triangle<T>,
  date: time.Date,
  grain: Grain,
) {
  require not triangle.has_uneven_ending()

  claim not triangle.as_of(date).has_uneven_ending()
  claim if triangle.coarsened(grain) returns coarse { not coarse.has_uneven_ending() }
  claim if triangle.to_running_totals() returns totals { not totals.has_uneven_ending() }
  claim if triangle.to_increments() returns increments { not increments.has_uneven_ending() }
}

// The new period reads as it was given, and every other cell reads as it did.
pub fn adding_changes_one_diagonal<T: Amount>(
  edit triangle: Triangle<T>,
  added: Period,
  values: [T],
  origin: Period,
  calendar: Period,
) -> ProofOnly<Bool> {
  claim if succeeds { result }

  before = triangle.at_origin_calendar(origin, calendar)
  triangle.add_diagonal(added, values)
  after = triangle.at_origin_calendar(origin, calendar)
  proof_only(
    if calendar == added and before is not :outside {
      before is :future
        and after.value_so_far() is some(value)
        and identical(value, values[origin.number - triangle.first.number])
    } else {
      identical(after, before)
    }
  )
}

// If the running totals fit, the way back can't fail.
pub proof fn totals_and_back_is_exact<T: Amount>(triangle: Triangle<T>) {
  require is_whole<T>() and triangle.form is :increments

  claim if triangle.to_running_totals() returns totals { totals.to_increments() == triangle }
}

pub proof fn increments_and_back_is_exact<T: Amount>(triangle: Triangle<T>) {
  require is_whole<T>() and triangle.form is :running_totals

  claim if triangle.to_increments() returns increments {
    increments.to_running_totals() == triangle
  }

  if triangle.to_increments() returns increments {
    prove every calendar in 0..triangle.size() {
      every origin in 0..=calendar {
        increments.sum_through(origin, calendar) == triangle.units_at(origin, calendar)
      }
    }
  }
}

pub proof fn running_totals_keep_the_grand_total<T: Amount>(increments: Triangle<T>) {
  require is_whole<T>() and increments.form is :increments

  claim if increments.to_running_totals() returns totals
      and increments.grand_total() returns total {
    totals.grand_total() == total
  }

  // None of those calls can fail while the increments' sum fits with their signs ignored.
  claim if amount.fits(increments.magnitude()) {
    increments.to_running_totals().grand_total() == increments.grand_total()
  }

  prove every calendar in 0..increments.size() {
    every origin in 0..=calendar {
      -increments.magnitude() <= increments.sum_through(origin, calendar) <= increments.magnitude()
    }
  } by {
    triangles.total_is_within_magnitude(increments, origin, calendar)
  }

  if increments.to_running_totals() returns totals {
    triangles.forms_have_one_total(increments, totals)
  }
}

pub proof fn increments_keep_the_grand_total<T: Amount>(totals: Triangle<T>) {
  require is_whole<T>() and totals.form is :running_totals

  claim if totals.to_increments() returns increments and totals.grand_total() returns total {
    increments.grand_total() == total
  }

  // The increments convert back to these totals, so the argument for the other direction applies.
  increments_and_back_is_exact(totals)
  if totals.to_increments() returns increments {
    triangles.forms_have_one_total(increments, totals)
  }
}

// Converting leaves each cell observed, partial, future or outside, as it was.
pub proof fn converting_keeps_each_kind_of_cell<T: Amount>(
  triangle: Triangle<T>,
  origin: Period,
  age: Int,
) {
  require origin.grain == triangle.first.grain

  spec before = triangle.at_origin_age(origin, age)

  claim if triangle.to_running_totals() returns totals {
    is_same_kind(totals.at_origin_age(origin, age), before)
  }

  claim if triangle.to_increments() returns increments {
    is_same_kind(increments.at_origin_age(origin, age), before)
  }
}

spec fn is_same_kind<T: Amount>(a: Cell<T>, b: Cell<T>) -> Bool {
  match a {
    :observed(_) => b is :observed(_)
    :partial(_) => b is :partial(_)
    :future => b is :future
    :outside => b is :outside
  }
}

// With floats, a running total is the previous one plus the increment, as floats add.
pub proof fn float_totals_add_up(increments: Triangle<F64>, origin: Period, age: Int) {
  require increments.form is :increments and origin.grain == increments.first.grain

  claim if increments.to_running_totals() returns totals
      and increments.at_origin_age(origin, age).value_so_far() is some(increment) {
    totals.at_origin_age(origin, age).value_so_far() is some(total)
      and if age == 0 {
        identical(total, increment)
      } else {
        totals.at_origin_age(origin, age - 1).value_so_far() is some(before)
          and identical(total, before + increment)
          and total.is_finite()
      }
  }
}

// And an increment is the difference of two totals, whether they rise or fall.
pub proof fn float_increments_are_differences(totals: Triangle<F64>, origin: Period, age: Int) {
  require totals.form is :running_totals and origin.grain == totals.first.grain

  claim if totals.to_increments() returns increments
      and totals.at_origin_age(origin, age).value_so_far() is some(total) {
    increments.at_origin_age(origin, age).value_so_far() is some(increment)
      and if age == 0 {
        identical(increment, total)
      } else {
        totals.at_origin_age(origin, age - 1).value_so_far() is some(before)
          and identical(increment, total - before)
          and increment.is_finite()
      }
  }
}

// A diagonal is known once the last month that it counts has ended. That's the last month of its
// period, unless it's partial.
pub proof fn trimming_keeps_what_was_known<T: Amount>(
  triangle: Triangle<T>,
  date: time.Date,
  origin: Period,
  calendar: Period,
) {
  require origin.grain == triangle.first.grain and calendar.grain == triangle.first.grain

  spec before = triangle.at_origin_calendar(origin, calendar)
  spec after = triangle.as_of(date).at_origin_calendar(origin, calendar)
  spec is_last_day = date.day == time.days_in_month(date.year, date.month)
  spec months_ended = date.year * 12 + date.month - if is_last_day { 0 } else { 1 }
  spec is_known = min(calendar.end_month(), triangle.end_month()) <= months_ended

  claim identical(after, if is_known or before is :outside { before } else { :future })
}

// Trimming to a period of any grain keeps the diagonals that count no month after it.
pub proof fn trimming_to_a_period_keeps_what_was_known<T: Amount>(
  triangle: Triangle<T>,
  last: Period,
  origin: Period,
  calendar: Period,
) {
  require origin.grain == triangle.first.grain and calendar.grain == triangle.first.grain

  spec before = triangle.at_origin_calendar(origin, calendar)
  spec after = triangle.through(last).at_origin_calendar(origin, calendar)
  spec is_known = min(calendar.end_month(), triangle.end_month()) <= last.end_month()

  claim identical(after, if is_known or before is :outside { before } else { :future })
}

// Whoever has a grand total still has it after coarsening, however large the amounts are.
pub proof fn coarsening_keeps_the_grand_total<T: Amount>(fine: Triangle<T>, grain: Grain) {
  require is_whole<T>()

  claim if fine.coarsened(grain) returns coarse and fine.grand_total() returns total {
    coarse.grand_total() == total
  }
}

// None of the three calls can fail while the amounts' sum fits with their signs ignored.
pub proof fn both_grand_totals_can_be_had_and_agree<T: Amount>(fine: Triangle<T>, grain: Grain) {
  require is_whole<T>() and grain.months >= fine.first.grain.months
  require amount.fits(fine.magnitude())

  claim fine.coarsened(grain).grand_total() == fine.grand_total()

  coarsening_keeps_the_grand_total(fine, grain)
}

// That covers a triangle of any size whose amounts are within a billion units of zero.
pub proof fn small_amounts_always_add_up<T: Amount>(fine: Triangle<T>, grain: Grain) {
  require is_whole<T>() and grain.months >= fine.first.grain.months
  require fine.has_amounts_within(1_000_000_000)

  claim fine.coarsened(grain).grand_total() == fine.grand_total()

  triangles.small_amounts_have_a_small_magnitude(fine, fine.size())
  both_grand_totals_can_be_had_and_agree(fine, grain)
}

// Converting and then coarsening gives the same triangle as coarsening and then converting. If the
// fine triangle converts and both of its forms coarsen, the coarse one can't fail to convert.
pub proof fn running_totals_and_coarsening_commute<T: Amount>(
  increments: Triangle<T>,
  grain: Grain,
) {
  require is_whole<T>() and increments.form is :increments

  claim if increments.to_running_totals() returns totals
      and totals.coarsened(grain) returns coarse_totals
      and increments.coarsened(grain) returns coarse_increments {
    coarse_increments.to_running_totals() == coarse_totals
  }

  if increments.to_running_totals() returns totals
      and totals.coarsened(grain) returns coarse_totals
      and increments.coarsened(grain) returns coarse_increments {
    triangles.coarse_forms_agree(increments, totals, coarse_increments, coarse_totals)
  }
}

pub proof fn increments_and_coarsening_commute<T: Amount>(totals: Triangle<T>, grain: Grain) {
  require is_whole<T>() and totals.form is :running_totals

  claim if totals.to_increments() returns increments
      and increments.coarsened(grain) returns coarse_increments
      and totals.coarsened(grain) returns coarse_totals {
    coarse_totals.to_increments() == coarse_increments
  }

  increments_and_back_is_exact(totals)
  if totals.to_increments() returns increments
      and increments.coarsened(grain) returns coarse_increments {
    running_totals_and_coarsening_commute(increments, grain)
    totals_and_back_is_exact(coarse_increments)
  }
}

// Whether the cell at a fine origin and calendar period is a part of the one at two coarse periods.
spec fn is_part(
  origin: Period,
  calendar: Period,
  coarse_origin: Period,
  coarse_calendar: Period,
) -> Bool {
  origin.number <= calendar.number
    and is_within(origin, coarse_origin)
    and is_within(calendar, coarse_calendar)
}

spec fn is_within(fine: Period, coarse: Period) -> Bool {
  coarse.first_month() <= fine.first_month() and fine.end_month() <= coarse.end_month()
}

// A coarse cell never passes for observed while one of its parts isn't, and never hides a part that
// has a value.
pub proof fn a_coarse_cell_is_honest_about_each_part<T: Amount>(
  fine: Triangle<T>,
  origin: Period,
  calendar: Period,
  coarse_origin: Period,
  coarse_calendar: Period,
) {
  require origin.grain == fine.first.grain and calendar.grain == fine.first.grain
  require coarse_origin.grain == coarse_calendar.grain
  require is_part(origin, calendar, coarse_origin, coarse_calendar)

  spec part = fine.at_origin_calendar(origin, calendar)

  claim if fine.coarsened(coarse_origin.grain) returns coarse {
    whole = coarse.at_origin_calendar(coarse_origin, coarse_calendar)
    (whole is not :observed(_) or part is :observed(_))
      and (part.value_so_far() is none or whole.value_so_far() is not none)
  }
}

// Nobody who asks for a coarse cell's value() gets a number that leaves out one of its parts.
pub proof fn an_incomplete_cell_has_no_value<T: Amount>(
  fine: Triangle<T>,
  origin: Period,
  calendar: Period,
  coarse_origin: Period,
  coarse_calendar: Period,
) {
  require origin.grain == fine.first.grain and calendar.grain == fine.first.grain
  require coarse_origin.grain == coarse_calendar.grain
  require is_part(origin, calendar, coarse_origin, coarse_calendar)
  require fine.at_origin_calendar(origin, calendar).value() is none

  claim if fine.coarsened(coarse_origin.grain) returns coarse {
    coarse.at_origin_calendar(coarse_origin, coarse_calendar).value() is none
  }
}

// A coarse cell is partial only if a part is unobserved: that of its first origin and last period.
// After an uneven end it may be that of its last origin instead.
pub proof fn a_partial_cell_lacks_a_part<T: Amount>(
  fine: Triangle<T>,
  origin: Period,
  calendar: Period,
) {
  require origin.grain == calendar.grain

  claim if fine.coarsened(origin.grain) returns coarse
      and coarse.at_origin_calendar(origin, calendar) is :partial(_) {
    grain = fine.first.grain
    oldest = Period { grain, number: origin.first_month() / grain.months }
    last = Period { grain, number: (calendar.end_month() - 1) / grain.months }
    newest = Period { grain, number: (origin.end_month() - 1) / grain.months }
    lacks_oldest = (is_part(oldest, last, origin, calendar)
      and fine.at_origin_calendar(oldest, last) is not :observed(_))
    lacks_oldest
      or (fine.has_uneven_ending()
        and is_part(newest, last, origin, calendar)
        and fine.at_origin_calendar(newest, last) is not :observed(_))
  }
}

// Coarsening doesn't turn the future into zeros. If a coarse cell has a value, so has its earliest
// part that's inside the fine triangle.
pub proof fn a_coarse_value_comes_from_a_part<T: Amount>(
  fine: Triangle<T>,
  origin: Period,
  calendar: Period,
) {
  require origin.grain == calendar.grain

  claim if fine.coarsened(origin.grain) returns coarse
      and coarse.at_origin_calendar(origin, calendar).value_so_far() is not none {
    grain = fine.first.grain
    oldest = Period { grain, number: max(origin.first_month() / grain.months, fine.first.number) }
    earliest = Period { grain, number: max(calendar.first_month() / grain.months, oldest.number) }
    is_part(oldest, earliest, origin, calendar)
      and fine.at_origin_calendar(oldest, earliest).value_so_far() is not none
  }
}

// The other claims are about calls that return or fail. This shows that there's no other ending.
// Each method also claims it for itself, since that's what an importer's `must not panic` reads.
pub fn no_call_panics<T: Amount>(
  edit triangle: Triangle<T>,
  second: Triangle<T>,
  period: Period,
  other: Period,
  age: Int,
  date: time.Date,
  grain: Grain,
  values: [T],
) {
  claim never panics

  _ = Triangle<T>.new(period, triangle.form)
  _ = triangle.latest()
  _ = triangle.origins()
  _ = triangle.at_origin_age(period, age) catch _ {}
  _ = triangle.at_origin_calendar(period, other) catch _ {}
  _ = triangle.at_age_calendar(age, period) catch _ {}
  _ = triangle.row(period) catch _ {}
  _ = triangle.column(age)
    .map(entry => (entry.calendar(), entry.cell.value(), entry.cell.value_so_far()))
  _ = triangle.diagonal(period) catch _ {}
  _ = triangle.to_running_totals() catch _ {}
  _ = triangle.to_increments() catch _ {}
  _ = triangle.as_of(date)
  _ = triangle.through(period)
  _ = triangle.coarsened(grain) catch _ {}
  _ = triangle.combined_with(second) catch _ {}
  _ = triangle.grand_total() catch _ {}
  triangle.add_diagonal(period, values) catch _ {}
}

// That takes Amount's own functions to return, as these do. decimals_add_exactly covers the rest.
pub fn no_amount_panics(count: (Int, Int), rate: (F64, F64), units: F64) {
  claim never panics

  use_amounts(count.0, count.1, units)
  use_amounts(rate.0, rate.1, units)
}

fn use_amounts<T: Amount>(a: T, b: T, units: F64) {
  _ = (T.zero(), a.is_valid(), a.plus(b), a.minus(b), a.float_units(), T.from_float_units(units))
}
