// The laws of coarsening: it keeps the grand total, and marks just the cells that lack a part.
part of proved

// Whoever has a grand total still has it after coarsening, however large the amounts are.
pub proof fn coarsening_keeps_the_grand_total<T: Amount>(fine: Triangle<T>, grain: Grain) {
  require is_whole<T>()

  claim if fine.coarsened(grain) returns coarse and fine.grand_total() returns total {
    coarse.grand_total() == total
  }
}

// None of the three calls can fail while the amounts' sum fits with their signs ignored.
pub proof fn both_grand_totals_can_be_had_and_agree<T: Amount>(fine: Triangle<T>, grain: Grain) {
  require is_whole<T>() and grain.months >= fine.first.grain.months
  require amount.fits(fine.magnitude())

  claim fine.coarsened(grain).grand_total() == fine.grand_total()

  coarsening_keeps_the_grand_total(fine, grain)
}

// That covers a triangle of any size whose amounts are within a billion units of zero.
pub proof fn small_amounts_always_add_up<T: Amount>(fine: Triangle<T>, grain: Grain) {
  require is_whole<T>() and grain.months >= fine.first.grain.months
  require fine.has_amounts_within(1_000_000_000)

  claim fine.coarsened(grain).grand_total() == fine.grand_total()

  triangles.small_amounts_have_a_small_magnitude(fine, fine.size())
  both_grand_totals_can_be_had_and_agree(fine, grain)
}

// Converting and then coarsening gives the same triangle as coarsening and then converting. If the
// fine triangle converts and both of its forms coarsen, the coarse one can't fail to convert.
pub proof fn running_totals_and_coarsening_commute<T: Amount>(
  increments: Triangle<T>,
  grain: Grain,
) {
  require is_whole<T>() and increments.form is :increments

  claim if increments.to_running_totals() returns totals
      and totals.coarsened(grain) returns coarse_totals
      and increments.coarsened(grain) returns coarse_increments {
    coarse_increments.to_running_totals() == coarse_totals
  }

  if increments.to_running_totals() returns totals
      and totals.coarsened(grain) returns coarse_totals
      and increments.coarsened(grain) returns coarse_increments {
    triangles.coarse_forms_agree(increments, totals, coarse_increments, coarse_totals)
  }
}

pub proof fn increments_and_coarsening_commute<T: Amount>(totals: Triangle<T>, grain: Grain) {
  require is_whole<T>() and totals.form is :running_totals

  claim if totals.to_increments() returns increments
      and increments.coarsened(grain) returns coarse_increments
      and totals.coarsened(grain) returns coarse_totals {
    coarse_totals.to_increments() == coarse_increments
  }

  increments_and_back_is_exact(totals)
  if totals.to_increments() returns increments
      and increments.coarsened(grain) returns coarse_increments {
    running_totals_and_coarsening_commute(increments, grain)
    totals_and_back_is_exact(coarse_increments)
  }
}

// Whether the cell at a fine origin and calendar period is a part of the one at two coarse periods.
spec fn is_part(
  origin: Period,
  calendar: Period,
  coarse_origin: Period,
  coarse_calendar: Period,
) -> Bool {
  origin.number <= calendar.number
    and is_within(origin, coarse_origin)
    and is_within(calendar, coarse_calendar)
}

spec fn is_within(fine: Period, coarse: Period) -> Bool {
  coarse.first_month() <= fine.first_month() and fine.end_month() <= coarse.end_month()
}

// A coarse cell never passes for observed while one of its parts isn't, and never hides a part that
// has a value.
pub proof fn a_coarse_cell_is_honest_about_each_part<T: Amount>(
  fine: Triangle<T>,
  origin: Period,
  calendar: Period,
  coarse_origin: Period,
  coarse_calendar: Period,
) {
  require origin.grain == fine.first.grain and calendar.grain == fine.first.grain
  require coarse_origin.grain == coarse_calendar.grain
  require is_part(origin, calendar, coarse_origin, coarse_calendar)

  spec part = fine.at_origin_calendar(origin, calendar)

  claim if fine.coarsened(coarse_origin.grain) returns coarse {
    whole = coarse.at_origin_calendar(coarse_origin, coarse_calendar)
    (whole is not :observed(_) or part is :observed(_))
      and (part.value_so_far() is none or whole.value_so_far() is not none)
  }
}

// Nobody who asks for a coarse cell's value() gets a number that leaves out one of its parts.
pub proof fn an_incomplete_cell_has_no_value<T: Amount>(
  fine: Triangle<T>,
  origin: Period,
  calendar: Period,
  coarse_origin: Period,
  coarse_calendar: Period,
) {
  require origin.grain == fine.first.grain and calendar.grain == fine.first.grain
  require coarse_origin.grain == coarse_calendar.grain
  require is_part(origin, calendar, coarse_origin, coarse_calendar)
  require fine.at_origin_calendar(origin, calendar).value() is none

  claim if fine.coarsened(coarse_origin.grain) returns coarse {
    coarse.at_origin_calendar(coarse_origin, coarse_calendar).value() is none
  }
}

// A coarse cell is partial only if a part is unobserved: that of its first origin and last period.
// After an uneven end it may be that of its last origin instead.
pub proof fn a_partial_cell_lacks_a_part<T: Amount>(
  fine: Triangle<T>,
  origin: Period,
  calendar: Period,
) {
  require origin.grain == calendar.grain

  claim if fine.coarsened(origin.grain) returns coarse
      and coarse.at_origin_calendar(origin, calendar) is :partial(_) {
    grain = fine.first.grain
    oldest = Period { grain, number: origin.first_month() / grain.months }
    last = Period { grain, number: (calendar.end_month() - 1) / grain.months }
    newest = Period { grain, number: (origin.end_month() - 1) / grain.months }
    lacks_oldest = (is_part(oldest, last, origin, calendar)
      and fine.at_origin_calendar(oldest, last) is not :observed(_))
    lacks_oldest
      or (fine.has_uneven_ending()
        and is_part(newest, last, origin, calendar)
        and fine.at_origin_calendar(newest, last) is not :observed(_))
  }
}

// Coarsening doesn't turn the future into zeros. If a coarse cell has a value, so has its earliest
// part that's inside the fine triangle.
pub proof fn a_coarse_value_comes_from_a_part<T: Amount>(
  fine: Triangle<T>,
  origin: Period,
  calendar: Period,
) {
  require origin.grain == calendar.grain

  claim if fine.coarsened(origin.grain) returns coarse
      and coarse.at_origin_calendar(origin, calendar).value_so_far() is not none {
    grain = fine.first.grain
    oldest = Period { grain, number: max(origin.first_month() / grain.months, fine.first.number) }
    earliest = Period { grain, number: max(calendar.first_month() / grain.months, oldest.number) }
    is_part(oldest, earliest, origin, calendar)
      and fine.at_origin_calendar(oldest, earliest).value_so_far() is not none
  }
}
