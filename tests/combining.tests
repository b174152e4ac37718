import triangles { Amount, BadDiagonal, Behind, Grain, Overflow, Triangle, WrongForm, WrongGrain }
import ./helpers { Usd, built, huge, ones, period, rows_of, years }

fn north() -> Triangle<Int> {
  built<Int>("2026-01", :increments, [[100], [60, 120], [0, 70, 90]])
}

fn west() -> Triangle<Int> { built<Int>("2026-02", :increments, [[7], [3, 4]]) }

fn single<T: Amount>(value: T) -> Triangle<T> { built<T>("2026-01", :increments, [[value]]) }

test "two triangles of the same months add up cell by cell" {
  one = north()
  other = built<Int>("2026-01", :increments, [[10], [5, 20], [1, -70, 9]])
  both = one.combined_with(other)
  expect both == built<Int>("2026-01", :increments, [[110], [65, 140], [1, 0, 99]])
  expect (one.grand_total(), other.grand_total(), both.grand_total()) == (440, -25, 415)
  expect one == north()
}

test "a branch that opened later has nothing for the older groups" {
  both = north().combined_with(west())
  expect both == built<Int>("2026-01", :increments, [[100], [60, 127], [0, 73, 94]])
  expect west().combined_with(north()) == both
  expect both.grand_total() == 454
  expect both.combined_with(west())
    == built<Int>("2026-01", :increments, [[100], [60, 134], [0, 76, 98]])
}

test "running totals combine too" {
  totals = north().to_running_totals().combined_with(west().to_running_totals())
  expect totals == built<Int>("2026-01", :running_totals, [[100], [160, 127], [160, 200, 94]])
  expect totals == north().combined_with(west()).to_running_totals()
}

test "a combined triangle can be coarsened, trimmed and added to" {
  var both = north().combined_with(west())
  expect both.coarsened(:quarter) == built<Int>("2026-Q1", :increments, [[454]])
  expect both.through(period("2026-02")) == built<Int>("2026-01", :increments, [[100], [60, 127]])
  both.add_diagonal(period("2026-04"), [30, 50, 40, 110])
  expect both
    == built<Int>("2026-01", :increments, [[100], [60, 127], [0, 73, 94], [30, 50, 40, 110]])
}

test "payments and reserves can be forecast together" {
  payments = years<Int>([[100, 150, 180], [200, 330], [60]])
  reserves = years<Int>([[100, 60, 20], [200, 90], [60]])
  both = payments.combined_with(reserves)
  expect both == years<Int>([[200, 210, 200], [400, 420], [120]])
  expect rows_of(both.forecast()) == "200 210 200 / 400 420 ~400 / 120 ~126 ~120"
}

test "different forms are refused" {
  totals = west().to_running_totals()
  expect north().combined_with(totals) fails WrongForm {
    expected: :increments,
    given: :running_totals,
  }

  expect totals.combined_with(north()) fails WrongForm {
    expected: :running_totals,
    given: :increments,
  }

  expect "{WrongForm { expected: :increments, given: :running_totals }}"
    == "expected increments, but got running totals"
}

test "different grains are refused, whatever the forms" {
  quarters = each(north(), north().to_running_totals()).coarsened(:quarter)
  expect north().combined_with(quarters) fails WrongGrain { expected: :month, given: :quarter }
  expect quarters.combined_with(north()) fails WrongGrain { expected: :quarter, given: :month }
}

test "a cell is exact, and is refused if it doesn't fit" {
  expect single<Usd>(0.10).combined_with(single<Usd>(0.20)) == single<Usd>(0.30)
  expect single<Int>(huge).combined_with(single<Int>(-huge)) == single<Int>(0)
  expect single<Int>(huge).combined_with(single<Int>(huge)) fails Overflow {}
  expect single<Int>(-huge).combined_with(single<Int>(-huge)) fails Overflow {}
  expect single<F64>(1e308).combined_with(single<F64>(1e308)) fails Overflow {}
}

test "two empty triangles give an empty one from the earlier start" {
  expect ones("2026-01", 0).combined_with(ones("2026-03", 0)) == ones("2026-01", 0)
  expect ones("2026-03", 0).combined_with(ones("2026-01", 0)) == ones("2026-01", 0)
}

fn expect_behind(late: Triangle<Int>, ahead: Triangle<Int>, missing: Str, latest: Str) {
  expected = Behind { missing: period(missing), latest: period(latest) }
  expect late.combined_with(ahead) fails Behind(refusal) and refusal == expected
  expect ahead.combined_with(late) fails Behind(refusal) and refusal == expected
}

test "a month that one has yet to add isn't counted as zero" {
  february = west().through(period("2026-02"))
  expect_behind(february, north(), "2026-03", "2026-03")
  expect_behind(february.to_running_totals(), north().to_running_totals(), "2026-03", "2026-03")
  expect_behind(north(), ones("2026-06", 2), "2026-04", "2026-07")
  expect "{Behind { missing: period("2026-04"), latest: period("2026-07") }}"
    == "one triangle goes up to 2026-07, but the other has yet to add 2026-04"

  expect north().through(period("2026-02")).combined_with(february)
    == built<Int>("2026-01", :increments, [[100], [60, 127]])
}

test "an empty triangle is behind, unless it starts after the other's latest month" {
  start = each("2025-11", "2026-01", "2026-03")
  expect_behind(ones(start, 0), north(), start, "2026-03")

  unopened = ones(each("2026-04", "9999-12"), 0)
  expect north().combined_with(unopened) == north() and unopened.combined_with(north()) == north()
}

test "a wrong form is named before a triangle that's behind, and that before an overflow" {
  ahead = built<Int>("2026-01", :increments, [[huge], [0, 0]])
  expect single<Int>(huge).to_running_totals().combined_with(ahead) fails WrongForm { .. }
  expect_behind(single<Int>(huge), ahead, "2026-02", "2026-02")
}

test "the calendar's last month can be combined" {
  expect ones("9999-11", 2).combined_with(ones("9999-12", 1))
    == built<Int>("9999-11", :increments, [[1], [1, 2]])
}

fn quarters(first: Str, months: Size) -> Triangle<Int> { ones(first, months).coarsened(:quarter) }

// Two branches up to December, of which one opened in June, as they stood at the end of a month.
fn branches(month: Str, grain: Grain) -> (Triangle<Int>, Triangle<Int>) {
  (
    ones("2026-01", 12).through(period(month)).coarsened(grain),
    ones("2026-06", 7).through(period(month)).coarsened(grain),
  )
}

test "a branch that hadn't opened yet isn't behind, whatever the grain" {
  (open, unopened) = branches(each("2026-04", "2026-05"), each(Grain.all))
  expect open.combined_with(unopened) == open and unopened.combined_with(open) == open
}

test "the period in which a branch will open stays partial" {
  (month, grain, expected) = each(
    ("2026-04", Grain.quarter, "6 *3 / *1 ."),
    ("2026-04", Grain.year, "*10"),
    ("2026-05", Grain.quarter, "6 *6 / *3 ."),
  )

  (open, unopened) = branches(month, grain)
  both = open.combined_with(unopened)
  rows = both.origins().map(origin => both.row(origin).map(entry => "{entry.cell}").join(" "))
  expect rows.join(" / ") == expected
}

test "an empty triangle is behind if the other counts the month that it starts in" {
  expect_behind(quarters("2026-06", 0), quarters("2026-01", 6), "2026-Q2", "2026-Q2")
  expect_behind(ones("2026-Q2", 0), quarters("2026-01", 4), "2026-Q2", "2026-Q2")

  april_and_may = quarters("2026-01", 4).combined_with(quarters("2026-01", 5))
  expect_behind(quarters("2026-05", 0), april_and_may, "2026-Q2", "2026-Q2")
}

test "a first row is partial only if neither had begun by its start" {
  expect "{quarters("2026-02", 5).combined_with(quarters("2026-03", 4))}" == """
    origin    0   1
    2026-Q1  *4  *9
    2026-Q2  12   .
    """

  late = ones(each("2026-02", "2026-05"), 5).through(period("2026-06"))
  expect quarters("2026-01", 6).combined_with(late.coarsened(:quarter))
    == ones("2026-01", 6).combined_with(late).coarsened(:quarter)
}

test "a cell of the latest diagonal is partial if either's is" {
  var both = quarters("2026-01", 6).combined_with(quarters("2026-01", 4))
  expect "{both}" == """
    origin    0    1
    2026-Q1  12  *12
    2026-Q2  *7    .
    """

  expect both.add_diagonal(period("2026-Q3"), [1, 1, 1]) fails BadDiagonal(:after_partial(_))
  expect rows_of(both.forecast()) == "12 / ?"
}

test "a late branch's unfinished quarter leaves the older groups whole" {
  var both = quarters("2026-01", 6).combined_with(quarters("2026-04", 1))
  expect "{both}" == """
    origin    0  1
    2026-Q1   6  9
    2026-Q2  *7  .
    """

  expect both.add_diagonal(period("2026-Q3"), [1, 1, 1]) fails BadDiagonal(:after_partial(_))
  expect both.forecast().factor(0) == 2.5 and rows_of(both.forecast()) == "6 9 / ? ?"
  expect "{quarters("2025-01", 24).combined_with(quarters("2026-11", 1)).coarsened(:year)}" == """
    origin    0    1
    2025     78  144
    2026    *79    .
    """
}

test "a diagonal that counts December for one of them isn't known before then" {
  both = quarters("2026-01", 12).combined_with(quarters("2026-01", 10))
  expect both.through(period("2026-11"))
    == quarters("2026-01", 9).combined_with(quarters("2026-01", 9))
  expect both.through(period("2026-12")) == both

  year = both.coarsened(:year)
  expect year.at_origin_age(period("2026"), 0) == :partial(78 + 55)
  expect year.through(period("2026-11")).size() == 0
  expect year.through(period("2026-12")) == year
}

test "three branches that stop in different months combine alike in any order" {
  offices = [quarters("2026-01", 6), quarters("2026-04", 1), quarters("2026-02", 4)]
  (a, b, c) = each((0, 1, 2), (0, 2, 1), (1, 0, 2), (1, 2, 0), (2, 0, 1), (2, 1, 0))
  var company = offices[a].combined_with(offices[b]).combined_with(offices[c])
  expect "{company}" == """
    origin     0    1
    2026-Q1    9  *13
    2026-Q2  *10    .
    """

  expect company.grand_total() == 32
  expect company.add_diagonal(period("2026-Q3"), [1, 1, 1]) fails BadDiagonal(:after_partial(_))
  expect company.through(period("2026-06")) == company

  var trimmed = company.through(period("2026-05"))
  expect trimmed == built<Int>("2026-Q1", :increments, [[9]])
  trimmed.add_diagonal(period("2026-Q2"), [1, 1])
  expect trimmed == built<Int>("2026-Q1", :increments, [[9], [1, 1]])
}
