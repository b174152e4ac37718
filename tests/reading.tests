import triangles { Entry, Triangle, WrongGrain }
import ./helpers { Usd, built, period, sample }

fn listed(entries: [Entry<Int>]) -> Text {
  entries.map(entry => "{entry.origin}+{entry.age}={entry.cell}").join(" ")
}

test "a row follows one group into its future" {
  expect listed(sample().row(period("2025-12"))) == "2025-12+0=20 2025-12+1=-7 2025-12+2=."
  expect listed(sample().row(period("2026-02"))) == "2026-02+0=. 2026-02+1=. 2026-02+2=."
  expect listed(sample().row(period("2025-10"))) == "2025-10+0=- 2025-10+1=- 2025-10+2=-"
  expect sample().row(period("2025-12"))[2].calendar() == period("2026-02")
}

test "a column has every group, even one that's too young" {
  expect listed(sample().column(1)) == "2025-11+1=5 2025-12+1=-7 2026-01+1=."
  expect sample().column(Int.max_value()).map(entry => entry.cell) == [:future, :future, :future]
  expect listed(sample().column(-1)) == "2025-11+-1=- 2025-12+-1=- 2026-01+-1=-"
}

test "a diagonal has the groups that had begun" {
  expect listed(sample().diagonal(period("2025-10"))) == ""
  expect listed(sample().diagonal(period("2025-12"))) == "2025-11+1=5 2025-12+0=20"
  expect listed(sample().diagonal(period("2026-02"))) == "2025-11+3=. 2025-12+2=. 2026-01+1=."
}

test "a row or a diagonal of another grain is refused" {
  expect sample().row(period("2026-Q1")) fails WrongGrain { expected: :month, given: :quarter }
  expect sample().diagonal(period("2026")) fails WrongGrain { expected: :month, given: :year }
}

test "origins are listed oldest first" {
  expect sample().origins() == ["2025-11", "2025-12", "2026-01"].map(text => period(text))
}

test "a triangle prints as a table" {
  expect "{sample()}" == """
    origin    0   1  2
    2025-11  10   5  0
    2025-12  20  -7  .
    2026-01  30   .  .
    """

  expect "{built<Usd>("2025", :increments, [[1.5], [0, 12]])}" == """
    origin      0     1
    2025     1.50  0.00
    2026    12.00     .
    """

  expect "{Triangle<Int>.new(period("2026"), :increments)}" == "origin"
}
