// Adds up amounts so large that two of them can overflow, and compares each answer with that of a
// triangle of small Ints.
import triangles { Amount, Cell, Form, Grain, Overflow, Triangle }
import ./helpers { Tokens, built }

// A count stands for that many sevenths of about the largest value, so only those from -7 to 7 fit.
trait Huge: Amount { of_count(count: Int) -> Self uses nothing }

const seventh = 1_300_000_000_000_000_000

Int is Huge {
  fn of_count(count: Int) -> Int { count * seventh }
}

Tokens is Huge {
  fn of_count(count: Int) -> Tokens { Tokens.units(count * seventh) }
}

// Small multiples of a power of two add without rounding.
F64 is Huge {
  fn of_count(count: Int) -> F64 { F64(count) * F64(2).powi(1021) }
}

fn fits(count: Int) -> Bool { -7 <= count <= 7 }

fn cells_of<T: Amount>(triangle: Triangle<T>) -> List<Cell<T>> {
  triangle.origins().flat_map(origin => triangle.row(origin).map(entry => entry.cell))
}

fn enlarged<T: Huge>(cell: Cell<Int>) -> Cell<T> {
  match cell {
    :observed(count) => :observed(T.of_count(count))
    :partial(count) => :partial(T.of_count(count))
    :future => :future
    :outside => :outside
  }
}

fn expect_same_sums<T: Huge>(diagonals: [List<Int>], form: Form, grain: Grain) {
  counts = built<Int>("2025-11", form, diagonals)
  huge =
    built<T>("2025-11", form, diagonals.map(diagonal => diagonal.map(count => T.of_count(count))))
  if fits(counts.grand_total()) {
    expect huge.grand_total() == T.of_count(counts.grand_total())
  } else {
    expect huge.grand_total() fails Overflow {}
  }

  coarse = cells_of(counts.coarsened(grain))
  if coarse.filter_map(cell => cell.value_so_far()).all(count => fits(count)) {
    expect cells_of(huge.coarsened(grain)) == coarse.map(cell => enlarged<T>(cell))
  } else {
    expect huge.coarsened(grain) fails Overflow {}
  }
}

type Count = Int where -7 <= it <= 7
type Months = Int where 1 <= it <= 6

test "a sum fails exactly when its answer doesn't fit" (
  cells: [[Count; 6]; 6],
  months: Months,
  form: Form,
  grain: Grain,
) {
  diagonals =
    List.filled_by(months, calendar => cells[calendar][..calendar + 1].map(count => Int(count)))
  expect_same_sums<Int>(diagonals, form, grain)
  expect_same_sums<Tokens>(diagonals, form, grain)
  expect_same_sums<F64>(diagonals, form, grain)
}

fn expect_same_combination<T: Huge>(one: [List<Int>], later: [List<Int>], form: Form) {
  start = "2026-0{1 + one.size - later.size}"
  counts = cells_of(built<Int>("2026-01", form, one).combined_with(built<Int>(start, form, later)))
  a = built<T>("2026-01", form, one.map(diagonal => diagonal.map(count => T.of_count(count))))
  b = built<T>(start, form, later.map(diagonal => diagonal.map(count => T.of_count(count))))
  if counts.filter_map(cell => cell.value_so_far()).all(count => fits(count)) {
    expect cells_of(a.combined_with(b)) == counts.map(cell => enlarged<T>(cell))
    expect b.combined_with(a) == a.combined_with(b)
  } else {
    expect a.combined_with(b) fails Overflow {}
    expect b.combined_with(a) fails Overflow {}
  }
}

test "combining fails exactly when a cell doesn't fit" (cells: [[[Count; 3]; 3]; 2], form: Form) {
  diagonals = cells.map(square => {
    List.filled_by(3, calendar => square[calendar][..calendar + 1].map(count => Int(count)))
  })

  for size in 0..=3 {
    expect_same_combination<Int>(diagonals[0], diagonals[1][..size], form)
    expect_same_combination<Tokens>(diagonals[0], diagonals[1][..size], form)
    expect_same_combination<F64>(diagonals[0], diagonals[1][..size], form)
  }
}
