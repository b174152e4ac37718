// An insurer follows what it pays on claims, by the month in which the accidents happened.
import triangles { Period, Triangle }

type Usd = Decimal(2)

fn payments() -> Triangle<Usd> {
  var paid = Triangle<Usd>.new(Period.month(2026, 1), :increments)

  // Each month has a payment for each accident month so far, oldest first.
  paid.add_diagonal(Period.month(2026, 1), [400])
  paid.add_diagonal(Period.month(2026, 2), [250.50, 380])
  paid.add_diagonal(Period.month(2026, 3), [90, 310, 450])
  paid.add_diagonal(Period.month(2026, 4), [0, 120.25, 275, 420])
  paid.add_diagonal(Period.month(2026, 5), [-30, 45, 110, 300, 510])
  paid
}

fn main() {
  paid = payments()
  totals = paid.to_running_totals()
  quarters = paid.coarsened(:quarter)

  Console.print("Paid in each month (. is the future)\n{paid}\n")
  Console.print("Running totals, as they stood in March\n{totals.through(Period.month(2026, 3))}\n")
  Console.print("By quarter (* is partial)\n{quarters}\n")
  Console.print("In all: {paid.grand_total()} by month, and {quarters.grand_total()} by quarter")
  Console.print("The totals convert back exactly: {totals.to_increments() == paid}\n")

  Console.print("Paid by age 3")
  for entry in totals.column(3) {
    match entry.cell.value() {
      some(amount) => Console.print("{entry.origin}: {amount}")
      none => Console.print("{entry.origin}: too soon to say")
    }
  }
}
