#!/bin/sh
# A program in another project that says `must not panic` can make every call, print what it
# returns or fails with, and be released.
set -eu
package=$PWD
folder=$(mktemp -d)
trap 'rm -rf "$folder"' EXIT
cd "$folder"

stet new importer tool empty
cd importer
stet add "$package" local/triangles
cat > src/main.stet <<'END'
import local/triangles {
  Amount, BadChoice, BadDiagonal, Behind, Overflow, OwnFactor, Period, TooFine, Triangle, WrongForm,
  WrongGrain,
}

must not panic

type Rate = Decimal(4)
type Usd = Decimal(2)

fn make_every_forecast_call<T: Amount>(triangle: Triangle<T>) {
  first = triangle.first
  own = OwnFactor { age: 0, factor: 1.5 }
  forecast = triangle.forecast(window: 2, own_factors: [own])
  Console.print("{forecast} {[forecast]} {own}")
  Console.print("{forecast.form()} {forecast.origins()} {forecast.final_age()}")
  _ = (forecast.factor(0), forecast.groups_counted(0))
  _ = forecast.at_origin_age(first, 1).value()
  _ = forecast.at_origin_calendar(first, first).value_or_estimate()
  Console.print("{forecast.at_age_calendar(0, first)}")
  _ = (forecast.row(first), forecast.diagonal(first))
  _ = forecast.column(0).map(entry => entry.calendar())
  _ = forecast.to_come(first)
  Console.print("{forecast.sum_to_come().left_out}")
}

fn make_every_call<T: Amount>(first: Period, amount: T) -> T {
  triangle = single(first, amount)
  Console.print("{triangle} {[triangle]} {triangle.origins()}")
  _ = (triangle.size(), triangle.latest())
  _ = triangle.at_origin_age(first, 0).value()
  _ = triangle.at_origin_calendar(first, first).value_so_far()
  Console.print("{triangle.at_age_calendar(0, first)}")
  _ = (triangle.row(first), triangle.diagonal(first))
  _ = triangle.column(0).map(entry => entry.calendar())
  _ = triangle.as_of(first.first_day())
  _ = triangle.combined_with(triangle) == triangle
  make_every_forecast_call(triangle)
  triangle.through(first).to_running_totals().coarsened(:year).to_increments().grand_total()
}

fn single<T: Amount>(first: Period, amount: T) -> Triangle<T> {
  var triangle = Triangle<T>.new(first, :increments)
  triangle.add_diagonal(first, [amount])
  triangle
}

// These records can only be printed where the type of their amounts is known.
fn print_records(first: Period) {
  counts = single<Int>(first, 3)
  rates = single<Rate>(first, 0.25)
  shares = single<F64>(first, 0.5)
  Console.print("{counts.row(first)} {rates.column(0)} {shares.diagonal(first)}")
  Console.print("{counts.forecast().row(first)} {counts.forecast().sum_to_come().amount}")
  Console.print("{rates.forecast().column(0)} {rates.forecast().sum_to_come().amount}")
  Console.print("{shares.forecast().diagonal(first)} {shares.forecast().sum_to_come().amount}")
}

fn print_forecast<T: Amount>(amount: T) {
  Console.print("{single(Period.year(2026), amount).to_running_totals().forecast()}")
}

fn print_everything(first: Period) {
  print_records(first)
  count = make_every_call<Int>(first, 3)
  rate = make_every_call<Rate>(first, 0.25)
  share = make_every_call<F64>(first, 0.5)
  Console.print("{count} {rate} {share}")
  print_forecast<Int>(3)
  print_forecast<Usd>(3)
  print_forecast<F64>(3.0)
}

fn main() {
  year = Period.parse("2026") else return
  first = Period.containing(year.last_day(), :month).plus(1) else return
  Console.print("{first} {first.grain} {Period.month(2026, 1)} {Period.quarter(2026, 1)}")
  print_everything(first) catch failure {
    Console.print(match failure {
      BadChoice(reason) => "{reason}"
      BadDiagonal(reason) => "{reason}"
      Behind(reason) => "{reason}"
      Overflow(reason) => "{reason}"
      TooFine(reason) => "{reason}"
      WrongForm(reason) => "{reason}"
      WrongGrain(reason) => "{reason}"
    })
  }
}
END

stet release
out/main > printed
test "$(tail -n 7 printed)" = "3 0.2500 0.5
origin  0
2026    3
origin     0
2026    3.00
origin  0
2026    3"
