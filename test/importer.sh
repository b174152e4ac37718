#!/bin/sh
# A program in another project that says `must not panic` can make every call, and be released.
set -eu
package=$PWD
folder=$(mktemp -d)
trap 'rm -rf "$folder"' EXIT
cd "$folder"

stet new importer tool empty
cd importer
stet add "$package" local/triangles
cat > src/main.stet <<'END'
import local/triangles { Amount, OwnFactor, Period, Triangle }

must not panic

type Rate = Decimal(4)

fn make_every_forecast_call<T: Amount>(triangle: Triangle<T>) {
  first = triangle.first
  forecast = triangle.forecast(window: 2, own_factors: [OwnFactor { age: 0, factor: 1.5 }])
  _ = (forecast.form(), forecast.origins(), forecast.final_age())
  _ = (forecast.factor(0), forecast.groups_counted(0))
  _ = forecast.at_origin_age(first, 1).value()
  _ = forecast.at_origin_calendar(first, first).value_or_estimate()
  _ = forecast.at_age_calendar(0, first)
  _ = (forecast.row(first), forecast.diagonal(first))
  _ = forecast.column(0).map(entry => entry.calendar())
  _ = (forecast.to_come(first), forecast.sum_to_come())
}

fn make_every_call<T: Amount>(first: Period, amount: T) -> T {
  var triangle = Triangle<T>.new(first, :increments)
  triangle.add_diagonal(first, [amount])
  _ = (triangle.size(), triangle.latest(), triangle.origins())
  _ = triangle.at_origin_age(first, 0).value()
  _ = triangle.at_origin_calendar(first, first).value_so_far()
  _ = triangle.at_age_calendar(0, first)
  _ = (triangle.row(first), triangle.diagonal(first))
  _ = triangle.column(0).map(entry => entry.calendar())
  _ = triangle.as_of(first.first_day())
  _ = triangle.combined_with(triangle)
  make_every_forecast_call(triangle)
  triangle.through(first).to_running_totals().coarsened(:year).to_increments().grand_total()
}

fn main() {
  year = Period.parse("2026") else return
  first = Period.containing(year.last_day(), :month).plus(1) else return
  count = make_every_call<Int>(first, 3)
  rate = make_every_call<Rate>(first, 0.25)
  share = make_every_call<F64>(first, 0.5)
  Console.print("{count} {rate} {share}")
}
END

stet release
test "$(out/main)" = "3 0.2500 0.5"
