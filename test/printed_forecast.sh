#!/bin/sh
# A program in another project that says `must not panic` can print a forecast, and be released.
set -eu
package=$PWD
folder=$(mktemp -d)
trap 'rm -rf "$folder"' EXIT
cd "$folder"

stet new importer tool empty
cd importer
stet add "$package" local/triangles
cat > src/main.stet <<'END'
import local/triangles { Amount, Period, Triangle }

must not panic

type Usd = Decimal(2)

fn print_forecast<T: Amount>(amount: T) {
  var triangle = Triangle<T>.new(Period.year(2026), :running_totals)
  triangle.add_diagonal(Period.year(2026), [amount])
  Console.print("{triangle.forecast()}")
}

fn main() {
  print_forecast<Int>(3)
  print_forecast<Usd>(3)
  print_forecast<F64>(3.0)
}
END

stet release
test "$(out/main)" = "origin  0
2026    3
origin     0
2026    3.00
origin  0
2026    3"
