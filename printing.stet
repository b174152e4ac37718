// How cells, triangles and forecasts print.
part of triangles

import unicode

pub Cell<T> is Shown {
  fn text(self) -> Text {
    match self {
      :observed(value) => "{value}"
      :partial(value) => "*{value}"
      :future => "."
      :outside => "-"
    }
  }
}

pub ForecastCell<T> is Shown {
  fn text(self) -> Text {
    match self {
      :observed(value) => "{value}"
      :estimated(value) => "~{value}"
      :unknown => "?"
      :outside => "-"
    }
  }
}

pub Triangle<T> is Shown {
  fn text(self) -> Text {
    claim never panics

    table_of(@origins(), @size(), place => "{@cell(place)}")
  }
}

pub Forecast<T> is Shown {
  fn text(self) -> Text {
    claim never panics

    table_of(@origins(), @final_age() + 1, place => "{@cell(place)}")
  }
}

// A table with a row for each origin and a column for each age.
fn table_of(origins: [Period], ages: Int, cell_text: fn(Place) -> Text) -> Text {
  var rows: List<List<Text>> = [["origin"]], alignments: List<unicode.Align> = [:left]
  for age in 0..ages {
    rows[0].push("{age}")
    alignments.push(:right)
  }

  for offset, origin in origins {
    var row: List<Text> = ["{origin}"]
    for age in 0..ages { row.push(cell_text(Place { origin: offset, age })) }
    rows.push(row)
  }

  unicode.format_table(rows, alignments).trim_end()
}
