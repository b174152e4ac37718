// How cells and triangles print.
part of triangles

import unicode

pub Cell<T> is Shown {
  fn text(self) -> Text {
    match self {
      :observed(value) => "{value}"
      :partial(value) => "*{value}"
      :future => "."
      :outside => "-"
    }
  }
}

// A table with a row for each origin and a column for each age.
pub Triangle<T> is Shown {
  fn text(self) -> Text {
    var rows: List<List<Text>> = [["origin"]], alignments: List<unicode.Align> = [:left]
    for age in 0..@size() {
      rows[0].push("{age}")
      alignments.push(:right)
    }

    for offset, origin in @origins() {
      var row: List<Text> = ["{origin}"]
      for age in 0..@size() { row.push("{@cell(offset, age)}") }
      rows.push(row)
    }

    unicode.format_table(rows, alignments).trim_end()
  }
}
