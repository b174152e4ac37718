// Whether a triangle's latest calendar period is finished, and for which groups.
part of triangles

type Ending =
  // Every group has been followed to the end of the latest period, or the triangle is empty.
  | finished
  // Coarsening ran out of months, so every cell of the latest diagonal is partial.
  | early(missing_months: Int)
  // A triangle that had finished the period was combined with one that hadn't. The latest diagonal
  // counts all of its months, but this many of the newest groups have a partial cell there.
  | uneven(unfinished_groups: Size)

// If any months are missing then every group is unfinished, so the count of groups isn't needed.
fn Ending.new(missing_months: Int, unfinished_groups: Size) -> Ending {
  if missing_months > 0 { return :early(missing_months) }
  if unfinished_groups > 0 { :uneven(unfinished_groups) } else { :finished }
}

// How many months of the latest period come after the last one that's counted.
fn Triangle.missing_at_end(self) -> Int {
  if @ending is :early(months) { months } else { 0 }
}

// How many of the newest groups have a partial cell on the latest diagonal.
fn Triangle.unfinished_groups(self) -> Size {
  // A match here would keep a caller's loop over cells from being vectorized.
  if @ending is :uneven(groups) { groups } else if @ending is :early(_) { @size() } else { 0 }
}

// The laws can't read `ending`, so they ask these two. The first is about the whole triangle.
internal spec fn Triangle.has_uneven_ending(self) -> Bool { @ending is :uneven(_) }

// Whether a cell is on the latest diagonal and its group is unfinished, in either kind of ending.
internal spec fn Triangle.has_unfinished_cell(self, origin: Period, age: Int) -> Bool {
  age >= 0 and origin.number + age == @first.number + @size() - 1 and match @ending {
    :finished => false
    :early(_) => age < @size()
    :uneven(groups) => age < groups
  }
}
