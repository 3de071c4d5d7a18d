// Says why a cell is hidden or shown. A reason is read from the finished table, and not from the
// order in which cells were chosen, so anyone can check it there.
import ./grid { Grid, Line, Spot, Sum }
import ./marks { Mark, hides_a_pair }
import ./protect { Protected }

pub fn reason(table: Protected, spot: Spot) -> Text {
  usual = reason_for_mark(table, spot)
  if not table.kept.has(spot) { return usual }
  match table.mark_at(spot) {
    :shown => "You chose to keep it visible, so any cover is taken from other cells."
    :small => "You chose to keep it visible, but it has to be hidden. {usual}"
    :by_hand => "You chose to keep it visible, but it also counts a cell that you hid by hand, and hiding comes first."
    :cover => "You chose to keep it visible, but any cover needs it or a cell that you kept earlier. {usual}"
  }
}

// What a kept cell with this mark is called.
pub fn keeping_label(mark: Mark) -> Text {
  if mark == :shown { "Kept visible" } else { "Kept, but hidden" }
}

fn reason_for_mark(table: Protected, spot: Spot) -> Text {
  count = table.grid.count_at(spot)
  match table.mark_at(spot) {
    :small => "Its count is below {table.threshold}, the smallest number that may appear."
    :by_hand => "It was hidden by hand, though its count is large enough to appear."
    :cover => cover_reason(table, spot)
    :shown if count == 0 => "Nobody is counted here, and a zero is always shown."
    :shown => "Its count is at least {table.threshold}, and it isn't used as cover."
  }
}

fn cover_reason(table: Protected, spot: Spot) -> Text {
  grid = table.grid
  cells = pairs_with(table, spot).map(((other, sum)) => {
    within: Text = if end_named(grid, sum) is some(end) { "the sum for {end} in " } else { "" }
    "{grid.name_of(other)} from {within}its {kind_of(sum.line)}"
  })

  "If it were shown, a reader could work out {cells.join(", and ")}."
}

// The hidden cells that would be left alone in a sum if this one were shown.
pub fn covered_by(table: Protected, spot: Spot) -> List<Spot> {
  pairs_with(table, spot).map(((other, _)) => other)
}

fn pairs_with(table: Protected, spot: Spot) -> List<(Spot, Sum)> {
  if table.mark_at(spot) == :shown { return [] }
  var pairs = List<(Spot, Sum)>()
  for sum in table.grid.sums_at(spot) {
    if not hides_a_pair(table.grid, table.marks, sum) { continue }
    for other in table.grid.spots_of(sum) {
      if other != spot and table.mark_at(other) != :shown { pairs.push((other, sum)) }
    }
  }

  pairs
}

// Without groups, a line has just one sum, which needs no name of its own.
fn end_named(grid: Grid, sum: Sum) -> Text? {
  along = grid.along(sum.line)
  if along.has_groups() { along.heading(sum.end) } else { none }
}

fn kind_of(line: Line) -> Str {
  if line is :row(_) { "row" } else { "column" }
}

pub data Subtraction { key sum: Text, working: Text }

// What a reader can do with each sum of the published table that this cell is in.
pub fn subtractions(table: Protected, spot: Spot) -> List<Subtraction> {
  var found = List<Subtraction>()
  for line in spot.lines() {
    its_line = "Its {kind_of(line)}"
    sums = table.grid.sums_at(spot).filter(sum => sum.line == line)
    if sums.is_empty() {
      found.push(Subtraction { sum: its_line, working: "It has no published total." })
    }

    for sum in sums {
      name = end_named(table.grid, sum).map(end => "{its_line}, for {end}") else its_line
      found.push(Subtraction { sum: name, working: subtraction(table, sum) })
    }
  }

  found
}

fn subtraction(table: Protected, sum: Sum) -> Text {
  var parts = table.grid.spots_of(sum)
  end = parts.pop() else panic("a sum has an end")
  if table.mark_at(end) != :shown {
    is_subtotal = table.grid.along(sum.line).is_subtotal(sum.end)
    return if is_subtotal { "Its subtotal is hidden." } else { "Its total is hidden." }
  }

  shown = parts.filter(spot => table.mark_at(spot) == :shown)
  if shown.size == parts.size { return "Nothing in it is hidden." }
  total = table.grid.count_at(end)
  visible = shown.sum(spot => table.grid.count_at(spot))
  working = "{total.with_commas()} in all − {visible.with_commas()} shown"
  "{working} = {(total - visible).with_commas()} in {parts.size - shown.size} hidden cells"
}
