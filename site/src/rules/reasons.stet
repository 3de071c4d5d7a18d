// Says why a cell is hidden. A reason is read from the finished table, and not from the order in
// which cells were chosen, so anyone can check it there.
import ./grid { Line, Spot }
import ./marks { hides_a_pair }
import ./protect { Protected }

pub fn reason(table: Protected, spot: Spot) -> Text {
  count = table.grid.count_at(spot)
  match table.mark_at(spot) {
    :small => "Its count is below {table.threshold}, the smallest number that may appear."
    :by_hand => "It was hidden by hand, though its count is large enough to appear."
    :cover => cover_reason(table, spot)
    :shown if count == 0 => "Nobody is counted here, and a zero is always shown."
    :shown => "Its count is at least {table.threshold}, and it isn't used as cover."
  }
}

fn cover_reason(table: Protected, spot: Spot) -> Text {
  cells = covered_by(table, spot).map(
    other => "{table.grid.name_of(other)} from its {if other.row == spot.row { "row" } else { "column" }}"
  )
  "If it were shown, a reader could work out {cells.join(", and ")}."
}

// The hidden cells that would be left alone in a row or a column if this one were shown.
pub fn covered_by(table: Protected, spot: Spot) -> List<Spot> {
  if table.mark_at(spot) == :shown { return [] }
  lines = spot.lines().filter(line => hides_a_pair(table.grid, table.marks, line))
  others = lines.flat_map(line => table.grid.spots_in(line))
  others.filter(other => other != spot and table.mark_at(other) != :shown)
}

// The subtraction that a reader can do on one line of the published table.
pub fn subtraction(table: Protected, line: Line) -> Text {
  if not table.grid.has_total(line) { return "It has no published total." }
  var parts = table.grid.spots_in(line)
  end = parts.pop() else panic("a line with a total isn't empty")
  if table.mark_at(end) != :shown { return "Its total is hidden." }

  shown = parts.filter(spot => table.mark_at(spot) == :shown)
  if shown.size == parts.size { return "Nothing in it is hidden." }
  total = table.grid.count_at(end)
  visible = shown.sum(spot => table.grid.count_at(spot))
  sum = "{total.with_commas()} in all − {visible.with_commas()} shown"
  "{sum} = {(total - visible).with_commas()} in {parts.size - shown.size} hidden cells"
}
