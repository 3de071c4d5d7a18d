// Chooses which cell to give up as cover. Any shown cell of the line but a zero would do, so the
// rest of the choice only decides how much of the table is lost.
import ./grid { Grid, Line, Spot, has_shape }
import ./marks { Mark, Marks, gives_away, hidden_in, hides_no_zero }

part proofs/cover

pub fn best_cover(grid: Grid, marks: Marks, line: Line) -> Spot {
  proved require has_shape(marks, grid.rows, grid.columns) and gives_away(grid, marks, line)
  proved require hides_no_zero(grid, marks)
  claim grid.has(result) and marks[result.row][result.column] == :shown
  claim grid.counts[result.row][result.column] > 0

  proof has_cover_to_give(grid, marks, line)
  shown = grid.spots_in(line).filter(spot => marks[spot.row][spot.column] == :shown)
  shown.min_by(spot => (Int(loss(grid, marks, line, spot)), grid.count_at(spot)))
    else panic("a line with a total has two cells, and only one is hidden")
}

// What it costs to hide a cell, from the least to the most.
type Loss =
  | covers_two_lines
  | needs_no_cover
  | needs_cover
  | loses_a_total
  | loses_the_grand_total
  | hides_a_zero  // Readers can often guess a zero, so it's no cover at all.

fn loss(grid: Grid, marks: Marks, line: Line, spot: Spot) -> Loss {
  count = grid.count_at(spot)
  if count == 0 { return :hides_a_zero }
  if grid.rows.is_total(spot.row) and grid.columns.is_total(spot.column) {
    return :loses_the_grand_total
  }

  if spot == end_of(grid, line) { return :loses_a_total }
  crossing: Line = if line is :row(_) { :column(spot.column) } else { :row(spot.row) }
  if not grid.has_total(crossing) { return :needs_no_cover }

  // If the rest of the crossing line is zeros, only its total could cover this cell.
  total = end_of(grid, crossing)
  is_alone = spot != total and count == grid.count_at(total)
  match hidden_in(marks, crossing) {
    0 => if is_alone { :loses_a_total } else { :needs_cover }
    1 => :covers_two_lines
    else => :needs_no_cover
  }
}

fn end_of(grid: Grid, line: Line) -> Spot { line.spot(grid.length(line) - 1) }
