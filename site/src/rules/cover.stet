// Chooses which cell to give up as cover. Any shown cell of the sum but a zero would do, so the
// rest of the choice only decides how much of the table is lost.
import ./grid { Grid, Spot, Sum, has_shape }
import ./marks { Mark, Marks, count_hidden, has_a_partner, hidden_in, hides_no_zero, is_hidden }
import ./sparing { Outlooks, is_alone, is_spared, leaves_enough }

part proofs/cover

pub fn best_cover(grid: Grid, marks: Marks, outlooks: Outlooks, sum: Sum) -> Spot {
  proved require has_shape(marks, grid.rows, grid.columns) and count_hidden(grid, marks, sum) == 1
  proved require hides_no_zero(grid, marks) and has_shape(outlooks, grid.rows, grid.columns)
  claim grid.has(result) and marks[result.row][result.column] == :shown
  claim grid.counts[result.row][result.column] > 0
  claim if has_unspared_cover(grid, marks, outlooks, sum) { not is_spared(outlooks, result) }
  claim never panics

  choices = shown_in(grid, marks, sum)
  choices.min_by(spot => rank_as_cover(grid, marks, outlooks, sum, spot))
    else panic("a sum has two cells that aren't zero, and only one is hidden")
}

// Readers can often guess a zero, so it's no cover at all.
fn shown_in(grid: Grid, marks: Marks, sum: Sum) -> List<Spot> {
  proved require has_shape(marks, grid.rows, grid.columns) and count_hidden(grid, marks, sum) == 1
  proved require hides_no_zero(grid, marks)
  claim not result.is_empty()
  claim every spot in result { grid.has(spot) and can_cover(grid, marks, spot) }
  claim every spot: Spot {
    if grid.is_in(sum, spot) and can_cover(grid, marks, spot) { result.has(spot) }
  }

  claim never panics

  proof has_cover_to_give(grid, marks, sum)
  grid.spots_of(sum)
    .filter(spot => marks[spot.row][spot.column] == :shown and grid.count_at(spot) > 0)
}

pub spec fn can_cover(grid: Grid, marks: Marks, spot: Spot) -> Bool {
  marks[spot.row][spot.column] == :shown and grid.counts[spot.row][spot.column] > 0
}

// The lowest rank is the best cover. Ranks are compared a field at a time.
data Rank {
  // Sparing has looked at the whole table, so its Outlook outweighs what's seen from one cell.
  outlook: Int,
  loss: Int,
  // A smaller count leaves more people in sight.
  count: Int,
}

Rank is Ordered

fn rank_as_cover(grid: Grid, marks: Marks, outlooks: Outlooks, sum: Sum, spot: Spot) -> Rank {
  proved require has_shape(marks, grid.rows, grid.columns) and grid.has(spot)
  proved require has_shape(outlooks, grid.rows, grid.columns)
  claim never panics

  Rank {
    outlook: Int(outlooks[spot.row][spot.column]),
    loss: Int(loss(grid, marks, sum, spot)),
    count: grid.count_at(spot),
  }
}

// What it costs to hide a cell, from the least to the most.
type Loss = covers_two_sums | needs_no_cover | needs_cover | loses_a_total | loses_the_grand_total

fn loss(grid: Grid, marks: Marks, sum: Sum, spot: Spot) -> Loss {
  proved require has_shape(marks, grid.rows, grid.columns) and grid.has(spot)
  claim never panics

  count = grid.count_at(spot)
  if grid.rows.is_total(spot.row) and grid.columns.is_total(spot.column) {
    return :loses_the_grand_total
  }

  if spot == sum.end_spot() { return :loses_a_total }
  crossing = grid.sums_at(spot).first_where(other => other != sum) else return :needs_no_cover

  // If the rest of the crossing sum is zeros, only its end could cover this cell.
  end = crossing.end_spot()
  is_only_count = spot != end and count == grid.count_at(end)
  match hidden_in(grid, marks, crossing) {
    0 => if is_only_count { :loses_a_total } else { :needs_cover }
    1 => :covers_two_sums
    else => :needs_no_cover
  }
}
