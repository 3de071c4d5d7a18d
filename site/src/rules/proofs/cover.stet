part of cover

// The lone hidden count isn't zero, so neither is its sum's end. If it's the end, one of its parts
// isn't zero.
proof fn has_cover_to_give(grid: Grid, marks: Marks, sum: Sum) {
  require has_shape(marks, grid.rows, grid.columns), gives_away(grid, marks, sum)
  require hides_no_zero(grid, marks)
  claim any at in grid.along(sum.line).sum_at(sum.end) { can_cover(grid, marks, sum.line.spot(at)) }
}

spec fn can_cover(grid: Grid, marks: Marks, spot: Spot) -> Bool {
  marks[spot.row][spot.column] == :shown and grid.counts[spot.row][spot.column] > 0
}
