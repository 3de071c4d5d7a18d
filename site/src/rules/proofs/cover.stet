part of cover

// The lone hidden count isn't zero, so neither is its total. If it's the total, one of its parts
// isn't zero.
proof fn has_cover_to_give(grid: Grid, marks: Marks, line: Line) {
  require has_shape(marks, grid.rows, grid.columns), gives_away(grid, marks, line)
  require hides_no_zero(grid, marks)
  claim any at in 0..grid.length(line) { can_cover(grid, marks, line.spot(at)) }

  match line {
    :row(r) => line_has_cover(grid.counts[r], marks[r])
    :column(c) => line_has_cover(grid.counts.map(row => row[c]), marks.map(row => row[c]))
  }
}

spec fn can_cover(grid: Grid, marks: Marks, spot: Spot) -> Bool {
  marks[spot.row][spot.column] == :shown and grid.counts[spot.row][spot.column] > 0
}

proof fn line_has_cover(counts: [Int], marks: [Mark]) {
  require counts.size == marks.size >= 2, marks.count(mark => mark != :shown) == 1
  require counts[counts.size - 1] == counts[..counts.size - 1].sum()
  require every at, count in counts { count > 0 or (count == 0 and marks[at] == :shown) }
  claim any at in 0..counts.size { marks[at] == :shown and counts[at] > 0 }
}
