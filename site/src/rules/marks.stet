// Which of a table's cells are hidden.
import ./grid { Grid, Spot, Sum, has_shape }

part proofs/marks

// A cell is hidden because it's small, because someone chose to hide it, or as cover for another.
pub table Mark | label: Str {
  shown        | "Shown"
  small        | "Too small"
  by_hand      | "Hidden by hand"
  cover        | "Cover"
}

pub type Marks = List<List<Mark>>

pub spec fn hides_no_zero(grid: Grid, marks: Marks) -> Bool {
  every r, row in marks {
    every c, mark in row { mark == :shown or grid.counts[r][c] > 0 }
  }
}

pub spec fn has_no_cover(marks: Marks) -> Bool {
  every row in marks {
    every mark in row { mark != :cover }
  }
}

// No sum has exactly one hidden cell.
pub spec fn is_covered(grid: Grid, marks: Marks) -> Bool {
  every sum: Sum { count_hidden(grid, marks, sum) != 1 }
}

// `other` keeps the rules, and hides each cell that `marks` has as small or hidden by hand.
pub spec fn is_cover_for(grid: Grid, marks: Marks, other: Marks) -> Bool {
  is_covered(grid, other) and every spot: Spot {
    if grid.has(spot) {
      if is_hidden(other, spot) {
        grid.counts[spot.row][spot.column] > 0
      } else {
        marks[spot.row][spot.column] is :shown | :cover
      }
    }
  }
}

pub spec fn count_hidden(grid: Grid, marks: Marks, sum: Sum) -> Int {
  opaque
  if not grid.has_sum(sum) { return 0 }
  grid.along(sum.line).parts[sum.end].count(at => is_hidden(marks, sum.line.spot(at)))
    + Int(is_hidden(marks, sum.end_spot()))
}

pub spec fn is_hidden(marks: Marks, spot: Spot) -> Bool {
  row = marks.get(spot.row) else return false
  row.get(spot.column) is some(mark) and mark != :shown
}

pub fn hidden_in(grid: Grid, marks: Marks, sum: Sum) -> Int {
  proved require has_shape(marks, grid.rows, grid.columns) and grid.has_sum(sum)
  claim result == count_hidden(grid, marks, sum)
  claim never panics

  end = sum.end_spot()
  parts = match sum.line {
    :row(row) => grid.columns.parts[sum.end].count(at => marks[row][at] != :shown)
    :column(column) => grid.rows.parts[sum.end].count(at => marks[at][column] != :shown)
  }

  parts + Int(marks[end.row][end.column] != :shown)
}

// Whether the sum has just one hidden cell, which its other cells would then give away.
pub fn gives_away(grid: Grid, marks: Marks, sum: Sum) -> Bool {
  proved require has_shape(marks, grid.rows, grid.columns)
  claim result == (count_hidden(grid, marks, sum) == 1)

  grid.has_sum(sum) and hidden_in(grid, marks, sum) == 1
}

pub fn hides_a_pair(grid: Grid, marks: Marks, sum: Sum) -> Bool {
  proved require has_shape(marks, grid.rows, grid.columns)
  claim result == (count_hidden(grid, marks, sum) == 2)

  grid.has_sum(sum) and hidden_in(grid, marks, sum) == 2
}
