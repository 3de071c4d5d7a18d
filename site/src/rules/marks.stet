// Which of a table's cells are hidden.
import ./grid { Grid, Line }

// A cell is hidden because it's small, because someone chose to hide it, or as cover for another.
pub table Mark | label: Str {
  shown        | "Shown"
  small        | "Too small"
  by_hand      | "Hidden by hand"
  cover        | "Cover"
}

pub type Marks = List<List<Mark>>

pub spec fn hides_no_zero(grid: Grid, marks: Marks) -> Bool {
  every r, row in marks {
    every c, mark in row { mark == :shown or grid.counts[r][c] > 0 }
  }
}

pub fn hidden_in(marks: Marks, line: Line) -> Int {
  match line {
    :row(row) => marks[row].count(mark => mark != :shown)
    :column(column) => marks.count(row => row[column] != :shown)
  }
}

// Whether the line has just one hidden cell, which its other cells would then give away.
pub fn gives_away(grid: Grid, marks: Marks, line: Line) -> Bool {
  grid.has_total(line) and hidden_in(marks, line) == 1
}

pub fn hides_a_pair(grid: Grid, marks: Marks, line: Line) -> Bool {
  grid.has_total(line) and hidden_in(marks, line) == 2
}
