// The table as its readers get it. It holds no hidden count, and nothing that tells a small cell
// from its cover, so whatever is made from it alone can't leak either.
import csv
import ./axis { Axis }
import ./grid { Line, Sum, has_shape }
import ./marks { count_hidden, is_hidden }
import ./protect { Protected, Threshold }

part proofs/published

pub const hidden_sign = "x"
pub const footnote = "x: hidden to protect small groups. Every number shown is exact."

pub type Published {
  pub readonly rows: Axis,
  pub readonly columns: Axis,
  pub readonly cells: List<List<Int?>>,
  pub readonly threshold: Threshold,
}
  claim has_shape(@cells, @rows, @columns)
  // No nonzero count below the threshold is printed.
  claim every row in @cells {
    every cell in row {
      if cell is some(count) { not (0 < count < @threshold) }
    }
  }
  // No sum has exactly one hidden cell.
  claim every row in @cells { covers_each_sum(@columns, row) }
  claim every c in 0..@columns.size() { covers_each_sum(@rows, @cells.map(row => row[c])) }
  // No row or column that has a total has exactly one hidden cell.
  claim every row in @cells {
    if @columns.has_total { row.count(cell => cell is none) != 1 }
  }
  claim every c in 0..@columns.size() {
    if @rows.has_total { @cells.count(row => row[c] is none) != 1 }
  }

spec fn covers_each_sum(axis: Axis, line: [Int?]) -> Bool {
  every end in 0..axis.size() {
    axis.is_category(end) or count_blank(line, axis.parts[end]) + Int(is_blank(line, end)) != 1
  }
}

spec fn count_blank(line: [Int?], positions: [Int]) -> Int {
  positions.count(at => is_blank(line, at))
}

spec fn is_blank(line: [Int?], at: Int) -> Bool { line.get(at) is some(none) }

pub fn publish(table: Protected) -> Published {
  claim identical(result.rows, table.grid.rows) and identical(result.columns, table.grid.columns)
  claim result.threshold == table.threshold
  claim every r, row in result.cells {
    every c, cell in row {
      if table.marks[r][c] == :shown { cell == table.grid.counts[r][c] } else { cell is none }
    }
  }

  grid = table.grid
  cells = List.filled_by(grid.rows.size(), r => visible_counts(table, r))
  prove every r, row in cells { covers_each_sum(grid.columns, row) } by {
    covers_line(table, :row(r), row)
  }

  prove every c in 0..grid.columns.size() {
    covers_each_sum(grid.rows, cells.map(row => row[c]))
  } by {
    covers_line(table, :column(c), cells.map(row => row[c]))
  }

  // The rule for whole rows and columns follows from the rule for sums.
  prove every row in cells {
    if grid.columns.has_total { row.count(cell => cell is none) != 1 }
  } by {
    covers_whole_line(grid.columns, row)
  }

  prove every c in 0..grid.columns.size() {
    if grid.rows.has_total { cells.count(row => row[c] is none) != 1 }
  } by {
    covers_whole_line(grid.rows, cells.map(row => row[c]))
  }

  Published { rows: grid.rows, columns: grid.columns, cells, threshold: table.threshold }
}

fn visible_counts(table: Protected, r: Int) -> List<Int?> {
  counts = table.grid.counts[r]
  List.filled_by(counts.size, c => if table.marks[r][c] == :shown { some(counts[c]) } else { none })
}

// `corner` heads the column of row names.
pub fn Published.to_sheet(self, title: Str, corner: Str, separator: csv.Separator) -> Text {
  var sheet = csv.Writer.for_people(separator)
  sheet.write_row([title])
  sheet.write_cell(corner)
  for c in 0..@columns.size() { sheet.write_cell(@columns.heading(c)) }
  sheet.end_row()
  for r, row in @cells {
    sheet.write_cell(@rows.heading(r))
    for cell in row {
      sheet.write_cell(if cell is some(count) { "{count}" } else { hidden_sign })
    }

    sheet.end_row()
  }

  sheet.write_row([footnote])
  sheet.take_text()
}
