// The table as its readers get it. It holds no hidden count, and nothing that tells a small cell
// from its cover, so whatever is made from it alone can't leak either.
import csv
import ./axis { Axis }
import ./grid { has_shape }
import ./protect { Protected, Threshold }

pub const hidden_sign = "x"
pub const footnote = "x: hidden to protect small groups. Every number shown is exact."

pub type Published {
  pub readonly rows: Axis,
  pub readonly columns: Axis,
  pub readonly cells: List<List<Int?>>,
  pub readonly threshold: Threshold,
}
  claim has_shape(@cells, @rows, @columns)
  // No nonzero count below the threshold is printed.
  claim every row in @cells {
    every cell in row {
      if cell is some(count) { not (0 < count < @threshold) }
    }
  }
  // No sum has exactly one hidden cell.
  claim every row in @cells {
    every end in 0..@columns.size() {
      @columns.is_category(end) or @columns.sum_at(end).count(c => row[c] is none) != 1
    }
  }
  claim every c in 0..@columns.size() {
    every end in 0..@rows.size() {
      @rows.is_category(end) or @rows.sum_at(end).count(r => @cells[r][c] is none) != 1
    }
  }
  // No row or column that has a total has exactly one hidden cell.
  claim every row in @cells {
    if @columns.has_total { row.count(cell => cell is none) != 1 }
  }
  claim every c in 0..@columns.size() {
    if @rows.has_total { @cells.count(row => row[c] is none) != 1 }
  }

pub fn publish(table: Protected) -> Published {
  claim result.rows == table.grid.rows and result.columns == table.grid.columns
  claim result.threshold == table.threshold
  claim every r, row in result.cells {
    every c, cell in row {
      if table.marks[r][c] == :shown { cell == table.grid.counts[r][c] } else { cell is none }
    }
  }

  grid = table.grid
  cells = List.filled_by(grid.rows.size(), r => visible_counts(table, r))
  Published { rows: grid.rows, columns: grid.columns, cells, threshold: table.threshold }
}

fn visible_counts(table: Protected, r: Int) -> List<Int?> {
  counts = table.grid.counts[r]
  List.filled_by(counts.size, c => if table.marks[r][c] == :shown { some(counts[c]) } else { none })
}

// `corner` heads the column of row names.
pub fn Published.to_sheet(self, title: Str, corner: Str, separator: csv.Separator) -> Text {
  var sheet = csv.Writer.for_people(separator)
  sheet.write_row([title])
  sheet.write_cell(corner)
  for c in 0..@columns.size() { sheet.write_cell(@columns.heading(c)) }
  sheet.end_row()
  for r, row in @cells {
    sheet.write_cell(@rows.heading(r))
    for cell in row {
      sheet.write_cell(if cell is some(count) { "{count}" } else { hidden_sign })
    }

    sheet.end_row()
  }

  sheet.write_row([footnote])
  sheet.take_text()
}
