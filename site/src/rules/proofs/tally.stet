part of tally

// A total counts every entry of its line, and each of those is in just one of the line's cells.
proof fn true_counts_add_up(entries: [Entry], rows: Axis, columns: Axis, counts: [List<Int>]) {
  require has_shape(counts, rows, columns), are_distinct(rows.names), are_distinct(columns.names)
  require every entry in entries {
    rows.names.has(entry.row) and columns.names.has(entry.column)
  }

  require every r, row in counts {
    every c, count in row { count == true_count(entries, rows, columns, r, c) }
  }

  claim adds_up(counts, rows, columns)

  (height, width) = (rows.names.size, columns.names.size)
  prove every r, row in counts {
    if columns.has_total { row[width] == row[..width].sum() }
  } by {
    sum_across(entries, rows, columns, r, row, width)
  }

  prove every c in 0..columns.size() {
    if rows.has_total { counts[height][c] == counts[..height].sum(row => row[c]) }
  } by {
    sum_down(entries, rows, columns, c, counts, height)
  }
}

// The first `n` cells of a row count the entries that have one of the first `n` names.
proof fn sum_across(entries: [Entry], rows: Axis, columns: Axis, r: Int, row: [Int], n: Int) {
  require 0 <= r < rows.size(), 0 <= n <= columns.names.size, row.size == columns.size()
  require are_distinct(columns.names)
  require every c, count in row { count == true_count(entries, rows, columns, r, c) }
  claim row[..n].sum()
    == entries.sum(
      entry => if is_counted(rows, r, entry.row) and columns.names[..n].has(entry.column) {
        entry.count
      } else {
        0
      }
    )

  if n > 0 { sum_across(entries, rows, columns, r, row, n - 1) }
}

proof fn sum_down(
  entries: [Entry],
  rows: Axis,
  columns: Axis,
  c: Int,
  counts: [List<Int>],
  n: Int,
) {
  require 0 <= c < columns.size(), 0 <= n <= rows.names.size, has_shape(counts, rows, columns)
  require are_distinct(rows.names)
  require every r, row in counts { row[c] == true_count(entries, rows, columns, r, c) }
  claim counts[..n].sum(row => row[c])
    == entries.sum(
      entry => if rows.names[..n].has(entry.row) and is_counted(columns, c, entry.column) {
        entry.count
      } else {
        0
      }
    )

  if n > 0 { sum_down(entries, rows, columns, c, counts, n - 1) }
}
