// Adds up a list of counts into a table.
import json { Json }
import ./grid { Axis, Grid, adds_up, are_distinct, has_shape }

part proofs/tally

// The limit keeps every sum exact, here and in a spreadsheet.
pub type Count = Int where 0 <= it <= 9_999_999_999

// This many of the largest count still add up within an Int. No browser could hold such a paste.
pub const max_entries = 900_000_000

pub data Entry { row: Text, column: Text, count: Count }

pub data Totals { of_rows: Bool = true, of_columns: Bool = true }
pub Totals is Json

// Whether a name is counted in the row or the column at this position. A total counts every name.
pub spec fn is_counted(axis: Axis, at: Int, name: Text) -> Bool {
  at == axis.names.size or axis.names[at] == name
}

pub spec fn true_count(entries: [Entry], rows: Axis, columns: Axis, r: Int, c: Int) -> Int {
  entries.sum(entry => if is_counted(rows, r, entry.row) and is_counted(columns, c, entry.column) {
    entry.count
  } else {
    0
  })
}

// Rows and columns come in the order in which the entries first name them.
pub fn tally(entries: [Entry], totals: Totals) -> Grid {
  require 1 <= entries.size <= max_entries
  claim result.columns.has_total == totals.of_rows and result.rows.has_total == totals.of_columns
  claim every entry in entries {
    result.rows.names.has(entry.row) and result.columns.names.has(entry.column)
  }

  claim every name in result.rows.names {
    any entry in entries { entry.row == name }
  }

  claim every name in result.columns.names {
    any entry in entries { entry.column == name }
  }

  claim every r, row in result.counts {
    every c, count in row {
      count == true_count(entries, result.rows, result.columns, r, c)
    }
  }

  rows = Axis { names: distinct(entries.map(entry => entry.row)), has_total: totals.of_columns }
  columns = Axis { names: distinct(entries.map(entry => entry.column)), has_total: totals.of_rows }
  counts = List.filled_by(rows.size(), r => tally_row(entries, rows, columns, r))
  proof true_counts_add_up(entries, rows, columns, counts)
  Grid(rows, columns, counts)
}

fn tally_row(entries: [Entry], rows: Axis, columns: Axis, r: Int) -> List<Int> {
  proved require 0 <= r < rows.size()
    and are_distinct(columns.names)
    and entries.size <= max_entries
  claim result.size == columns.size()
  claim every c, count in result { count == true_count(entries, rows, columns, r, c) }

  var counts = List.filled(columns.size(), 0)
  for entry in entries {
    if not rows.is_total(r) and rows.names[r] != entry.row { continue }
    c = columns.names.find(entry.column) else panic("every entry has a column")
    counts[c] += entry.count
    if columns.has_total { counts[columns.names.size] += entry.count }
  }

  counts
}

pub spec fn count_distinct(names: [Text]) -> Int {
  last = names.last() else return 0
  earlier = names[..names.size - 1]
  count_distinct(earlier) + Int(not earlier.has(last))
}

pub fn distinct(names: [Text]) -> List<Text> {
  claim every name in names { result.has(name) }
  claim every name in result { names.has(name) }
  claim are_distinct(result) and result.size == count_distinct(names)

  var seen = Set<Text>(), found = List<Text>()
  for name in names {
    if seen.add(name) { found.push(name) }
  }

  found
}
