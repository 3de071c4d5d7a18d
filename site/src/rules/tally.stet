// Adds up a list of counts into a table.
import json { Json }
import ./axis { Axis, Groups }
import ./grid { Grid, has_shape }

// The limit keeps every sum exact, here and in a spreadsheet.
pub type Count = Int where 0 <= it <= 9_999_999_999

// This many of the largest count still add up within an Int. No browser could hold such a paste.
pub const max_entries = 900_000_000

pub data Entry { row: Text, column: Text, count: Count }

pub data Totals { of_rows: Bool = true, of_columns: Bool = true }
pub Totals is Json

// Whether a category is counted in the row or the column at this position. A total counts them all.
pub spec fn is_counted(axis: Axis, at: Int, name: Text) -> Bool {
  match axis.slots[at] {
    :category(own) => own == name
    :subtotal(group) => axis.groups.get(name) == group
    :total => true
  }
}

pub spec fn true_count(entries: [Entry], rows: Axis, columns: Axis, r: Int, c: Int) -> Int {
  entries.sum(entry => if is_counted(rows, r, entry.row) and is_counted(columns, c, entry.column) {
    entry.count
  } else {
    0
  })
}

// Apart from their groups, rows and columns come in the order in which the entries first name them.
pub fn tally(
  entries: [Entry],
  totals: Totals,
  row_groups: Groups = Map(),
  column_groups: Groups = Map(),
) -> Grid {
  require entries.size <= max_entries
  claim result.columns.has_total == totals.of_rows and result.rows.has_total == totals.of_columns
  claim identical(result.rows.groups, row_groups)
  claim identical(result.columns.groups, column_groups)
  claim every name: Text {
    result.rows.has(name) == any entry in entries { entry.row == name }
  }

  claim every name: Text {
    result.columns.has(name) == any entry in entries { entry.column == name }
  }

  claim every r, row in result.counts {
    every c, count in row {
      count == true_count(entries, result.rows, result.columns, r, c)
    }
  }

  rows = Axis(distinct(entries.map(entry => entry.row)), row_groups, totals.of_columns)
  columns = Axis(distinct(entries.map(entry => entry.column)), column_groups, totals.of_rows)
  var counts = List.filled(rows.size(), List.filled(columns.size(), 0))
  for entry in entries {
    across = counted_in(columns, entry.column)
    for r in counted_in(rows, entry.row) {
      for c in across { counts[r][c] += entry.count }
    }
  }

  Grid(rows, columns, counts)
}

fn counted_in(axis: Axis, name: Text) -> List<Int> {
  axis.upward_from(axis.find(:category(name)) else panic("every entry has a row and a column"))
}

pub spec fn are_distinct(names: [Text]) -> Bool {
  every j in 0..names.size {
    every i in 0..j { names[i] != names[j] }
  }
}

pub spec fn count_distinct(names: [Text]) -> Int {
  last = names.last() else return 0
  earlier = names[..names.size - 1]
  count_distinct(earlier) + Int(not earlier.has(last))
}

pub fn distinct(names: [Text]) -> List<Text> {
  claim every name in names { result.has(name) }
  claim every name in result { names.has(name) }
  claim are_distinct(result) and result.size == count_distinct(names)

  var seen = Set<Text>(), found = List<Text>()
  for name in names {
    if seen.add(name) { found.push(name) }
  }

  found
}
