// Adds up a list of counts into a table.
import json { Json }
import ./axis { Axis, Groups, Slot, are_distinct }
import ./grid { Grid, adds_up, has_shape }

part proofs/tally

// The limit keeps every sum exact, here and in a spreadsheet.
pub type Count = Int where 0 <= it <= 9_999_999_999

// This many of the largest count still add up within an Int. No browser could hold such a paste.
pub const max_entries = 900_000_000

pub data Entry { row: Text, column: Text, count: Count }

pub data Totals { of_rows: Bool = true, of_columns: Bool = true }
pub Totals is Json

// Whether a category is counted in the row or the column at this position. A total counts them all.
pub spec fn is_counted(axis: Axis, at: Int, name: Text) -> Bool {
  slot = axis.slots.get(at) else return false
  match slot {
    :category(own) => own == name
    :subtotal(group) => axis.groups.get(name) == group
    :total => true
  }
}

pub spec fn true_count(entries: [Entry], rows: Axis, columns: Axis, r: Int, c: Int) -> Int {
  entries.sum(entry => if is_counted(rows, r, entry.row) and is_counted(columns, c, entry.column) {
    entry.count
  } else {
    0
  })
}

// Apart from their groups, rows and columns come in the order in which the entries first name them.
pub fn tally(
  entries: [Entry],
  totals: Totals,
  row_groups: Groups = Map(),
  column_groups: Groups = Map(),
) -> Grid {
  require 1 <= entries.size <= max_entries
  claim result.columns.has_total == totals.of_rows and result.rows.has_total == totals.of_columns
  claim identical(result.rows.groups, row_groups)
  claim identical(result.columns.groups, column_groups)
  claim every name: Text {
    result.rows.has(name) == any entry in entries { entry.row == name }
  }

  claim every name: Text {
    result.columns.has(name) == any entry in entries { entry.column == name }
  }

  claim every r, row in result.counts {
    every c, count in row {
      count == true_count(entries, result.rows, result.columns, r, c)
    }
  }

  claim never panics

  rows = Axis(distinct(entries.map(entry => entry.row)), row_groups, totals.of_columns)
  columns = Axis(distinct(entries.map(entry => entry.column)), column_groups, totals.of_rows)
  counts = count_cells(entries, rows, columns)
  proof true_counts_add_up(entries, rows, columns, counts)
  Grid(rows, columns, counts)
}

fn count_cells(entries: [Entry], rows: Axis, columns: Axis) -> List<List<Int>> {
  proved require entries.size <= max_entries
  proved require every entry in entries { rows.has(entry.row) and columns.has(entry.column) }
  claim has_shape(result, rows, columns)
  claim every r, row in result {
    every c, count in row { count == true_count(entries, rows, columns, r, c) }
  }

  claim never panics

  var counts = List.filled(rows.size(), List.filled(columns.size(), 0))
  for done, entry in entries {
    invariant has_shape(counts, rows, columns)
    invariant every r, row in counts {
      every c, count in row {
        count == true_count(entries[..done], rows, columns, r, c) and count <= done * 9_999_999_999
      }
    }

    across = counted_in(columns, entry.column)
    down = counted_in(rows, entry.row)
    spec before = counts
    for at, r in down {
      invariant has_shape(counts, rows, columns)
      invariant every other, row in counts {
        every c, count in row {
          count
            == before[other][c]
              + if down[..at].has(other) and across.has(c) { entry.count } else { 0 }
        }
      }

      add_at(edit counts[r], across, entry.count)
    }
  }

  counts
}

fn add_at(edit row: List<Int>, positions: [Int], count: Count) {
  proved require are_distinct(positions)
  proved require every c in positions {
    0 <= c < row.size and row[c] <= max_entries * 9_999_999_999
  }

  claim row.size == (old row).size
  claim every c, sum in row {
    sum == (old row)[c] + if positions.has(c) { count } else { 0 }
  }

  claim never panics

  for at, c in positions {
    invariant every other, sum in row {
      sum == (old row)[other] + if positions[..at].has(other) { count } else { 0 }
    }

    row[c] += count
  }
}

fn counted_in(axis: Axis, name: Text) -> List<Int> {
  proved require axis.has(name)
  claim every at: Int { result.has(at) == is_counted(axis, at, name) }

  claim are_distinct(result)
  claim never panics

  own = axis.find(:category(name)) else panic("every entry has a row and a column")
  prove if axis.groups.get(name) is some(group) { axis.slots.has(:subtotal(group)) }

  axis.upward_from(own)
}

pub spec fn count_distinct(names: [Text]) -> Int {
  last = names.last() else return 0
  earlier = names[..names.size - 1]
  count_distinct(earlier) + Int(not earlier.has(last))
}

pub fn distinct(names: [Text]) -> List<Text> {
  claim every name in names { result.has(name) }
  claim every name in result { names.has(name) }
  claim are_distinct(result) and result.size == count_distinct(names)

  var seen = Set<Text>(), found = List<Text>()
  for name in names {
    if seen.add(name) { found.push(name) }
  }

  found
}
