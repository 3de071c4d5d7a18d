part of tally

// The end of a sum counts an entry just if one of its parts does, and no two of its parts do.
proof fn true_counts_add_up(entries: [Entry], rows: Axis, columns: Axis, counts: [List<Int>]) {
  require has_shape(counts, rows, columns)
  require every entry in entries { rows.has(entry.row) and columns.has(entry.column) }
  require every r, row in counts {
    every c, count in row { count == true_count(entries, rows, columns, r, c) }
  }

  claim adds_up(counts, rows, columns)

  prove every r, row in counts {
    every c, count in row {
      if not columns.is_category(c) { count == columns.parts[c].sum(at => row[at]) }
    }
  } by {
    sum_across(entries, rows, columns, r, c)
    prove every at in columns.parts[c] { row[at] == true_count(entries, rows, columns, r, at) }
  }

  prove every r, row in counts {
    every c, count in row {
      if not rows.is_category(r) { count == rows.parts[r].sum(at => counts[at][c]) }
    }
  } by {
    sum_down(entries, rows, columns, r, c)
    prove every at in rows.parts[r] { counts[at][c] == true_count(entries, rows, columns, at, c) }
  }
}

proof fn sum_across(entries: [Entry], rows: Axis, columns: Axis, r: Int, c: Int) {
  require 0 <= r < rows.size(), 0 <= c < columns.size(), not columns.is_category(c)
  require every entry in entries { columns.has(entry.column) }
  claim true_count(entries, rows, columns, r, c)
    == columns.parts[c].sum(at => true_count(entries, rows, columns, r, at))

  prove every entry in entries {
    share(entry, rows, columns, r, c)
      == columns.parts[c].sum(at => share(entry, rows, columns, r, at))
  } by {
    counted_once(
      columns,
      c,
      entry.column,
      if is_counted(rows, r, entry.row) { entry.count } else { 0 },
    )
  }

  sum_by_rows_or_columns(
    entries,
    columns.parts[c],
    (entry, at) => share(entry, rows, columns, r, at),
    entry => share(entry, rows, columns, r, c),
    at => true_count(entries, rows, columns, r, at),
  )
}

proof fn sum_down(entries: [Entry], rows: Axis, columns: Axis, r: Int, c: Int) {
  require 0 <= r < rows.size(), 0 <= c < columns.size(), not rows.is_category(r)
  require every entry in entries { rows.has(entry.row) }
  claim true_count(entries, rows, columns, r, c)
    == rows.parts[r].sum(at => true_count(entries, rows, columns, at, c))

  prove every entry in entries {
    share(entry, rows, columns, r, c) == rows.parts[r].sum(at => share(entry, rows, columns, at, c))
  } by {
    counted_once(
      rows,
      r,
      entry.row,
      if is_counted(columns, c, entry.column) { entry.count } else { 0 },
    )
  }

  sum_by_rows_or_columns(
    entries,
    rows.parts[r],
    (entry, at) => share(entry, rows, columns, at, c),
    entry => share(entry, rows, columns, r, c),
    at => true_count(entries, rows, columns, at, c),
  )
}

spec fn share(entry: Entry, rows: Axis, columns: Axis, r: Int, c: Int) -> Int {
  if is_counted(rows, r, entry.row) and is_counted(columns, c, entry.column) {
    entry.count
  } else {
    0
  }
}

proof fn counted_once(axis: Axis, end: Int, name: Text, count: Int) {
  require 0 <= end < axis.size(), not axis.is_category(end), axis.has(name)
  claim axis.parts[end].sum(at => if is_counted(axis, at, name) { count } else { 0 })
    == if is_counted(axis, end, name) { count } else { 0 }

  parts = axis.parts[end]
  slot: Slot = if axis.is_total(end) and axis.groups.get(name) is some(group) {
    :subtotal(group)
  } else {
    :category(name)
  }

  prove axis.slots.has(:category(name))
  prove axis.slots.has(slot)
  own = axis.find(slot) else -1
  prove every at in parts { is_counted(axis, at, name) == (at == own) }
}
