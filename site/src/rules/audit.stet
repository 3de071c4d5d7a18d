// The private record of how a table was made, for whoever has to check it or defend it later.
import codec
import csv
import fields
import sha256
import ./axis { Slot }
import ./bands { categories_of }
import ./grid { Spot }
import ./headings { is_small_number }
import ./labels { labels_of, stranded_of }
import ./leaks { find_leaks }
import ./missing { find_missing }
import ./promise { caveat, promises }
import ./protect { Protected }
import ./reading { Reading }
import ./reasons
import ./recipe { Recipe, Side }
import ./spellings { spellings_of }

pub data HiddenCell { id: Int, row: Text, column: Text, count: Int, kind: Text, reason: Text }
pub HiddenCell is fields.Fields

pub fn hidden_cells(table: Protected) -> List<HiddenCell> {
  // Each hidden cell is listed with its true count, and the list has no room for anything else.
  claim every r, row in table.marks {
    every c, mark in row {
      mark == :shown or any cell in result { describes(cell, table, r, c) }
    }
  }

  claim result.size == table.marks.sum(row => row.count(mark => mark != :shown))

  leaking = Set.of(find_leaks(table))
  spots = table.hidden_spots()
  cells = List.filled_by(spots.size, id => describe(table, id, spots[id], leaking.has(spots[id])))
  prove every id, spot in spots { describes(cells[id], table, spot.row, spot.column) }
  prove every row, marks in table.marks {
    every column, mark in marks { mark == :shown or spots.has(Spot { row, column }) }
  }

  cells
}

spec fn describes(cell: HiddenCell, table: Protected, r: Int, c: Int) -> Bool {
  cell.row == heading_for(table.grid.rows.slots[r])
    and cell.column == heading_for(table.grid.columns.slots[c])
    and cell.count == table.grid.counts[r][c]
    and cell.kind == table.marks[r][c].label
}

spec fn heading_for(slot: Slot) -> Text {
  if slot is :category(name) { return name }
  if slot is :subtotal(group) { group + " total" } else { "Total" }
}

fn describe(table: Protected, id: Int, spot: Spot, is_leaking: Bool) -> HiddenCell {
  warning = if is_leaking { " Warning: a reader can still work it out." } else { "" }
  HiddenCell {
    id,
    row: table.grid.rows.heading(spot.row),
    column: table.grid.columns.heading(spot.column),
    count: table.grid.count_at(spot),
    kind: table.mark_at(spot).label,
    reason: reasons.reason(table, spot) + warning,
  }
}

// `published_file` is the text of the file that this sheet goes with.
pub data Audit {
  title: Text,
  made_at: Moment,
  reading: Reading,
  recipe: Recipe,
  table: Protected,
  published_file: Text,
}

type Rows = List<List<Text>>

pub fn Audit.to_sheet(self) -> Text {
  var sheet = csv.Writer.for_people(',')
  sheet.write_row(["PRIVATE AUDIT SHEET. It holds the hidden counts. Do not publish it."])
  for section in [@about(), @sums(), @confirmed(), @missing(), @changes(), @kept(), @hidden()] {
    if section.is_empty() { continue }
    sheet.write_row(["", ""])
    for row in section { sheet.write_row(row) }
  }

  sheet.take_text()
}

fn Audit.about(self) -> Rows {
  var rows: Rows = [
    ["Table", @title],
    ["Made at", "{@made_at}"],
    ["SHA-256 of the published file", codec.hex(sha256.sha256(@published_file))],
    ["Threshold", "{@table.threshold}"],
    ["Row totals", published_or_not(@recipe.totals.of_rows)],
    ["Column totals", published_or_not(@recipe.totals.of_columns)],
  ]
  for rule in promises(@table.threshold, @table.grid.has_groups()) { rows.push(["Rule", rule]) }
  rows.push(["Limit", caveat])
  rows
}

fn published_or_not(is_published: Bool) -> Text {
  if is_published { "Published" } else { "Not published" }
}

fn Audit.sums(self) -> Rows {
  pasted = @reading.entries.sum(entry => entry.count)
  included = labels_of(@reading.entries, @recipe, :rows).sum(label => label.sum)
  [
    ["Sum pasted", "{pasted}"],
    ["Sum left out", "{pasted - included}"],
    ["Sum in the table", "{included}"],
  ]
}

// There's no table while a heading is a small number, unless someone has said that it's a label.
fn Audit.confirmed(self) -> Rows {
  var headings = List<(Text, Text)>()
  for name in @table.grid.rows.names() { headings.push((Side.rows.label, name)) }
  for name in @table.grid.columns.names() { headings.push((Side.columns.label, name)) }
  headings.push(("Corner", @reading.row_title))
  if @title == @reading.title() { headings.push(("Title", @reading.column_title)) }
  small = headings.filter(((_, heading)) => is_small_number(heading, @table.threshold))
  small.map(((place, heading)) => ["Confirmed as a label", place, heading])
}

fn Audit.missing(self) -> Rows {
  all = Side.all.flat_map(side => find_missing(@recipe, @reading.entries, side))
  all.map(missing => ["Missing label", missing.side.label, missing.label, missing.notice()])
}

fn Audit.changes(self) -> Rows {
  var rows: Rows = [["Side", "Label", "Change", "To"]]
  for side in Side.all {
    grouping = @recipe.grouping(side)
    for spelling in spellings_of(@reading.entries, side) {
      match grouping.label_of(spelling) {
        none => rows.push([side.label, spelling, "Left out"])
        some(label) => if label != spelling { rows.push([side.label, spelling, "Mapped", label]) }
      }
    }

    for spelling in stranded_of(@reading.entries, @recipe, side) {
      rows.push([side.label, spelling, "Left out with all its counts"])
    }

    categories = categories_of(labels_of(@reading.entries, @recipe, side), grouping)
    for band in categories {
      if not band.is_band() { continue }
      for label in band.labels { rows.push([side.label, label, "Merged", band.name]) }
    }

    if grouping.membership().group_names().is_empty() { continue }
    groups = grouping.groups_of_categories()
    for category in categories {
      change: List<Text> = if groups.get(category.name) is some(group) {
        ["Grouped", group]
      } else {
        ["In no group"]
      }

      for label in category.labels { rows.push([side.label, label] + change) }
    }
  }

  rows
}

// One that had to be hidden has its reason among the hidden cells.
fn Audit.kept(self) -> Rows {
  grid = @table.grid
  @table.kept.keys().sorted_by(spot => (spot.row, spot.column)).map(spot => [
    reasons.keeping_label(@table.mark_at(spot)),
    grid.rows.heading(spot.row),
    grid.columns.heading(spot.column),
    "{grid.count_at(spot)}",
  ])
}

fn Audit.hidden(self) -> Rows {
  var rows: Rows = [["Row", "Column", "True count", "Kind", "Reason"]]
  for cell in hidden_cells(@table) {
    rows.push([cell.row, cell.column, "{cell.count}", cell.kind, cell.reason])
  }

  rows
}
