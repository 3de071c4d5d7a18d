// Generated pastes that have totals among their counts. Each label is built from its words, so the
// tests know which are totals without asking the code.
import ./bands { problem_with_band }
import ./labels { left_out_of }
import ./names { problem_with_name }
import ./pasted { Layout }
import ./pipeline { run }
import ./reading { read_counts }
import ./recipe { Recipe }
import ./tables { Few, Length, audit_sheet }

table Word      | text: Str    | is_total: Bool {
  total         | "total"      | true
  totals        | "Totals"     | true
  subtotal      | "SUBTOTAL"   | true
  subtotals     | "SubTotals"  | true
  place         | "Upland"     | false
  saints        | "All Saints" | false
  letter_after  | "Totalton"   | false
  letter_before | "teetotal"   | false
  accent_after  | "totalé"     | false
  digit_after   | "Subtotal2"  | false
  digit_before  | "२total"     | false
}

table Gap    | text: Str {
  space      | " "
  hyphen     | "-"
  underscore | "_"
  colon      | ": "
  bracket    | " ("
  dash       | "—"
}

data Name { first: Word, second: (Gap, Word)? }

fn Name.text(self) -> Text {
  (gap, word) = @second else return @first.text
  "{@first.text}{gap.text}{word.text}"
}

fn Name.is_total(self) -> Bool {
  @first.is_total or (@second is some((_, word)) and word.is_total)
}

data Paste { rows: [Name; 5], columns: [Name; 5], width: Length, counts: [Few; 25], layout: Layout }

fn Paste.text(self, has_totals: Bool = true) -> Text {
  rows = List.filled_by(5, r => r).filter(r => has_totals or not @rows[r].is_total())
  columns = List.filled_by(@width, c => c).filter(c => has_totals or not @columns[c].is_total())
  var text: Text = match @layout {
    :list => "District,Job,People"
    :bare_list => ""
    :cross_table => "District" + columns.map(c => ",{@columns[c].text()}").join("")
  }

  for r in rows {
    if @layout == :cross_table { text += "\n{@rows[r].text()}" }
    for c in columns {
      if @layout != :cross_table { text += "\n{@rows[r].text()},{@columns[c].text()}" }
      text += ",{@counts[r * 5 + c]}"
    }
  }

  text
}

// The published file, or none if there's no table.
fn file_from(text: Str, layout: Layout? = none) -> Text? {
  outcome = run(read_counts(text, layout), Recipe {}) catch _ { return none }
  outcome.published.to_sheet("", "", ',')
}

test "rows and columns of totals change nothing in the published table" (paste: Paste) {
  expect file_from(paste.text(), paste.layout)
    == file_from(paste.text(has_totals: false), paste.layout)
}

fn totals_among(names: [Name]) -> Set<Text> {
  Set.of(names.filter(name => name.is_total()).map(name => name.text()))
}

test "the totals are reported as left out, and nothing else is" (paste: Paste) {
  entries = read_counts(paste.text(), paste.layout).entries
  expect Set.of(left_out_of(entries, Recipe {}, :rows)) == totals_among(paste.rows)
  expect Set.of(left_out_of(entries, Recipe {}, :columns))
    == totals_among(paste.columns[..paste.width])
}

test "a new name is refused just if it's a total's" (name: Name) {
  expect (problem_with_name(name.text()) is not none) == name.is_total()
  expect (problem_with_band(name.text(), []) is not none) == name.is_total()
}

test "All is a total only by itself" {
  expect file_from("North,Nurse,9\n{each("All", "ALL", "all")},Nurse,9")
    == file_from("North,Nurse,9")
  expect problem_with_name(each("All ages", "Overall", "All.")) is none
}

test "codes in rows that repeat raise the question of layout, with a total above or below" {
  codes = "North,21,7\nNorth,22,9"
  (below, above) = ("Area,Code,N\n{codes}\nTotal,All,16", "Total,All,36\nEast,21,20\n{codes}")
  expect read_counts(below).layout is none and read_counts(above).layout is none
  expect file_from(below, :list) == file_from("Area,Code,N\n{codes}", :list)
  expect file_from(above, :bare_list) == file_from("East,21,20\n{codes}", :bare_list)
}

test "a lone column with its total raises the question of layout, if a row repeats" {
  totaled = "District,Nurse,Total\nNorth,3,3\nNorth,20,20"
  expect read_counts(totaled).layout is none
  expect file_from(totaled, :cross_table) == file_from("District,Nurse\nNorth,3\nNorth,20")
}

// Only a paste that's three cells wide can be read in more than one way.
table Top        | text: Str {
  counts         | "west,23,8"
  people         | "Area,Code,People"
  total          | "Area,Code,Total"
  years          | "Area,2025,2026"
  total_by_years | "Total staff,2025,2026"
  no_corner      | ",Men,Women"
}

type Area = north | east | south | upland_total

table Middle | text: Str {
  number     | "21"
  job        | "Nurse"
  blank      | ""
  total      | "All"
}

data Line { area: Area, middle: Middle, count: Few }

fn layout_for(top: Top, lines: [Line]) -> Layout? {
  body = lines.map(line => "\n{line.area.name},{line.middle.text},{line.count}")
  read_counts("{top.text}{body.join("")}\nnorth,22,9").layout
}

test "lines of totals don't change the layout" (top: Top, lines: List<Line>) {
  plain = lines.filter(line => line.area != :upland_total and line.middle != :total)
  expect layout_for(top, lines) == layout_for(top, plain)
}

test "a lone column's total changes nothing, on either side of it" (rows: List<(Area, Few?)>) {
  var plain = "Area,Nurse", totaled: Text = each("Area,Nurse,Grand total", "Area,All,Nurse")
  for (area, count) in rows {
    cell = count.map(people => "{people}") else ""
    plain += "\n{area.name},{cell}"
    totaled += "\n{area.name},{cell},{count else 0}"
  }

  expect file_from(totaled, :cross_table) == file_from(plain)

  // Unasked, it takes a count to show that it's a table, and no row's label may repeat.
  areas = rows.filter(row => row.0 != :upland_total)
  is_plain =
    areas.any(row => row.1 is not none) and Set.of(areas.map(row => row.0)).size == areas.size
  expect file_from(totaled) == if is_plain { file_from(plain) } else { none }
}

test "a paste of nothing but totals gives no table, and can be read as one to bring them back" {
  totals = "Area,Men,Women\nUpland total,21,7\nLowland total,8,9"
  expect file_from(totals) is none
  expect left_out_of(read_counts(totals, :cross_table).entries, Recipe {}, :rows)
    == ["Upland total", "Lowland total"]
}

test "a line that can't be read still stops the table, though it's a total or only a total shows it" {
  expect file_from("North,Nurse,9\n{each("Total,,9", "Upland total,Nurse,n/a")}") is none
  expect file_from("East,Nurse,n/a\nEast,Total,20\nNorth,Miner,9") is none
}

test "the layout goes by whether rows repeat, and not by whether pasted totals add up" {
  (body, layout) = each(
    ("Men,3,20\nWomen,30,20\nUpland total,33,40\nMen,30,20\nWomen,6,7\nLowland total,36,27", none),
    ("North,3,20\nNorth,4,5\nUpland total,7,25\nTotal,7,25", none),
    ("North,,7\nEast,3,8\nTotal,3,15", some(Layout.cross_table)),
  )
  expect read_counts("Group,Nurse,Miner\n{body}").layout == layout
}

test "one district's codes raise the question of layout, though each has a total" {
  expect read_counts("Area,Code,N\nNorth,21,7\nNorth,22,9\nTotal,21,7\nTotal,22,9").layout is none
}

test "each label is either published or audited as left out" (lines: List<Line>, dropped: Area?) {
  text = lines.map(line => "{line.area.name},{line.middle.name},{line.count}").join("\n")
  reading = read_counts(text, :bare_list)
  var recipe = Recipe {}
  if dropped is some(area) { recipe.rows.leave_out([area.name]) }
  outcome = run(reading, recipe) catch _ { return }
  (table, sheet) = (outcome.table, audit_sheet(reading, recipe, outcome))
  for entry in reading.entries {
    expect table.grid.rows.has(entry.row) != sheet.contains("Rows,{entry.row},Left out")
    expect table.grid.columns.has(entry.column) != sheet.contains("Columns,{entry.column},Left out")
  }
}
