// From the pasted text to the text of both files, which is where the proofs start and stop. The
// tests add up the generated counts themselves, and read the files as a stranger would.
import csv
import ./grid { Place }
import ./grouping { Grouping }
import ./pasted { Layout }
import ./pipeline { run }
import ./reading { read_counts }
import ./recipe { Recipe }
import ./tables { Few, Length, Separator, audit_sheet }
import ./tally { Count, Totals }

const districts: List<Text> = ["North", "Hill, East", `The "Isles"`, "Åre; Duved", "Ward 3"]
const jobs: List<Text> = ["Nurse", "Cook, ship's", "x", "15 to 24", "North"]

type Choice = none_made | counts_as_first | left_out | in_band
type Group = ungrouped | first | second
type Limit = Int where 1 <= it <= 40

data Case {
  height: Length,
  width: Length,
  counts: [Few; 25],
  first_count: Count,
  layout: Layout,
  separator: Separator,
  row_choices: [Choice; 4],
  column_choices: [Choice; 4],
  // The group of each name that's a category, and last that of the band. There may be none at all.
  row_groups: [Group; 6]?,
  column_groups: [Group; 6]?,
  threshold: Limit,
  totals: Totals,
  hides_first: Bool,
  // Each kept cell's row and column among the pasted names, or none for the total.
  kept: List<(Length?, Length?)>,
  is_swapped: Bool,
}

fn Case.count(self, r: Int, c: Int) -> Int {
  if r + c == 0 { @first_count } else { @counts[r * 5 + c] }
}

fn Case.text(self) -> Text {
  var lines = List<List<Text>>()
  if @layout == :list { lines.push(["District", "Job", "People"]) }
  if @layout == :cross_table { lines.push(["District"] + jobs[..@width]) }
  for r in 0..@height {
    counts = List.filled_by(@width, c => @count(r, c).with_commas())
    if @layout == :cross_table {
      lines.push([districts[r]] + counts)
    } else {
      for c, count in counts { lines.push([districts[r], jobs[c], count]) }
    }
  }

  lines.map(cells => cells.map(cell => @quoted(cell)).join(@separator.text)).join("\r\n")
}

// A spreadsheet quotes only the cells that need it.
fn Case.quoted(self, cell: Str) -> Text {
  if cell.contains(@separator.text) or cell.has('"') {
    `"` + cell.replace(`"`, `""`) + `"`
  } else {
    cell
  }
}

// The first name is left alone, so that there's always a table.
fn grouping_of(names: [Text], choices: [Choice], groups: [Group; 6]?) -> Grouping {
  var chosen = Grouping {}
  for at, choice in choices {
    match choice {
      :none_made => {}
      :counts_as_first => chosen.count_as([names[at + 1]], names[0])
      :left_out => chosen.leave_out([names[at + 1]])
      :in_band => chosen.membership().merge([names[at + 1]], "Band")
    }
  }

  for name in names {
    category = chosen.category_of(name) else continue
    if chosen.label_of(name) == name {
      chosen.membership().move([name], group_of(category, names, groups))
    }
  }

  chosen
}

fn group_of(category: Text, names: [Text], groups: [Group; 6]?) -> Text? {
  group = (try groups)[names.find(category) else 5]
  if group == :ungrouped { none } else { group.name }
}

type Sheet = List<List<Text>>

// The published table without its title and footnote, turned back if it was swapped, and the audit
// sheet.
fn Case.files(self) -> (Sheet, Sheet) {
  var reading = read_counts(@text())
  var recipe = Recipe {
    rows: grouping_of(districts, @row_choices, @row_groups),
    columns: grouping_of(jobs, @column_choices, @column_groups),
    threshold: @threshold,
    totals: @totals,
  }

  if @hides_first {
    recipe.by_hand.push(Place { row: districts[0], column: jobs[0] })
  }

  recipe.kept = @kept.map(((r, c)) => Place {
    row: r.map(at => districts[at - 1]),
    column: c.map(at => jobs[at - 1]),
  })

  if @is_swapped { (reading, recipe) = (reading.swapped(), recipe.swapped()) }
  outcome = run(reading, recipe)
  published_file = outcome.published.to_sheet("Title", "Corner", ',')
  audit = audit_sheet(reading, recipe, outcome)
  lines = csv.rows(published_file, ',')
  table = lines[1..lines.size - 1]
  (if @is_swapped { turned(table) } else { table }, csv.rows(audit, ','))
}

fn turned(table: [List<Text>]) -> Sheet {
  List.filled_by(table[0].size, c => table.map(row => row[c]))
}

// The heading that each pasted name should end up under.
fn headings_for(names: [Text], choices: [Choice]) -> List<Text?> {
  List.filled_by(names.size, at => match if at == 0 { Choice.none_made } else { choices[at - 1] } {
    :none_made => some(names[at])
    :counts_as_first => some(names[0])
    :left_out => none
    :in_band => some("Band")
  })
}

fn Case.rows(self) -> List<Text?> { headings_for(districts[..@height], @row_choices) }

fn Case.columns(self) -> List<Text?> { headings_for(jobs[..@width], @column_choices) }

fn Case.people(self, row: Text, column: Text) -> Int {
  var people = 0
  for r, down in @rows() {
    for c, across in @columns() {
      (some(district), some(job)) = (down, across) else continue
      if headings_over(district, districts, @row_groups).has(row)
          and headings_over(job, jobs, @column_groups).has(column) {
        people += @count(r, c)
      }
    }
  }

  people
}

// A heading, and then those that count its people too.
fn headings_over(heading: Text, names: [Text], groups: [Group; 6]?) -> List<Text> {
  if heading == "Total" { return [heading] }
  if heading.ends_with(" total") { return [heading, "Total"] }
  group = group_of(heading, names, groups) else return [heading, "Total"]
  [heading, "{group} total", "Total"]
}

fn in_order(headings: [Text?], names: [Text], groups: [Group; 6]?, has_total: Bool) -> List<Text> {
  var found = List<Text>()
  for heading in headings {
    name = heading else continue
    if found.has(name) { continue }
    if group_of(name, names, groups) is some(group) {
      found.push_unique("{group} total")
      found.insert(found.find("{group} total") else panic("it's there"), name)
    } else {
      found.push(name)
    }
  }

  if has_total { found.push("Total") }
  found
}

test "the published file has the right headings, and keeps the three rules" (case: Case) {
  (table, _) = case.files()
  expect table[0][1..] == in_order(case.columns(), jobs, case.column_groups, case.totals.of_rows)
  expect turned(table)[0][1..]
    == in_order(case.rows(), districts, case.row_groups, case.totals.of_columns)
  for row in table[1..] {
    for c in 1..row.size {
      people = case.people(row[0], table[0][c])
      if 0 < people < case.threshold { expect row[c] == "x" }
      expect row[c] == "{people}" or (row[c] == "x" and people > 0)
    }
  }

  if case.hides_first { expect table[1][1] is "x" | "0" }
  if case.totals.of_rows { expect not has_lone_x(table) }
  if case.totals.of_columns { expect not has_lone_x(turned(table)) }
  expect not has_lone_x_in_a_sum(table, jobs, case.column_groups)
  expect not has_lone_x_in_a_sum(turned(table), districts, case.row_groups)
}

fn has_lone_x(table: [List<Text>]) -> Bool {
  table[1..].any(row => row[1..].count(cell => cell == "x") == 1)
}

fn has_lone_x_in_a_sum(table: [List<Text>], names: [Text], groups: [Group; 6]?) -> Bool {
  top = table[0]
  for row in table[1..] {
    for end in top[1..].filter(heading => heading == "Total" or heading.ends_with(" total")) {
      var hidden = 0
      for c in 1..top.size {
        if row[c] == "x" and headings_over(top[c], names, groups).first_items(2).has(end) {
          hidden += 1
        }
      }

      if hidden == 1 { return true }
    }
  }

  false
}

test "keeping cells changes no heading, and only which counts are an x" (case: Case) {
  (table, usual) = (case.files().0, Case { ..case, kept: [] }.files().0)
  expect table[0] == usual[0] and turned(table)[0] == turned(usual)[0]
  for r, row in table {
    for c, cell in row {
      expect cell == usual[r][c] or cell == "x" or usual[r][c] == "x"
    }
  }
}

test "the audit sheet has the true count of each x, and accounts for everyone" (case: Case) {
  (table, audit) = case.files()
  var hidden = List<List<Text>>()
  for row in table[1..] {
    for c in 1..row.size {
      if row[c] != "x" { continue }
      names: List<Text> = if case.is_swapped {
        [table[0][c], row[0]]
      } else {
        [row[0], table[0][c]]
      }

      hidden.push(names + ["{case.people(row[0], table[0][c])}"])
    }
  }

  top = audit.find_where(line => line[0] == "Row") else panic("the hidden cells should be listed")
  expect audit[top + 1..].map(line => line[..3].join("|")).sorted()
    == hidden.map(line => line.join("|")).sorted()

  pasted =
    List.filled_by(case.height, r => List.filled_by(case.width, c => case.count(r, c)).sum()).sum()
  included = case.people("Total", "Total")
  expect audit.filter(line => line[0].starts_with("Sum ")).map(line => line[1])
    == ["{pasted}", "{pasted - included}", "{included}"]
  expect audit.has(["Threshold", "{case.threshold}"])
}
