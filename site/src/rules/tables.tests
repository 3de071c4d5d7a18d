// What the rules' tests share: small tables, and the files that a table gives.
import random
import ./audit { Audit }
import ./axis { Axis, Groups }
import ./grid { Grid, Spot }
import ./pipeline { Outcome, run }
import ./protect { Protected, protect }
import ./reading { Reading }
import ./recipe { Recipe }
import ./tally { Count, Entry, Totals, tally }

// The rows are named R0, R1 and so on, and the columns C0, C1 and so on.
pub fn entries_of(counts: List<List<Count>>) -> List<Entry> {
  var entries = List<Entry>()
  for r, row in counts {
    for c, count in row { entries.push(Entry { row: "R{r}", column: "C{c}", count }) }
  }

  entries
}

pub fn grid_of(counts: List<List<Count>>, totals: Totals = Totals {}) -> Grid {
  tally(entries_of(counts), totals)
}

// Each row is a word, with s for small, c for cover, h for by hand and a dot for shown.
pub fn pattern(table: Protected) -> Text {
  table.marks.map(row => row.map(mark => [".", "s", "h", "c"][Int(mark)]).join("")).join(" ")
}

pub type Length = Int where 1 <= it <= 5
pub type Few = Int where 0 <= it <= 12

// A generated table, which is full of zeros, ties and small counts.
pub data Drawn { height: Length, width: Length, counts: [Few; 25], totals: Totals }

pub fn Drawn.grid(self) -> Grid {
  counts = List.filled_by(@height, r => List.filled_by(@width, c => Count(@counts[r * 5 + c])))
  grid_of(counts, @totals)
}

// `rows` has a letter for the group of each row, or a dot for none, and so does `columns`.
pub fn grouped_grid(
  counts: List<List<Count>>,
  rows: Str = "",
  columns: Str = "",
  totals: Totals = Totals {},
) -> Grid {
  tally(entries_of(counts), totals, groups_of("R", rows), groups_of("C", columns))
}

fn groups_of(prefix: Str, letters: Str) -> Groups {
  var groups: Groups = Map()
  for at, letter in letters.bytes {
    if letter != '.' { groups["{prefix}{at}"] = "{Char(letter)}" }
  }

  groups
}

// A table with groups on one side or both, and with enough zeros and ones to need totals as cover,
// and to leak.
pub fn sparse_table(seed: u64, longest: Int = 7) -> Protected {
  var rng = random.new(seed)
  (height, width, zeros) = (1 + rng.below(longest), 1 + rng.below(longest), rng.below(6))
  counts = List.filled_by(height, _ => List.filled_by(width, _ => {
    if rng.below(height + width) < 3 { return Count([1, 1, 2][rng.below(3)]) }
    Count(if rng.below(8) < zeros { 0 } else { 5 + rng.below(20) })
  }))

  sides = rng.below(3)
  letters = List.filled_by(2, side => {
    if side == sides { return "" }
    List
      .filled_by(longest, at => "{"AB.C"[rng.below(if at == 0 { 2 } else { 4 })..].first_bytes(1)}")
      .join("")
  })

  totals = Totals { of_rows: rng.below(5) > 0, of_columns: rng.below(5) > 0 }
  by_hand = Set.of([Spot { row: rng.below(2 * longest), column: rng.below(2 * longest) }])
  protect(grouped_grid(counts, letters[0], letters[1], totals), 3 + rng.below(2), by_hand)
}

// A sparse table, with groups or without, in which some cells were then kept. Most of those were
// cover when they were chosen, as they would be on the page.
pub fn kept_table(seed: u64, longest: Int = 6) -> Protected {
  var rng = random.new(~seed), table = sparse_table(seed, longest)
  if rng.below(2) == 0 { table = without_groups(table) }
  for _ in 0..=rng.below(8) {
    cover = table.hidden_spots().filter(spot => table.mark_at(spot) == :cover)
    spot = if cover.is_empty() or rng.below(4) == 0 {
      Spot { row: rng.below(table.grid.rows.size()), column: rng.below(table.grid.columns.size()) }
    } else {
      cover[rng.below(cover.size)]
    }

    table = also_keeping(table, spot)
  }

  table
}

fn without_groups(table: Protected) -> Protected {
  grid = table.grid
  var counts = List<List<Count>>()
  for r, row in grid.counts {
    if not grid.rows.is_category(r) { continue }
    columns = List.filled_by(row.size, c => c).filter(c => grid.columns.is_category(c))
    counts.push(columns.map(c => Count(row[c])))
  }

  totals = Totals { of_rows: grid.columns.has_total, of_columns: grid.rows.has_total }
  protect(grid_of(counts, totals), table.threshold, hidden_by_hand(table))
}

pub fn hidden_by_hand(table: Protected) -> Set<Spot> {
  Set.of(table.hidden_spots().filter(spot => table.mark_at(spot) == :by_hand))
}

pub fn also_keeping(table: Protected, spot: Spot) -> Protected {
  protect(table.grid, table.threshold, hidden_by_hand(table), Set.of(table.kept.keys() + [spot]))
}

// The cells of each sum, with its end last, worked out from the headings alone.
pub fn plain_sums(grid: Grid) -> List<List<Spot>> {
  var sums = List<List<Spot>>()
  for row in 0..grid.rows.size() {
    for sum in sums_along(grid.columns) { sums.push(sum.map(column => Spot { row, column })) }
  }

  for column in 0..grid.columns.size() {
    for sum in sums_along(grid.rows) { sums.push(sum.map(row => Spot { row, column })) }
  }

  sums
}

fn sums_along(axis: Axis) -> List<List<Int>> {
  var sums = Map<Text, List<Int>>(), outer = List<Int>()
  for at, slot in axis.slots {
    if slot is :category(name) and axis.groups.get(name) is some(group) {
      sums.get_or_insert(group, []).push(at)
    } else {
      outer.push(at)
    }

    if slot is :subtotal(group) { sums[group].push(at) }
  }

  if axis.has_total { sums.values() + [outer] } else { sums.values() }
}

pub table Separator | text: Str {
  comma             | ","
  tab               | "\t"
  semicolon         | ";"
}

// The lines of the published file, without its title and its footnote.
pub fn published_lines(reading: Reading, recipe: Recipe) -> List<Text> {
  lines = run(reading, recipe).published.to_sheet("Title", "", ',').lines()
  lines[1..lines.size - 1].map(line => "{line}")
}

pub fn audit_sheet(reading: Reading, recipe: Recipe, outcome: Outcome) -> Text {
  (title, table) = ("Title", outcome.table)
  published_file = outcome.published.to_sheet(title, "", ',')
  Audit { title, made_at: Clock.now(), reading, recipe, table, published_file }.to_sheet()
}
