// The whole way from what was read to what may be published.
import ./axis { Axis }
import ./grid { Grid, Spot, has_shape }
import ./grouping { Grouping }
import ./headings { is_small_number }
import ./meaning { group_for, is_chosen, is_included, is_pasted_total, regrouped }
import ./protect { Protected, Threshold, protect }
import ./published { Published, publish }
import ./reading { Reading }
import ./recipe { Recipe, Side, differ_only_in }
import ./tally { Entry, count_distinct, distinct, max_entries, tally, true_count }
import ./wishes { chosen_spots }

part proofs/pipeline

// A larger table would make each change take seconds.
pub const max_cells = 20_000

pub type Obstacle =
  | unread_lines(Int)
  | unknown_layout
  | no_counts
  | all_left_out
  | too_large(rows: Int, columns: Int)
  | small_headings(List<Text>)

// `table` is private, and `published` is what readers get.
pub type Outcome { pub readonly table: Protected, pub readonly published: Published }
  claim identical(@published.rows, @table.grid.rows)
  claim identical(@published.columns, @table.grid.columns)
  claim @published.threshold == @table.threshold
  claim has_shape(@published.cells, @table.grid.rows, @table.grid.columns)
  claim every r, row in @published.cells {
    every c, cell in row { (cell is none) == (@table.marks[r][c] != :shown) }
  }
  claim every r, row in @published.cells {
    every c, cell in row { cell is none or cell == @table.grid.counts[r][c] }
  }

pub fn run(reading: Reading, recipe: Recipe) -> Outcome fails Obstacle {
  require reading.entries.size <= max_entries
  claim never panics
  claim terminates
  claim succeeds == can_be_made(reading, recipe)
  claim if succeeds { reading.problems.is_empty() }
  claim if succeeds {
    every small in 1..recipe.threshold {
      reading.confirmed.has("{small}")
        or not is_printed_as_heading("{small}", result.published, reading)
    }
  }

  claim if succeeds { follows(result.published, recipe) }
  claim if succeeds {
    is_exact(result.published, regrouped(reading.entries, recipe))
  }

  claim if succeeds {
    is_tally_of(result.table.grid, regrouped(reading.entries, recipe))
  }

  claim if succeeds {
    identical(result.table.grid, grid_for(regroup(reading.entries, recipe), recipe))
  }

  claim if succeeds { hides_what_was_chosen(result, recipe) }
  claim if succeeds { keeps_what_was_chosen(result.table, recipe) }

  if not reading.problems.is_empty() { fail Obstacle.unread_lines(reading.problems.size) }
  if reading.entries.is_empty() {
    fail if reading.layout is none { Obstacle.unknown_layout } else { Obstacle.no_counts }
  }

  entries = regroup(reading.entries, recipe)
  if entries.is_empty() { fail Obstacle.all_left_out }
  rows = distinct(entries.map(entry => entry.row))
  columns = distinct(entries.map(entry => entry.column))
  if rows.size * columns.size > max_cells { fail Obstacle.too_large(rows.size, columns.size) }
  grid = grid_for(entries, recipe)
  headings = grid.rows.names() + grid.columns.names() + [reading.row_title, reading.column_title]
  proof headings_are(grid.rows, entries.map(entry => entry.row), recipe.rows, reading, recipe)
  proof headings_are(
    grid.columns,
    entries.map(entry => entry.column),
    recipe.columns,
    reading,
    recipe,
  )
  check_headings(headings, reading.confirmed, recipe.threshold)

  prove every name: Text {
    if heads(name, grid.rows) or heads(name, grid.columns) { headings.has(name) }
  }

  prove headings.has(reading.row_title) and headings.has(reading.column_title)
  outcome = outcome_for(grid, recipe)
  proof shows_the_tally(outcome, entries)
  outcome
}

fn grid_for(entries: [Entry], recipe: Recipe) -> Grid {
  row_groups = recipe.rows.groups_of_categories()
  tally(entries, recipe.totals, row_groups, recipe.columns.groups_of_categories())
}

fn outcome_for(take grid: Grid, recipe: Recipe) -> Outcome {
  claim identical(result.table.grid, old grid) and result.table.threshold == recipe.threshold
  claim hides_what_was_chosen(result, recipe) and keeps_what_was_chosen(result.table, recipe)

  table = protect_at(recipe.threshold, grid, recipe)
  Outcome { published: publish(table), table }
}

// The table at any threshold, with the recipe's hidden and kept cells.
pub fn protect_at(threshold: Threshold, take grid: Grid, recipe: Recipe) -> Protected {
  (by_hand, kept) = (chosen_spots(recipe, :hide, grid), chosen_spots(recipe, :keep, grid))
  protect(grid, threshold, by_hand, kept)
}

// Making or changing a group changes no category's true count.
pub proof fn groups_change_no_count(
  entries: [Entry],
  before: Recipe,
  after: Recipe,
  one: Grid,
  other: Grid,
) {
  require every side in Side.all {
    map_and_merge_alike(before.grouping(side), after.grouping(side))
  }

  require is_tally_of(one, regrouped(entries, before)),
    is_tally_of(other, regrouped(entries, after))
  claim every name: Text {
    one.rows.has(name) == other.rows.has(name) and one.columns.has(name) == other.columns.has(name)
  }

  claim every a: Spot {
    every b: Spot {
      if one.has(a) and other.has(b) and is_same_cell(one, a, other, b) {
        one.count_at(a) == other.count_at(b)
      }
    }
  }

  prove regrouped(entries, before) == regrouped(entries, after)
}

// Keeping a cell changes no count, and no row or column's place.
pub proof fn keeping_moves_nothing(entries: [Entry], before: Recipe, after: Recipe) {
  require entries.size <= max_entries, differ_only_in(:keep, before, after)
  require not regrouped(entries, before).is_empty()
  claim identical(
    grid_for(regroup(entries, before), before),
    grid_for(regroup(entries, after), after),
  )
}

// Each spelling has the same category in both, whatever their groups are.
spec fn map_and_merge_alike(a: Grouping, b: Grouping) -> Bool {
  identical(a.fates, b.fates) and identical(a.membership().bands, b.membership().bands)
}

// The same two categories, or their totals.
spec fn is_same_cell(one: Grid, a: Spot, other: Grid, b: Spot) -> Bool {
  one.rows.slots[a.row] == other.rows.slots[b.row]
    and one.columns.slots[a.column] == other.columns.slots[b.column]
    and not one.rows.is_subtotal(a.row)
    and not one.columns.is_subtotal(a.column)
}

// Refusing every paste would keep the other rules too, so these are the only grounds for it.
spec fn can_be_made(reading: Reading, recipe: Recipe) -> Bool {
  entries = regrouped(reading.entries, recipe)
  rows = entries.map(entry => entry.row)
  columns = entries.map(entry => entry.column)
  titles = [reading.row_title, reading.column_title]
  reading.problems.is_empty()
    and not entries.is_empty()
    and count_distinct(rows) * count_distinct(columns) <= 20_000
    and may_head_side(rows, recipe.rows, reading, recipe)
    and may_head_side(columns, recipe.columns, reading, recipe)
    and every title in titles { may_head(title, reading, recipe) }
}

spec fn may_head_side(
  categories: [Text],
  grouping: Grouping,
  reading: Reading,
  recipe: Recipe,
) -> Bool {
  opaque
  every category in categories {
    may_head(category, reading, recipe)
      and if group_for(grouping, category) is some(group) { may_head(group, reading, recipe) }
  }
}

spec fn may_head(heading: Text, reading: Reading, recipe: Recipe) -> Bool {
  reading.confirmed.has(heading) or not is_small_number(heading, recipe.threshold)
}

// The titles of the two sides are printed in the corner, and in the table's default title.
spec fn is_printed_as_heading(text: Text, table: Published, reading: Reading) -> Bool {
  heads(text, table.rows)
    or heads(text, table.columns)
    or text == reading.row_title
    or text == reading.column_title
}

spec fn heads(name: Text, axis: Axis) -> Bool {
  axis.slots.has(:category(name)) or axis.slots.has(:subtotal(name))
}

spec fn follows(table: Published, recipe: Recipe) -> Bool {
  table.threshold == recipe.threshold
    and table.columns.has_total == recipe.totals.of_rows
    and table.rows.has_total == recipe.totals.of_columns
    and every category: Text {
      table.rows.groups.get(category) == group_for(recipe.rows, category)
        and table.columns.groups.get(category) == group_for(recipe.columns, category)
    }
}

// Each entry has just one row and one column, and each visible count is the sum of its entries.
spec fn is_exact(table: Published, entries: [Entry]) -> Bool {
  (every entry in entries {
    table.rows.has(entry.row) and table.columns.has(entry.column)
  })
    and every r, row in table.cells {
      every c, cell in row {
        if cell is some(count) {
          count == true_count(entries, table.rows, table.columns, r, c)
        }
      }
    }
}

// Each heading comes from an entry, and each count is the sum of its entries, even if it's hidden.
spec fn is_tally_of(grid: Grid, entries: [Entry]) -> Bool {
  (every name: Text {
    grid.rows.has(name) == any entry in entries { entry.row == name }
  })
    and (every name: Text {
      grid.columns.has(name) == any entry in entries { entry.column == name }
    })
    and every r, row in grid.counts {
      every c, count in row { count == true_count(entries, grid.rows, grid.columns, r, c) }
    }
}

// A cell that was chosen by hand is never printed, unless it's zero. It's marked as hidden by hand
// if it's large enough to appear, and no other cell is.
spec fn hides_what_was_chosen(outcome: Outcome, recipe: Recipe) -> Bool {
  grid = outcome.table.grid
  every r, row in grid.counts {
    every c, count in row {
      (if is_chosen(recipe, :hide, grid, r, c) {
        count == 0 or outcome.published.cells[r][c] is none
      })
        and (outcome.table.marks[r][c] == :by_hand)
          == (is_chosen(recipe, :hide, grid, r, c) and count >= recipe.threshold)
    }
  }
}

// Protected says when a kept cell is shown.
spec fn keeps_what_was_chosen(table: Protected, recipe: Recipe) -> Bool {
  every spot: Spot {
    table.kept.has(spot)
      == (table.grid.has(spot) and is_chosen(recipe, :keep, table.grid, spot.row, spot.column))
  }
}

// Gives each entry its categories in place of its spellings.
fn regroup(entries: [Entry], recipe: Recipe) -> List<Entry> {
  claim result == regrouped(entries, recipe)

  // The table is made from the same entries as if no totals had been pasted.
  claim result == regrouped(entries.filter(entry => not is_under_a_total(entry, recipe)), recipe)

  // Nobody is lost or counted twice, apart from those whose label is left out.
  claim result.sum(entry => entry.count)
    == entries.sum(entry => if is_included(entry, recipe) { entry.count } else { 0 })

  var included = List<Entry>()
  for entry in entries {
    row = recipe.rows.category_of(entry.row) else continue
    column = recipe.columns.category_of(entry.column) else continue
    included.push(Entry { row, column, count: entry.count })
  }

  included
}

spec fn is_under_a_total(entry: Entry, recipe: Recipe) -> Bool {
  is_pasted_total(recipe.rows, entry.row) or is_pasted_total(recipe.columns, entry.column)
}

fn check_headings(headings: [Text], confirmed: Set<Text>, threshold: Threshold) fails Obstacle {
  claim succeeds == every heading in headings {
    confirmed.has(heading) or not is_small_number(heading, threshold)
  }

  claim if succeeds {
    every number in 1..threshold { confirmed.has("{number}") or not headings.has("{number}") }
  }

  small =
    headings.filter(heading => not confirmed.has(heading) and is_small_number(heading, threshold))
  if not small.is_empty() { fail Obstacle.small_headings(distinct(small)) }
}
