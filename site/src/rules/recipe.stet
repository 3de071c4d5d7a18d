// Every choice that turns the pasted counts into a table. It holds no counts.
import json { Json }
import ./grid { Place }
import ./grouping { Grouping }
import ./membership { Membership }
import ./protect { Threshold }
import ./strays { looks_like_slip }
import ./tally { Entry, Totals }

pub table Side | label: Str {
  rows         | "Rows"
  columns      | "Columns"
}

pub fn Side.other(self) -> Side {
  if self == :rows { :columns } else { :rows }
}

pub fn Side.spelling_in(self, entry: Entry) -> Text {
  if self == :rows { entry.row } else { entry.column }
}

pub fn Side.spelling_at(self, place: Place) -> Text? {
  if self == :rows { place.row } else { place.column }
}

// The group, if the place is in a line of subtotals on this side.
pub fn Side.group_at(self, place: Place) -> Text? {
  if self == :rows { place.row_group } else { place.column_group }
}

// What someone can choose for one cell: to hide it *by hand*, or to *keep* it visible.
pub type Wish = hide | keep

pub data Recipe {
  is_swapped: Bool = false,
  rows: Grouping = Grouping {},
  columns: Grouping = Grouping {},
  threshold: Threshold = 5,
  totals: Totals = Totals {},
  // The cells that are hidden by hand.
  by_hand: List<Place> = [],
  // The cells to keep visible, in the order that they were chosen.
  kept: List<Place> = [],
}

pub fn Recipe.grouping(self, side: Side) -> edit Grouping {
  if side == :rows { @rows } else { @columns }
}

pub fn Recipe.membership(self, side: Side) -> edit Membership {
  if side == :rows { @rows.membership() } else { @columns.membership() }
}

pub fn Recipe.cells(self, wish: Wish) -> edit List<Place> {
  if wish == :hide { @by_hand } else { @kept }
}

// Whether two recipes agree on all but the cells with this wish.
pub spec fn differ_only_in(wish: Wish, a: Recipe, b: Recipe) -> Bool {
  identical(a, Recipe { ..b, by_hand: a.by_hand, kept: a.kept })
    and if wish == :hide { identical(a.kept, b.kept) } else { identical(a.by_hand, b.by_hand) }
}

// Whether two recipes agree on all but one side's grouping and the cells that are hidden or kept.
pub spec fn agree_beyond(side: Side, a: Recipe, b: Recipe) -> Bool {
  identical(a.grouping(side.other()), b.grouping(side.other()))
    and (a.is_swapped, a.threshold, a.totals) == (b.is_swapped, b.threshold, b.totals)
}

// Turns rows into columns, and takes each choice along with them.
pub fn Recipe.swapped(take self) -> Recipe {
  Recipe {
    is_swapped: not @is_swapped,
    rows: @columns,
    columns: @rows,
    threshold: @threshold,
    totals: Totals { of_rows: @totals.of_columns, of_columns: @totals.of_rows },
    by_hand: @by_hand.map(place => Place(place.across(), place.down())),
    kept: @kept.map(place => Place(place.across(), place.down())),
  }
}

pub Recipe is Json

// The one required field tells a recipe from other JSON, which would read as all the defaults.
data RecipeFile { table_recipe: Recipe, has_own_spellings: Bool = false }
RecipeFile is Json

pub fn Recipe.to_file(self) -> Text {
  json.encode(RecipeFile { table_recipe: self, has_own_spellings: true })
}

pub fn Recipe.from_file(text: Str) -> Recipe? {
  file = try json.try_decode<RecipeFile>(text)
  var recipe = file.table_recipe
  if file.has_own_spellings { return recipe }
  for side in Side.all { guess_own_spellings(edit recipe.grouping(side)) }
  recipe
}

// An older recipe doesn't say whether a spelling was mapped to a pasted label, or renamed.
fn guess_own_spellings(edit grouping: Grouping) {
  for spelling, fate in grouping.fates {
    if fate is :counts_as(label) and looks_like_slip(spelling, label) {
      _ = grouping.own_spellings.add(label)
    }
  }
}
