// Cells that someone has chosen to hide. The recipe keeps each by its pasted spellings, so that a
// later rename, merge or split can't quietly show it again.
import ./grid { Grid, Place, Spot }
import ./labels { spellings_of }
import ./recipe { Recipe, Side }
import ./tally { Entry }

pub fn spots_by_hand(recipe: Recipe, grid: Grid) -> Set<Spot> {
  Set.of(recipe.by_hand.filter_map(spelled => spot_of(recipe, grid, spelled)))
}

pub fn hide(edit recipe: Recipe, entries: [Entry], place: Place) {
  rows = spellings_in(recipe, entries, :rows, place.row)
  columns = spellings_in(recipe, entries, :columns, place.column)
  for row in rows {
    for column in columns {
      spelled = Place { row, column }
      if not recipe.by_hand.has(spelled) { recipe.by_hand.push(spelled) }
    }
  }
}

pub fn release(edit recipe: Recipe, grid: Grid, spot: Spot) {
  recipe.by_hand = recipe.by_hand.filter(spelled => spot_of(recipe, grid, spelled) != spot)
}

fn spot_of(recipe: Recipe, grid: Grid, spelled: Place) -> Spot? {
  var place = Place { row: none, column: none }
  if spelled.row is some(row) { place.row = try recipe.rows.category_of(row) }
  if spelled.column is some(column) { place.column = try recipe.columns.category_of(column) }
  grid.find(place)
}

fn spellings_in(recipe: Recipe, entries: [Entry], side: Side, category: Text?) -> List<Text?> {
  if category is none { return [none] }
  all = spellings_of(entries, side)
  all
    .filter(spelling => recipe.grouping(side).category_of(spelling) == category)
    .map(spelling => some(spelling))
}
