// Cells that someone has chosen to hide. The recipe keeps each by its pasted spellings, so that a
// later rename, merge or split can't quietly show it again.
import ./grid { Grid, Place, Spot }
import ./labels { is_pasted, spellings_of }
import ./meaning { belongs_to, falls_in, is_chosen }
import ./recipe { Recipe, Side }
import ./tally { Entry }

pub fn spots_by_hand(recipe: Recipe, grid: Grid) -> Set<Spot> {
  claim every spot: Spot {
    result.has(spot) == (grid.has(spot) and is_chosen(recipe, grid, spot.row, spot.column))
  }

  Set.of(recipe.by_hand.filter_map(spelled => spot_of(recipe, grid, spelled)))
}

// Chooses every pair of pasted spellings that counts in this cell.
pub fn hide(edit recipe: Recipe, entries: [Entry], place: Place) {
  claim identical(recipe, Recipe { ..old recipe, by_hand: recipe.by_hand })
  claim every spelled: Place {
    recipe.by_hand.has(spelled)
      == ((old recipe).by_hand.has(spelled)
        or (is_spelling_of(old recipe, entries, :rows, spelled.row, place.row)
          and is_spelling_of(old recipe, entries, :columns, spelled.column, place.column)))
  }

  rows = spellings_in(recipe, entries, :rows, place.row)
  columns = spellings_in(recipe, entries, :columns, place.column)
  for r, row in rows {
    invariant every other: Place {
      recipe.by_hand.has(other)
        == ((old recipe).by_hand.has(other)
          or (rows[..r].has(other.row) and columns.has(other.column)))
    }

    spec before = recipe.by_hand
    for c, column in columns {
      invariant every other: Place {
        recipe.by_hand.has(other)
          == (before.has(other) or (other.row == row and columns[..c].has(other.column)))
      }

      spelled = Place { row, column }
      if not recipe.by_hand.has(spelled) { recipe.by_hand.push(spelled) }
    }
  }
}

pub fn release(edit recipe: Recipe, grid: Grid, spot: Spot) {
  claim identical(recipe, Recipe { ..old recipe, by_hand: recipe.by_hand })
  claim every spelled: Place {
    recipe.by_hand.has(spelled)
      == ((old recipe).by_hand.has(spelled)
        and not (grid.has(spot) and falls_in(old recipe, spelled, grid, spot.row, spot.column)))
  }

  recipe.by_hand = recipe.by_hand.filter(spelled => spot_of(recipe, grid, spelled) != spot)
}

pub fn spellings_by_hand(recipe: Recipe, side: Side) -> List<Text> {
  claim every spelling: Text {
    result.has(spelling) == any place in recipe.by_hand { side.spelling_at(place) == spelling }
  }

  recipe.by_hand.filter_map(place => side.spelling_at(place))
}

// A cell that's chosen under one of these spellings is then chosen under each of them.
pub fn share_cells(edit recipe: Recipe, side: Side, spellings: [Text]) {
  claim identical(recipe, Recipe { ..old recipe, by_hand: recipe.by_hand })
  claim every place in (old recipe).by_hand { recipe.by_hand.has(place) }

  var places = Set.of(recipe.by_hand)
  for place in recipe.by_hand {
    if not spellings.has(side.spelling_at(place) else continue) { continue }
    for spelling in spellings {
      _ = places.add(
        if side == :rows {
          Place { ..place, row: spelling }
        } else {
          Place { ..place, column: spelling }
        }
      )
    }
  }

  recipe.by_hand = places.into_list()
}

fn spot_of(recipe: Recipe, grid: Grid, spelled: Place) -> Spot? {
  claim every spot: Spot {
    (result == spot) == (grid.has(spot) and falls_in(recipe, spelled, grid, spot.row, spot.column))
  }

  var place = Place { row: none, column: none }
  if spelled.row is some(row) { place.row = try recipe.rows.category_of(row) }
  if spelled.column is some(column) { place.column = try recipe.columns.category_of(column) }
  grid.find(place)
}

spec fn is_spelling_of(
  recipe: Recipe,
  entries: [Entry],
  side: Side,
  spelling: Text?,
  category: Text?,
) -> Bool {
  belongs_to(if side == :rows { recipe.rows } else { recipe.columns }, spelling, category)
    and if spelling is some(name) { is_pasted(entries, side, name) }
}

fn spellings_in(recipe: Recipe, entries: [Entry], side: Side, category: Text?) -> List<Text?> {
  claim every spelling: Text? {
    result.has(spelling) == is_spelling_of(recipe, entries, side, spelling, category)
  }

  if category is none { return [none] }
  all = spellings_of(entries, side)
  all
    .filter(spelling => recipe.grouping(side).category_of(spelling) == category)
    .map(spelling => some(spelling))
}
