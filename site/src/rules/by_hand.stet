// Cells that someone has chosen to hide. The recipe keeps each by its pasted spellings, so that a
// later rename, merge or split can't quietly show it again.
import ./axis { Slot }
import ./grid { Grid, Place, Spot }
import ./grouping { Grouping }
import ./labels { is_pasted, spellings_of }
import ./meaning { belongs_to, falls_in, is_chosen }
import ./recipe { Recipe, Side }
import ./tally { Entry }

pub fn spots_by_hand(recipe: Recipe, grid: Grid) -> Set<Spot> {
  claim every spot: Spot {
    result.has(spot) == (grid.has(spot) and is_chosen(recipe, grid, spot.row, spot.column))
  }

  Set.of(recipe.by_hand.filter_map(spelled => spot_of(recipe, grid, spelled)))
}

// Chooses every pair of pasted spellings that counts in this cell.
pub fn hide(edit recipe: Recipe, entries: [Entry], place: Place) {
  claim identical(recipe, Recipe { ..old recipe, by_hand: recipe.by_hand })
  claim every spelled: Place {
    recipe.by_hand.has(spelled)
      == ((old recipe).by_hand.has(spelled)
        or (is_spelling_of(old recipe, entries, :rows, spelled.down(), place.down())
          and is_spelling_of(old recipe, entries, :columns, spelled.across(), place.across())))
  }

  rows = spellings_in(recipe, entries, :rows, place.down())
  columns = spellings_in(recipe, entries, :columns, place.across())
  for r, row in rows {
    invariant every other: Place {
      recipe.by_hand.has(other)
        == ((old recipe).by_hand.has(other)
          or (rows[..r].has(other.down()) and columns.has(other.across())))
    }

    spec before = recipe.by_hand
    for c, column in columns {
      invariant every other: Place {
        recipe.by_hand.has(other)
          == (before.has(other) or (other.down() == row and columns[..c].has(other.across())))
      }

      spelled = Place(row, column)
      if not recipe.by_hand.has(spelled) { recipe.by_hand.push(spelled) }
    }
  }
}

pub fn release(edit recipe: Recipe, grid: Grid, spot: Spot) {
  claim identical(recipe, Recipe { ..old recipe, by_hand: recipe.by_hand })
  claim every spelled: Place {
    recipe.by_hand.has(spelled)
      == ((old recipe).by_hand.has(spelled)
        and not (grid.has(spot) and falls_in(old recipe, spelled, grid, spot.row, spot.column)))
  }

  recipe.by_hand = recipe.by_hand.filter(spelled => spot_of(recipe, grid, spelled) != spot)
}

pub fn spellings_by_hand(recipe: Recipe, side: Side) -> List<Text> {
  claim every spelling: Text {
    result.has(spelling) == any place in recipe.by_hand { side.spelling_at(place) == spelling }
  }

  recipe.by_hand.filter_map(place => side.spelling_at(place))
}

// A cell that's chosen under one of these spellings is then chosen under each of them.
pub fn share_cells(edit recipe: Recipe, side: Side, spellings: [Text]) {
  claim identical(recipe, Recipe { ..old recipe, by_hand: recipe.by_hand })
  claim every place in (old recipe).by_hand { recipe.by_hand.has(place) }

  var places = Set.of(recipe.by_hand)
  for place in recipe.by_hand {
    if not spellings.has(side.spelling_at(place) else continue) { continue }
    for spelling in spellings {
      _ = places.add(
        if side == :rows {
          Place { ..place, row: spelling }
        } else {
          Place { ..place, column: spelling }
        }
      )
    }
  }

  recipe.by_hand = places.into_list()
}

fn spot_of(recipe: Recipe, grid: Grid, spelled: Place) -> Spot? {
  claim every spot: Spot {
    (result == spot) == (grid.has(spot) and falls_in(recipe, spelled, grid, spot.row, spot.column))
  }

  row = try slot_of(recipe.rows, spelled.down())
  column = try slot_of(recipe.columns, spelled.across())
  Spot { row: try grid.rows.find(row), column: try grid.columns.find(column) }
}

fn slot_of(grouping: Grouping, spelled: Slot) -> Slot? {
  :category(spelling) = spelled else return spelled
  Slot.category(try grouping.category_of(spelling))
}

spec fn is_spelling_of(
  recipe: Recipe,
  entries: [Entry],
  side: Side,
  spelled: Slot,
  slot: Slot,
) -> Bool {
  belongs_to(if side == :rows { recipe.rows } else { recipe.columns }, spelled, slot)
    and if spelled is :category(spelling) { is_pasted(entries, side, spelling) }
}

fn spellings_in(recipe: Recipe, entries: [Entry], side: Side, slot: Slot) -> List<Slot> {
  claim every spelled: Slot {
    result.has(spelled) == is_spelling_of(recipe, entries, side, spelled, slot)
  }

  :category(name) = slot else return [slot]
  all = spellings_of(entries, side)
  all
    .filter(spelling => recipe.grouping(side).category_of(spelling) == name)
    .map(spelling => Slot.category(spelling))
}
