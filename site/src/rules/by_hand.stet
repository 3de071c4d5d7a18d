// Cells that someone has chosen to hide, or to keep visible. The recipe has each by its pasted
// spellings, so that a later rename, merge or split can't quietly undo the choice.
import ./axis { Slot }
import ./grid { Grid, Place, Spot }
import ./grouping { Grouping }
import ./labels { is_pasted, spellings_of }
import ./meaning { belongs_to, falls_in, is_chosen }
import ./recipe { Recipe, Side, Wish, differ_only_in }
import ./tally { Entry }

// They come in the order that they were chosen.
pub fn chosen_spots(recipe: Recipe, wish: Wish, grid: Grid) -> Set<Spot> {
  claim every spot: Spot {
    result.has(spot) == (grid.has(spot) and is_chosen(recipe, wish, grid, spot.row, spot.column))
  }

  Set.of(recipe.cells(wish).filter_map(spelled => spot_of(recipe, grid, spelled)))
}

// This ends any keeping of the cell, even under spellings that these counts lack.
pub fn hide(edit recipe: Recipe, entries: [Entry], place: Place) {
  claim identical(recipe, Recipe { ..old recipe, by_hand: recipe.by_hand, kept: recipe.kept })
  claim every spelled: Place {
    recipe.by_hand.has(spelled)
      == ((old recipe).by_hand.has(spelled) or spells(old recipe, entries, spelled, place))
  }

  claim every spelled: Place {
    recipe.kept.has(spelled)
      == ((old recipe).kept.has(spelled)
        and not (belongs_to(recipe.rows, spelled.down(), place.down())
          and belongs_to(recipe.columns, spelled.across(), place.across())))
  }

  recipe.by_hand = with_spellings(recipe.by_hand, recipe, entries, place)
  recipe.kept = recipe.kept.filter(
    spelled => slot_of(recipe.rows, spelled.down()) != place.down()
      or slot_of(recipe.columns, spelled.across()) != place.across()
  )
}

pub fn keep(edit recipe: Recipe, entries: [Entry], place: Place) {
  claim differ_only_in(:keep, recipe, old recipe)
  claim every spelled: Place {
    recipe.kept.has(spelled)
      == ((old recipe).kept.has(spelled) or spells(old recipe, entries, spelled, place))
  }

  recipe.kept = with_spellings(recipe.kept, recipe, entries, place)
}

// Adds every pair of pasted spellings that counts in this cell.
fn with_spellings(chosen: [Place], recipe: Recipe, entries: [Entry], place: Place) -> List<Place> {
  claim every spelled: Place {
    result.has(spelled) == (chosen.has(spelled) or spells(recipe, entries, spelled, place))
  }

  rows = spellings_in(recipe, entries, :rows, place.down())
  columns = spellings_in(recipe, entries, :columns, place.across())
  var places = chosen.list()
  for r, row in rows {
    invariant every other: Place {
      places.has(other)
        == (chosen.has(other) or (rows[..r].has(other.down()) and columns.has(other.across())))
    }

    spec before = places
    for c, column in columns {
      invariant every other: Place {
        places.has(other)
          == (before.has(other) or (other.down() == row and columns[..c].has(other.across())))
      }

      spelled = Place(row, column)
      if not places.has(spelled) { places.push(spelled) }
    }
  }

  places
}

pub fn release(edit recipe: Recipe, wish: Wish, grid: Grid, spot: Spot) {
  claim differ_only_in(wish, recipe, old recipe)
  claim every spelled: Place {
    recipe.cells(wish).has(spelled)
      == ((old recipe).cells(wish).has(spelled)
        and not (grid.has(spot) and falls_in(old recipe, spelled, grid, spot.row, spot.column)))
  }

  others = recipe.cells(wish).filter(spelled => spot_of(recipe, grid, spelled) != spot)
  recipe.cells(wish) = others
}

// The spellings on this side that have a cell hidden or kept.
pub fn spellings_by_hand(recipe: Recipe, side: Side) -> List<Text> {
  claim every spelling: Text {
    result.has(spelling)
      == any place in recipe.by_hand + recipe.kept { side.spelling_at(place) == spelling }
  }

  recipe.by_hand.filter_map(place => side.spelling_at(place))
    + recipe.kept.filter_map(place => side.spelling_at(place))
}

// A cell that's chosen under one of these spellings is then chosen under each of them.
pub fn shared(chosen: [Place], side: Side, spellings: [Text]) -> List<Place> {
  claim every place in chosen { result.has(place) }

  var places = Set<Place>()
  for place in chosen {
    _ = places.add(place)
    if not spellings.has(side.spelling_at(place) else continue) { continue }
    for spelling in spellings {
      _ = places.add(
        if side == :rows {
          Place { ..place, row: spelling }
        } else {
          Place { ..place, column: spelling }
        }
      )
    }
  }

  places.into_list()
}

fn spot_of(recipe: Recipe, grid: Grid, spelled: Place) -> Spot? {
  claim every spot: Spot {
    (result == spot) == (grid.has(spot) and falls_in(recipe, spelled, grid, spot.row, spot.column))
  }

  row = try slot_of(recipe.rows, spelled.down())
  column = try slot_of(recipe.columns, spelled.across())
  Spot { row: try grid.rows.find(row), column: try grid.columns.find(column) }
}

fn slot_of(grouping: Grouping, spelled: Slot) -> Slot? {
  :category(spelling) = spelled else return spelled
  Slot.category(try grouping.category_of(spelling))
}

spec fn spells(recipe: Recipe, entries: [Entry], spelled: Place, place: Place) -> Bool {
  is_spelling_of(recipe, entries, :rows, spelled.down(), place.down())
    and is_spelling_of(recipe, entries, :columns, spelled.across(), place.across())
}

spec fn is_spelling_of(
  recipe: Recipe,
  entries: [Entry],
  side: Side,
  spelled: Slot,
  slot: Slot,
) -> Bool {
  belongs_to(if side == :rows { recipe.rows } else { recipe.columns }, spelled, slot)
    and if spelled is :category(spelling) { is_pasted(entries, side, spelling) }
}

fn spellings_in(recipe: Recipe, entries: [Entry], side: Side, slot: Slot) -> List<Slot> {
  claim every spelled: Slot {
    result.has(spelled) == is_spelling_of(recipe, entries, side, spelled, slot)
  }

  :category(name) = slot else return [slot]
  all = spellings_of(entries, side)
  all
    .filter(spelling => recipe.grouping(side).category_of(spelling) == name)
    .map(spelling => Slot.category(spelling))
}
