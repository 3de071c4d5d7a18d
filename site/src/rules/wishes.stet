// A *wish* is someone's choice to hide a cell by hand, or to keep it visible. The recipe has each
// such cell by all of its spellings, even those that the counts lack, so that a later rename, merge
// or split can't quietly undo the choice.
import ./axis { Slot }
import ./grid { Grid, Place, Spot }
import ./grouping { Grouping }
import ./meaning { belongs_to, falls_in, is_chosen, waits_for }
import ./recipe { Recipe, Side, Wish, differ_only_in }
import ./spellings { is_known, known_spellings }
import ./tally { Entry }

// They come in the order that they were chosen.
pub fn chosen_spots(recipe: Recipe, wish: Wish, grid: Grid) -> Set<Spot> {
  claim every spot: Spot {
    result.has(spot) == (grid.has(spot) and is_chosen(recipe, wish, grid, spot.row, spot.column))
  }

  Set.of(recipe.cells(wish).filter_map(spelled => spot_of(recipe, grid, spelled)))
}

// This ends any keeping of the cell.
pub fn hide(edit recipe: Recipe, entries: [Entry], place: Place) {
  claim identical(recipe, Recipe { ..old recipe, by_hand: recipe.by_hand, kept: recipe.kept })
  claim every spelled: Place {
    recipe.by_hand.has(spelled)
      == ((old recipe).by_hand.has(spelled) or spells(old recipe, entries, spelled, place))
  }

  claim every spelled: Place {
    recipe.kept.has(spelled)
      == ((old recipe).kept.has(spelled) and not reaches(old recipe, spelled, place))
  }

  by_hand = with_spellings(recipe.by_hand, recipe, entries, place)
  release(edit recipe, entries, :keep, place)
  recipe.by_hand = by_hand
}

pub fn keep(edit recipe: Recipe, entries: [Entry], place: Place) {
  claim differ_only_in(:keep, recipe, old recipe)
  claim every spelled: Place {
    recipe.kept.has(spelled)
      == ((old recipe).kept.has(spelled) or spells(old recipe, entries, spelled, place))
  }

  recipe.kept = with_spellings(recipe.kept, recipe, entries, place)
}

// Adds every pair of spellings that a choice about this cell holds for.
fn with_spellings(chosen: [Place], recipe: Recipe, entries: [Entry], place: Place) -> List<Place> {
  claim every spelled: Place {
    result.has(spelled) == (chosen.has(spelled) or spells(recipe, entries, spelled, place))
  }

  rows = spellings_in(recipe, entries, :rows, place.down())
  columns = spellings_in(recipe, entries, :columns, place.across())
  var places = Set.of(chosen)
  for r, row in rows {
    invariant every other: Place {
      places.has(other)
        == (chosen.has(other) or (rows[..r].has(other.down()) and columns.has(other.across())))
    }

    spec before = places
    for c, column in columns {
      invariant every other: Place {
        places.has(other)
          == (before.has(other) or (other.down() == row and columns[..c].has(other.across())))
      }

      _ = places.add(Place(row, column))
    }
  }

  places.into_list()
}

pub fn release(edit recipe: Recipe, entries: [Entry], wish: Wish, place: Place) {
  claim differ_only_in(wish, recipe, old recipe)
  claim every spelled: Place {
    recipe.cells(wish).has(spelled)
      == ((old recipe).cells(wish).has(spelled) and not reaches(old recipe, spelled, place))
  }

  if recipe.cells(wish).is_empty() { return }
  rows = Set.of(spellings_in(recipe, entries, :rows, place.down()))
  columns = Set.of(spellings_in(recipe, entries, :columns, place.across()))
  others = recipe.cells(wish)
    .filter(spelled => not (rows.has(spelled.down()) and columns.has(spelled.across())))
  recipe.cells(wish) = others
}

// A cell that's chosen under one of these spellings is then chosen under each of them.
pub fn share_among(chosen: [Place], side: Side, spellings: [Text]) -> List<Place> {
  claim every place in chosen { result.has(place) }

  var places = Set<Place>()
  for place in chosen {
    _ = places.add(place)
    if not spellings.has(side.spelling_at(place) else continue) { continue }
    for spelling in spellings {
      _ = places.add(
        if side == :rows {
          Place { ..place, row: spelling }
        } else {
          Place { ..place, column: spelling }
        }
      )
    }
  }

  places.into_list()
}

fn spot_of(recipe: Recipe, grid: Grid, spelled: Place) -> Spot? {
  claim every spot: Spot {
    (result == spot) == (grid.has(spot) and falls_in(recipe, spelled, grid, spot.row, spot.column))
  }

  row = try slot_of(recipe.rows, spelled.down())
  column = try slot_of(recipe.columns, spelled.across())
  Spot { row: try grid.rows.find(row), column: try grid.columns.find(column) }
}

fn slot_of(grouping: Grouping, spelled: Slot) -> Slot? {
  :category(spelling) = spelled else return spelled
  Slot.category(try grouping.category_of(spelling))
}

// Whether these spellings count in the cell, or would once they were brought back to their bands.
spec fn reaches(recipe: Recipe, spelled: Place, place: Place) -> Bool {
  reaches_slot(recipe.rows, spelled.down(), place.down())
    and reaches_slot(recipe.columns, spelled.across(), place.across())
}

spec fn reaches_slot(grouping: Grouping, spelled: Slot, slot: Slot) -> Bool {
  belongs_to(grouping, spelled, slot)
    or (spelled is :category(spelling)
      and slot is :category(band)
      and waits_for(grouping, spelling, band))
}

spec fn spells(recipe: Recipe, entries: [Entry], spelled: Place, place: Place) -> Bool {
  is_known_to_reach(recipe, entries, :rows, spelled.down(), place.down())
    and is_known_to_reach(recipe, entries, :columns, spelled.across(), place.across())
}

spec fn is_known_to_reach(
  recipe: Recipe,
  entries: [Entry],
  side: Side,
  spelled: Slot,
  slot: Slot,
) -> Bool {
  reaches_slot(if side == :rows { recipe.rows } else { recipe.columns }, spelled, slot)
    and if spelled is :category(spelling) { is_known(recipe, entries, side, spelling) }
}

fn spellings_in(recipe: Recipe, entries: [Entry], side: Side, slot: Slot) -> List<Slot> {
  claim every spelled: Slot {
    result.has(spelled) == is_known_to_reach(recipe, entries, side, spelled, slot)
  }

  :category(name) = slot else return [slot]
  grouping = recipe.grouping(side)
  known = known_spellings(recipe, entries, side)
  counted = known.filter(spelling => grouping.category_of(spelling) == name)
  (counted + grouping.waiting_for(name)).map(spelling => Slot.category(spelling))
}
