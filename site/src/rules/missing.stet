// A label is *missing* if a band, a group or a cell that's hidden or kept relies on it, it isn't
// left out, and these counts have none of its spellings. They may just omit its zeros, but if they
// spell it another way, the choice no longer reaches its people.
import ./grid { Place }
import ./labels { is_in_counts, labels_in_counts }
import ./meaning { is_banded, is_grouped, is_left_out, is_spelling_of, label_for }
import ./membership { is_listed_alike }
import ./recipe { Recipe, Side, Wish, agree_beyond }
import ./spellings { spellings_with_wishes }
import ./tally { Entry, distinct }

// `hidden` and `kept` name its cells.
pub data Missing {
  side: Side,
  label: Text,
  band: Text?,
  group: Text?,
  hidden: List<Text>,
  kept: List<Text>,
}

pub spec fn is_relied_on(recipe: Recipe, side: Side, label: Text) -> Bool {
  is_banded(recipe.grouping(side), label)
    or is_grouped(recipe.grouping(side), label)
    or any place in recipe.by_hand + recipe.kept { is_under(recipe, side, place, label) }
}

pub spec fn is_under(recipe: Recipe, side: Side, place: Place, label: Text) -> Bool {
  side.spelling_at(place) is some(spelling)
    and is_spelling_of(recipe.grouping(side), spelling, label)
}

pub fn labels_relied_on(recipe: Recipe, side: Side) -> List<Text> {
  claim every label: Text { result.has(label) == is_relied_on(recipe, side, label) }

  grouping = recipe.grouping(side)
  wished_for =
    spellings_with_wishes(recipe, side).filter_map(spelling => grouping.label_of(spelling))
  prove every label: Text {
    wished_for.has(label)
      == any place in recipe.by_hand + recipe.kept { is_under(recipe, side, place, label) }
  }

  distinct(grouping.banded() + grouping.grouped() + wished_for)
}

pub fn find_missing(recipe: Recipe, entries: [Entry], side: Side) -> List<Missing> {
  spec grouping = recipe.grouping(side)
  claim every label: Text {
    (any missing in result { missing.label == label })
      == (is_relied_on(recipe, side, label) and not is_in_counts(grouping, entries, side, label))
  }

  // A cell that's hidden or kept never loses its counts without a word.
  claim every place in recipe.by_hand + recipe.kept {
    if side.spelling_at(place) is some(spelling) and not is_left_out(grouping, spelling) {
      is_in_counts(grouping, entries, side, label_for(grouping, spelling))
        or any missing in result { missing.label == label_for(grouping, spelling) }
    }
  }

  relied_on = labels_relied_on(recipe, side)
  if relied_on.is_empty() { return [] }
  here = labels_in_counts(recipe.grouping(side), entries, side)
  hidden = cells_by_label(recipe, :hide, side)
  kept = cells_by_label(recipe, :keep, side)
  relied_on.filter(label => not here.has(label)).map(label => Missing {
    side,
    label,
    band: recipe.membership(side).bands.get(label),
    group: recipe.membership(side).groups.get(label),
    hidden: distinct(hidden.get(label) else []),
    kept: distinct(kept.get(label) else []),
  })
}

fn cells_by_label(recipe: Recipe, wish: Wish, side: Side) -> Map<Text, List<Text>> {
  var cells = Map<Text, List<Text>>()
  for place in recipe.cells(wish) {
    label = label_at(recipe, side, place) else continue
    row = label_at(recipe, :rows, place) else place.down().heading()
    column = label_at(recipe, :columns, place) else place.across().heading()
    cells.get_or_insert(label, []).push("{row} / {column}")
  }

  cells
}

fn label_at(recipe: Recipe, side: Side, place: Place) -> Text? {
  recipe.grouping(side).label_of(try side.spelling_at(place))
}

pub fn Missing.notice(self) -> Text {
  var notice = "{@label} is missing"
  if @band is some(band) { notice += " from the band “{band}”" }
  if @group is some(group) {
    notice += " {if @band is none { "from" } else { "in" }} the group “{group}”"
  }

  "{notice}{and_has(@hidden, "hidden by hand")}{and_has(@kept, "kept visible")}."
}

fn and_has(cells: [Text], how: Str) -> Text {
  if cells.is_empty() { return "" }
  how_many: Text = if cells.size == 1 { "a cell" } else { "{cells.size} cells" }
  ", and has {how_many} {how}: {cells.join(", ")}"
}

// Takes labels out of their bands and groups, and releases their cells.
pub fn forget(edit recipe: Recipe, side: Side, labels: Set<Text>) {
  claim every label in labels { not is_relied_on(recipe, side, label) }

  // No other choice is lost.
  claim agree_beyond(side, recipe, old recipe)
  claim identical(recipe.grouping(side).fates, (old recipe).grouping(side).fates)
  claim every wish: Wish {
    every place: Place {
      recipe.cells(wish).has(place)
        == ((old recipe).cells(wish).has(place)
          and not any label in labels { is_under(old recipe, side, place, label) })
    }
  }

  claim every label: Text {
    labels.has(label)
      or is_listed_alike((old recipe).membership(side), recipe.membership(side), label)
  }

  recipe.by_hand = recipe.by_hand.filter(place => not is_under_any(recipe, side, place, labels))
  recipe.kept = recipe.kept.filter(place => not is_under_any(recipe, side, place, labels))
  recipe.membership(side).unlist(labels)
}

fn is_under_any(recipe: Recipe, side: Side, place: Place, labels: Set<Text>) -> Bool {
  label_at(recipe, side, place) is some(label) and labels.has(label)
}
