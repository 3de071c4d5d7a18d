// How groups are named, renamed and dissolved.
import ./grid { Place }
import ./grouping { Grouping, differ_only_in_groups }
import ./labels { labels_in_counts }
import ./meaning { has_group }
import ./names { is_taken, problem_with_name }
import ./recipe { Recipe, Side, Wish, agree_beyond, differ_only_in }
import ./tally { Entry }

pub fn problem_with_group(name: Str, others: [Text]) -> Text? {
  if is_taken(name, others) { "“{name}” is another group's name." } else { problem_with_name(name) }
}

pub fn rename_group(edit recipe: Recipe, side: Side, group: Text, name: Text) {
  spec before = (old recipe).membership(side)
  claim changes_only_groups(side, old recipe, recipe)
  claim every label: Text {
    recipe.membership(side).groups.get(label)
      == if before.groups.get(label) == group { some(name) } else { before.groups.get(label) }
  }

  // Its subtotals that are hidden or kept go with it, and no other cell is lost.
  claim every wish: Wish {
    every place in (old recipe).cells(wish) {
      if side.group_at(place) != group {
        recipe.cells(wish).has(place)
      } else if side == :rows {
        recipe.cells(wish).has(Place(:subtotal(name), place.across()))
      } else {
        recipe.cells(wish).has(Place(place.down(), :subtotal(name)))
      }
    }
  }

  recipe.membership(side).rename_group(group, name)
  recipe.by_hand = recipe.by_hand.map(place => renamed(place, side, group, name))
  recipe.kept = recipe.kept.map(place => renamed(place, side, group, name))
}

fn renamed(place: Place, side: Side, group: Text, name: Text) -> Place {
  if side.group_at(place) != group { return place }
  if side == :rows {
    Place { ..place, row_group: name }
  } else {
    Place { ..place, column_group: name }
  }
}

pub fn dissolve(edit recipe: Recipe, side: Side, group: Text) {
  spec before = (old recipe).membership(side)
  claim changes_only_groups(side, old recipe, recipe)
  claim recipe.by_hand == (old recipe).by_hand and recipe.kept == (old recipe).kept
  claim every label: Text {
    recipe.membership(side).groups.get(label)
      == if before.groups.get(label) == group { none } else { before.groups.get(label) }
  }

  recipe.membership(side).dissolve(group)
}

spec fn changes_only_groups(side: Side, before: Recipe, after: Recipe) -> Bool {
  agree_beyond(side, before, after)
    and differ_only_in_groups(after.grouping(side), before.grouping(side))
}

// Catches up with changes to the choices or the counts. A label that's pasted with a band's name
// joins that band's group, and a group that's gone has no subtotal to hide or to keep.
pub fn with_true_groups(take recipe: Recipe, entries: [Entry]) -> Recipe {
  claim differ_only_in_groups(result.rows, (old recipe).rows)
  claim differ_only_in_groups(result.columns, (old recipe).columns)
  claim (result.is_swapped, result.threshold, result.totals)
    == old (recipe.is_swapped, recipe.threshold, recipe.totals)
  claim every wish: Wish {
    every place: Place {
      result.cells(wish).has(place)
        == ((old recipe).cells(wish).has(place) and has_its_groups(result, place))
    }
  }

  join_bands(edit recipe.rows, entries, :rows)
  join_bands(edit recipe.columns, entries, :columns)
  release_lost_subtotals(edit recipe, :hide)
  release_lost_subtotals(edit recipe, :keep)
  recipe
}

spec fn has_its_groups(recipe: Recipe, place: Place) -> Bool {
  (if place.row_group is some(group) { has_group(recipe.rows, group) })
    and if place.column_group is some(group) { has_group(recipe.columns, group) }
}

fn join_bands(edit grouping: Grouping, entries: [Entry], side: Side) {
  claim differ_only_in_groups(grouping, old grouping)

  if grouping.membership().groups.is_empty() or grouping.membership().bands.is_empty() { return }
  pasted = labels_in_counts(grouping, entries, side)
  of_categories = grouping.groups_of_categories()
  for label in pasted {
    group = of_categories.get(grouping.membership().category_of_label(label))
    if grouping.membership().groups.get(label) != group {
      grouping.membership().move([label], group)
    }
  }
}

fn release_lost_subtotals(edit recipe: Recipe, wish: Wish) {
  claim differ_only_in(wish, recipe, old recipe)
  claim every place: Place {
    recipe.cells(wish).has(place)
      == ((old recipe).cells(wish).has(place) and has_its_groups(recipe, place))
  }

  if recipe.cells(wish).is_empty() { return }
  rows = Set.of(recipe.rows.membership().group_names())
  columns = Set.of(recipe.columns.membership().group_names())
  left = recipe.cells(wish).filter(
    place => not (place.row_group is some(group) and not rows.has(group))
      and not (place.column_group is some(group) and not columns.has(group))
  )
  recipe.cells(wish) = left
}
