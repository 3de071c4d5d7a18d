// What someone can choose for a label: to rename it, map it, leave it out or bring it back.
import ./by_hand { shared }
import ./grouping { Fate, Grouping }
import ./labels { is_in_counts, labels_in_counts }
import ./meaning { category_for, is_left_out, is_mapped_to, is_spelling_of, label_for }
import ./membership { Membership }
import ./missing { is_relied_on, is_under, labels_relied_on }
import ./names { is_taken }
import ./recipe { Recipe, Side, agree_beyond }
import ./spellings { is_known, is_pasted, spellings_of_label }
import ./tally { Entry }

// Counts a label as another, even a missing one, whose band and group it then shares. Any other
// name just renames it. Returns false if that name is another band's.
pub fn relabel(edit recipe: Recipe, entries: [Entry], side: Side, label: Str, name: Str) -> Bool {
  spec before = (old recipe).grouping(side)
  spec is_mapping =
    is_in_counts(before, entries, side, name) or is_relied_on(old recipe, side, name)
  claim result == (is_mapping or not is_another_bands_name(before.membership, label, name))
  claim if not result { identical(recipe, old recipe) }
  claim if result {
    settles(old recipe, recipe, entries, side, label, :counts_as(name))
  }

  claim if is_mapping {
    recipe.membership(side).category_of_label(name) == before.membership.category_of_label(name)
  }

  // A new name changes no count, since just the same spellings share a category.
  claim if not is_mapping { groups_alike(before, recipe.grouping(side), entries, side) }

  claim if result {
    recipe.membership(side).groups.get(name)
      == before.membership.groups.get(if is_mapping { name } else { label })
  }

  // The label's cells that are hidden or kept go with it, however they were spelled.
  claim every place in recipe.by_hand + recipe.kept {
    if result and is_under(old recipe, side, place, label) { is_under(recipe, side, place, name) }
  }

  // No other choice changes.
  claim recipe.by_hand == (old recipe).by_hand and recipe.kept == (old recipe).kept
  claim agree_beyond(side, recipe, old recipe)
  claim every other: Text {
    other == label
      or other == name
      or (is_spelling_of(before, other, label) and not is_mapped_to(before, other))
      or (recipe.membership(side).bands.get(other) == before.membership.bands.get(other)
        and recipe.membership(side).groups.get(other) == before.membership.groups.get(other))
  }

  var spellings = spellings_of_label(recipe, entries, side, label)
  is_here = labels_in_counts(recipe.grouping(side), entries, side).has(name)
  is_new = not is_here and not labels_relied_on(recipe, side).has(name)
  edit grouping = recipe.grouping(side)
  if is_new and is_another_bands_name(grouping.membership, label, name) { return false }
  if is_new {
    grouping.membership.list_new_name(label, name)
  } else if spellings is [only] and only != label and only != name {
    // It was only renamed, so its band and its group are under the name that it's losing.
    grouping.membership.record_ways_back(label, spellings, grouping.labels_mapped_to())
  }

  if spellings.has(name) { grouping.membership.drop_set_aside(name) }
  if label != name and not spellings.has(label) { grouping.membership.unlist(Set.of([label])) }

  // A missing label's own spelling is recorded, or unmapping would take this for a new name.
  if not is_here and not is_new and not grouping.labels_mapped_to().has(name) {
    spellings.push(name)
  }

  grouping.count_as(spellings, name)

  // Only a label that's in no band changes its category, and no other has the old or the new name.
  spec renamed: Text = before.membership.band_of(label) else name
  prove every spelling: Text {
    if is_new and is_counted(before, entries, side, spelling) {
      if label_for(before, spelling) == label {
        category_for(grouping, spelling) == renamed
      } else {
        category_for(grouping, spelling) == category_for(before, spelling)
      }
    }
  }

  prove every spelling: Text {
    if is_new
        and is_counted(before, entries, side, spelling)
        and label_for(before, spelling) != label {
      (category_for(before, spelling) == renamed)
        == (category_for(before, spelling) == before.membership.category_of_label(label))
    }
  }

  true
}

// Each of its spellings can be brought back to its band, its group and its hidden or kept cells.
pub fn leave_label_out(edit recipe: Recipe, entries: [Entry], side: Side, label: Str) {
  claim settles(old recipe, recipe, entries, side, label, :left_out)
  claim agree_beyond(side, recipe, old recipe)
  claim every place in (old recipe).by_hand { recipe.by_hand.has(place) }
  claim every place in (old recipe).kept { recipe.kept.has(place) }

  spellings = spellings_of_label(recipe, entries, side, label)
  recipe.by_hand = shared(recipe.by_hand, side, spellings)
  recipe.kept = shared(recipe.kept, side, spellings)
  edit grouping = recipe.grouping(side)
  grouping.leave_out(spellings)
  grouping.membership.record_ways_back(label, spellings, grouping.labels_mapped_to())
  if not spellings.has(label) { grouping.membership.unlist(Set.of([label])) }
}

// Makes a spelling that's mapped or left out a label of its own again. Returns false if another
// label, even a missing one, or a band has taken its name.
pub fn restore(edit recipe: Recipe, entries: [Entry], side: Side, spelling: Str) -> Bool {
  if labels_in_counts(recipe.grouping(side), entries, side).has(spelling) { return false }
  if labels_relied_on(recipe, side).has(spelling) { return false }
  if recipe.grouping(side).label_of(spelling) is some(label)
      and spellings_of_label(recipe, entries, side, label).all(other => other == spelling) {
    return relabel(edit recipe, entries, side, label, spelling)
  }

  edit grouping = recipe.grouping(side)
  is_in_band = grouping.membership.has_band_for(spelling)
  if grouping.membership.has_band(spelling) and not is_in_band { return false }
  grouping.count_as([spelling], spelling)
  grouping.membership.follow_way_back(spelling)
  true
}

fn is_another_bands_name(membership: Membership, label: Str, name: Str) -> Bool {
  own = membership.category_of_label(label)
  is_taken(name, membership.band_names().filter(band => band != own))
}

// Every spelling of the label gets this fate, whether or not it's in these counts, and no other
// does, unless it meant that already.
spec fn settles(
  before: Recipe,
  after: Recipe,
  entries: [Entry],
  side: Side,
  label: Text,
  fate: Fate,
) -> Bool {
  (was, now) = (before.grouping(side), after.grouping(side))
  every spelling: Text {
    if is_known(before, entries, side, spelling) and is_spelling_of(was, spelling, label) {
      now.fates.get(spelling) == fate
    } else {
      now.fates.get(spelling) == was.fates.get(spelling)
        or (is_spelling_of(was, spelling, spelling)
          and fate == :counts_as(spelling)
          and now.fates.get(spelling) == fate)
    }
  }
}

spec fn groups_alike(before: Grouping, after: Grouping, entries: [Entry], side: Side) -> Bool {
  every a: Text {
    every b: Text {
      if is_counted(before, entries, side, a) and is_counted(before, entries, side, b) {
        (category_for(after, a) == category_for(after, b))
          == (category_for(before, a) == category_for(before, b))
      }
    }
  }
}

spec fn is_counted(grouping: Grouping, entries: [Entry], side: Side, spelling: Text) -> Bool {
  is_pasted(entries, side, spelling) and not is_left_out(grouping, spelling)
}
