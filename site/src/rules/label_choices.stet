// What someone can choose for a label: to rename it, map it, accept it as it is, leave it out or
// bring it back.
import ./grouping { Fate, Grouping }
import ./labels { is_in_counts, labels_in_counts }
import ./meaning { category_for, is_left_out, is_mapped_to, is_spelling_of, label_for }
import ./membership { Membership, is_listed_alike }
import ./missing { is_relied_on, is_under, labels_relied_on }
import ./names { is_taken }
import ./recipe { Recipe, Side, agree_beyond }
import ./spellings { is_known, is_pasted, spellings_of_label }
import ./tally { Entry }
import ./wishes { share_among }

// Answers “Count it as”. A name that some label has, even a missing label or this one, maps it
// to that label. Any other name renames it. Returns false if the name is another band's.
pub fn relabel(edit recipe: Recipe, entries: [Entry], side: Side, label: Str, name: Str) -> Bool {
  spec is_mapping = is_label(old recipe, entries, side, name)
  claim result == (is_mapping or not is_other_band((old recipe).membership(side), label, name))
  claim if not result { identical(recipe, old recipe) }
  claim if is_mapping { maps(old recipe, recipe, entries, side, label, name) }
  claim if result and not is_mapping { renames(old recipe, recipe, entries, side, label, name) }

  if labels_in_counts(recipe.grouping(side), entries, side).has(name) {
    map_label(edit recipe, entries, side, label, name)
  } else if labels_relied_on(recipe, side).has(name) {
    map_to_missing_label(edit recipe, entries, side, label, name)
  } else {
    return rename_label(edit recipe, entries, side, label, name)
  }

  true
}

// Gives a label a name that no label has. Returns false if it's another band's.
fn rename_label(edit recipe: Recipe, entries: [Entry], side: Side, label: Str, name: Str) -> Bool {
  proved require not is_label(recipe, entries, side, name)
  spec before = (old recipe).grouping(side)
  claim result == not is_other_band(before.membership(), label, name)
  claim if not result { identical(recipe, old recipe) }
  claim if result { renames(old recipe, recipe, entries, side, label, name) }

  if is_other_band(recipe.membership(side), label, name) { return false }
  spellings = spellings_of_label(recipe, entries, side, label)
  edit grouping = recipe.grouping(side)
  grouping.membership().list_new_name(label, name)
  hand_over(edit grouping, spellings, label, name)

  // Only a label that's in no band changes its category, and no other has the old or the new name.
  spec renamed: Text = before.membership().band_of(label) else name
  prove every spelling: Text {
    if is_pasted_and_included(before, entries, side, spelling) {
      if label_for(before, spelling) == label {
        category_for(grouping, spelling) == renamed
      } else {
        category_for(grouping, spelling) == category_for(before, spelling)
      }
    }
  }

  prove every spelling: Text {
    if is_pasted_and_included(before, entries, side, spelling)
        and label_for(before, spelling) != label {
      (category_for(before, spelling) == renamed)
        == (category_for(before, spelling) == before.membership().category_of_label(label))
    }
  }

  true
}

// Adds a label's counts to those of `target`, whose band and group it then shares.
fn map_label(edit recipe: Recipe, entries: [Entry], side: Side, label: Str, target: Str) {
  claim maps(old recipe, recipe, entries, side, label, target)

  spellings = spellings_of_label(recipe, entries, side, label)
  edit grouping = recipe.grouping(side)

  // A label that was only renamed has its band and its group under the name that it's losing.
  if spellings is [only] and only != label and only != target {
    grouping.membership().record_ways_back(label, spellings, grouping.labels_mapped_to())
  }

  hand_over(edit grouping, spellings, label, target)
}

fn map_to_missing_label(
  edit recipe: Recipe,
  entries: [Entry],
  side: Side,
  label: Str,
  target: Str,
) {
  proved require is_relied_on(recipe, side, target)
  claim maps(old recipe, recipe, entries, side, label, target)

  is_unrecorded = not recipe.grouping(side).labels_mapped_to().has(target)
  map_label(edit recipe, entries, side, label, target)

  // Its own spelling is recorded, or unmapping would take the target for a new name.
  if is_unrecorded { recipe.grouping(side).count_as([target], target) }
}

// Answers “Keep” on a likely stray. The label stays as it is, and isn't raised again, since each of
// its spellings then has a fate.
pub fn accept_stray(edit recipe: Recipe, entries: [Entry], side: Side, label: Str) {
  claim maps(old recipe, recipe, entries, side, label, label)

  spellings = spellings_of_label(recipe, entries, side, label)
  hand_over(edit recipe.grouping(side), spellings, label, label)
}

// Each of its spellings can be brought back to its band, its group and its hidden or kept cells.
pub fn leave_label_out(edit recipe: Recipe, entries: [Entry], side: Side, label: Str) {
  claim settles(old recipe, recipe, entries, side, label, :left_out)
  claim agree_beyond(side, recipe, old recipe)
  claim every place in (old recipe).by_hand { recipe.by_hand.has(place) }
  claim every place in (old recipe).kept { recipe.kept.has(place) }

  spellings = spellings_of_label(recipe, entries, side, label)
  recipe.by_hand = share_among(recipe.by_hand, side, spellings)
  recipe.kept = share_among(recipe.kept, side, spellings)
  edit grouping = recipe.grouping(side)
  grouping.leave_out(spellings)
  grouping.membership().record_ways_back(label, spellings, grouping.labels_mapped_to())
  free_name(edit grouping.membership(), label, spellings)
}

// Makes a spelling that's mapped or left out a label of its own again. Returns false if another
// label, even a missing one, or a band has taken its name.
pub fn restore(edit recipe: Recipe, entries: [Entry], side: Side, spelling: Str) -> Bool {
  if labels_in_counts(recipe.grouping(side), entries, side).has(spelling) { return false }
  if labels_relied_on(recipe, side).has(spelling) { return false }

  // A label with no other spelling was only renamed, so it stays where it is under its old name.
  if recipe.grouping(side).label_of(spelling) is some(label)
      and spellings_of_label(recipe, entries, side, label).all(other => other == spelling) {
    return rename_label(edit recipe, entries, side, label, spelling)
  }

  // Unless it has a band of its own, it would fall into any band that has its name.
  edit grouping = recipe.grouping(side)
  if grouping.membership().has_band(spelling) and not grouping.membership().has_band_for(spelling) {
    return false
  }

  grouping.count_as([spelling], spelling)
  grouping.membership().follow_way_back(spelling)
  true
}

// Has the spellings of `label` count as `name`.
fn hand_over(edit grouping: Grouping, spellings: [Text], label: Str, name: Str) {
  // A spelling that counts as itself isn't away, so it needs no way back.
  if spellings.has(name) { grouping.membership().drop_set_aside(name) }
  if label != name { free_name(edit grouping.membership(), label, spellings) }
  grouping.count_as(spellings, name)
}

// A name that a label loses stays listed only as the way back of a spelling of that name.
fn free_name(edit membership: Membership, label: Str, spellings: [Text]) {
  if not spellings.has(label) { membership.unlist(Set.of([label])) }
}

// Whether the name is taken by a band that the label isn't in.
fn is_other_band(membership: Membership, label: Str, name: Str) -> Bool {
  own = membership.category_of_label(label)
  is_taken(name, membership.band_names().filter(band => band != own))
}

// The counts have a label of this name, or a choice relies on one.
spec fn is_label(recipe: Recipe, entries: [Entry], side: Side, name: Text) -> Bool {
  is_in_counts(recipe.grouping(side), entries, side, name) or is_relied_on(recipe, side, name)
}

// The label gets the band and the group that `target` had.
spec fn maps(
  before: Recipe,
  after: Recipe,
  entries: [Entry],
  side: Side,
  label: Text,
  target: Text,
) -> Bool {
  (was, now) = (before.membership(side), after.membership(side))
  relabels(before, after, entries, side, label, target)
    and now.category_of_label(target) == was.category_of_label(target)
    and now.groups.get(target) == was.groups.get(target)
}

// The label stays in its group. No count changes, since just the same spellings share a category.
spec fn renames(
  before: Recipe,
  after: Recipe,
  entries: [Entry],
  side: Side,
  label: Text,
  name: Text,
) -> Bool {
  relabels(before, after, entries, side, label, name)
    and after.membership(side).groups.get(name) == before.membership(side).groups.get(label)
    and have_same_categories(before.grouping(side), after.grouping(side), entries, side)
}

// The label's spellings count as `name`, and its cells that are hidden or kept go with it, however
// they were spelled. No other choice changes.
spec fn relabels(
  before: Recipe,
  after: Recipe,
  entries: [Entry],
  side: Side,
  label: Text,
  name: Text,
) -> Bool {
  was = before.grouping(side)
  settles(before, after, entries, side, label, :counts_as(name))
    and (every place in after.by_hand + after.kept {
      if is_under(before, side, place, label) { is_under(after, side, place, name) }
    })
    and after.by_hand == before.by_hand
    and after.kept == before.kept
    and agree_beyond(side, after, before)
    and every other: Text {
      other == label
        or other == name
        or (is_spelling_of(was, other, label) and not is_mapped_to(was, other))
        or is_listed_alike(was.membership(), after.membership(side), other)
    }
}

// Every spelling of the label gets this fate, whether or not it's in these counts, and no other
// does, unless it meant that already.
spec fn settles(
  before: Recipe,
  after: Recipe,
  entries: [Entry],
  side: Side,
  label: Text,
  fate: Fate,
) -> Bool {
  (was, now) = (before.grouping(side), after.grouping(side))
  every spelling: Text {
    if is_known(before, entries, side, spelling) and is_spelling_of(was, spelling, label) {
      now.fates.get(spelling) == fate
    } else {
      now.fates.get(spelling) == was.fates.get(spelling)
        or (is_spelling_of(was, spelling, spelling)
          and fate == :counts_as(spelling)
          and now.fates.get(spelling) == fate)
    }
  }
}

spec fn have_same_categories(
  before: Grouping,
  after: Grouping,
  entries: [Entry],
  side: Side,
) -> Bool {
  every a: Text {
    every b: Text {
      if is_pasted_and_included(before, entries, side, a)
          and is_pasted_and_included(before, entries, side, b) {
        (category_for(after, a) == category_for(after, b))
          == (category_for(before, a) == category_for(before, b))
      }
    }
  }
}

spec fn is_pasted_and_included(
  grouping: Grouping,
  entries: [Entry],
  side: Side,
  spelling: Text,
) -> Bool {
  is_pasted(entries, side, spelling) and not is_left_out(grouping, spelling)
}
