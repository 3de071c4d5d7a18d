// The labels that the counts have, once their spellings are mapped.
import unicode
import ./by_hand { shared, spellings_by_hand }
import ./grouping { Fate, Grouping, is_name_for_total }
import ./meaning { category_for, is_left_out, is_mapped_to, is_recorded, is_spelling_of, label_for }
import ./missing { is_relied_on, is_under, labels_relied_on }
import ./recipe { Recipe, Side, agree_beyond }
import ./tally { Entry }

// `sum` is its total in the table, and `uses` is how many of its counts aren't zero.
pub data Label { key name: Text, spellings: List<Text> = [], sum: Int = 0, uses: Int = 0 }

pub fn labels_of(entries: [Entry], recipe: Recipe, side: Side) -> List<Label> {
  var labels = Map<Text, Label>()
  for entry in entries {
    spelling = side.spelling_in(entry)
    name = recipe.grouping(side).label_of(spelling) else continue
    edit label = labels.get_or_insert(name, Label { name })
    if not label.spellings.has(spelling) { label.spellings.push(spelling) }
    if recipe.grouping(side.other()).label_of(side.other().spelling_in(entry)) is none { continue }
    label.sum += entry.count
    if entry.count > 0 { label.uses += 1 }
  }

  labels.values()
}

pub spec fn is_pasted(entries: [Entry], side: Side, spelling: Text) -> Bool {
  any entry in entries {
    spelling == if side == :rows { entry.row } else { entry.column }
  }
}

pub fn spellings_of(entries: [Entry], side: Side) -> List<Text> {
  claim every spelling: Text { result.has(spelling) == is_pasted(entries, side, spelling) }

  tally.distinct(entries.map(entry => side.spelling_in(entry)))
}

pub spec fn is_in_counts(grouping: Grouping, entries: [Entry], side: Side, label: Text) -> Bool {
  any spelling: Text {
    is_pasted(entries, side, spelling) and is_spelling_of(grouping, spelling, label)
  }
}

pub fn labels_in_counts(grouping: Grouping, entries: [Entry], side: Side) -> Set<Text> {
  claim every label: Text {
    result.has(label) == is_in_counts(grouping, entries, side, label)
  }

  Set.of(spellings_of(entries, side).filter_map(spelling => grouping.label_of(spelling)))
}

pub fn left_out_of(entries: [Entry], recipe: Recipe, side: Side) -> List<Text> {
  spellings_of(entries, side).filter(spelling => recipe.grouping(side).label_of(spelling) is none)
}

// A spelling is *stranded* if it's kept, but each of its counts goes with a label on the other side
// that's left out. So it isn't in the table either.
pub fn stranded_of(entries: [Entry], recipe: Recipe, side: Side) -> List<Text> {
  var paired = Set<Text>()
  for entry in entries {
    if recipe.grouping(side.other()).label_of(side.other().spelling_in(entry)) is none { continue }
    _ = paired.add(side.spelling_in(entry))
  }

  unpaired = spellings_of(entries, side).filter(spelling => not paired.has(spelling))
  unpaired.filter(spelling => recipe.grouping(side).label_of(spelling) is not none)
}

// Counts a label as another, even a missing one, whose band and group it then shares. Any other
// name just renames it. Returns false if that name is another band's.
pub fn relabel(edit recipe: Recipe, entries: [Entry], side: Side, label: Str, name: Str) -> Bool {
  spec before = (old recipe).grouping(side)
  spec is_mapping =
    is_in_counts(before, entries, side, name) or is_relied_on(old recipe, side, name)
  claim result == (is_mapping or not is_taken(before, label, name))
  claim if not result { identical(recipe, old recipe) }
  claim if result {
    settles(old recipe, recipe, entries, side, label, :counts_as(name))
  }

  claim if is_mapping {
    recipe.membership(side).category_of_label(name) == before.membership.category_of_label(name)
  }

  // A new name changes no count, since just the same spellings share a category.
  claim if not is_mapping { groups_alike(before, recipe.grouping(side), entries, side) }

  claim if result {
    recipe.membership(side).groups.get(name)
      == before.membership.groups.get(if is_mapping { name } else { label })
  }

  // The label's cells that are hidden or kept go with it, however they were spelled.
  claim every place in recipe.by_hand + recipe.kept {
    if result and is_under(old recipe, side, place, label) { is_under(recipe, side, place, name) }
  }

  // No other choice changes.
  claim recipe.by_hand == (old recipe).by_hand and recipe.kept == (old recipe).kept
  claim agree_beyond(side, recipe, old recipe)
  claim every other: Text {
    other == label
      or other == name
      or (is_spelling_of(before, other, label) and not is_mapped_to(before, other))
      or (recipe.membership(side).bands.get(other) == before.membership.bands.get(other)
        and recipe.membership(side).groups.get(other) == before.membership.groups.get(other))
  }

  var spellings = spellings_of_label(recipe, entries, side, label)
  is_here = labels_in_counts(recipe.grouping(side), entries, side).has(name)
  is_new = not is_here and not labels_relied_on(recipe, side).has(name)
  edit grouping = recipe.grouping(side)
  if is_new and is_taken(grouping, label, name) { return false }
  if is_new {
    grouping.membership.list_new_name(label, name)
  } else if spellings is [only] and only != label and only != name {
    // It was only renamed, so its band and its group are under the name that it's losing.
    grouping.membership.record_ways_back(label, spellings, grouping.labels_mapped_to())
  }

  if spellings.has(name) { grouping.membership.drop_set_aside(name) }
  if label != name and not spellings.has(label) { grouping.membership.unlist(Set.of([label])) }

  // A missing label's own spelling is recorded, or unmapping would take this for a new name.
  if not is_here and not is_new and not grouping.labels_mapped_to().has(name) {
    spellings.push(name)
  }

  grouping.count_as(spellings, name)

  // Only a label that's in no band changes its category, and no other has the old or the new name.
  spec renamed: Text = before.membership.band_of(label) else name
  prove every spelling: Text {
    if is_new and is_counted(before, entries, side, spelling) {
      if label_for(before, spelling) == label {
        category_for(grouping, spelling) == renamed
      } else {
        category_for(grouping, spelling) == category_for(before, spelling)
      }
    }
  }

  prove every spelling: Text {
    if is_new
        and is_counted(before, entries, side, spelling)
        and label_for(before, spelling) != label {
      (category_for(before, spelling) == renamed)
        == (category_for(before, spelling) == before.membership.category_of_label(label))
    }
  }

  true
}

// Each of its spellings can be brought back to its band, its group and its hidden or kept cells.
pub fn leave_label_out(edit recipe: Recipe, entries: [Entry], side: Side, label: Str) {
  claim settles(old recipe, recipe, entries, side, label, :left_out)
  claim agree_beyond(side, recipe, old recipe)
  claim every place in (old recipe).by_hand { recipe.by_hand.has(place) }
  claim every place in (old recipe).kept { recipe.kept.has(place) }

  spellings = spellings_of_label(recipe, entries, side, label)
  recipe.by_hand = shared(recipe.by_hand, side, spellings)
  recipe.kept = shared(recipe.kept, side, spellings)
  edit grouping = recipe.grouping(side)
  grouping.leave_out(spellings)
  grouping.membership.record_ways_back(label, spellings, grouping.labels_mapped_to())
  if not spellings.has(label) { grouping.membership.unlist(Set.of([label])) }
}

// Makes a spelling that's mapped or left out a label of its own again. Returns false if another
// label, even a missing one, or a band has taken its name.
pub fn restore(edit recipe: Recipe, entries: [Entry], side: Side, spelling: Str) -> Bool {
  if labels_in_counts(recipe.grouping(side), entries, side).has(spelling) { return false }
  if labels_relied_on(recipe, side).has(spelling) { return false }
  if recipe.grouping(side).label_of(spelling) is some(label)
      and spellings_of_label(recipe, entries, side, label).all(other => other == spelling) {
    return relabel(edit recipe, entries, side, label, spelling)
  }

  edit grouping = recipe.grouping(side)
  is_in_band = grouping.membership.has_band_for(spelling)
  if grouping.membership.has_band(spelling) and not is_in_band { return false }
  grouping.count_as([spelling], spelling)
  grouping.membership.follow_way_back(spelling)
  true
}

fn is_taken(grouping: Grouping, label: Str, name: Str) -> Bool {
  (own, key) = (grouping.membership.category_of_label(label), unicode.name_key(name))
  grouping.membership.band_names().any(band => band != own and unicode.name_key(band) == key)
}

// A recipe also knows spellings from other periods' counts.
pub spec fn is_known(recipe: Recipe, entries: [Entry], side: Side, spelling: Text) -> Bool {
  is_pasted(entries, side, spelling)
    or is_recorded(recipe.grouping(side), spelling)
    or any place in recipe.by_hand + recipe.kept { side.spelling_at(place) == spelling }
}

pub fn known_spellings(recipe: Recipe, entries: [Entry], side: Side) -> List<Text> {
  claim every spelling: Text {
    result.has(spelling) == is_known(recipe, entries, side, spelling)
  }

  recorded = recorded_spellings(recipe.grouping(side))
  tally.distinct(spellings_of(entries, side) + recorded + spellings_by_hand(recipe, side))
}

fn recorded_spellings(grouping: Grouping) -> List<Text> {
  claim every spelling: Text { result.has(spelling) == is_recorded(grouping, spelling) }

  // So a choice about a band reaches each of its labels, whatever the counts have.
  claim every label, _ in grouping.membership.bands {
    result.has(label) or any spelling, fate in grouping.fates {
      result.has(spelling) and fate == Fate.counts_as(label)
    }
  }

  in_bands = grouping.membership.spellings_in_bands(grouping.labels_mapped_to())
  grouping.fates.keys() + grouping.own_spellings.keys() + in_bands
}

// Later counts may have only a label's other spellings, and its own name would then pass for one
// that it got by renaming.
pub fn note_own_spellings(edit recipe: Recipe, entries: [Entry]) {
  claim identical(recipe, Recipe {
    ..old recipe,
    rows: Grouping { ..(old recipe).rows, own_spellings: recipe.rows.own_spellings },
    columns: Grouping { ..(old recipe).columns, own_spellings: recipe.columns.own_spellings },
  })

  claim every side: Side {
    every name: Text {
      recipe.grouping(side).own_spellings.has(name)
        == (is_mapped_to(recipe.grouping(side), name)
          and is_spelling_of(recipe.grouping(side), name, name)
          and (is_pasted(entries, side, name)
            or (old recipe).grouping(side).own_spellings.has(name)))
    }
  }

  recipe.rows.own_spellings = own_spellings_of(recipe.rows, entries, :rows)
  recipe.columns.own_spellings = own_spellings_of(recipe.columns, entries, :columns)
}

fn own_spellings_of(grouping: Grouping, entries: [Entry], side: Side) -> Set<Text> {
  claim every name: Text {
    result.has(name)
      == (is_mapped_to(grouping, name)
        and is_spelling_of(grouping, name, name)
        and (is_pasted(entries, side, name) or grouping.own_spellings.has(name)))
  }

  mapped_to = grouping.labels_mapped_to()
  if mapped_to.is_empty() { return Set() }
  seen = grouping.own_spellings.keys() + spellings_of(entries, side)
  Set.of(seen.filter(name => mapped_to.has(name) and grouping.label_of(name) == name))
}

fn spellings_of_label(recipe: Recipe, entries: [Entry], side: Side, label: Str) -> List<Text> {
  claim every spelling: Text {
    result.has(spelling)
      == (is_known(recipe, entries, side, spelling)
        and is_spelling_of(recipe.grouping(side), spelling, label))
  }

  known = known_spellings(recipe, entries, side)
  known.filter(spelling => recipe.grouping(side).label_of(spelling) == label)
}

// Every spelling of the label gets this fate, whether or not it's in these counts, and no other
// does, unless it meant that already.
spec fn settles(
  before: Recipe,
  after: Recipe,
  entries: [Entry],
  side: Side,
  label: Text,
  fate: Fate,
) -> Bool {
  (was, now) = (before.grouping(side), after.grouping(side))
  every spelling: Text {
    if is_known(before, entries, side, spelling) and is_spelling_of(was, spelling, label) {
      now.fates.get(spelling) == fate
    } else {
      now.fates.get(spelling) == was.fates.get(spelling)
        or (is_spelling_of(was, spelling, spelling)
          and fate == :counts_as(spelling)
          and now.fates.get(spelling) == fate)
    }
  }
}

spec fn groups_alike(before: Grouping, after: Grouping, entries: [Entry], side: Side) -> Bool {
  every a: Text {
    every b: Text {
      if is_counted(before, entries, side, a) and is_counted(before, entries, side, b) {
        (category_for(after, a) == category_for(after, b))
          == (category_for(before, a) == category_for(before, b))
      }
    }
  }
}

spec fn is_counted(grouping: Grouping, entries: [Entry], side: Side, spelling: Text) -> Bool {
  is_pasted(entries, side, spelling) and not is_left_out(grouping, spelling)
}

pub fn problem_with_name(name: Str) -> Text? {
  if name.is_empty() { return "Enter a name." }
  if is_name_for_total(name) { "Readers would take “{name}” for a total." } else { none }
}
