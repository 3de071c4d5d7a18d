// What a recipe means, for the claims to judge the code by. It reads the recipe's own fields, and
// mustn't call the lookups that the code uses, or one slip would change both. The two share only
// the test of whether a name is a total's, and the slots that a Place names.
import ./axis { Slot }
import ./grid { Grid, Place }
import ./grouping { Fate, Grouping }
import ./names { is_name_for_total }
import ./recipe { Recipe, Wish }
import ./tally { Entry }

// It's named as a total, and nobody has chosen what to do with it.
pub spec fn is_pasted_total(grouping: Grouping, spelling: Text) -> Bool {
  is_name_for_total(spelling) and not grouping.fates.has(spelling)
}

pub spec fn is_left_out(grouping: Grouping, spelling: Text) -> Bool {
  is_pasted_total(grouping, spelling) or grouping.fates.get(spelling) is some(:left_out)
}

pub spec fn label_for(grouping: Grouping, spelling: Text) -> Text {
  if grouping.fates.get(spelling) is some(:counts_as(label)) { label } else { spelling }
}

// A spelling is mapped first, and then its label is merged.
pub spec fn category_for(grouping: Grouping, spelling: Text) -> Text {
  label = label_for(grouping, spelling)
  if grouping.membership().bands.has(label) { grouping.membership().bands[label] } else { label }
}

// A band is in the group of its labels. Should a recipe's author have let those differ, the last
// decides.
pub spec fn group_for(grouping: Grouping, category: Text) -> Text? {
  grouping.membership().groups
    .get(last_label_in(grouping.membership().bands.entry_list(), category))
}

// A category that isn't a band is its own label.
pub spec fn last_label_in(bands: [MapEntry<Text, Text>], category: Text) -> Text {
  last = bands.last() else return category
  if last.value == category { last.key } else { last_label_in(bands[..bands.size - 1], category) }
}

pub spec fn is_spelling_of(grouping: Grouping, spelling: Text, label: Text) -> Bool {
  not is_left_out(grouping, spelling) and label_for(grouping, spelling) == label
}

// Some spelling has been mapped to this name, or renamed to it.
pub spec fn is_mapped_to(grouping: Grouping, name: Text) -> Bool {
  any _, fate in grouping.fates { fate == Fate.counts_as(name) }
}

// The spelling is left out, and would come back to this band.
pub spec fn waits_for(grouping: Grouping, spelling: Text, band: Text) -> Bool {
  is_left_out(grouping, spelling)
    and ((grouping.membership().bands.get(spelling) == band
        and not is_mapped_to(grouping, spelling))
      or grouping.membership().bands_set_aside.get(spelling)?.band == band)
}

// A band lists this label, and some spelling counts as it, whether or not that has been pasted.
pub spec fn is_banded(grouping: Grouping, label: Text) -> Bool {
  grouping.membership().bands.has(label)
    and any spelling: Text { is_spelling_of(grouping, spelling, label) }
}

pub spec fn is_grouped(grouping: Grouping, label: Text) -> Bool {
  grouping.membership().groups.has(label)
    and any spelling: Text { is_spelling_of(grouping, spelling, label) }
}

// A label is in this group, or a way back leads to it.
pub spec fn has_group(grouping: Grouping, group: Text) -> Bool {
  grouping.membership().groups.values().has(group)
    or grouping.membership().groups_set_aside.values().has(group)
}

// A name in a band is a spelling, unless a label may have got it by renaming.
pub spec fn is_recorded(grouping: Grouping, spelling: Text) -> Bool {
  grouping.fates.has(spelling)
    or grouping.own_spellings.has(spelling)
    or grouping.membership().bands_set_aside.has(spelling)
    or (grouping.membership().bands.has(spelling) and not is_mapped_to(grouping, spelling))
}

// Neither of its labels is left out.
pub spec fn is_included(entry: Entry, recipe: Recipe) -> Bool {
  not is_left_out(recipe.rows, entry.row) and not is_left_out(recipe.columns, entry.column)
}

// The entries that are included, each with its categories in place of its spellings.
pub spec fn regrouped(entries: [Entry], recipe: Recipe) -> [Entry] {
  entries.filter_map(entry => regrouped_entry(entry, recipe))
}

pub spec fn regrouped_entry(entry: Entry, recipe: Recipe) -> Entry? {
  if not is_included(entry, recipe) { return none }
  Entry {
    row: category_for(recipe.rows, entry.row),
    column: category_for(recipe.columns, entry.column),
    count: entry.count,
  }
}

// Whether a spelling counts in this category. A subtotal or the total only belongs to itself.
pub spec fn belongs_to(grouping: Grouping, spelled: Slot, slot: Slot) -> Bool {
  :category(spelling) = spelled else return slot == spelled
  not is_left_out(grouping, spelling) and slot == :category(category_for(grouping, spelling))
}

// Whether the cell at `r` and `c` holds the counts that were pasted under these spellings.
pub spec fn falls_in(recipe: Recipe, spelled: Place, grid: Grid, r: Int, c: Int) -> Bool {
  belongs_to(recipe.rows, spelled.down(), grid.rows.slots[r])
    and belongs_to(recipe.columns, spelled.across(), grid.columns.slots[c])
}

pub spec fn is_chosen(recipe: Recipe, wish: Wish, grid: Grid, r: Int, c: Int) -> Bool {
  places = if wish == :hide { recipe.by_hand } else { recipe.kept }
  any spelled in places { falls_in(recipe, spelled, grid, r, c) }
}
