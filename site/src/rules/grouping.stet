// How the rows, or the columns, get their names. Each pasted *spelling* counts as a *label*, and
// each label is a *category* of the table, unless it has been merged with others into a *band*.
// Categories may then be put in a *group*, which leaves them in the table and adds their subtotal.
import format { Flat }
import json { Json }
import ./axis { Groups }
import ./meaning {
  category_for, group_for, is_banded, is_grouped, is_left_out, is_mapped_to, label_for,
  last_label_in, waits_for,
}
import ./membership { Membership, have_same_bands }
import ./names { is_name_for_total }

pub type Fate = counts_as(Text) | left_out
pub Fate is Json

// It holds only what someone has chosen. A spelling's label and a label's band are each looked up
// once, so there are no chains to follow, and nobody can be counted in two categories.
pub data Grouping {
  fates: Map<Text, Fate> = Map(),
  // The labels that other spellings are mapped to, and that have been pasted under their own names
  // too. Any other such label got its name by renaming.
  own_spellings: Set<Text> = Set(),
  // `Flat` has a recipe's file give its fields beside the two above.
  flat_membership: Flat<Membership> = Flat(Membership()),
}

pub Grouping is Json

pub fn Grouping.membership(self) -> edit Membership { @flat_membership.value }

// A pasted total is left out unless someone says otherwise, since it would count everyone twice.
pub fn Grouping.label_of(self, spelling: Str) -> Text? {
  claim (result is none) == is_left_out(self, spelling)
  claim if result is some(label) { label == label_for(self, spelling) }

  match @fates.get(spelling) {
    some(:counts_as(label)) => label
    some(:left_out) => none
    none => if is_name_for_total(spelling) { none } else { spelling }
  }
}

pub fn Grouping.category_of(self, spelling: Str) -> Text? {
  claim (result is none) == is_left_out(self, spelling)
  claim if result is some(category) { category == category_for(self, spelling) }

  @membership().category_of_label(try @label_of(spelling))
}

// The labels that are in bands, even if these counts don't have them.
pub fn Grouping.banded(self) -> List<Text> {
  claim every label: Text { result.has(label) == is_banded(self, label) }

  @labels_among(@membership().bands.keys())
}

// The same, for groups.
pub fn Grouping.grouped(self) -> List<Text> {
  claim every label: Text { result.has(label) == is_grouped(self, label) }

  @labels_among(@membership().groups.keys())
}

fn Grouping.labels_among(self, names: [Text]) -> List<Text> {
  mapped_to = @labels_mapped_to()
  names.filter(name => @label_of(name) == name or mapped_to.has(name))
}

pub fn Grouping.labels_mapped_to(self) -> Set<Text> {
  claim every label: Text { result.has(label) == is_mapped_to(self, label) }

  var labels = Set<Text>()
  for _, fate in @fates {
    if fate is :counts_as(label) { _ = labels.add(label) }
  }

  labels
}

// The spellings that are left out, and would come back to this band.
pub fn Grouping.waiting_for(self, band: Text) -> List<Text> {
  claim every spelling: Text { result.has(spelling) == waits_for(self, spelling, band) }

  @membership().spellings_in_band(band, @labels_mapped_to()).filter(name => @label_of(name) is none)
}

pub fn Grouping.count_as(edit self, spellings: [Text], label: Str) {
  claim every spelling in spellings { @label_of(spelling) == label }
  claim every spelling in spellings { @fates.get(spelling) == Fate.counts_as(label) }
  claim changes_only_fates(old self, self, spellings)

  for spelling in spellings { @fates[spelling] = :counts_as(label) }
}

pub fn Grouping.leave_out(edit self, spellings: [Text]) {
  claim every spelling in spellings { is_left_out(self, spelling) }
  claim every spelling in spellings { @fates.get(spelling) == Fate.left_out }
  claim changes_only_fates(old self, self, spellings)

  for spelling in spellings { @fates[spelling] = :left_out }
}

pub fn Grouping.groups_of_categories(self) -> Groups {
  claim every category: Text { result.get(category) == group_for(self, category) }

  var found = copy @membership().groups
  listed = @membership().bands.entry_list()
  for at, entry in listed {
    invariant every category: Text {
      found.get(category) == @membership().groups.get(last_label_in(listed[..at], category))
    }

    if @membership().groups.get(entry.key) is some(group) {
      found[entry.value] = group
    } else {
      _ = found.swap_remove(entry.value)
    }
  }

  found
}

pub spec fn differ_only_in_groups(a: Grouping, b: Grouping) -> Bool {
  identical(a, Grouping { ..b, flat_membership: a.flat_membership })
    and have_same_bands(a.membership(), b.membership())
}

spec fn changes_only_fates(before: Grouping, after: Grouping, spellings: [Text]) -> Bool {
  identical(after.membership(), before.membership()) and every other: Text {
    spellings.has(other) or after.fates.get(other) == before.fates.get(other)
  }
}
