// How the rows, or the columns, get their names. Each pasted *spelling* counts as a *label*, and
// each label is a *category* of the table, unless it has been merged with others into a *band*.
// Categories may then be put in a *group*, which keeps them in the table and adds their subtotal.
import json { Json }
import unicode
import ./axis { Groups }
import ./meaning {
  category_for, group_for, is_grouped, is_left_out, is_mapped_to, is_member, label_for, last_label_in, waits_for,
}

pub type Fate = counts_as(Text) | left_out
pub Fate is Json

// The maps hold only what someone has chosen. Each is looked up once, so there are no chains to
// follow, and nobody can be counted in two categories. A band or a group also lists spellings that
// are left out or mapped away, so that they can come back to it.
pub data Grouping {
  fates: Map<Text, Fate> = Map(),
  // The labels that other spellings are mapped to, and that have been pasted under their own names
  // too. Any other such label got its name by renaming.
  own_spellings: Set<Text> = Set(),
  // Each band's labels are in the order that a suggested name gives them.
  bands: Map<Text, Text> = Map(),
  // The names of bands that the page suggested. Any other was typed.
  suggested: Set<Text> = Set(),
  // Each label's group. The labels of a band all have the same.
  groups: Map<Text, Text> = Map(),
  // The group that a left-out spelling comes back to, if another label has had its name since.
  groups_set_aside: Map<Text, Text> = Map(),
}

pub Grouping is Json

pub fn is_name_for_total(name: Str) -> Bool {
  lower = name.lower_ascii()

  // This runs for every count, so most names should be settled without splitting them.
  if not lower.contains("total") { return lower == "all" }
  words = unicode.split_where(lower, c => not unicode.is_letter(c) and not unicode.is_digit(c))
  words.any(word => word is "total" | "totals" | "subtotal" | "subtotals")
}

// A pasted total is left out unless someone says otherwise, since it would count everyone twice.
pub fn Grouping.label_of(self, spelling: Str) -> Text? {
  claim (result is none) == is_left_out(self, spelling)
  claim if result is some(label) { label == label_for(self, spelling) }

  match @fates.get(spelling) {
    some(:counts_as(label)) => label
    some(:left_out) => none
    none => if is_name_for_total(spelling) { none } else { spelling }
  }
}

pub fn Grouping.category_of_label(self, label: Str) -> Text { @bands.get(label) else label }

pub fn Grouping.category_of(self, spelling: Str) -> Text? {
  claim (result is none) == is_left_out(self, spelling)
  claim if result is some(category) { category == category_for(self, spelling) }

  @category_of_label(try @label_of(spelling))
}

pub fn Grouping.has_band(self, name: Str) -> Bool { @bands.any((_, band) => band == name) }

// A label that was pasted with a band's name is in that band too.
pub fn Grouping.band_of(self, label: Str) -> Text? {
  category = @category_of_label(label)
  if @has_band(category) { category } else { none }
}

// The labels that are in bands, even if these counts don't have them.
pub fn Grouping.members(self) -> List<Text> {
  claim every label: Text { result.has(label) == is_member(self, label) }

  @labels_among(@bands.keys())
}

// The same, for groups.
pub fn Grouping.grouped(self) -> List<Text> {
  claim every label: Text { result.has(label) == is_grouped(self, label) }

  @labels_among(@groups.keys())
}

fn Grouping.labels_among(self, names: [Text]) -> List<Text> {
  mapped_to = @labels_mapped_to()
  names.filter(name => @label_of(name) == name or mapped_to.has(name))
}

pub fn Grouping.labels_mapped_to(self) -> Set<Text> {
  claim every label: Text { result.has(label) == is_mapped_to(self, label) }

  var labels = Set<Text>()
  for _, fate in @fates {
    if fate is :counts_as(label) { _ = labels.add(label) }
  }

  labels
}

pub fn Grouping.waiting_for(self, band: Text) -> List<Text> {
  claim every spelling: Text { result.has(spelling) == waits_for(self, spelling, band) }

  mapped_to = @labels_mapped_to()
  @bands.keys().filter(
    name => @bands.get(name) == band and @label_of(name) is none and not mapped_to.has(name)
  )
}

pub fn Grouping.count_as(edit self, spellings: [Text], label: Str) {
  claim every spelling in spellings { @label_of(spelling) == label }
  claim every spelling in spellings { @fates.get(spelling) == Fate.counts_as(label) }
  claim changes_only_fates(old self, self, spellings)

  for spelling in spellings { @fates[spelling] = :counts_as(label) }
}

pub fn Grouping.leave_out(edit self, spellings: [Text]) {
  claim every spelling in spellings { is_left_out(self, spelling) }
  claim every spelling in spellings { @fates.get(spelling) == Fate.left_out }
  claim changes_only_fates(old self, self, spellings)

  for spelling in spellings { @fates[spelling] = :left_out }
}

// Gives `heir` the band and the group of `label`, or none, whatever that name once had.
pub fn Grouping.pass_on(edit self, label: Str, heir: Str) {
  claim @bands.get(heir) == old @band_of(label) and @groups.get(heir) == (old @groups).get(label)
  claim changes_only_labels(old self, self, [heir])

  if @groups.get(label) is some(group) {
    @groups[heir] = group
  } else {
    @groups.retain((other, _) => other != heir)
  }

  band = @band_of(label) else return @bands.retain((other, _) => other != heir)
  var bands = Map<Text, Text>()
  for other, its_band in @bands {
    if other != heir { bands[other] = its_band }
    if other == label { bands[heir] = band }
  }

  bands[heir] = band
  @bands = bands
}

pub fn Grouping.take_out(edit self, label: Str) {
  claim not @bands.has(label) and not @groups.has(label)
  claim changes_only_labels(old self, self, [label])

  @bands.retain((other, _) => other != label)
  @groups.retain((other, _) => other != label)
}

pub fn Grouping.merge(edit self, labels: [Text], band: Str, is_suggested: Bool = false) {
  claim every label in labels { @category_of_label(label) == band }
  claim @suggested.has(band) == is_suggested
  claim identical(@fates, old @fates) and identical(@groups, old @groups)

  // A band is never broken up, even if some of its labels aren't in the table for now.
  claim every label: Text {
    if labels.has(label) or is_in_band_with(old self, label, labels) {
      @bands.get(label) == band
    } else {
      @bands.get(label) == (old @bands).get(label)
    }
  }

  // A Map keeps a key's place, so each label is taken out and then added in its turn.
  merged = @whole_categories(labels)
  @bands.retain((label, _) => not merged.has(label))
  for label in merged {
    invariant every other: Text {
      if not merged.has(other) { @bands.get(other) == (old @bands).get(other) }
    }

    invariant every other in merged { _rest.has(other) or @bands.get(other) == band }

    @bands[label] = band
  }

  if is_suggested { _ = @suggested.add(band) } else { _ = @suggested.swap_remove(band) }
}

pub fn Grouping.groups_of_categories(self) -> Groups {
  claim every category: Text { result.get(category) == group_for(self, category) }

  var found = copy @groups
  listed = @bands.entry_list()
  for at, entry in listed {
    invariant every category: Text {
      found.get(category) == @groups.get(last_label_in(listed[..at], category))
    }

    if @groups.get(entry.key) is some(group) {
      found[entry.value] = group
    } else {
      _ = found.swap_remove(entry.value)
    }
  }

  found
}

// Moves labels into a group, or out of any, and takes the rest of their bands along.
pub fn Grouping.move(edit self, labels: [Text], group: Text?) {
  claim identical(self, Grouping { ..old self, groups: @groups })
  claim every label: Text {
    if labels.has(label) or is_in_band_with(old self, label, labels) {
      @groups.get(label) == group
    } else {
      @groups.get(label) == (old @groups).get(label)
    }
  }

  moved = @whole_categories(labels)
  name = group else return @groups.retain((label, _) => not moved.has(label))
  for label in moved { @groups[label] = name }
}

// These labels and the rest of their bands, one category after another.
fn Grouping.whole_categories(self, labels: [Text]) -> Set<Text> {
  claim every label: Text {
    result.has(label) == (labels.has(label) or is_in_band_with(self, label, labels))
  }

  categories = Set.of(labels.map(label => @category_of_label(label)))
  var found = @labels_in_bands_with(labels) + labels
  found.sort_by(label => categories.position(@category_of_label(label)) else panic("it's in one"))
  Set.of(found)
}

fn Grouping.labels_in_bands_with(self, labels: [Text]) -> List<Text> {
  claim every label: Text { result.has(label) == is_in_band_with(self, label, labels) }

  categories = Set.of(labels.map(label => @category_of_label(label)))
  var found = List<Text>()
  for label, band in @bands {
    if categories.has(band) { found.push(label) }
  }

  found
}

spec fn is_in_band_with(grouping: Grouping, label: Text, others: [Text]) -> Bool {
  any other in others {
    grouping.bands.get(label) == grouping.category_of_label(other)
  }
}

pub fn Grouping.split(edit self, band: Str) {
  claim identical(@fates, old @fates) and identical(@groups, old @groups)
  claim every label: Text {
    if (old @bands).get(label) == band {
      not @bands.has(label)
    } else {
      @bands.get(label) == (old @bands).get(label)
    }
  }

  @bands.retain((_, name) => name != band)
}

// Gives a band another of the page's own names.
pub fn Grouping.suggest_name(edit self, band: Str, name: Str) {
  claim identical(@fates, old @fates) and identical(@groups, old @groups)
  claim every label: Text {
    @bands.get(label)
      == if (old @bands).get(label) == band { some(name) } else { (old @bands).get(label) }
  }

  for label in @bands.keys() {
    if @bands[label] == band { @bands[label] = name }
  }

  _ = @suggested.swap_remove(band)
  _ = @suggested.add(name)
}

spec fn changes_only_fates(before: Grouping, after: Grouping, spellings: [Text]) -> Bool {
  identical(after.bands, before.bands)
    and identical(after.groups, before.groups)
    and every other: Text {
      spellings.has(other) or after.fates.get(other) == before.fates.get(other)
    }
}

spec fn changes_only_labels(before: Grouping, after: Grouping, labels: [Text]) -> Bool {
  identical(after.fates, before.fates) and every other: Text {
    labels.has(other)
      or (after.bands.get(other) == before.bands.get(other)
        and after.groups.get(other) == before.groups.get(other))
  }
}
