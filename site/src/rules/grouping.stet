// How the rows, or the columns, get their names. Each pasted *spelling* counts as a *label*, and
// each label is a *category* of the table, unless it has been merged with others into a *band*.
// Categories may then be put in a *group*, which keeps them in the table and adds their subtotal.
import json { Json }
import unicode
import ./axis { Groups }
import ./meaning {
  category_for, group_for, is_grouped, is_left_out, is_mapped_to, is_member, label_for,
  last_label_in, waits_for,
}

pub type Fate = counts_as(Text) | left_out
pub Fate is Json

// A band, and how many of the names that it lists come first.
pub data Seat { band: Text, position: Int }
pub Seat is Json

// The maps hold only what someone has chosen. Each is looked up once, so there are no chains to
// follow, and nobody can be counted in two categories. A band or a group also lists spellings that
// are left out or mapped away, so that they can come back to it.
pub data Grouping {
  fates: Map<Text, Fate> = Map(),
  // The labels that other spellings are mapped to, and that have been pasted under their own names
  // too. Any other such label got its name by renaming.
  own_spellings: Set<Text> = Set(),
  // Each band's labels are in the order that a suggested name gives them.
  bands: Map<Text, Text> = Map(),
  // The names of bands that the page suggested. Any other was typed.
  suggested: Set<Text> = Set(),
  // Each label's group. The labels of a band all have the same.
  groups: Map<Text, Text> = Map(),
  // What a spelling that's left out or mapped away comes back to, if another label has had its
  // name since.
  bands_set_aside: Map<Text, Seat> = Map(),
  groups_set_aside: Map<Text, Text> = Map(),
}

pub Grouping is Json

pub fn is_name_for_total(name: Str) -> Bool {
  lower = name.lower_ascii()

  // This runs for every count, so most names should be settled without splitting them.
  if not lower.contains("total") { return lower == "all" }
  words = unicode.split_where(lower, c => not unicode.is_letter(c) and not unicode.is_digit(c))
  words.any(word => word is "total" | "totals" | "subtotal" | "subtotals")
}

// A pasted total is left out unless someone says otherwise, since it would count everyone twice.
pub fn Grouping.label_of(self, spelling: Str) -> Text? {
  claim (result is none) == is_left_out(self, spelling)
  claim if result is some(label) { label == label_for(self, spelling) }

  match @fates.get(spelling) {
    some(:counts_as(label)) => label
    some(:left_out) => none
    none => if is_name_for_total(spelling) { none } else { spelling }
  }
}

pub fn Grouping.category_of_label(self, label: Str) -> Text { @bands.get(label) else label }

pub fn Grouping.category_of(self, spelling: Str) -> Text? {
  claim (result is none) == is_left_out(self, spelling)
  claim if result is some(category) { category == category_for(self, spelling) }

  @category_of_label(try @label_of(spelling))
}

pub fn Grouping.has_band(self, name: Str) -> Bool {
  @bands.any((_, band) => band == name) or @bands_set_aside.any((_, seat) => seat.band == name)
}

pub fn Grouping.band_names(self) -> List<Text> {
  @bands.values() + @bands_set_aside.values().map(seat => seat.band)
}

// A label that was pasted with a band's name is in that band too.
pub fn Grouping.band_of(self, label: Str) -> Text? {
  category = @category_of_label(label)
  if @has_band(category) { category } else { none }
}

// The labels that are in bands, even if these counts don't have them.
pub fn Grouping.members(self) -> List<Text> {
  claim every label: Text { result.has(label) == is_member(self, label) }

  @labels_among(@bands.keys())
}

// The same, for groups.
pub fn Grouping.grouped(self) -> List<Text> {
  claim every label: Text { result.has(label) == is_grouped(self, label) }

  @labels_among(@groups.keys())
}

fn Grouping.labels_among(self, names: [Text]) -> List<Text> {
  mapped_to = @labels_mapped_to()
  names.filter(name => @label_of(name) == name or mapped_to.has(name))
}

pub fn Grouping.labels_mapped_to(self) -> Set<Text> {
  claim every label: Text { result.has(label) == is_mapped_to(self, label) }

  var labels = Set<Text>()
  for _, fate in @fates {
    if fate is :counts_as(label) { _ = labels.add(label) }
  }

  labels
}

pub fn Grouping.waiting_for(self, band: Text) -> List<Text> {
  claim every spelling: Text { result.has(spelling) == waits_for(self, spelling, band) }

  mapped_to = @labels_mapped_to()
  listed = @bands.keys().filter(name => @bands.get(name) == band and not mapped_to.has(name))
  (listed + @set_aside_in(Set.of([band]))).filter(name => @label_of(name) is none)
}

fn Grouping.set_aside_in(self, bands: Set<Text>) -> List<Text> {
  claim every spelling: Text {
    result.has(spelling) == (@bands_set_aside.get(spelling) is some(seat) and bands.has(seat.band))
  }

  @bands_set_aside.keys()
    .filter(spelling => @bands_set_aside.get(spelling) is some(seat) and bands.has(seat.band))
}

pub fn Grouping.count_as(edit self, spellings: [Text], label: Str) {
  claim every spelling in spellings { @label_of(spelling) == label }
  claim every spelling in spellings { @fates.get(spelling) == Fate.counts_as(label) }
  claim changes_only_fates(old self, self, spellings)

  for spelling in spellings { @fates[spelling] = :counts_as(label) }
}

pub fn Grouping.leave_out(edit self, spellings: [Text]) {
  claim every spelling in spellings { is_left_out(self, spelling) }
  claim every spelling in spellings { @fates.get(spelling) == Fate.left_out }
  claim changes_only_fates(old self, self, spellings)

  for spelling in spellings { @fates[spelling] = :left_out }
}

// Gives `heir` the band and the group of `label`, or none, whatever that name once had.
fn Grouping.pass_on(edit self, label: Str, heir: Str) {
  claim @bands.get(heir) == old @band_of(label) and @groups.get(heir) == (old @groups).get(label)
  claim changes_only_labels(old self, self, [heir])

  if @groups.get(label) is some(group) {
    @groups[heir] = group
  } else {
    @groups.retain((other, _) => other != heir)
  }

  band = @band_of(label) else return @bands.retain((other, _) => other != heir)
  var bands = Map<Text, Text>()
  for other, its_band in @bands {
    if other != heir { bands[other] = its_band }
    if other == label { bands[heir] = band }
  }

  bands[heir] = band
  @bands = bands
}

// Has spellings that no longer count as `label` come back to its band and its group, or to none.
pub fn Grouping.reserve(edit self, label: Str, spellings: [Text]) {
  claim identical(@fates, old @fates)
  claim every other: Text {
    (spellings.has(other) and not is_mapped_to(self, other))
      or (@bands.get(other) == (old @bands).get(other)
        and @groups.get(other) == (old @groups).get(other))
  }

  in_use = @labels_mapped_to()
  for spelling in spellings {
    if in_use.has(spelling) {
      @set_aside(spelling, @seat_of(label), @groups.get(label))
    } else {
      @set_aside(spelling, none, none)
      @pass_on(label, spelling)
    }
  }
}

// Passes a label's band and group on to its new name. A spelling that's left out or mapped away may
// have had its own under that name.
pub fn Grouping.rename(edit self, label: Str, name: Str) {
  claim @bands.get(name) == old @band_of(label) and @groups.get(name) == (old @groups).get(label)
  claim changes_only_labels(old self, self, [name])

  seat = if @bands.has(name) { @seat_of(name) } else { none }
  group = @groups.get(name)
  @pass_on(label, name)
  if seat is not none or group is not none { @set_aside(name, seat, group) }
}

pub fn Grouping.set_aside(edit self, spelling: Str, take seat: Seat?, take group: Text?) {
  claim changes_only_labels(old self, self, [])

  _ = @bands_set_aside.swap_remove(spelling)
  @groups_set_aside.retain((other, _) => other != spelling)
  if seat is some(its_seat) { @bands_set_aside[spelling] = its_seat }
  if group is some(its_group) { @groups_set_aside[spelling] = its_group }
}

fn Grouping.seat_of(self, label: Str) -> Seat? {
  band = try @band_of(label)
  names = @names_in(band)
  Seat { band, position: names.find(label) else names.size }
}

fn Grouping.names_in(self, band: Str) -> List<Text> {
  @bands.keys().filter(name => @bands[name] == band)
}

// Gives a spelling that has its name again whatever was set aside for it.
pub fn Grouping.take_back(edit self, spelling: Str) {
  if @groups_set_aside.swap_remove(spelling) is some(group) { @groups[spelling] = group }
  seat = @bands_set_aside.swap_remove(spelling) else return
  var names = @names_in(seat.band)

  // A band that had no other label may have been given some, from another group.
  if names.first() is some(other) { @pass_on(other, spelling) }
  names.insert(seat.position.clamp(0, names.size), spelling)
  @bands.retain((_, band) => band != seat.band)
  for name in names { @bands[name] = seat.band }
}

pub fn Grouping.take_out(edit self, label: Str) {
  claim not @bands.has(label) and not @groups.has(label)
  claim changes_only_labels(old self, self, [label])

  @bands.retain((other, _) => other != label)
  @groups.retain((other, _) => other != label)
}

pub fn Grouping.merge(edit self, labels: [Text], band: Str, is_suggested: Bool = false) {
  claim every label in labels { @category_of_label(label) == band }
  claim @suggested.has(band) == is_suggested
  claim identical(@fates, old @fates) and identical(@groups, old @groups)

  // A band is never broken up, even if some of its labels aren't in the table for now.
  claim every label: Text {
    if labels.has(label) or is_in_band_with(old self, label, labels) {
      @bands.get(label) == band
    } else {
      @bands.get(label) == (old @bands).get(label)
    }
  }

  // A Map keeps a key's place, so each label is taken out and then added in its turn.
  merged = @whole_categories(labels)
  @rename_set_aside(@categories_of(labels), band)
  @bands.retain((label, _) => not merged.has(label))
  for label in merged {
    invariant every other: Text {
      if not merged.has(other) { @bands.get(other) == (old @bands).get(other) }
    }

    invariant every other in merged { _rest.has(other) or @bands.get(other) == band }

    @bands[label] = band
  }

  if is_suggested { _ = @suggested.add(band) } else { _ = @suggested.swap_remove(band) }
}

fn Grouping.rename_set_aside(edit self, bands: Set<Text>, name: Str) {
  claim identical(self, Grouping { ..old self, bands_set_aside: @bands_set_aside })

  for spelling in @set_aside_in(bands) { @bands_set_aside[spelling].band = name }
}

fn Grouping.categories_of(self, labels: [Text]) -> Set<Text> {
  Set.of(labels.map(label => @category_of_label(label)))
}

pub fn Grouping.groups_of_categories(self) -> Groups {
  claim every category: Text { result.get(category) == group_for(self, category) }

  var found = copy @groups
  listed = @bands.entry_list()
  for at, entry in listed {
    invariant every category: Text {
      found.get(category) == @groups.get(last_label_in(listed[..at], category))
    }

    if @groups.get(entry.key) is some(group) {
      found[entry.value] = group
    } else {
      _ = found.swap_remove(entry.value)
    }
  }

  found
}

// Moves labels into a group, or out of any, and takes the rest of their bands along.
pub fn Grouping.move(edit self, labels: [Text], group: Text?) {
  claim differ_only_in_groups(self, old self)
  claim every label: Text {
    if labels.has(label) or is_in_band_with(old self, label, labels) {
      @groups.get(label) == group
    } else {
      @groups.get(label) == (old @groups).get(label)
    }
  }

  moved = @whole_categories(labels)
  away = Set.of(@set_aside_in(@categories_of(labels)))
  put_in(edit @groups, moved, group)
  put_in(edit @groups_set_aside, away, group)
}

fn put_in(edit groups: Map<Text, Text>, names: Set<Text>, group: Text?) {
  claim every name: Text {
    groups.get(name) == if names.has(name) { group } else { (old groups).get(name) }
  }

  chosen = group else return groups.retain((name, _) => not names.has(name))
  for name in names { groups[name] = chosen }
}

pub spec fn differ_only_in_groups(a: Grouping, b: Grouping) -> Bool {
  identical(a, Grouping { ..b, groups: a.groups, groups_set_aside: a.groups_set_aside })
}

// These labels and the rest of their bands, one category after another.
fn Grouping.whole_categories(self, labels: [Text]) -> Set<Text> {
  claim every label: Text {
    result.has(label) == (labels.has(label) or is_in_band_with(self, label, labels))
  }

  categories = @categories_of(labels)
  var found = @labels_in_bands_with(labels) + labels
  found.sort_by(label => categories.position(@category_of_label(label)) else panic("it's in one"))
  Set.of(found)
}

fn Grouping.labels_in_bands_with(self, labels: [Text]) -> List<Text> {
  claim every label: Text { result.has(label) == is_in_band_with(self, label, labels) }

  categories = @categories_of(labels)
  var found = List<Text>()
  for label, band in @bands {
    if categories.has(band) { found.push(label) }
  }

  found
}

spec fn is_in_band_with(grouping: Grouping, label: Text, others: [Text]) -> Bool {
  any other in others {
    grouping.bands.get(label) == grouping.category_of_label(other)
  }
}

pub fn Grouping.split(edit self, band: Str) {
  claim identical(@fates, old @fates) and identical(@groups, old @groups)
  claim every label: Text {
    if (old @bands).get(label) == band {
      not @bands.has(label)
    } else {
      @bands.get(label) == (old @bands).get(label)
    }
  }

  @bands.retain((_, name) => name != band)
  @bands_set_aside.retain((_, seat) => seat.band != band)
}

// Gives a band another of the page's own names.
pub fn Grouping.suggest_name(edit self, band: Str, name: Str) {
  claim identical(@fates, old @fates) and identical(@groups, old @groups)
  claim every label: Text {
    @bands.get(label)
      == if (old @bands).get(label) == band { some(name) } else { (old @bands).get(label) }
  }

  for label in @bands.keys() {
    if @bands[label] == band { @bands[label] = name }
  }

  @rename_set_aside(Set.of([band]), name)
  _ = @suggested.swap_remove(band)
  _ = @suggested.add(name)
}

spec fn changes_only_fates(before: Grouping, after: Grouping, spellings: [Text]) -> Bool {
  identical(after.bands, before.bands)
    and identical(after.groups, before.groups)
    and every other: Text {
      spellings.has(other) or after.fates.get(other) == before.fates.get(other)
    }
}

spec fn changes_only_labels(before: Grouping, after: Grouping, labels: [Text]) -> Bool {
  identical(after.fates, before.fates) and every other: Text {
    labels.has(other)
      or (after.bands.get(other) == before.bands.get(other)
        and after.groups.get(other) == before.groups.get(other))
  }
}
