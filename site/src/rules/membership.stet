// Which band and which group each label of one side is in, and where a spelling that's left out or
// mapped away will come back to. That's the spelling's *way back*, and it's in one of two places.
//
// Usually it's *listed* in `bands` and `groups` under the spelling's own name, just as a label is.
// But another label may be given that name meanwhile, and then needs the listing for itself. The
// way back is then *set aside* in `bands_set_aside` and `groups_set_aside`, until the spelling
// returns.
//
// So whatever is asked of a whole band or group, or done to one, has to reach both places. Only
// this file can change the fields, and its methods see to that. Elsewhere, read `bands` and
// `groups` just to learn where a label is now.
import json { Json }
import ./tally { distinct }

// A band, and how many of the names that it lists come first.
pub data Seat { band: Text, position: Int }
pub Seat is Json

pub type Membership {
  // Each band's labels are in the order that a suggested name gives them.
  pub readonly bands: Map<Text, Text> = Map(),
  // The names of bands that the page suggested. Any other was typed.
  pub readonly suggested: Set<Text> = Set(),
  // The labels of a band all have the same group.
  pub readonly groups: Map<Text, Text> = Map(),
  pub readonly bands_set_aside: Map<Text, Seat> = Map(),
  pub readonly groups_set_aside: Map<Text, Text> = Map(),
}

pub Membership is Json

pub fn Membership.new() -> Membership { Membership {} }

pub fn Membership.category_of_label(self, label: Str) -> Text { @bands.get(label) else label }

// A label that was pasted with a band's name is in that band too.
pub fn Membership.band_of(self, label: Str) -> Text? {
  category = @category_of_label(label)
  if @has_band(category) { category } else { none }
}

// A band or a group lasts as long as a label is in it, or a way back leads to it.
pub fn Membership.has_band(self, name: Str) -> Bool {
  @bands.any((_, band) => band == name) or @bands_set_aside.any((_, seat) => seat.band == name)
}

pub fn Membership.band_names(self) -> List<Text> {
  @bands.values() + @bands_set_aside.values().map(seat => seat.band)
}

pub fn Membership.group_names(self) -> List<Text> {
  distinct(@groups.values() + @groups_set_aside.values())
}

// Whether this spelling is in some band, or would come back to one.
pub fn Membership.has_band_for(self, spelling: Str) -> Bool {
  @bands.has(spelling) or @bands_set_aside.has(spelling)
}

// The spellings that are in bands, or would come back to them. A name that's `mapped_to` is listed
// for the label that has it, and so says nothing of a spelling.
pub fn Membership.spellings_in_bands(self, mapped_to: Set<Text>) -> List<Text> {
  @bands.keys().filter(name => not mapped_to.has(name)) + @bands_set_aside.keys()
}

// The same, for one band.
pub fn Membership.spellings_in_band(self, band: Text, mapped_to: Set<Text>) -> List<Text> {
  @bands.keys().filter(name => @bands.get(name) == band and not mapped_to.has(name))
    + @set_aside_in(Set.of([band]))
}

pub fn Membership.merge(edit self, labels: [Text], band: Str, is_suggested: Bool = false) {
  claim every label in labels { @category_of_label(label) == band }
  claim @suggested.has(band) == is_suggested
  claim identical(@groups, old @groups)

  // A band is never broken up, even if some of its labels aren't in the table for now.
  claim every label: Text {
    if labels.has(label) or is_in_band_with(old self, label, labels) {
      @bands.get(label) == band
    } else {
      @bands.get(label) == (old @bands).get(label)
    }
  }

  claim every spelling, seat in old @bands_set_aside {
    if old @categories_of(labels).has(seat.band) { @bands_set_aside.get(spelling)?.band == band }
  }

  // A Map doesn't move a key that it has, so each label is taken out and then added in its turn.
  merged = @whole_categories(labels)
  @redirect_set_aside(@categories_of(labels), band)
  @bands.retain((label, _) => not merged.has(label))
  for label in merged {
    invariant every other: Text {
      if not merged.has(other) { @bands.get(other) == (old @bands).get(other) }
    }

    invariant every other in merged { _rest.has(other) or @bands.get(other) == band }

    @bands[label] = band
  }

  if is_suggested { _ = @suggested.add(band) } else { _ = @suggested.swap_remove(band) }
}

pub fn Membership.split(edit self, band: Str) {
  claim not @has_band(band)
  claim identical(@groups, old @groups)
  claim every label: Text {
    if (old @bands).get(label) == band {
      not @bands.has(label)
    } else {
      @bands.get(label) == (old @bands).get(label)
    }
  }

  @bands.retain((_, name) => name != band)
  @bands_set_aside.retain((_, seat) => seat.band != band)
}

// Gives a band another of the page's own names.
pub fn Membership.suggest_name(edit self, band: Str, name: Str) {
  claim name == band or not @has_band(band)
  claim identical(@groups, old @groups)
  claim every label: Text {
    @bands.get(label)
      == if (old @bands).get(label) == band { some(name) } else { (old @bands).get(label) }
  }

  replace_name(edit @bands, band, name)
  @redirect_set_aside(Set.of([band]), name)
  _ = @suggested.swap_remove(band)
  _ = @suggested.add(name)
}

pub fn Membership.drop_unused_suggestions(edit self) {
  @suggested.retain_all(Set.of(@band_names()))
}

// Moves labels into a group, or out of any, and takes the rest of their bands along.
pub fn Membership.move(edit self, labels: [Text], group: Text?) {
  claim have_same_bands(self, old self)
  claim every label: Text {
    if labels.has(label) or is_in_band_with(old self, label, labels) {
      @groups.get(label) == group
    } else {
      @groups.get(label) == (old @groups).get(label)
    }
  }

  claim every spelling, seat in @bands_set_aside {
    if @categories_of(labels).has(seat.band) { @groups_set_aside.get(spelling) == group }
  }

  moved = @whole_categories(labels)
  away = Set.of(@set_aside_in(@categories_of(labels)))
  put_in(edit @groups, moved, group)
  put_in(edit @groups_set_aside, away, group)
}

pub fn Membership.rename_group(edit self, group: Text, name: Text) {
  claim name == group or not @group_names().has(group)

  replace_name(edit @groups, group, name)
  replace_name(edit @groups_set_aside, group, name)
}

pub fn Membership.dissolve(edit self, group: Text) {
  claim not @group_names().has(group)

  @groups.retain((_, name) => name != group)
  @groups_set_aside.retain((_, name) => name != group)
}

// Lists a label's new name in its band and its group. Any way back that was listed under that name
// is set aside. The old name stays listed, since it may be a spelling's way back.
pub fn Membership.list_new_name(edit self, label: Str, name: Str) {
  claim @bands.get(name) == old @band_of(label) and @groups.get(name) == (old @groups).get(label)
  claim changes_only_listings(old self, self, [name])

  seat = if @bands.has(name) { @seat_of(name) } else { none }
  group = @groups.get(name)
  @list_beside(label, name)
  if seat is not none or group is not none { @set_aside(name, seat, group) }
}

// Takes labels out of their bands and their groups.
pub fn Membership.unlist(edit self, labels: Set<Text>) {
  claim every label in labels { not @bands.has(label) and not @groups.has(label) }
  claim changes_only_listings(old self, self, labels.keys())

  @bands.retain((label, _) => not labels.has(label))
  @groups.retain((label, _) => not labels.has(label))
}

// Has spellings that are leaving `label` come back to its band and its group, or to none. A name
// that's `mapped_to` is a label's, so a spelling of that name has its way back set aside.
pub fn Membership.record_ways_back(edit self, label: Str, spellings: [Text], mapped_to: Set<Text>) {
  claim every other: Text {
    (spellings.has(other) and not mapped_to.has(other)) or is_listed_alike(old self, self, other)
  }

  for spelling in spellings {
    if mapped_to.has(spelling) {
      @set_aside(spelling, @seat_of(label), @groups.get(label))
    } else {
      @drop_set_aside(spelling)
      @list_beside(label, spelling)
    }
  }
}

// Returns a spelling that's a label again to its band and its group. If its way back is listed,
// then it's there already.
pub fn Membership.follow_way_back(edit self, spelling: Str) {
  if @groups_set_aside.swap_remove(spelling) is some(group) { @groups[spelling] = group }
  seat = @bands_set_aside.swap_remove(spelling) else return
  var names = @names_in(seat.band)

  // A band that had no other label may have been given some, from another group.
  if names.first() is some(other) { @list_beside(other, spelling) }
  names.insert(seat.position.clamp(0, names.size), spelling)
  @bands.retain((_, band) => band != seat.band)
  for name in names { @bands[name] = seat.band }
}

// Leaves a spelling with just what's listed under its name.
pub fn Membership.drop_set_aside(edit self, spelling: Str) {
  claim changes_only_listings(old self, self, [])

  _ = @bands_set_aside.swap_remove(spelling)
  @groups_set_aside.retain((other, _) => other != spelling)
}

fn Membership.set_aside(edit self, spelling: Str, take seat: Seat?, take group: Text?) {
  claim changes_only_listings(old self, self, [])

  @drop_set_aside(spelling)
  if seat is some(its_seat) { @bands_set_aside[spelling] = its_seat }
  if group is some(its_group) { @groups_set_aside[spelling] = its_group }
}

// The spellings whose ways back are set aside, and lead to these bands.
fn Membership.set_aside_in(self, bands: Set<Text>) -> List<Text> {
  claim every spelling: Text {
    result.has(spelling) == (@bands_set_aside.get(spelling) is some(seat) and bands.has(seat.band))
  }

  @bands_set_aside.keys()
    .filter(spelling => @bands_set_aside.get(spelling) is some(seat) and bands.has(seat.band))
}

fn Membership.redirect_set_aside(edit self, from: Set<Text>, to: Str) {
  claim identical(self, Membership { ..old self, bands_set_aside: @bands_set_aside })
  claim every spelling: Text {
    if (old @bands_set_aside).get(spelling) is some(seat) and from.has(seat.band) {
      @bands_set_aside.get(spelling)?.band == to
    } else {
      @bands_set_aside.get(spelling) == (old @bands_set_aside).get(spelling)
    }
  }

  for spelling in @set_aside_in(from) { @bands_set_aside[spelling].band = to }
}

// Lists `name` in the band and the group of `label`, or in none, whatever that name once had.
fn Membership.list_beside(edit self, label: Str, name: Str) {
  claim @bands.get(name) == old @band_of(label) and @groups.get(name) == (old @groups).get(label)
  claim changes_only_listings(old self, self, [name])

  if @groups.get(label) is some(group) {
    @groups[name] = group
  } else {
    @groups.retain((other, _) => other != name)
  }

  band = @band_of(label) else return @bands.retain((other, _) => other != name)
  var bands = Map<Text, Text>()
  for other, its_band in @bands {
    if other != name { bands[other] = its_band }
    if other == label { bands[name] = band }
  }

  bands[name] = band
  @bands = bands
}

fn Membership.seat_of(self, label: Str) -> Seat? {
  band = try @band_of(label)
  names = @names_in(band)
  Seat { band, position: names.find(label) else names.size }
}

fn Membership.names_in(self, band: Str) -> List<Text> {
  @bands.keys().filter(name => @bands[name] == band)
}

fn Membership.categories_of(self, labels: [Text]) -> Set<Text> {
  Set.of(labels.map(label => @category_of_label(label)))
}

// These labels and the rest of their bands, one category after another.
fn Membership.whole_categories(self, labels: [Text]) -> Set<Text> {
  claim every label: Text {
    result.has(label) == (labels.has(label) or is_in_band_with(self, label, labels))
  }

  categories = @categories_of(labels)
  var found = @labels_in_bands_with(labels) + labels
  found.sort_by(label => categories.position(@category_of_label(label)) else panic("it's in one"))
  Set.of(found)
}

fn Membership.labels_in_bands_with(self, labels: [Text]) -> List<Text> {
  claim every label: Text { result.has(label) == is_in_band_with(self, label, labels) }

  categories = @categories_of(labels)
  var found = List<Text>()
  for label, band in @bands {
    if categories.has(band) { found.push(label) }
  }

  found
}

fn put_in(edit groups: Map<Text, Text>, names: Set<Text>, group: Text?) {
  claim every name: Text {
    groups.get(name) == if names.has(name) { group } else { (old groups).get(name) }
  }

  chosen = group else return groups.retain((name, _) => not names.has(name))
  for name in names { groups[name] = chosen }
}

// Renames a band or a group, in a map that has one for each label.
fn replace_name(edit names: Map<Text, Text>, from: Text, to: Text) {
  claim every label: Text {
    names.get(label)
      == if (old names).get(label) == from { some(to) } else { (old names).get(label) }
  }

  for label in names.keys() {
    if names[label] == from { names[label] = to }
  }
}

spec fn is_in_band_with(membership: Membership, label: Text, others: [Text]) -> Bool {
  any other in others {
    membership.bands.get(label) == membership.category_of_label(other)
  }
}

pub spec fn have_same_bands(a: Membership, b: Membership) -> Bool {
  identical(a, Membership { ..b, groups: a.groups, groups_set_aside: a.groups_set_aside })
}

// The name is listed in the same band and the same group.
pub spec fn is_listed_alike(a: Membership, b: Membership, name: Text) -> Bool {
  a.bands.get(name) == b.bands.get(name) and a.groups.get(name) == b.groups.get(name)
}

spec fn changes_only_listings(before: Membership, after: Membership, names: [Text]) -> Bool {
  every other: Text { names.has(other) or is_listed_alike(before, after, other) }
}
