// How the rows, or the columns, get their names. Each pasted *spelling* counts as a *label*, and
// each label is a *category* of the table, unless it has been merged with others into a *band*.
import json { Json }
import unicode

pub type Fate = counts_as(Text) | left_out
pub Fate is Json

// Both maps hold only what someone has chosen. Each is looked up once, so there are no chains to
// follow, and nobody can be counted in two categories.
pub data Grouping { fates: Map<Text, Fate> = Map(), bands: Map<Text, Text> = Map() }
pub Grouping is Json

pub fn is_name_for_total(name: Str) -> Bool {
  lower = name.lower_ascii()

  // This runs for every count, so most names should be settled without splitting them.
  if not lower.contains("total") { return lower == "all" }
  words = unicode.split_where(lower, c => not unicode.is_letter(c) and not unicode.is_digit(c))
  words.any(word => word is "total" | "totals" | "subtotal" | "subtotals")
}

// A pasted total is left out unless someone says otherwise, since it would count everyone twice.
pub fn Grouping.label_of(self, spelling: Str) -> Text? {
  match @fates.get(spelling) {
    some(:counts_as(label)) => label
    some(:left_out) => none
    none => if is_name_for_total(spelling) { none } else { spelling }
  }
}

pub fn Grouping.category_of_label(self, label: Str) -> Text { @bands.get(label) else label }

pub fn Grouping.category_of(self, spelling: Str) -> Text? {
  @category_of_label(try @label_of(spelling))
}

pub fn Grouping.count_as(edit self, spellings: [Text], label: Str) {
  claim every spelling in spellings { @label_of(spelling) == label }

  for spelling in spellings { @fates[spelling] = :counts_as(label) }
}

pub fn Grouping.leave_out(edit self, spellings: [Text]) {
  for spelling in spellings { @fates[spelling] = :left_out }
}

// For a label that has been given a new name, and should stay in its band.
pub fn Grouping.pass_band_on(edit self, label: Str, new_label: Str) {
  band = copy @bands.get(label) else return
  @bands[new_label] = band
}

pub fn Grouping.merge(edit self, labels: [Text], band: Str) {
  claim every label in labels { @category_of_label(label) == band }

  for label in labels { @bands[label] = band }
}

pub fn Grouping.split(edit self, band: Str) { @bands.retain((_, name) => name != band) }
