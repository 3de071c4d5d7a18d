// The categories of the table, and how several are merged into a band and named.
import ./grouping { Grouping }
import ./labels { Label, labels_in_counts }
import ./meaning { group_for }
import ./membership { Membership }
import ./names { is_taken, problem_with_name }
import ./recipe { Recipe, Side }
import ./tally { Entry }

pub data Category { key name: Text, labels: List<Text> = [] }

pub fn Category.is_band(self) -> Bool { @labels != [@name] }

pub fn categories_of(labels: [Label], grouping: Grouping) -> List<Category> {
  var categories = Map<Text, Category>()
  for label in labels {
    name = grouping.membership().category_of_label(label.name)
    categories.get_or_insert(name, Category { name }).labels.push(label.name)
  }

  categories.values()
}

// A band with the name of another category would swallow it.
pub fn problem_with_band(name: Str, others: [Category]) -> Text? {
  if is_taken(name, others.map(other => other.name)) {
    "“{name}” is taken. Tick it too, or use another name."
  } else {
    problem_with_name(name)
  }
}

// A band lies wholly in one group or in none. Its typed name would also take in a label or a band
// that these counts lack.
pub fn problem_with_merge(grouping: Grouping, parts: [Category], typed: Str) -> Text? {
  claim if result is none {
    every part in parts {
      group_for(grouping, part.name) == group_for(grouping, parts[0].name)
    }
  }

  claim if result is not none
      and not grouping.membership().has_band(typed)
      and not grouping.membership().groups.has(typed) {
    any part in parts {
      group_for(grouping, part.name) != group_for(grouping, parts[0].name)
    }
  }

  var names = parts.map(part => part.name)
  if grouping.membership().has_band(typed)
      or (grouping.grouped().has(typed) and not grouping.membership().bands.has(typed)) {
    names.push(typed)
  }

  groups = grouping.groups_of_categories()
  first = try names.first()
  other = try names.first_where(name => groups.get(name) != groups.get(first))
  places = [first, other].map(
    name => "{name} is in {groups.get(name).map(group => "“{group}”") else "none"}"
  )
  "A band must lie wholly in one group or in none, but {places.join(" and ")}."
}

// Once it's free, a label that has another band's typed name would count in that band.
pub fn problem_with_split(grouping: Grouping, band: Category) -> Text? {
  groups = grouping.groups_of_categories()
  label = try band.labels.first_where(
    name => groups.get(name) != groups.get(band.name)
      and grouping.membership().has_band(name)
      and not grouping.membership().suggested.has(name)
  )
  "{label} would join the band of that name, which isn't in the same group. Split that band first."
}

// Merges categories into one band, which the page names if `typed` is empty.
pub fn with_band(
  take recipe: Recipe,
  entries: [Entry],
  side: Side,
  parts: [Category],
  typed: Str,
) -> Recipe {
  labels = parts.flat_map(part => part.labels)
  edit membership = recipe.membership(side)
  if typed.is_empty() {
    name = suggested_name(labels, other => membership.has_band(other))
    membership.merge(labels, name, is_suggested: true)
  } else {
    membership.merge(labels, typed)
  }

  with_true_names(recipe, entries)
}

// Gives each band that the page named the name that it would now suggest.
pub fn with_true_names(take recipe: Recipe, entries: [Entry]) -> Recipe {
  claim identical(result, Recipe { ..old recipe, rows: result.rows, columns: result.columns })

  for side in Side.all {
    edit grouping = recipe.grouping(side)
    if grouping.membership().suggested.is_empty() { continue }
    (banded, pasted) = (grouping.banded(), labels_in_counts(grouping, entries, side))
    name_bands(edit grouping.membership(), banded, pasted)
  }

  recipe
}

// `banded` has the labels that are in bands, and `pasted` those that are in the counts.
fn name_bands(edit membership: Membership, banded: [Text], pasted: Set<Text>) {
  claim identical(membership.groups, (old membership).groups)

  // A typed name never changes.
  claim every label, band in (old membership).bands {
    (old membership).suggested.has(band) or membership.bands.get(label) == band
  }

  // A change of name never merges two categories, or splits a band.
  claim every label: Text {
    membership.bands.has(label) == (old membership).bands.has(label)
  }

  claim every a, band_of_a in (old membership).bands {
    every b, band_of_b in (old membership).bands {
      (membership.bands.get(a) == membership.bands.get(b)) == (band_of_a == band_of_b)
    }
  }

  claim every label, band in membership.bands {
    if pasted.has(band) and not membership.bands.has(band) {
      (old membership).bands.get(label) == band and not (old membership).suggested.has(band)
    }
  }

  var members = Map<Text, List<Text>>()
  for label in banded {
    members.get_or_insert(membership.bands[label], []).push(label)
  }

  unmerged = pasted.filter(label => not membership.bands.has(label))
  membership.drop_unused_suggestions()
  bands = membership.suggested.keys()
  for at, band in bands {
    invariant every label, its_band in membership.bands {
      if unmerged.has(its_band) {
        (old membership).bands.get(label) == its_band
          and (bands[at..].has(its_band) or not (old membership).suggested.has(its_band))
      }
    }

    name = suggested_name(
      members.get(band) else [],
      other => unmerged.has(other) or (other != band and membership.has_band(other)),
    )
    if name != band { membership.suggest_name(band, name) }
  }
}

// A band whose labels are all left out is in no table, but it needs a name to be found by.
fn suggested_name(labels: [Text], would_clash: fn(Str) -> Bool) -> Text {
  claim not would_clash(result)

  if labels.size > 1 and joined_range(labels) is some(range) and not would_clash(range) {
    return range
  }

  joined: Text = if labels.is_empty() { "Empty band" } else { labels.join(" + ") }
  var name = joined, tries = 0
  while would_clash(name) {
    tries += 1
    name = if tries == 1 { "{joined} (band)" } else { "{joined} (band {tries})" }
  }

  name
}

expect suggested_name(["A"], name => name is "A" | "A (band)") == "A (band 2)"

// Joins 20-24 and 25-29 into 20 to 29, as long as there's no gap. A spreadsheet would turn a name
// such as 5-14 into a date.
fn joined_range(names: [Text]) -> Text? {
  ranges = names.filter_map(name => parse_range(name)).sorted()
  if ranges.size != names.size { return none }
  for at in 1..ranges.size {
    if ranges[at].0 - 1 != ranges[at - 1].1 { return none }
  }

  "{(try ranges.first()).0} to {(try ranges.last()).1}"
}

fn parse_range(name: Str) -> (Int, Int)? {
  plain = name.replace("–", "-").replace(" to ", "-")
  (from, to) = plain.cut('-')
  (try from.trim().parse_digits(10), try (try to).trim().parse_digits(10))
}

expect joined_range(["25–29", "15 to 24", "30 - 39"]) == "15 to 39"
expect joined_range(["20-24", each("30-34", "24-29", "25+")]) is none
