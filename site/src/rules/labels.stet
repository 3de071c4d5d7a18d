// The labels that the counts have, once their spellings are mapped.
import ./grouping { Fate, Grouping, is_name_for_total }
import ./recipe { Recipe, Side }
import ./tally { Entry }

// `sum` is its total in the table, and `uses` is how many of its counts aren't zero.
pub data Label { key name: Text, spellings: List<Text> = [], sum: Int = 0, uses: Int = 0 }

pub fn labels_of(entries: [Entry], recipe: Recipe, side: Side) -> List<Label> {
  var labels = Map<Text, Label>()
  for entry in entries {
    spelling = side.spelling_in(entry)
    name = recipe.grouping(side).label_of(spelling) else continue
    edit label = labels.get_or_insert(name, Label { name })
    if not label.spellings.has(spelling) { label.spellings.push(spelling) }
    if recipe.grouping(side.other()).label_of(side.other().spelling_in(entry)) is none { continue }
    label.sum += entry.count
    if entry.count > 0 { label.uses += 1 }
  }

  labels.values()
}

pub spec fn is_pasted(entries: [Entry], side: Side, spelling: Text) -> Bool {
  any entry in entries {
    spelling == if side == :rows { entry.row } else { entry.column }
  }
}

pub fn spellings_of(entries: [Entry], side: Side) -> List<Text> {
  claim every spelling: Text { result.has(spelling) == is_pasted(entries, side, spelling) }

  tally.distinct(entries.map(entry => side.spelling_in(entry)))
}

pub fn left_out_of(entries: [Entry], recipe: Recipe, side: Side) -> List<Text> {
  spellings_of(entries, side).filter(spelling => recipe.grouping(side).label_of(spelling) is none)
}

// A spelling is *stranded* if it's kept, but each of its counts goes with a label on the other side
// that's left out. So it isn't in the table either.
pub fn stranded_of(entries: [Entry], recipe: Recipe, side: Side) -> List<Text> {
  var paired = Set<Text>()
  for entry in entries {
    if recipe.grouping(side.other()).label_of(side.other().spelling_in(entry)) is none { continue }
    _ = paired.add(side.spelling_in(entry))
  }

  unpaired = spellings_of(entries, side).filter(spelling => not paired.has(spelling))
  unpaired.filter(spelling => recipe.grouping(side).label_of(spelling) is not none)
}

// Counts a label as another of `labels`, whose band it then shares. Any other name just renames it.
pub fn relabel(edit grouping: Grouping, label: Label, name: Str, labels: [Label]) {
  claim settles(old grouping, grouping, label, :counts_as(name))

  if labels.all(other => other.name != name) { grouping.pass_band_on(label.name, name) }
  grouping.count_as(all_spellings(grouping, label), name)
}

pub fn leave_label_out(edit grouping: Grouping, label: Label) {
  claim settles(old grouping, grouping, label, :left_out)

  grouping.leave_out(all_spellings(grouping, label))
}

// A recipe also knows spellings from other periods' counts.
fn all_spellings(grouping: Grouping, label: Label) -> List<Text> {
  claim every spelling: Text {
    result.has(spelling) == is_spelling_of(grouping, label, spelling)
  }

  var spellings = label.spellings
  for spelling, fate in grouping.fates {
    if fate == :counts_as(label.name) { spellings.push(spelling) }
  }

  spellings
}

spec fn is_spelling_of(grouping: Grouping, label: Label, spelling: Text) -> Bool {
  label.spellings.has(spelling) or grouping.fates.get(spelling) == Fate.counts_as(label.name)
}

// Every spelling of the label gets this fate, whether or not it's in these counts, and no other
// does.
spec fn settles(before: Grouping, after: Grouping, label: Label, fate: Fate) -> Bool {
  every spelling: Text {
    if is_spelling_of(before, label, spelling) {
      after.fates.get(spelling) == fate
    } else {
      after.fates.get(spelling) == before.fates.get(spelling)
    }
  }
}

pub fn problem_with_name(name: Str) -> Text? {
  if name.is_empty() { return "Enter a name." }
  if is_name_for_total(name) { "Readers would take “{name}” for a total." } else { none }
}
