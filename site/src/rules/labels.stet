// Lists the labels that the counts have, once their spellings are mapped, and those left out.
import ./grouping { Grouping }
import ./meaning { is_spelling_of }
import ./recipe { Recipe, Side }
import ./spellings { is_pasted, spellings_of }
import ./tally { Entry }

// `sum` is its total in the table, and `uses` is how many of its counts aren't zero.
pub data Label { key name: Text, spellings: List<Text> = [], sum: Int = 0, uses: Int = 0 }

pub fn labels_of(entries: [Entry], recipe: Recipe, side: Side) -> List<Label> {
  var labels = Map<Text, Label>()
  for entry in entries {
    spelling = side.spelling_in(entry)
    name = recipe.grouping(side).label_of(spelling) else continue
    edit label = labels.get_or_insert(name, Label { name })
    if not label.spellings.has(spelling) { label.spellings.push(spelling) }
    if recipe.grouping(side.other()).label_of(side.other().spelling_in(entry)) is none { continue }
    label.sum += entry.count
    if entry.count > 0 { label.uses += 1 }
  }

  labels.values()
}

pub spec fn is_in_counts(grouping: Grouping, entries: [Entry], side: Side, label: Text) -> Bool {
  any spelling: Text {
    is_pasted(entries, side, spelling) and is_spelling_of(grouping, spelling, label)
  }
}

pub fn labels_in_counts(grouping: Grouping, entries: [Entry], side: Side) -> Set<Text> {
  claim every label: Text {
    result.has(label) == is_in_counts(grouping, entries, side, label)
  }

  Set.of(spellings_of(entries, side).filter_map(spelling => grouping.label_of(spelling)))
}

pub fn left_out_of(entries: [Entry], recipe: Recipe, side: Side) -> List<Text> {
  spellings_of(entries, side).filter(spelling => recipe.grouping(side).label_of(spelling) is none)
}

// A spelling is *stranded* if it isn't left out, but each of its counts goes with a label on the
// other side that is. So it isn't in the table either.
pub fn stranded_of(entries: [Entry], recipe: Recipe, side: Side) -> List<Text> {
  var paired = Set<Text>()
  for entry in entries {
    if recipe.grouping(side.other()).label_of(side.other().spelling_in(entry)) is none { continue }
    _ = paired.add(side.spelling_in(entry))
  }

  unpaired = spellings_of(entries, side).filter(spelling => not paired.has(spelling))
  unpaired.filter(spelling => recipe.grouping(side).label_of(spelling) is not none)
}
