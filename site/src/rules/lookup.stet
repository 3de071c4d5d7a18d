// Puts categories in groups by a pasted list, which has a label and its group on each line.
import unicode
import ./bands { Category, categories_of }
import ./grouping { Grouping, differ_only_in_groups }
import ./labels { Label }
import ./names { problem_with_name }
import ./pasted { Record }
import ./reading { Problem, read_records }
import ./tally { distinct }

// Returns the labels that were skipped, because they aren't among `labels`.
pub fn apply_lookup(edit grouping: Grouping, labels: [Label], text: Str) -> List<Text>
    fails Problem {
  claim if fails { identical(grouping, old grouping) }
  claim differ_only_in_groups(grouping, old grouping)

  records = read_records(text, has_counts: false)
  (moves, skipped) = plan(grouping, labels, records)
  for group, categories in moves {
    grouping.membership().move(categories.flat_map(category => category.labels), group)
  }

  skipped
}

// The categories that go to each group, and the labels to skip.
fn plan(
  grouping: Grouping,
  labels: [Label],
  records: [Record],
) -> (Map<Text, List<Category>>, List<Text>) fails Problem {
  categories = Map.of(categories_of(labels, grouping), category => (category.name, category))
  here = Set.of(labels.map(label => label.name))

  // Someone who writes "upland" means Upland.
  var names = Map.of(grouping.membership().group_names(), name => (unicode.name_key(name), name))
  var targets = Map<Text, Text>(), moves = Map<Text, List<Category>>(), skipped = List<Text>()
  for record in records {
    (label, name) = read_line(record)
    category = categories.get(category_meant(grouping, here, label)) else {
      skipped.push(label)
      continue
    }

    group = copy names.get_or_insert(unicode.name_key(name), name)
    earlier = copy targets.get_or_insert(category.name, group)
    if earlier != group {
      message = "It puts {category.name} in “{group}”, but an earlier line puts it in “{earlier}”."
      fail Problem { line: record.line, message }
    }

    moves.get_or_insert(group, []).push(category)
  }

  (moves, distinct(skipped))
}

fn read_line(record: Record) -> (Text, Text) fails Problem {
  line = record.line
  [label, name] = record.cells else {
    found = record.cells.size.with_noun("cell", "cells")
    fail Problem { line, message: "It has {found}, where a lookup has a label and its group." }
  }

  if label.is_empty() { fail Problem { line, message: "The label is missing." } }
  if name.is_empty() {
    fail Problem { line, message: "The group's name is missing." }
  }

  if problem_with_name(name) is some(message) { fail Problem { line, message } }
  (label, name)
}

// A line may have a label, a spelling that's mapped to one, or a band's name.
fn category_meant(grouping: Grouping, here: Set<Text>, name: Text) -> Text {
  label = if here.has(name) { name } else { grouping.label_of(name) else name }
  if here.has(label) { grouping.membership().category_of_label(label) } else { name }
}
