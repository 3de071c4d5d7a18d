part of pipeline

// A side's headings are its categories and their groups.
proof fn headings_are(
  axis: Axis,
  categories: [Text],
  grouping: Grouping,
  reading: Reading,
  recipe: Recipe,
) {
  require every name: Text { axis.has(name) == categories.has(name) }
  require every name: Text { axis.groups.get(name) == group_for(grouping, name) }
  claim may_head_side(categories, grouping, reading, recipe) == every name: Text {
    if heads(name, axis) { may_head(name, reading, recipe) }
  }

  prove every category in categories {
    heads(category, axis) and if group_for(grouping, category) is some(group) { heads(group, axis) }
  }
}

proof fn shows_the_tally(outcome: Outcome, entries: [Entry]) {
  require is_tally_of(outcome.table.grid, entries)
  claim is_exact(outcome.published, entries)
}
