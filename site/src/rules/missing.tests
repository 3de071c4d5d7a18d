import ./desk { Desk, Steps, all_names }

test "the audit sheet names just the labels that a choice needs and the counts lack" (
  steps: Steps,
) {
  var desk = Desk {}
  for step in steps {
    desk.apply(step)
    told = desk.told_missing() else continue
    needed = all_names.filter(name => desk.has_chosen_cell(name) or desk.has_label(name))
    lacking = needed.filter(name => desk.labels().all(label => label.name != name))
    expect told.sorted() == lacking.sorted()
  }
}
