const districts: List<Text> = ["North", "South", "East", "West", "Isle"]

fn headings(groups: List<(Text, Text)>, has_total: Bool = true) -> Text {
  Axis(districts, Map.of_pairs(groups), has_total).slots.map(slot => slot.heading()).join(",")
}

test "a group comes together where its first category stood, and its subtotal follows" {
  expect headings([]) == "North,South,East,West,Isle,Total"
  expect headings([("West", "Lowland"), ("East", "Upland"), ("South", "Lowland")])
    == "North,South,West,Lowland total,East,Upland total,Isle,Total"
}

test "a subtotal doesn't depend on the total, but needs a category here" {
  expect headings([("Isle", "Isle"), ("Fell", "Upland")], has_total: false)
    == "North,South,East,West,Isle,Isle total"
}

test "the total's parts are the subtotals and the ungrouped categories" {
  axis = Axis(districts, Map.of_pairs([("South", "Lowland"), ("West", "Lowland")]), true)
  expect axis.parts == [[], [], [], [1, 2], [], [], [0, 3, 4, 5]]
  expect axis.upward_from(2) == [2, 3, 6] and axis.upward_from(4) == [4, 6]
}
