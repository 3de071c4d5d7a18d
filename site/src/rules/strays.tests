fn label(name: Str, uses: Int, sum: Int = 0) -> Label {
  Label { name, spellings: [name], uses, sum }
}

fn suspicions(labels: List<Label>) -> List<Suspicion> {
  find_strays(labels, Grouping {}).map(stray => stray.suspicion)
}

test "a rare slip is matched with the usual spelling" {
  slip = each("Teachng", "Taeching", "TEACHING", "Teach-ing", "Téaching")
  expect suspicions([label(slip, 1), label("Teaching", 8)]) == [:misspelling_of("Teaching")]
}

test "of two spellings that are as common, only the later is a stray" {
  expect suspicions([label("North", 3), label("north", 3)]) == [:misspelling_of("North")]
}

test "real names that are alike are left alone" {
  expect suspicions([label("Zone A", 8), label("Zone B", 7)]) == []
  expect suspicions([label("Eastfield", 8), label("Westfield", 1)]) == []
  expect suspicions([label("Ward 11", 8), label("Ward 12", 1)]) == []
  expect suspicions([label("1-5", 8), label("15", 1)]) == []
}

test "a label that equals all the others together may be a total" {
  labels = [label("North", 2, sum: 30), label("East", 2, sum: 12), label("County", 2, sum: 42)]
  expect find_strays(labels, Grouping {}) == [Stray { label: labels[2], suspicion: :total }]
}
