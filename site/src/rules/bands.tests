import ./desk { Desk, Steps }

// What a reader would take these names to cover.
fn read_as(headings: [Text]) -> List<Text> {
  words = headings.join(" + ").replace("20 to 29", "20-24 + 25-29")
  words.split_text(" + ").list().map(word => "{word.cut('(').0.trim()}").sorted()
}

test "a row that the page has named holds just the labels that its name says" (steps: Steps) {
  var desk = Desk {}
  for step in steps {
    desk.apply(step)
    for row in desk.categories() {
      if desk.typed.has(row.name) { continue }
      expect read_as([row.name]) == read_as(desk.labels_in(row.name).keys())
    }
  }
}
