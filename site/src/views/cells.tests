import test_tabs { becomes_true, css }
import ../helpers { open_with }

with test_tabs

// Every count is 20, apart from two 1s near the far corner.
fn largest_table() -> Text {
  var text = "District," + List.filled_by(50, c => "C{c}").join(",")
  for r in 0..400 {
    counts = List.filled_by(50, c => if r == 350 and c >= 48 { "1" } else { "20" })
    text += "\nR{r},{counts.join(",")}"
  }

  text
}

test "the largest table works, and a warning leads to its cell however far off that is" {
  set_time_limit(180s)
  tab = open_with(largest_table())
  expect tab.texts(css(".summary li"))[0] == "20,447 of 20,451 cells shown"
  tab.click("2 can still be worked out")
  cell = css("#cell-350-48")
  expect becomes_true(
    2s,
    () => tab.count(cell) == 1 and tab.bounding_box(cell).overlaps(tab.bounding_box(css("#cells"))),
  )
}
