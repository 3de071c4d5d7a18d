import test_tabs { BrowserTab, becomes_true, css, role, wait }
import ../helpers { merge, open_with, published, survey }

with test_tabs

test "the arrow keys move between cells, and stop at the edge" {
  tab = open_with(survey)
  tab.click("North / Miner: Too small")
  for key in ["up", "left", "down", "right", "right"] { tab.press(key) }
  expect tab.is_focused("East / Fisher: 90") and tab.texts(css(".true-count strong")) == ["90"]
}

// Every count is 20, apart from two 1s near the far corner.
fn largest_table() -> Text {
  var text = "District," + List.filled_by(50, c => "C{c}").join(",")
  for r in 0..400 {
    counts = List.filled_by(50, c => if r == 350 and c >= 48 { "1" } else { "20" })
    text += "\nR{r},{counts.join(",")}"
  }

  text
}

test "the largest table works, and a warning leads to its cell however far off that is" {
  set_time_limit(180s)
  tab = open_with(largest_table())
  expect tab.texts(css(".summary li"))[0] == "20,447 of 20,451 cells shown"
  tab.click("2 can still be worked out")
  cell = css("#cell-350-48")
  expect becomes_true(
    2s,
    () => tab.count(cell) == 1 and tab.bounding_box(cell).overlaps(tab.bounding_box(css("#cells"))),
  )
}

// A row that isn't drawn counts as 48 pixels, so halfway down is 4,800.
fn open_long_table() -> BrowserTab {
  lines = List.filled_by(200, r => "D{r},{r + 100},{r + 500}")
  open_with("District,Nurse,Miner\n{lines.join("\n")}")
}

// The cell that has the focus, which has to be in plain sight.
fn focused_cell(tab: BrowserTab) -> (Int, Int) {
  cell = css(".cells td button:focus")
  expect becomes_true(2s, () => tab.count(cell) == 1)
  (box, table) = (tab.bounding_box(cell), tab.bounding_box(css("#cells")))
  top = tab.bounding_box(css(".cells thead th:first-child"))
  expect box.y >= top.y + top.height - 1.0 and box.y + box.height <= table.y + table.height + 1.0
  id = tab.attribute(cell, "id") else ""
  ["cell", row, column] = id.split('-').list() else panic("“{id}” should be a cell's id")
  (row.to_int() else panic("a row"), column.to_int() else panic("a column"))
}

// The panel and the box that scrolls come first.
fn tab_into_table(tab: BrowserTab) -> (Int, Int) {
  tab.focus(role(:tab, "Review"))
  for _ in 0..3 { tab.press("tab") }
  focused_cell(tab)
}

test "Tab reaches a cell of a long table that's scrolled halfway, and the arrows go on from it" {
  tab = open_long_table()
  tab.scroll_by(css("#cells"), 0.0, 4800.0)
  expect becomes_true(2s, () => tab.count(css("#cell-0-0")) == 0)
  (row, column) = tab_into_table(tab)
  expect 90 < row < 120
  tab.press("down")
  expect focused_cell(tab) == (row + 1, column)
  expect tab.attribute(css("#cell-{row + 1}-{column}"), "aria-pressed") == "true"
}

// What was done before the table was scrolled.
type Past = nothing | chose_a_cell | closed_its_reason | left_and_came_back

test "Tab reaches a cell and then leaves, however the table is scrolled and whatever is chosen" {
  set_time_limit(180s)
  past = Past.all[each(0..Past.all.size)]
  tab = open_long_table()
  if past != :nothing {
    tab.scroll_by(css("#cells"), 0.0, 4800.0)
    expect becomes_true(2s, () => tab.count(css("#cell-105-1")) == 1)
    tab.click(css("#cell-105-1"))
  }

  if past == :closed_its_reason { tab.click("Close") }
  if past == :left_and_came_back {
    for sheet in ["Hidden cells", "Review"] { tab.click(role(:tab, sheet)) }
  }

  for distance in [0.0, 20.0, 150.0, 700.0, 9000.0, -3000.0, -9000.0] {
    tab.scroll_by(css("#cells"), 0.0, distance)
    wait(200ms)
    (row, column) = tab_into_table(tab)
    if past == :chose_a_cell and distance == 0.0 { expect (row, column) == (105, 1) }
    tab.press("tab")
    expect tab.count(css(".cells :focus")) == 0
  }
}

// Scrolls to the cell, and clicks its count with the pointer. That fails if anything else is
// in the way.
fn click_in_sight(tab: BrowserTab, row: Int, column: Int) {
  cell = css("#cell-{row}-{column}")
  (box, table) = (tab.bounding_box(cell), tab.bounding_box(css("#cells")))
  across = box.x + box.width - (table.x + table.width - 20.0)
  down = box.y + box.height - (table.y + table.height - 20.0)
  tab.scroll_by(css("#cells"), across, 0.0)
  if tab.bounding_box(css("#cells table")).height > table.height {
    tab.scroll_by(css("#cells"), 0.0, down)
  }

  wait(200ms)
  tab.point_at(cell, box.width - 12.0, box.height / 2.0)
  tab.pointer_down()
  tab.pointer_up()
  expect tab.attribute(cell, "aria-pressed") == "true"
}

test "a band of 14 districts leaves each cell in sight, and is named in full elsewhere" {
  set_time_limit(120s)
  names = List.filled_by(14, at => "District {at + 1}")
  tab = open_with("District,Nurse,Miner\n{names.map(name => "{name},20,30\n").join("")}Isle,50,2")
  merge(tab, names.map(name => name[..]))
  tab.resize(each(1366, 360), 768)
  for row in 0..3 {
    for column in 0..3 { click_in_sight(tab, row, column) }
  }

  click_in_sight(tab, 0, 1)
  expect tab.has_text(css(".inspector h2"), "{names.join(" + ")} / Miner")
  expect published(tab)[1] == "{names.join(" + ")},x,x,700"
}

table Long | label: Str {
  job      | "Business and administration associate professionals"
  words    | "Upper Vale and the Isles "
  one_word | "Llanfairpwllgwyngyll"
}

test "whatever the labels and the window, each cell can be clicked, and its reason names it" {
  set_time_limit(180s)
  long = Long.all[each(0..Long.all.size)]
  name = long.label.repeat(if long == :job { 1 } else { 100 })
  tab = open_with("{name}0,{name}1,{name}2\n{name}3,9999999999,2\n{name}4,9999999999,30")
  (rows, columns) = (["{name}3", "{name}4", "Total"], ["{name}1", "{name}2", "Total"])
  for width in [360, 640, 970, 1366] {
    tab.resize(width, 700)
    for row in 0..3 {
      for column in 0..3 {
        click_in_sight(tab, row, column)
        expect tab.has_text(css(".inspector h2"), "{rows[row]} / {columns[column]}")
        expect not tab.overflows_horizontally(css(".inspector"))

        // Neither the labels nor the reason cover any of the chosen cell.
        cell = css("#cell-{row}-{column}")
        box = tab.bounding_box(cell)
        for x in [4.0, box.width - 4.0] { tab.point_at(cell, x, box.height / 2.0) }
      }
    }

    expect not tab.overflows_horizontally(css("html"))
  }
}
