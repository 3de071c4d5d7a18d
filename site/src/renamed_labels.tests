// A new name for a label mustn't move its people into a band, or out of one.
import test_tabs { css }
import ./helpers {
  bring_back, categories, count_as, leave_out, merge, open_with, open_with_upland, three_districts,
  unmap,
}

with test_tabs

test "a label can't take another band's name" {
  tab = open_with_upland(three_districts)
  name = each("Upland", "UPLAND")
  count_as(tab, "South", name)
  expect tab.texts(css("dialog [role=alert]")) == ["“{name}” is taken by a band. Use another name."]
  tab.click("Cancel")
  expect categories(tab) == ["Upland,50,50,100", "South,50,60,110"]
}

test "a label doesn't join a band by taking a name that one of its labels had" {
  tab = open_with_upland(three_districts)
  count_as(tab, "East", "Moor")
  count_as(tab, "South", "East")
  expect categories(tab) == ["Upland,50,50,100", "East,50,60,110"]
}

test "nor by taking the name of one that's left out" {
  tab = open_with_upland(three_districts)
  leave_out(tab, "East")
  count_as(tab, "South", "East")
  expect categories(tab) == ["Upland,10,20,30", "East,50,60,110"]
}

test "a label that's mapped to another shares its band" {
  tab = open_with_upland(three_districts)
  count_as(tab, "South", "East")
  expect categories(tab) == ["Upland,100,110,210"]
}

test "a spelling can't be unmapped or brought back into a row that has taken its name" {
  (is_band, is_left_out) = (each(false, true), each(false, true))
  tab = open_with(three_districts)
  if is_left_out { leave_out(tab, "South") } else { count_as(tab, "South", "Moor") }
  if is_band { merge(tab, ["North", "East"], "South") } else { count_as(tab, "East", "South") }
  before = categories(tab)
  if is_left_out { bring_back(tab, "South") } else { unmap(tab, "South") }
  expect categories(tab) == before
  expect tab.has_text(css(".toast"), "“South” is taken by another label or a band.")
}
