// A new name for a label mustn't move its people into a band, or out of one.
import test_tabs { BrowserTab, css }
import ./helpers { categories, count_as, districts, leave_out, merge, open_with }

with test_tabs

fn open_with_upland() -> BrowserTab {
  tab = open_with(districts)
  merge(tab, ["North", "East"], "Upland")
  tab
}

test "a label can't take another band's name" {
  tab = open_with_upland()
  name = each("Upland", "UPLAND")
  count_as(tab, "South", name)
  expect tab.texts(css("dialog [role=alert]")) == ["“{name}” is taken by a band. Use another name."]
  tab.click("Cancel")
  expect categories(tab) == ["Upland,50,50,100", "South,50,60,110"]
}

test "a label doesn't join a band by taking a name that one of its labels had" {
  tab = open_with_upland()
  count_as(tab, "East", "Moor")
  count_as(tab, "South", "East")
  expect categories(tab) == ["Upland,50,50,100", "East,50,60,110"]
}

test "nor by taking the name of one that's left out" {
  tab = open_with_upland()
  leave_out(tab, "East")
  count_as(tab, "South", "East")
  expect categories(tab) == ["Upland,10,20,30", "East,50,60,110"]
}

test "a label that's mapped to another shares its band" {
  tab = open_with_upland()
  count_as(tab, "South", "East")
  expect categories(tab) == ["Upland,100,110,210"]
}

test "a spelling can't be unmapped or brought back into a row that has taken its name" {
  (is_band, is_left_out) = (each(false, true), each(false, true))
  tab = open_with(districts)
  tab.click("Next: Labels")
  if is_left_out { leave_out(tab, "South") } else { count_as(tab, "South", "Moor") }
  if is_band { merge(tab, ["North", "East"], "South") } else { count_as(tab, "East", "South") }
  before = categories(tab)
  tab.click(if is_left_out { "Bring back South" } else { "Unmap South" })
  expect categories(tab) == before
  expect tab.has_text(css(".toast"), "“South” is taken by another label or a band.")
}
