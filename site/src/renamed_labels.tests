// A new name for a label mustn't move its people into a band, or out of one.
import test_tabs { css }
import ./helpers { categories, count_as, leave_out, open_with_upland, three_districts }

with test_tabs

test "a label can't take another band's name" {
  tab = open_with_upland(three_districts)
  name = each("Upland", "UPLAND")
  count_as(tab, "South", name)
  expect tab.texts(css("dialog [role=alert]")) == ["“{name}” is taken by a band. Use another name."]
  tab.click("Cancel")
  expect categories(tab) == ["Upland,50,50,100", "South,50,60,110"]
}

test "a label doesn't join a band by taking a name that one of its labels had" {
  tab = open_with_upland(three_districts)
  count_as(tab, "East", "Moor")
  count_as(tab, "South", "East")
  expect categories(tab) == ["Upland,50,50,100", "East,50,60,110"]
}

test "a label doesn't join a band by taking the name of one that's left out" {
  tab = open_with_upland(three_districts)
  leave_out(tab, "East")
  count_as(tab, "South", "East")
  expect categories(tab) == ["Upland,10,20,30", "East,50,60,110"]
}

test "a label that's mapped to another shares its band" {
  tab = open_with_upland(three_districts)
  count_as(tab, "South", "East")
  expect categories(tab) == ["Upland,100,110,210"]
}
