import test_tabs { BrowserTab, css, role }
import ../helpers { bring_back, leave_out, merge, open_with, rows, split_band, survey, tick }

with test_tabs

fn open_columns() -> BrowserTab {
  tab = open_with(survey)
  tab.click("Bands")
  tab.click("Columns")
  tab
}

test "a merge does what its preview said, and can be split again" {
  tab = open_columns()
  before = rows(tab)
  expect tab.texts(css(".names li:has(.badge) span")) == ["Miner", "1 small"]
  tick(tab, ["Miner", "Fisher"])
  expect tab.texts(css(".saving")) == ["Hidden cells: 4 now, 0 after merging"]
  tab.type("Name of the band", "Outdoors")
  tab.click("Merge these 2")
  expect rows(tab) == [
    "District,Outdoors,Nurse,Total", "North,11,50,61", "East,160,80,240", "South,38,60,98",
    "Total,209,190,399",
  ]
  expect tab.is_visible("Miner, Fisher")
  split_band(tab, "Outdoors")
  expect rows(tab) == before and not tab.is_checked(role(:checkbox, "Miner"))
}

test "a band can be merged into a wider one" {
  tab = open_columns()
  merge(tab, ["Fisher", "Miner"])
  merge(tab, ["Miner + Fisher", "Nurse"])
  expect rows(tab)[..2] == ["District,Miner + Fisher + Nurse,Total", "North,61,61"]
  tab.click("Undo")
  expect rows(tab)[1] == "North,11,50,61"
}

test "a label that's left out for now goes with its band into a wider one" {
  tab = open_columns()
  merge(tab, ["Miner", "Fisher"])
  leave_out(tab, "Fisher")
  merge(tab, ["Miner", "Nurse"], "Workers")
  bring_back(tab, "Fisher")
  expect rows(tab)[..2] == ["District,Workers,Total", "North,61,61"]
}

test "a band can't take the name of a category that isn't in it" {
  tab = open_columns()
  tick(tab, ["Miner", "Fisher"])
  tab.type("Name of the band", "nurse")
  expect tab.is_disabled("Merge these 2")
  tab.type("Name of the band", "Miner")
  expect tab.is_enabled("Merge these 2")
}

test "ticks don't carry over to the other side" {
  tab = open_with(",A,B,C\nA,9,9,9\nB,9,9,9")
  tab.click("Bands")
  tick(tab, ["A", "B"])
  expect tab.is_visible("Merge these 2")
  tab.click("Columns")
  expect not tab.is_visible("Merge these 2")
}
