import test_tabs { BrowserTab, css, role }
import ../helpers { open_with, rows, survey }

with test_tabs

fn open_columns() -> BrowserTab {
  tab = open_with(survey)
  tab.click("Bands")
  tab.click("Columns")
  tab
}

fn tick(tab: BrowserTab, names: [Str]) {
  for name in names { tab.click(role(:checkbox, name)) }
}

test "a merge does what its preview said, and can be split again" {
  tab = open_columns()
  before = rows(tab)
  expect tab.texts(css(".names li:has(.badge) span")) == ["Miner", "1 small"]
  tick(tab, ["Miner", "Fisher"])
  expect tab.texts(css(".saving")) == ["Hidden cells: 4 now, 0 after merging"]
  tab.type("Name of the band", "Outdoors")
  tab.click("Merge these 2")
  expect rows(tab) == [
    "District,Outdoors,Nurse,Total", "North,11,50,61", "East,160,80,240", "South,38,60,98",
    "Total,209,190,399",
  ]
  expect tab.is_visible("Miner, Fisher")
  tab.click("Split Outdoors")
  expect rows(tab) == before and not tab.is_checked(role(:checkbox, "Miner"))
}

test "a band can be merged into a wider one" {
  tab = open_columns()
  tick(tab, ["Fisher", "Miner"])
  tab.click("Merge these 2")
  tick(tab, ["Miner + Fisher", "Nurse"])
  tab.click("Merge these 2")
  expect rows(tab)[..2] == ["District,Miner + Fisher + Nurse,Total", "North,61,61"]
  tab.click("Undo")
  expect rows(tab)[1] == "North,11,50,61"
}

test "a label that's left out for now goes with its band into a wider one" {
  tab = open_columns()
  tick(tab, ["Miner", "Fisher"])
  for button in ["Merge these 2", "Labels", "Change Fisher", "Leave it out", "Bands"] {
    tab.click(button)
  }

  tick(tab, ["Miner", "Nurse"])
  tab.type("Name of the band", "Workers")
  for button in ["Merge these 2", "Labels", "Bring back Fisher"] { tab.click(button) }
  expect rows(tab)[..2] == ["District,Workers,Total", "North,61,61"]
}

test "a band can't take the name of a category that isn't in it" {
  tab = open_columns()
  tick(tab, ["Miner", "Fisher"])
  tab.type("Name of the band", "nurse")
  expect tab.is_disabled("Merge these 2")
  tab.type("Name of the band", "Miner")
  expect tab.is_enabled("Merge these 2")
}

test "ticks don't carry over to the other side" {
  tab = open_with(",A,B,C\nA,9,9,9\nB,9,9,9")
  tab.click("Bands")
  tick(tab, ["A", "B"])
  expect tab.is_visible("Merge these 2")
  tab.click("Columns")
  expect not tab.is_visible("Merge these 2")
}
