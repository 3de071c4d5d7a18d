import test_tabs { BrowserTab, css }
import ../helpers { by_region, five_districts, open_with, published }

with test_tabs

const regions =
  "District,Region\nNorth,Upland\nEast,Upland\nSouth,Lowland\nWest,Lowland\nFell,Upland"

fn apply(tab: BrowserTab, text: Str) {
  tab.click("Paste a lookup")
  tab.type("Lookup", text)
  tab.click("Apply the lookup")
}

test "a lookup makes the regions in one step, and lists what it skipped" {
  tab = open_with(five_districts)
  before = published(tab)
  tab.click("Groups")
  apply(tab, regions)
  expect tab.is_visible("Skipped, since the table has no such label: District, Fell.")
  expect published(tab) == by_region and tab.count(css(".missing")) == 0
  tab.click("Undo")
  expect published(tab) == before
}

test "a lookup with two groups for one category changes nothing" {
  tab = open_with(five_districts)
  before = published(tab)
  tab.click("Groups")
  apply(tab, "{regions}\nNorth,Lowland")
  expect tab.texts(css(".step [role=alert]")) == [
    "Nothing was changed. Line 7. It puts North in “Lowland”, but an earlier line puts it in “Upland”.",
  ]
  expect published(tab) == before
}

test "a lookup is for the side that's picked" {
  tab = open_with(five_districts)
  for button in ["Groups", "Columns"] { tab.click(button) }
  apply(tab, "Nurse\tHealth\nNorth\tUpland")
  expect published(tab)[..2] == ["District,Nurse,Health total,Miner,Total", "North,10,10,20,30"]
}
