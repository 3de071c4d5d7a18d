import test_tabs { css }
import ../helpers { hide, keep, merge, open_with, rows, split_band, survey }

with test_tabs

test "a cell that's hidden by hand gets cover, and can be released" {
  tab = open_with(survey)
  before = rows(tab)
  hide(tab, ["East / Miner"])
  expect rows(tab)[2] == "East,Hidden by hand,Cover,90,240"
  expect tab.texts(css(".summary li"))
    == ["12 of 16 cells shown", "1 below 5", "2 hidden as cover", "1 by hand"]
  tab.click("Stop hiding by hand")
  expect rows(tab) == before
}

test "a cell stays hidden through a merge and a split" {
  tab = open_with(survey)
  hide(tab, ["East / Nurse"])
  merge(tab, ["North", "East"])
  expect tab.is_visible("North + East / Nurse: Hidden by hand")
  hide(tab, ["North + East / Total"])
  split_band(tab, "North + East")
  for cell in ["East / Nurse", "East / Total", "North / Total"] {
    expect tab.is_visible("{cell}: Hidden by hand")
  }
}

test "a small cell can't be shown by hand, and its cover can only be kept visible" {
  tab = open_with(survey)
  tab.click("North / Miner: Too small")
  expect tab.name_of(css(".inspector button")) == "Close"
  tab.click("North / Fisher: Cover")
  expect tab.texts(css(".inspector .about button")) == ["Keep visible"]
}

test "a count that can still be worked out is flagged, and can be patched" {
  tab = open_with("District,A,B,C\nNorth,1,1,30\nSouth,20,40,50")
  expect tab.count(css(".cells .leak")) == 2
  for name in ["North / A", "North / B", "North / A"] {
    tab.click("2 can still be worked out")
    expect tab.has_text(css(".inspector h2"), name)
  }

  tab.click("Also hide North / C and South / C")
  expect rows(tab)[1] == "North,Too small,Too small,Hidden by hand,32"
  expect rows(tab)[2] == "South,Hidden by hand,Cover,Hidden by hand,110"
  expect tab.count(css(".leak, .leaks")) == 0

  // The warning has gone, but the page promises no more than it did.
  expect tab.has_text(css(".promise"), "Nothing stronger is promised.")
}

test "an offer avoids kept cells, and says so if it can't" {
  tab = open_with("District,A,B,C\nNorth,1,1,30\nSouth,20,40,50")
  keep(tab, ["North / C"])
  tab.click("North / A: Too small")
  expect tab.texts(css(".inspector .leak button")) == ["Also hide North / Total and South / Total"]
  expect tab.count(css(".inspector .leak p")) == 1
  keep(tab, ["North / Total"])
  tab.click("North / A: Too small")
  expect tab.has_text(css(".inspector .leak"), "This would stop keeping North / C.")
  tab.click("Also hide North / C and South / C")
  expect rows(tab)[1] == "North,Too small,Too small,Hidden by hand,32"
  expect tab.count(css(".cells .kept")) == 1 and tab.count(css(".leak, .leaks")) == 0
}
