// Hiding a cell by hand. A band's cell is hidden for all of its labels, whichever of them the
// counts had at the time.
import test_tabs { css }
import ./helpers {
  bring_back, forget, four_districts, hide, leave_out, merge, open_with, open_with_upland,
  paste_over, published, rows, split_band, survey, without,
}

with test_tabs

test "a cell that's hidden by hand gets cover, and can be released" {
  tab = open_with(survey)
  before = rows(tab)
  hide(tab, ["East / Miner"])
  expect rows(tab)[2] == "East,Hidden by hand,Cover,90,240"
  expect tab.texts(css(".summary li"))
    == ["12 of 16 cells shown", "1 below 5", "2 hidden as cover", "1 by hand"]
  tab.click("Stop hiding by hand")
  expect rows(tab) == before
}

test "a cell stays hidden through a merge and a split" {
  tab = open_with(survey)
  hide(tab, ["East / Nurse"])
  merge(tab, ["North", "East"])
  expect tab.is_visible("North + East / Nurse: Hidden by hand")
  hide(tab, ["North + East / Total"])
  split_band(tab, "North + East")
  for cell in ["East / Nurse", "East / Total", "North / Total"] {
    expect tab.is_visible("{cell}: Hidden by hand")
  }
}

const east_alone: List<Text> = [
  "Upland,x,x,185", "South,x,x,110", "West,70,80,150", "Total,210,235,445",
]

test "a band's cell stays hidden for a label that was missing, when the other goes" {
  tab = open_with_upland(four_districts)
  paste_over(tab, without("East", four_districts))
  hide(tab, ["Upland / Miner"])
  if each(false, true) {
    paste_over(tab, four_districts)
    leave_out(tab, "North")
  } else {
    paste_over(tab, without("North", four_districts))
    forget(tab, "North")
  }

  expect published(tab)[1..] == east_alone
}

test "a band's cell stays hidden for a label that was missing, when the band is split" {
  tab = open_with_upland(four_districts)
  paste_over(tab, without("East", four_districts))
  hide(tab, ["Upland / Miner"])
  paste_over(tab, four_districts)
  split_band(tab, "Upland")
  expect published(tab)[1..]
    == ["North,x,x,30", "East,x,x,185", "South,50,60,110", "West,70,80,150", "Total,220,255,475"]
}

test "a band's cell is hidden for a label that was left out, and released for it too" {
  tab = open_with_upland(four_districts)
  leave_out(tab, "East")
  hide(tab, ["Upland / Miner"])
  is_released = each(false, true)
  if is_released { tab.click("Stop hiding by hand") }
  bring_back(tab, "East")
  leave_out(tab, "North")
  expect published(tab)[1] == if is_released { "Upland,90,95,185" } else { "Upland,x,x,185" }
}
