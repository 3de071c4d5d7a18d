import test_tabs { css, open_tab }
import ../helpers { bring_back, count_as, leave_out, open_with, rows, survey, unmap }

with test_tabs

test "a suggested stray can be mapped, accepted as it is or unmapped" {
  tab = open_tab("/")
  expect tab.texts(css("[role=tab] .badge")) == ["3"]
  tab.click("Next: Labels")
  tab.click("Map Harbor Quay to Harbour Quay")
  tab.click("Keep Healthcare")
  expect tab.texts(css(".strays p")) == ["Is Teachng a slip for Teaching?"]
  expect rows(tab).has("Harbour Quay,521,347,190,163,274,8,87,0,0,0,1,590")
  unmap(tab, "Harbor Quay")
  expect rows(tab).has("Harbor Quay,0,0,0,0,274,0,0,0,0,0,274")
}

test "a label can be counted as another, however that's capitalized" {
  tab = open_with(survey)
  count_as(tab, "North", " south")
  expect rows(tab)[1..] == ["South,10,110,39,159", "East,70,80,90,240", "Total,80,190,129,399"]
  expect tab.texts(css(".names .number")) == ["159", "240"]
}

test "a blank name and the name Total are refused, and Cancel changes nothing" {
  tab = open_with(survey)
  before = rows(tab)
  count_as(tab, "North", " ")
  expect tab.is_visible("Enter a name.")
  tab.click("Cancel")
  count_as(tab, "North", "total")
  expect tab.is_visible("Readers would take “total” for a total.")
  tab.click("Cancel")
  expect rows(tab) == before
}

test "a column can be left out and brought back" {
  tab = open_with(survey)
  tab.click("Labels")
  tab.click("Columns")
  leave_out(tab, "Miner")
  expect rows(tab)[..2] == ["District,Nurse,Fisher,Total", "North,50,9,59"]
  bring_back(tab, "Miner")
  expect rows(tab)[1] == "North,Too small,50,Cover,61"
}

test "a double click doesn't also answer the suggestion that moves up" {
  tab = open_tab("/")
  tab.click("Next: Labels")
  tab.double_click("Map Harbor Quay to Harbour Quay")
  expect tab.count(css(".strays li")) == 2
}
