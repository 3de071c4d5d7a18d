import test_tabs { css }
import ../helpers { hide, open_with, published, rows, survey }

with test_tabs

test "a higher threshold hides more" {
  tab = open_with(survey)
  tab.click("Threshold")
  tab.type("Smallest number that may appear", "9")
  tab.press("enter")
  expect rows(tab)[1] == "North,Too small,50,Cover,61"
  expect rows(tab)[3] == "South,Too small,60,Cover,98"
}

test "an entry that isn't a threshold leaves the old one in force" {
  tab = open_with(survey)
  tab.click("Threshold")
  for typed in ["0", "", "-3", "2.5"] {
    tab.type("Smallest number that may appear", typed)
    tab.press("enter")
    expect tab.texts(css(".summary li"))[1] == "1 below 5"
  }
}

test "the usual thresholds say what they would hide, and a click sets one" {
  tab = open_with("District,A,B,C\nNorth,4,50,15\nEast,70,80,90\nSouth,40,7,30")
  tab.click("Threshold")
  tab.click("Column totals")
  expect tab.texts(css(".cost .figure")) == ["0 hidden", "2 hidden", "4 hidden", "4 hidden"]

  // At 20, three of the twelve cells are small.
  whole = tab.bounding_boxes(css(".meter"))[3].width
  expect (tab.bounding_box(css(".cost:last-child .is-small")).width - whole / 4.0).abs() < 1.0
  tab.click("Use a threshold of 20")
  expect rows(tab)[1..]
    == ["North,Too small,50,Too small,69", "East,70,80,90,240", "South,40,Too small,Cover,77"]
}

test "with no totals, nothing needs cover" {
  tab = open_with(survey)
  tab.click("Threshold")
  tab.click("Row totals")
  expect rows(tab)[3..] == ["South,Cover,60,30", "Total,80,190,129"]
  tab.click("Column totals")
  expect rows(tab)[1..] == ["North,Too small,50,9", "East,70,80,90", "South,8,60,30"]
}

test "each threshold's cost includes what's hidden by hand" {
  tab = open_with("District,A,B\nNorth,40,50\nEast,70,80")
  hide(tab, ["North / A"])
  tab.click("Threshold")
  expect tab.texts(css(".cost .figure")) == ["4 hidden", "4 hidden", "4 hidden", "4 hidden"]
}

test "a threshold of 1 hides nothing, and the page warns of that" {
  tab = open_with("District,Nurse,Miner\nNorth,1,20\nEast,30,40")
  tab.click("Threshold")
  tab.type("Smallest number that may appear", "1")
  tab.press("enter")
  expect tab.is_visible("At 1, even a single person is shown.")
  expect published(tab)[1..] == ["North,1,20,21", "East,30,40,70", "Total,31,60,91"]
}
