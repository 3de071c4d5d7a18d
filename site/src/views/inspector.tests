import test_tabs { css }
import ../helpers { keep, open_with, rows, survey }

with test_tabs

test "a click on a hidden cell gives its reason and its true count" {
  tab = open_with(survey)
  tab.click("North / Miner: Too small")
  expect tab.texts(css(".true-count strong")) == ["2"]
  expect tab.is_visible("Its count is below 5, the smallest number that may appear.")
  expect tab.texts(css(".inspector dd")) == [
    "61 in all − 50 shown = 11 in 2 hidden cells",
    "80 in all − 70 shown = 10 in 2 hidden cells",
  ]

  tab.click("North / Fisher: Cover")
  expect tab.texts(css(".true-count strong")) == ["9"]
  expect tab.has_text(
    css(".reason"),
    "North / Miner from its row, and South / Fisher from its column",
  )
  expect tab.texts(css(".covered")) == ["Too small", "Cover"]
  tab.click("Close")
  expect tab.count(css(".inspector")) == 0
}

test "the chosen cell is followed when it moves, and let go when it goes" {
  tab = open_with(survey)
  tab.click("South / Fisher: Cover")
  tab.type("Raw counts", survey.replace("East,70,80,90\n", ""))
  expect tab.texts(css(".true-count strong")) == ["30"]
  tab.type("Raw counts", "West,Nurse,9")
  expect tab.count(css(".inspector")) == 0
}

test "a small cell can't be shown by hand, and its cover can only be kept visible" {
  tab = open_with(survey)
  tab.click("North / Miner: Too small")
  expect tab.name_of(css(".inspector button")) == "Close"
  tab.click("North / Fisher: Cover")
  expect tab.texts(css(".inspector .about button")) == ["Keep visible"]
}

test "a count that can still be worked out is flagged, and can be patched" {
  tab = open_with("District,A,B,C\nNorth,1,1,30\nSouth,20,40,50")
  expect tab.count(css(".cells .leak")) == 2
  for name in ["North / A", "North / B", "North / A"] {
    tab.click("2 can still be worked out")
    expect tab.has_text(css(".inspector h2"), name)
  }

  tab.click("Also hide North / C and South / C")
  expect rows(tab)[1] == "North,Too small,Too small,Hidden by hand,32"
  expect rows(tab)[2] == "South,Hidden by hand,Cover,Hidden by hand,110"
  expect tab.count(css(".leak, .leaks")) == 0

  // The warning has gone, but the page promises no more than it did.
  expect tab.has_text(css(".promise"), "Nothing stronger is promised.")
}

test "an offer avoids kept cells, and says so if it can't" {
  tab = open_with("District,A,B,C\nNorth,1,1,30\nSouth,20,40,50")
  keep(tab, ["North / C"])
  tab.click("North / A: Too small")
  expect tab.texts(css(".inspector .leak button")) == ["Also hide North / Total and South / Total"]
  expect tab.count(css(".inspector .leak p")) == 1
  keep(tab, ["North / Total"])
  tab.click("North / A: Too small")
  expect tab.has_text(css(".inspector .leak"), "This would stop keeping North / C.")
  tab.click("Also hide North / C and South / C")
  expect rows(tab)[1] == "North,Too small,Too small,Hidden by hand,32"
  expect tab.count(css(".cells .kept")) == 1 and tab.count(css(".leak, .leaks")) == 0
}
