import test_tabs { css }
import ../helpers { merge, open_recipe, open_with, reopen, rows, survey, use_threshold }

with test_tabs

test "a saved recipe makes the same table from new counts" {
  first = open_with(survey)
  merge(first, ["North", "South"])
  use_threshold(first, 10)
  tab = reopen(first, "District,Miner,Nurse\nNorth,3,20\nEast,40,50\nSouth,6,30")
  expect tab.has_text(css(".toast"), "Its threshold is 10.")
  expect rows(tab, ".paper")[1..] == ["North + South,x,x,59", "East,x,x,90", "Total,49,100,149"]
}

test "another file is refused, and the threshold stays" {
  tab = open_with(survey)
  use_threshold(tab, 10)
  open_recipe(tab, `{}`)
  expect tab.has_text(css(".toast"), "That isn't a recipe from this page.")
  tab.click("Review")
  expect tab.texts(css(".summary li"))[1] == "3 below 10"
}
