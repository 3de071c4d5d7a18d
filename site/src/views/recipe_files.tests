import test_tabs { css, role }
import ../helpers { open_with, rows, survey }

with test_tabs

test "a saved recipe makes the same table from new counts" {
  first = open_with(survey)
  first.click("Bands")
  for name in ["North", "South"] { first.click(role(:checkbox, name)) }
  for button in [
    "Merge these 2",
    "Threshold",
    "Use a threshold of 10",
    "Export",
    "Save the recipe",
  ] {
    first.click(button)
  }

  tab = open_with("District,Miner,Nurse\nNorth,3,20\nEast,40,50\nSouth,6,30")
  tab.add_file("recipe.json", "application/json", first.downloads()[0].body)
  tab.click("Export")
  tab.type(css("input[type=file]"), "recipe.json")
  expect tab.has_text(css(".toast"), "Its threshold is 10.")
  expect rows(tab, ".paper")[1..] == ["North + South,x,x,59", "East,x,x,90", "Total,49,100,149"]
}

test "another file is refused, and the threshold stays" {
  tab = open_with(survey)
  for button in ["Threshold", "Use a threshold of 10", "Export", "Review"] { tab.click(button) }
  tab.add_file("other.json", "application/json", `{}`.bytes)
  tab.type(css("input[type=file]"), "other.json")
  expect tab.has_text(css(".toast"), "That isn't a recipe from this page.")
  expect tab.texts(css(".summary li"))[1] == "3 below 10"
}
