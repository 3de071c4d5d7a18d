// The proofs hold for whatever recipe the page hands over. These check that it's the one that was
// chosen, since a lost choice would quietly print more.
import test_tabs { BrowserTab, css, role }
import ./helpers { open_with, rows }

with test_tabs

const counts = "District,Miner,Nurse,Cook\nNorth,12,50,1500\nEast,70,80,90\nSouth,40,60,30"

// The 12 would be printed at the usual threshold, and so would the 90 that's hidden by hand.
const expected: List<Text> = [
  "District,Miner,Nurse,Cook,Total",
  "North,x,50,x,1,562",
  "East,x,80,x,240",
  "South,40,60,30,130",
  "Total,122,190,1,620,1,932",
]

fn open_with_choices() -> BrowserTab {
  tab = open_with(counts)
  for button in ["East / Cook: 90", "Hide this cell", "Threshold", "Use a threshold of 20"] {
    tab.click(button)
  }

  tab.click(role(:tab, "Counts"))
  tab
}

fn published(tab: BrowserTab) -> List<Text> {
  tab.click(role(:tab, "Export"))
  rows(tab, ".paper")
}

test "a cell that's hidden by hand stays hidden at a higher threshold" {
  expect published(open_with_choices()) == expected
}

test "the choices stay when the counts are typed again" {
  tab = open_with_choices()
  tab.type("Raw counts", counts)
  expect published(tab) == expected
}

test "the choices stay when a file of counts is opened" {
  tab = open_with_choices()
  tab.add_file("next.csv", "text/csv", counts.replace("South", "West").bytes)
  tab.drop_files("Raw counts", ["next.csv"])
  expect published(tab) == expected.map(row => row.replace("South", "West"))
}

test "a saved recipe hides the same cell by hand" {
  first = open_with_choices()
  for button in ["Export", "Save the recipe"] { first.click(button) }
  tab = open_with(counts)
  tab.add_file("recipe.json", "application/json", first.downloads()[0].body)
  tab.click("Export")
  tab.type(css("input[type=file]"), "recipe.json")
  expect published(tab) == expected
}
