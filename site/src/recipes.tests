// The recipe outlasts new counts, Swap, and being saved and opened. The proofs hold for whatever
// recipe the page hands over, so these check that it's the one that was chosen.
import test_tabs { BrowserTab, css }
import ./helpers {
  go_to, hide, leave_out, merge, open_counts_file, open_recipe, open_with, published, reopen, rows,
  survey, swap, use_threshold,
}

with test_tabs

const counts = "District,Miner,Nurse,Cook\nNorth,12,50,1500\nEast,70,80,90\nSouth,40,60,30"

// The 12 would be printed at the usual threshold, and so would the 90 that's hidden by hand.
const expected: List<Text> = [
  "District,Miner,Nurse,Cook,Total",
  "North,x,50,x,1,562",
  "East,x,80,x,240",
  "South,40,60,30,130",
  "Total,122,190,1,620,1,932",
]

fn open_with_choices() -> BrowserTab {
  tab = open_with(counts)
  hide(tab, ["East / Cook"])
  use_threshold(tab, 20)
  go_to(tab, "Counts")
  tab
}

test "a cell that's hidden by hand stays hidden at a higher threshold" {
  expect published(open_with_choices()) == expected
}

test "the choices stay when the counts are typed again" {
  tab = open_with_choices()
  tab.type("Raw counts", counts)
  expect published(tab) == expected
}

test "the choices stay when a file of counts is opened" {
  tab = open_with_choices()
  open_counts_file(tab, counts.replace("South", "West"))
  expect published(tab) == expected.map(row => row.replace("South", "West"))
}

test "a saved recipe hides the same cell by hand" {
  expect published(reopen(open_with_choices(), counts)) == expected
}

test "swapping rows and columns keeps every choice" {
  tab = open_with(survey)
  hide(tab, ["East / Nurse"])
  leave_out(tab, "South")
  for button in ["Threshold", "Column totals"] { tab.click(button) }
  swap(tab)
  expect rows(tab) == [
    ",North,East",
    "Miner,Too small,Cover",
    "Nurse,50,Hidden by hand",
    "Fisher,Cover,90",
    "Total,61,240",
  ]
}

test "a saved recipe makes the same table from new counts" {
  first = open_with(survey)
  merge(first, ["North", "South"])
  use_threshold(first, 10)
  tab = reopen(first, "District,Miner,Nurse\nNorth,3,20\nEast,40,50\nSouth,6,30")
  expect tab.has_text(css(".toast"), "Its threshold is 10.")
  expect rows(tab, ".paper")[1..] == ["North + South,x,x,59", "East,x,x,90", "Total,49,100,149"]
}

test "a file that isn't a recipe is refused, and the threshold stays" {
  tab = open_with(survey)
  use_threshold(tab, 10)
  open_recipe(tab, `{}`)
  expect tab.has_text(css(".toast"), "That isn't a recipe from this page.")
  tab.click("Review")
  expect tab.texts(css(".summary li"))[1] == "3 below 10"
}
