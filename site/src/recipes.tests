// The recipe outlasts new counts, Swap, and being saved and opened. The proofs hold for whatever
// recipe the page hands over, so these check that it's the one that was chosen.
import test_tabs { BrowserTab, css }
import ./helpers {
  audit_lines, bring_back, count_as, four_districts, go_to, group, hide, keep, leave_out, merge,
  open_counts_file, open_recipe, open_with, open_with_upland, published, reopen, rows, save_recipe,
  survey, swap, unmap, use_threshold,
}

with test_tabs

const counts = "District,Miner,Nurse,Cook\nNorth,12,50,1500\nEast,70,80,90\nSouth,40,60,30"

// The 12 would be printed at the usual threshold, and so would the 90 that's hidden by hand.
const expected: List<Text> = [
  "District,Miner,Nurse,Cook,Total",
  "North,x,50,x,1,562",
  "East,x,80,x,240",
  "South,40,60,30,130",
  "Total,122,190,1,620,1,932",
]

fn open_with_choices() -> BrowserTab {
  tab = open_with(counts)
  hide(tab, ["East / Cook"])
  use_threshold(tab, 20)
  go_to(tab, "Counts")
  tab
}

test "a cell that's hidden by hand stays hidden at a higher threshold" {
  expect published(open_with_choices()) == expected
}

test "the choices stay when the counts are typed again" {
  tab = open_with_choices()
  tab.type("Raw counts", counts)
  expect published(tab) == expected
}

test "the choices stay when a file of counts is opened" {
  tab = open_with_choices()
  open_counts_file(tab, counts.replace("South", "West"))
  expect published(tab) == expected.map(row => row.replace("South", "West"))
}

test "a saved recipe hides the same cell by hand" {
  expect published(reopen(open_with_choices(), counts)) == expected
}

test "swapping rows and columns keeps every choice" {
  tab = open_with(survey)
  hide(tab, ["East / Nurse"])
  leave_out(tab, "South")
  for button in ["Threshold", "Column totals"] { tab.click(button) }
  swap(tab)
  expect rows(tab) == [
    ",North,East",
    "Miner,Too small,Cover",
    "Nurse,50,Hidden by hand",
    "Fisher,Cover,90",
    "Total,61,240",
  ]
}

test "a saved recipe makes the same table from new counts" {
  first = open_with(survey)
  merge(first, ["North", "South"])
  use_threshold(first, 10)
  tab = reopen(first, "District,Miner,Nurse\nNorth,3,20\nEast,40,50\nSouth,6,30")
  expect tab.has_text(css(".toast"), "Its threshold is 10.")
  expect rows(tab, ".paper")[1..] == ["North + South,x,x,59", "East,x,x,90", "Total,49,100,149"]
}

test "a file that isn't a recipe is refused, and the threshold stays" {
  tab = open_with(survey)
  use_threshold(tab, 10)
  open_recipe(tab, `{}`)
  expect tab.has_text(css(".toast"), "That isn't a recipe from this page.")
  tab.click("Review")
  expect tab.texts(css(".summary li"))[1] == "3 below 10"
}

const with_set_aside = `{"table_recipe":{"is_swapped":false,"rows":{"fates":{"North":"left_out","West":{"counts_as":"North"}},"own_spellings":[],"bands":{"East":"Upland"},"suggested":[],"groups":{"East":"Hills","South":"Hills"},"bands_set_aside":{"North":{"band":"Upland","position":0}},"groups_set_aside":{"North":"Hills"}},"columns":{"fates":{},"own_spellings":[],"bands":{},"suggested":[],"groups":{},"bands_set_aside":{},"groups_set_aside":{}},"threshold":5,"totals":{"of_rows":true,"of_columns":true},"by_hand":[{"row":"East","column":"Miner"},{"row":"North","column":"Miner"}],"kept":[{"row":"West","column":"Nurse"}]},"has_own_spellings":true}`

test "a recipe is saved with each kind of choice, and with a way back that's set aside" {
  tab = open_with_upland(four_districts)
  group(tab, ["Upland", "South"], "Hills")
  leave_out(tab, "North")
  count_as(tab, "West", "North")
  hide(tab, ["Upland / Miner"])
  keep(tab, ["North / Nurse"])
  expect save_recipe(tab) == with_set_aside
}

test "a recipe opens with each kind of choice, and its spellings can still come back" {
  tab = open_with(four_districts)
  open_recipe(tab, with_set_aside)
  expect published(tab)[1..] == [
    "Upland,x,x,185",
    "South,x,x,110",
    "Hills total,140,155,295",
    "North,70,80,150",
    "Total,210,235,445",
  ]

  unmap(tab, "West")
  bring_back(tab, "North")
  expect published(tab)[1..] == [
    "Upland,x,x,215",
    "South,x,x,110",
    "Hills total,150,175,325",
    "West,70,80,150",
    "Total,220,255,475",
  ]
  expect audit_lines(tab, "Kept visible") == ["West|Nurse|70"]
}
