// The proofs hold for whatever recipe the page hands over. These check that it's the one that was
// chosen, since a lost choice would quietly print more.
import test_tabs { BrowserTab }
import ./helpers { go_to, hide, open_counts_file, open_with, published, reopen, use_threshold }

with test_tabs

const counts = "District,Miner,Nurse,Cook\nNorth,12,50,1500\nEast,70,80,90\nSouth,40,60,30"

// The 12 would be printed at the usual threshold, and so would the 90 that's hidden by hand.
const expected: List<Text> = [
  "District,Miner,Nurse,Cook,Total",
  "North,x,50,x,1,562",
  "East,x,80,x,240",
  "South,40,60,30,130",
  "Total,122,190,1,620,1,932",
]

fn open_with_choices() -> BrowserTab {
  tab = open_with(counts)
  hide(tab, ["East / Cook"])
  use_threshold(tab, 20)
  go_to(tab, "Counts")
  tab
}

test "a cell that's hidden by hand stays hidden at a higher threshold" {
  expect published(open_with_choices()) == expected
}

test "the choices stay when the counts are typed again" {
  tab = open_with_choices()
  tab.type("Raw counts", counts)
  expect published(tab) == expected
}

test "the choices stay when a file of counts is opened" {
  tab = open_with_choices()
  open_counts_file(tab, counts.replace("South", "West"))
  expect published(tab) == expected.map(row => row.replace("South", "West"))
}

test "a saved recipe hides the same cell by hand" {
  expect published(reopen(open_with_choices(), counts)) == expected
}
