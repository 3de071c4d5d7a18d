import test_tabs { BrowserTab, css, role }
import ../helpers {
  by_region, five_districts, group, make_regions, open_with, open_with_regions, published, rows,
  swap, use_threshold,
}

with test_tabs

fn move(tab: BrowserTab, category: Str, to: Str) {
  tab.click(role(:checkbox, category))
  tab.type("Or move to", to)
  tab.click("Move")
}

fn hidden_rows(tab: BrowserTab) -> List<Text> { published(tab).filter(row => row.contains(",x")) }

test "the preview, the file, the copy and the printout have the subtotals" {
  tab = open_with_regions()
  expect rows(tab) == by_region and published(tab) == by_region
  expect tab.texts(css(".groups .members")) == ["North, East", "South, West"]
  for button in ["Export", "Download CSV", "Copy"] { tab.click(button) }
  expect tab.downloads()[0].text().lines()[1..10].join("\n") == by_region.join("\n")
  expect (tab.copied() else "").lines()[1..10].join("\n") == by_region.join("\n").replace(",", "\t")
  tab.set_printing(true)
  expect rows(tab, ".paper") == by_region
  expect tab.texts(css(".paper .subtotal th")) == ["Upland total", "Lowland total"]
}

test "without totals, only the last row and the last column go" {
  tab = open_with_regions()
  for button in ["Threshold", "Row totals", "Column totals"] { tab.click(button) }
  expect published(tab) == by_region[..8].map(row => "{row.cut_last(',').0}")
}

test "a swap gives the same table on its side" {
  tab = open_with_regions()
  swap(tab)
  expect published(tab) == [
    ",North,East,Upland total,South,West,Lowland total,Isle,Total",
    "Nurse,10,40,50,50,70,120,15,185",
    "Miner,20,30,50,60,80,140,25,215",
    "Total,30,70,100,110,150,260,40,400",
  ]
}

test "cover moves into a group, and back when the groups are dissolved" {
  tab = open_with(five_districts.replace("10,20", "10,2"))
  before = published(tab)
  expect hidden_rows(tab) == ["North,x,x,12", "Isle,x,x,40"]
  make_regions(tab)
  expect hidden_rows(tab) == ["North,x,x,12", "East,x,x,70"]
  expect published(tab)[3] == "Upland total,50,32,82"
  tab.click("East / Miner: Cover")
  expect tab.has_text(css(".reason"), "North / Miner from the sum for Upland total in its column")
  expect tab.texts(css(".inspector dt")) == ["Its row", "Its column, for Upland total"]
  expect tab.texts(css(".inspector dd"))[1] == "32 in all − 0 shown = 32 in 2 hidden cells"
  for button in ["Dissolve Upland", "Dissolve Lowland"] { tab.click(button) }
  expect published(tab) == before
}

test "both sides can have groups, and a name that's taken or a total's is refused" {
  tab = open_with("District,Nurse,Miner,Carer\nNorth,2,20,8\nEast,40,30,10\nSouth,50,60,70")
  group(tab, ["North", "East"], "Upland")
  tab.click("Columns")
  group(tab, ["Nurse", "Carer"], "Health")
  tab.click(role(:checkbox, "Miner"))
  for (name, reason) in [("Health", "another group's"), ("Subtotal", "a total"), (" ", "Enter a")] {
    tab.type("Name of a new group", name)
    tab.click("Group this one")
    expect tab.has_text(css(".ticked [role=alert]"), reason)
  }

  expect published(tab) == [
    "District,Nurse,Carer,Health total,Miner,Total",
    "North,x,x,10,20,30",
    "East,x,x,50,30,80",
    "Upland total,42,18,60,50,110",
    "South,50,70,120,60,180",
    "Total,92,88,180,110,290",
  ]
}

test "a subtotal that fixes its counts is warned of, and the offer puts one in doubt" {
  tab = open_with("District,Nurse,Miner\nNorth,10,1\nSouth,50,2\nEast,40,1\nWest,70,2\nIsle,15,1")
  use_threshold(tab, 3)
  expect tab.count(css(".cells .leak")) == 0
  make_regions(tab)
  move(tab, "Isle", "Upland")
  expect published(tab)[4] == "Upland total,65,3,68"
  for name in ["North", "East", "Isle", "North"] {
    tab.click("3 can still be worked out")
    expect tab.has_text(css(".inspector h2"), "{name} / Miner")
  }

  tab.click(css(".inspector .leak button"))
  expect tab.count(css(".leak, .leaks")) == 0 and published(tab)[4] == "Upland total,x,x,68"
}

test "moving, renaming and dissolving are each one step to undo" {
  tab = open_with_regions()
  move(tab, "East", "No group")
  moved = published(tab)
  expect moved[1..3] == ["North,10,20,30", "Upland total,10,20,30"] and moved[6] == "East,40,30,70"
  tab.click("Rename Upland")
  tab.type("New name", "lowland")
  tab.click("Save")
  expect tab.is_visible("“lowland” is another group's name.")
  tab.type("New name", "Highland")
  tab.click("Save")
  renamed = published(tab)
  expect renamed[2] == "Highland total,10,20,30"
  tab.click("Dissolve Lowland")
  for before in [renamed, moved, by_region] {
    tab.click("Undo")
    expect published(tab) == before
  }
}
