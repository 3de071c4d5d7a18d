// A spelling that's left out or mapped away can come back to its band and its group.
import test_tabs { BrowserTab, css }
import ./helpers {
  bring_back, categories, count_as, four_districts, go_to, group, leave_out, merge, open_with,
  open_with_upland, published, split_band, swap, three_districts, unmap, with_upland,
}

with test_tabs

test "a label comes back to its band, whoever had its name meanwhile" {
  tab = open_with_upland(four_districts)
  leave_out(tab, "North")
  count_as(tab, "West", "North")
  if each(false, true) { unmap(tab, "West") } else { count_as(tab, "North", "Rock") }
  bring_back(tab, "North")
  expect categories(tab).map(row => row.replace("Rock", "West")) == with_upland
}

test "a label comes back to its place in its band's name, whoever had its name meanwhile" {
  tab = open_with(four_districts)
  merge(tab, ["North", "East", "South"])
  leave_out(tab, "East")
  count_as(tab, "West", "East")
  unmap(tab, "West")
  bring_back(tab, "East")
  expect categories(tab) == ["North + East + South,150,175,325", "West,70,80,150"]
}

test "a label that's unmapped returns to its group, whoever had its name meanwhile" {
  tab = open_with(four_districts)
  group(tab, ["North", "East"], "Upland")
  count_as(tab, "North", "South")
  count_as(tab, "West", "North")
  for spelling in ["West", "North"] { unmap(tab, spelling) }
  expect categories(tab)[..3] == ["North,10,20,30", "East,90,95,185", "Upland total,100,115,215"]
}

test "a spelling can't be unmapped or brought back into a row that has taken its name" {
  (is_band, is_left_out) = (each(false, true), each(false, true))
  tab = open_with(three_districts)
  if is_left_out { leave_out(tab, "South") } else { count_as(tab, "South", "Moor") }
  if is_band { merge(tab, ["North", "East"], "South") } else { count_as(tab, "East", "South") }
  before = categories(tab)
  if is_left_out { bring_back(tab, "South") } else { unmap(tab, "South") }
  expect categories(tab) == before
  expect tab.has_text(css(".toast"), "“South” is taken by another label or a band.")
}

// Makes a choice while North is left out of Upland and West has its name, and then puts both back.
fn categories_after(choose: fn(BrowserTab)) -> List<Text> {
  tab = open_with_upland(four_districts)
  leave_out(tab, "North")
  count_as(tab, "West", "North")
  choose(tab)
  unmap(tab, "West")
  bring_back(tab, "North")
  categories(tab)
}

test "a way back that's set aside follows its band into a wider one" {
  expect categories_after(tab => merge(tab, ["Upland", "South"], "Mainland"))
    == ["Mainland,150,175,325", "West,70,80,150"]
}

test "a way back that's set aside leads to no band, once its band is split" {
  expect categories_after(tab => split_band(tab, "Upland"))
    == ["North,10,20,30", "East,90,95,185", "South,50,60,110", "West,70,80,150"]
}

test "a way back that's set aside follows its band into a group" {
  expect categories_after(tab => group(tab, ["Upland"], "Hills"))
    == ["Upland,100,115,215", "Hills total,100,115,215", "South,50,60,110", "West,70,80,150"]
}

test "a column's way back follows its band's suggested name, and Swap" {
  tab = open_with("District,Nurse,Miner,Cook\nNorth,10,20,30\nEast,40,50,60")
  for button in ["Bands", "Columns"] { tab.click(button) }
  merge(tab, ["Nurse", "Miner"])
  leave_out(tab, "Nurse")
  count_as(tab, "Cook", "Nurse")
  expect published(tab)[..2] == ["District,Miner,Nurse,Total", "North,20,30,50"]

  swap(tab)
  go_to(tab, "Labels")
  tab.click("Rows")
  unmap(tab, "Cook")
  bring_back(tab, "Nurse")
  expect published(tab)[1..] == ["Nurse + Miner,30,90,120", "Cook,30,60,90", "Total,60,150,210"]
}

test "a group whose only label is left out isn't printed, but waits for it under its name" {
  tab = open_with(four_districts)
  group(tab, ["North"], "Hills")
  leave_out(tab, "North")
  expect categories(tab) == ["East,90,95,185", "South,50,60,110", "West,70,80,150"]

  group(tab, ["East"], "HILLS")
  expect tab.is_visible("“HILLS” is another group's name.")
  expect tab.texts(css(".groups .name span")) == ["Hills"]
  expect tab.texts(css(".groups .members")) == ["It has no category here, so it isn't printed."]

  bring_back(tab, "North")
  expect categories(tab)[..2] == ["North,10,20,30", "Hills total,10,20,30"]
}
