// A choice about a label holds for all of its spellings, whichever of them the counts had when it
// was made.
import test_tabs { BrowserTab, css }
import ./helpers {
  categories, count_as, four_districts, leave_out, merge, open_counts_file, open_with, paste_over,
  published, survey, unmap, with_upland,
}

with test_tabs

const only_stray = four_districts.replace("East", "EAST")

fn open_with_stray_mapped() -> BrowserTab {
  tab = open_with("{four_districts}\nEAST,7,8")
  count_as(tab, "EAST", "East")
  tab
}

test "a label stays out, though the counts only had a stray spelling when it was left out" {
  tab = open_with_stray_mapped()
  paste_over(tab, only_stray)
  leave_out(tab, "East")
  paste_over(tab, four_districts)
  expect published(tab)[1..]
    == ["North,10,20,30", "South,50,60,110", "West,70,80,150", "Total,130,160,290"]
}

test "a label stays mapped, though the counts only had a stray spelling when it was mapped" {
  tab = open_with_stray_mapped()
  paste_over(tab, only_stray)
  count_as(tab, "East", "South")
  paste_over(tab, four_districts)
  expect categories(tab) == ["North,10,20,30", "South,140,155,295", "West,70,80,150"]
}

test "a label with only a stray spelling stays in its band, when it's renamed or that's unmapped" {
  tab = open_with_stray_mapped()
  merge(tab, ["North", "East"], "Upland")
  paste_over(tab, only_stray)
  if each(false, true) { count_as(tab, "East", "Eastern") } else { unmap(tab, "EAST") }
  paste_over(tab, four_districts)
  expect categories(tab) == with_upland
  tab.click("Counts")
  expect tab.count(css(".missing")) == 0
}

test "a new name is one of the label's spellings, once the counts have had it" {
  tab = open_with(only_stray)
  count_as(tab, "EAST", "East")
  for counts in [four_districts, only_stray] { paste_over(tab, counts) }
  leave_out(tab, "East")
  paste_over(tab, four_districts)
  expect published(tab).last() == "Total,130,160,290"
}

test "a name that a label only had for a time is free for another" {
  tab = open_with(four_districts)
  count_as(tab, "West", "Vale")
  count_as(tab, "Vale", "Rock")
  paste_over(tab, "{four_districts}\nVale,11,12")
  expect categories(tab)[3..] == ["Rock,70,80,150", "Vale,11,12,23"]
}

const with_slip = "{survey}\nNrth,20,0,0"

// Maps Nrth to North, and then opens counts that don't have that slip.
fn open_with_old_slip() -> BrowserTab {
  tab = open_with(with_slip)
  count_as(tab, "Nrth", "North")
  open_counts_file(tab, survey)
  tab
}

test "a new name reaches a spelling that these counts don't have" {
  tab = open_with_old_slip()
  count_as(tab, "North", "Upland")
  open_counts_file(tab, with_slip)
  expect tab.texts(css(".cells tbody th")) == ["Upland", "East", "South", "Total"]
}

test "leaving a label out reaches a spelling that these counts don't have" {
  tab = open_with_old_slip()
  leave_out(tab, "North")
  open_counts_file(tab, with_slip)
  expect tab.texts(css(".cells tbody th")) == ["East", "South", "Total"]
}
