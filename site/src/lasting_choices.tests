// A choice holds for all of a label's spellings and a band's labels, whichever of them the counts
// had when it was made.
import test_tabs { BrowserTab, css }
import ./helpers {
  audit_lines, bring_back, categories, count_as, forget, four_districts, group, hide, keep,
  leave_out, merge, open_with, open_with_upland, paste_over, published, split_band, unmap, without,
}

with test_tabs

const east_alone: List<Text> = [
  "Upland,x,x,185", "South,x,x,110", "West,70,80,150", "Total,210,235,445",
]

test "a band's cell stays hidden for a label that was missing, when the other goes" {
  tab = open_with_upland(four_districts)
  paste_over(tab, without("East", four_districts))
  hide(tab, ["Upland / Miner"])
  if each(false, true) {
    paste_over(tab, four_districts)
    leave_out(tab, "North")
  } else {
    paste_over(tab, without("North", four_districts))
    forget(tab, "North")
  }

  expect published(tab)[1..] == east_alone
}

test "and when the band is split" {
  tab = open_with_upland(four_districts)
  paste_over(tab, without("East", four_districts))
  hide(tab, ["Upland / Miner"])
  paste_over(tab, four_districts)
  split_band(tab, "Upland")
  expect published(tab)[1..]
    == ["North,x,x,30", "East,x,x,185", "South,50,60,110", "West,70,80,150", "Total,220,255,475"]
}

test "a band's cell is kept for a label that was missing" {
  tab = open_with_upland(four_districts)
  paste_over(tab, without("East", four_districts))
  keep(tab, ["Upland / Miner"])
  paste_over(tab, four_districts)
  split_band(tab, "Upland")
  expect audit_lines(tab, "Kept visible") == ["North|Miner|20", "East|Miner|95"]
}

test "a band's cell is hidden for a label that was left out, and released for it too" {
  tab = open_with_upland(four_districts)
  leave_out(tab, "East")
  hide(tab, ["Upland / Miner"])
  is_released = each(false, true)
  if is_released { tab.click("Stop hiding by hand") }
  bring_back(tab, "East")
  leave_out(tab, "North")
  expect published(tab)[1] == if is_released { "Upland,90,95,185" } else { "Upland,x,x,185" }
}

const only_stray = four_districts.replace("East", "EAST")

fn open_with_stray_mapped() -> BrowserTab {
  tab = open_with("{four_districts}\nEAST,7,8")
  count_as(tab, "EAST", "East")
  tab
}

test "a label stays out, though the counts only had a stray spelling when it was left out" {
  tab = open_with_stray_mapped()
  paste_over(tab, only_stray)
  leave_out(tab, "East")
  paste_over(tab, four_districts)
  expect published(tab)[1..]
    == ["North,10,20,30", "South,50,60,110", "West,70,80,150", "Total,130,160,290"]
}

test "or it stays mapped" {
  tab = open_with_stray_mapped()
  paste_over(tab, only_stray)
  count_as(tab, "East", "South")
  paste_over(tab, four_districts)
  expect categories(tab) == ["North,10,20,30", "South,140,155,295", "West,70,80,150"]
}

const with_upland: List<Text> = ["Upland,100,115,215", "South,50,60,110", "West,70,80,150"]

test "or it stays in its band, when it's renamed or the stray is unmapped" {
  tab = open_with_stray_mapped()
  merge(tab, ["North", "East"], "Upland")
  paste_over(tab, only_stray)
  if each(false, true) { count_as(tab, "East", "Eastern") } else { unmap(tab, "EAST") }
  paste_over(tab, four_districts)
  expect categories(tab) == with_upland
  tab.click("Counts")
  expect tab.count(css(".missing")) == 0
}

test "a new name is one of the label's spellings, once the counts have had it" {
  tab = open_with(only_stray)
  count_as(tab, "EAST", "East")
  for counts in [four_districts, only_stray] { paste_over(tab, counts) }
  leave_out(tab, "East")
  paste_over(tab, four_districts)
  expect published(tab).last() == "Total,130,160,290"
}

test "a name that a label only had for a time is free for another" {
  tab = open_with(four_districts)
  count_as(tab, "West", "Vale")
  count_as(tab, "Vale", "Rock")
  paste_over(tab, "{four_districts}\nVale,11,12")
  expect categories(tab)[3..] == ["Rock,70,80,150", "Vale,11,12,23"]
}

test "a label comes back to its band, whoever had its name meanwhile" {
  tab = open_with_upland(four_districts)
  leave_out(tab, "North")
  count_as(tab, "West", "North")
  if each(false, true) { unmap(tab, "West") } else { count_as(tab, "North", "Rock") }
  bring_back(tab, "North")
  expect categories(tab).map(row => row.replace("Rock", "West")) == with_upland
}

test "and to its place in the band's name" {
  tab = open_with(four_districts)
  merge(tab, ["North", "East", "South"])
  leave_out(tab, "East")
  count_as(tab, "West", "East")
  unmap(tab, "West")
  bring_back(tab, "East")
  expect categories(tab) == ["North + East + South,150,175,325", "West,70,80,150"]
}

test "a label that's unmapped returns to its group, whoever had its name meanwhile" {
  tab = open_with(four_districts)
  group(tab, ["North", "East"], "Upland")
  count_as(tab, "North", "South")
  count_as(tab, "West", "North")
  for spelling in ["West", "North"] { unmap(tab, spelling) }
  expect categories(tab)[..3] == ["North,10,20,30", "East,90,95,185", "Upland total,100,115,215"]
}
