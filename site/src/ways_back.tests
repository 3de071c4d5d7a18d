// A spelling that's left out or mapped away can come back to its band and its group.
import test_tabs { css }
import ./helpers {
  bring_back, categories, count_as, four_districts, group, leave_out, merge, open_with,
  open_with_upland, three_districts, unmap, with_upland,
}

with test_tabs

test "a label comes back to its band, whoever had its name meanwhile" {
  tab = open_with_upland(four_districts)
  leave_out(tab, "North")
  count_as(tab, "West", "North")
  if each(false, true) { unmap(tab, "West") } else { count_as(tab, "North", "Rock") }
  bring_back(tab, "North")
  expect categories(tab).map(row => row.replace("Rock", "West")) == with_upland
}

test "a label comes back to its place in its band's name, whoever had its name meanwhile" {
  tab = open_with(four_districts)
  merge(tab, ["North", "East", "South"])
  leave_out(tab, "East")
  count_as(tab, "West", "East")
  unmap(tab, "West")
  bring_back(tab, "East")
  expect categories(tab) == ["North + East + South,150,175,325", "West,70,80,150"]
}

test "a label that's unmapped returns to its group, whoever had its name meanwhile" {
  tab = open_with(four_districts)
  group(tab, ["North", "East"], "Upland")
  count_as(tab, "North", "South")
  count_as(tab, "West", "North")
  for spelling in ["West", "North"] { unmap(tab, spelling) }
  expect categories(tab)[..3] == ["North,10,20,30", "East,90,95,185", "Upland total,100,115,215"]
}

test "a spelling can't be unmapped or brought back into a row that has taken its name" {
  (is_band, is_left_out) = (each(false, true), each(false, true))
  tab = open_with(three_districts)
  if is_left_out { leave_out(tab, "South") } else { count_as(tab, "South", "Moor") }
  if is_band { merge(tab, ["North", "East"], "South") } else { count_as(tab, "East", "South") }
  before = categories(tab)
  if is_left_out { bring_back(tab, "South") } else { unmap(tab, "South") }
  expect categories(tab) == before
  expect tab.has_text(css(".toast"), "“South” is taken by another label or a band.")
}
