// Groups together with labels, bands, recipes and the audit sheet.
import test_tabs { BrowserTab, css, role }
import ./helpers {
  audit_lines, bring_back, by_region, count_as, five_districts, forget, go_to, group, hide,
  leave_out, merge, open_recipe, open_with, open_with_regions, paste_over, published, rename_group,
  save_recipe, split_band, without,
}

with test_tabs

fn ungrouped(tab: BrowserTab) -> List<Text> {
  go_to(tab, "Export")
  tab.texts(css(".ungrouped"))
}

test "Export says how many categories are in no group, on each side that has groups" {
  tab = open_with(five_districts)
  expect ungrouped(tab) == []
  group(tab, ["North", "East"], "Upland")
  expect ungrouped(tab) == ["3 rows are in no group."]
  group(tab, ["South", "West"], "Lowland")
  expect ungrouped(tab) == ["1 row is in no group."]
  for button in ["Groups", "Columns"] { tab.click(button) }
  group(tab, ["Nurse", "Miner"], "Upland")
  expect ungrouped(tab) == ["1 row is in no group.", "Every column is in a group."]
}

test "a small subtotal is hidden, and the audit sheet has its count and each label's group" {
  tab = open_with_regions(five_districts.replace("10,20", "10,2").replace("40,30", "40,1"))
  table = published(tab)
  expect table.filter(row => row.contains(",x"))
    == ["North,x,x,12", "East,x,x,41", "Upland total,x,x,53", "Isle,x,x,40"]
  expect table.last() == "Total,185,168,353"
  expect audit_lines(tab, "Upland total")[1].starts_with("Miner|3|Too small|")
  expect audit_lines(tab, "Rows") == [
    "North|Grouped|Upland", "South|Grouped|Lowland", "East|Grouped|Upland", "West|Grouped|Lowland",
    "Isle|In no group",
  ]
  expect audit_lines(tab, "Columns") == []
}

test "the promise covers subtotals, on the page and the audit sheet, and is no stronger" {
  tab = open_with_regions()
  rules = tab.texts(css(".promise li"))
  expect rules[0].contains("even as a subtotal") and rules[1].starts_with("No sum has exactly one")
  expect tab.has_text(css(".promise"), "Nothing stronger is promised.")
  expect audit_lines(tab, "Rule") == rules
}

test "a merge across groups is refused, with the reason" {
  tab = open_with_regions()
  tab.click("Bands")
  tab.click(role(:checkbox, "North"))
  for (other, where_it_is) in [("South", "“Lowland”"), ("Isle", "none")] {
    tab.click(role(:checkbox, other))
    expect tab.has_text(css(".merge"), "North is in “Upland” and {other} is in {where_it_is}.")
    expect tab.is_disabled("Merge these 2")
    tab.click(role(:checkbox, other))
  }
}

test "labels keep their groups through a merge, a split, a new name and being left out" {
  tab = open_with_regions()
  merge(tab, ["North", "East"])
  expect published(tab)[1..3] == ["North + East,50,50,100", "Upland total,50,50,100"]
  split_band(tab, "North + East")
  count_as(tab, "East", "Moor")
  expect published(tab)[1..4] == ["North,10,20,30", "Moor,40,30,70", "Upland total,50,50,100"]
  count_as(tab, "Isle", "West")
  expect published(tab)[5..7] == ["West,85,105,190", "Lowland total,135,165,300"]
  for label in ["North", "Moor"] { leave_out(tab, label) }
  expect not published(tab).any(row => row.starts_with("Upland"))
  bring_back(tab, "East")
  expect published(tab)[4..6] == ["East,40,30,70", "Upland total,40,30,70"]
}

test "a recipe keeps its groups and a hidden subtotal, and names a group's missing label" {
  first = open_with_regions()
  hide(first, ["Upland total / Miner"])
  rename_group(first, "Upland", "Highland")
  expect first.is_visible("Highland total / Miner: Hidden by hand")
  saved = published(first)
  expect saved[1..4] == ["North,x,x,30", "East,40,30,70", "Highland total,x,x,100"]
  expect saved[4..] == by_region[4..7] + ["Isle,x,x,40", "Total,185,215,400"]

  tab = open_with("{five_districts.replace("East", "EAST")}\nHighland total,50,50")
  expect tab.is_visible("Left out of the table: Highland total. See Labels.")
  open_recipe(tab, save_recipe(first))
  expect tab.texts(css(".missing li p")) == ["East is missing from the group “Highland”."]
  expect ungrouped(tab) == ["2 rows are in no group."]
  expect audit_lines(tab, "Rows").has("EAST|In no group")
  count_as(tab, "EAST", "East")
  expect published(tab) == saved
}

test "a group's missing label can be forgotten" {
  tab = open_with_regions()
  tab.click("Counts")
  tab.type("Raw counts", without("East", five_districts))
  forget(tab, "East")
  tab.type("Raw counts", five_districts)
  expect published(tab)[2] == "Upland total,10,20,30" and tab.count(css(".missing")) == 0
}

test "a group that's named with a small number has to be confirmed" {
  tab = open_with(five_districts)
  group(tab, ["North"], "3")
  expect tab.has_text(css(".no-table"), "may be counts below 5: 3.")
  tab.click("They're labels, so print them")
  expect published(tab)[1..3] == ["North,10,20,30", "3 total,10,20,30"]
  expect audit_lines(tab, "Confirmed as a label") == ["Rows|3"]
  paste_over(tab, five_districts.replace("10,20", "10,2"))
  expect published(tab)[1..3] == ["North,x,x,12", "3 total,x,x,12"]
}
