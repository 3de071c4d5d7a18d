// What the page says and offers when a choice relies on a label that the counts don't have.
import test_tabs { BrowserTab, css, open_tab, role }
import ./helpers {
  audit_lines, bring_back, categories, count_as, downloaded_table, forget, go_to, hide, leave_out,
  merge, open_with, paste_over, three_districts, unmap, without,
}

with test_tabs

const respelled = three_districts.replace("East", "EAST")

// What Counts says, once Export and the audit sheet have been seen to say the same.
fn notices(tab: BrowserTab) -> List<Text> {
  on_sheet = audit_lines(tab, "Missing label")
  at_export = tab.texts(css(".missing li p"))
  go_to(tab, "Counts")
  expect tab.texts(css(".missing li p")) == at_export and on_sheet.size == at_export.size
  for at, line in on_sheet { expect line.ends_with("|{at_export[at]}") }
  at_export
}

fn open_with_respelled_cell() -> BrowserTab {
  tab = open_with(three_districts)
  hide(tab, ["East / Miner"])
  expect notices(tab) == []
  paste_over(tab, respelled)
  tab
}

fn open_with_mapped_cell() -> BrowserTab {
  tab = open_with_respelled_cell()
  count_as(tab, "EAST", "East")
  tab
}

test "a hidden cell's missing label is named, and another can be mapped to it" {
  tab = open_with_respelled_cell()
  expect notices(tab) == ["East is missing, and has a cell hidden by hand: East / Miner."]
  expect downloaded_table(tab).has("EAST,40,30,70")

  for button in ["Labels", "Change EAST"] { tab.click(button) }
  tab.type("Count it as", "t")
  expect tab.texts(role(:option)) == ["North", "South", "East (missing)"]
  for button in [role(:option, "East (missing)"), "Save"] { tab.click(button) }
  expect notices(tab) == []
  expect categories(tab) == ["North,x,x,30", "East,x,x,70", "South,50,60,110"]
}

test "a hidden cell that's found again by mapping stays hidden when its label is renamed" {
  tab = open_with_mapped_cell()
  count_as(tab, "East", "Moor")
  expect categories(tab)[1] == "Moor,x,x,70" and notices(tab) == []
}

test "a hidden cell that's found again by mapping stays hidden when left out and brought back" {
  tab = open_with_mapped_cell()
  leave_out(tab, "East")
  expect notices(tab) == []
  bring_back(tab, "EAST")
  expect categories(tab)[1] == "EAST,x,x,70"
}

test "forgetting a label releases its cells, and no others" {
  tab = open_with(three_districts)
  hide(tab, ["East / Miner", "East / Total", "South / Total"])
  paste_over(tab, respelled)
  expect notices(tab)
    == ["East is missing, and has 2 cells hidden by hand: East / Miner, East / Total."]
  forget(tab, "East")
  paste_over(tab, three_districts)
  expect tab.count(css(".cells .is-by_hand")) == 1
  expect tab.is_visible("South / Total: Hidden by hand")
}

fn open_with_gap_in_band() -> BrowserTab {
  tab = open_with(three_districts)
  merge(tab, ["North", "East"])
  paste_over(tab, without("East", three_districts))
  tab
}

const gap = "East is missing from the band “North + East”."

test "a band's missing label stays in its name until it's forgotten, which can be undone" {
  tab = open_with_gap_in_band()
  expect categories(tab)[0] == "North + East,10,20,30" and notices(tab) == [gap]
  forget(tab, "East")
  expect categories(tab)[0] == "North,10,20,30" and notices(tab) == []
  tab.click("Undo")
  expect categories(tab)[0] == "North + East,10,20,30" and notices(tab) == [gap]
}

test "a label that's mapped to a missing one shares its band, until it's unmapped" {
  tab = open_with_gap_in_band()
  count_as(tab, "South", "east")
  expect categories(tab) == ["North + East,60,80,140"] and notices(tab) == []
  unmap(tab, "South")
  expect categories(tab) == ["North + East,10,20,30", "South,50,60,110"] and notices(tab) == [gap]
}

test "a label isn't missing if it's left out, or has only been renamed" {
  tab = open_with(three_districts)
  merge(tab, ["North", "East"])
  count_as(tab, "East", "Moor")
  count_as(tab, "Moor", "Fell")
  expect notices(tab) == []
  leave_out(tab, "Fell")
  paste_over(tab, without("East", three_districts))
  expect notices(tab) == []
}

test "one step forgets all that was chosen about the example's labels" {
  tab = open_tab("/")
  hide(tab, ["Bramley / Retail"])
  merge(tab, ["Ashford Vale", "Bramley"])
  go_to(tab, "Counts")
  tab.paste("Raw counts", three_districts)
  expected: List<Text> = [
    "Ashford Vale is missing from the band “Ashford Vale + Bramley”.",
    "Bramley is missing from the band “Ashford Vale + Bramley”, and has a cell hidden by hand: Bramley / Retail.",
    "Retail is missing, and has a cell hidden by hand: Bramley / Retail.",
  ]
  expect notices(tab) == expected
  tab.click("Forget all 3")
  expect notices(tab) == []
  tab.click("Undo")
  expect notices(tab) == expected
}

test "nothing is called missing while its line can't be read" {
  tab = open_with_gap_in_band()
  expect tab.count(css(".missing")) == 1
  paste_over(tab, three_districts.replace("40,30", "4O,3O"))
  expect tab.count(css(".missing")) == 0
}
