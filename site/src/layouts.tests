// A paste of three columns could be a list or a whole table, so the page asks unless it's plain.
import test_tabs { BrowserTab, css }
import ./helpers { four_districts, go_to, open_with, paste_over, published, rows }

with test_tabs

const dashes = "District,Nurse,Miner\nNorth,12,30\nSouth,-,40\nEast,-,20"
const codes = "District,Code,Count\nNorth,2211,3\nSouth,2211,40\nEast,2211,50\nEast,3300,6"

fn is_asking(tab: BrowserTab) -> Bool {
  tab.texts(css(".no-table p")).any(text => text.starts_with("Is this a list or a whole table?"))
}

test "a paste that could be read either way gives no table and nothing to export" {
  tab = open_with(four_districts)
  for counts in [
    dashes,
    codes,
    dashes.replace("-", "<5"),
    "District;Nurse;Miner\nNorth;1.200;20\nSouth;30;20",
    "District,A,B\nNorth,10000000000,0",
  ] {
    paste_over(tab, counts)
    expect is_asking(tab) and tab.value("Read as") == "" and tab.count(css(".receipt")) == 0
    go_to(tab, "Export")
    expect rows(tab, ".paper") == [] and tab.is_visible("There's no table to export yet.")
    go_to(tab, "Counts")
  }
}

test "a paste with dashes that's read as a table has them reported" {
  tab = open_with(dashes)
  tab.type("Read as", "cross_table")
  expect tab.texts(css(".problems strong")) == ["Line 3.", "Line 4."] and not is_asking(tab)
}

test "a paste with codes that's read as a list has them as headings, until its first line changes" {
  tab = open_with(codes)
  tab.type("Read as", "list")
  table = published(tab)
  expect table[0] == "District,2211,3300,Total" and table.last() == "Total,93,6,99"
  expect tab.is_visible("North / 2211: Too small")
  paste_over(tab, codes.replace("3300,6", "3300,7"))
  expect published(tab).last() == "Total,93,7,100"
  paste_over(tab, codes.replace("Count", "People"))
  expect is_asking(tab)
  for _ in 0..3 { tab.click("Undo") }
  expect is_asking(tab) and tab.value("Read as") == "" and tab.value("Raw counts") == codes
}

test "a plain table or a plain list is read with no question" {
  tab = open_with(four_districts)
  for (counts, last_row) in [
    ("{four_districts}\nSubtotal,100,115\nSubtotal,120,140", "Total,220,255,475"),
    ("District,Nurse,Miner\nNorth,12,30\nSouth,,40\nEast,,20", "Total,12,90,102"),
    ("District,Age,N\nNorth,20-24,30\nNorth,65+,8\nSouth,20-24,40\nSouth,65+,9", "Total,70,17,87"),
  ] {
    paste_over(tab, counts)
    expect published(tab).last() == last_row
  }
}

test "a first line with a year can be read as headings, until that line changes" {
  tab = open_with("Area,Job,2026\nNorth,Nurse,7")
  expect tab.has_text(css(".problems"), "If 2026 is a year, read this as “A list, with headings”.")
  tab.type("Read as", "list")
  expect rows(tab) == ["Area,Nurse,Total", "North,7,7", "Total,7,7"]

  // The choice mustn't swallow the first line of the next paste.
  tab.type("Raw counts", "East,Miner,6\nWest,Miner,8")
  expect rows(tab) == [",Miner,Total", "East,6,6", "West,8,8", "Total,14,14"]
}

test "a paste whose middle column is blank is a list, until it's read as a table" {
  tab = open_with("District,Nurse,Miner\nNorth,,20\nEast,,30")
  expect rows(tab) == []
  expect tab.texts(css(".problems li"))
    == ["Line 2. A label is missing.", "Line 3. A label is missing."]
  tab.type("Read as", "cross_table")
  expect published(tab)[1..] == ["North,0,20,20", "East,0,30,30", "Total,0,50,50"]
}
