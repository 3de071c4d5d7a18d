// What the page does with totals and subtotals that are pasted among the counts.
import test_tabs { css }
import ./helpers { bring_back, count_as, download, downloaded_table, open_with, rows, survey, tick }

with test_tabs

const regions = """
  District,Nurse,Miner,Cook
  North,3,20,9
  East,30,20,9
  Upland total,33,40,18
  South,30,20,7
  West,6,7,8
  Lowland total,36,27,15
  """

test "subtotal rows change nothing in the published file, and the page names them" {
  tab = open_with(regions)
  expect downloaded_table(tab) == [
    "District,Nurse,Miner,Cook,Total",
    "North,x,x,9,32",
    "East,30,20,9,59",
    "South,30,20,7,57",
    "West,x,x,8,21",
    "Total,69,67,33,169",
  ]

  plain = open_with(regions.lines().filter(line => not line.contains("total")).join("\n"))
  expect download(tab, "Download CSV") == download(plain, "Download CSV")
  tab.click("Counts")
  expect tab.is_visible("Left out of the table: Upland total, Lowland total. See Labels.")
}

test "the audit sheet accounts for subtotals" {
  sheet = download(open_with(regions), "Download audit sheet")
  expect sheet.lines().filter(line => line.starts_with("Sum ") or line.contains("Left out")) == [
    "Sum pasted,338",
    "Sum left out,169",
    "Sum in the table,169",
    "Rows,Upland total,Left out",
    "Rows,Lowland total,Left out",
  ]
}

test "a subtotal can be brought back, and that can be undone" {
  tab = open_with(regions)
  bring_back(tab, "Upland total")
  expect downloaded_table(tab).last() == "Total,102,107,51,260"
  tab.click("Undo")
  expect downloaded_table(tab).last() == "Total,69,67,33,169"
}

test "a subtotal column isn't published" {
  tab = open_with(
    "District,Nurse,Doctor,Health (SUBTOTAL),Miner\nNorth,10,20,30,40\nSouth,50,60,110,70"
  )
  expect downloaded_table(tab) == [
    "District,Nurse,Doctor,Miner,Total",
    "North,10,20,40,70",
    "South,50,60,70,180",
    "Total,60,80,110,250",
  ]
}

test "a list's subtotal is left out, and names that only look like totals stay in" {
  tab = open_with(
    "District,Job,People\nTotalton,Nurse,12\nAll Saints,Nurse,20\nTotal: Upland,Nurse,32"
  )
  expect downloaded_table(tab)[1..] == ["Totalton,12,12", "All Saints,20,20", "Total,32,32"]
  tab.click("Counts")
  expect tab.is_visible("Left out of the table: Total: Upland. See Labels.")
}

test "a band can't be named as a subtotal" {
  tab = open_with(regions)
  tab.click("Bands")
  tick(tab, ["North", "East"])
  tab.type("Name of the band", "Hill total")
  expect tab.is_disabled("Merge these 2")
  expect tab.is_visible("Readers would take “Hill total” for a total.")
  tab.type("Name of the band", "Hill")
  tab.click("Merge these 2")
  expect downloaded_table(tab)[1..]
    == ["Hill,33,40,18,91", "South,30,20,7,57", "West,6,7,8,21", "Total,69,67,33,169"]
}

test "a label can't be renamed as a subtotal" {
  tab = open_with(regions)
  count_as(tab, "North", "Hill total")
  expect tab.is_visible("Readers would take “Hill total” for a total.")
}

test "a subtotal under another name is a category, as the Counts step says" {
  tab = open_with(regions.replace("Upland total", "Upland"))
  expect tab.has_text(css(".step"), "plain “Upland”, counts as a category unless you leave it out.")
  expect downloaded_table(tab).last() == "Total,102,107,51,260"
}

test "a label whose only counts are under a total is named as left out" {
  tab = open_with("District,Job,People\nNorth,Nurse,12\nWest,Total quality,40")
  expect tab.texts(css(".receipt .alert")) == [
    "Left out of the table: Total quality. See Labels.",
    "Also left out, with no other counts: West.",
  ]
  expect downloaded_table(tab)[1..] == ["North,12,12", "Total,12,12"]
  expect download(tab, "Download audit sheet").lines().filter(line => line.contains("Left out"))
    == ["Rows,West,Left out with all its counts", "Columns,Total quality,Left out"]

  for button in ["Labels", "Job", "Bring back Total quality", "Counts"] { tab.click(button) }
  expect tab.texts(css(".receipt .alert")) == []
  expect downloaded_table(tab).has("West,0,40,40")
}

test "pasted totals aren't counted twice" {
  tab = open_with("{survey}\nTotal,80,190,129\nCounty,80,190,129")
  expect tab.is_visible("Left out of the table: Total. See Labels.")
  tab.click("Next: Labels")
  expect tab.is_visible("Total is left out")
  tab.click("Leave out County")
  expect rows(tab)[4..] == ["Total,80,190,129,399"]
}
