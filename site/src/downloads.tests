import codec
import sha256
import test_tabs { css }
import ./helpers { merge, open_with, survey }

with test_tabs

test "the audit sheet records each change and each hidden count, and names its table's file" {
  tab = open_with("{survey}\neast,1,1,1\nWest,20,20,20\nTotal,101,211,150")
  tab.click("Next: Labels")
  tab.click("Map east to East")
  merge(tab, ["East", "West"])
  for button in ["Export", "Download CSV", "Download audit sheet"] { tab.click(button) }
  [table, sheet] = tab.downloads() else panic("there should be two files")
  expect sheet.name == "PRIVATE-audit-sheet.csv"
  lines = sheet.text().lines().map(line => "{line}")
  expect lines.has("SHA-256 of the published file,{codec.hex(sha256.sha256(table.body))}")
  expect lines.has("Threshold,5") and sheet.text().contains("Nothing stronger is promised.")
  expect lines[lines.size - 15..].join("\n") == """
    Sum pasted,924
    Sum left out,462
    Sum in the table,462
    ,
    Side,Label,Change,To
    Rows,east,Mapped,East
    Rows,Total,Left out
    "Rows","East","Merged","East + West"
    "Rows","West","Merged","East + West"
    ,
    Row,Column,True count,Kind,Reason
    North,Miner,2,Too small,"Its count is below 5, the smallest number that may appear."
    North,Fisher,9,Cover,"If it were shown, a reader could work out North / Miner from its row, and South / Fisher from its column."
    South,Miner,8,Cover,"If it were shown, a reader could work out South / Fisher from its row, and North / Miner from its column."
    South,Fisher,30,Cover,"If it were shown, a reader could work out South / Miner from its row, and North / Fisher from its column."
    """
}

test "the audit sheet says which totals are published, and which counts leak" {
  tab = open_with("District,A,B,C\nNorth,1,1,30\nSouth,2,40,50")
  for button in ["Threshold", "Column totals", "Export", "Download audit sheet"] {
    tab.click(button)
  }

  lines = tab.downloads()[0].text().lines().map(line => "{line}")
  expect lines.has("Row totals,Published") and lines.has("Column totals,Not published")
  expect lines.filter(line => line.contains("Warning")).map(line => "{line.first_bytes(7)}")
    == ["North,A", "North,B"]
}

test "the page lists each hidden cell, with its true count and its kind" {
  tab = open_with(survey)
  tab.click("Hidden cells")
  cells = tab.texts(css(".audit tbody tr > :nth-child(-n+4):not(:empty)"))
  expect cells.chunks(4).list().map(row => row.join(",")) == [
    "North,Miner,2,Too small",
    "North,Fisher,9,Cover",
    "South,Miner,8,Cover",
    "South,Fisher,30,Cover",
  ]
}
