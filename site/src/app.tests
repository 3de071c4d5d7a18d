import test_tabs { css, open_tab }
import ./helpers { hide, leave_out, open_with, rows, survey, swap }

with test_tabs

test "the page opens on an example, with its small cells hidden" {
  tab = open_tab("/")

  // Five rows have one small cell each, so five cells of cover are the fewest that can do.
  expect tab.texts(css(".summary li"))
    == ["111 of 121 cells shown", "5 below 5", "5 hidden as cover"]
  expect tab.count(css(".cells .is-small")) == 5
}

test "pasted counts become a table" {
  tab = open_with(survey)
  expect tab.is_visible("Read 9 counts, adding up to 399.")
  expect rows(tab) == [
    "District,Miner,Nurse,Fisher,Total",
    "North,Too small,50,Cover,61",
    "East,70,80,90,240",
    "South,Cover,60,Cover,98",
    "Total,80,190,129,399",
  ]
}

test "there's no table until every line can be read" {
  tab = open_with(survey.replace("80", "8O"))
  expect tab.texts(css(".problems li"))
    == ["Line 3. “8O” isn't a whole number from 0 to 9,999,999,999."]
  expect rows(tab) == []
  tab.type("Raw counts", survey)
  expect rows(tab).size == 5
}

test "blank cells and repeated lines are pointed out" {
  tab = open_with("{survey}\nNorth,,1,1")
  expect tab.is_visible("Took 1 blank cell as zero.")
  expect tab.is_visible("Added 3 counts to an earlier one with the same labels.")
}

test "a wrong guess at the layout can be put right" {
  tab = open_with("Area,Job,2026\nNorth,Nurse,7")
  expect tab.has_text(css(".problems"), "If 2026 is a year, read this as “A list, with headings”.")
  tab.type("Read as", "list")
  expect rows(tab) == ["Area,Nurse,Total", "North,7,7", "Total,7,7"]

  // The choice mustn't swallow the first line of the next paste.
  tab.type("Raw counts", "East,Miner,6\nWest,Miner,8")
  expect rows(tab) == [",Miner,Total", "East,6,6", "West,8,8", "Total,14,14"]
}

test "a file can be dropped, and one that isn't text changes nothing" {
  tab = open_tab("/")
  tab.add_file("survey.csv", "text/csv", survey.bytes)
  tab.add_file("survey.xlsx", "application/zip", [0xff, 0xfe, 0xff])
  tab.drop_files("Raw counts", ["survey.csv"])
  tab.drop_files("Raw counts", ["survey.xlsx"])
  expect tab.has_text(css(".toast"), "That isn't UTF-8 text.")
  expect tab.value("Raw counts") == survey
}

test "several files that are dropped together are refused, and none is taken for the whole" {
  tab = open_with(survey)
  names = List.filled_by(each(2, 3), at => "region{at}.csv")
  for name in names { tab.add_file(name, "text/csv", "{name},Nurse,9".bytes) }
  tab.drop_files("Raw counts", names)
  expect tab.value("Raw counts") == survey
  expect tab.has_text(css(".toast"), "Open one file at a time.")
}

test "starting afresh can be undone, and a run of typing is one step" {
  tab = open_tab("/")
  tab.type("Raw counts", "District")
  tab.type("Raw counts", survey)
  tab.click("Start afresh")
  expect tab.is_visible("Paste your counts, and the table will appear here.")
  tab.click("Undo")
  expect tab.value("Raw counts") == survey
  tab.press("ctrl+z")
  expect tab.value("Raw counts") == "District"
  tab.press("ctrl+z")
  expect tab.has_text(css(".cells"), "Skerry Isles") and tab.is_disabled("Undo")
  for _ in 0..2 { tab.click("Redo") }
  expect tab.value("Raw counts") == survey
}

test "counts that are pasted over can be brought back" {
  tab = open_tab("/")
  tab.click("Start afresh")
  tab.type("Raw counts", survey)
  tab.press_in("Raw counts", "ctrl+a")
  tab.paste("Raw counts", "Dear Ann")
  tab.click("Undo")
  expect tab.value("Raw counts") == survey
}

test "a click on a hidden cell gives its reason and its true count" {
  tab = open_with(survey)
  tab.click("North / Miner: Too small")
  expect tab.texts(css(".true-count strong")) == ["2"]
  expect tab.is_visible("Its count is below 5, the smallest number that may appear.")
  expect tab.texts(css(".inspector dd")) == [
    "61 in all − 50 shown = 11 in 2 hidden cells",
    "80 in all − 70 shown = 10 in 2 hidden cells",
  ]

  tab.click("North / Fisher: Cover")
  expect tab.texts(css(".true-count strong")) == ["9"]
  expect tab.has_text(
    css(".reason"),
    "North / Miner from its row, and South / Fisher from its column",
  )
  expect tab.texts(css(".covered")) == ["Too small", "Cover"]
  tab.click("Close")
  expect tab.count(css(".inspector")) == 0
}

test "the arrow keys move between cells, and stop at the edge" {
  tab = open_with(survey)
  tab.click("North / Miner: Too small")
  for key in ["up", "left", "down", "right", "right"] { tab.press(key) }
  expect tab.is_focused("East / Fisher: 90") and tab.texts(css(".true-count strong")) == ["90"]
}

test "the chosen cell is followed when it moves, and let go when it goes" {
  tab = open_with(survey)
  tab.click("South / Fisher: Cover")
  tab.type("Raw counts", survey.replace("East,70,80,90\n", ""))
  expect tab.texts(css(".true-count strong")) == ["30"]
  tab.type("Raw counts", "West,Nurse,9")
  expect tab.count(css(".inspector")) == 0
}

test "swapping rows and columns keeps every choice" {
  tab = open_with(survey)
  hide(tab, ["East / Nurse"])
  leave_out(tab, "South")
  for button in ["Threshold", "Column totals"] { tab.click(button) }
  swap(tab)
  expect rows(tab) == [
    ",North,East",
    "Miner,Too small,Cover",
    "Nurse,50,Hidden by hand",
    "Fisher,Cover,90",
    "Total,61,240",
  ]
}

test "a paste replaces the whole example, but not real counts" {
  tab = open_tab("/")
  tab.paste("Raw counts", survey)
  expect tab.value("Raw counts") == survey
  tab.paste("Raw counts", "\nWest,7,7,7")
  expect tab.value("Raw counts").contains(survey)
}

test "every step fits a phone, where a reason doesn't cover its cell" {
  tab = open_tab("/")
  tab.resize(360, 740)
  tab.click("Dunmoor / Teaching: Cover")
  expect not tab.bounding_box("Dunmoor / Teaching: Cover")
    .overlaps(tab.bounding_box(css(".inspector")))
  for step in ["Next: Labels", "Bands", "Groups", "Threshold", "Export", "Hidden cells"] {
    tab.click(step)
    expect not tab.overflows_horizontally(css("html"))
  }
}

test "random steps break nothing" {
  set_time_limit(120s)
  open_with(survey).run_random_steps(60)
}
