import test_tabs { css, open_tab }
import ../helpers { open_with, rows, survey }

with test_tabs

test "pasted counts become a table" {
  tab = open_with(survey)
  expect tab.is_visible("Read 9 counts, adding up to 399.")
  expect rows(tab) == [
    "District,Miner,Nurse,Fisher,Total",
    "North,Too small,50,Cover,61",
    "East,70,80,90,240",
    "South,Cover,60,Cover,98",
    "Total,80,190,129,399",
  ]
}

test "there's no table until every line can be read" {
  tab = open_with(survey.replace("80", "8O"))
  expect tab.texts(css(".problems li"))
    == ["Line 3. “8O” isn't a whole number from 0 to 9,999,999,999."]
  expect rows(tab) == []
  tab.type("Raw counts", survey)
  expect rows(tab).size == 5
}

test "blank cells and repeated lines are pointed out" {
  tab = open_with("{survey}\nNorth,,1,1")
  expect tab.is_visible("Took 1 blank cell as zero.")
  expect tab.is_visible("Added 3 counts to an earlier one with the same labels.")
}

test "a file can be dropped, and one that isn't text changes nothing" {
  tab = open_tab("/")
  tab.add_file("survey.csv", "text/csv", survey.bytes)
  tab.add_file("survey.xlsx", "application/zip", [0xff, 0xfe, 0xff])
  tab.drop_files("Raw counts", ["survey.csv"])
  tab.drop_files("Raw counts", ["survey.xlsx"])
  expect tab.has_text(css(".toast"), "That isn't UTF-8 text.")
  expect tab.value("Raw counts") == survey
}

test "several files that are dropped together are refused, and none is taken for the whole" {
  tab = open_with(survey)
  names = List.filled_by(each(2, 3), at => "region{at}.csv")
  for name in names { tab.add_file(name, "text/csv", "{name},Nurse,9".bytes) }
  tab.drop_files("Raw counts", names)
  expect tab.value("Raw counts") == survey
  expect tab.has_text(css(".toast"), "Open one file at a time.")
}

test "a paste replaces the whole example, but not real counts" {
  tab = open_tab("/")
  tab.paste("Raw counts", survey)
  expect tab.value("Raw counts") == survey
  tab.paste("Raw counts", "\nWest,7,7,7")
  expect tab.value("Raw counts").contains(survey)
}
