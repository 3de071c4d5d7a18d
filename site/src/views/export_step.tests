import test_tabs { BrowserTab, css }
import ../helpers { go_to, open_with, paste_over, rows, survey }

with test_tabs

const expected: List<Text> = [
  "District,Miner,Nurse,Fisher,Total",
  "North,x,50,x,61",
  "East,70,80,90,240",
  "South,x,60,x,98",
  "Total,80,190,129,399",
]

test "the preview, the file and the copy are the same table" {
  tab = open_with(survey)
  tab.click("Export")
  expect tab.texts(css("figcaption")) == ["Counts by District"]
  expect tab.is_visible("No count below 5 is printed, apart from zero.")
  tab.type("Title of the table", "Workers in 2026")
  expect rows(tab, ".paper") == expected and tab.texts(css("figcaption")) == ["Workers in 2026"]

  tab.click("Download CSV")
  file = tab.downloads()[0]
  expect file.name == "table.csv" and file.text().lines()[0].ends_with("Workers in 2026")
  expect file.text().lines()[1..6].join("\n") == expected.join("\n")

  tab.click("Copy")
  expect (tab.copied() else "").lines()[1..6].join("\n") == expected.join("\n").replace(",", "\t")
}

test "a printout has the published table and nothing else, whatever is on the screen" {
  tab = open_with(survey)
  tab.click("North / Miner: Too small")
  tab.set_printing(true)
  expect rows(tab, ".paper") == expected
  expect tab.texts(css("body")) == tab.texts(css(".paper"))
}

// Chromium shrinks a page to fit, but only until this many pixels span a sheet of A4.
fn fits_paper(tab: BrowserTab) -> Bool {
  tab.resize(1050, 800)
  tab.set_printing(true)
  not tab.overflows_horizontally(css("html"))
}

test "a band's long name doesn't push the counts off the paper" {
  name = List.filled(20, "Ashford Vale").join(" + ")
  expect fits_paper(open_with(survey.replace("North", name)))
}

// The heading of each column and the count in each cell, with a number of columns that needs no
// warning.
const shapes: List<(Text, Text, Int)> = [
  ("Cook", "70", 13),
  ("Cook", "9999999999", 6),
  ("Telecommunications", "70", 4),
  ("WOODWORKMEN", "70", 6),
  ("Plant and machine operators and assemblers", "1200", 8),
]

test "a table fits the paper unless the page warns, and a narrow one gets no warning" {
  set_time_limit(180s)
  (heading, count, narrow) = shapes[each(0..shapes.size)]
  tab = open_with(survey)
  for width in narrow..=30 {
    top = List.filled_by(width, c => ",{c + 10} {heading}").join("")
    paste_over(tab, "District{top}\nAshford Vale{",{count}".repeat(width)}")
    go_to(tab, "Export")
    if tab.has_text(css(".step"), "This is wide for paper.") {
      expect width > narrow
      return
    }

    expect fits_paper(tab)
    tab.set_printing(false)
  }

  panic("30 columns should get the warning")
}

test "a threshold that's typed but not entered still reaches the export" {
  tab = open_with(survey)
  tab.click("Threshold")
  tab.type("Smallest number that may appear", "62")
  tab.click("Next: Export")
  expect rows(tab, ".paper")[1] == "North,x,x,x,x"
}

test "nothing can be exported while a line is unread" {
  tab = open_with("{survey}\nWest,1")
  tab.click("Export")
  expect tab.is_visible("There's no table to export yet.") and not tab.is_visible("Download CSV")
}

test "unfinished business is raised before the export" {
  tab = open_with("District,A,B,C\nNorth,1,1,30\nnorth,20,40,50")
  tab.click("Export")
  expect tab.texts(css(".step .alert")) == [
    "You have 1 label left to check, under Labels.",
    "A reader can still work out 2 hidden counts. See Review.",
  ]
}
