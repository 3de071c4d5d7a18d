// What the page does with a heading that may be a small count.
import test_tabs { BrowserTab, css }
import ./helpers {
  audit_lines, count_as, go_to, open_counts_file, open_with, paste_over, rows, swap,
  three_districts, use_threshold,
}

with test_tabs

const narrow = "District,Men,Women\nNorth,2,9\nNorth,3,80\nSouth,8,60\nSouth,4,60"
const codes = "Area,Grade,People\nNorth,1,20\nNorth,7,30"
const confirm = "They're labels, so print them"

fn open_as_list(counts: Str) -> BrowserTab {
  tab = open_with(counts)
  tab.type("Read as", "list")
  tab
}

test "nothing is published while small counts would be headings" {
  tab = open_as_list(narrow)
  expect tab.has_text(css(".no-table"), "These headings may be counts below 5: 2, 3, 4.")
  go_to(tab, "Export")
  expect rows(tab, ".paper") == [] and not tab.is_visible("Download CSV")

  go_to(tab, "Counts")
  tab.type("Read as", "cross_table")
  expect rows(tab)
    == ["District,Men,Women,Total", "North,5,89,94", "South,12,120,132", "Total,17,209,226"]
}

test "small codes are printed once they're confirmed, and that can be undone" {
  tab = open_as_list(codes)
  tab.click(confirm)
  expect rows(tab) == ["Area,1,7,Total", "North,20,30,50", "Total,20,30,50"]
  swap(tab)
  expect rows(tab)[1] == "1,20,20"
  for _ in 0..2 { tab.press("ctrl+z") }
  expect rows(tab) == [] and tab.is_visible(confirm)
}

test "a higher threshold raises the question of small headings" {
  tab = open_as_list(codes.replace(",1,", ",12,"))
  use_threshold(tab, 10)
  expect tab.has_text(css(".no-table"), "These headings may be counts below 10: 7.")
}

test "a confirmed heading outlasts an edit, which can't then change the layout" {
  tab = open_as_list(codes)
  tab.click(confirm)
  paste_over(tab, "{codes}\nEast,2,40")
  expect tab.has_text(css(".no-table"), "These headings may be counts below 5: 2.")
  tab.click(confirm)
  expect rows(tab)[0] == "Area,1,7,2,Total"
}

test "confirming a heading fixes the layout, even if nobody was asked for that" {
  tab = open_with("Area,Men,Women\n1,20,30")
  tab.click(confirm)
  paste_over(tab, "Area,Men,Women\n1,20,30\n1,7,35")
  expect rows(tab)[1] == "1,27,65,92"
}

test "confirming a district's code doesn't let a small count through later" {
  // Read as a list, its columns are the counts of men.
  by_code = "District,Men,Women\n1,20,30\n1,7,35"
  tab = open_as_list(by_code)
  expect tab.has_text(css(".no-table"), "These headings may be counts below 5: 1.")
  tab.click(confirm)
  use_threshold(tab, 10)
  expect tab.has_text(css(".no-table"), "These headings may be counts below 10: 7.")

  tab.click("Undo")
  paste_over(tab, by_code.replace("20", "3"))
  expect tab.has_text(css(".no-table"), "These headings may be counts below 5: 3.")
}

test "confirming a heading doesn't carry over to other counts" {
  blank_row = each("", "\n", ",,\n")
  tab = open_as_list("{blank_row}{codes}")
  tab.click(confirm)
  paste_over(tab, "{blank_row}Area,Men,Women\n1,20,30")
  expect rows(tab) == [] and tab.is_visible(confirm)
}

test "confirming a heading doesn't carry over to a file, or to another layout" {
  tab = open_with("Area,Men,Women\n1,20,30\n2,3,50")
  tab.click(confirm)
  tab.type("Read as", "list")
  expect rows(tab) == []

  tab.click(confirm)
  open_counts_file(tab, "Area,Men,Women\n1,20,30")
  expect rows(tab) == [] and tab.is_visible(confirm)
}

const jobs = """
  District,Job,People
  North,1,20
  North,2,30
  North,7,30
  South,1,40
  South,2,50
  South,7,50
  """

const confirmed = "Confirmed as a label"

test "the audit sheet lists each heading that's printed because it was confirmed" {
  tab = open_as_list(jobs)
  tab.click(confirm)
  expect audit_lines(tab, confirmed) == ["Columns|1", "Columns|2"]
  for button in ["Labels", "Job"] { tab.click(button) }
  count_as(tab, "1", "Managers")
  expect audit_lines(tab, confirmed) == ["Columns|2"]
  expect audit_lines(open_with(three_districts), confirmed) == []
}

test "the audit sheet lists a number in the corner, and one in the title unless that's typed over" {
  tab = open_with("3,4,People\nNorth,Nurse,20\nNorth,Miner,30")
  tab.type("Read as", "list")
  tab.click(confirm)
  expect audit_lines(tab, confirmed) == ["Corner|3", "Title|4"]
  tab.type("Title of the table", "Workers")
  expect audit_lines(tab, confirmed) == ["Corner|3"]
}
