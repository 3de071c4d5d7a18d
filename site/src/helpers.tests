// Steps and questions that the page's tests share.
import csv
import test_tabs { BrowserTab, css, open_tab, role }

// North's miners are too few, and the cheapest cover for them is in Fisher and South.
pub const survey = """
  District,Miner,Nurse,Fisher
  North,2,50,9
  East,70,80,90
  South,8,60,30
  """

// No count is small, and no two rows add up alike.
pub const districts = "District,Nurse,Miner\nNorth,10,20\nEast,40,30\nSouth,50,60"

pub fn open_with(counts: Str) -> BrowserTab {
  tab = open_tab("/")
  tab.paste("Raw counts", counts)
  tab
}

// Each row of a table, with commas between its cells.
pub fn rows(tab: BrowserTab, selector: Str = ".cells") -> List<Text> {
  width = tab.count(css("{selector} thead th"))
  if width == 0 { return [] }
  cells = tab.texts(css("{selector} tr:has(th) > *"))
  cells.chunks(width).list().map(row => row.join(","))
}

// The published rows of categories, without the headings or the totals below them.
pub fn categories(tab: BrowserTab) -> List<Text> {
  tab.click(role(:tab, "As published"))
  all = rows(tab, ".paper")
  all[1..all.size - 1]
}

pub fn count_as(tab: BrowserTab, label: Str, name: Str) {
  tab.click("Change {label}")
  tab.type("Count it as", name)
  tab.press("enter")
}

// Without a name, it takes the page's suggestion. It ends at the step for labels.
pub fn merge(tab: BrowserTab, parts: [Str], name: Str = "") {
  tab.click(role(:tab, "Bands"))
  for part in parts { tab.click(role(:checkbox, part)) }
  if not name.is_empty() { tab.type("Name of the band", name) }
  tab.click("Merge these {parts.size}")
  tab.click(css("#steps [role=tab]", showing: "Labels"))
}

pub fn leave_out(tab: BrowserTab, label: Str) {
  for button in ["Change {label}", "Leave it out"] { tab.click(button) }
}

// Typing would pass through other counts on the way.
pub fn paste_over(tab: BrowserTab, counts: Str) {
  tab.press_in("Raw counts", "ctrl+a")
  tab.paste("Raw counts", counts)
  expect tab.value("Raw counts") == counts
}

// The other cells of each line of the audit sheet that begins with `kind`.
pub fn audit_lines(tab: BrowserTab, kind: Str) -> List<Text> {
  for button in [role(:tab, "Export"), "Download audit sheet"] { tab.click(button) }
  sheet = tab.downloads().last() else panic("the sheet should have been downloaded")
  csv.rows(sheet.text(), ',').filter(line => line[0] == kind).map(line => line[1..].join("|"))
}

// No count is small, and the districts of a region are apart.
pub const five_districts = """
  District,Nurse,Miner
  North,10,20
  South,50,60
  East,40,30
  West,70,80
  Isle,15,25
  """

// It ends at the step for groups.
pub fn group(tab: BrowserTab, parts: [Str], name: Str) {
  tab.click(role(:tab, "Groups"))
  for part in parts { tab.click(role(:checkbox, part)) }
  tab.type("Name of a new group", name)
  tab.click(if parts.size == 1 { "Group this one" } else { "Group these {parts.size}" })
}

pub fn make_regions(tab: BrowserTab) {
  group(tab, ["North", "East"], "Upland")
  group(tab, ["South", "West"], "Lowland")
}

pub fn open_with_regions(counts: Str = five_districts) -> BrowserTab {
  tab = open_with(counts)
  make_regions(tab)
  tab
}

pub const by_region: List<Text> = [
  "District,Nurse,Miner,Total", "North,10,20,30", "East,40,30,70", "Upland total,50,50,100",
  "South,50,60,110", "West,70,80,150", "Lowland total,120,140,260", "Isle,15,25,40",
  "Total,185,215,400",
]

// The table as it's published. It ends at the review.
pub fn published(tab: BrowserTab) -> List<Text> {
  tab.click(role(:tab, "As published"))
  all = rows(tab, ".paper")
  tab.click(role(:tab, "Review"))
  all
}

pub fn keep(tab: BrowserTab, cells: [Str]) {
  for cell in cells {
    tab.click(css(".cells button[aria-label^=\"{cell}:\"]"))
    tab.click("Keep visible")
  }
}

// No count is small, and no two cells are alike.
pub const four_districts = """
  District,Nurse,Miner
  North,10,20
  East,90,95
  South,50,60
  West,70,80
  """
