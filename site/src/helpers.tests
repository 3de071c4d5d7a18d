// What the page's tests share: some counts, then one helper for each step that someone can take,
// and last the ways to read the result.
import csv
import test_tabs { BrowserTab, css, open_tab, role }

// North's miners are too few, and the cheapest cover for them is in Fisher and South.
pub const survey = """
  District,Miner,Nurse,Fisher
  North,2,50,9
  East,70,80,90
  South,8,60,30
  """

// No count is small, and no two rows add up alike.
pub const three_districts = "District,Nurse,Miner\nNorth,10,20\nEast,40,30\nSouth,50,60"

// No count is small, and no two cells are alike.
pub const four_districts = """
  District,Nurse,Miner
  North,10,20
  East,90,95
  South,50,60
  West,70,80
  """

// The four districts, with North and East merged as Upland.
pub const with_upland: List<Text> = ["Upland,100,115,215", "South,50,60,110", "West,70,80,150"]

// No count is small, and the districts of a region are apart.
pub const five_districts = """
  District,Nurse,Miner
  North,10,20
  South,50,60
  East,40,30
  West,70,80
  Isle,15,25
  """

// The five districts, once `make_regions` has grouped them.
pub const by_region: List<Text> = [
  "District,Nurse,Miner,Total", "North,10,20,30", "East,40,30,70", "Upland total,50,50,100",
  "South,50,60,110", "West,70,80,150", "Lowland total,120,140,260", "Isle,15,25,40",
  "Total,185,215,400",
]

// The counts without one row's line.
pub fn without(row: Str, counts: Str) -> Text {
  counts.lines().filter(line => not line.starts_with("{row},")).join("\n")
}

pub fn open_with(counts: Str) -> BrowserTab {
  tab = open_tab("/")
  tab.paste("Raw counts", counts)
  tab
}

// Upland is a band of North and East.
pub fn open_with_upland(counts: Str) -> BrowserTab {
  tab = open_with(counts)
  merge(tab, ["North", "East"], "Upland")
  tab
}

pub fn open_with_regions(counts: Str = five_districts) -> BrowserTab {
  tab = open_with(counts)
  make_regions(tab)
  tab
}

// Each helper below goes to the step of the page that it needs, and stays there.
pub fn go_to(tab: BrowserTab, step: Str) { tab.click(css("#steps [role=tab]", showing: step)) }

// Typing would pass through other counts on the way.
pub fn paste_over(tab: BrowserTab, counts: Str) {
  go_to(tab, "Counts")
  tab.press_in("Raw counts", "ctrl+a")
  tab.paste("Raw counts", counts)
  expect tab.value("Raw counts") == counts
}

pub fn open_counts_file(tab: BrowserTab, counts: Str) {
  go_to(tab, "Counts")
  tab.add_file("counts.csv", "text/csv", counts.bytes)
  tab.drop_files("Raw counts", ["counts.csv"])
}

pub fn swap(tab: BrowserTab) { click_under(tab, "Counts", "Swap rows and columns") }

pub fn forget(tab: BrowserTab, label: Str) { click_under(tab, "Counts", "Forget {label}") }

// Maps the label, or renames it.
pub fn count_as(tab: BrowserTab, label: Str, name: Str) {
  click_under(tab, "Labels", "Change {label}")
  tab.type("Count it as", name)
  tab.press("enter")
}

pub fn unmap(tab: BrowserTab, spelling: Str) { click_under(tab, "Labels", "Unmap {spelling}") }

pub fn leave_out(tab: BrowserTab, label: Str) {
  click_under(tab, "Labels", "Change {label}")
  tab.click("Leave it out")
}

pub fn bring_back(tab: BrowserTab, spelling: Str) {
  click_under(tab, "Labels", "Bring back {spelling}")
}

// Without a name, it takes the page's suggestion.
pub fn merge(tab: BrowserTab, parts: [Str], name: Str = "") {
  go_to(tab, "Bands")
  tick(tab, parts)
  if not name.is_empty() { tab.type("Name of the band", name) }
  tab.click("Merge these {parts.size}")
}

pub fn split_band(tab: BrowserTab, band: Str) { click_under(tab, "Bands", "Split {band}") }

pub fn group(tab: BrowserTab, parts: [Str], name: Str) {
  go_to(tab, "Groups")
  tick(tab, parts)
  tab.type("Name of a new group", name)
  tab.click(if parts.size == 1 { "Group this one" } else { "Group these {parts.size}" })
}

pub fn make_regions(tab: BrowserTab) {
  group(tab, ["North", "East"], "Upland")
  group(tab, ["South", "West"], "Lowland")
}

pub fn rename_group(tab: BrowserTab, from: Str, to: Str) {
  click_under(tab, "Groups", "Rename {from}")
  tab.type("New name", to)
  tab.click("Save")
}

pub fn use_threshold(tab: BrowserTab, usual: Int) {
  click_under(tab, "Threshold", "Use a threshold of {usual}")
}

pub fn save_recipe(tab: BrowserTab) -> Text { download(tab, "Save the recipe") }

pub fn open_recipe(tab: BrowserTab, recipe: Str) {
  go_to(tab, "Export")
  tab.add_file("recipe.json", "application/json", recipe.bytes)
  tab.type(css("input[type=file]"), "recipe.json")
}

// Saves the recipe, and opens it on these counts in a fresh page.
pub fn reopen(first: BrowserTab, counts: Str) -> BrowserTab {
  recipe = save_recipe(first)
  tab = open_with(counts)
  open_recipe(tab, recipe)
  tab
}

// The text of the file that a button under Export gives.
pub fn download(tab: BrowserTab, button: Str) -> Text {
  before = tab.downloads().size
  click_under(tab, "Export", button)
  tab.downloads()[before].text()
}

fn click_under(tab: BrowserTab, step: Str, button: Str) {
  go_to(tab, step)
  tab.click(button)
}

// Ticks categories under Bands or Groups, whichever is open.
pub fn tick(tab: BrowserTab, categories: [Str]) {
  for category in categories { tab.click(role(:checkbox, category)) }
}

// These two choose cells in Review, by names such as "North / Miner".
pub fn hide(tab: BrowserTab, cells: [Str]) { click_for_each(tab, cells, "Hide this cell") }

pub fn keep(tab: BrowserTab, cells: [Str]) { click_for_each(tab, cells, "Keep visible") }

fn click_for_each(tab: BrowserTab, cells: [Str], button: Str) {
  for cell in cells {
    tab.click(css(".cells button[aria-label^=\"{cell}:\"]"))
    tab.click(button)
  }
}

// Each row of a table, with commas between its cells. The usual table is the one in Review.
pub fn rows(tab: BrowserTab, selector: Str = ".cells") -> List<Text> {
  width = tab.count(css("{selector} thead th"))
  if width == 0 { return [] }
  cells = tab.texts(css("{selector} tr:has(th) > *"))
  cells.chunks(width).list().map(row => row.join(","))
}

// The table under As published. It ends at Review.
pub fn published(tab: BrowserTab) -> List<Text> {
  tab.click(role(:tab, "As published"))
  all = rows(tab, ".paper")
  tab.click(role(:tab, "Review"))
  all
}

// The same, without the headings or the last row of totals.
pub fn categories(tab: BrowserTab) -> List<Text> {
  all = published(tab)
  all[1..all.size - 1]
}

// The table in the downloaded CSV file, without its title and its footnote.
pub fn downloaded_table(tab: BrowserTab) -> List<Text> {
  lines = download(tab, "Download CSV").lines().map(line => "{line}")
  lines[1..lines.size - 1]
}

// The other cells of each line of the audit sheet that begins with `kind`.
pub fn audit_lines(tab: BrowserTab, kind: Str) -> List<Text> {
  lines = csv.rows(download(tab, "Download audit sheet"), ',')
  lines.filter(line => line[0] == kind).map(line => line[1..].join("|"))
}
