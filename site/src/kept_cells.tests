// Keeping a cell visible, from the page's buttons to the published table.
import test_tabs { BrowserTab, css, role }
import ./helpers {
  audit_lines, count_as, five_districts, forget, four_districts, group, hide, keep, merge,
  open_with, open_with_regions, open_with_upland, paste_over, published, rename_group, reopen, rows,
  split_band, survey, swap, use_threshold, without,
}

with test_tabs

// The cells that Review marks as kept.
fn marked(tab: BrowserTab) -> List<Text> {
  var names = List<Text>()
  for row in 0..tab.count(css(".cells tbody tr:has(th)")) {
    if tab.count(css("[id^=cell-{row}-] .kept")) == 0 { continue }
    for column in 0..tab.count(css(".cells thead th")) - 1 {
      cell = css("#cell-{row}-{column}:has(.kept)")
      if tab.count(cell) == 1 { names.push(tab.name_of(cell)) }
    }
  }

  names
}

fn open_with_three_kept() -> BrowserTab {
  tab = open_with(survey)
  keep(tab, ["South / Fisher", "South / Miner", "North / Fisher"])
  tab
}

const around_three: List<Text> = [
  "District,Miner,Nurse,Fisher,Total",
  "North,x,x,9,61",
  "East,x,x,90,240",
  "South,8,60,30,98",
  "Total,80,190,129,399",
]

test "cover moves off a kept cell, and comes back when the keeping stops" {
  tab = open_with(survey)
  usual = published(tab)
  keep(tab, ["South / Fisher"])
  moved: List<Text> = ["North,x,x,9,61", "East,70,80,90,240", "South,x,x,30,98", around_three[4]]
  expect published(tab)[1..] == moved
  expect tab.has_text(css(".reason"), "You chose to keep it visible")
  tab.click("Stop keeping")
  expect published(tab) == usual and marked(tab) == []
  tab.click("Undo")
  expect published(tab)[1..] == moved
  tab.click("Undo")
  expect published(tab) == usual
}

test "several cells can be kept, and Review marks each" {
  tab = open_with_three_kept()
  expect published(tab) == around_three
  expect marked(tab) == [
    "North / Fisher: 9, kept visible",
    "South / Miner: 8, kept visible",
    "South / Fisher: 30, kept visible",
  ]
  expect tab.texts(css(".summary li")).last() == "3 kept visible"
}

test "a kept cell can cost totals, and a total can be kept" {
  tab = open_with("District,Nurse,Miner\nNorth,50,2\nSouth,60,30")
  keep(tab, ["North / Nurse"])
  expect published(tab)[1..] == ["North,50,x,x", "South,60,x,x", "Total,110,32,142"]
  keep(tab, ["South / Total"])
  expect published(tab)[3].ends_with(",x") and published(tab)[2].ends_with(",90")
}

test "a kept cell can cost subtotals, and a kept subtotal follows its group" {
  set_time_limit(120s)
  tab = open_with_regions(five_districts.replace("North,10,20", "North,10,2"))
  keep(tab, ["East / Miner"])
  expect published(tab).has("East,40,30,70")
  expect published(tab).filter(row => row.contains(",x"))
    == ["North,x,x,12", "Upland total,x,x,82", "Isle,x,x,40"]
  tab.click("Stop keeping")
  keep(tab, ["Upland total / Miner"])
  rename_group(tab, "Upland", "Highland")
  expect marked(tab) == ["Highland total / Miner: 32, kept visible"]

  // Another group that later has its name doesn't inherit the choice.
  tab.click("Dissolve Highland")
  group(tab, ["North", "Isle"], "Highland")
  expect marked(tab) == []
}

test "kept cells follow a new name, and Swap" {
  tab = open_with_three_kept()
  count_as(tab, "South", "Vale")
  swap(tab)
  expect published(tab)[1..] == [
    "Miner,x,x,8,80",
    "Nurse,x,x,60,190",
    "Fisher,9,90,30,129",
    "Total,61,240,98,399",
  ]
  expect marked(tab) == [
    "Miner / Vale: 8, kept visible",
    "Fisher / North: 9, kept visible",
    "Fisher / Vale: 30, kept visible",
  ]
}

test "a recipe keeps the same cells next period, once a missing label is mapped to" {
  tab = reopen(open_with_three_kept(), survey.replace("South,8,60,30", "SOUTH,8,60,35"))
  expect tab.texts(css(".missing li p"))
    == ["South is missing, and has 2 cells kept visible: South / Fisher, South / Miner."]
  count_as(tab, "SOUTH", "South")
  expect published(tab)[1..]
    == ["North,x,x,9,61", "East,x,x,90,240", "South,8,60,35,103", "Total,80,190,134,404"]
}

test "forgetting a missing label ends the keeping of its cells, and of no others" {
  tab = open_with_three_kept()
  paste_over(tab, survey.replace("South", "SOUTH"))
  forget(tab, "South")
  paste_over(tab, survey)
  expect marked(tab) == ["North / Fisher: 9, kept visible"]
}

test "a cell that's shown anyway can be kept, until it's hidden by hand" {
  tab = open_with(survey)
  usual = published(tab)
  keep(tab, ["East / Nurse"])
  expect published(tab) == usual
  tab.click("Hide this cell")
  expect tab.is_visible("East / Nurse: Hidden by hand") and marked(tab) == []
  expect tab.texts(css(".inspector .about button")) == ["Stop hiding by hand"]
  expect audit_lines(tab, "Kept visible") + audit_lines(tab, "Kept, but hidden") == []
  tab.click("Undo")
  expect audit_lines(tab, "Kept visible") == ["East|Nurse|80"]
  expect published(tab)[2] == "East,70,80,90,240"
  expect marked(tab) == ["East / Nurse: 80, kept visible"]
}

test "a kept cell follows a merge and a split" {
  tab = open_with(survey)
  keep(tab, ["South / Fisher"])
  merge(tab, ["East", "South"])
  expect published(tab)[1..] == ["North,x,x,9,61", "East + South,x,x,120,338", around_three[4]]
  expect marked(tab) == ["East + South / Fisher: 120, kept visible"]
  split_band(tab, "East + South")
  expect marked(tab) == ["South / Fisher: 30, kept visible"]
}

test "a band's cell is kept for a label that was missing" {
  tab = open_with_upland(four_districts)
  paste_over(tab, without("East", four_districts))
  keep(tab, ["Upland / Miner"])
  paste_over(tab, four_districts)
  split_band(tab, "Upland")
  expect audit_lines(tab, "Kept visible") == ["North|Miner|20", "East|Miner|95"]
}

test "the cost of each threshold allows for the kept cells" {
  tab = open_with("District,A,B,C\nNorth,2,50,0\nEast,60,0,70\nSouth,0,80,90\nWest,30,40,0")
  keep(tab, ["West / A"])
  expect published(tab).sum(row => row.bytes.count(byte => byte == 'x')) == 6
  tab.click("Threshold")
  expect tab.texts(css("#cost-5")) == ["6 hidden"]
}

const footnote = "x: hidden to protect small groups. Every number shown is exact."

test "the audit sheet lists the kept cells, and nothing that's published tells them apart" {
  tab = open_with_three_kept()
  expect audit_lines(tab, "Kept visible") == ["North|Fisher|9", "South|Miner|8", "South|Fisher|30"]
  for button in ["Download CSV", "Copy"] { tab.click(button) }
  sheet = (["Counts by District"] + around_three + [footnote]).join("\n")
  expect tab.downloads()[1].text().lines().join("\n") == sheet
  expect (tab.copied() else "").lines().join("\n") == sheet.replace(",", "\t")
  expect tab.count(css(".paper td *, .paper td[class]:not([class=''])")) == 0
  tab.click(role(:tab, "Review"))
  tab.set_printing(true)
  expect tab.texts(css("body")) == tab.texts(css(".paper")) and rows(tab, ".paper") == around_three
}

// Review leads to the one kept cell that's hidden, and Export and the audit sheet tell of it too.
fn expect_overruled(tab: BrowserTab, line: Str, why: Str) {
  tab.click("1 kept, but hidden")
  expect tab.has_text(css(".reason"), "You chose to keep it visible, but {why}")
  expect audit_lines(tab, "Kept, but hidden") == [line]
  expect tab.is_visible("1 cell that you kept has to be hidden anyway. See Review.")
}

test "a kept cell is hidden while it's small, and the choice outlasts the threshold" {
  tab = open_with(survey)
  keep(tab, ["North / Fisher"])
  use_threshold(tab, 10)
  expect marked(tab) == ["North / Fisher: Too small, though kept"]
  expect_overruled(tab, "North|Fisher|9", "it has to be hidden. Its count is below 10")
  use_threshold(tab, 5)
  expect marked(tab) == ["North / Fisher: 9, kept visible"]
}

test "a kept cell is hidden while it's the only cover, and the choice outlasts the counts" {
  tab = open_with("District,Nurse,Miner\nNorth,50,2\nSouth,60,30")
  keep(tab, ["North / Nurse", "North / Total"])
  expect published(tab)[1] == "North,50,x,x"
  expect_overruled(tab, "North|Total|52", "any cover needs it or a cell that you kept earlier.")
  paste_over(tab, "District,Nurse,Miner,Cook\nNorth,50,2,7\nSouth,60,30,9")
  expect published(tab)[1] == "North,50,x,x,59"
  expect marked(tab) == ["North / Nurse: 50, kept visible", "North / Total: 59, kept visible"]
}

test "a kept cell that's merged with one hidden by hand is hidden, until they're split" {
  tab = open_with(survey)
  keep(tab, ["South / Fisher"])
  hide(tab, ["East / Fisher"])
  merge(tab, ["East", "South"])
  expect marked(tab) == ["East + South / Fisher: Hidden by hand, though kept"]
  expect_overruled(tab, "East + South|Fisher|120", "it also counts a cell that you hid by hand")
  split_band(tab, "East + South")
  expect marked(tab) == ["South / Fisher: 30, kept visible"]
  expect tab.is_visible("East / Fisher: Hidden by hand")
}

test "a kept zero is kept when it has people next period" {
  tab = open_with(survey.replace("60,30", "60,0"))
  keep(tab, ["South / Fisher"])
  paste_over(tab, survey)
  expect marked(tab) == ["South / Fisher: 30, kept visible"]
}
