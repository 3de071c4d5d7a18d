import test_tabs { css, open_tab }
import ./helpers {
  download, go_to, leave_out, merge, open_counts_file, open_with, published, survey,
}

with test_tabs

test "the page opens on an example, with its small cells hidden" {
  tab = open_tab("/")

  // Five rows have one small cell each, so five cells of cover are the fewest that can do.
  expect tab.texts(css(".summary li"))
    == ["111 of 121 cells shown", "5 below 5", "5 hidden as cover"]
  expect tab.count(css(".cells .is-small")) == 5
}

test "the example in README.md runs as it's shown there" {
  tab = open_with("""
    District,Occupation,Workers
    North,Nurse,120
    North,Miner,3
    North,Cook,14
    East,Nurse,85
    East,Miner,9
    East,Cook,22
    SOUTH,Nurse,40
    South,Miner,30
    South,Cook,45
    """)
  go_to(tab, "Labels")
  expect tab.texts(css(".strays p")) == ["Is SOUTH a slip for South?"]
  tab.click("Map SOUTH to South")
  expect download(tab, "Download CSV").lines().join("\n") == """
    Counts by District and Occupation
    District,Nurse,Miner,Cook,Total
    North,120,x,x,137
    East,85,x,x,116
    South,40,30,45,115
    Total,245,42,81,368
    x: hidden to protect small groups. Every number shown is exact.
    """

  merge(tab, ["North", "East"], "Upland")
  expect published(tab)[1..]
    == ["Upland,205,12,36,253", "South,40,30,45,115", "Total,245,42,81,368"]
}

test "the page says why there's no table, when all is left out or there are too many cells" {
  tab = open_with("District,Nurse\nNorth,10")
  leave_out(tab, "North")
  expect tab.is_visible("Every count has been left out. Bring a label back under Labels.")

  top = List.filled_by(50, c => ",C{c}").join("")
  lines = List.filled_by(401, r => "\nR{r}{",20".repeat(50)}")
  open_counts_file(tab, "District{top}{lines.join("")}")
  expect tab.is_visible(
    "401 rows by 50 columns is over this page's limit of 20,000 cells. Merge some, or leave some out."
  )
}

test "every step fits a phone, where a reason doesn't cover its cell" {
  tab = open_tab("/")
  tab.resize(360, 740)
  tab.click("Dunmoor / Teaching: Cover")
  expect not tab.bounding_box("Dunmoor / Teaching: Cover")
    .overlaps(tab.bounding_box(css(".inspector")))
  for step in ["Next: Labels", "Bands", "Groups", "Threshold", "Export", "Hidden cells"] {
    tab.click(step)
    expect not tab.overflows_horizontally(css("html"))
  }
}

test "random steps break nothing" {
  set_time_limit(120s)
  open_with(survey).run_random_steps(60)
}
