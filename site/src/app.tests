import test_tabs { css, open_tab }
import ./helpers { open_with, survey }

with test_tabs

test "the page opens on an example, with its small cells hidden" {
  tab = open_tab("/")

  // Five rows have one small cell each, so five cells of cover are the fewest that can do.
  expect tab.texts(css(".summary li"))
    == ["111 of 121 cells shown", "5 below 5", "5 hidden as cover"]
  expect tab.count(css(".cells .is-small")) == 5
}

test "every step fits a phone, where a reason doesn't cover its cell" {
  tab = open_tab("/")
  tab.resize(360, 740)
  tab.click("Dunmoor / Teaching: Cover")
  expect not tab.bounding_box("Dunmoor / Teaching: Cover")
    .overlaps(tab.bounding_box(css(".inspector")))
  for step in ["Next: Labels", "Bands", "Groups", "Threshold", "Export", "Hidden cells"] {
    tab.click(step)
    expect not tab.overflows_horizontally(css("html"))
  }
}

test "random steps break nothing" {
  set_time_limit(120s)
  open_with(survey).run_random_steps(60)
}
