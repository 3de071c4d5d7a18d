import test_tabs { css, open_tab }

with test_tabs

test "the page opens on an example, with its small cells hidden" {
  tab = open_tab("/")

  // Five rows have one small cell each, so five cells of cover are the fewest that can do.
  expect tab.texts(css(".summary li"))
    == ["111 of 121 cells shown", "5 below 5", "5 hidden as cover"]
  expect tab.count(css(".cells .is-small")) == 5
}
