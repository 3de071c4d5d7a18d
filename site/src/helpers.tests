// Steps and questions that the page's tests share.
import test_tabs { BrowserTab, css, open_tab }

// North's miners are too few, and the cheapest cover for them is in Fisher and South.
pub const survey = """
  District,Miner,Nurse,Fisher
  North,2,50,9
  East,70,80,90
  South,8,60,30
  """

pub fn open_with(counts: Str) -> BrowserTab {
  tab = open_tab("/")
  tab.paste("Raw counts", counts)
  tab
}

// Each row of a table, with commas between its cells.
pub fn rows(tab: BrowserTab, selector: Str = ".cells") -> List<Text> {
  width = tab.count(css("{selector} thead th"))
  if width == 0 { return [] }
  cells = tab.texts(css("{selector} tr:has(th) > *"))
  cells.chunks(width).list().map(row => row.join(","))
}
