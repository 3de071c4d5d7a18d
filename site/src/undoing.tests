// Undo takes back a run of typing at once, but mustn't skip what a larger edit has wiped out.
import test_tabs { BrowserTab, css, role }
import ./helpers { four_districts, open_with, paste_over, published, survey }

with test_tabs

type Edit = paste_over | paste_as_long | delete_all | type_over

fn wipe_out(tab: BrowserTab, field: Str, how: Edit) {
  tab.press_in(field, "ctrl+a")
  match how {
    :paste_over => tab.paste(field, "Dear Ann")
    :paste_as_long => tab.paste(field, "z".repeat(tab.value(field).size))
    :delete_all => tab.press("backspace")
    :type_over => for key in ["a", "b"] { tab.press(key) }
  }
}

test "however a field is wiped out, Undo brings back what it had, and Redo loses nothing" {
  set_time_limit(120s)
  (step, field) = each(("Counts", "Raw counts"), ("Export", "Title of the table"))
  tab = open_with(survey)
  tab.click(role(:tab, step))
  for how in Edit.all {
    typed = "North,{how.name},12"
    tab.type(field, typed)
    wipe_out(tab, field, how)
    wiped = tab.value(field)
    tab.click("Undo")
    expect tab.value(field) == typed
    tab.click("Redo")
    expect tab.value(field) == wiped and wiped != typed
  }
}

test "the keys in the counts neither double them nor bring them back without their threshold" {
  lines = "North,Nurse,10\nNorth,Miner,3\nEast,Nurse,40\nEast,Miner,30\n"
  tab = open_with(lines)
  paste_over(tab, "North,Nurse,11\n")
  tab.click("Undo")
  tab.press_in("Raw counts", "ctrl+z")
  expect tab.has_text(css(".cells"), "Skerry Isles") and tab.is_disabled("Undo")
  tab.press_in("Raw counts", "ctrl+shift+z")
  expect tab.value("Raw counts") == lines
  expect published(tab)[1..] == ["North,x,x,13", "East,x,x,70", "Total,50,33,83"]

  paste_over(tab, four_districts)
  for button in ["Threshold", "Use a threshold of 20", "Counts"] { tab.click(button) }
  paste_over(tab, four_districts.replace("10,20", "12,21"))
  tab.click("Start afresh")
  tab.press("ctrl+z")
  expect published(tab)[1..]
    == ["North,x,x,33", "East,90,95,185", "South,x,x,110", "West,70,80,150", "Total,222,256,478"]
  tab.click("Threshold")
  expect tab.value("Smallest number that may appear") == "20"
}
