// Undo takes back a run of typing at once, but mustn't skip what a larger edit has wiped out. Nor
// may it give anything but what someone once had.
import test_tabs { BrowserTab, css, open_tab, role }
import ./helpers { four_districts, open_with, paste_over, published, rows, survey, use_threshold }

with test_tabs

test "starting afresh can be undone, and a run of typing is one step" {
  tab = open_tab("/")
  tab.type("Raw counts", "District")
  tab.type("Raw counts", survey)
  tab.click("Start afresh")
  expect tab.is_visible("Paste your counts, and the table will appear here.")
  tab.click("Undo")
  expect tab.value("Raw counts") == survey
  tab.press("ctrl+z")
  expect tab.value("Raw counts") == "District"
  tab.press("ctrl+z")
  expect tab.has_text(css(".cells"), "Skerry Isles") and tab.is_disabled("Undo")
  for _ in 0..2 { tab.click("Redo") }
  expect tab.value("Raw counts") == survey
}

test "counts that are pasted over can be brought back" {
  tab = open_tab("/")
  tab.click("Start afresh")
  tab.type("Raw counts", survey)
  tab.press_in("Raw counts", "ctrl+a")
  tab.paste("Raw counts", "Dear Ann")
  tab.click("Undo")
  expect tab.value("Raw counts") == survey
}

type Edit = paste_over | paste_as_long | delete_all | type_over

fn wipe_out(tab: BrowserTab, field: Str, how: Edit) {
  tab.press_in(field, "ctrl+a")
  match how {
    :paste_over => tab.paste(field, "Dear Ann")
    :paste_as_long => tab.paste(field, "z".repeat(tab.value(field).size))
    :delete_all => tab.press("backspace")
    :type_over => for key in ["a", "b"] { tab.press(key) }
  }
}

test "however a field is wiped out, Undo brings back what it had, and Redo loses nothing" {
  set_time_limit(120s)
  (step, field) = each(("Counts", "Raw counts"), ("Export", "Title of the table"))
  tab = open_with(survey)
  tab.click(role(:tab, step))
  for how in Edit.all {
    typed = "North,{how.name},12"
    tab.type(field, typed)
    wipe_out(tab, field, how)
    wiped = tab.value(field)
    tab.click("Undo")
    expect tab.value(field) == typed
    tab.click("Redo")
    expect tab.value(field) == wiped and wiped != typed
  }
}

test "the keys in the counts neither double them nor bring them back without their threshold" {
  lines = "North,Nurse,10\nNorth,Miner,3\nEast,Nurse,40\nEast,Miner,30\n"
  tab = open_with(lines)
  paste_over(tab, "North,Nurse,11\n")
  tab.click("Undo")
  tab.press_in("Raw counts", "ctrl+z")
  expect tab.has_text(css(".cells"), "Skerry Isles") and tab.is_disabled("Undo")
  tab.press_in("Raw counts", "ctrl+shift+z")
  expect tab.value("Raw counts") == lines
  expect published(tab)[1..] == ["North,x,x,13", "East,x,x,70", "Total,50,33,83"]

  paste_over(tab, four_districts)
  use_threshold(tab, 20)
  paste_over(tab, four_districts.replace("10,20", "12,21"))
  tab.click("Start afresh")
  tab.press("ctrl+z")
  expect published(tab)[1..]
    == ["North,x,x,33", "East,90,95,185", "South,x,x,110", "West,70,80,150", "Total,222,256,478"]
  tab.click("Threshold")
  expect tab.value("Smallest number that may appear") == "20"
}

// The fields whose text is part of the work.
table Field | step: Str   | label: Str                        | first: Str         | second: Str {
  counts    | "Counts"    | "Raw counts"                      | "A,B,70\nC,D,80\n" | "A,B,90\n"
  title     | "Export"    | "Title of the table"              | "Workers"          | "Jobs"
  threshold | "Threshold" | "Smallest number that may appear" | "20"               | "15"
}

fn work_in(tab: BrowserTab, field: Field) -> (Text, List<Text>) {
  (tab.value(field.label), rows(tab) + tab.texts(css(".summary li")))
}

// Changes the field and keeps a cell by turns, and returns the work before and after each.
fn make_history(tab: BrowserTab, field: Field) -> List<(Text, List<Text>)> {
  for name in [field.step, "Review"] { tab.click(role(:tab, name)) }
  var history: List<(Text, List<Text>)> = [work_in(tab, field)]
  for column, text in [field.first, field.second] {
    tab.press_in(field.label, "ctrl+a")
    tab.paste(field.label, text)
    tab.click(css("#cell-1-{column}"))
    history.push(work_in(tab, field))
    tab.click("Keep visible")
    history.push(work_in(tab, field))
  }

  history
}

test "in any field, the keys go back and forth through just the work that there was" {
  set_time_limit(120s)
  field = Field.all[each(0..Field.all.size)]
  tab = open_with(four_districts)
  history = make_history(tab, field)
  for redo in ["ctrl+shift+z", "ctrl+y"] {
    for at in reverse 0..history.size - 1 {
      if at == 2 { tab.click("Undo") } else { tab.press_in(field.label, "ctrl+z") }
      expect work_in(tab, field) == history[at]
    }

    for at in 1..=history.size {
      tab.press_in(field.label, redo)
      expect work_in(tab, field) == history[min(at, history.size - 1)]
    }
  }
}

test "the browser's own undo, from any other field, gives just the work that there was" {
  field = Field.all[each(0..Field.all.size)]
  tab = open_with(four_districts)
  history = make_history(tab, field)
  tab.click(role(:tab, "Hidden cells"))
  tab.press_in(css("input[type=search]"), "ctrl+z")
  tab.click(role(:tab, "Review"))
  expect work_in(tab, field) == history[3]
}

test "a threshold that's still being typed is the first thing to be undone" {
  tab = open_with(four_districts)
  history = make_history(tab, :threshold)
  tab.type(Field.threshold.label, each("7", ""))
  for at in [4, 3] {
    tab.press("ctrl+z")
    expect work_in(tab, :threshold) == history[at]
  }
}
