// Undo takes back a run of typing at once, but mustn't skip what a larger edit has wiped out.
import test_tabs { BrowserTab, role }
import ./helpers { open_with, survey }

with test_tabs

type Edit = paste_over | paste_as_long | delete_all | type_over

fn wipe_out(tab: BrowserTab, field: Str, how: Edit) {
  tab.press_in(field, "ctrl+a")
  match how {
    :paste_over => tab.paste(field, "Dear Ann")
    :paste_as_long => tab.paste(field, "z".repeat(tab.value(field).size))
    :delete_all => tab.press("backspace")
    :type_over => for key in ["a", "b"] { tab.press(key) }
  }
}

test "however a field is wiped out, Undo brings back what it had, and Redo loses nothing" {
  set_time_limit(120s)
  (step, field) = each(("Counts", "Raw counts"), ("Export", "Title of the table"))
  tab = open_with(survey)
  tab.click(role(:tab, step))
  for how in Edit.all {
    typed = "North,{how.name},12"
    tab.type(field, typed)
    wipe_out(tab, field, how)
    wiped = tab.value(field)
    tab.click("Undo")
    expect tab.value(field) == typed
    tab.click("Redo")
    expect tab.value(field) == wiped and wiped != typed
  }
}
