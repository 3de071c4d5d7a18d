// A name that the page suggested for a band follows the band's labels, and a typed one doesn't.
import test_tabs { BrowserTab }
import ./helpers {
  bring_back, categories, count_as, leave_out, merge, open_recipe, open_with, reopen,
  three_districts, unmap,
}

with test_tabs

const ages = "Age,Nurse\n20-24,10\n25-29,40\n30-34,55\n35-39,70"

fn open_with_band() -> BrowserTab {
  tab = open_with(three_districts)
  merge(tab, ["North", "East"])
  tab
}

test "a suggested name follows a label that's left out, brought back, renamed and mapped" {
  tab = open_with_band()
  leave_out(tab, "East")
  expect categories(tab) == ["North,10,20,30", "South,50,60,110"]
  bring_back(tab, "East")
  expect categories(tab) == ["North + East,50,50,100", "South,50,60,110"]
  count_as(tab, "East", "Moor")
  expect categories(tab) == ["North + Moor,50,50,100", "South,50,60,110"]
  count_as(tab, "Moor", "South")
  expect categories(tab) == ["North,10,20,30", "South,90,90,180"]
  tab.click("Undo")
  expect categories(tab) == ["North + Moor,50,50,100", "South,50,60,110"]
}

test "a renamed label keeps its place, and comes back to its band under its pasted name" {
  tab = open_with_band()
  count_as(tab, "North", "Moor")
  expect categories(tab)[0] == "Moor + East,50,50,100"
  if each(false, true) {
    leave_out(tab, "Moor")
    expect categories(tab)[0] == "East,40,30,70"
    bring_back(tab, "North")
  } else {
    unmap(tab, "North")
  }

  expect categories(tab) == ["North + East,50,50,100", "South,50,60,110"]
}

test "a range follows its labels, even from a saved recipe" {
  first = open_with(ages)
  merge(first, ["20-24", "25-29", "30-34"])
  expect categories(first)[0] == "20 to 34,105,105"
  tab = reopen(first, ages)
  leave_out(tab, "25-29")
  expect categories(tab)[0] == "20-24 + 30-34,65,65"
  bring_back(tab, "25-29")
  leave_out(tab, "30-34")
  expect categories(tab)[0] == "20 to 29,50,50"
  leave_out(tab, "25-29")
  expect categories(tab)[0] == "20-24,10,10"
}

test "a saved recipe keeps the order of a band's labels, even if they're numbers" {
  codes = "Code,Nurse,Miner\n30,10,20\n20,40,30\n10,50,60"
  first = open_with(codes)
  first.type("Read as", "cross_table")
  merge(first, ["30", "20"])
  tab = reopen(first, codes.replace("\n10,", "\nOther,"))
  expect categories(tab)[0] == "30 + 20,50,50,100"
}

test "a typed name never changes, even if it's what the page suggested" {
  name = each("Upland", "North + East")
  tab = open_with(three_districts)
  merge(tab, ["North", "East"], name)
  leave_out(tab, "East")
  expect categories(tab)[0] == "{name},10,20,30"
}

test "a name in an older recipe counts as typed" {
  older = `{"table_recipe":{"is_swapped":false,"rows":{"fates":{},"bands":{"North":"North + East","East":"North + East"}},"columns":{"fates":{},"bands":{}},"threshold":5,"totals":{"of_rows":true,"of_columns":true},"by_hand":[]}}`
  tab = open_with(three_districts)
  open_recipe(tab, older)
  expect categories(tab)[0] == "North + East,50,50,100"
  leave_out(tab, "East")
  expect categories(tab)[0] == "North + East,10,20,30"
}

test "a wider band is named for its labels, and not for the bands that it was made from" {
  tab = open_with(three_districts)
  merge(tab, ["East", "South"], "East + South")
  leave_out(tab, "South")
  merge(tab, ["North", "East + South"])
  expect categories(tab) == ["North + East,50,50,100"]
  bring_back(tab, "South")
  expect categories(tab) == ["North + East + South,100,110,210"]
}

test "a band whose name would be another row's takes a different one" {
  tab = open_with("{ages}\n20 to 29,9")
  merge(tab, ["20-24", "25-29", "30-34"])
  leave_out(tab, "30-34")
  expect categories(tab) == ["20-24 + 25-29,50,50", "35-39,70,70", "20 to 29,9,9"]
  merge(tab, ["35-39", "20 to 29"], "20-24")
  leave_out(tab, "25-29")
  expect categories(tab) == ["20-24 (band),10,10", "20-24,79,79"]
}

test "a label in later counts doesn't fall into a band that the page gave its name" {
  first = open_with(ages)
  merge(first, ["20-24", "25-29"])
  tab = reopen(first, ages.replace("30-34", "20 to 29"))
  expect categories(tab) == ["20-24 + 25-29,50,50", "20 to 29,55,55", "35-39,70,70"]
}
