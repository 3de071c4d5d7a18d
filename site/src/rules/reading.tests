import ./tally { Count }

fn entries(text: Str, layout: Layout? = none) -> List<Text> {
  reading = read_counts(text, layout)
  expect reading.problems == []
  reading.entries.map(entry => "{entry.row}/{entry.column}={entry.count}")
}

fn problems(text: Str) -> List<Text> {
  read_counts(text).problems.map(problem => "{problem.line}: {problem.message}")
}

test "a list is read with any usual separator" {
  text = "District,Job,People\nNorth,Nurse,7\n\nEast,Miner,20\n".replace(",", each(",", "\t", ";"))
  expect entries(text) == ["North/Nurse=7", "East/Miner=20"]
  expect (read_counts(text).row_title, read_counts(text).column_title) == ("District", "Job")
}

test "a list needs no headings" {
  expect entries("North,Nurse,7\nEast,Miner,20") == ["North/Nurse=7", "East/Miner=20"]
}

test "a table's blank cell is zero, and its blank column is dropped" {
  text = "\tNurse\tMiner\t\nNorth\t1,200\t\t\nEast\t3\t4\t"
  expect entries(text) == ["North/Nurse=1200", "North/Miner=0", "East/Nurse=3", "East/Miner=4"]
  expect read_counts(text).blank_cells == 1
}

test "a list of codes isn't read until its layout is given, and any layout can be overruled" {
  codes = "Area,Code,N\nNorth,21,7\nNorth,22,9"
  expect read_counts(codes).layout is none and entries(codes) == []
  expect entries(codes, :list) == ["North/21=7", "North/22=9"]
  expect entries("Area,Men,Women\nNorth,21,7") == ["North/Men=21", "North/Women=7"]
  expect entries("Area,Code,N\nNorth,21,7", :list) == ["North/21=7"]
}

test "stray spaces go, and repeated pairs are noticed" {
  text = " Old  Town ,Nurse, 7\nOld\u{a0}Town,Nurse,1"
  expect entries(text) == ["Old Town/Nurse=7", "Old Town/Nurse=1"]
  expect read_counts(text).repeats() == 1
}

test "each bad line is reported by its number" {
  expect problems("A,B,1\n\nA,C,-2\nA,,3\nA,D,\nA,E,1,200") == [
    "3: “-2” isn't a whole number from 0 to 9,999,999,999.",
    "4: A label is missing.",
    "5: The count is missing.",
    "6: It has 4 cells, where a list has two labels and a count.",
  ]
  expect problems("Area,A,B,C\nNorth,1,2") == ["2: It has 3 cells, but line 1 has 4."]
  expect problems("hello") == ["1: Each column of counts needs a label here."]
  expect problems("A,B,1\n\"A,C,2") == ["2: It can't be split into cells: a quote isn't closed."]
}

test "a bad count on the first line isn't taken for a heading" {
  first = each("North,Nurse,1O", "North,Nurse,<5", "North,Nurse,", "East,Nurse,n/a")
  expect read_counts("{first}\nEast,Miner,20").problems.map(problem => problem.line) == [1]
}

test "small counts aren't taken for labels, which would be printed" {
  expect read_counts("North,2,50,9\nEast,70,80,90").problems.map(problem => problem.line) == [1]
  repeated = "Area,Men,Women\nNorth,2,7\nEast,3,8\nEast,4,9"
  expect entries(repeated) == [] and entries(repeated, :cross_table)[0] == "North/Men=2"
}

test "a table's labels can be years, or any numbers after an empty corner" {
  expect entries("Area,2025,2026\nNorth,6,7") == ["North/2025=6", "North/2026=7"]
  expect entries(",1,2\nNorth,6,7") == ["North/1=6", "North/2=7"]
}

test "a count reads back with or without its commas" (count: Count) {
  expect parse_count("{count}") == count and parse_count(count.with_commas()) == count
}

expect parse_count(each("1.234", "12,5", "0,125", "1,234 567", "1e3", "+4", "", "10000000000"))
  is none

test "any text gives a reading" (text: Text, layout: Layout?) {
  expect read_counts(text, layout).entries.all(entry => not entry.row.is_empty())
}

test "ditto marks don't turn the line between them into a label" {
  text =
    "District,Job,People\nNorth,Nurse,120\n\",Miner,3\n\",Cook,40".replace(",", each(",", "\t"))
  expect read_counts(text).problems.map(problem => problem.line) == [3]
}

test "a year that heads a list's counts isn't counted as people" {
  text = "District,Job,2026\nNorth,Nurse,120\nNorth,Miner,30"
  expect read_counts(text).problems.map(problem => problem.line) == [1]
}

test "a table's years aren't counted as people, where its headings come again" {
  text = "Area,2025,2026\nNorth,6,7\nArea,2025,2026\nEast,8,9"
  expect read_counts(text).problems.map(problem => problem.line) == [3]
}

test "a first count that could be a year is read as a count if one of its labels comes again" {
  expect entries("North,Nurse,2026\n{each("North,Miner", "East,Nurse")},30")[0]
    == "North/Nurse=2026"
  expect entries("North,Nurse,2026\nEast,Miner,30", :bare_list)[0] == "North/Nurse=2026"
}
