// Generated pastes that are untidy in the ways that real ones are. Each either stops the table or
// gives just the counts that were pasted.
import ./reading { Reading, read_counts }
import ./tables { Few, Length, Separator }

table Ending | text: Str {
  unix       | "\n"
  windows    | "\r\n"
  old_mac    | "\r"
}

fn counts_in(reading: Reading) -> List<Int> { reading.entries.map(entry => Int(entry.count)) }

table Name | text: Str      | is_well_formed: Bool {
  plain    | "North"        | true
  quoted   | `"Hill, East"` | true
  wrapped  | "\"Ward,\n3\"" | true
  inches   | `12" pipe`     | true
  ditto    | `"`            | false
  unclosed | `"North`       | false
  unopened | `North"`       | true
}

test "no quote makes a count go missing, and a well-formed one stops nothing" (
  drawn: [(Name, Few, Few); 5],
  height: Length,
  is_list: Bool,
  separator: Separator,
  ending: Ending,
) {
  var lines: List<Text> = [["Area", "Men", "Women"].join(separator.text)], counts = List<Int>()
  for (name, first, second) in drawn[..height] {
    middle: Text = if is_list { "Nurse" } else { "{first}" }
    lines.push([name.text, middle, "{second}"].join(separator.text))
    if not is_list { counts.push(first) }
    counts.push(second)
  }

  reading = read_counts(lines.join(ending.text), if is_list { Layout.list } else { :cross_table })
  if drawn[..height].all(line => line.0.is_well_formed) { expect reading.problems == [] }
  if reading.problems.is_empty() { expect counts_in(reading) == counts }
}

table Heading | text: Str         | layout: Layout {
  people      | "Area,Job,People" | :list
  year        | "Area,Job,2026"   | :list
  years       | "Area,2025,2026"  | :cross_table
  no_corner   | ",2025,2026"      | :cross_table
}

test "a line of headings is never counted, however often it comes" (
  heading: Heading,
  drawn: [(Few, Few, Bool); 5],
  height: Length,
  is_guessed: Bool,
) {
  var lines: List<Text> = [heading.text], counts = List<Int>()
  for at, (first, second, ends_a_page) in drawn[..height] {
    middle: Text = if heading.layout == :list { "Nurse" } else { "{first}" }
    lines.push("Ward {at},{middle},{second}")
    if ends_a_page { lines.push(heading.text) }
    if heading.layout != :list { counts.push(first) }
    counts.push(second)
  }

  reading = read_counts(lines.join("\n"), if is_guessed { none } else { some(heading.layout) })
  if not is_guessed and lines.size == height + 1 { expect reading.problems == [] }

  // Years that come twice more are a row of numbers whose label repeats.
  if is_guessed and heading == :years and lines.size > height + 2 {
    expect reading.layout is none and reading.entries == []
  } else if reading.problems.is_empty() {
    expect counts_in(reading) == counts
  }
}

// What the middle cell of three may hold.
table Middle | text: Str                       | is_whole: Bool | fits_a_table: Bool {
  count      | "12"                            | true           | true
  zero       | "0"                             | true           | true
  grouped    | "1 200"                         | true           | true
  largest    | "9,999,999,999"                 | true           | true
  too_large  | "10000000000"                   | true           | false
  huge       | "1,000,000,000,000,000,000,000" | true           | false
  negative   | "-12"                           | true           | false
  with_point | "12.0"                          | true           | false
  blank      | ""                              | false          | true
  dash       | "-"                             | false          | false
  under      | "<5"                            | false          | false
  fraction   | "1.200"                         | false          | false
  ages       | "20-24"                         | false          | false
  over       | "65+"                           | false          | false
  word       | "Nurse"                         | false          | false
}

type Ward = north | east | south | west | isle | upland_total

fn read_three_columns(lines: [(Ward, Middle)]) -> Reading {
  body = lines.map(((ward, middle)) => "\n{ward.name}\t{middle.text}\t30")
  read_counts("Area\tFirst\tSecond{body.join("")}")
}

test "unasked, no number becomes a heading, and no row's codes are added up" (
  drawn: [(Ward, Middle); 5],
  height: Length,
) {
  reading = read_three_columns(drawn[..height])
  counted = reading.entries.filter(entry => entry.row != "upland_total")
  for entry in counted {
    expect not Middle.all.any(middle => middle.is_whole and middle.text == entry.column)
    expect entry.column != "First" or counted.count(other => other.row == entry.row) == 2
  }
}

test "three columns are a list, a table or a question, by the plain rule" (
  drawn: [(Ward, Middle); 5],
  height: Length,
) {
  lines = drawn[..height].filter(((ward, _)) => ward != :upland_total)
  expected: Layout? = if lines.all(((_, middle)) => not middle.is_whole) {
    :list
  } else if lines.all(
    ((ward, middle)) => middle.fits_a_table and lines.count(line => line.0 == ward) == 1
  ) {
    :cross_table
  } else {
    none
  }

  expect read_three_columns(drawn[..height]).layout == expected
}
