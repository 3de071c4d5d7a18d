// Splits pasted text into cells, and works out how they're laid out.
import csv
import unicode
import ./tally { Count }

pub table Layout | label: Str {
  list           | "A list, with headings"
  bare_list      | "A list, without headings"
  cross_table    | "A whole table"
}

// `line` counts from 1, as an editor does.
pub data Record { line: Int, cells: List<Text> }

// Blank rows and columns are dropped, since a selection in a spreadsheet often takes some in.
pub fn split_records(text: Str) -> List<Record> fails csv.ParseError {
  separator: csv.Separator = if text.trim().has('\t') { '\t' } else { csv.guess_separator(text) }
  strict = csv.repair(text, separator, csv.Leniency { quotes: :allow_bare })
  var reader = csv.reader(strict, separator), records = List<Record>()
  while reader.next() {
    cells = reader.row.map(cell => tidy(cell))
    if cells.any(cell => not cell.is_empty()) { records.push(Record { line: reader.line, cells }) }
  }

  drop_blank_columns(edit records)
  records
}

fn drop_blank_columns(edit records: List<Record>) {
  width = records.map(record => record.cells.size).min() else return
  for column in reverse 0..width {
    if records.any(record => not record.cells[column].is_empty()) { continue }
    for edit record in records { _ = record.cells.remove(column) }
  }
}

// Two labels that differ only in their spaces would look the same on the page.
pub fn tidy(label: Str) -> Text {
  spaced = unicode.trim(label).replace("\u{a0}", " ").replace("\u{202f}", " ")
  spaced.words().list().join(" ")
}

// Reads 1234, 1,234 or 1 234. It refuses 1.234, which may be a fraction.
pub fn parse_count(text: Str) -> Count? {
  groups = text.split(if text.has(',') { ',' } else { ' ' }).list()
  if groups.size > 1 {
    starts_well = 1 <= groups[0].size <= 3 and not groups[0].starts_with("0")
    if not starts_well or groups[1..].any(group => group.size != 3) { return none }
  }

  Count.of(try groups.join("").parse_digits(10))
}

pub fn guess_layout(records: [Record]) -> Layout {
  first = records.first() else return :list
  if first.cells.size != 3 { return :cross_table }
  rest = records[1..].filter(record => record.cells.size == 3)
  if first.cells[0].is_empty() or has_two_columns_of_counts(rest) { return :cross_table }
  if is_heading(first, rest) { :list } else { :bare_list }
}

// Numbers in the middle column could also be a list's codes, but then its first labels would
// repeat.
fn has_two_columns_of_counts(records: [Record]) -> Bool {
  numbers = records.count(record => parse_count(record.cells[1]) is not none)
  names = Set.of(records.map(record => record.cells[0])).size
  numbers * 2 > records.size and names * 2 > records.size
}

// A first line with a mistyped count has to be reported, and not skipped as if it were headings.
fn is_heading(first: Record, rest: [Record]) -> Bool {
  starts_with_word = first.cells[2].bytes.first() is some(byte) and byte >= 'A'
  starts_with_word
    and rest.all(record => record.cells[0] != first.cells[0] and record.cells[1] != first.cells[1])
}
