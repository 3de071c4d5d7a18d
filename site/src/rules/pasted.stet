// Splits pasted text into cells, and works out how they're laid out.
import csv
import unicode
import ./names { is_name_for_total }
import ./tally { Count }

pub table Layout | label: Str {
  list           | "A list, with headings"
  bare_list      | "A list, without headings"
  cross_table    | "A whole table"
}

// `line` counts from 1, as an editor does.
pub data Record { line: Int, cells: List<Text> }

// A stray quote, such as a ditto mark, has paired up with one on a later line.
pub data RunOn { line: Int }

// Blank rows and columns are dropped, since a selection in a spreadsheet often takes some in.
pub fn split_records(text: Str, has_counts: Bool = true) -> List<Record>
    fails csv.ParseError | RunOn {
  separator: csv.Separator = if text.trim().has('\t') { '\t' } else { csv.guess_separator(text) }
  strict = csv.repair(text, separator, csv.Leniency { quotes: :allow_bare })
  var reader = csv.reader(strict, separator), records = List<Record>()
  while reader.next() {
    if reader.row.any(cell => runs_on(cell, separator, has_counts)) {
      fail RunOn { line: reader.line }
    }

    cells = reader.row.map(cell => tidy(cell))
    if cells.any(cell => not cell.is_empty()) { records.push(Record { line: reader.line, cells }) }
  }

  drop_blank_columns(edit records)
  records
}

// A label may have a line break in it, but not with counts that would then be printed as its text.
// Where there are no counts, any separator beside a line break shows that cells were swallowed.
fn runs_on(cell: Str, separator: csv.Separator, has_counts: Bool) -> Bool {
  if not cell.has('\n') and not cell.has('\r') { return false }
  if not has_counts { return cell.has(separator) }
  lines = cell.replace("\r", "\n")
  lines.lines()
    .any(line => line.split(separator).list()[1..].any(part => parse_count(tidy(part)) is not none))
}

fn drop_blank_columns(edit records: List<Record>) {
  width = records.map(record => record.cells.size).min() else return
  for column in reverse 0..width {
    if records.any(record => not record.cells[column].is_empty()) { continue }
    for edit record in records { _ = record.cells.remove(column) }
  }
}

const between_cells = ascii_set(" \t,;|\"")

// The first line that isn't a blank row, by which one paste is told from another.
pub fn first_line(text: Str) -> Text {
  text.lines().first_where(line => not line.trim_chars(between_cells).is_empty()) else ""
}

// Two labels that differ only in their spaces would look the same on the page.
pub fn tidy(label: Str) -> Text {
  spaced = unicode.trim(label).replace("\u{a0}", " ").replace("\u{202f}", " ")
  spaced.words().list().join(" ")
}

// Reads 1234, 1,234 or 1 234. It refuses 1.234, which may be a fraction.
pub fn parse_count(text: Str) -> Count? { Count.of(try (try digits_of(text)).parse_digits(10)) }

fn digits_of(text: Str) -> Text? {
  groups = text.split(if text.has(',') { ',' } else { ' ' }).list()
  if groups.size > 1 {
    starts_well = 1 <= groups[0].size <= 3 and not groups[0].starts_with("0")
    if not starts_well or groups[1..].any(group => group.size != 3) { return none }
  }

  digits = groups.join("")
  if not digits.is_empty() and digits.bytes.all(byte => byte.is_digit()) { digits } else { none }
}

// It needn't be a count, so -12 and 12.0 are whole numbers too.
fn is_whole_number(text: Str) -> Bool {
  (whole, decimals) = (text.strip_prefix("-") else text).cut('.')
  digits_of(whole) is not none and (decimals else "").bytes.all(digit => digit == '0')
}

pub fn is_year(number: Int) -> Bool { 1900 <= number <= 2100 }

// It's none if someone has to say, since the middle of three columns could be counts or codes.
pub fn layout_of(records: [Record]) -> Layout? {
  first = records.first() else return :list
  if first.cells.size != 3 or first.cells[0].is_empty() { return :cross_table }
  rest = records[1..].filter(record => record.cells.size == 3)
  plain = rest.filter(record => not is_line_of_totals(record))
  if not plain.any(record => is_whole_number(record.cells[1])) {
    return if is_line_of_headings(first, rest) { :list } else { :bare_list }
  }

  are_counts = plain.all(record => parse_count(zero_if_blank(record.cells[1])) is not none)
  has_repeats = Set.of(plain.map(record => record.cells[0])).size < plain.size
  if are_counts and not has_repeats { :cross_table } else { none }
}

fn is_line_of_totals(record: Record) -> Bool {
  record.cells[..2].any(label => is_name_for_total(label))
}

// A pivot table leaves a cell blank when nobody is in it.
pub fn zero_if_blank(cell: Str) -> Str {
  if cell.is_empty() { "0" } else { cell }
}

// A first line with a mistyped count has to be reported, and not skipped as if it were headings.
fn is_line_of_headings(first: Record, rest: [Record]) -> Bool {
  starts_with_word = first.cells[2].bytes.first() is some(byte) and byte >= 'A'
  starts_with_word and has_own_labels(first, rest)
}

fn has_own_labels(first: Record, rest: [Record]) -> Bool {
  rest.all(record => record.cells[0] != first.cells[0] and record.cells[1] != first.cells[1])
}

// A year could head a list's counts or be the first of them, and either mistake would spoil a
// total.
pub fn may_head_with_year(first: Record, rest: [Record]) -> Bool {
  if first.cells.size != 3 or is_line_of_totals(first) { return false }
  number = parse_count(first.cells[2]) else return false
  others = rest.filter(
    record => record.cells.size == 3
      and record.cells != first.cells
      and not is_line_of_totals(record)
  )
  is_year(number) and not others.is_empty() and has_own_labels(first, others)
}
