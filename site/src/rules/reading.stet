// Turns pasted text into entries. A line that can't be read is reported and never skipped, since
// every total would be wrong without it.
import csv
import ./pasted {
  Layout, Record, RunOn, is_year, layout_of, may_head_with_year, parse_count, split_records,
  zero_if_blank,
}
import ./tally { Entry }

// Years among the headings would otherwise pass for counts.
const headings_again = "It repeats the headings. Take it out."

pub data Problem { line: Int, message: Text }

pub data Reading {
  // While this is none, nothing has been read, and someone has to say what it is.
  layout: Layout? = :list,
  row_title: Text = "",
  column_title: Text = "",
  entries: List<Entry> = [],
  problems: List<Problem> = [],
  blank_cells: Int = 0,
  // The small numbers that someone has said are labels, and not counts.
  confirmed: Set<Text> = Set(),
}

pub fn read_records(text: Str, has_counts: Bool) -> List<Record> fails Problem {
  split_records(text, has_counts) catch e {
    content = if has_counts { "counts" } else { "groups" }
    (line, cause) = match e {
      csv.ParseError(error) => (Int(error.line), "{error.kind.message()}")
      RunOn(run_on) => (run_on.line, "a quote runs on over several lines of {content}")
    }

    fail Problem { line, message: "It can't be split into cells: {cause}." }
  }
}

// Without a `layout`, it goes by the text.
pub fn read_counts(text: Str, layout: Layout? = none) -> Reading {
  records = read_records(text, has_counts: true) catch problem {
    return Reading { problems: [problem] }
  }

  var reading = Reading { layout: if layout is none { layout_of(records) } else { layout } }
  first = records.first() else return reading
  read_as = reading.layout else return reading
  match read_as {
    :bare_list => {
      if layout is none and may_head_with_year(first, records[1..]) {
        reading.report(
          first.line,
          "If {first.cells[2]} is a year, read this as “{Layout.list.label}”. If it's a count, add a line of headings above.",
        )
      }

      reading.add_list(records)
    }
    :list => {
      reading.row_title = first.cells[0]
      reading.column_title = first.cells.get(1) else ""
      reading.add_list(records[1..], headings: first.cells)
    }
    :cross_table => reading.add_table(first, records[1..])
  }

  reading
}

pub fn Reading.title(self) -> Text {
  sides = [@row_title, @column_title].filter(side => not side.is_empty())
  if sides.is_empty() { "Counts" } else { "Counts by {sides.join(" and ")}" }
}

pub fn Reading.swapped(self) -> Reading {
  entries = @entries.map(entry => Entry { ..entry, row: entry.column, column: entry.row })
  Reading { ..self, row_title: @column_title, column_title: @row_title, entries }
}

// How many entries name the same pair as an earlier one.
pub fn Reading.repeats(self) -> Int {
  @entries.size - Set.of(@entries.map(entry => (entry.row, entry.column))).size
}

fn Reading.add_list(edit self, records: [Record], headings: [Text] = []) {
  for record in records {
    if record.cells == headings {
      @report(record.line, headings_again)
    } else if record.cells is [row, column, count] {
      @add_entry(record.line, row, column, count)
    } else {
      found = record.cells.size.with_noun("cell", "cells")
      @report(record.line, "It has {found}, where a list has two labels and a count.")
    }
  }
}

fn Reading.add_table(edit self, top: Record, records: [Record]) {
  @row_title = top.cells[0]
  if top.cells.size < 2 or top.cells[1..].any(label => label.is_empty()) {
    return @report(top.line, "Each column of counts needs a label here.")
  }

  if looks_like_counts(top) {
    return @report(
      top.line,
      "These look like counts. Add a line of labels above, or if these are labels, empty the first cell.",
    )
  }

  for record in records {
    if record.cells == top.cells {
      @report(record.line, headings_again)
    } else if record.cells.size == top.cells.size {
      @add_table_row(top, record)
    } else {
      found = record.cells.size.with_noun("cell", "cells")
      @report(record.line, "It has {found}, but line {top.line} has {top.cells.size}.")
    }
  }
}

// If a table was pasted without its labels, its first counts would be printed in their place.
fn looks_like_counts(top: Record) -> Bool {
  numbers = top.cells[1..].filter_map(label => parse_count(label))
  are_years = numbers.all(number => is_year(number))
  not top.cells[0].is_empty() and numbers.size == top.cells.size - 1 and not are_years
}

fn Reading.add_table_row(edit self, top: Record, record: Record) {
  for at in 1..record.cells.size {
    if record.cells[at].is_empty() { @blank_cells += 1 }
    @add_entry(record.line, record.cells[0], top.cells[at], zero_if_blank(record.cells[at]))
  }
}

fn Reading.add_entry(edit self, line: Int, row: Str, column: Str, text: Str) {
  if row.is_empty() or column.is_empty() { return @report(line, "A label is missing.") }
  if text.is_empty() { return @report(line, "The count is missing.") }
  count = parse_count(text)
    else return @report(line, "“{text}” isn't a whole number from 0 to 9,999,999,999.")
  @entries.push(Entry { row, column, count })
}

// One problem to a line is enough to find it by.
fn Reading.report(edit self, line: Int, message: Str) {
  if @problems.last()?.line != line { @problems.push(Problem { line, message }) }
}
