// A heading is printed whatever it says, so a count that's misread as a label would get past the
// threshold. No guess can tell a count of 3 from a code 3, so someone has to be asked.
import unicode
import ./pasted { parse_count }
import ./protect { Threshold }

// Whether this would be too small to print, if it were a count.
pub fn is_small_number(heading: Str, threshold: Threshold) -> Bool {
  claim every small in 1..threshold {
    if heading == "{small}" { result }
  }

  // No question is raised by zero, by a number that may appear, or by a name with no digit in it.
  claim every number: Int {
    if heading == "{number}" and result { 0 < number < threshold }
  }

  claim if result {
    any byte in heading.bytes { '0' <= byte <= '9' }
  }

  number_in(heading) is some(number) and 0 < number < threshold
}

fn number_in(heading: Str) -> Int? {
  if not heading.bytes.any(byte => byte.is_digit()) { return none }
  if heading.to_int() is some(number) { return number }
  bare = without_notes(heading)
  if parse_count(bare) is some(count) { return count }

  // Some programs write a count of 3 as 3.0 or 3,0.
  (whole, decimals) = bare.cut(if bare.has('.') { '.' } else { ',' })
  if decimals is some(digits) and digits.bytes.any(digit => digit != '0') { return none }
  try parse_count(whole)
}

const brackets = ascii_set("()[]")

// Makes 3 of (3), 3 [p] or 3*. A sign such as < or + stays, since it makes the heading a range.
fn without_notes(heading: Str) -> Text {
  before_note = heading.trim_chars(brackets).cut('(').0.cut('[').0
  unicode.split_where(before_note, c => is_note_mark(c)).join(" ").trim()
}

fn is_note_mark(c: Char) -> Bool {
  c is '*' | '†' | '‡' | '§' | '#' | '~' | '\'' | '¹' | '²' | '³' | '⁰'..='⁹'
}
