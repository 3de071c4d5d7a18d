import csv
import unicode
import ./pasted { Layout }
import ./pipeline { Obstacle, run }
import ./reading { Reading, read_counts }
import ./recipe { Recipe }
import ./tables { Few, Length, audit_sheet }
import ./tally { Entry }

test is_small_number {
  "1", 5        => true
  "04", 5       => true
  "3.00", 5     => true
  "1,200", 5000 => true
  "0", 5        => false
  "5", 5        => false
  "3.1", 5      => false
  "1-4", 5      => false
  "Ward 3", 5   => false
}

fn asked_about(text: Str, layout: Layout? = none, recipe: Recipe = Recipe {}) -> List<Text> {
  _ = run(read_counts(text, layout), recipe) catch obstacle {
    :small_headings(headings) = obstacle else panic("the paste should be readable")
    return headings
  }

  []
}

const narrow = "District,Men,Women\nNorth,2,9\nNorth,3,80\nSouth,8,60\nSouth,4,60"

test "a narrow table that's read as a list doesn't get its small counts printed as headings" {
  expect asked_about(narrow, :list) == ["2", "3", "4"]
  expect asked_about(narrow, :list, recipe: Recipe { threshold: 10 }) == ["2", "3", "8", "4"]
  expect asked_about(narrow, :cross_table) == []
}

test "a table without its row or column labels doesn't get small counts printed as headings" {
  expect asked_about("Nurse,Miner,Cook\n2,9,30\n30,80,40") == ["2"]
  expect asked_about("North,2,n/a,9\nEast,70,80,90") == ["2"]
  expect asked_about(",3,40\n20,30,40") == ["3"]
}

test "a small count with a footnote's mark isn't printed as a heading" {
  starred = "District,Men,Women\nNorth,3*,20\nEast,4*,30"
  expect asked_about(starred) == ["3*", "4*"]
  expect asked_about("{starred}\nSouth,20,50", :list) == ["3*", "4*"]
  expect asked_about("North,3 (p),20,9\nEast,30,40,50") == ["3 (p)"]
}

test "a small count doesn't reach the corner or the title" {
  expect asked_about("3,1950,2010\n20,30,40") == ["3"]
  expect asked_about("North,2,9\nSouth,80,60", :list) == ["2"]
}

test "codes that the recipe renames or leaves out aren't printed, and raise no question" {
  var recipe = Recipe {}
  recipe.columns.count_as(["1"], "Men")
  recipe.columns.leave_out(["2"])
  expect asked_about("Area,Sex,N\nNorth,1,20\nNorth,2,30", :list, recipe: recipe) == []
}

// The ways that a source may write a count.
table Style     | before: Str | after: Str {
  plain         | ""          | ""
  padded        | "0"         | ""
  point         | ""          | ".0"
  decimal_comma | ""          | ",0"
  star          | ""          | "*"
  stars         | ""          | " **"
  dagger        | ""          | ".0†"
  superscript   | ""          | "²"
  rough         | "~"         | ""
  as_text       | "'"         | ""
  bracketed     | "("         | ")"
  note          | ""          | " (est.)"
  square_note   | ""          | "[p]"
}

test "a count is small just if its number is, however it's written" (
  style: Style,
  count: Few,
  above: Few,
) {
  threshold = 1 + above
  expect is_small_number("{style.before}{count}{style.after}", threshold) == (0 < count < threshold)
}

test "a range or a name raises no question" {
  heading = each("<1", "≤2", "3+", "1–4", "1 to 4", "3A", "2 rooms", "(1) Managers", "Other (1)")
  expect not is_small_number(heading, 5)
}

type Cell = number(Style, Few) | year | word

fn Cell.text(self) -> Text {
  match self {
    :number(style, number) => "{style.before}{number}{style.after}"
    :year => "2026"
    :word => "North"
  }
}

test "however a paste is read, the file has no small number anywhere" (
  top: [Cell; 3],
  lines: [(Cell, Few, Few); 5],
  height: Length,
  above: Few,
) {
  body = lines[..height].map(((first, second, third)) => "\n{first.text()}\t{second}\t{third}")
  text = top.map(cell => cell.text()).join("\t") + body.join("")
  threshold = 2 + above
  for layout in Layout.all {
    for reading in [read_counts(text, layout), read_counts(text, layout).swapped()] {
      outcome = run(reading, Recipe { threshold }) catch _ { continue }
      sheet = outcome.published.to_sheet(reading.title(), reading.row_title, ',')
      for word in unicode.split_where(sheet, c => not c.is_digit()) {
        expect not (word.to_int() is some(number) and 0 < number < threshold)
      }
    }
  }
}

type Code = Int where 0 <= it <= 9

test "the audit sheet lists just the small numbers that head the published file" (
  cells: [(Code, Code); 4],
  renamed: Code,
  left_out: Code,
  limit: Code,
) {
  entries = cells.map(((row, column)) => Entry { row: "{row}", column: "{column}", count: 20 })
  reading = Reading { entries, confirmed: Set.of(List.filled_by(10, code => "{code}")) }
  var recipe = Recipe { threshold: limit + 1 }
  recipe.rows.count_as(["{renamed}"], "Other")
  recipe.columns.leave_out(["{left_out}"])
  outcome = run(reading, recipe) catch :all_left_out { return }
  published_file = outcome.published.to_sheet("Title", "", ',')
  lines = csv.rows(published_file, ',')
  printed = lines[2..].map(line => ("Rows", line[0])) + lines[1].map(cell => ("Columns", cell))
  small = printed.filter(((_, heading)) => heading.to_int() is some(code) and 0 < code <= limit)

  sheet = audit_sheet(reading, recipe, outcome)
  listed = csv.rows(sheet, ',').filter(line => line[0] == "Confirmed as a label")
  expect listed.map(line => line[1..].join("|")) == small.map(((side, code)) => "{side}|{code}")
}
