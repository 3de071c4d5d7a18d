// The categories of the table, and how several are merged into a band.
import unicode
import ./grouping { Grouping }
import ./labels { Label, problem_with_name }

pub data Category { key name: Text, labels: List<Text> = [] }

pub fn Category.is_band(self) -> Bool { @labels != [@name] }

pub fn categories_of(labels: [Label], grouping: Grouping) -> List<Category> {
  var categories = Map<Text, Category>()
  for label in labels {
    name = grouping.category_of_label(label.name)
    categories.get_or_insert(name, Category { name }).labels.push(label.name)
  }

  categories.values()
}

// A band with the name of another category would swallow it.
pub fn problem_with_band(name: Str, others: [Category]) -> Text? {
  is_taken = others.any(other => unicode.name_key(other.name) == unicode.name_key(name))
  if is_taken {
    "“{name}” is taken. Tick it too, or use another name."
  } else {
    problem_with_name(name)
  }
}

pub fn suggested_name(parts: [Category]) -> Text {
  names = parts.map(part => part.name)
  joined_range(names) else names.join(" + ")
}

// Joins 20-24 and 25-29 into 20 to 29, as long as there's no gap. A spreadsheet would turn a name
// such as 5-14 into a date.
fn joined_range(names: [Text]) -> Text? {
  ranges = names.filter_map(name => parse_range(name)).sorted()
  if ranges.size != names.size { return none }
  for at in 1..ranges.size {
    if ranges[at].0 - 1 != ranges[at - 1].1 { return none }
  }

  "{(try ranges.first()).0} to {(try ranges.last()).1}"
}

fn parse_range(name: Str) -> (Int, Int)? {
  plain = name.replace("–", "-").replace(" to ", "-")
  (from, to) = plain.cut('-')
  (try from.trim().parse_digits(10), try (try to).trim().parse_digits(10))
}

expect joined_range(["25–29", "15 to 24", "30 - 39"]) == "15 to 39"
expect joined_range(["20-24", each("30-34", "24-29", "25+")]) is none
