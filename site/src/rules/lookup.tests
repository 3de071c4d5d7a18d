import ./labels { labels_of }
import ./reading { read_counts }
import ./recipe { Recipe }

const entries = read_counts("District,Nurse\nNorth,10\nSouth,50\nEast,40\nWest,70\nNrth,9").entries

// Each label's group after the lookup, and then what was skipped. Or else why it was refused.
fn outcome(text: Str, before: Grouping = Grouping {}) -> Text {
  var grouping = copy before
  labels = labels_of(entries, Recipe { rows: before }, :rows)
  skipped = apply_lookup(edit grouping, labels, text) catch problem {
    expect grouping == before
    return "{problem.line}: {problem.message}"
  }

  (grouping.membership().groups.map((label, group) => "{label}={group}").sorted() + skipped).join(
    " "
  )
}

test "a lookup is separated as counts may be, and lists what these counts lack" {
  text = "District,Region\r\nNorth, Upland\r\n\r\nFell,Upland\r\nSouth,Lowland\r\nFell,Lowland"
  expect outcome(text.replace(",", each(",", "\t", ";", "|")))
    == "North=Upland South=Lowland District Fell"
  expect outcome(`North,"Hills, high"`) == "North=Hills, high"
}

test "a lookup moves just the categories that it names, into groups that may be there already" {
  var before = Grouping {}
  before.membership().move(["North", "East"], "Upland")
  expect outcome("North,Lowland\nWest,upland\nSouth,LOWLAND\nNorth,Lowland", before)
    == "East=Upland North=Lowland South=Lowland West=Upland"
}

test "a line moves its label's whole category, by any name that the category goes by" {
  var before = Grouping {}
  before.count_as(["Nrth"], "North")
  before.membership().merge(["North", "East", "Fell"], "Moor")
  before.leave_out(["West"])
  expect outcome("{each("North", "Nrth", "Moor")},Upland\nWest,Lowland\nFell,Lowland", before)
    == "East=Upland Fell=Upland North=Upland West Fell"
  expect outcome("North,Upland\nEast,Lowland", before)
    == "2: It puts Moor in “Lowland”, but an earlier line puts it in “Upland”."
}

test "one bad line refuses the whole lookup" {
  (line, reason) = each(
    ("North,Lowland", "It puts North in “Lowland”, but an earlier line puts it in “Upland”."),
    ("East", "It has 1 cell, where a lookup has a label and its group."),
    ("East,Upland,40", "It has 3 cells, where a lookup has a label and its group."),
    (",Upland", "The label is missing."),
    ("East,", "The group's name is missing."),
    ("East,Upland total", "Readers would take “Upland total” for a total."),
    ("Fell,All", "Readers would take “All” for a total."),
    (
      "East,\"\nWest,\"",
      "It can't be split into cells: a quote runs on over several lines of groups.",
    ),
  )
  expect outcome("North,Upland\n{line}\nSouth,Lowland") == "2: {reason}"
}

test "a lone ditto mark isn't taken for a group's name" {
  expect outcome("North,Upland\nEast,\"{each("", "\nSouth,Lowland")}")
    .starts_with("2: It can't be split")
}
