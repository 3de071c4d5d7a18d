import ./bands { Category, problem_with_merge, problem_with_split }
import ./desk { Desk, Steps, picked, regions }
import ./label_choices { leave_label_out, relabel, restore }
import ./pipeline { Obstacle, run }
import ./reading { Reading, read_counts }
import ./tables { published_lines }
import ./wishes { hide }

const districts =
  read_counts("District,Nurse,Miner\nNorth,10,20\nSouth,50,60\nEast,40,30\nIsle,15,25")

fn rows(recipe: Recipe, counts: Reading = districts) -> List<Text> {
  published_lines(counts, recipe)[1..]
}

fn upland() -> Recipe {
  var recipe = Recipe {}
  recipe.rows.membership().move(["North", "East"], "Upland")
  recipe
}

test "a category moves into a group and out again" {
  var recipe = upland()
  expect rows(recipe) == [
    "North,10,20,30",
    "East,40,30,70",
    "Upland total,50,50,100",
    "South,50,60,110",
    "Isle,15,25,40",
    "Total,115,135,250",
  ]
  recipe.rows.membership().move(["North"], none)
  expect rows(recipe)[..4]
    == ["North,10,20,30", "South,50,60,110", "East,40,30,70", "Upland total,40,30,70"]
}

test "a band moves with all of its labels" {
  var recipe = Recipe {}
  recipe.rows.membership().merge(["South", "West"], "Plain")
  recipe.rows.membership().move(["South"], "Lowland")
  expect rows(recipe)[1..3] == ["Plain,50,60,110", "Lowland total,50,60,110"]
  expect recipe.rows.membership().groups.get("West") == "Lowland"
}

test "a label that's pasted with a band's name keeps that band's group when it's split" {
  var recipe = Recipe {}
  recipe.rows.membership().merge(["Skye", "Mull"], "Isle")
  recipe.rows.membership().move(["Skye"], "Coast")
  recipe = with_true_groups(recipe, districts.entries)
  recipe.rows.membership().split("Isle")
  expect rows(recipe)[3..5] == ["Isle,15,25,40", "Coast total,15,25,40"]
}

test "a subtotal that's hidden by hand follows its group's name and a swap, and goes with it" {
  var recipe = upland()
  hide(edit recipe, districts.entries, Place(:subtotal("Upland"), :category("Miner")))
  rename_group(edit recipe, :rows, "Upland", "Highland")
  expect rows(with_true_groups(recipe, districts.entries))[2] == "Highland total,x,x,100"
  expect recipe.swapped().by_hand == [Place(:category("Miner"), :subtotal("Highland"))]
  dissolve(edit recipe, :rows, "Highland")
  expect with_true_groups(recipe, districts.entries) == Recipe {}
}

test problem_with_group {
  "Lowland", ["Upland"]  => none
  "", ["Upland"]         => "Enter a name."
  "Subtotal", ["Upland"] => "Readers would take “Subtotal” for a total."
  "UPLAND", ["Upland"]   => "“UPLAND” is another group's name."
}

test "a group's name that's a small number needs an answer, but only if it's printed" {
  var recipe = Recipe {}
  recipe.rows.membership().move(["Fell"], "2")
  recipe.columns.membership().move(["Miner"], "3")
  expect run(districts, recipe) fails Obstacle.small_headings(["3"])
  expect rows(recipe, Reading { ..districts, confirmed: Set.of(["3"]) })[0] == "North,10,20,20,30"
}

test "subtotals don't count toward the limit on cells" {
  var recipe = Recipe {}
  recipe.rows.membership().move(["R0"], "Upland")
  text = List.filled_by(200, at => "R{at},C{at % 100},9").join("\n")
  expect run(read_counts(text), recipe).published.cells.size == 202
}

fn plain(names: [Text]) -> List<Category> { names.map(name => Category { name, labels: [name] }) }

test "a merge is refused across groups, even with what only its name would take in" {
  var grouping = upland().rows
  grouping.membership().move(["West"], "Lowland")
  expect problem_with_merge(grouping, plain(["North", "East"]), each("", "East", "Moor")) is none
  expect problem_with_merge(grouping, plain(["North", "Isle"]), "")
    == "A band must lie wholly in one group or in none, but North is in “Upland” and Isle is in none."
  grouping.membership().merge(["Skye", "Mull"], "Isles")
  expect problem_with_merge(grouping, plain(["North", "East"]), each("West", "Isles")) is not none
}

test "a split is refused if it would drop a label into a band outside its group" {
  var grouping = upland().rows
  grouping.membership().merge(["North", "East"], "Moor")
  grouping.membership().merge(["South", "Isle"], "North")
  moor = Category { name: "Moor", labels: ["North", "East"] }
  expect problem_with_split(grouping, moor) is not none
  grouping.membership().move(["South"], "Upland")
  expect problem_with_split(grouping, moor) is none
}

test "a label comes back to its group, though another has had its name in between" {
  var recipe = upland()
  entries = districts.entries
  is_left_out_first = each(true, false)
  expect relabel(edit recipe, entries, :rows, "East", "Moor")
  if is_left_out_first { leave_label_out(edit recipe, entries, :rows, "Moor") }
  expect relabel(edit recipe, entries, :rows, "South", "East")
  if not is_left_out_first { leave_label_out(edit recipe, entries, :rows, "Moor") }
  rename_group(edit recipe, :rows, "Upland", "Highland")
  expect restore(edit recipe, entries, :rows, "South")
    and restore(edit recipe, entries, :rows, "East")
  expect rows(recipe)[..3] == ["North,10,20,30", "East,40,30,70", "Highland total,50,50,100"]
}

test "a band lies wholly in one group or in none, whatever was chosen" (steps: Steps) {
  var desk = Desk {}
  for step in steps {
    desk.apply(step)
    grouping = desk.recipe.rows
    for label in grouping.membership().bands.keys() + desk.labels().map(label => label.name) {
      expect grouping.membership().groups.get(label)
        == grouping.groups_of_categories().get(grouping.membership().category_of_label(label))
    }
  }
}

test "a spelling changes its group only by a step that says so" (steps: Steps) {
  var desk = Desk {}
  for step in steps {
    before = copy desk
    desk.apply(step)
    for spelling in desk.pasted {
      label = before.recipe.rows.label_of(spelling) else continue
      now = desk.recipe.rows.label_of(spelling) else continue
      (was_in, is_in) = (before.group_of(spelling), desk.group_of(spelling))
      match step {
        :move(pick, group) => if picked(before.categories(), pick) is some(row)
            and row.labels.has(label) {
          expect is_in == group.map(at => regions[at % regions.size])
        } else {
          expect is_in == was_in
        }
        :rename(_, _) => if before.labels().any(other => other.name == now) {
          expect is_in == before.recipe.rows.membership().groups.get(now)
        } else if not before.has_label(now) and not before.has_chosen_cell(now) {
          expect is_in == was_in
        }
        :dissolve(pick) => if was_in == picked(before.groups(), pick) {
          expect is_in is none
        } else {
          expect is_in == was_in
        }
        :rename_group(_, _) => expect (is_in is none) == (was_in is none)
        :paste(_) => expect is_in == was_in or not before.pasted.has(spelling)
        :restore(_) => expect is_in == was_in or now != label
        else => expect is_in == was_in
      }
    }

    if step is :move(_, _) | :rename_group(_, _) | :dissolve(_) {
      expect desk.rows() == before.rows()
    }
  }
}
