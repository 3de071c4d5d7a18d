import ./desk { Desk, Steps, all_names, picked }
import ./grid { Place }
import ./reading { read_counts }

const entries = read_counts("Area,A,B,Total\nNorth,4,0,4\nNrth,1,2,3\nEast,5,5,10").entries

test "a renamed label keeps its spellings and its band" {
  var recipe = Recipe {}
  recipe.rows.count_as(["Nrth"], "North")
  recipe.rows.membership().merge(["North", "East"], "Upland")
  expect relabel(edit recipe, entries, :rows, "North", "Northern")
  expect recipe.rows.label_of("Nrth") == "Northern" and recipe.rows.category_of("Nrth") == "Upland"
}

test "a stray in a band doesn't drag the usual spelling into it" {
  var recipe = Recipe {}
  recipe.rows.membership().merge(["Nrth", "East"], "Upland")
  expect relabel(edit recipe, entries, :rows, "Nrth", "North")
  expect recipe.rows.category_of("Nrth") == "North"
}

test "a spelling isn't unmapped into a missing label that has taken its name" {
  var recipe = Recipe { by_hand: [Place { row: "West", column: "A" }] }
  recipe.rows.count_as(["East"], "Moor")
  recipe.rows.count_as(["West"], "East")
  recipe.rows.membership().merge(["North", "Nrth"], "East")
  before = copy recipe
  expect not restore(edit recipe, entries, :rows, "East")
  expect recipe == before
}

test "a new name for a label changes no count, whatever was chosen before" (steps: Steps) {
  var desk = Desk {}
  for step in steps {
    desk.apply(step)
    for label in 0..desk.labels().size {
      for at, name in all_names {
        if desk.has_label(name) or desk.has_chosen_cell(name) { continue }
        var renamed = copy desk
        renamed.apply(:rename(label, at))
        expect renamed.rows() == desk.rows()
      }
    }
  }
}

test "unmapping a spelling or bringing it back never adds it to a stranger" (steps: Steps) {
  var desk = Desk {}
  for step in steps {
    before = copy desk
    desk.apply(step)
    :restore(pick) = step else continue
    spelling = picked(before.changed_spellings(), pick) else continue
    if desk.recipe == before.recipe { continue }
    expect desk.labels().any(label => label.spellings == [spelling])
    if not desk.recipe.rows.membership().bands.has(spelling) { expect desk.rows().has([spelling]) }
  }
}
