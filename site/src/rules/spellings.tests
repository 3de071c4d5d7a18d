import ./desk { Desk, Pick, Steps, picked }
import ./label_choices { relabel }
import ./recipe { Wish }

test "a choice comes to the same, whichever of a label's spellings the counts have" (
  steps: Steps,
  name: Pick,
) {
  var desk = Desk {}
  for step in steps {
    desk.apply(step)
    label = desk.labels().first_where(one => one.spellings.size > 1) else continue
    for spelling in label.spellings {
      pasted = desk.pasted.filter(other => other == spelling or not label.spellings.has(other))
      fewer = Desk { ..desk, pasted }
      for at, choice in desk.choices_for(spelling, name) {
        var usual = copy desk, later = copy fewer
        usual.apply(choice)
        later.apply(fewer.choices_for(spelling, name)[at])
        later.pasted = desk.pasted
        expect later.rows() == usual.rows()
        for wish in Wish.all {
          expect Set.of(later.recipe.cells(wish)) == Set.of(usual.recipe.cells(wish))
        }
      }
    }
  }
}

test "a name that a label only had for a time is free for another" (steps: Steps, pick: Pick) {
  var desk = Desk {}
  for step in steps {
    desk.apply(step)
    label = picked(desk.labels(), pick) else continue
    var later = copy desk
    expect relabel(edit later.recipe, later.entries(), :rows, label.name, "Vale")
    later.apply(:hide(pick))
    expect relabel(edit later.recipe, later.entries(), :rows, "Vale", "Rock")
    later.pasted.push("Vale")
    later.catch_up()
    expect later.rows().has(["Vale"]) and later.group_of("Vale") is none
    expect not later.has_chosen_cell("Vale")
  }
}
