import ./desk { Desk, Pick, Steps, all_spellings, picked }
import ./label_choices { restore }

test "a hidden cell stays hidden when its label is changed, or left out for a time" (
  steps: Steps,
  name: Pick,
) {
  var desk = Desk {}
  for step in steps {
    desk.apply(step)
    for at, label in desk.labels() {
      if not desk.hidden_labels().has(label.name) { continue }
      var renamed = copy desk, back = copy desk
      renamed.apply(:rename(at, name))
      expect renamed.hides(label.spellings[0])
      back.apply(:leave_out(at))
      back.apply(:restore(back.changed_spellings().find(label.spellings[0]) else panic("left out")))
      expect back.hides(label.spellings[0])
    }
  }
}

// The next test has a kept cell go wherever a hidden one does.
test "a band's hidden cell holds for each of its labels, even one that's away" (steps: Steps) {
  var desk = Desk {}
  for step in steps {
    before = copy desk
    desk.apply(step)
    :hide(pick) = step else continue
    band = picked(before.categories(), pick) else continue
    for spelling in all_spellings {
      var alone = Desk { ..desk, pasted: [spelling] }
      if alone.labels().is_empty() {
        _ = restore(edit alone.recipe, alone.entries(), :rows, spelling)
      }

      label = alone.labels().first() else continue
      if alone.recipe.rows.membership().bands.get(label.name) != band.name { continue }
      alone.recipe.rows.membership().split(band.name)
      expect alone.hides(spelling)
    }
  }
}

test "a kept cell goes just where it would if it were hidden by hand" (steps: Steps) {
  var hiding = Desk {}, keeping = Desk {}
  for step in steps {
    if step is :hide(pick) | :keep(pick) {
      hiding.apply(:hide(pick))
      keeping.apply(:keep(pick))
    } else {
      hiding.apply(step)
      keeping.apply(step)
    }

    expect keeping.marked().1 == hiding.marked().0 and keeping.rows() == hiding.rows()
    expect keeping.told_missing() == hiding.told_missing()
  }
}
