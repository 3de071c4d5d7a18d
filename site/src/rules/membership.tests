// A spelling's way back, along generated runs of choices.
import ./desk { Desk, Pick, Steps, all_names, all_spellings, picked }

test "a label that's left out and brought back returns to its group" (steps: Steps) {
  var desk = Desk {}
  for step in steps {
    desk.apply(step)
    for at, label in desk.labels() {
      spelling = label.spellings[0]
      var back = copy desk
      back.apply(:leave_out(at))
      back.apply(:restore(back.changed_spellings().find(spelling) else panic("it's left out")))
      if back.recipe.rows.label_of(spelling) is none { continue }
      expect back.group_of(spelling) == desk.group_of(spelling)
    }
  }
}

test "a spelling comes back to the same place, whether or not another had its name" (
  steps: Steps,
  pick: Pick,
) {
  var desk = Desk {}
  for at, step in steps {
    desk.apply(step)
    away = picked(desk.changed_spellings(), (pick + at) % 360) else continue
    other = picked(desk.labels(), pick) else continue
    if other.spellings.has(away) or desk.recipe.rows.label_of(away) == other.name { continue }
    if not desk.is_free(away) { continue }
    var outcomes = List<Desk>()
    for name in [away, "Vale"] {
      var later = copy desk
      later.rename(other.spellings[0], name)

      // The steps that are given a name could be given this one.
      for next in steps[at + 1..min(at + 9, steps.size)] {
        if next is :paste(_) | :rename(_, _) | :restore(_) { continue }
        if next is :merge(_, _, some(typed)) and all_names[typed % all_names.size] == away {
          continue
        }

        later.apply(next)
      }

      later.rename(other.spellings[0], "Rock")
      later.restore(away)
      outcomes.push(later)
    }

    expect outcomes[0].places() == outcomes[1].places()
    expect outcomes[0].groups() == outcomes[1].groups()
  }
}

test "a label that's mapped and unmapped returns to its band and its group" (
  steps: Steps,
  pick: Pick,
) {
  var desk = Desk {}
  for step in steps {
    desk.apply(step)
    target = picked(desk.labels(), pick) else continue
    for label in desk.labels() {
      spelling = label.spellings[0]
      if label == target or desk.recipe.rows.membership().bands.values().has(label.name) {
        continue
      }

      if all_spellings.count(other => desk.recipe.rows.label_of(other) == label.name) > 1 {
        continue
      }

      var back = copy desk
      back.rename(spelling, target.name)
      back.restore(spelling)
      if back.recipe.rows.label_of(spelling) == target.name { continue }
      expect back.places() == desk.places()
    }
  }
}
