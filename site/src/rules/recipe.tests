test "a recipe reads back from its file" (recipe: Recipe) {
  expect Recipe.from_file(recipe.to_file()) == recipe
}

expect Recipe.from_file(each("", `{}`, `{"table_recipe":{"threshold":0}}`)) is none

test "a recipe that was saved before there were groups still opens" {
  saved = `{"table_recipe":{"is_swapped":false,"rows":{"fates":{},"bands":{"A":"B"},"suggested":[]},"columns":{"fates":{},"bands":{},"suggested":[]},"threshold":7,"totals":{"of_rows":true,"of_columns":true},"by_hand":[{"row":"A"},{}]}}`
  var recipe = Recipe {
    threshold: 7,
    by_hand: [Place(:category("A"), :total), Place(:total, :total)],
  }

  recipe.rows.membership().merge(["A"], "B")
  expect Recipe.from_file(saved) == recipe
}

test "a recipe that was saved before cells could be kept still opens" {
  side = `{"fates":{},"bands":{},"suggested":[],"groups":{"A":"G"},"groups_set_aside":{}}`
  saved = `{"table_recipe":{"is_swapped":false,"rows":SIDE,"columns":SIDE,"threshold":7,"totals":{"of_rows":true,"of_columns":true},"by_hand":[{"row_group":"G"}]}}`
  recipe = Recipe.from_file(saved.replace("SIDE", side)) else panic("it should open")
  expect recipe.by_hand == [Place(:subtotal("G"), :total)] and recipe.kept == []
}

test "an older recipe takes a label for a pasted one, if what's mapped to it looks like a slip" {
  fates = `{"EAST":{"counts_as":"East"},"Nrth":{"counts_as":"North"},"West":{"counts_as":"Vale"}}`
  saved = `{"table_recipe":{"rows":{"fates":FATES},"columns":{"fates":FATES}}}`
  recipe = Recipe.from_file(saved.replace("FATES", fates)) else panic("it should open")
  for side in Side.all {
    expect recipe.grouping(side).own_spellings.keys() == ["East", "North"]
  }
}
