test "a recipe reads back from its file" (recipe: Recipe) {
  expect Recipe.from_file(recipe.to_file()) == recipe
}

expect Recipe.from_file(each("", `{}`, `{"table_recipe":{"threshold":0}}`)) is none
