import ./reading { read_counts }

const entries = read_counts("Area,A,B,Total\nNorth,4,0,4\nNrth,1,2,3\nEast,5,5,10").entries

test "a label gathers its spellings, and doesn't count a pasted total" {
  var recipe = Recipe {}
  recipe.rows.count_as(["Nrth"], "North")
  expect labels_of(entries, recipe, :rows)[0]
    == Label { name: "North", spellings: ["North", "Nrth"], sum: 7, uses: 3 }
  expect left_out_of(entries, recipe, :columns) == ["Total"]
}
