import ./reading { read_counts }
import ./tables { published_lines }

const pasted = """
  North,Nurse,20
  Nrth,Nurse,3
  North,Miner,2
  North,Fisher,4
  East,Nurse,30
  East,Miner,9
  Total,Nurse,53
  """

test "labels are mapped, then merged, and only then is anything hidden" {
  var recipe = Recipe {}
  recipe.rows.count_as(["Nrth"], "North")
  recipe.columns.membership().merge(["Miner", "Fisher"], "Outdoors")
  expect published_lines(read_counts(pasted), recipe)
    == [",Nurse,Outdoors,Total", "North,23,6,29", "East,30,9,39", "Total,53,15,68"]
}

test "a band can be split again" {
  var recipe = Recipe {}
  recipe.columns.membership().merge(["Miner", "Fisher"], "Outdoors")
  recipe.columns.membership().split("Outdoors")
  expect recipe == Recipe {}
}

test "a label that's left out is in no total" {
  var recipe = Recipe {}
  recipe.rows.leave_out(["North", "Nrth"])
  expect published_lines(read_counts(pasted), recipe)
    == [",Nurse,Miner,Total", "East,30,9,39", "Total,30,9,39"]
}

test "there's no table without counts, or while a line is unread" {
  expect run(read_counts(""), Recipe {}) fails Obstacle.no_counts
  expect run(read_counts("Total,Nurse,9"), Recipe {}) fails Obstacle.all_left_out
  expect run(read_counts("{pasted}\nEast,Fisher,?"), Recipe {}) fails Obstacle.unread_lines(1)
}

test "a table that's too large is refused before it's built" {
  text = List.filled_by(150, at => "R{at},C{at},9").join("\n")
  expect run(read_counts(text), Recipe {}) fails Obstacle.too_large(150, 150)
}
