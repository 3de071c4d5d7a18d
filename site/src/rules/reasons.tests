import ./protect { protect }
import ./tables { Drawn, Length, grid_of, grouped_grid }
import ./tally { Totals }

test "cover names each cell that depends on it" {
  table = protect(grid_of([[2, 3, 50], [70, 80, 90]]), 5)
  expect reason(table, Spot { row: 1, column: 0 })
    == "If it were shown, a reader could work out R1 / C1 from its row, and R0 / C0 from its column."
}

test "a line with no total is never given as a reason" {
  table = protect(grid_of([[2, 50], [1, 80]], Totals { of_columns: false }), 5)
  expect covered_by(table, Spot { row: 0, column: 1 }) == [Spot { row: 0, column: 0 }]
  expect subtractions(table, Spot { row: 0, column: 1 })[1].working == "It has no published total."
}

test "a subtraction uses only what's published" {
  table = protect(grid_of([[1, 2], [30, 40], [50, 1060]]), 5)
  expect subtraction(table, Sum { line: :row(0), end: 2 }) == "Its total is hidden."
  expect subtraction(table, Sum { line: :row(2), end: 2 }) == "Nothing in it is hidden."
  expect subtraction(table, Sum { line: :column(2), end: 3 })
    == "1,183 in all − 1,110 shown = 73 in 2 hidden cells"
}

test "all cover has a cell to name" (drawn: Drawn, threshold: Length) {
  table = protect(drawn.grid(), threshold)
  for spot in table.hidden_spots() {
    expect table.mark_at(spot) != :cover or not covered_by(table, spot).is_empty()
  }
}

test "with groups, a reason names the sums that it uses" {
  table = protect(grouped_grid([[10, 2], [40, 30], [15, 25]], rows: "AA."), 5)
  expect reason(table, Spot { row: 1, column: 1 })
    == "If it were shown, a reader could work out R1 / C0 from its row, and R0 / C1 from the sum for A total in its column."
}

test "a subtotal has a subtraction for its group, and another for the total" {
  table = protect(grouped_grid([[10, 2], [40, 1], [15, 25]], rows: "AA."), 5)
  expect subtractions(table, Spot { row: 2, column: 1 }).map(one => "{one.sum}: {one.working}") == [
    "Its row: 53 in all − 0 shown = 53 in 2 hidden cells",
    "Its column, for A total: Its subtotal is hidden.",
    "Its column, for Total: 28 in all − 0 shown = 28 in 2 hidden cells",
  ]
}
