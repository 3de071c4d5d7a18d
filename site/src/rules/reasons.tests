import ./protect { protect }
import ./tables { Drawn, Length, grid_of }
import ./tally { Totals }

test "cover names each cell that depends on it" {
  table = protect(grid_of([[2, 3, 50], [70, 80, 90]]), 5)
  expect reason(table, Spot { row: 1, column: 0 })
    == "If it were shown, a reader could work out R1 / C1 from its row, and R0 / C0 from its column."
}

test "a line with no total is never given as a reason" {
  table = protect(grid_of([[2, 50], [1, 80]], Totals { of_columns: false }), 5)
  expect covered_by(table, Spot { row: 0, column: 1 }) == [Spot { row: 0, column: 0 }]
  expect subtraction(table, :column(1)) == "It has no published total."
}

test "a subtraction uses only what's published" {
  table = protect(grid_of([[1, 2], [30, 40], [50, 1060]]), 5)
  expect subtraction(table, :row(0)) == "Its total is hidden."
  expect subtraction(table, :row(2)) == "Nothing in it is hidden."
  expect subtraction(table, :column(2)) == "1,183 in all − 1,110 shown = 73 in 2 hidden cells"
}

test "all cover has a cell to name" (drawn: Drawn, threshold: Length) {
  table = protect(drawn.grid(), threshold)
  for spot in table.hidden_spots() {
    expect table.mark_at(spot) != :cover or not covered_by(table, spot).is_empty()
  }
}
