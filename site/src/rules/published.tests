import ./protect { protect }
import ./tables { Drawn, Length, grid_of }
import ./tally { Entry, Totals, tally }

test "the sheet marks small cells and their cover alike" {
  table = publish(protect(grid_of([[2, 1500, 9], [70, 0, 90]]), 5))
  expect table.to_sheet("Workers, 2026", "District", ',').lines() == [
    `"Workers, 2026"`,
    "District,C0,C1,C2,Total",
    "R0,x,1500,x,1511",
    "R1,x,0,x,160",
    "Total,72,1500,99,1671",
    footnote,
  ]
}

test "a label can't run as a formula" {
  grid = tally([Entry { row: "=1+1", column: "A", count: 9 }], Totals {})
  expect publish(protect(grid, 5)).to_sheet("T", "", ',').contains("'=1+1")
}

test "the sheet reads back as the published cells" (drawn: Drawn, threshold: Length) {
  table = publish(protect(drawn.grid(), threshold))
  rows = csv.rows(table.to_sheet("Title", "District", ','), ',')
  expect rows[2..rows.size - 1].map(row => row[1..].map(cell => cell.to_int())) == table.cells
}
