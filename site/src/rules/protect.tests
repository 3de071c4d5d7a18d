import ./tables { Drawn, Length, grid_of, grouped_grid, pattern, plain_sums, sparse_table }
import ./tally { Totals }

test "a table with no small cell is left alone, and the threshold itself may appear" {
  expect pattern(protect(grid_of([[5, 0], [9, 6]]), 5)) == "... ... ..."
}

test "one small cell takes three more with it, and they're the smallest that will do" {
  grid = grid_of([[2, 50, 9], [70, 80, 90], [8, 60, 30]])
  expect pattern(protect(grid, 5)) == "s.c. .... c.c. ...."
}

test "one cell covers a row and a column at once where it can" {
  grid = grid_of([[2, 90, 6], [80, 3, 7], [6, 7, 8]])
  expect pattern(protect(grid, 5)) == "sc.. cs.. .... ...."
}

test "a larger cell is given up if that saves a total" {
  grid = grid_of([[2, 50], [6, 0], [70, 80]])
  expect pattern(protect(grid, 5)) == "sc. ... cc. ..."
}

test "a small total is hidden, and so is another total to cover it" {
  grid = grid_of([[1, 2], [30, 40], [50, 60]])
  expect pattern(protect(grid, 5)) == "sss ccc ... ..."
}

test "a table of one small cell hides its totals too" {
  expect pattern(protect(grid_of([[3]]), 5)) == "ss ss"
}

test "a line without a total needs no cover" {
  counts: List<List<tally.Count>> = [[2, 50], [70, 80]]
  expect pattern(protect(grid_of(counts, Totals { of_columns: false }), 5)) == "sc. ..."
  expect pattern(protect(grid_of(counts, Totals { of_rows: false }), 5)) == "s. c. .."
}

test "a cell that's hidden by hand is covered like a small one" {
  by_hand = Set.of([Spot { row: 1, column: 1 }])
  expect pattern(protect(grid_of([[20, 50], [70, 80]]), 5, by_hand)) == "cc. ch. ..."
}

test "no zero is hidden, and no cover could be spared" (
  drawn: Drawn,
  threshold: Length,
  r: Length,
  c: Length,
) {
  table = protect(drawn.grid(), threshold, Set.of([Spot { row: r - 1, column: c - 1 }]))
  for row, marks in table.marks {
    for column, mark in marks {
      if table.grid.counts[row][column] == 0 { expect mark == :shown }
      if mark != :cover { continue }
      var without = copy table.marks
      without[row][column] = :shown
      expect table.grid.sums_at(Spot { row, column })
        .any(sum => gives_away(table.grid, without, sum))
    }
  }
}

test "a group's cells are covered within it, even if no total is published" {
  counts: List<List<tally.Count>> = [[10, 2], [40, 30], [15, 25]]
  expect pattern(protect(grouped_grid(counts, rows: "AA."), 5)) == "cs. cc. ... ... ..."
  bare = Totals { of_rows: false, of_columns: false }
  expect pattern(protect(grouped_grid(counts, rows: "AA.", totals: bare), 5)) == ".s .c .. .."
}

test "with groups, no sum has a lone hidden cell, and each cover is one of a pair" (seed: u64) {
  table = sparse_table(seed)
  hidden = plain_sums(table.grid).map(sum => sum.filter(spot => table.mark_at(spot) != :shown))
  expect hidden.all(spots => spots.size != 1)
  for spot in table.hidden_spots() {
    expect table.mark_at(spot) != :cover or hidden.any(spots => spots.size == 2 and spots.has(spot))
  }
}
