import ./protect { protect }
import ./tables { Drawn, Length, grid_of }
import ./tally { Count, Totals }

test "a cell that joins two blocks leaks, though no line has a lone hidden cell" {
  grid = grid_of([[2, 3, 4, 50], [3, 2, 50, 50], [50, 50, 2, 3], [50, 50, 3, 2]])
  expect find_leaks(protect(grid, 5)) == [Spot { row: 0, column: 2 }]
}

test "two hidden cells that add up to 2 both leak" {
  table = protect(grid_of([[1, 1, 30], [20, 40, 50]]), 5)
  expect find_leaks(table) == [Spot { row: 0, column: 0 }, Spot { row: 0, column: 1 }]
}

test "a patch stops its leak" (drawn: Drawn, threshold: Length) {
  table = protect(drawn.grid(), threshold)
  for leak in find_leaks(table) {
    patched = protect(drawn.grid(), threshold, Set.of(patch_for(table, leak)))
    expect not find_leaks(patched).has(leak)
  }
}

// Tries every table whose six counts are each within 1 of the truth, as a patient reader might.
fn leaks_by_trial(table: Protected, counts: [Count], totals: Totals) -> List<Spot> {
  var certain = table.hidden_spots().filter(spot => table.mark_at(spot) != :cover)
  for code in 0..3.pow(6) {
    guess = List.filled_by(6, at => counts[at] + code / 3.pow(at) % 3 - 1)
    if guess.any(count => count < 0) { continue }
    other = grid_of([guess[..3].map(n => Count(n)), guess[3..].map(n => Count(n))], totals)
    if looks_like(other, table) {
      certain.retain(spot => other.count_at(spot) == table.grid.count_at(spot))
    }
  }

  certain
}

fn looks_like(other: Grid, table: Protected) -> Bool {
  for r, row in other.counts {
    for c, count in row {
      fits = if table.marks[r][c] == :shown { count == table.grid.counts[r][c] } else { count > 0 }
      if not fits { return false }
    }
  }

  true
}

type Tiny = Int where 0 <= it <= 4

test "the leaks are those that trial and error finds" (
  drawn: [Tiny; 6],
  threshold: Length,
  totals: Totals,
) {
  set_time_limit(120s)
  counts = drawn.map(count => Count(count))
  table = protect(grid_of([counts[..3], counts[3..]], totals), threshold)
  expect find_leaks(table) == leaks_by_trial(table, counts, totals)
}
