import random
import ./patches { patch_for }
import ./pipeline { run }
import ./protect { protect }
import ./reading { Reading }
import ./recipe { Recipe }
import ./tables { Drawn, Length, entries_of, grid_of }
import ./tally { Count, Totals }
import ./wishes { hide }

test "a cell that joins two blocks leaks, though no line has a lone hidden cell" {
  grid = grid_of([[2, 3, 4, 50], [3, 2, 50, 50], [50, 50, 2, 3], [50, 50, 3, 2]])
  expect find_leaks(protect(grid, 5)) == [Spot { row: 0, column: 2 }]
}

test "two hidden cells that add up to 2 both leak" {
  table = protect(grid_of([[1, 1, 30], [20, 40, 50]]), 5)
  expect find_leaks(table) == [Spot { row: 0, column: 0 }, Spot { row: 0, column: 1 }]
}

test "a patch stops its leak" (drawn: Drawn, threshold: Length) {
  table = protect(drawn.grid(), threshold)
  for leak in find_leaks(table) {
    patched = protect(drawn.grid(), threshold, Set.of(patch_for(table, leak)))
    expect not find_leaks(patched).has(leak)
  }
}

// Tries every table whose six counts are each within 1 of the truth, as a patient reader might.
fn leaks_by_trial(table: Protected, counts: [Count], totals: Totals) -> List<Spot> {
  var certain = table.hidden_spots().filter(spot => table.mark_at(spot) != :cover)
  for code in 0..3.pow(6) {
    guess = List.filled_by(6, at => counts[at] + code / 3.pow(at) % 3 - 1)
    if guess.any(count => count < 0) { continue }
    other = grid_of([guess[..3].map(n => Count(n)), guess[3..].map(n => Count(n))], totals)
    if looks_like(other, table) {
      certain.retain(spot => other.count_at(spot) == table.grid.count_at(spot))
    }
  }

  certain
}

fn looks_like(other: Grid, table: Protected) -> Bool {
  for r, row in other.counts {
    for c, count in row {
      fits = if table.marks[r][c] == :shown { count == table.grid.counts[r][c] } else { count > 0 }
      if not fits { return false }
    }
  }

  true
}

type Tiny = Int where 0 <= it <= 4

test "the leaks are those that trial and error finds" (
  drawn: [Tiny; 6],
  threshold: Length,
  totals: Totals,
) {
  set_time_limit(120s)
  counts = drawn.map(count => Count(count))
  table = protect(grid_of([counts[..3], counts[3..]], totals), threshold)
  expect find_leaks(table) == leaks_by_trial(table, counts, totals)
}

// A search for other counts that fit a table, which knows nothing of loops. It changes each hidden
// cell in turn by at most 1, and keeps track of how far each line's parts are from its total.
data Search {
  grid: Grid,
  hidden: List<Spot>,
  must_change: Spot,
  row_gaps: List<Int>,
  column_gaps: List<Int>,
  dead_ends: Set<(Int, List<Int>)> = Set(),
}

fn Search.fits_from(edit self, at: Int) -> Bool {
  if not @can_close_gaps(at) { return false }
  if at == @hidden.size { return true }
  if not @dead_ends.add((at, @row_gaps + @column_gaps)) { return false }
  spot = @hidden[at]
  for change in [0, 1, -1] {
    if (change == 0 and spot == @must_change) or @grid.count_at(spot) + change == 0 { continue }
    @apply(spot, change)
    if @fits_from(at + 1) { return true }
    @apply(spot, -change)
  }

  false
}

fn Search.apply(edit self, spot: Spot, change: Int) {
  if @grid.columns.has_total {
    @row_gaps[spot.row] += if @grid.columns.is_total(spot.column) { -change } else { change }
  }

  if @grid.rows.has_total {
    @column_gaps[spot.column] += if @grid.rows.is_total(spot.row) { -change } else { change }
  }
}

fn Search.can_close_gaps(self, at: Int) -> Bool {
  for row, gap in @row_gaps {
    if gap != 0 and gap.abs() > @hidden[at..].count(spot => spot.row == row) { return false }
  }

  for column, gap in @column_gaps {
    if gap != 0 and gap.abs() > @hidden[at..].count(spot => spot.column == column) { return false }
  }

  true
}

fn leaks_by_search(table: Protected) -> List<Spot> {
  (grid, hidden) = (table.grid, table.hidden_spots())
  hidden.filter(spot => {
    if table.mark_at(spot) == :cover { return false }
    var search = Search {
      grid,
      hidden,
      must_change: spot,
      row_gaps: List.filled(grid.rows.size(), 0),
      column_gaps: List.filled(grid.columns.size(), 0),
    }

    not search.fits_from(0)
  })
}

// Up to 10 by 10, with a few small cells in each line, since that makes for long loops and for
// leaks.
fn sparse_case(seed: u64) -> (Reading, Recipe) {
  var rng = random.new(seed)
  (height, width) = (1 + rng.below(10), 1 + rng.below(10))
  var recipe = Recipe { threshold: [3, 5, 10, 20][rng.below(4)] }
  recipe.totals = Totals { of_rows: rng.below(6) > 0, of_columns: rng.below(6) > 0 }
  zeros = rng.below(5)
  counts = List.filled_by(height, _ => List.filled_by(width, _ => {
    if rng.below(height + width) < 3 { return Count([1, 1, 2, 9][rng.below(4)]) }
    Count(if rng.below(4) < zeros { 0 } else { 20 + rng.below(50) })
  }))

  for _ in 0..rng.below(3) {
    row: Text? = if rng.below(3) == 0 { none } else { "R{rng.below(height)}" }
    column: Text? = if rng.below(3) == 0 { none } else { "C{rng.below(width)}" }
    recipe.by_hand.push(grid.Place { row, column })
  }

  (Reading { entries: entries_of(counts) }, recipe)
}

test "on larger tables, the leaks are those that a search finds" (seed: u64) {
  set_time_limit(120s)
  (reading, recipe) = sparse_case(seed)
  table = run(reading, recipe).table
  expect find_leaks(table) == leaks_by_search(table)
}

test "a patch that's put in the recipe hides something new, and stops its leak" (seed: u64) {
  set_time_limit(120s)
  (reading, recipe) = sparse_case(seed)
  table = run(reading, recipe).table
  for leak in find_leaks(table) {
    patch = patch_for(table, leak).filter(spot => table.mark_at(spot) != :small)
    expect patch.any(spot => table.mark_at(spot) == :shown)
    var patched = copy recipe
    for spot in patch {
      hide(edit patched, reading.entries, table.grid.place_of(spot))
    }

    expect not find_leaks(run(reading, patched).table).has(leak)
  }
}

// The small cells make a single loop, which visits each of the 40 rows and columns.
fn staircase(first_step: Count) -> Protected {
  var counts = List.filled(40, List.filled(40, Count(50)))
  for r in 0..40 {
    counts[r][r] = 1
    counts[r][(r + 1) % 40] = if r == 0 { first_step } else { 2 }
  }

  protect(grid_of(counts), 5)
}

test "a loop of 80 cells is followed to its end, unless one cell stops it from turning" {
  expect staircase(2).hidden_count() == 80 and find_leaks(staircase(2)) == []
  expect find_leaks(staircase(1)).size == 80
}
