// Finds hidden counts that a reader can still work out exactly, by combining rows and columns, or
// by knowing that a hidden cell is never zero. It's only a warning, and its silence promises
// nothing.
//
// A count is in doubt only if another table has the same visible cells. To make one, add 1 to the
// count, take 1 from a hidden cell in its column, add 1 to a hidden cell in that one's row, and so
// on until the loop closes. So this looks for loops, in a graph of lines that hidden cells join.
import ./grid { Grid, Spot }
import ./protect { Protected }

// Cover isn't listed, since its count is no secret in itself.
pub fn find_leaks(table: Protected) -> List<Spot> {
  hidden = table.hidden_spots()
  graph = Graph(table.grid, hidden)
  var leaks = List<Spot>()
  for cell, spot in hidden {
    if table.mark_at(spot) == :cover { continue }
    if not moves_of(table.grid, spot, cell).any(move => graph.closes_loop(move)) {
      leaks.push(spot)
    }
  }

  leaks
}

// A change of 1 to a hidden cell, which mends the sum of one line and upsets that of another.
data Move { cell: Int, from: Int, to: Int }

// The lines that have no total can take any change, so they all share node 0.
fn moves_of(grid: Grid, spot: Spot, cell: Int) -> List<Move> {
  row = if grid.columns.has_total { 1 + spot.row } else { 0 }
  column = if grid.rows.has_total { 1 + grid.rows.size() + spot.column } else { 0 }
  var moves = List<Move>()
  if can_shift(grid, spot, 1) { moves.push(Move { cell, from: row, to: column }) }
  if can_shift(grid, spot, -1) { moves.push(Move { cell, from: column, to: row }) }
  moves
}

// Whether the cell would still be at least 1. A row's or a column's total is on the other side of
// its sum, so it moves the other way, and the grand total turns round twice.
fn can_shift(grid: Grid, spot: Spot, shift: Int) -> Bool {
  is_reversed = grid.rows.is_total(spot.row) != grid.columns.is_total(spot.column)
  grid.count_at(spot) + (if is_reversed { -shift } else { shift }) >= 1
}

type Graph { moves_from: List<List<Move>> }

fn Graph.new(grid: Grid, hidden: [Spot]) -> Graph {
  var moves_from = List.filled(1 + grid.rows.size() + grid.columns.size(), List<Move>())
  for cell, spot in hidden {
    for move in moves_of(grid, spot, cell) { moves_from[move.from].push(move) }
  }

  Graph { moves_from }
}

fn Graph.closes_loop(self, first: Move) -> Bool {
  var reached = Set.of([first.to]), waiting: List<Int> = [first.to]
  while not reached.has(first.from) {
    line = waiting.pop() else return false
    for move in @moves_from[line] {
      if move.cell != first.cell and reached.add(move.to) { waiting.push(move.to) }
    }
  }

  true
}

// The other corners of the cheapest rectangle that would put a leaking cell in doubt, if all were
// hidden. Where only the rows have totals, or only the columns, one other cell is enough.
pub fn patch_for(table: Protected, leak: Spot) -> List<Spot> {
  grid = table.grid
  var patches = List<List<Spot>>()
  for row in 0..grid.rows.size() {
    for column in 0..grid.columns.size() {
      if (row != leak.row) != grid.rows.has_total { continue }
      if (column != leak.column) != grid.columns.has_total { continue }
      if loop_through(grid, leak, Spot { row, column }) is some(patch) { patches.push(patch) }
    }
  }

  patches.min_by(patch => cost(table, patch)) else panic("a cell can always grow with its totals")
}

fn loop_through(grid: Grid, leak: Spot, far: Spot) -> List<Spot>? {
  is_pair = far.row == leak.row or far.column == leak.column
  alike: List<Spot> = if is_pair { [leak] } else { [leak, far] }
  opposite: List<Spot> = if is_pair {
    [far]
  } else {
    [Spot { ..leak, column: far.column }, Spot { ..leak, row: far.row }]
  }

  can_turn = [1, -1].any(
    shift => alike.all(spot => can_shift(grid, spot, shift))
      and opposite.all(spot => can_shift(grid, spot, -shift))
  )
  others = opposite + alike[1..]
  if can_turn and others.all(spot => grid.count_at(spot) > 0) { others } else { none }
}

// The totals, the cells and the sum that a patch would newly hide.
fn cost(table: Protected, patch: [Spot]) -> (Int, Int, Int) {
  grid = table.grid
  lost = patch.filter(spot => table.mark_at(spot) == :shown)
  totals = lost.count(spot => grid.rows.is_total(spot.row) or grid.columns.is_total(spot.column))
  (totals, lost.size, lost.sum(spot => grid.count_at(spot)))
}
