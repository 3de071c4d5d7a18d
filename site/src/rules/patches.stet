// Finds cells to hide, so that a count that could be worked out is in doubt.
//
// A *shift* moves one person along a side of the table, and so changes some of its rows by 1 and
// keeps all of their sums. A shift of the rows times a shift of the columns is a change to the
// cells that keeps every sum. If all of those cells are hidden, no reader can rule it out.
import ./axis { Axis }
import ./grid { Grid, Spot }
import ./leaks { Graph, Move, graphs_around }
import ./protect { Protected }

// Each position that changes, and by how much. The leak's own comes first.
type Shift = List<(Int, Int)>

// The other cells of the cheapest such change. Without groups, they're the corners of a rectangle,
// or a single cell where only the rows have totals, or only the columns. If each such change has a
// kept cell, a longer loop may do without one.
pub fn patch_for(table: Protected, leak: Spot) -> List<Spot> {
  grid = table.grid
  source = source_of(table, leak)
  across = shifts_of(grid.columns, leak.column, source.column)
  patches = shifts_of(grid.rows, leak.row, source.row)
    .flat_map(rows => across.filter_map(columns => changed_by(grid, rows, columns)))
  best =
    patches.min_by(patch => cost(table, patch)) else panic("a cell can always grow with its totals")
  if kept_in(table, best).is_empty() { return best }
  detour = loops_through(table, leak).min_by(patch => cost(table, patch)) else return best
  if cost(table, detour) < cost(table, best) { detour } else { best }
}

// The cells whose keeping a patch would end. A small cell needn't be hidden by hand.
pub fn kept_in(table: Protected, patch: [Spot]) -> List<Spot> {
  patch.filter(spot => table.kept.has(spot) and table.mark_at(spot) != :small)
}

// A plain cell that's counted in the leak, and isn't zero. Trying each of them would be too slow.
fn source_of(table: Protected, leak: Spot) -> Spot {
  grid = table.grid
  columns = categories_in(grid.columns, leak.column)
  spots =
    categories_in(grid.rows, leak.row).flat_map(row => columns.map(column => Spot { row, column }))
  spots.max_by(spot => (table.mark_at(spot) != :shown, grid.count_at(spot)))
    else panic("a subtotal or a total has a category")
}

fn categories_in(axis: Axis, at: Int) -> List<Int> {
  if axis.is_category(at) {
    [at]
  } else {
    axis.parts[at].flat_map(part => categories_in(axis, part))
  }
}

// The ways to add someone at `at`. They go to `source`, and either come from another category or
// are new. A total only changes if they're new, and then any category can take them.
fn shifts_of(axis: Axis, at: Int, source: Int) -> List<Shift> {
  if axis.is_total(at) {
    return categories_in(axis, at).map(other => shift(at, axis.upward_from(other), []))
  }

  gaining = axis.upward_from(source)
  var shifts = List<Shift>()
  for other in 0..axis.size() {
    losing = axis.upward_from(other)
    if axis.is_category(other) and not losing.has(at) and losing.last() == gaining.last() {
      shifts.push(shift(at, gaining, losing))
    }
  }

  shifts + [shift(at, gaining, [])]
}

fn shift(first: Int, gaining: [Int], losing: [Int]) -> Shift {
  gains = [first] + gaining.filter(at => at != first and not losing.has(at))
  gains.map(at => (at, 1)) + losing.filter(at => not gaining.has(at)).map(at => (at, -1))
}

// The cells that change besides the leak, unless one of them is zero or would become so.
fn changed_by(grid: Grid, rows: Shift, columns: Shift) -> List<Spot>? {
  var spots = List<Spot>(), can_rise = true, can_fall = true
  for (row, down) in rows {
    for (column, across) in columns {
      count = grid.counts[row][column]
      if count == 0 { return none }
      if count == 1 and down == across { can_fall = false }
      if count == 1 and down != across { can_rise = false }
      spots.push(Spot { row, column })
    }
  }

  if can_rise or can_fall { spots[1..].list() } else { none }
}

// The cheapest loop for each way that the leak can change.
fn loops_through(table: Protected, leak: Spot) -> List<List<Spot>> {
  graphs_around(table.grid, leak).flat_map(graph => {
    (_, moves) = graph.cells.first_where(((spot, _)) => spot == leak) else return List<List<Spot>>()
    moves.filter_map(move => cheapest_loop(table, graph, move))
  })
}

// A move, what the way up to it costs, and the position of the step before it.
data Step { move: Move, cost: Cost, from: Int }

// Dijkstra's search, which gives the loop's cells apart from the first.
fn cheapest_loop(table: Protected, graph: Graph, first: Move) -> List<Spot>? {
  var steps = List<Step>(), reached = Set<Int>(), waiting = Heap<Step>()
  var step = Step { move: first, cost: cost(table, []), from: 0 }
  while step.move.to != first.from {
    if reached.add(step.move.to) {
      for move in graph.moves_after(step.move) {
        if move.cell == first.cell or reached.has(move.to) { continue }
        so_far = plus(step.cost, cost(table, [graph.cells[move.cell].0]))
        waiting.push(Step { move, cost: so_far, from: steps.size }, is_cheaper)
      }

      steps.push(step)
    }

    step = try waiting.pop(is_cheaper)
  }

  var spots = List<Spot>()
  while step.move != first {
    spots.push(graph.cells[step.move.cell].0)
    step = steps[step.from]
  }

  spots
}

fn is_cheaper(a: Step, b: Step) -> Bool { a.cost < b.cost }

// What a patch would cost. Costs are compared a field at a time, so each outweighs all below it.
data Cost {
  // Someone asked for the kept cells, so a patch goes a long way to leave them printed.
  kept_cells_hidden: Int,
  // A kept cell that's hidden anyway is no loss today, but the patch would end its keeping.
  keepings_ended: Int,
  // The rest count only what's newly hidden. Totals and then subtotals are spared, as by cover.
  totals: Int,
  subtotals: Int,
  cells: Int,
  // Of two patches with as many cells, the one with smaller counts leaves more people in sight.
  people: Int,
}

Cost is Ordered

fn plus(a: Cost, b: Cost) -> Cost {
  Cost {
    kept_cells_hidden: a.kept_cells_hidden + b.kept_cells_hidden,
    keepings_ended: a.keepings_ended + b.keepings_ended,
    totals: a.totals + b.totals,
    subtotals: a.subtotals + b.subtotals,
    cells: a.cells + b.cells,
    people: a.people + b.people,
  }
}

fn cost(table: Protected, patch: [Spot]) -> Cost {
  grid = table.grid
  lost = patch.filter(spot => table.mark_at(spot) == :shown)
  totals = lost.count(spot => grid.rows.is_total(spot.row) or grid.columns.is_total(spot.column))
  subtotals =
    lost.count(spot => grid.rows.is_subtotal(spot.row) or grid.columns.is_subtotal(spot.column))
  Cost {
    kept_cells_hidden: kept_in(table, lost).size,
    keepings_ended: kept_in(table, patch).size,
    totals,
    subtotals,
    cells: lost.size,
    people: lost.sum(spot => grid.count_at(spot)),
  }
}
