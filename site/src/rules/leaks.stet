// Finds hidden counts that a reader can still work out exactly, by combining rows and columns, or
// by knowing that a hidden cell is never zero. It's only a warning, and its silence promises
// nothing.
//
// A count is in doubt only if another table has the same visible cells. To make one, add 1 to the
// count, take 1 from a hidden cell in its column, add 1 to a hidden cell in that one's row, and so
// on until the loop closes. So this looks for loops, in a graph of sums that hidden cells join.
//
// That needs each cell to join just two sums, which it does in a *strip*: the columns of one sum
// with all of the rows, or the other way round. A count that a strip fixes is fixed in the whole
// table. Unless both sides have groups, one strip is the whole table, and so nothing is missed.
import ./axis { Axis }
import ./grid { Grid, Line, Spot }
import ./protect { Protected }

// Cover isn't listed, since its count is no secret in itself.
pub fn find_leaks(table: Protected) -> List<Spot> {
  fixed = Set.of(strips_of(table.grid).flat_map(strip => fixed_in(table, strip)))
  table.hidden_spots().filter(spot => fixed.has(spot))
}

// Lines that lie side by side. The last is the sum of the others, unless they're in no sum.
data Strip { lines: List<Line>, has_end: Bool }

fn strips_of(grid: Grid) -> List<Strip> {
  if not grid.columns.has_groups() { return strips_along(grid.columns, at => :column(at)) }
  of_rows = strips_along(grid.rows, at => :row(at))
  if not grid.rows.has_groups() { return of_rows }
  of_rows + strips_along(grid.columns, at => :column(at))
}

fn strips_along(axis: Axis, line_at: fn(Int) -> Line) -> List<Strip> {
  loose = List.filled_by(axis.size(), at => at).filter(at => axis.sums_with(at).is_empty())
  sums = axis.sums().map(end => Strip { lines: axis.sum_at(end).map(line_at), has_end: true })
  if loose.is_empty() { sums } else { sums + [Strip { lines: loose.map(line_at), has_end: false }] }
}

// A change of 1 to a hidden cell, which mends one sum and upsets another.
pub data Move { cell: Int, from: Int, to: Int }

// One of a strip's sums, which runs across it or along one of its lines.
type Node = across(at: Int) | along(line: Int, end: Int) | no_sum

fn fixed_in(table: Protected, strip: Strip) -> List<Spot> {
  graph = graph_of(table.grid, strip, spot => table.mark_at(spot) != :shown)
  stuck = graph.cells.filter(
    ((spot, moves)) => table.mark_at(spot) != :cover
      and not moves.any(move => graph.closes_loop(move))
  )
  stuck.map(((spot, _)) => spot)
}

// The graphs whose loops would put a cell in doubt, if their cells were hidden. A strip's own lines
// of subtotals are left out, since a change there would upset a sum in another strip.
pub fn graphs_around(grid: Grid, spot: Spot) -> List<Graph> {
  strips = strips_of(grid).filter(strip => spot.lines().any(line => strip.lines.has(line)))
  strips.map(strip => graph_of(grid, strip, other => {
    is_shared = if strip.lines[0] is :row(_) {
      grid.rows.is_subtotal(other.row)
    } else {
      grid.columns.is_subtotal(other.column)
    }

    grid.count_at(other) > 0 and not is_shared
  }))
}

fn graph_of(grid: Grid, strip: Strip, can_change: fn(Spot) -> Bool) -> Graph {
  var graph = Graph {}
  for number, line in strip.lines {
    axis = grid.along(line)
    for at, spot in grid.spots_in(line) {
      if not can_change(spot) { continue }

      // Across a line of subtotals or totals, the sum follows from the others, and is left out.
      first: Node = if not axis.is_category(at) {
        :along(number, at)
      } else if strip.has_end {
        :across(at)
      } else {
        :no_sum
      }

      second: Node = if axis.ends[at] is some(end) { :along(number, end) } else { :no_sum }

      // The last line is on the other side of the sums across the strip, so it moves the other way.
      is_reversed = strip.has_end and number == strip.lines.size - 1
      (from, to) = if is_reversed { (second, first) } else { (first, second) }

      // A hidden cell is at least 1.
      cell = graph.cells.size
      var moves: List<Move> = [graph.add(cell, from, to)]
      if grid.count_at(spot) > 1 { moves.push(graph.add(cell, to, from)) }
      graph.cells.push((spot, moves))
    }
  }

  graph
}

pub type Graph {
  pub readonly cells: List<(Spot, List<Move>)> = [],
  moves_from: Map<Node, List<Move>> = Map(),
}

pub fn Graph.moves_after(self, move: Move) -> [Move] { @moves_from.value_at(move.to) }

fn Graph.add(edit self, cell: Int, from: Node, to: Node) -> Move {
  move = Move {
    cell,
    from: @moves_from.position_or_insert(from, []),
    to: @moves_from.position_or_insert(to, []),
  }

  @moves_from.value_at(move.from).push(move)
  move
}

fn Graph.closes_loop(self, first: Move) -> Bool {
  var reached = Set.of([first.to]), waiting: List<Int> = [first.to]
  while not reached.has(first.from) {
    sum = waiting.pop() else return false
    for move in @moves_from.value_at(sum) {
      if move.cell != first.cell and reached.add(move.to) { waiting.push(move.to) }
    }
  }

  true
}
