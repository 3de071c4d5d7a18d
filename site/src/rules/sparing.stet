// Works out which kept cells, totals and subtotals cover can do without. One choice of cover can
// force such a cell to be hidden several sums away, which is too far ahead to see from the cell.
//
// Hiding every cell but the zeros would leave no sum with a lone hidden cell. This takes the kept
// cells out of that cover one by one, then the totals, and then the subtotals. A cell that's then
// alone in a sum has to go too, and if that's one that must be hidden, the first is put back.
import ./axis { Slot }
import ./grid { Grid, Spot, Sum, has_shape }
import ./marks { Marks, gives_away }

// From the best choice of cover to the worst.
pub type Outlook = needed | open | spared
pub type Outlooks = List<List<Outlook>>

pub fn outlooks_for(grid: Grid, marks: Marks, kept: [Spot]) -> Outlooks {
  proved require has_shape(marks, grid.rows, grid.columns)
  proved require every spot in kept { grid.has(spot) }
  claim has_shape(result, grid.rows, grid.columns)
  claim never panics
  claim terminates

  var outlooks =
    List.filled_by(grid.rows.size(), _ => List.filled(grid.columns.size(), Outlook.open))

  // A table without groups or kept cells has the cover that it has always had.
  if not grid.has_groups() and kept.is_empty() { return outlooks }

  for row, counts in grid.counts {
    for column, count in counts {
      if marks[row][column] != :shown { outlooks[row][column] = :needed }
      if count == 0 { outlooks[row][column] = :spared }
    }
  }

  for spot in kept { try_to_spare(grid, edit outlooks, spot) }
  for (_, row, column) in turns_of(grid, marks) {
    try_to_spare(grid, edit outlooks, Spot { row, column })
  }

  outlooks
}

// A total's or a subtotal's place in the order, and then its row and its column.
type Turn = ((Int, Int, Int), Int, Int)

// Of those that are worth the same, the best cover comes last, so that it's what's left.
fn turns_of(grid: Grid, marks: Marks) -> List<Turn> {
  proved require has_shape(marks, grid.rows, grid.columns)
  claim every turn in result { grid.has(Spot { row: turn.1, column: turn.2 }) }
  claim never panics

  lone = Set.of(grid.sums().filter(sum => gives_away(grid, marks, sum)))
  var turns = List<Turn>()
  for row, counts in grid.counts {
    for column, count in counts {
      spot = Spot { row, column }
      if worth(grid, spot) == 0 { continue }
      uses = grid.sums_at(spot).count(sum => lone.has(sum))
      turns.push(((-worth(grid, spot), uses, -count), row, column))
    }
  }

  turns.sorted()
}

// Any total is worth more than any subtotal, even one that's a subtotal both ways.
fn worth(grid: Grid, spot: Spot) -> Int {
  worth_of(grid.rows.slots[spot.row]) + worth_of(grid.columns.slots[spot.column])
}

fn worth_of(slot: Slot) -> Int {
  match slot {
    :category(_) => 0
    :subtotal(_) => 1
    :total => 3
  }
}

fn try_to_spare(grid: Grid, edit outlooks: Outlooks, first: Spot) {
  proved require has_shape(outlooks, grid.rows, grid.columns) and grid.has(first)
  claim has_shape(outlooks, grid.rows, grid.columns)
  claim never panics
  claim terminates

  var spared = List<Spot>(), waiting: List<Spot> = [first]
  while waiting.pop() is some(spot) {
    decreases (outlooks.sum(row => row.count(outlook => outlook == :open)), waiting.size)
    invariant has_shape(outlooks, grid.rows, grid.columns)
    invariant every other in waiting + spared { grid.has(other) }

    match outlooks[spot.row][spot.column] {
      :spared => {}
      :open => {
        outlooks[spot.row][spot.column] = :spared
        spared.push(spot)
        waiting += grid.sums_at(spot).filter_map(sum => left_alone(grid, outlooks, sum))
      }
      :needed => {
        for other in spared { outlooks[other.row][other.column] = :open }
        outlooks[first.row][first.column] = :needed
        return
      }
    }
  }
}

// The sum's only cell that isn't spared, if there's just one.
fn left_alone(grid: Grid, outlooks: Outlooks, sum: Sum) -> Spot? {
  proved require has_shape(outlooks, grid.rows, grid.columns) and grid.has_sum(sum)
  claim if result is some(spot) { grid.has(spot) }
  claim never panics

  end = sum.end_spot()
  var left: Spot? = if outlooks[end.row][end.column] == :spared { none } else { end }
  for at in grid.along(sum.line).parts[sum.end] {
    spot = sum.line.spot(at)
    if outlooks[spot.row][spot.column] == :spared { continue }
    if left is not none { return none }
    left = spot
  }

  left
}
