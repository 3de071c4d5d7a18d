// Works out which kept cells, totals and subtotals cover can do without. One choice of cover can
// force such a cell to be hidden several sums away, which is too far ahead to see from the cell.
//
// Hiding every cell but the zeros would leave no sum with a lone hidden cell. This takes the kept
// cells out of that cover one by one, then the totals, and then the subtotals. A cell that's then
// alone in a sum has to go too, and if that's one that must be hidden, the first is put back.
import ./axis { Slot }
import ./grid { Grid, Spot, Sum, has_shape }
import ./marks {
  Mark, Marks, count_hidden, gives_away, has_a_partner, has_no_cover, hides_no_zero, is_cover_for,
  is_covered, is_hidden,
}

part proofs/sparing

// From the best choice of cover to the worst.
pub type Outlook = needed | open | spared
pub type Outlooks = List<List<Outlook>>

pub fn outlooks_for(grid: Grid, marks: Marks, kept: [Spot]) -> Outlooks {
  proved require has_shape(marks, grid.rows, grid.columns) and hides_no_zero(grid, marks)
  proved require has_no_cover(marks) and every spot in kept { grid.has(spot) }
  claim has_shape(result, grid.rows, grid.columns)
  claim kept.is_empty() or leaves_enough(grid, marks, result)
  claim spares_what_it_can(grid, marks, kept, result)
  claim never panics
  claim terminates

  // Nothing is spared in a table without groups or kept cells, though that could save a total.
  // Such tables were published before there was sparing, and a reader who has two versions of one,
  // with different cover, can put them together. stable_cover.tests holds this cover still.
  if not grid.has_groups() and kept.is_empty() {
    return List.filled_by(grid.rows.size(), _ => List.filled(grid.columns.size(), Outlook.open))
  }

  var outlooks = sparing_kept(grid, marks, kept)
  for turn in turns_of(grid, marks) { try_to_spare(grid, edit outlooks, turn.spot()) }

  outlooks
}

// Cover can be found among the cells that aren't spared, whichever of them it starts with.
pub spec fn leaves_enough(grid: Grid, marks: Marks, outlooks: Outlooks) -> Bool {
  leaves_none_alone(grid, outlooks) and every spot: Spot {
    if grid.has(spot) {
      (if grid.counts[spot.row][spot.column] == 0 { is_spared(outlooks, spot) })
        and if is_hidden(marks, spot) { outlooks[spot.row][spot.column] == :needed }
    }
  }
}

// Any cover that shows the kept cells that are spared has to hide the rest of them.
pub spec fn spares_what_it_can(grid: Grid, marks: Marks, kept: [Spot], outlooks: Outlooks) -> Bool {
  (every spot in kept { outlooks[spot.row][spot.column] != :open }) and every other: Marks {
    if is_cover_for(grid, marks, other) and shows_spared(other, kept, outlooks) {
      every spot in kept { is_spared(outlooks, spot) or is_hidden(other, spot) }
    }
  }
}

fn sparing_kept(grid: Grid, marks: Marks, kept: [Spot]) -> Outlooks {
  proved require has_shape(marks, grid.rows, grid.columns) and hides_no_zero(grid, marks)
  proved require has_no_cover(marks) and every spot in kept { grid.has(spot) }
  claim has_shape(result, grid.rows, grid.columns) and leaves_enough(grid, marks, result)
  claim spares_what_it_can(grid, marks, kept, result)
  claim never panics
  claim terminates

  var outlooks = first_outlooks(grid, marks)
  proof zeros_leave_none_alone(grid, outlooks)
  for at, spot in kept {
    invariant every done in kept[..at] { outlooks[done.row][done.column] != :open }
    invariant every other: Marks {
      if is_cover_for(grid, marks, other) and shows_spared(other, kept[..at], outlooks) {
        fits(grid, outlooks, other)
      }
    }

    try_to_spare(grid, edit outlooks, spot)
  }

  outlooks
}

fn first_outlooks(grid: Grid, marks: Marks) -> Outlooks {
  proved require has_shape(marks, grid.rows, grid.columns)
  claim has_shape(result, grid.rows, grid.columns)
  claim every r, row in result {
    every c, outlook in row { outlook == first_outlook(grid.counts[r][c], marks[r][c]) }
  }

  claim never panics

  List.filled_by(
    grid.rows.size(),
    r => List.filled_by(grid.columns.size(), c => first_outlook(grid.counts[r][c], marks[r][c])),
  )
}

fn first_outlook(count: Int, mark: Mark) -> Outlook {
  if count == 0 { return :spared }
  if mark == :shown { :open } else { :needed }
}

// A total's or a subtotal's place in the order of sparing. An early turn is the likeliest to be
// spared, so of cells that are worth the same, the best cover comes last and is what's left.
// Turns are compared a field at a time, and a field is negated to put the largest first.
data Turn {
  negated_worth: Int,
  // How many of its sums have a lone hidden cell. As cover, it would serve them all at once.
  sums_served: Int,
  // A smaller count is less of a loss to readers.
  negated_count: Int,
  // The position settles ties, so that a table always gets the same cover.
  row: Int,
  column: Int,
}

Turn is Ordered

fn Turn.spot(self) -> Spot { Spot { row: @row, column: @column } }

fn turns_of(grid: Grid, marks: Marks) -> List<Turn> {
  proved require has_shape(marks, grid.rows, grid.columns)
  claim every turn in result { grid.has(turn.spot()) }
  claim never panics

  lone = Set.of(grid.sums().filter(sum => gives_away(grid, marks, sum)))
  var turns = List<Turn>()
  for row, counts in grid.counts {
    for column, count in counts {
      spot = Spot { row, column }
      if worth(grid, spot) == 0 { continue }
      turns.push(Turn {
        negated_worth: -worth(grid, spot),
        sums_served: grid.sums_at(spot).count(sum => lone.has(sum)),
        negated_count: -count,
        row,
        column,
      })
    }
  }

  turns.sorted()
}

// How much readers would miss a cell. It's the worth of its row and of its column together.
fn worth(grid: Grid, spot: Spot) -> Int {
  worth_of(grid.rows.slots[spot.row]) + worth_of(grid.columns.slots[spot.column])
}

const subtotal_worth = 1

// Any total has to outweigh any subtotal, even a cell that's a subtotal of both its row and its
// column, and so is worth two.
const total_worth = 2 * subtotal_worth + 1

fn worth_of(slot: Slot) -> Int {
  match slot {
    :category(_) => 0
    :subtotal(_) => subtotal_worth
    :total => total_worth
  }
}

fn try_to_spare(grid: Grid, edit outlooks: Outlooks, first: Spot) {
  proved require has_shape(outlooks, grid.rows, grid.columns) and grid.has(first)
  proved require leaves_none_alone(grid, outlooks)
  claim has_shape(outlooks, grid.rows, grid.columns) and leaves_none_alone(grid, outlooks)
  claim settles_more(grid, old outlooks, outlooks) and outlooks[first.row][first.column] != :open
  claim every other: Marks {
    if fits(grid, old outlooks, other)
        and not (is_spared(outlooks, first) and is_hidden(other, first)) {
      fits(grid, outlooks, other)
    }
  }

  claim never panics
  claim terminates

  if outlooks[first.row][first.column] != :open { return }
  var spared = List<Spot>(), waiting: List<Spot> = [first]
  while waiting.pop() is some(spot) {
    decreases (outlooks.sum(row => row.count(outlook => outlook == :open)), waiting.size)
    invariant has_shape(outlooks, grid.rows, grid.columns)
    invariant every other in waiting + spared { grid.has(other) }
    invariant spared.has(first) or waiting == [first]
    invariant also_spares(grid, old outlooks, spared, outlooks)
    invariant every other in waiting + spared { goes_with(grid, old outlooks, first, other) }
    invariant every sum: Sum {
      every other: Spot {
        if is_alone(grid, outlooks, sum, other) { waiting.has(other) }
      }
    }

    match outlooks[spot.row][spot.column] {
      :spared => {}
      :open => {
        outlooks[spot.row][spot.column] = :spared
        spared.push(spot)
        lone = left_alone_by(grid, outlooks, spot)
        prove every other in lone { goes_with(grid, old outlooks, first, other) } by {
          lone_cell_goes_too(grid, old outlooks, first, spared, outlooks, other)
        }

        waiting += lone
      }
      :needed => {
        for at, other in spared {
          invariant has_shape(outlooks, grid.rows, grid.columns)
          invariant every cell: Spot {
            if grid.has(cell) and not spared[at..].has(cell) {
              outlooks[cell.row][cell.column] == (old outlooks)[cell.row][cell.column]
            }
          }

          outlooks[other.row][other.column] = :open
        }

        outlooks[first.row][first.column] = :needed
        return
      }
    }
  }
}

// The cells that are alone in a sum that this one is in.
fn left_alone_by(grid: Grid, outlooks: Outlooks, spot: Spot) -> List<Spot> {
  proved require has_shape(outlooks, grid.rows, grid.columns) and grid.has(spot)
  claim every other in result { grid.has(other) }
  claim every other: Spot {
    result.has(other) == any sum: Sum {
      grid.is_in(sum, spot) and is_alone(grid, outlooks, sum, other)
    }
  }

  claim never panics

  sums = grid.sums_at(spot)
  var lone = List<Spot>()
  for at, sum in sums {
    invariant every other: Spot {
      lone.has(other) == any done in sums[..at] { is_alone(grid, outlooks, done, other) }
    }

    if left_alone(grid, outlooks, sum) is some(other) { lone.push(other) }
  }

  lone
}

// The sum's only cell that isn't spared, if there's just one.
fn left_alone(grid: Grid, outlooks: Outlooks, sum: Sum) -> Spot? {
  proved require has_shape(outlooks, grid.rows, grid.columns) and grid.has_sum(sum)
  claim if result is some(spot) { grid.has(spot) }
  claim every spot: Spot { (result == spot) == is_alone(grid, outlooks, sum, spot) }
  claim never panics

  end = sum.end_spot()
  var left: Spot? = if outlooks[end.row][end.column] == :spared { none } else { end }
  parts = grid.along(sum.line).parts[sum.end]
  for done, at in parts {
    invariant every other: Spot {
      (left == other)
        == (not is_spared(outlooks, other)
          and (other == end or any earlier in parts[..done] { other == sum.line.spot(earlier) }))
    }

    spot = sum.line.spot(at)
    if outlooks[spot.row][spot.column] == :spared { continue }
    if left is not none { return none }
    left = spot
  }

  left
}
