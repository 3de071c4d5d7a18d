part of sparing

pub spec fn is_spared(outlooks: Outlooks, spot: Spot) -> Bool {
  outlooks.get(spot.row) is some(row) and row.get(spot.column) == Outlook.spared
}

// It's the sum's only cell that isn't spared.
pub spec fn is_alone(grid: Grid, outlooks: Outlooks, sum: Sum, spot: Spot) -> Bool {
  grid.is_in(sum, spot) and not is_spared(outlooks, spot) and every other: Spot {
    if grid.is_in(sum, other) and other != spot { is_spared(outlooks, other) }
  }
}

pub spec fn leaves_none_alone(grid: Grid, outlooks: Outlooks) -> Bool {
  every sum: Sum {
    every spot: Spot { not is_alone(grid, outlooks, sum, spot) }
  }
}

// Only outlooks that were open have changed.
spec fn settles_more(grid: Grid, before: Outlooks, after: Outlooks) -> Bool {
  every spot: Spot {
    if grid.has(spot) and before[spot.row][spot.column] != :open {
      after[spot.row][spot.column] == before[spot.row][spot.column]
    }
  }
}

// These cells were open and are now spared, and no other has changed.
spec fn also_spares(grid: Grid, before: Outlooks, spared: [Spot], after: Outlooks) -> Bool {
  every spot: Spot {
    if grid.has(spot) {
      if spared.has(spot) {
        before[spot.row][spot.column] == :open and after[spot.row][spot.column] == :spared
      } else {
        after[spot.row][spot.column] == before[spot.row][spot.column]
      }
    }
  }
}

pub spec fn shows_spared(marks: Marks, spots: [Spot], outlooks: Outlooks) -> Bool {
  every spot in spots { not (is_spared(outlooks, spot) and is_hidden(marks, spot)) }
}

// The marks are a cover that shows each spared cell, and hides each needed one.
spec fn fits(grid: Grid, outlooks: Outlooks, marks: Marks) -> Bool {
  is_covered(grid, marks) and every spot: Spot {
    if grid.has(spot) {
      outlooks[spot.row][spot.column]
        != if is_hidden(marks, spot) { Outlook.spared } else { Outlook.needed }
    }
  }
}

// Any cover that fits the outlooks, and shows `first`, has to show this cell too.
spec fn goes_with(grid: Grid, outlooks: Outlooks, first: Spot, spot: Spot) -> Bool {
  every marks: Marks {
    if fits(grid, outlooks, marks) and not is_hidden(marks, first) { not is_hidden(marks, spot) }
  }
}

proof fn lone_cell_goes_too(
  grid: Grid,
  before: Outlooks,
  first: Spot,
  spared: [Spot],
  now: Outlooks,
  spot: Spot,
) {
  require has_shape(before, grid.rows, grid.columns), has_shape(now, grid.rows, grid.columns)
  require also_spares(grid, before, spared, now)
  require every other in spared { goes_with(grid, before, first, other) }
  require any sum: Sum { is_alone(grid, now, sum, spot) }
  claim goes_with(grid, before, first, spot)

  prove every marks: Marks {
    every sum: Sum {
      if fits(grid, before, marks)
          and not is_hidden(marks, first)
          and is_alone(grid, now, sum, spot) {
        not is_hidden(marks, spot)
      }
    }
  } by {
    has_a_partner(grid, marks, sum, spot)
  }
}

// A part that isn't zero is counted in its sum's end, and an end that isn't zero has such a part.
proof fn zeros_leave_none_alone(grid: Grid, outlooks: Outlooks) {
  require every spot: Spot {
    if grid.has(spot) { is_spared(outlooks, spot) == (grid.count_at(spot) == 0) }
  }

  claim leaves_none_alone(grid, outlooks)

  prove every sum: Sum {
    every spot: Spot { not is_alone(grid, outlooks, sum, spot) }
  } by {
    is_never_the_only_count(grid, sum, spot)
  }
}

proof fn is_never_the_only_count(grid: Grid, sum: Sum, spot: Spot) {
  claim if grid.is_in(sum, spot) and grid.count_at(spot) != 0 {
    any other: Spot {
      other != spot and grid.has(other) and grid.is_in(sum, other) and grid.count_at(other) != 0
    }
  }

  if grid.is_in(sum, spot) and grid.count_at(spot) != 0 {
    (line, parts) = (sum.line, grid.along(sum.line).parts[sum.end])
    prove every at in parts { grid.has(line.spot(at)) and grid.is_in(sum, line.spot(at)) }
    prove grid.is_in(sum, sum.end_spot()) and not parts.has(sum.end)
    counts = parts.map(at => grid.count_at(line.spot(at)))
    prove grid.count_at(sum.end_spot()) == counts.sum()
  }
}
