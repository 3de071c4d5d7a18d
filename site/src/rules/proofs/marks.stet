part of marks

// Changing one mark changes only the sums that its cell is in.
pub proof fn one_mark_changes(grid: Grid, before: Marks, after: Marks, spot: Spot) {
  require every other: Spot {
    other == spot or is_hidden(after, other) == is_hidden(before, other)
  }

  claim every sum: Sum {
    count_hidden(grid, after, sum)
      == count_hidden(grid, before, sum) + change_in(grid, before, after, spot, sum)
  }

  prove every sum: Sum {
    count_hidden(grid, after, sum)
      == count_hidden(grid, before, sum) + change_in(grid, before, after, spot, sum)
  } by {
    one_sum_changes(grid, before, after, spot, sum)
  }
}

pub spec fn change_in(grid: Grid, before: Marks, after: Marks, spot: Spot, sum: Sum) -> Int {
  if grid.is_in(sum, spot) { Int(is_hidden(after, spot)) - Int(is_hidden(before, spot)) } else { 0 }
}

proof fn one_sum_changes(grid: Grid, before: Marks, after: Marks, spot: Spot, sum: Sum) {
  require every other: Spot {
    other == spot or is_hidden(after, other) == is_hidden(before, other)
  }

  claim count_hidden(grid, after, sum)
    == count_hidden(grid, before, sum) + change_in(grid, before, after, spot, sum)

  if grid.has_sum(sum) {
    (line, parts) = (sum.line, grid.along(sum.line).parts[sum.end])
    if parts.find_where(at => line.spot(at) == spot) is some(own) {
      count_differs_at(
        parts,
        own,
        at => is_hidden(after, line.spot(at)),
        at => is_hidden(before, line.spot(at)),
      )
    }
  }
}
