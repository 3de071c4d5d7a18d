part of marks

// Changing one mark changes only the sums that its cell is in.
pub proof fn one_mark_changes(grid: Grid, before: Marks, after: Marks, spot: Spot) {
  require every other: Spot {
    other == spot or is_hidden(after, other) == is_hidden(before, other)
  }

  claim every sum: Sum {
    count_hidden(grid, after, sum)
      == count_hidden(grid, before, sum) + change_in(grid, before, after, spot, sum)
  }

  prove every sum: Sum {
    count_hidden(grid, after, sum)
      == count_hidden(grid, before, sum) + change_in(grid, before, after, spot, sum)
  } by {
    one_sum_changes(grid, before, after, spot, sum)
  }
}

pub spec fn change_in(grid: Grid, before: Marks, after: Marks, spot: Spot, sum: Sum) -> Int {
  if grid.is_in(sum, spot) { Int(is_hidden(after, spot)) - Int(is_hidden(before, spot)) } else { 0 }
}

proof fn one_sum_changes(grid: Grid, before: Marks, after: Marks, spot: Spot, sum: Sum) {
  require every other: Spot {
    other == spot or is_hidden(after, other) == is_hidden(before, other)
  }

  claim count_hidden(grid, after, sum)
    == count_hidden(grid, before, sum) + change_in(grid, before, after, spot, sum)

  if grid.has_sum(sum) {
    (line, parts) = (sum.line, grid.along(sum.line).parts[sum.end])
    if parts.find_where(at => line.spot(at) == spot) is some(own) {
      count_differs_at(
        parts,
        own,
        at => is_hidden(after, line.spot(at)),
        at => is_hidden(before, line.spot(at)),
      )
    }
  }
}

// A hidden cell has no other beside it in a sum just if the sum has one hidden cell.
pub proof fn has_a_partner(grid: Grid, marks: Marks, sum: Sum, spot: Spot) {
  claim if grid.is_in(sum, spot) and is_hidden(marks, spot) {
    (count_hidden(grid, marks, sum) != 1) == any other: Spot {
      other != spot and grid.has(other) and grid.is_in(sum, other) and is_hidden(marks, other)
    }
  }

  if grid.is_in(sum, spot) and is_hidden(marks, spot) {
    (line, parts) = (sum.line, grid.along(sum.line).parts[sum.end])
    prove every at in parts { grid.has(line.spot(at)) and grid.is_in(sum, line.spot(at)) }
    prove grid.is_in(sum, sum.end_spot()) and not parts.has(sum.end)
    if parts.find_where(at => line.spot(at) == spot) is some(own) {
      count_differs_at(
        parts,
        own,
        at => is_hidden(marks, line.spot(at)),
        at => is_hidden(marks, line.spot(at)) and line.spot(at) != spot,
      )
    }
  }
}
