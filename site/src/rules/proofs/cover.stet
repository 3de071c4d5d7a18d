part of cover

// The lone hidden count isn't zero, so neither is its sum's end. If it's the end, one of its parts
// isn't zero.
proof fn has_cover_to_give(grid: Grid, marks: Marks, sum: Sum) {
  require has_shape(marks, grid.rows, grid.columns), count_hidden(grid, marks, sum) == 1
  require hides_no_zero(grid, marks)
  claim any spot: Spot { grid.is_in(sum, spot) and can_cover(grid, marks, spot) }

  (line, parts) = (sum.line, grid.along(sum.line).parts[sum.end])
  prove every at in parts { grid.has(line.spot(at)) and grid.is_in(sum, line.spot(at)) }
  prove grid.is_in(sum, sum.end_spot())
  counts = parts.map(at => grid.count_at(line.spot(at)))
  prove grid.count_at(sum.end_spot()) == counts.sum()
  if is_hidden(marks, sum.end_spot()) {
    prove every at in parts { not is_hidden(marks, line.spot(at)) }
  } else {
    prove any at in parts { is_hidden(marks, line.spot(at)) }
  }
}

pub spec fn hides_none_spared(marks: Marks, outlooks: Outlooks) -> Bool {
  every spot: Spot { not (is_hidden(marks, spot) and is_spared(outlooks, spot)) }
}

pub spec fn has_unspared_cover(grid: Grid, marks: Marks, outlooks: Outlooks, sum: Sum) -> Bool {
  any spot: Spot {
    grid.is_in(sum, spot) and can_cover(grid, marks, spot) and not is_spared(outlooks, spot)
  }
}

// The lone hidden cell isn't spared, so some other cell of its sum isn't either.
pub proof fn unspared_cover_is_left(
  grid: Grid,
  first: Marks,
  marks: Marks,
  outlooks: Outlooks,
  sum: Sum,
) {
  require has_shape(marks, grid.rows, grid.columns), count_hidden(grid, marks, sum) == 1
  require has_shape(outlooks, grid.rows, grid.columns)
  claim if leaves_enough(grid, first, outlooks) and hides_none_spared(marks, outlooks) {
    has_unspared_cover(grid, marks, outlooks, sum)
  }

  if leaves_enough(grid, first, outlooks) and hides_none_spared(marks, outlooks) {
    (line, parts) = (sum.line, grid.along(sum.line).parts[sum.end])
    lone = line.spot(parts.first_where(at => is_hidden(marks, line.spot(at))) else sum.end)
    prove not is_alone(grid, outlooks, sum, lone)
    has_a_partner(grid, marks, sum, lone)
  }
}
