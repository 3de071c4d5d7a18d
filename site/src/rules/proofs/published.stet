part of published

proof fn covers_line(table: Protected, line: Line, cells: [Int?]) {
  spec axis = table.grid.along(line)

  require table.grid.has(line.spot(0))
  require every at in 0..axis.size() {
    is_blank(cells, at) == is_hidden(table.marks, line.spot(at))
  }

  claim covers_each_sum(axis, cells)

  prove every end in 0..axis.size() {
    if not axis.is_category(end) {
      count_blank(cells, axis.parts[end]) + Int(is_blank(cells, end)) != 1
    }
  } by {
    prove count_hidden(table.grid, table.marks, Sum { line, end }) != 1
    count_same(
      axis.parts[end],
      at => is_blank(cells, at),
      at => is_hidden(table.marks, line.spot(at)),
    )
  }
}

// Where there's a total, each cell is in a sum. So one that's alone in its line is alone there too.
proof fn covers_whole_line(axis: Axis, line: [Int?]) {
  require axis.has_total, line.size == axis.size(), covers_each_sum(axis, line)
  claim line.count(cell => cell is none) != 1

  if line.count(cell => cell is none) == 1 and line.find_where(cell => cell is none) is some(lone) {
    prove every at in 0..line.size { is_blank(line, at) == (at == lone) }
    prove if axis.slots[lone] is :category(name) and axis.groups.get(name) is some(group) {
      axis.slots.has(:subtotal(group))
    }

    end = axis.ends[lone] else lone
    prove not axis.is_category(end) and not axis.parts[end].has(end)
    count_same(axis.parts[end], at => is_blank(line, at), at => at == lone)
  }
}
