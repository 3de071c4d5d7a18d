// A table of counts. Its totals are cells like any other, since a total can be too small to print
// as well, and can be given away by the cells beside it.
import json { Json }

// The rows, or the columns. If there's a total, it comes after the last name.
pub data Axis { names: List<Text>, has_total: Bool } where names.size >= 1

pub fn Axis.size(self) -> Int { @names.size + Int(@has_total) }

pub fn Axis.is_total(self, at: Int) -> Bool { at == @names.size }

pub fn Axis.heading(self, at: Int) -> Text {
  if @is_total(at) { "Total" } else { @names[at] }
}

pub data Spot { row: Int, column: Int }

pub type Grid {
  pub readonly rows: Axis,
  pub readonly columns: Axis,
  pub readonly counts: List<List<Int>>,
}
  claim has_shape(@counts, @rows, @columns)
  claim are_distinct(@rows.names) and are_distinct(@columns.names)
  claim adds_up(@counts, @rows, @columns)

pub spec fn has_shape<T>(cells: [List<T>], rows: Axis, columns: Axis) -> Bool {
  cells.size == rows.size() and every row in cells { row.size == columns.size() }
}

pub spec fn are_distinct(names: [Text]) -> Bool {
  every j in 0..names.size {
    every i in 0..j { names[i] != names[j] }
  }
}

// No count is negative, and each total is the sum of the cells before it.
pub spec fn adds_up(counts: [List<Int>], rows: Axis, columns: Axis) -> Bool {
  (height, width) = (rows.names.size, columns.names.size)
  (every row in counts {
    every count in row { count >= 0 }
  })
    and (every row in counts {
      if columns.has_total { row[width] == row[..width].sum() }
    })
    and every c in 0..columns.size() {
      if rows.has_total { counts[height][c] == counts[..height].sum(row => row[c]) }
    }
}

pub fn Grid.new(take rows: Axis, take columns: Axis, take counts: List<List<Int>>) -> Grid {
  proved require has_shape(counts, rows, columns) and adds_up(counts, rows, columns)
  proved require are_distinct(rows.names) and are_distinct(columns.names)

  Grid { rows, columns, counts }
}

pub fn Grid.count_at(self, spot: Spot) -> Int { @counts[spot.row][spot.column] }

pub fn Grid.has(self, spot: Spot) -> Bool {
  0 <= spot.row < @rows.size() and 0 <= spot.column < @columns.size()
}

// A whole row or column, with its total. The totals themselves are lines too, which add up to the
// grand total.
pub type Line = row(Int) | column(Int)

pub fn Line.spot(self, at: Int) -> Spot {
  match self {
    :row(row) => Spot { row, column: at }
    :column(column) => Spot { row: at, column }
  }
}

pub fn Spot.lines(self) -> List<Line> { [:row(@row), :column(@column)] }

pub fn Grid.length(self, line: Line) -> Int {
  if line is :row(_) { @columns.size() } else { @rows.size() }
}

// Whether this is one of the table's lines, and ends in a total.
pub fn Grid.has_total(self, line: Line) -> Bool {
  match line {
    :row(row) => 0 <= row < @rows.size() and @columns.has_total
    :column(column) => 0 <= column < @columns.size() and @rows.has_total
  }
}

pub fn Grid.spots_in(self, line: Line) -> List<Spot> {
  List.filled_by(@length(line), at => line.spot(at))
}

pub fn Grid.name_of(self, spot: Spot) -> Text {
  "{@rows.heading(spot.row)} / {@columns.heading(spot.column)}"
}

// A cell by its names, which finds it again after rows or columns have moved. None is the total.
pub data Place { row: Text?, column: Text? }
pub Place is Json

pub fn Grid.place_of(self, spot: Spot) -> Place {
  Place { row: @rows.names.get(spot.row), column: @columns.names.get(spot.column) }
}

pub fn Grid.find(self, place: Place) -> Spot? {
  Spot { row: try @rows.find(place.row), column: try @columns.find(place.column) }
}

fn Axis.find(self, name: Text?) -> Int? {
  if name is some(category) { return try @names.find(category) }
  if @has_total { @names.size } else { none }
}
