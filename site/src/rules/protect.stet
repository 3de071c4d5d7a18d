// Hides the small cells, and then the cells that would give them away.
import ./cover { best_cover }
import ./grid { Grid, Line, Spot, has_shape }
import ./marks { Mark, Marks, gives_away, hides_a_pair, hides_no_zero }

// The smallest number that may appear, apart from zero.
pub type Threshold = Int where it >= 1, "Enter a whole number, 1 or more."

pub type Protected {
  pub readonly grid: Grid,
  pub readonly threshold: Threshold,
  pub readonly marks: Marks,
}
  claim has_shape(@marks, @grid.rows, @grid.columns)
  claim every r, row in @marks {
    every c, mark in row { (mark == :small) == (0 < @grid.counts[r][c] < @threshold) }
  }
  claim hides_no_zero(@grid, @marks)
  claim is_covered(@grid, @marks)
  claim has_no_spare_cover(@grid, @marks)

// No row or column that has a total has exactly one hidden cell.
pub spec fn is_covered(grid: Grid, marks: Marks) -> Bool {
  (every row in marks {
    if grid.columns.has_total { row.count(mark => mark != :shown) != 1 }
  })
    and every c in 0..grid.columns.size() {
      if grid.rows.has_total { marks.count(row => row[c] != :shown) != 1 }
    }
}

// Hiding everything would keep the other rules too, so this one keeps the table useful.
pub spec fn has_no_spare_cover(grid: Grid, marks: Marks) -> Bool {
  every r in 0..grid.rows.size() {
    every c in 0..grid.columns.size() { not is_spare(grid, marks, r, c) }
  }
}

// Cover is spare unless it's one of just two hidden cells in a line that has a total.
pub spec fn is_spare(grid: Grid, marks: Marks, r: Int, c: Int) -> Bool {
  marks[r][c] == :cover
    and not (grid.columns.has_total and marks[r].count(mark => mark != :shown) == 2)
    and not (grid.rows.has_total and marks.count(row => row[c] != :shown) == 2)
}

pub fn Protected.mark_at(self, spot: Spot) -> Mark { @marks[spot.row][spot.column] }

pub fn Protected.marked(self, mark: Mark) -> Int {
  @marks.sum(row => row.count(other => other == mark))
}

pub fn Protected.hidden_count(self) -> Int { @marks.sum(row => row.count(mark => mark != :shown)) }

pub fn Protected.hidden_spots(self) -> List<Spot> {
  claim every spot: Spot {
    result.has(spot) == (@grid.has(spot) and @marks[spot.row][spot.column] != :shown)
  }

  claim result.size == @marks.sum(row => row.count(mark => mark != :shown))

  var spots = List<Spot>()
  for row, row_marks in @marks {
    for column, mark in row_marks {
      if mark != :shown { spots.push(Spot { row, column }) }
    }
  }

  spots
}

pub fn protect(take grid: Grid, threshold: Threshold, by_hand: Set<Spot> = Set()) -> Protected {
  claim identical(result.grid, old grid) and result.threshold == threshold
  claim every row, marks in result.marks {
    every column, mark in marks {
      (mark == :by_hand)
        == (by_hand.has(Spot { row, column })
          and mark != :small
          and result.grid.counts[row][column] != 0)
    }
  }

  claim terminates

  var marks = first_marks(grid, threshold, by_hand)
  add_cover(grid, edit marks)
  drop_spare_cover(grid, edit marks)
  Protected { grid, threshold, marks }
}

fn first_marks(grid: Grid, threshold: Threshold, by_hand: Set<Spot>) -> Marks {
  List.filled_by(
    grid.rows.size(),
    row => List.filled_by(
      grid.columns.size(),
      column => first_mark(grid.counts[row][column], threshold, by_hand.has(Spot { row, column })),
    ),
  )
}

fn first_mark(count: Int, threshold: Threshold, is_chosen: Bool) -> Mark {
  if 0 < count < threshold { return :small }
  if is_chosen and count != 0 { :by_hand } else { :shown }
}

spec fn differ_only_in_cover(before: Marks, after: Marks) -> Bool {
  every r, row in before {
    every c, mark in row {
      if mark is :shown | :cover { after[r][c] is :shown | :cover } else { after[r][c] == mark }
    }
  }
}

// Cover in one line can leave a lone cell in the line that crosses it, so this goes round until
// nothing changes. The totals go first, since the cover for one can often serve its own line too.
fn add_cover(grid: Grid, edit marks: Marks) {
  proved require has_shape(marks, grid.rows, grid.columns) and hides_no_zero(grid, marks)
  claim has_shape(marks, grid.rows, grid.columns) and differ_only_in_cover(old marks, marks)
  claim is_covered(grid, marks) and hides_no_zero(grid, marks)

  while lone_line(grid, marks) is some(line) {
    decreases marks.sum(row => row.count(mark => mark == :shown))

    spot = best_cover(grid, marks, line)
    marks[spot.row][spot.column] = :cover
  }
}

fn lone_line(grid: Grid, marks: Marks) -> Line? {
  proved require has_shape(marks, grid.rows, grid.columns)
  claim if result is some(line) { gives_away(grid, marks, line) } else { is_covered(grid, marks) }

  for at in reverse 0..grid.columns.size() {
    if gives_away(grid, marks, :column(at)) { return :column(at) }
  }

  for at in reverse 0..grid.rows.size() {
    if gives_away(grid, marks, :row(at)) { return :row(at) }
  }

  none
}

// Later cover can make earlier cover needless.
fn drop_spare_cover(grid: Grid, edit marks: Marks) {
  proved require has_shape(marks, grid.rows, grid.columns) and is_covered(grid, marks)
  proved require hides_no_zero(grid, marks)
  claim has_shape(marks, grid.rows, grid.columns) and differ_only_in_cover(old marks, marks)
  claim is_covered(grid, marks) and has_no_spare_cover(grid, marks) and hides_no_zero(grid, marks)

  for row in 0..grid.rows.size() {
    invariant has_shape(marks, grid.rows, grid.columns) and differ_only_in_cover(old marks, marks)
    invariant is_covered(grid, marks) and hides_no_zero(grid, marks)
    invariant every r in 0..row {
      every c in 0..grid.columns.size() { not is_spare(grid, marks, r, c) }
    }

    for column in 0..grid.columns.size() {
      invariant has_shape(marks, grid.rows, grid.columns) and differ_only_in_cover(old marks, marks)
      invariant is_covered(grid, marks) and hides_no_zero(grid, marks)
      invariant every r in 0..row {
        every c in 0..grid.columns.size() { not is_spare(grid, marks, r, c) }
      }

      invariant every c in 0..column { not is_spare(grid, marks, row, c) }

      if marks[row][column] == :cover and not is_needed(grid, marks, Spot { row, column }) {
        marks[row][column] = :shown
      }
    }
  }
}

// Whether showing this hidden cell would leave another alone in its row or its column.
fn is_needed(grid: Grid, marks: Marks, spot: Spot) -> Bool {
  hides_a_pair(grid, marks, :row(spot.row)) or hides_a_pair(grid, marks, :column(spot.column))
}
