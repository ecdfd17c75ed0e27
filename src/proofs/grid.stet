// Which cell each position in a rim stands for, and which step leads to each neighbor.
part of grid

pub spec fn Shape.rim_size(self) -> Int {
  opaque

  claim 1 <= result <= @cell_count()

  if @rows == 1 or @columns == 1 { @cell_count() } else { 2 * @columns + 2 * (@rows - 2) }
}

// How many of the rim's cells are in the rows above this one.
spec fn Shape.rim_above(self, row: Int) -> Int {
  if row == 0 or @columns == 1 { return row }
  if row == @rows { @rim_size() } else { @columns + 2 * (row - 1) }
}

spec fn Shape.rim_row(self, index: Int) -> Int {
  if @columns == 1 { return index }
  if index < @columns { 0 } else { min((index - @columns) / 2 + 1, @rows - 1) }
}

spec fn Shape.rim_column(self, index: Int) -> Int {
  row = @rim_row(index)
  along = index - @rim_above(row)
  if 0 < row < @rows - 1 and along > 0 { @columns - 1 } else { along }
}

pub spec fn Shape.rim_cell(self, index: Int) -> Int {
  opaque

  claim 0 <= result < @cell_count() and @is_rim(result)

  if not (0 <= index < @rim_size()) { return 0 }
  proof cell_is_at(self, @rim_row(index), @rim_column(index))
  @rim_row(index) * @columns + @rim_column(index)
}

pub proof fn cell_is_at(shape: Shape, row: Int, column: Int) {
  require 0 <= row < shape.rows, 0 <= column < shape.columns
  claim 0 <= row * shape.columns + column < shape.cell_count()
  claim (row * shape.columns + column) / shape.columns == row
  claim (row * shape.columns + column) % shape.columns == column
}

pub spec fn Shape.rim_position(self, cell: Int) -> Int {
  opaque

  claim if 0 <= cell < @cell_count() and @is_rim(cell) {
    0 <= result < @rim_size() and @rim_cell(result) == cell
  }

  (row, column) = (cell / @columns, cell % @columns)
  @rim_above(row) + if 0 < row < @rows - 1 { min(column, 1) } else { column }
}

pub spec fn Shape.exit_count(self, ends: [Int]) -> Int { @rim_size() + ends.size }

pub spec fn Shape.exit_cell(self, ends: [Int], index: Int) -> Int {
  opaque

  claim 0 <= result < @cell_count() and @is_exit(ends, result)
  claim if index < @rim_size() { result == @rim_cell(index) }

  if not (@rim_size() <= index < @exit_count(ends)) { return @rim_cell(index) }
  end = ends[index - @rim_size()]
  if 0 <= end < @cell_count() { end } else { 0 }
}

pub spec fn Shape.exit_position(self, ends: [Int], cell: Int) -> Int {
  opaque

  claim if 0 <= cell < @cell_count() and @is_exit(ends, cell) {
    0 <= result < @exit_count(ends) and @exit_cell(ends, result) == cell
  }

  if ends.find(cell) is some(at) { @rim_size() + at } else { @rim_position(cell) }
}

// The position in `steps` of the step from one cell to another, or 8 if there's no such step.
pub spec fn Shape.direction(self, from: Int, to: Int) -> Int {
  opaque

  claim 0 <= result <= 8
  claim if from >= 0 and to >= 0 and from != to and (@touches(from, to) or @touches(to, from)) {
    result < 8
  }

  direction_of(to / @columns - from / @columns, to % @columns - from % @columns)
}

pub spec fn direction_of(down: Int, across: Int) -> Int {
  claim 0 <= result <= 8
  claim result == 8 or (steps[result].row == down and steps[result].column == across)

  if not (-1 <= down <= 1 and -1 <= across <= 1) or (down == 0 and across == 0) { return 8 }
  position = 3 * down + across + 4
  if position < 4 { position } else { position - 1 }
}
