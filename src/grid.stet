// Rectangles of cells, and the heights in them.
part proofs/grid

// Heights are in centimeters, and within 100 km of the datum.
pub const max_height = 10_000_000
pub type Height = i32 where -max_height <= it <= max_height

// A level is a height, or one of two values that lie beyond every height.
pub type Level = i32 where -max_height - 1 <= it <= max_height + 1
pub const below_all: Level = -max_height - 1
pub const above_all: Level = max_height + 1

pub spec fn is_under(low: [Level], high: [Level]) -> Bool {
  low.size == high.size and every i in 0..low.size { low[i] <= high[i] }
}

pub spec fn level_at(levels: [Level], place: Int) -> Level {
  if 0 <= place < levels.size { levels[place] } else { above_all }
}

// Whether no water would cross a pass between these two levels: they're equal, or both below it.
pub spec fn are_balanced(a: Level, b: Level, pass: Level) -> Bool { max(a, pass) == max(b, pass) }

// Rows run from north to south, and columns from west to east. Both start at 0.
pub data Point { row: Int, column: Int }
pub Point is Ordered

// A point whose numbers have no limit, for claims about the whole map.
pub spec data Spot { row: Int, column: Int }

pub spec fn Point.spot(self) -> Spot { Spot { row: @row, column: @column } }

// Whether two cells share a side or a corner, or are the same cell.
pub spec fn Spot.touches(self, other: Spot) -> Bool {
  -1 <= @row - other.row <= 1 and -1 <= @column - other.column <= 1
}

// The steps to the eight cells that share a side or a corner with a cell.
pub const steps: [Point; 8] = [
  Point { row: -1, column: -1 },
  Point { row: -1, column: 0 },
  Point { row: -1, column: 1 },
  Point { row: 0, column: -1 },
  Point { row: 0, column: 1 },
  Point { row: 1, column: -1 },
  Point { row: 1, column: 0 },
  Point { row: 1, column: 1 },
]

pub fn Point.plus(self, step: Point) -> Point {
  Point { row: @row + step.row, column: @column + step.column }
}

// This lets a u32 number the cells of a tile.
pub type Side = Int where 1 <= it <= 65_535

// The size of a tile. Its cells are numbered in reading order. Its rim is its outermost cells.
pub data Shape { rows: Side, columns: Side }

pub fn Shape.cell_count(self) -> Size { @rows * @columns }

pub fn Shape.has(self, point: Point) -> Bool {
  0 <= point.row < @rows and 0 <= point.column < @columns
}

pub fn Shape.cell(self, point: Point) -> Int { point.row * @columns + point.column }

pub fn Shape.point(self, cell: Int) -> Point {
  Point { row: cell / @columns, column: cell % @columns }
}

pub fn Shape.is_rim(self, cell: Int) -> Bool {
  Point { row, column } = @point(cell)
  row == 0 or row == @rows - 1 or column == 0 or column == @columns - 1
}

// The rim's cells, in reading order.
pub fn Shape.rim(self) -> List<Int> {
  claim result.size == @rim_size()
  claim every index, cell in result { cell == @rim_cell(index) }

  var cells = List<Int>()
  for row in 0..@rows {
    invariant cells.size == @rim_above(row)

    is_whole = row == 0 or row == @rows - 1 or @columns == 1
    stride = if is_whole { 1 } else { @columns - 1 }
    for column in 0..@columns by stride {
      invariant cells.size == @rim_above(row) + if is_whole { column } else { min(column, 1) }
      invariant is_whole or column == 0 or column == @columns - 1

      cells.push(@cell(Point { row, column }))
    }
  }

  cells
}

// The position in `rim()` of a point on the rim.
pub fn Shape.rim_index(self, point: Point) -> Int {
  require @has(point) and @is_rim(@cell(point))
  claim result == @rim_position(@cell(point))

  if point.row == 0 or @columns == 1 { return @cell(point) }
  in_rows_above = @columns + 2 * (point.row - 1)
  in_rows_above + if point.row == @rows - 1 { point.column } else { Int(point.column > 0) }
}

// The cells where water can leave a tile: its rim, and then the `ends` that drains have on it. An
// end that's on the rim is listed twice.
pub fn Shape.exits(self, ends: [Int]) -> List<Int> {
  require ends.all(end => 0 <= end < @cell_count())
  claim result.size == @exit_count(ends)
  claim every index, cell in result { cell == @exit_cell(ends, index) }

  @rim() + ends
}

// The position in `exits` of the first end.
pub fn Shape.first_end(self) -> Int {
  claim result == @rim_size()

  if @rows == 1 or @columns == 1 { @cell_count() } else { 2 * (@rows + @columns - 2) }
}

pub spec fn Shape.is_exit(self, ends: [Int], cell: Int) -> Bool { @is_rim(cell) or ends.has(cell) }

// Whether two cells share a side or a corner, or are the same cell.
pub spec fn Shape.touches(self, a: Int, b: Int) -> Bool {
  opaque

  -1 <= a / @columns - b / @columns <= 1 and -1 <= a % @columns - b % @columns <= 1
}

// The cell that `steps[direction]` leads to, unless that's outside.
pub inline fn Shape.neighbor(self, start: Point, direction: Int) -> Int? {
  claim every cell: Int {
    if @point(cell) == start and result is some(other) {
      0 <= other < @cell_count() and @touches(cell, other)
    }
  }

  claim every cell: Int {
    every other in 0..@cell_count() {
      if @point(cell) == start and @direction(cell, other) == direction { result == other }
    }
  }

  point = start.plus(steps[direction])
  if not @has(point) { return none }
  @cell(point)
}

test "the rim lists each outermost cell at its rim index" {
  shape = Shape { rows: each(1..=5), columns: each(1..=5) }
  expect shape.rim()
    == List.filled_by(shape.cell_count(), cell => cell).filter(cell => shape.is_rim(cell))
  expect shape.first_end() == shape.rim().size
  for index, cell in shape.rim() { expect shape.rim_index(shape.point(cell)) == index }
}

expect Shape { rows: 3, columns: 4 }.rim() == [0, 1, 2, 3, 4, 7, 8, 9, 10, 11]
expect Shape { rows: 3, columns: 3 }.exits([1, 4]) == [0, 1, 2, 3, 5, 6, 7, 8, 1, 4]
