// A pond or an uncertain area, as totals over its cells. None of the totals depends on the order
// in which cells are added, so they're the same however the map is divided.
import ./grid { Level, Point, above_all, below_all }
import ./water { Cell }

pub type Kind = pond | uncertain_area

// A pond is where water is sure to stand, even if its depth is uncertain.
pub fn Kind.includes(self, cell: Cell) -> Bool {
  // No sure water is left out of the ponds, and no cell that may be dry is in one.
  claim if self is :pond { result == (Amount.least_water.on_cell(cell) > 0) }

  match self {
    :pond => cell.height is some(height) and cell.lowest > height
    :uncertain_area => cell.depth() is none
  }
}

pub data Region {
  first: Point,  // in reading order
  north_west: Point,
  south_east: Point,
  known_cells: Int = 0,
  unknown_cells: Int = 0,
  // The numbers of the tiles whose unknown ground is in the region or beside it.
  gaps: List<Int> = [],

  // The rest is about known ground only. Water is counted as a sum of depths in centimeters.
  lowest_level: Level = above_all,
  highest_level: Level = below_all,
  greatest_depth: Int = 0,  // at the lowest level
  least_water: i128 = 0,
  most_water: i128? = 0,  // none if there's no limit
}

// The totals that are sums over a region's cells.
pub type Amount = known_cells | unknown_cells | least_water

pub spec fn Amount.on_cell(self, cell: Cell) -> Int {
  match self {
    :known_cells => Int(cell.height is not none)
    :unknown_cells => Int(cell.height is none)
    :least_water => if cell.height is some(height) { cell.lowest - height } else { 0 }
  }
}

pub spec fn Amount.in_region(self, region: Region) -> Int {
  match self {
    :known_cells => region.known_cells
    :unknown_cells => region.unknown_cells
    :least_water => region.least_water
  }
}

// Whether the region's levels and its greatest depth allow for this cell.
pub spec fn Region.spans_cell(self, cell: Cell) -> Bool {
  if cell.height is some(height) {
    @lowest_level <= cell.lowest
      and cell.highest <= @highest_level
      and cell.lowest - height <= @greatest_depth
  }
}

// Whether the region's levels, its greatest depth and its gaps allow for this part.
pub spec fn Region.spans(self, other: Region) -> Bool {
  @lowest_level <= other.lowest_level
    and other.highest_level <= @highest_level
    and other.greatest_depth <= @greatest_depth
    and every gap in other.gaps { @gaps.has(gap) }
}

// A region with no cells yet, whose first will be at `point`.
pub fn Region.starting_at(point: Point) -> Region {
  Region { first: point, north_west: point, south_east: point }
}

pub fn Region.is_certain(self) -> Bool { @lowest_level == @highest_level and @gaps.is_empty() }

pub fn Region.add_cell(edit self, point: Point, cell: Cell) {
  claim every amount: Amount {
    amount.in_region(self) == amount.in_region(old self) + amount.on_cell(cell)
  }

  claim @spans(old self) and @spans_cell(cell) and @gaps.is_empty() == (old @gaps).is_empty()

  var single = Region.starting_at(point)
  if cell.height is some(height) {
    single.known_cells = 1
    single.lowest_level = cell.lowest
    single.highest_level = cell.highest
    single.greatest_depth = Int(cell.lowest) - height
    single.least_water = single.greatest_depth
    single.most_water = if cell.highest == above_all { none } else { i128(cell.highest) - height }
  } else {
    single.unknown_cells = 1
  }

  @merge(single)
}

pub fn Region.merge(edit self, other: Region) {
  claim every amount: Amount {
    amount.in_region(self) == amount.in_region(old self) + amount.in_region(other)
  }

  claim @lowest_level == min(old @lowest_level, other.lowest_level)
  claim @highest_level == max(old @highest_level, other.highest_level)
  claim @greatest_depth == max(old @greatest_depth, other.greatest_depth)
  claim every gap: Int {
    @gaps.has(gap) == ((old @gaps).has(gap) or other.gaps.has(gap))
  }

  if other.first < @first { @first = other.first }
  @north_west.row = min(@north_west.row, other.north_west.row)
  @north_west.column = min(@north_west.column, other.north_west.column)
  @south_east.row = max(@south_east.row, other.south_east.row)
  @south_east.column = max(@south_east.column, other.south_east.column)
  @known_cells += other.known_cells
  @unknown_cells += other.unknown_cells
  for tile in other.gaps { @add_gap(tile) }

  @lowest_level = min(@lowest_level, other.lowest_level)
  @highest_level = max(@highest_level, other.highest_level)
  @greatest_depth = max(@greatest_depth, other.greatest_depth)
  @least_water += other.least_water
  @most_water = if (@most_water, other.most_water) is (some(a), some(b)) { a + b } else { none }
}

// Keeps the gaps in order, with each listed once.
pub fn Region.add_gap(edit self, tile: Int) {
  claim every gap: Int { @gaps.has(gap) == ((old @gaps).has(gap) or gap == tile) }

  at = @gaps.partition_point(gap => gap < tile)
  if @gaps.get(at) != tile { @gaps.insert(at, tile) }
}
