// What map.json says: how the map is divided, and where its cells lie in meters.
import decimal { Unbounded }
import json { Json }
import ./ascii_grid { Frame, Meters }
import ./grid { Point, Shape, Side }
import ./layout { Layout, MapSide, Tile }
import ./store { Unavailable }

// These limits are far beyond any map of the Earth, and keep the arithmetic from overflowing.
pub type CellSize = Meters where 0 < it <= 1000
pub type Coordinate = Meters where -1_000_000_000 <= it <= 1_000_000_000

// A run keeps something in memory for every tile, even one that's missing.
const max_tiles = 1_000_000

// The contents of map.json.
pub data Survey is Json {
  rows: MapSide,
  columns: MapSide,
  tile_rows: Side,
  tile_columns: Side,
  cell_size: CellSize,
  west: Coordinate,
  north: Coordinate,
}

pub fn parse_survey(file: [u8]) -> Survey {
  survey = json.decode_strict<Survey>(file) catch e { fail Unavailable { reason: "{e}" } }
  if survey.layout().tile_count() > max_tiles {
    fail Unavailable { reason: "it makes more than {max_tiles} tiles" }
  }

  survey
}

pub fn Survey.layout(self) -> Layout {
  Layout {
    rows: @rows,
    columns: @columns,
    tile_shape: Shape { rows: @tile_rows, columns: @tile_columns },
  }
}

pub fn Survey.west_edge(self, column: Int) -> Meters { @west + @cell_size * column }

pub fn Survey.north_edge(self, row: Int) -> Meters { @north - @cell_size * row }

// The cell that a point is in, unless it's off the map. A point on a boundary belongs to the cell
// east or south of it.
pub fn Survey.cell_at(self, x: Unbounded, y: Unbounded) -> Point? {
  edges_west = (@columns + 1).partition_point(i => Unbounded.of(@west_edge(i)).compare(x) <= 0)
  edges_north = (@rows + 1).partition_point(i => Unbounded.of(@north_edge(i)).compare(y) >= 0)
  if not (1 <= edges_west <= @columns and 1 <= edges_north <= @rows) { return none }
  Point { row: edges_north - 1, column: edges_west - 1 }
}

// Half a cell can take one more decimal place than a whole one.
pub type FineMeters = Decimal(4)

// The x and y of the middle of a cell.
pub fn Survey.center(self, point: Point) -> (FineMeters, FineMeters) {
  half_cell = @cell_size.units * 5
  x = FineMeters.units(@west_edge(point.column).units * 10 + half_cell)
  y = FineMeters.units(@north_edge(point.row).units * 10 - half_cell)
  (x, y)
}

pub fn Survey.frame(self, tile: Tile) -> Frame {
  Frame {
    shape: tile.shape,
    west: @west_edge(tile.origin.column),
    south: @north_edge(tile.origin.row + tile.shape.rows),
    cell_size: @cell_size,
  }
}
