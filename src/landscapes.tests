// Large maps, in shapes that small random ones never take.
import random
import ./grid { Shape }
import ./layout { Layout }

const rows = 41
const columns = 53

pub type Landscape = rough | craters | terraces | winding_channel

// Heights in centimeters, by row and then by column. They span most of the 200 km that's allowed.
pub fn Landscape.heights(self) -> List<List<Int>> {
  var rng = random.new(Int(self))
  List.filled_by(rows, row => List.filled_by(columns, column => {
    ring = min(min(row, rows - 1 - row), min(column, columns - 1 - column))
    match self {
      :rough => rng.below(20_000_001) - 10_000_000
      // Each lake lies inside another, and overflows into it.
      :craters => rng.below(500_000) + if ring % 4 == 0 { ring * 450_000 } else { -10_000_000 }
      // Wide flats tie with each other across seams.
      :terraces => ((row / 3 * 7 + column / 4 * 3) % 11 % 3 - 1) * 10_000_000
      :winding_channel => if is_in_channel(row, column) {
        rng.below(300_000) - row * 200_000
      } else {
        10_000_000
      }
    }
  }))
}

// The channel runs back and forth across the whole map, and its only way out is in the north-west.
fn is_in_channel(row: Int, column: Int) -> Bool {
  if row == rows - 1 or column == 0 or column == columns - 1 { return false }
  row % 2 == 1 or column == if row % 4 == 0 { 1 } else { columns - 2 }
}

// These have single cells, strips, tiles that are all rim, slivers at the edges, and one tile.
const tile_shapes: List<(Int, Int)> = [
  (1, 1),
  (1, 53),
  (41, 1),
  (2, 2),
  (3, 3),
  (5, 7),
  (13, 9),
  (20, 26),
  (40, 52),
  (65_535, 65_535),
]

pub fn layout(tile_rows: Int, tile_columns: Int) -> Layout {
  Layout { rows, columns, tile_shape: Shape { rows: tile_rows, columns: tile_columns } }
}

pub fn layouts() -> List<Layout> { tile_shapes.map(shape => layout(shape.0, shape.1)) }
