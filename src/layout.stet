// How a map is divided into tiles.
import ./grid { Point, Shape, Spot }

part proofs/contacts, proofs/layout

// This keeps the volume of any pond within an i128.
pub type MapSide = Int where 1 <= it <= 1_000_000_000

// The tiles along the south and east edges are cut short where the map ends.
pub data Layout { rows: MapSide, columns: MapSide, tile_shape: Shape }

pub spec fn Layout.has(self, spot: Spot) -> Bool {
  0 <= spot.row < @rows and 0 <= spot.column < @columns
}

pub spec fn Layout.is_edge(self, spot: Spot) -> Bool {
  spot.row == 0 or spot.row == @rows - 1 or spot.column == 0 or spot.column == @columns - 1
}

// Tiles are numbered in reading order. `position` counts tiles, and `origin` is where the tile's
// first cell is on the map.
pub data Tile { number: Int, position: Point, origin: Point, shape: Shape }

pub fn Tile.name(self) -> Text { "r{@position.row}c{@position.column}" }

pub fn Tile.file_name(self) -> Text { "{@name()}.asc" }

pub fn Tile.map_point(self, cell: Int) -> Point { @origin.plus(@shape.point(cell)) }

pub fn Layout.tiles_down(self) -> Int { @rows.ceil_div(@tile_shape.rows) }

pub fn Layout.tiles_across(self) -> Int { @columns.ceil_div(@tile_shape.columns) }

pub fn Layout.tile(self, number: Int) -> Tile {
  claim result.number == number and @is_tile(result)

  position = Point { row: number / @tiles_across(), column: number % @tiles_across() }
  origin = Point {
    row: position.row * @tile_shape.rows,
    column: position.column * @tile_shape.columns,
  }

  shape = Shape {
    rows: min(@tile_shape.rows, @rows - origin.row),
    columns: min(@tile_shape.columns, @columns - origin.column),
  }

  Tile { number, position, origin, shape }
}

pub fn Layout.tile_count(self) -> Int { @tiles_down() * @tiles_across() }

pub fn Layout.tiles(self) -> List<Tile> { List.filled_by(@tile_count(), number => @tile(number)) }

// The tile that a point of the map is in, and the number of its cell there.
pub fn Layout.locate(self, point: Point) -> (Tile, Int) {
  require 0 <= point.row < @rows and 0 <= point.column < @columns
  claim @has(point.spot()) and @has_cell(result.0.number, result.1)
  claim result.0.shape == @shape_of(result.0.number)
  claim @spot(result.0.number, result.1) == point.spot()

  proof spot_is_in_its_tile(self, point.spot())
  proof spot_is_a_cell(self, point.spot())
  Shape { rows, columns } = @tile_shape
  tile = @tile(point.row / rows * @tiles_across() + point.column / columns)
  (tile, tile.shape.cell(Point { row: point.row % rows, column: point.column % columns }))
}

// A cell on the rim of a tile, by the tile's number and the cell's rim index.
pub data RimPlace { tile: Int, index: Int }

// A rim index, and a neighbor that its cell has outside the tile. One that's off the map is none.
pub data Contact { index: Int, neighbor: RimPlace? }

pub spec fn Layout.is_contact(self, tile: Int, contact: Contact) -> Bool {
  near = @rim_spot(tile, contact.index)
  @has_rim_place(tile, contact.index) and match contact.neighbor {
    none => @is_edge(near)
    some(far) => far.tile != tile
      and @has_rim_place(far.tile, far.index)
      and near.touches(@rim_spot(far.tile, far.index))
  }
}

pub fn Layout.contacts(self, number: Int) -> List<Contact> {
  require 0 <= number < @tile_count()

  // These are all the places where the tile touches another or the edge of the map, and only those.
  claim every contact in result { @is_contact(number, contact) }
  claim every contact: Contact {
    if @is_contact(number, contact) { result.has(contact) }
  }

  tile = @tile(number)
  var contacts = List<Contact>()
  for index, cell in tile.shape.rim() {
    invariant every contact in contacts { @is_contact(number, contact) }

    for direction in 0..grid.steps.size {
      invariant @are_listed_before(number, index, direction, contacts)

      if @contact(tile, index, cell, direction) is some(contact) { contacts.push(contact) }
    }
  }

  contacts
}

// Returns none if a step in this direction stays on the tile.
fn Layout.contact(self, tile: Tile, index: Int, cell: Int, direction: Int) -> Contact? {
  proved require @is_tile(tile) and @has_rim_place(tile.number, index)
  proved require cell == tile.shape.rim_cell(index) and 0 <= direction < 8
  claim if result is some(contact) { @is_contact(tile.number, contact) }
  claim every contact: Contact {
    if @is_contact_toward(tile.number, index, direction, contact) { result == contact }
  }

  spec beyond = @beyond(tile.number, index, direction)
  proof contacts_are_steps(self, tile.number, index, direction)
  point = tile.shape.point(cell).plus(grid.steps[direction])
  prove beyond
    == Spot { row: tile.origin.row + point.row, column: tile.origin.column + point.column }
  proof tiles_never_overlap(self, tile.number, beyond)
  if tile.shape.has(point) { return none }
  Contact { index, neighbor: @rim_place(tile.origin.plus(point)) }
}

fn Layout.rim_place(self, point: Point) -> RimPlace? {
  claim @is_place_of(result, Spot { row: point.row, column: point.column })

  if not (0 <= point.row < @rows and 0 <= point.column < @columns) { return none }
  proof spot_is_in_its_tile(self, Spot { row: point.row, column: point.column })
  Shape { rows, columns } = @tile_shape
  tile = @tile(point.row / rows * @tiles_across() + point.column / columns)
  index = tile.shape.rim_index(Point { row: point.row % rows, column: point.column % columns })
  RimPlace { tile: tile.number, index }
}

test "the tiles cover each cell of the map once" {
  layout = Layout {
    rows: 5,
    columns: 6,
    tile_shape: Shape { rows: each(1..=7), columns: each(1..=7) },
  }

  points = layout.tiles()
    .flat_map(tile => List.filled_by(tile.shape.cell_count(), cell => tile.map_point(cell)))
  expect points.sorted() == List.filled_by(30, cell => Point { row: cell / 6, column: cell % 6 })
  for point in points {
    (tile, cell) = layout.locate(point)
    expect tile.map_point(cell) == point and 0 <= cell < tile.shape.cell_count()
  }
}

test "a corner cell touches three other tiles" {
  layout = Layout { rows: 4, columns: 4, tile_shape: Shape { rows: 2, columns: 2 } }
  var touched = List<(Int, Int)>()
  for contact in layout.contacts(0) {
    if contact.index == 3 and contact.neighbor is some(place) {
      touched.push((place.tile, place.index))
    }
  }

  expect touched.sorted() == [(1, 0), (1, 2), (2, 0), (2, 1), (3, 0)]
}
