// Where each tile's cells are on the map, and why the tiles cover each cell of the map once.
part of layout

spec fn Layout.top(self, tile: Int) -> Int {
  opaque

  tile / @tiles_across() * @tile_shape.rows
}

spec fn Layout.left(self, tile: Int) -> Int {
  opaque

  tile % @tiles_across() * @tile_shape.columns
}

pub spec fn Layout.shape_of(self, tile: Int) -> Shape {
  opaque

  Shape {
    rows: max(1, min(@tile_shape.rows, @rows - @top(tile))),
    columns: max(1, min(@tile_shape.columns, @columns - @left(tile))),
  }
}

spec fn Layout.is_tile(self, tile: Tile) -> Bool {
  tile.shape == @shape_of(tile.number)
    and tile.origin.row == @top(tile.number)
    and tile.origin.column == @left(tile.number)
}

pub spec fn Layout.has_tile(self, tile: Int) -> Bool { 0 <= tile < @tile_count() }

pub spec fn Layout.has_cell(self, tile: Int, cell: Int) -> Bool {
  @has_tile(tile) and 0 <= cell < @shape_of(tile).cell_count()
}

pub spec fn Layout.spot(self, tile: Int, cell: Int) -> Spot {
  opaque

  columns = @shape_of(tile).columns
  Spot { row: @top(tile) + cell / columns, column: @left(tile) + cell % columns }
}

pub spec fn Layout.tile_at(self, spot: Spot) -> Int {
  opaque

  spot.row / @tile_shape.rows * @tiles_across() + spot.column / @tile_shape.columns
}

pub spec fn Layout.cell_at(self, spot: Spot) -> Int {
  opaque

  tile = @tile_at(spot)
  (spot.row - @top(tile)) * @shape_of(tile).columns + (spot.column - @left(tile))
}

spec fn Layout.is_in_tile(self, tile: Int, spot: Spot) -> Bool {
  0 <= spot.row - @top(tile) < @shape_of(tile).rows
    and 0 <= spot.column - @left(tile) < @shape_of(tile).columns
}

proof fn spot_is_in_its_tile(layout: Layout, spot: Spot) {
  require layout.has(spot)
  claim layout.has_tile(layout.tile_at(spot))
  claim layout.top(layout.tile_at(spot)) == spot.row - spot.row % layout.tile_shape.rows
  claim layout.left(layout.tile_at(spot)) == spot.column - spot.column % layout.tile_shape.columns
  claim layout.is_in_tile(layout.tile_at(spot), spot)
}

proof fn tiles_never_overlap(layout: Layout, tile: Int, spot: Spot) {
  require layout.has_tile(tile)
  claim layout.is_in_tile(tile, spot) == (layout.has(spot) and layout.tile_at(spot) == tile)
}

// Each cell of each tile is a different cell of the map.
pub proof fn cell_is_on_map(layout: Layout, tile: Int, cell: Int) {
  require layout.has_cell(tile, cell)
  claim layout.has(layout.spot(tile, cell))
  claim layout.tile_at(layout.spot(tile, cell)) == tile
  claim layout.cell_at(layout.spot(tile, cell)) == cell
}

// Each cell of the map is in a tile.
pub proof fn spot_is_a_cell(layout: Layout, spot: Spot) {
  require layout.has(spot)
  claim layout.has_cell(layout.tile_at(spot), layout.cell_at(spot))
  claim layout.spot(layout.tile_at(spot), layout.cell_at(spot)) == spot

  tile = layout.tile_at(spot)
  grid.cell_is_at(
    layout.shape_of(tile),
    spot.row - layout.top(tile),
    spot.column - layout.left(tile),
  )
}

pub proof fn cells_touch_as_on_map(layout: Layout, tile: Int, a: Int, b: Int) {
  claim layout.shape_of(tile).touches(a, b) == layout.spot(tile, a).touches(layout.spot(tile, b))
}

pub proof fn only_the_rim_touches_outside(layout: Layout, tile: Int, cell: Int, other: Spot) {
  require layout.has_cell(tile, cell), layout.spot(tile, cell).touches(other)
  claim layout.shape_of(tile).is_rim(cell) or (layout.has(other) and layout.tile_at(other) == tile)
  claim layout.shape_of(tile).is_rim(cell) or not layout.is_edge(layout.spot(tile, cell))
}
