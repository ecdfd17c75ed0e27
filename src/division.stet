// A terrain that's divided into tiles. It holds water just when each tile, each seam and each
// drain does. Only claims use this module.
import ./design { Design }
import ./flood
import ./grid { Level, Shape, Spot, level_at }
import ./layout {
  Contact, Layout, RimPlace, cell_is_on_map, cells_touch_as_on_map, rim_place_is_on_map,
  seam_is_on_rim, spot_is_a_cell,
}
import ./terrain { Surface, Terrain }

pub spec data Division { layout: Layout, design: Design, ground: Surface }
  where design.layout == layout

pub spec fn Division.terrain(self) -> Terrain {
  Terrain { rows: @layout.rows, columns: @layout.columns, ground: @ground, drains: @design.drains }
}

// A surface's levels on the cells of one tile.
pub spec fn Division.cut(self, surface: Surface, tile: Int) -> List<Level> {
  opaque

  claim result.size == @layout.shape_of(tile).cell_count()
  claim every cell, level in result { level == surface.at(@layout.spot(tile, cell)) }

  range_list(0, @layout.shape_of(tile).cell_count())
    .map(cell => surface.at(@layout.spot(tile, cell)))
}

pub spec fn Division.heights(self, tile: Int) -> List<Level> { @cut(@ground, tile) }

// Whether `exits` has the surface's levels at a tile's exits.
pub spec fn Division.is_at_exits(self, surface: Surface, tile: Int, exits: [Level]) -> Bool {
  exits.size == @design.exit_count(tile)
    and every index, level in exits { level == surface.at(@design.exit_spot(tile, index)) }
}

pub proof fn water_covers_tile(map: Division, water: Surface, tile: Int) {
  require map.terrain().is_filled_by(water), map.layout.has_tile(tile)
  claim grid.is_under(map.heights(tile), map.cut(water, tile))
}

// The surface with other levels on one tile.
pub spec fn Division.paste(self, surface: Surface, tile: Int, levels: [Level]) -> Surface {
  opaque

  claim every spot: Spot {
    if @layout.has(spot) {
      result.at(spot) == @pasted_level(surface, tile, levels, spot)
    }
  }

  Surface.filled_by(
    @layout.rows,
    @layout.columns,
    spot => @pasted_level(surface, tile, levels, spot),
  )
}

spec fn Division.pasted_level(
  self,
  surface: Surface,
  tile: Int,
  levels: [Level],
  spot: Spot,
) -> Level {
  if @layout.tile_at(spot) == tile {
    level_at(levels, @layout.cell_at(spot))
  } else {
    surface.at(spot)
  }
}

pub proof fn pasting_changes_one_tile(map: Division, surface: Surface, tile: Int, levels: [Level]) {
  require levels.size == map.layout.shape_of(tile).cell_count()
  claim every each in 0..map.layout.tile_count() {
    map.cut(map.paste(surface, tile, levels), each)
      == if each == tile { levels } else { map.cut(surface, each) }
  } by {
    prove every cell, level in map.cut(map.paste(surface, tile, levels), each) {
      level == if each == tile { levels[cell] } else { map.cut(surface, each)[cell] }
    } by {
      cell_is_on_map(map.layout, each, cell)
    }
  }
}

pub spec fn Division.is_still_on(self, water: Surface, tile: Int) -> Bool {
  flood.is_still(@layout.shape_of(tile), @heights(tile), @cut(water, tile))
}

// Whether no water would leave the tile by this contact.
pub spec fn Division.holds_at(self, water: Surface, tile: Int, contact: Contact) -> Bool {
  near = @layout.rim_spot(tile, contact.index)
  water.at(near) <= @ground.at(near)
    or (contact.neighbor is some(far)
      and water.at(near) <= water.at(@layout.rim_spot(far.tile, far.index)))
}

pub spec fn Division.holds_around(self, water: Surface, tile: Int) -> Bool {
  every contact: Contact {
    if @layout.is_contact(tile, contact) { @holds_at(water, tile, contact) }
  }
}

pub proof fn each_tile_holds(map: Division, water: Surface, tile: Int) {
  require map.terrain().can_hold(water), map.layout.has_tile(tile)
  claim map.is_still_on(water, tile)
  claim map.holds_around(water, tile)

  (layout, shape) = (map.layout, map.layout.shape_of(tile))
  prove every a in 0..shape.cell_count() {
    every b in 0..shape.cell_count() {
      if shape.touches(a, b) {
        map.terrain().holds_between(water, layout.spot(tile, b), layout.spot(tile, a))
      }
    }
  }

  prove every contact: Contact {
    if layout.is_contact(tile, contact) { map.holds_at(water, tile, contact) }
  } by {
    near = layout.rim_spot(tile, contact.index)
    rim_place_is_on_map(layout, tile, contact.index)
    prove map.terrain().holds_between(water, near, near)
    if contact.neighbor is some(far) { rim_place_is_on_map(layout, far.tile, far.index) }
  }
}

pub proof fn the_whole_map_holds(map: Division, water: Surface) {
  require every tile in 0..map.layout.tile_count() {
    map.is_still_on(water, tile) and map.holds_around(water, tile)
  }

  require every drain in map.design.drains { map.terrain().holds_through(water, drain) }
  claim map.terrain().can_hold(water)

  prove every spot: Spot {
    every other: Spot {
      if map.layout.has(spot) and map.layout.has(other) and spot.touches(other) {
        map.terrain().holds_between(water, spot, other)
      }
    }
  } by {
    neighbors_hold(map, water, map.layout.tile_at(spot), spot, other)
  }
}

proof fn neighbors_hold(map: Division, water: Surface, tile: Int, spot: Spot, other: Spot) {
  require map.layout.has(spot), map.layout.has(other), spot.touches(other)
  require tile == map.layout.tile_at(spot),
    map.is_still_on(water, tile),
    map.holds_around(water, tile)
  claim map.terrain().holds_between(water, spot, other)

  layout = map.layout
  spot_is_a_cell(layout, spot)
  spot_is_a_cell(layout, other)
  if layout.is_edge(spot) {
    seam_is_on_rim(layout, spot, other)
    prove map.holds_at(water, tile, Contact { index: layout.rim_index_at(spot), neighbor: none })
  } else if layout.tile_at(other) == tile {
    cells_touch_as_on_map(layout, tile, layout.cell_at(other), layout.cell_at(spot))
  } else {
    seam_is_on_rim(layout, spot, other)
    seam_is_on_rim(layout, other, spot)
    far = RimPlace { tile: layout.tile_at(other), index: layout.rim_index_at(other) }
    prove map.holds_at(water, tile, Contact { index: layout.rim_index_at(spot), neighbor: far })
  }
}
