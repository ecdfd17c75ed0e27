// Why the eight steps from each rim cell find all of a tile's contacts.
part of layout

pub spec fn Layout.has_rim_place(self, tile: Int, index: Int) -> Bool {
  @has_tile(tile) and 0 <= index < @shape_of(tile).rim_size()
}

pub spec fn Layout.rim_spot(self, tile: Int, index: Int) -> Spot {
  @spot(tile, @shape_of(tile).rim_cell(index))
}

pub spec fn Layout.rim_index_at(self, spot: Spot) -> Int {
  @shape_of(@tile_at(spot)).rim_position(@cell_at(spot))
}

spec fn Layout.is_place_of(self, place: RimPlace?, spot: Spot) -> Bool {
  match place {
    none => not @has(spot)
    some(far) => @has(spot) and far.tile == @tile_at(spot) and far.index == @rim_index_at(spot)
  }
}

spec fn Layout.beyond(self, tile: Int, index: Int, direction: Int) -> Spot {
  require 0 <= direction < 8

  (near, step) = (@rim_spot(tile, index), grid.steps[direction])
  Spot { row: near.row + step.row, column: near.column + step.column }
}

// Several steps may lead off the map, and this picks one.
spec fn Layout.direction_of(self, tile: Int, contact: Contact) -> Int {
  opaque

  claim if @is_contact(tile, contact) { 0 <= result < 8 }

  near = @rim_spot(tile, contact.index)
  place = contact.neighbor else {
    if near.row == 0 { return 1 }
    if near.row == @rows - 1 { return 6 }
    return if near.column == 0 { 3 } else { 4 }
  }

  proof if @is_contact(tile, contact) {
    rim_place_is_on_map(self, tile, contact.index)
    rim_place_is_on_map(self, place.tile, place.index)
  }

  far = @rim_spot(place.tile, place.index)
  grid.direction_of(far.row - near.row, far.column - near.column)
}

spec fn Layout.is_contact_toward(
  self,
  tile: Int,
  index: Int,
  direction: Int,
  contact: Contact,
) -> Bool {
  @is_contact(tile, contact)
    and contact.index == index
    and @direction_of(tile, contact) == direction
}

spec fn Layout.are_listed_before(
  self,
  tile: Int,
  index: Int,
  direction: Int,
  contacts: [Contact],
) -> Bool {
  every contact: Contact {
    is_earlier =
      contact.index < index or (contact.index == index and @direction_of(tile, contact) < direction)
    if @is_contact(tile, contact) and is_earlier { contacts.has(contact) }
  }
}

pub proof fn rim_place_is_on_map(layout: Layout, tile: Int, index: Int) {
  require layout.has_rim_place(tile, index)
  claim layout.has(layout.rim_spot(tile, index))
  claim layout.tile_at(layout.rim_spot(tile, index)) == tile
  claim layout.rim_index_at(layout.rim_spot(tile, index)) == index

  cell_is_on_map(layout, tile, layout.shape_of(tile).rim_cell(index))
}

pub proof fn seam_is_on_rim(layout: Layout, spot: Spot, other: Spot) {
  require layout.has(spot), spot.touches(other)
  require layout.is_edge(spot) or layout.tile_at(other) != layout.tile_at(spot)
  claim layout.has_rim_place(layout.tile_at(spot), layout.rim_index_at(spot))
  claim layout.rim_spot(layout.tile_at(spot), layout.rim_index_at(spot)) == spot

  spot_is_a_cell(layout, spot)
  only_the_rim_touches_outside(layout, layout.tile_at(spot), layout.cell_at(spot), other)
}

proof fn contacts_are_steps(layout: Layout, tile: Int, index: Int, direction: Int) {
  require layout.has_rim_place(tile, index), 0 <= direction < 8

  spec beyond = layout.beyond(tile, index, direction)
  spec is_outside = not layout.has(beyond) or layout.tile_at(beyond) != tile
  claim every contact: Contact {
    if layout.is_contact_toward(tile, index, direction, contact) {
      is_outside and layout.is_place_of(contact.neighbor, beyond)
    }
  } by {
    if contact.neighbor is some(far) { rim_place_is_on_map(layout, far.tile, far.index) }
  }

  claim every contact: Contact {
    if is_outside and contact.index == index and layout.is_place_of(contact.neighbor, beyond) {
      layout.is_contact(tile, contact)
    }
  }

  rim_place_is_on_map(layout, tile, index)
  if is_outside and layout.has(beyond) {
    seam_is_on_rim(layout, beyond, layout.rim_spot(tile, index))
  }
}
