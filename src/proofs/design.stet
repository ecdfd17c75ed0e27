// Why each end of a drain is one of its tile's exits.
part of design

spec fn ends_in(ends_by_tile: Map<Int, List<Int>>, tile: Int) -> [Int] {
  if ends_by_tile.get(tile) is some(ends) { ends } else { [] }
}

spec fn is_place_of(layout: Layout, ends: [Int], place: ExitPlace, point: Point) -> Bool {
  number = place.index - layout.shape_of(place.tile).rim_size()
  0 <= number < ends.size
    and layout.has_cell(place.tile, ends[number])
    and layout.spot(place.tile, ends[number]) == point.spot()
}

spec fn are_placed(
  layout: Layout,
  ends_by_tile: Map<Int, List<Int>>,
  places: Map<Point, ExitPlace>,
) -> Bool {
  opaque

  every point, place in places {
    is_place_of(layout, ends_in(ends_by_tile, place.tile), place, point)
  }
}

spec fn have_places(drains: [Drain], places: Map<Point, ExitPlace>) -> Bool {
  opaque

  every drain in drains { places.has(drain.from) and places.has(drain.far_end()) }
}

pub spec fn Design.ends_on(self, tile: Int) -> [Int] {
  opaque

  ends_in(@ends_by_tile, tile)
}

pub spec fn Design.place_of(self, end: Point) -> ExitPlace {
  opaque

  @places.get(end) else ExitPlace { tile: 0, index: 0 }
}

pub spec fn Design.exit_count(self, tile: Int) -> Int {
  @layout.shape_of(tile).exit_count(@ends_on(tile))
}

pub spec fn Design.has_exit(self, tile: Int, index: Int) -> Bool {
  @layout.has_tile(tile) and 0 <= index < @exit_count(tile)
}

pub spec fn Design.exit_spot(self, tile: Int, index: Int) -> Spot {
  @layout.spot(tile, @layout.shape_of(tile).exit_cell(@ends_on(tile), index))
}

pub spec fn Design.is_exit(self, end: Point) -> Bool {
  place = @place_of(end)
  @layout.has(end.spot())
    and @has_exit(place.tile, place.index)
    and @exit_spot(place.tile, place.index) == end.spot()
}

pub proof fn ends_are_exits(design: Design, drain: Drain) {
  require design.drains.has(drain)
  claim design.is_exit(drain.from) and design.is_exit(drain.far_end())
}
