// Why the basins' levels are the whole map's. Water that either one holds can be carried over to
// the other a tile at a time, with the same levels at every exit. So neither holds more than
// the other.
part of join

// The levels of one tile's basins.
spec fn Network.cut(self, levels: [Level], tile: Int) -> List<Level> {
  opaque

  claim result.size == @drainage(tile).basin_count
  claim every basin, level in result { level == @basin_level(levels, tile, basin) }

  range_list(0, @drainage(tile).basin_count).map(basin => @basin_level(levels, tile, basin))
}

// The levels, with those from `first` on taken from `rest`.
spec fn spliced(levels: [Level], first: Int, rest: [Level]) -> List<Level> {
  opaque

  claim result.size == levels.size
  claim every i, level in result {
    level == if i < first { levels[i] } else { level_at(rest, i - first) }
  }

  range_list(0, levels.size)
    .map(i => if i < first { level_at(levels, i) } else { level_at(rest, i - first) })
}

spec fn Network.stands_for(self, map: Division) -> Bool {
  identical(@design, map.design) and @is_numbered() and are_summaries_of(map, @summaries, @guess)
}

spec fn Network.agrees_at_exits(self, levels: [Level], water: Surface, tile: Int) -> Bool {
  every index in 0..@design.exit_count(tile) {
    @exit_level(levels, tile, index) == water.at(@design.exit_spot(tile, index))
  }
}

// Whether both kinds of water are still on a tile, and have the same levels at its exits.
spec fn Network.matches_on(
  self,
  map: Division,
  levels: [Level],
  water: Surface,
  tile: Int,
) -> Bool {
  opaque

  @holds_within(levels, tile)
    and map.is_still_on(water, tile)
    and @agrees_at_exits(levels, water, tile)
}

spec fn Network.matches_before(
  self,
  map: Division,
  levels: [Level],
  water: Surface,
  end: Int,
) -> Bool {
  levels.size == @basin_count and every tile in 0..end { @matches_on(map, levels, water, tile) }
}

spec fn Network.matches(self, map: Division, levels: [Level], water: Surface) -> Bool {
  @matches_before(map, levels, water, @summaries.size)
}

proof fn tile_matches(network: Network, map: Division, levels: [Level], water: Surface, tile: Int) {
  spec (drainage, shape) = (network.drainage(tile), map.layout.shape_of(tile))

  require network.stands_for(map), map.layout.has_tile(tile)
  require map.is_still_on(water, tile), is_under(map.heights(tile), map.cut(water, tile))
  require drainage.is_still(network.cut(levels, tile))
  require drainage.agree_at_exits(
    shape,
    map.design.ends_on(tile),
    network.cut(levels, tile),
    map.cut(water, tile),
  )

  claim network.matches_on(map, levels, water, tile)

  prove drainage.stands_for(shape, map.design.ends_on(tile), map.heights(tile))
}

// A tile's match depends on its own basins and cells alone.
proof fn tile_still_matches(
  network: Network,
  map: Division,
  tile: Int,
  levels: [Level],
  water: Surface,
  new_levels: [Level],
  new_water: Surface,
) {
  require network.stands_for(map),
    map.layout.has_tile(tile),
    network.matches_on(map, levels, water, tile)
  require every basin in 0..network.drainage(tile).basin_count {
    network.basin_level(new_levels, tile, basin) == network.basin_level(levels, tile, basin)
  }

  require map.cut(new_water, tile) == map.cut(water, tile)
  claim network.matches_on(map, new_levels, new_water, tile)
}

proof fn carry_to_basins(network: Network, map: Division, water: Surface, end: Int) {
  require network.stands_for(map),
    map.terrain().is_filled_by(water),
    0 <= end <= network.summaries.size
  decreases end
  claim any levels: List<Level> { network.matches_before(map, levels, water, end) }

  if end == 0 {
    prove network.matches_before(
      map,
      range_list(0, network.basin_count).map(_ => above_all),
      water,
      end,
    )
  } else {
    tile = end - 1
    (drainage, shape) = (network.drainage(tile), map.layout.shape_of(tile))
    carry_to_basins(network, map, water, tile)
    division.each_tile_holds(map, water, tile)
    division.water_covers_tile(map, water, tile)

    prove every earlier: List<Level> {
      every own: List<Level> {
        if network.matches_before(map, earlier, water, tile)
            and drainage.is_still(own)
            and drainage.agree_at_exits(
              shape,
              map.design.ends_on(tile),
              own,
              map.cut(water, tile),
            ) {
          any levels: List<Level> { network.matches_before(map, levels, water, end) }
        }
      }
    } by {
      joined = spliced(earlier, network.first(tile), own)
      tile_matches(network, map, joined, water, tile)
      prove every each in 0..tile { network.matches_on(map, joined, water, each) } by {
        tile_still_matches(network, map, each, earlier, water, joined, water)
      }
    }
  }
}

proof fn carry_to_map(network: Network, map: Division, levels: [Level], end: Int) {
  require network.stands_for(map), network.can_hold(levels), 0 <= end <= network.summaries.size
  decreases end
  claim any water: Surface { network.matches_before(map, levels, water, end) }

  if end > 0 {
    tile = end - 1
    (drainage, shape, own) =
      (network.drainage(tile), map.layout.shape_of(tile), network.cut(levels, tile))
    carry_to_map(network, map, levels, tile)
    prove drainage.stands_for(shape, map.design.ends_on(tile), map.heights(tile))
    prove drainage.is_still(own)

    prove every earlier: Surface {
      every cells: List<Level> {
        if network.matches_before(map, levels, earlier, tile)
            and flood.rests_on(shape, map.heights(tile), cells)
            and drainage.agree_at_exits(shape, map.design.ends_on(tile), own, cells) {
          any water: Surface { network.matches_before(map, levels, water, end) }
        }
      }
    } by {
      joined = map.paste(earlier, tile, cells)
      division.pasting_changes_one_tile(map, earlier, tile, cells)
      tile_matches(network, map, levels, joined, tile)
      prove every each in 0..tile { network.matches_on(map, levels, joined, each) } by {
        tile_still_matches(network, map, each, levels, earlier, levels, joined)
      }
    }
  }
}

proof fn exit_matches(
  network: Network,
  map: Division,
  levels: [Level],
  water: Surface,
  tile: Int,
  index: Int,
) {
  require network.stands_for(map),
    network.matches(map, levels, water),
    map.design.has_exit(tile, index)

  spec (cell, spot) = (network.exit_cell(tile, index), map.design.exit_spot(tile, index))
  claim network.exit_level(levels, tile, index) == water.at(spot)
  claim cell.height == map.ground.at(spot) and (cell.basin is not none or cell.height == above_all)
}

proof fn basins_hold_at_seams(
  network: Network,
  map: Division,
  levels: [Level],
  water: Surface,
  tile: Int,
) {
  require network.stands_for(map), network.matches(map, levels, water), map.layout.has_tile(tile)
  require map.terrain().can_hold(water)
  claim network.holds_around(levels, tile)

  division.each_tile_holds(map, water, tile)
  prove every contact: Contact {
    if map.layout.is_contact(tile, contact) { network.holds_at(levels, tile, contact) }
  } by {
    exit_matches(network, map, levels, water, tile, contact.index)
    if contact.neighbor is some(far) {
      exit_matches(network, map, levels, water, far.tile, far.index)
      division.each_tile_holds(map, water, far.tile)

      // The two sides are balanced because no water crosses the other way either.
      back = Contact { index: far.index, neighbor: RimPlace { tile, index: contact.index } }
      prove map.holds_at(water, far.tile, back)
    }
  }
}

proof fn map_holds_at_seams(
  network: Network,
  map: Division,
  levels: [Level],
  water: Surface,
  tile: Int,
) {
  require network.stands_for(map), network.matches(map, levels, water), map.layout.has_tile(tile)
  require network.can_hold(levels)
  claim map.holds_around(water, tile)

  prove every contact: Contact {
    if map.layout.is_contact(tile, contact) { map.holds_at(water, tile, contact) }
  } by {
    exit_matches(network, map, levels, water, tile, contact.index)
    prove network.holds_at(levels, tile, contact)
    if contact.neighbor is some(far) {
      exit_matches(network, map, levels, water, far.tile, far.index)
      back = Contact { index: far.index, neighbor: RimPlace { tile, index: contact.index } }
      prove network.holds_at(levels, far.tile, back)
    }
  }
}

proof fn drain_matches(
  network: Network,
  map: Division,
  levels: [Level],
  water: Surface,
  drain: Drain,
) {
  require network.stands_for(map), network.matches(map, levels, water), map.design.drains.has(drain)
  claim network.holds_through(levels, drain) == map.terrain().holds_through(water, drain)

  ends_are_exits(map.design, drain)
  (start, end) = (map.design.place_of(drain.from), map.design.place_of(drain.far_end()))
  exit_matches(network, map, levels, water, start.tile, start.index)
  exit_matches(network, map, levels, water, end.tile, end.index)
}

proof fn basins_hold_no_less(
  network: Network,
  map: Division,
  levels: [Level],
  water: Surface,
  tile: Int,
  index: Int,
) {
  require network.stands_for(map), map.design.has_exit(tile, index)
  require network.is_filled_by(levels), map.terrain().is_filled_by(water)
  claim water.at(map.design.exit_spot(tile, index)) <= network.exit_level(levels, tile, index)

  carry_to_basins(network, map, water, network.summaries.size)
  prove every carried: List<Level> {
    if network.matches(map, carried, water) {
      water.at(map.design.exit_spot(tile, index)) <= network.exit_level(levels, tile, index)
    }
  } by {
    prove every each in 0..network.summaries.size {
      network.holds_within(carried, each) and network.holds_around(carried, each)
    } by {
      basins_hold_at_seams(network, map, carried, water, each)
    }

    prove every drain in map.design.drains { network.holds_through(carried, drain) } by {
      drain_matches(network, map, carried, water, drain)
    }

    exit_matches(network, map, carried, water, tile, index)
  }
}

proof fn basins_hold_no_more(
  network: Network,
  map: Division,
  levels: [Level],
  water: Surface,
  tile: Int,
  index: Int,
) {
  require network.stands_for(map), map.design.has_exit(tile, index)
  require network.can_hold(levels), map.terrain().is_filled_by(water)
  claim network.exit_level(levels, tile, index) <= water.at(map.design.exit_spot(tile, index))

  carry_to_map(network, map, levels, network.summaries.size)
  spot = map.design.exit_spot(tile, index)
  cell_is_on_map(
    map.layout,
    tile,
    map.layout.shape_of(tile).exit_cell(map.design.ends_on(tile), index),
  )
  prove map.terrain().is_limit(spot, water.at(spot))
  prove every carried: Surface {
    if network.matches(map, levels, carried) {
      network.exit_level(levels, tile, index) <= water.at(spot)
    }
  } by {
    prove every each in 0..network.summaries.size {
      map.is_still_on(carried, each) and map.holds_around(carried, each)
    } by {
      map_holds_at_seams(network, map, levels, carried, each)
    }

    prove every drain in map.design.drains { map.terrain().holds_through(carried, drain) } by {
      drain_matches(network, map, levels, carried, drain)
    }

    division.the_whole_map_holds(map, carried)
  }
}

proof fn exits_are_right(network: Network, levels: [Level], tile: Int, exits: [Level]) {
  require network.is_numbered(), network.is_filled_by(levels), network.design.layout.has_tile(tile)
  require exits.size == network.drainage(tile).exits.size
  require every index, level in exits { level == network.exit_level(levels, tile, index) }
  claim are_right_exits(network.design, network.summaries, network.guess, tile, exits)

  prove every map: Division {
    every water: Surface {
      if identical(map.design, network.design)
          and are_summaries_of(map, network.summaries, network.guess)
          and map.terrain().is_filled_by(water) {
        map.is_at_exits(water, tile, exits)
      }
    }
  } by {
    prove every index, level in exits { level == water.at(map.design.exit_spot(tile, index)) } by {
      basins_hold_no_less(network, map, levels, water, tile, index)
      basins_hold_no_more(network, map, levels, water, tile, index)
    }
  }
}
