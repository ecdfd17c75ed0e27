// Joins the tiles' summaries along their edges, and through the drains.
import ./basins { Basins }
import ./design { Design, Drain, ends_are_exits }
import ./division { Division }
import ./flood
import ./grid { Level, Point, above_all, are_balanced, is_under, level_at }
import ./ground { Guess }
import ./layout { Contact, Layout, RimPlace, cell_is_on_map }
import ./summary { Drainage, ExitCell, Summary }
import ./terrain { Surface }

part proofs/join, proofs/network

// The water level at each of a tile's exits, for each guess at the map's unknown ground.
pub data ExitLevels { lowest: List<Level>, highest: List<Level> }

pub spec fn are_summaries_of(map: Division, summaries: [Summary], guess: Guess) -> Bool {
  summaries.size == map.layout.tile_count() and every tile in 0..summaries.size {
    drainage_of(summaries, guess, tile)
      .stands_for(map.layout.shape_of(tile), map.design.ends_on(tile), map.heights(tile))
  }
}

// Whether a tile's exits have these levels in the answer for any map that the summaries stand for.
pub spec fn are_right_exits(
  design: Design,
  summaries: [Summary],
  guess: Guess,
  tile: Int,
  exits: [Level],
) -> Bool {
  opaque

  every map: Division {
    every water: Surface {
      if identical(map.design, design)
          and are_summaries_of(map, summaries, guess)
          and map.terrain().is_filled_by(water) {
        map.is_at_exits(water, tile, exits)
      }
    }
  }
}

pub fn exit_levels(design: Design, summaries: [Summary]) -> List<ExitLevels> {
  require summaries.size == design.layout.tile_count()

  // Each exit gets the levels that it would have if the map had been solved whole.
  claim result.size == summaries.size
  claim every tile, exits in result {
    are_right_exits(design, summaries, :lowest, tile, exits.lowest)
      and are_right_exits(design, summaries, :highest, tile, exits.highest)
  }

  (low, high) = (Network.of(design, summaries, :lowest), Network.of(design, summaries, :highest))
  (lowest, highest) = (low.overflow_levels(), high.overflow_levels())
  List.filled_by(summaries.size, tile => ExitLevels {
    lowest: low.exit_levels(tile, lowest),
    highest: high.exit_levels(tile, highest),
  })
}

// The map's basins are numbered a tile at a time, and `first_basins` has where each tile's begin.
data Network {
  design: read Design,
  summaries: [Summary],
  guess: Guess,
  first_basins: List<u32>,
  basin_count: u32,
}

fn Network.of(design: Design, summaries: [Summary], guess: Guess) -> Network {
  claim identical(result.design, design) and result.summaries == summaries and result.guess == guess
  claim result.is_numbered()

  var first_basins = List<u32>(), basin_count: u32 = 0
  for summary in summaries {
    first_basins.push(basin_count)
    basin_count += summary.assuming(guess).basin_count
  }

  Network { design, summaries, guess, first_basins, basin_count }
}

fn Network.overflow_levels(self) -> List<Level> {
  claim @is_filled_by(result)

  var basins = Basins.new(@basin_count)
  for tile in 0..@summaries.size {
    invariant every levels: List<Level> { basins.can_hold(levels) == @holds_before(levels, tile) }

    @add_spills(edit basins, tile)
    @add_seams(edit basins, tile)
  }

  for done, drain in @design.drains {
    invariant every levels: List<Level> {
      basins.can_hold(levels)
        == (@holds_before(levels, @summaries.size) and @holds_through_first(levels, done))
    }

    @add_drain(edit basins, drain)
  }

  basins.overflow_levels()
}

fn Network.add_spills(self, edit basins: Basins, tile: Int) {
  claim every levels: List<Level> {
    basins.can_hold(levels) == ((old basins).can_hold(levels) and @holds_within(levels, tile))
  }

  first = @first_basins[tile]
  spills = @summaries[tile].assuming(@guess).spills
  for done, spill in spills {
    invariant every levels: List<Level> {
      basins.can_hold(levels)
        == ((old basins).can_hold(levels)
          and every i in 0..done { @holds_over(levels, tile, spills[i]) })
    }

    basins.connect(first + spill.from, first + spill.to, spill.level)
  }
}

fn Network.add_seams(self, edit basins: Basins, tile: Int) {
  claim every levels: List<Level> {
    basins.can_hold(levels) == ((old basins).can_hold(levels) and @holds_around(levels, tile))
  }

  // Two basins usually touch at many cells of a seam, and only the lowest of those matters.
  var crossings = Map<(u32, u32), Level>()
  contacts = @design.layout.contacts(tile)
  for done, contact in contacts {
    invariant every levels: List<Level> {
      (basins.can_hold(levels) and are_uncrossed(crossings, levels))
        == ((old basins).can_hold(levels)
          and every i in 0..done { @holds_at(levels, tile, contacts[i]) })
    }

    @add_contact(edit basins, edit crossings, tile, contact)
  }

  connect_all(edit basins, crossings)
}

fn Network.add_contact(
  self,
  edit basins: Basins,
  edit crossings: Crossings,
  tile: Int,
  contact: Contact,
) {
  claim every levels: List<Level> {
    held = (old basins).can_hold(levels) and are_uncrossed(old crossings, levels)
    (basins.can_hold(levels) and are_uncrossed(crossings, levels))
      == (held and @holds_at(levels, tile, contact))
  }

  near = @summaries[tile].assuming(@guess).exits[contact.index]
  from = @first_basins[tile] + (near.basin else return)
  place = contact.neighbor else return basins.add_escape(from, near.height)
  if place.tile < tile { return }  // That tile has added this contact already.

  far = @summaries[place.tile].assuming(@guess).exits[place.index]
  to = @first_basins[place.tile] + (far.basin else return)
  edit level = crossings.get_or_insert((from, to), above_all)
  level = min(level, max(near.height, far.height))
}

// The level at which water crosses a seam between two basins.
type Crossings = Map<(u32, u32), Level>

fn connect_all(edit basins: Basins, crossings: Crossings) {
  claim every levels: List<Level> {
    basins.can_hold(levels) == ((old basins).can_hold(levels) and are_uncrossed(crossings, levels))
  }

  for (from, to), level in crossings { basins.connect(from, to, level) }
}

// An end that's in no basin is `above_all`, and so is its drain's sill.
fn Network.add_drain(self, edit basins: Basins, drain: Drain) {
  claim every levels: List<Level> {
    basins.can_hold(levels) == ((old basins).can_hold(levels) and @holds_through(levels, drain))
  }

  (from, near_height) = @basin_at(drain.from) else return
  sill = max(drain.level, near_height)
  far_end = drain.to else return basins.add_escape(from, sill)
  (to, far_height) = @basin_at(far_end) else return
  basins.connect(from, to, max(sill, far_height))
}

// The basin that a drain's end is in, and the height of its ground.
fn Network.basin_at(self, end: Point) -> (u32, Level)? {
  place = @design.place(end)
  cell = @summaries[place.tile].assuming(@guess).exits[place.index]
  (@first_basins[place.tile] + try cell.basin, cell.height)
}

fn Network.exit_levels(self, tile: Int, levels: [Level]) -> List<Level> {
  proved require @is_numbered() and @is_filled_by(levels) and @design.layout.has_tile(tile)
  claim are_right_exits(@design, @summaries, @guess, tile, result)

  exits: List<Level> = @summaries[tile].assuming(@guess).exits.map(cell => {
    basin = cell.basin else return above_all
    max(cell.height, levels[@first_basins[tile] + basin])
  })

  proof exits_are_right(self, levels, tile, exits)
  exits
}
