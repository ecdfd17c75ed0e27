// What it takes for the whole map's basins to hold water at some levels.
part of join

pub spec fn drainage_of(summaries: [Summary], guess: Guess, tile: Int) -> Drainage {
  opaque

  if 0 <= tile < summaries.size { return summaries[tile].assuming(guess) }
  Drainage { basin_count: 0, exits: [], spills: [] }
}

// Whether no two tiles' basins share a number.
spec fn are_apart(summaries: [Summary], guess: Guess, first_basins: [u32], count: Int) -> Bool {
  every tile, first in first_basins {
    end = first + drainage_of(summaries, guess, tile).basin_count
    end <= count and every later in tile + 1..first_basins.size { end <= first_basins[later] }
  }
}

spec fn Network.is_numbered(self) -> Bool {
  @first_basins.size == @summaries.size
    and are_apart(@summaries, @guess, @first_basins, @basin_count)
}

spec fn Network.drainage(self, tile: Int) -> Drainage { drainage_of(@summaries, @guess, tile) }

spec fn Network.first(self, tile: Int) -> Int {
  if 0 <= tile < @first_basins.size { @first_basins[tile] } else { 0 }
}

spec fn Network.exit_cell(self, tile: Int, index: Int) -> ExitCell {
  exits = @drainage(tile).exits
  if 0 <= index < exits.size { exits[index] } else { ExitCell { height: above_all, basin: none } }
}

spec fn Network.basin_level(self, levels: [Level], tile: Int, basin: Int) -> Level {
  level_at(levels, @first(tile) + basin)
}

spec fn Network.exit_level(self, levels: [Level], tile: Int, index: Int) -> Level {
  cell = @exit_cell(tile, index)
  basin = cell.basin else return above_all
  max(cell.height, @basin_level(levels, tile, basin))
}

spec fn Network.holds_over(self, levels: [Level], tile: Int, spill: summary.Spill) -> Bool {
  are_balanced(
    @basin_level(levels, tile, spill.from),
    @basin_level(levels, tile, spill.to),
    spill.level,
  )
}

spec fn Network.holds_within(self, levels: [Level], tile: Int) -> Bool {
  opaque

  every spill in @drainage(tile).spills { @holds_over(levels, tile, spill) }
}

spec fn Network.holds_at(self, levels: [Level], tile: Int, contact: Contact) -> Bool {
  opaque

  near = @exit_cell(tile, contact.index)
  from = near.basin else return true
  level = @basin_level(levels, tile, from)
  place = contact.neighbor else return level <= near.height
  far = @exit_cell(place.tile, place.index)
  to = far.basin else return true
  far_level = @basin_level(levels, place.tile, to)
  place.tile < tile or are_balanced(level, far_level, max(near.height, far.height))
}

spec fn Network.holds_around(self, levels: [Level], tile: Int) -> Bool {
  opaque

  every contact: Contact {
    if @design.layout.is_contact(tile, contact) { @holds_at(levels, tile, contact) }
  }
}

spec fn are_uncrossed(crossings: Crossings, levels: [Level]) -> Bool {
  opaque

  every pair, pass in crossings {
    are_balanced(level_at(levels, pair.0), level_at(levels, pair.1), pass)
  }
}

spec fn Network.holds_before(self, levels: [Level], end: Int) -> Bool {
  levels.size == @basin_count
    and every tile in 0..end { @holds_within(levels, tile) and @holds_around(levels, tile) }
}

spec fn Network.holds_through(self, levels: [Level], drain: Drain) -> Bool {
  opaque

  (start, end) = (@design.place_of(drain.from), @design.place_of(drain.far_end()))
  (near, far) = (@exit_cell(start.tile, start.index), @exit_cell(end.tile, end.index))
  from = near.basin else return true
  to = far.basin else return true
  (level, sill) =
    (@basin_level(levels, start.tile, from), max(drain.level, max(near.height, far.height)))
  if drain.to is none { return level <= sill }
  are_balanced(level, @basin_level(levels, end.tile, to), sill)
}

spec fn Network.holds_through_first(self, levels: [Level], count: Int) -> Bool {
  every i, drain in @design.drains {
    if i < count { @holds_through(levels, drain) }
  }
}

spec fn Network.can_hold(self, levels: [Level]) -> Bool {
  @holds_before(levels, @summaries.size) and @holds_through_first(levels, @design.drains.size)
}

spec fn Network.is_filled_by(self, levels: [Level]) -> Bool {
  @can_hold(levels) and every other: List<Level> {
    if @can_hold(other) { is_under(other, levels) }
  }
}
