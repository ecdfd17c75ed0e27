// The right answer for a whole map, with no mention of tiles. Only claims use this module.
import ./design { Drain }
import ./grid { Level, Spot, above_all, are_balanced, below_all, level_at }

part proofs/terrain

// A level for each cell of the map, by row and then by column.
pub spec data Surface { lines: List<List<Level>> }

pub spec fn Surface.at(self, spot: Spot) -> Level {
  opaque

  if 0 <= spot.row < @lines.size { level_at(@lines[spot.row], spot.column) } else { above_all }
}

pub spec data Terrain { rows: Int, columns: Int, ground: Surface, drains: List<Drain> }

pub spec fn Terrain.has(self, spot: Spot) -> Bool {
  0 <= spot.row < @rows and 0 <= spot.column < @columns
}

pub spec fn Terrain.is_edge(self, spot: Spot) -> Bool {
  spot.row == 0 or spot.row == @rows - 1 or spot.column == 0 or spot.column == @columns - 1
}

// Whether this water would stay where it is: there's none on the edge of the map, none stands
// higher than the level on a cell that it touches, and none would run through a drain.
pub spec fn Terrain.can_hold(self, water: Surface) -> Bool {
  opaque

  (every drain in @drains { @holds_through(water, drain) }) and every spot: Spot {
    every other: Spot {
      if @has(spot) and @has(other) and spot.touches(other) { @holds_between(water, spot, other) }
    }
  }
}

pub spec fn Terrain.holds_between(self, water: Surface, spot: Spot, other: Spot) -> Bool {
  water.at(spot) <= @ground.at(spot) or (not @is_edge(spot) and water.at(spot) <= water.at(other))
}

pub spec fn Terrain.sill(self, drain: Drain) -> Level {
  max(drain.level, max(@ground.at(drain.from.spot()), @ground.at(drain.far_end().spot())))
}

// No water stands above an outlet's sill, and a culvert is like a pass at its sill. A drain that
// isn't on the map does nothing.
pub spec fn Terrain.holds_through(self, water: Surface, drain: Drain) -> Bool {
  (near, far) = (drain.from.spot(), drain.far_end().spot())
  if not (@has(near) and @has(far)) { return true }
  if drain.to is none { return water.at(near) <= @sill(drain) }
  are_balanced(water.at(near), water.at(far), @sill(drain))
}

// Whether water stands above the sill at either end.
pub spec fn Terrain.drowns(self, water: Surface, drain: Drain) -> Bool {
  water.at(drain.from.spot()) > @sill(drain) or water.at(drain.far_end().spot()) > @sill(drain)
}

// Whether no water that would stay is above `level` on this cell.
pub spec fn Terrain.is_limit(self, spot: Spot, level: Int) -> Bool {
  every water: Surface {
    if @can_hold(water) { water.at(spot) <= level }
  }
}

// Whether this water stands as high as it can without leaving by the map's edge or an outlet, and
// no higher.
pub spec fn Terrain.is_filled_by(self, water: Surface) -> Bool {
  @can_hold(water) and every spot: Spot {
    if @has(spot) { @is_limit(spot, water.at(spot)) }
  }
}

// Every map has an answer, so a claim about its answer is never empty.
pub proof fn has_an_answer(terrain: Terrain) {
  require terrain.rows >= 0, terrain.columns >= 0
  claim any water: Surface { terrain.is_filled_by(water) }

  can_be_filled_before(terrain, terrain.rows, 0)
}

// This is why two guesses at unknown ground are enough: any other lies between them. Taking
// drains away never lowers water either.
pub proof fn raising_ground_never_lowers_water(
  low: Terrain,
  shallow: Surface,
  high: Terrain,
  deep: Surface,
) {
  require low.rows == high.rows, low.columns == high.columns
  require every spot: Spot {
    if low.has(spot) { low.ground.at(spot) <= high.ground.at(spot) }
  }

  require every drain in high.drains { low.drains.has(drain) }
  require low.is_filled_by(shallow), high.is_filled_by(deep)
  claim every spot: Spot {
    if low.has(spot) { shallow.at(spot) <= deep.at(spot) }
  }
}

// No depth is negative.
pub proof fn water_covers_ground(terrain: Terrain, water: Surface) {
  require terrain.is_filled_by(water)
  claim every spot: Spot {
    if terrain.has(spot) { terrain.ground.at(spot) <= water.at(spot) }
  }
}
