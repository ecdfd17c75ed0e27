// The brief's promises about depths and drains, proved of the steps that a run takes. Nothing here
// is built into the program.
import ./design { Design, Drain, ends_are_exits }
import ./division { Division }
import ./drain_state
import ./flood
import ./grid { Height, Level, Spot, is_under, level_at }
import ./ground { Ground, Guess }
import ./join
import ./layout { Layout, cell_is_on_map, spot_is_a_cell }
import ./summary { Summary }
import ./terrain { Surface, Terrain }
import ./water { Cell, Truth, Water, is_exact }

part proofs/promises

// What has arrived of a map. A missing tile's ground is all unknown.
pub data TiledMap { layout: Layout, grounds: List<Ground>, drains: List<Drain> = [] }

pub spec fn TiledMap.is_valid(self) -> Bool {
  @grounds.size == @layout.tile_count()
    and every tile, ground in @grounds { ground.shape == @layout.shape_of(tile) }
}

pub spec fn TiledMap.height(self, spot: Spot) -> Height? {
  opaque

  ground = @grounds.get(@layout.tile_at(spot)) else return none
  cell = @layout.cell_at(spot)
  if 0 <= cell < ground.heights.size { ground.heights[cell] } else { none }
}

// Whether this terrain has the map's drains, and all the heights that are known.
pub spec fn TiledMap.could_be(self, truth: Terrain) -> Bool {
  truth.rows == @layout.rows
    and truth.columns == @layout.columns
    and truth.drains == @drains
    and every spot: Spot {
      if truth.has(spot) and @height(spot) is some(height) { truth.ground.at(spot) == height }
    }
}

pub spec fn TiledMap.has_drains_of(self, other: TiledMap) -> Bool {
  every drain in other.drains { @drains.has(drain) }
}

// What a run works out for one cell, without its files and tasks.
pub fn TiledMap.solve(self, tile: Int, cell: Int) -> Cell {
  proved require @is_valid() and @layout.has_cell(tile, cell)
  claim @has_answer(@layout.spot(tile, cell), result)

  design = Design.of(@layout, @drains)
  summaries = List.filled_by(@grounds.size, each => Summary.of(@grounds[each], design.ends(each)))
  exits = join.exit_levels(design, summaries)[tile]
  found = Water.on(@grounds[tile], design.ends(tile), exits)
  proof {
    cell_is_on_map(@layout, tile, cell)
    level_is_right(self, design, summaries, :lowest, tile, cell, exits.lowest, found.lowest)
    level_is_right(self, design, summaries, :highest, tile, cell, exits.highest, found.highest)
  }

  found.cell(cell)
}

test "a hollow fills to a pass or an outlet on the next tile" {
  shape = grid.Shape { rows: 3, columns: 2 }
  map = TiledMap {
    layout: Layout { rows: 3, columns: 4, tile_shape: shape },
    grounds: [
      Ground { shape, heights: [9, 9, 9, 1, 9, 9] },
      Ground { shape, heights: [9, 9, 2, 5, 9, 9] },
    ],
  }

  expect map.solve(tile: 0, cell: 3).depth() == 4

  pump = Drain { name: "pump", from: grid.Point { row: 1, column: 2 }, to: none, level: 3 }
  expect TiledMap { ..map, drains: [pump] }.solve(tile: 0, cell: 3).depth() == 2
}

// Whatever the unknown ground holds, the true level is within its bounds, and a depth that's given
// is the true depth.
pub proof fn a_given_depth_is_true(
  map: TiledMap,
  tile: Int,
  cell: Int,
  truth: Terrain,
  answer: Surface,
) {
  require map.is_valid(), map.layout.has_cell(tile, cell)
  require map.could_be(truth), truth.is_filled_by(answer)

  spec spot = map.layout.spot(tile, cell)
  claim if map.solve(tile, cell) returns found {
    found.lowest <= answer.at(spot) <= found.highest
      and if found.depth() is some(depth) {
        depth == answer.at(spot) - truth.ground.at(spot) and depth >= 0
      }
  }

  terrain.water_covers_ground(truth, answer)  // This is why no depth is negative.
  guesses_bound_the_truth(map, spot, truth, answer)
}

// Two divisions of the same heights, with the same drains in any order, give a cell the same
// levels, and so the same depth or none.
pub proof fn the_division_makes_no_difference(a: TiledMap, b: TiledMap, spot: Spot) {
  require a.is_valid(), b.is_valid(), a.layout.has(spot)
  require a.layout.rows == b.layout.rows, a.layout.columns == b.layout.columns
  require every each: Spot {
    if a.layout.has(each) { a.height(each) == b.height(each) }
  }

  require a.has_drains_of(b), b.has_drains_of(a)
  claim if a.solve(a.layout.tile_at(spot), a.layout.cell_at(spot)) returns one
      and b.solve(b.layout.tile_at(spot), b.layout.cell_at(spot)) returns other {
    one == other
  }

  spot_is_a_cell(a.layout, spot)
  spot_is_a_cell(b.layout, spot)
  more_drains_hold_no_more(a, b, spot)
  more_drains_hold_no_more(b, a, spot)
}

// With more drains, neither of a cell's levels is higher, and so nor is its depth.
pub proof fn adding_drains_never_deepens(more: TiledMap, fewer: TiledMap, spot: Spot) {
  require more.is_valid(), fewer.is_valid(), more.layout.has(spot)
  require more.layout.rows == fewer.layout.rows, more.layout.columns == fewer.layout.columns
  require every each: Spot {
    if more.layout.has(each) { more.height(each) == fewer.height(each) }
  }

  require more.has_drains_of(fewer)
  claim if more.solve(more.layout.tile_at(spot), more.layout.cell_at(spot)) returns after
      and fewer.solve(fewer.layout.tile_at(spot), fewer.layout.cell_at(spot)) returns before {
    after.height == before.height
      and after.lowest <= before.lowest
      and after.highest <= before.highest
  }

  spot_is_a_cell(more.layout, spot)
  spot_is_a_cell(fewer.layout, spot)
  more_drains_hold_no_more(more, fewer, spot)
}

// Whatever the unknown ground holds, a sill that's given is the true one, and so is a state.
pub proof fn a_given_state_is_true(map: TiledMap, drain: Drain, truth: Terrain, answer: Surface) {
  spec (from, to) = (drain.from.spot(), drain.far_end().spot())

  require map.is_valid(), map.layout.has(from), map.layout.has(to)
  require map.could_be(truth), truth.is_filled_by(answer)

  claim if map.solve(map.layout.tile_at(from), map.layout.cell_at(from)) returns near
      and map.solve(map.layout.tile_at(to), map.layout.cell_at(to)) returns far {
    verdict = drain_state.judge(drain.level, near, far)
    (verdict.sill is none or verdict.sill == truth.sill(drain))
      and (verdict.state is :uncertain
        or (verdict.state is :drowned) == truth.drowns(answer, drain))
  }

  spot_is_a_cell(map.layout, from)
  spot_is_a_cell(map.layout, to)
  guesses_bound_the_truth(map, from, truth, answer)
  guesses_bound_the_truth(map, to, truth, answer)
}

// If all the ground is known, every cell gets a depth.
pub proof fn a_whole_map_is_certain(map: TiledMap, tile: Int, cell: Int) {
  require map.is_valid(), map.layout.has_cell(tile, cell)
  require every spot: Spot {
    if map.layout.has(spot) { map.height(spot) is not none }
  }

  claim if map.solve(tile, cell) returns found { found.depth() is not none }

  levels_rise(map.guessed(:lowest), map.guessed(:highest), map.layout.spot(tile, cell))
  levels_rise(map.guessed(:highest), map.guessed(:lowest), map.layout.spot(tile, cell))
}

// Known ground beside water of a certain depth has a certain depth too. So a pond whose own depths
// are certain can't spread, unless it's beside unknown ground.
pub proof fn a_certain_pond_has_a_certain_shore(map: TiledMap, spot: Spot, beside: Spot) {
  require map.is_valid(), map.layout.has(spot), map.layout.has(beside), spot.touches(beside)
  claim if map.solve(map.layout.tile_at(spot), map.layout.cell_at(spot)) returns pond
      and map.solve(map.layout.tile_at(beside), map.layout.cell_at(beside)) returns shore {
    if (pond.depth() else 0) > 0 and shore.height is not none { shore.depth() is not none }
  }

  spot_is_a_cell(map.layout, spot)
  spot_is_a_cell(map.layout, beside)
  water_reaches_its_shore(map.guessed(:lowest), spot, beside)
  water_reaches_its_shore(map.guessed(:highest), spot, beside)
}
