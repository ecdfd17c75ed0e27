// The brief's promises about depths, proved of the steps that a run takes. Nothing here is built
// into the program.
import ./design { Design }
import ./division { Division }
import ./flood
import ./grid { Height, Level, Spot, is_under, level_at }
import ./ground { Ground, Guess }
import ./join
import ./layout { Layout, cell_is_on_map, spot_is_a_cell }
import ./summary { Summary }
import ./terrain { Surface, Terrain }
import ./water { Cell, Truth, Water, is_exact }

part proofs/promises

// What has arrived of a map. A missing tile's ground is all unknown.
pub data TiledMap { layout: Layout, grounds: List<Ground> }

pub spec fn TiledMap.is_valid(self) -> Bool {
  @grounds.size == @layout.tile_count()
    and every tile, ground in @grounds { ground.shape == @layout.shape_of(tile) }
}

pub spec fn TiledMap.height(self, spot: Spot) -> Height? {
  opaque

  ground = @grounds.get(@layout.tile_at(spot)) else return none
  cell = @layout.cell_at(spot)
  if 0 <= cell < ground.heights.size { ground.heights[cell] } else { none }
}

// Whether this terrain has all the heights that are known.
pub spec fn TiledMap.could_be(self, truth: Terrain) -> Bool {
  truth.rows == @layout.rows and truth.columns == @layout.columns and every spot: Spot {
    if truth.has(spot) and @height(spot) is some(height) { truth.ground.at(spot) == height }
  }
}

// What a run works out for one cell, without its files and tasks.
pub fn TiledMap.solve(self, tile: Int, cell: Int) -> Cell {
  proved require @is_valid() and @layout.has_cell(tile, cell)
  claim @has_answer(@layout.spot(tile, cell), result)

  summaries = @grounds.map(ground => Summary.of(ground, []))
  exits = join.exit_levels(Design.of(@layout, []), summaries)[tile]
  found = Water.on(@grounds[tile], [], exits)
  proof {
    cell_is_on_map(@layout, tile, cell)
    level_is_right(self, summaries, :lowest, tile, cell, exits.lowest, found.lowest)
    level_is_right(self, summaries, :highest, tile, cell, exits.highest, found.highest)
  }

  found.cell(cell)
}

test "a hollow fills to a pass on the next tile" {
  shape = grid.Shape { rows: 3, columns: 2 }
  map = TiledMap {
    layout: Layout { rows: 3, columns: 4, tile_shape: shape },
    grounds: [
      Ground { shape, heights: [9, 9, 9, 1, 9, 9] },
      Ground { shape, heights: [9, 9, 2, 5, 9, 9] },
    ],
  }

  expect map.solve(tile: 0, cell: 3).depth() == 4
}

// Whatever the unknown ground holds, the true level is within its bounds, and a depth that's given
// is the true depth.
pub proof fn a_given_depth_is_true(
  map: TiledMap,
  tile: Int,
  cell: Int,
  truth: Terrain,
  answer: Surface,
) {
  require map.is_valid(), map.layout.has_cell(tile, cell)
  require map.could_be(truth), truth.is_filled_by(answer)

  spec spot = map.layout.spot(tile, cell)
  claim if map.solve(tile, cell) returns found {
    found.lowest <= answer.at(spot) <= found.highest
      and if found.depth() is some(depth) {
        depth == answer.at(spot) - truth.ground.at(spot) and depth >= 0
      }
  }

  terrain.water_covers_ground(truth, answer)  // This is why no depth is negative.
  guesses_bound_the_truth(map, spot, truth, answer)
}

// Two divisions of the same heights give a cell the same levels, and so the same depth or none.
pub proof fn the_division_makes_no_difference(a: TiledMap, b: TiledMap, spot: Spot) {
  require a.is_valid(), b.is_valid(), a.layout.has(spot)
  require a.layout.rows == b.layout.rows, a.layout.columns == b.layout.columns
  require every each: Spot {
    if a.layout.has(each) { a.height(each) == b.height(each) }
  }

  claim if a.solve(a.layout.tile_at(spot), a.layout.cell_at(spot)) returns one
      and b.solve(b.layout.tile_at(spot), b.layout.cell_at(spot)) returns other {
    one == other
  }

  spot_is_a_cell(a.layout, spot)
  spot_is_a_cell(b.layout, spot)
  same_heights_hold_the_same(a, b, :lowest, spot)
  same_heights_hold_the_same(a, b, :highest, spot)
}

// If all the ground is known, every cell gets a depth.
pub proof fn a_whole_map_is_certain(map: TiledMap, tile: Int, cell: Int) {
  require map.is_valid(), map.layout.has_cell(tile, cell)
  require every spot: Spot {
    if map.layout.has(spot) { map.height(spot) is not none }
  }

  claim if map.solve(tile, cell) returns found { found.depth() is not none }

  levels_rise(
    map.guessed(:lowest).terrain(),
    map.guessed(:highest).terrain(),
    map.layout.spot(tile, cell),
  )
  levels_rise(
    map.guessed(:highest).terrain(),
    map.guessed(:lowest).terrain(),
    map.layout.spot(tile, cell),
  )
}

// Known ground beside water of a certain depth has a certain depth too. So a pond whose own depths
// are certain can't spread, unless it's beside unknown ground.
pub proof fn a_certain_pond_has_a_certain_shore(map: TiledMap, spot: Spot, beside: Spot) {
  require map.is_valid(), map.layout.has(spot), map.layout.has(beside), spot.touches(beside)
  claim if map.solve(map.layout.tile_at(spot), map.layout.cell_at(spot)) returns pond
      and map.solve(map.layout.tile_at(beside), map.layout.cell_at(beside)) returns shore {
    if (pond.depth() else 0) > 0 and shore.height is not none { shore.depth() is not none }
  }

  spot_is_a_cell(map.layout, spot)
  spot_is_a_cell(map.layout, beside)
  water_reaches_its_shore(map.guessed(:lowest).terrain(), spot, beside)
  water_reaches_its_shore(map.guessed(:highest).terrain(), spot, beside)
}
