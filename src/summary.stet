// How a tile's hollows spill toward its exits, which is all that the rest of the map needs to know
// about it. A summary grows with the tile's rim and its drains, and not with its area.
import bytes { Bytes }
import graph { UnionFind }
import ./flood
import ./grid { Level, Shape, above_all, are_balanced, below_all, level_at }
import ./ground { Ground, Guess }

part proofs/summary

// A basin is the cells that drain to one low exit, without having to rise any higher
// than it takes to leave the tile at all. A cell that's `above_all` is in no basin.
pub data ExitCell { height: Level, basin: u32? }

// Water passes between these two basins once it reaches `level`.
pub data Spill { from: u32, to: u32, level: Level }

pub data Drainage { basin_count: u32, exits: List<ExitCell>, spills: List<Spill> }

// Before there were drains, a tile's only exits were on its rim, and this field had that name. A
// saved field is found by its name, so changing it would lose every summary that users have kept.
pub Drainage is Bytes { exits as "rim" }

// The level at an exit, if the tile's basins have these levels.
pub spec fn ExitCell.level(self, basin_levels: [Level]) -> Level {
  level_in(@basin, @height, basin_levels)
}

pub spec fn are_still(spills: [Spill], basin_levels: [Level]) -> Bool {
  every spill in spills {
    are_balanced(level_at(basin_levels, spill.from), level_at(basin_levels, spill.to), spill.level)
  }
}

pub spec fn Drainage.is_still(self, basin_levels: [Level]) -> Bool {
  basin_levels.size == @basin_count and are_still(@spills, basin_levels)
}

// Whether the water in the basins and the water on the cells look the same from outside the tile.
pub spec fn Drainage.agree_at_exits(
  self,
  shape: Shape,
  ends: [Int],
  basin_levels: [Level],
  levels: [Level],
) -> Bool {
  levels.size == shape.cell_count() and every index, cell in @exits {
    cell.level(basin_levels) == max(cell.height, levels[shape.exit_cell(ends, index)])
  }
}

pub spec fn Drainage.has_exits_of(self, shape: Shape, ends: [Int], heights: [Level]) -> Bool {
  heights.size == shape.cell_count()
    and @exits.size == shape.exit_count(ends)
    and every index, cell in @exits {
      cell.height == heights[shape.exit_cell(ends, index)]
        and if cell.basin is some(basin) { basin < @basin_count } else { cell.height == above_all }
    }
}

// Whether all the water that's still on the ground is still in the basins, so no spill is made up.
pub spec fn Drainage.invents_no_spill(self, shape: Shape, ends: [Int], heights: [Level]) -> Bool {
  opaque

  every levels: List<Level> {
    if flood.is_still(shape, heights, levels) {
      any basin_levels: List<Level> {
        @is_still(basin_levels) and @agree_at_exits(shape, ends, basin_levels, levels)
      }
    }
  }
}

// Whether all the water that's still in the basins is still on the ground, so no spill is left out.
pub spec fn Drainage.misses_no_spill(self, shape: Shape, ends: [Int], heights: [Level]) -> Bool {
  opaque

  every basin_levels: List<Level> {
    if @is_still(basin_levels) {
      any levels: List<Level> {
        flood.rests_on(shape, heights, levels)
          and @agree_at_exits(shape, ends, basin_levels, levels)
      }
    }
  }
}

// Whether the rest of the map couldn't tell this drainage from ground of these heights.
pub spec fn Drainage.stands_for(self, shape: Shape, ends: [Int], heights: [Level]) -> Bool {
  opaque

  @has_exits_of(shape, ends, heights)
    and (every spill in @spills { spill.from < @basin_count and spill.to < @basin_count })
    and @invents_no_spill(shape, ends, heights)
    and @misses_no_spill(shape, ends, heights)
}

// `highest` is left out if all the ground is known, since the guess then makes no difference.
pub data Summary { lowest: Drainage, highest: Drainage? }

pub spec fn Summary.stands_for(self, ground: Ground, ends: [Int]) -> Bool {
  every guess: Guess {
    @assuming(guess).stands_for(ground.shape, ends, ground.guessed(guess))
  }
}

pub fn Summary.of(ground: Ground, ends: [Int]) -> Summary {
  // A summary lets water stand at the exits at just the levels that the tile's ground does.
  claim result.stands_for(ground, ends)

  lowest = find_drainage(ground.shape, ends, ground.assuming(:lowest))
  if ground.is_all_known() { return Summary { lowest, highest: none } }
  Summary { lowest, highest: find_drainage(ground.shape, ends, ground.assuming(:highest)) }
}

pub fn Summary.assuming(self, guess: Guess) -> read Drainage {
  if guess is :highest and @highest is some(highest) { highest } else { @lowest }
}

// Cells are taken from the lowest level up, so two basins first meet at their lowest spill.
fn find_drainage(shape: Shape, ends: [Int], heights: [Level]) -> Drainage {
  claim result.stands_for(shape, ends, heights)

  filled = flood.fill(shape, ends, heights)
  var basins = List<u32?>.filled(heights.size, none), basin_count: u32 = 0
  var spills = List<Spill>(), connected = UnionFind.new()
  spec var seeds = List<u32>()
  spec var floor = below_all
  for done, cell in filled.order {
    invariant basins.size == heights.size and seeds.size == basin_count
    invariant every spill in spills { spill.from < basin_count and spill.to < basin_count }
    invariant every i in done..filled.order.size { floor <= filled.levels[filled.order[i]] }
    invariant are_labeled_up_to(floor, filled.levels, basins, basin_count)
    invariant every levels: List<Level> {
      if flood.is_still(shape, heights, levels) {
        follow_basins(levels, at_seeds(seeds, levels), filled.levels, basins)
          and are_still(spills, at_seeds(seeds, levels))
      }
    }

    invariant every basin_levels: List<Level> {
      if are_still(spills, basin_levels) {
        are_sets_balanced(connected, basin_levels, floor)
          and are_neighbors_balanced(shape, filled.levels, basins, basin_levels)
      }
    }

    spec floor = filled.levels[cell]
    own = meet_neighbors(shape, basins, cell, filled.levels[cell], edit spills, edit connected)
    basins[cell] = own else basin_count
    if own is none {
      basin_count += 1
      spec seeds = seeds + [cell]
    }
  }

  exits = shape.exits(ends).map(cell => ExitCell { height: heights[cell], basin: basins[cell] })
  drainage = Drainage { basin_count, exits, spills }
  proof seeds_show_the_basins(shape, ends, heights, filled.levels, basins, seeds, drainage)
  proof basins_show_the_cells(shape, ends, heights, filled.levels, basins, drainage)
  drainage
}

// Adds spills at `level` between the basins around `cell`, and returns the first of those basins. A
// spill between basins that lower ones already connect would never matter, and is left out.
inline fn meet_neighbors(
  shape: Shape,
  basins: [u32?],
  cell: Int,
  level: Level,
  edit spills: List<Spill>,
  edit connected: UnionFind,
) -> u32? {
  proved require 0 <= cell < basins.size == shape.cell_count()
  claim if result is some(basin) { is_beside(shape, basins, cell, basin) }
  claim every other, label in basins {
    if label is some(basin) and shape.direction(cell, other) < 8 {
      is_connected(connected, result, basin)
    }
  }

  claim (old spills).is_prefix_of(spills)
  claim every i in (old spills).size..spills.size {
    is_spill_at(shape, basins, cell, level, spills[i])
  }

  claim every basin_levels: List<Level> {
    if are_still(spills, basin_levels) and are_sets_balanced(old connected, basin_levels, level) {
      are_sets_balanced(connected, basin_levels, level)
    }
  }

  point = shape.point(cell)
  var own: u32? = none
  for direction in 0..grid.steps.size {
    invariant every other, label in basins {
      if label is some(basin) and shape.direction(cell, other) < direction {
        is_connected(connected, own, basin)
      }
    }

    neighbor = shape.neighbor(point, direction) else continue
    other = basins[neighbor] else continue
    basin = own else other
    own = basin
    if basin != other and connected.union(basin, other) {
      spills.push(Spill { from: basin, to: other, level })
    }
  }

  own
}

test "two valleys spill into each other at the pass between them" {
  drainage = find_drainage(Shape { rows: 3, columns: 3 }, [], [8, 9, 8, 1, 5, 2, 8, 9, 8])
  expect drainage.basin_count == 2
  expect drainage.spills == [Spill { from: 0, to: 1, level: 5 }]
  expect drainage.exits[3] == ExitCell { height: 1, basin: 0 }
  expect drainage.exits[4] == ExitCell { height: 2, basin: 1 }
}

test "a drain's end is an exit, which follows those on the rim" {
  drainage = find_drainage(Shape { rows: 3, columns: 3 }, [4], [9, 9, 9, 9, 1, 5, 9, 9, 9])
  expect drainage.basin_count == 1 and drainage.exits[8] == ExitCell { height: 1, basin: 0 }
}

test "a missing tile may let all water through, or none" {
  summary = Summary.of(Ground.unknown(Shape { rows: 1, columns: 2 }), [])
  expect summary.assuming(:lowest).exits.all(cell => cell.basin == 0)
  expect summary.assuming(:highest).exits.all(cell => cell.basin is none)
}
