// Why a tile's basins and spills stand for its ground. `filled` is the level on each cell if water
// can leave at any exit. Above that level, a cell's water rises and falls with its basin's.
// A basin's seed is its first cell, and the basin's level is the level there.
part of summary

spec fn level_in(basin: u32?, floor: Level, basin_levels: [Level]) -> Level {
  if basin is some(number) { max(floor, level_at(basin_levels, number)) } else { above_all }
}

spec fn at_seeds(seeds: [u32], levels: [Level]) -> List<Level> {
  opaque

  claim result.size == seeds.size
  claim every basin, level in result { level == level_at(levels, seeds[basin]) }

  seeds.map(seed => level_at(levels, seed))
}

spec fn on_cells(filled: [Level], basins: [u32?], basin_levels: [Level]) -> List<Level> {
  opaque

  claim result.size == basins.size
  claim every cell, level in result {
    level == level_in(basins[cell], level_at(filled, cell), basin_levels)
  }

  range_list(0, basins.size)
    .map(cell => level_in(basins[cell], level_at(filled, cell), basin_levels))
}

spec fn is_beside(shape: Shape, basins: [u32?], cell: Int, basin: u32) -> Bool {
  any other, label in basins { label == basin and shape.touches(cell, other) }
}

spec fn is_spill_at(shape: Shape, basins: [u32?], cell: Int, level: Level, spill: Spill) -> Bool {
  spill.level == level
    and is_beside(shape, basins, cell, spill.from)
    and is_beside(shape, basins, cell, spill.to)
}

spec fn is_connected(connected: UnionFind, own: u32?, other: u32) -> Bool {
  own is some(basin) and connected.smallest_in_set(basin) == connected.smallest_in_set(other)
}

spec fn are_labeled_up_to(floor: Level, filled: [Level], basins: [u32?], basin_count: Int) -> Bool {
  every cell, label in basins {
    if label is some(basin) { basin < basin_count and level_at(filled, cell) <= floor }
  }
}

spec fn follow_basins(
  levels: [Level],
  basin_levels: [Level],
  filled: [Level],
  basins: [u32?],
) -> Bool {
  every cell, label in basins {
    if label is some(basin) {
      are_balanced(level_at(levels, cell), level_at(basin_levels, basin), level_at(filled, cell))
    }
  }
}

spec fn are_sets_balanced(connected: UnionFind, basin_levels: [Level], pass: Level) -> Bool {
  every a: u32 {
    every b: u32 {
      if connected.smallest_in_set(a) == connected.smallest_in_set(b) {
        are_balanced(level_at(basin_levels, a), level_at(basin_levels, b), pass)
      }
    }
  }
}

spec fn are_neighbors_balanced(
  shape: Shape,
  filled: [Level],
  basins: [u32?],
  basin_levels: [Level],
) -> Bool {
  every a in 0..basins.size {
    every b in 0..basins.size {
      if shape.touches(a, b) and basins[a] is some(near) and basins[b] is some(far) {
        pass = max(level_at(filled, a), level_at(filled, b))
        are_balanced(level_at(basin_levels, near), level_at(basin_levels, far), pass)
      }
    }
  }
}

// Whether the cells are all labeled, and `drainage` has the exits' labels.
spec fn is_finished(
  shape: Shape,
  ends: [Int],
  heights: [Level],
  filled: [Level],
  basins: [u32?],
  drainage: Drainage,
) -> Bool {
  basins.size == heights.size == shape.cell_count()
    and flood.can_hold(shape, ends, heights, filled)
    and grid.is_under(heights, filled)
    and (every cell, label in basins { label is not none or filled[cell] == above_all })
    and every index, cell in drainage.exits {
      cell.height == filled[shape.exit_cell(ends, index)]
        and cell.basin == basins[shape.exit_cell(ends, index)]
    }
}

proof fn seeds_show_the_basins(
  shape: Shape,
  ends: [Int],
  heights: [Level],
  filled: [Level],
  basins: [u32?],
  seeds: [u32],
  drainage: Drainage,
) {
  require is_finished(shape, ends, heights, filled, basins, drainage),
    seeds.size == drainage.basin_count
  require every levels: List<Level> {
    if flood.is_still(shape, heights, levels) {
      follow_basins(levels, at_seeds(seeds, levels), filled, basins)
        and are_still(drainage.spills, at_seeds(seeds, levels))
    }
  }

  claim drainage.invents_no_spill(shape, ends, heights)
}

proof fn basins_show_the_cells(
  shape: Shape,
  ends: [Int],
  heights: [Level],
  filled: [Level],
  basins: [u32?],
  drainage: Drainage,
) {
  require is_finished(shape, ends, heights, filled, basins, drainage)
  require every basin_levels: List<Level> {
    if are_still(drainage.spills, basin_levels) {
      are_neighbors_balanced(shape, filled, basins, basin_levels)
    }
  }

  claim drainage.misses_no_spill(shape, ends, heights)

  prove every basin_levels: List<Level> {
    if drainage.is_still(basin_levels) {
      any levels: List<Level> {
        flood.rests_on(shape, heights, levels)
          and drainage.agree_at_exits(shape, ends, basin_levels, levels)
      }
    }
  } by {
    prove are_neighbors_balanced(shape, filled, basins, basin_levels)
    prove flood.rests_on(shape, heights, on_cells(filled, basins, basin_levels))
  }
}
