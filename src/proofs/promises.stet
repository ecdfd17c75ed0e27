// Why the summaries, the join and the revisit give the whole map's answer for each guess.
part of promises

spec fn TiledMap.guessed(self, guess: Guess) -> Terrain {
  opaque

  claim result.rows == @layout.rows and result.columns == @layout.columns
  claim result.drains == @drains
  claim every spot: Spot {
    if @layout.has(spot) { result.ground.at(spot) == guess.fill_in(@height(spot)) }
  }

  ground = Surface.filled_by(@layout.rows, @layout.columns, spot => guess.fill_in(@height(spot)))
  Terrain { rows: @layout.rows, columns: @layout.columns, ground, drains: @drains }
}

spec fn TiledMap.divided(self, design: Design, guess: Guess) -> Division {
  Division { layout: design.layout, design, ground: @guessed(guess).ground }
}

spec fn has_level(land: Terrain, spot: Spot, level: Level) -> Bool {
  opaque

  every answer: Surface {
    if land.is_filled_by(answer) { answer.at(spot) == level }
  }
}

spec fn TiledMap.has_answer(self, spot: Spot, cell: Cell) -> Bool {
  cell.height == @height(spot)
    and has_level(@guessed(:lowest), spot, cell.lowest)
    and has_level(@guessed(:highest), spot, cell.highest)
}

proof fn levels_rise(low: Terrain, high: Terrain, spot: Spot) {
  require low.rows == high.rows, low.columns == high.columns, low.has(spot)
  require every each: Spot {
    if low.has(each) { low.ground.at(each) <= high.ground.at(each) }
  }

  require every drain in high.drains { low.drains.has(drain) }
  claim every shallow: Level {
    every deep: Level {
      if has_level(low, spot, shallow) and has_level(high, spot, deep) { shallow <= deep }
    }
  }

  terrain.has_an_answer(low)
  terrain.has_an_answer(high)

  // Water that stays on the lower ground would stay on the higher ground too.
  prove every shallow: Surface {
    every deep: Surface {
      if low.is_filled_by(shallow) and high.is_filled_by(deep) { shallow.at(spot) <= deep.at(spot) }
    }
  } by {
    terrain.raising_ground_never_lowers_water(low, shallow, high, deep)
  }
}

proof fn guesses_bound_the_truth(map: TiledMap, spot: Spot, truth: Terrain, answer: Surface) {
  require map.could_be(truth), truth.is_filled_by(answer), truth.has(spot)
  claim every cell: Cell {
    if map.has_answer(spot, cell) { cell.lowest <= answer.at(spot) <= cell.highest }
  }

  levels_rise(map.guessed(:lowest), truth, spot)
  levels_rise(truth, map.guessed(:highest), spot)
}

proof fn more_drains_hold_no_more(a: TiledMap, b: TiledMap, spot: Spot) {
  require a.layout.rows == b.layout.rows, a.layout.columns == b.layout.columns, a.layout.has(spot)
  require every each: Spot {
    if a.layout.has(each) { a.height(each) == b.height(each) }
  }

  require a.has_drains_of(b)
  claim every x: Cell {
    every y: Cell {
      if a.has_answer(spot, x) and b.has_answer(spot, y) {
        x.lowest <= y.lowest and x.highest <= y.highest
      }
    }
  }

  levels_rise(a.guessed(:lowest), b.guessed(:lowest), spot)
  levels_rise(a.guessed(:highest), b.guessed(:highest), spot)
}

spec fn truth_on(map: Division, answer: Surface, tile: Int) -> Truth {
  Truth { heights: map.heights(tile), levels: map.cut(answer, tile) }
}

spec fn higher_of(a: [Level], b: [Level]) -> List<Level> {
  opaque

  claim result.size == a.size
  claim every i, level in result { level == max(a[i], level_at(b, i)) }

  range_list(0, a.size).map(i => max(level_at(a, i), level_at(b, i)))
}

// A tile's water can be swapped for any other that's still and is the same at the exits.
proof fn inside_can_change(map: Division, before: Surface, tile: Int, levels: [Level]) {
  spec shape = map.layout.shape_of(tile)

  require map.terrain().can_hold(before), map.layout.has_tile(tile)
  require flood.is_still(shape, map.heights(tile), levels)
  require every cell in 0..shape.cell_count() {
    if shape.is_exit(map.design.ends_on(tile), cell) { levels[cell] == map.cut(before, tile)[cell] }
  }

  claim map.terrain().can_hold(map.paste(before, tile, levels))

  after = map.paste(before, tile, levels)
  division.pasting_changes_one_tile(map, before, tile, levels)
  prove every each in 0..map.layout.tile_count() {
    every index in 0..map.design.exit_count(each) {
      after.at(map.design.exit_spot(each, index)) == before.at(map.design.exit_spot(each, index))
    }
  }

  prove every each in 0..map.layout.tile_count() {
    map.is_still_on(after, each) and map.holds_around(after, each)
  } by {
    division.each_tile_holds(map, before, each)
  }

  prove every drain in map.design.drains { map.terrain().holds_through(after, drain) } by {
    ends_are_exits(map.design, drain)
  }

  division.the_whole_map_holds(map, after)
}

proof fn answer_is_settled(map: Division, answer: Surface, tile: Int) {
  require map.terrain().is_filled_by(answer), map.layout.has_tile(tile)
  claim truth_on(map, answer, tile).is_settled(map.layout.shape_of(tile), map.design.ends_on(tile))

  (shape, levels) = (map.layout.shape_of(tile), map.cut(answer, tile))
  walls = truth_on(map, answer, tile).walls(shape, map.design.ends_on(tile))
  division.each_tile_holds(map, answer, tile)
  prove every other: List<Level> {
    if flood.can_hold(shape, map.design.ends_on(tile), walls, other) { is_under(other, levels) }
  } by {
    raised = higher_of(levels, other)
    prove flood.is_still(shape, map.heights(tile), raised)
    inside_can_change(map, answer, tile, raised)
    prove every cell, level in levels { other[cell] <= level } by {
      cell_is_on_map(map.layout, tile, cell)
    }
  }
}

proof fn guess_is_cut(map: TiledMap, design: Design, guess: Guess, tile: Int) {
  require map.is_valid(), map.layout.has_tile(tile), design.layout == map.layout
  claim map.divided(design, guess).heights(tile) == map.grounds[tile].guessed(guess)

  prove every cell, height in map.divided(design, guess).heights(tile) {
    height == map.grounds[tile].guessed(guess)[cell]
  } by {
    cell_is_on_map(map.layout, tile, cell)
  }
}

proof fn level_is_right(
  map: TiledMap,
  design: Design,
  summaries: [Summary],
  guess: Guess,
  tile: Int,
  cell: Int,
  exits: [Level],
  levels: [Level],
) {
  require map.is_valid(), map.layout.has_cell(tile, cell), summaries.size == map.grounds.size
  require design.layout == map.layout, design.drains == map.drains
  require every each, summary in summaries {
    summary.stands_for(map.grounds[each], design.ends_on(each))
  }

  require join.are_right_exits(design, summaries, guess, tile, exits)
  require is_exact(map.grounds[tile], design.ends_on(tile), guess, exits, levels)
  claim has_level(map.guessed(guess), map.layout.spot(tile, cell), level_at(levels, cell))

  guessed = map.divided(design, guess)
  prove every each in 0..summaries.size {
    join.drainage_of(summaries, guess, each)
      .stands_for(map.layout.shape_of(each), design.ends_on(each), guessed.heights(each))
  } by {
    guess_is_cut(map, design, guess, each)
  }

  guess_is_cut(map, design, guess, tile)
  prove every answer: Surface {
    if guessed.terrain().is_filled_by(answer) {
      answer.at(map.layout.spot(tile, cell)) == level_at(levels, cell)
    }
  } by {
    truth = truth_on(guessed, answer, tile)
    answer_is_settled(guessed, answer, tile)
    prove guessed.is_at_exits(answer, tile, exits)
    prove truth.exits(map.layout.shape_of(tile), design.ends_on(tile)) == exits
    prove is_under(levels, truth.levels) and is_under(truth.levels, levels)
  }
}

proof fn water_reaches_its_shore(land: Terrain, spot: Spot, beside: Spot) {
  require land.has(spot), land.has(beside), spot.touches(beside)
  claim every pond: Level {
    every shore: Level {
      if has_level(land, spot, pond)
          and has_level(land, beside, shore)
          and pond > land.ground.at(spot) {
        shore == max(pond, land.ground.at(beside))
      }
    }
  }

  terrain.has_an_answer(land)
}
