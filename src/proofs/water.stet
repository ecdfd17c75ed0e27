// Why flooding a tile behind its exits' water bounds the true water.
part of water

// Whether `walls` is the ground, with each exit before `count` raised to its level. A cell that's
// listed twice may have either of its levels.
spec fn are_raised_before(
  count: Int,
  shape: Shape,
  ends: [Int],
  guessed: [Level],
  exits: [Level],
  walls: [Level],
) -> Bool {
  guessed.size == walls.size == shape.cell_count()
    and (every cell, height in walls { shape.is_exit(ends, cell) or height == guessed[cell] })
    and every index in 0..count {
      cell = shape.exit_cell(ends, index)
      any listed, level in exits {
        shape.exit_cell(ends, listed) == cell and walls[cell] == level
      }
    }
}

proof fn wall_is_raised(
  shape: Shape,
  ends: [Int],
  guessed: [Level],
  exits: [Level],
  walls: [Level],
  cell: Int,
) {
  require are_raised_before(shape.exit_count(ends), shape, ends, guessed, exits, walls)
  require 0 <= cell < walls.size
  claim if shape.is_exit(ends, cell) {
    any index, level in exits {
      shape.exit_cell(ends, index) == cell and walls[cell] == level
    }
  }

  prove if shape.is_exit(ends, cell) {
    shape.exit_cell(ends, shape.exit_position(ends, cell)) == cell
  }
}

proof fn flood_is_a_bound(
  shape: Shape,
  ends: [Int],
  guessed: [Level],
  exits: [Level],
  walls: [Level],
  found: [Level],
) {
  require are_raised_before(shape.exit_count(ends), shape, ends, guessed, exits, walls)
  require flood.can_hold(shape, ends, walls, found), flood.is_full(shape, ends, walls, found)
  claim is_lower_bound(shape, ends, guessed, exits, found)
  claim is_upper_bound(shape, ends, guessed, exits, found)

  prove every truth: Truth {
    if truth.is_settled(shape, ends)
        and is_under(guessed, truth.heights)
        and is_under(exits, truth.exits(shape, ends)) {
      is_under(found, truth.levels)
    }
  } by {
    prove every cell, wall in walls { wall <= truth.walls(shape, ends)[cell] } by {
      wall_is_raised(shape, ends, guessed, exits, walls, cell)
    }

    flood.raising_ground_never_lowers_water(shape, ends, walls, truth.walls(shape, ends))
  }

  prove every truth: Truth {
    if truth.is_settled(shape, ends)
        and is_under(truth.heights, guessed)
        and is_under(truth.exits(shape, ends), exits) {
      is_under(truth.levels, found)
    }
  } by {
    prove every cell, wall in walls { truth.walls(shape, ends)[cell] <= wall } by {
      wall_is_raised(shape, ends, guessed, exits, walls, cell)
    }

    // This is the same argument as above, the other way around.
    flood.raising_ground_never_lowers_water(shape, ends, truth.walls(shape, ends), walls)
  }
}
