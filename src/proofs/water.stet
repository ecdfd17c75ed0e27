// Why flooding a tile behind its rim's water bounds the true water.
part of water

proof fn flood_is_a_bound(
  shape: Shape,
  guessed: [Level],
  exits: [Level],
  walls: [Level],
  found: [Level],
) {
  require guessed.size == walls.size == shape.cell_count()
  require every cell, height in walls {
    height
      == if shape.is_rim(cell) { level_at(exits, shape.rim_position(cell)) } else { guessed[cell] }
  }

  require flood.can_hold(shape, walls, found), flood.is_full(shape, walls, found)
  claim is_lower_bound(shape, guessed, exits, found)
  claim is_upper_bound(shape, guessed, exits, found)

  prove every truth: Truth {
    if truth.is_settled(shape)
        and is_under(guessed, truth.heights)
        and is_under(exits, truth.exits(shape)) {
      is_under(found, truth.levels)
    }
  } by {
    flood.raising_ground_never_lowers_water(shape, walls, truth.walls(shape))
  }

  prove every truth: Truth {
    if truth.is_settled(shape)
        and is_under(truth.heights, guessed)
        and is_under(truth.exits(shape), exits) {
      is_under(truth.levels, found)
    }
  } by {
    flood.raising_ground_never_lowers_water(shape, truth.walls(shape), walls)
  }
}
