// The water on one tile, once the levels on its rim are known.
import ./flood
import ./grid { Height, Level, Shape, is_under, level_at }
import ./ground { Ground, Guess }
import ./join { ExitLevels }

part proofs/water

// The water on a cell rests somewhere from `lowest` to `highest`, depending on the unknown ground.
// `highest` is `above_all` if unknown ground could dam it to any height.
pub data Cell { height: Height?, lowest: Level, highest: Level }

// The depth in centimeters, or none if it's uncertain.
pub fn Cell.depth(self) -> Int? {
  claim (result is none) == (@height is none or @lowest != @highest)

  // Wherever the water really rests, a depth that's given is right.
  claim if result is some(depth) and @height is some(ground) {
    every level in Int(@lowest)..=Int(@highest) { depth == level - ground }
  }

  height = try @height
  if @lowest == @highest { Int(@lowest) - height } else { none }
}

// A tile's true ground, and the water on it.
pub spec data Truth { heights: List<Level>, levels: List<Level> }

pub spec fn Truth.exits(self, shape: Shape) -> List<Level> {
  opaque

  claim result.size == shape.rim_size()
  claim every index, level in result { level == level_at(@levels, shape.rim_cell(index)) }

  range_list(0, shape.rim_size()).map(index => level_at(@levels, shape.rim_cell(index)))
}

// The ground, with its rim raised to the water there.
pub spec fn Truth.walls(self, shape: Shape) -> List<Level> {
  opaque

  claim result.size == shape.cell_count()
  claim every cell, height in result { height == @wall(shape, cell) }

  range_list(0, shape.cell_count()).map(cell => @wall(shape, cell))
}

spec fn Truth.wall(self, shape: Shape, cell: Int) -> Level {
  level_at(
    if 0 <= cell < shape.cell_count() and shape.is_rim(cell) { @levels } else { @heights },
    cell,
  )
}

// Whether this is the most water that the ground can hold behind the water on its rim.
pub spec fn Truth.is_settled(self, shape: Shape) -> Bool {
  flood.can_hold(shape, @walls(shape), @levels) and flood.is_full(shape, @walls(shape), @levels)
}

// Whether water settles at `bound` or above, if the ground and the rim's water are at least these.
pub spec fn is_lower_bound(shape: Shape, heights: [Level], exits: [Level], bound: [Level]) -> Bool {
  opaque

  every truth: Truth {
    if truth.is_settled(shape)
        and is_under(heights, truth.heights)
        and is_under(exits, truth.exits(shape)) {
      is_under(bound, truth.levels)
    }
  }
}

pub spec fn is_upper_bound(shape: Shape, heights: [Level], exits: [Level], bound: [Level]) -> Bool {
  opaque

  every truth: Truth {
    if truth.is_settled(shape)
        and is_under(truth.heights, heights)
        and is_under(truth.exits(shape), exits) {
      is_under(truth.levels, bound)
    }
  }
}

pub type Water {
  pub readonly ground: Ground,
  pub readonly lowest: List<Level>,
  pub readonly highest: List<Level>,
}

// Whether these are the levels for just this guess and this rim.
pub spec fn is_exact(ground: Ground, guess: Guess, exits: [Level], levels: [Level]) -> Bool {
  is_lower_bound(ground.shape, ground.guessed(guess), exits, levels)
    and is_upper_bound(ground.shape, ground.guessed(guess), exits, levels)
}

pub fn Water.on(take ground: Ground, exits: ExitLevels) -> Water {
  // If the true water is within its bounds on the rim, it's within them on every cell, and no
  // closer bounds would do.
  claim result.ground == old ground
  claim is_exact(result.ground, :lowest, exits.lowest, result.lowest)
  claim is_exact(result.ground, :highest, exits.highest, result.highest)

  lowest = find_levels(ground, :lowest, exits.lowest)
  is_certain = ground.is_all_known() and exits.lowest == exits.highest
  highest = if is_certain { copy lowest } else { find_levels(ground, :highest, exits.highest) }
  Water { ground, lowest, highest }
}

pub spec fn Water.at(self, cell: Int) -> Cell {
  opaque

  height = if 0 <= cell < @ground.heights.size { @ground.heights[cell] } else { none }
  Cell { height, lowest: level_at(@lowest, cell), highest: level_at(@highest, cell) }
}

pub fn Water.cell(self, cell: Int) -> Cell {
  claim result == @at(cell)

  Cell { height: @ground.heights[cell], lowest: @lowest[cell], highest: @highest[cell] }
}

// Water that stands on the rim holds back the rest just as ground of that height would.
fn find_levels(ground: Ground, guess: Guess, exit_levels: [Level]) -> List<Level> {
  claim is_exact(ground, guess, exit_levels, result)

  shape = ground.shape
  var heights = ground.assuming(guess)
  spec guessed = heights
  for index, cell in shape.rim() {
    invariant heights.size == guessed.size and every each, height in heights {
      position = shape.rim_position(each)
      height
        == if shape.is_rim(each) and position < index {
          level_at(exit_levels, position)
        } else {
          guessed[each]
        }
    }

    proof grid.rim_has_no_repeats(shape, index)
    heights[cell] = exit_levels[index]
  }

  filled = flood.fill(shape, heights)
  proof flood_is_a_bound(shape, guessed, exit_levels, heights, filled.levels)
  filled.levels
}
