// The water on one tile, once the levels at its exits are known.
import ./flood
import ./grid { Height, Level, Shape, is_under, level_at }
import ./ground { Ground, Guess }
import ./join { ExitLevels }

part proofs/water

// The water on a cell rests somewhere from `lowest` to `highest`, depending on the unknown ground.
// `highest` is `above_all` if unknown ground could dam it to any height.
pub data Cell { height: Height?, lowest: Level, highest: Level }

// The depth in centimeters, or none if it's uncertain.
pub fn Cell.depth(self) -> Int? {
  claim (result is none) == (@height is none or @lowest != @highest)

  // Wherever the water really rests, a depth that's given is right.
  claim if result is some(depth) and @height is some(ground) {
    every level in Int(@lowest)..=Int(@highest) { depth == level - ground }
  }

  height = try @height
  if @lowest == @highest { Int(@lowest) - height } else { none }
}

// A tile's true ground, and the water on it.
pub spec data Truth { heights: List<Level>, levels: List<Level> }

pub spec fn Truth.exits(self, shape: Shape, ends: [Int]) -> List<Level> {
  opaque

  claim result.size == shape.exit_count(ends)
  claim every index, level in result { level == level_at(@levels, shape.exit_cell(ends, index)) }

  range_list(0, shape.exit_count(ends))
    .map(index => level_at(@levels, shape.exit_cell(ends, index)))
}

// The ground, with its exits raised to the water there.
pub spec fn Truth.walls(self, shape: Shape, ends: [Int]) -> List<Level> {
  opaque

  claim result.size == shape.cell_count()
  claim every cell, height in result { height == @wall(shape, ends, cell) }

  range_list(0, shape.cell_count()).map(cell => @wall(shape, ends, cell))
}

spec fn Truth.wall(self, shape: Shape, ends: [Int], cell: Int) -> Level {
  level_at(
    if 0 <= cell < shape.cell_count() and shape.is_exit(ends, cell) { @levels } else { @heights },
    cell,
  )
}

// Whether this is the most water that the ground can hold behind the water at its exits.
pub spec fn Truth.is_settled(self, shape: Shape, ends: [Int]) -> Bool {
  flood.can_hold(shape, ends, @walls(shape, ends), @levels)
    and flood.is_full(shape, ends, @walls(shape, ends), @levels)
}

// Whether water settles at `bound` or above, if the ground and the exits' water are at least these.
pub spec fn is_lower_bound(
  shape: Shape,
  ends: [Int],
  heights: [Level],
  exits: [Level],
  bound: [Level],
) -> Bool {
  opaque

  every truth: Truth {
    if truth.is_settled(shape, ends)
        and is_under(heights, truth.heights)
        and is_under(exits, truth.exits(shape, ends)) {
      is_under(bound, truth.levels)
    }
  }
}

pub spec fn is_upper_bound(
  shape: Shape,
  ends: [Int],
  heights: [Level],
  exits: [Level],
  bound: [Level],
) -> Bool {
  opaque

  every truth: Truth {
    if truth.is_settled(shape, ends)
        and is_under(truth.heights, heights)
        and is_under(truth.exits(shape, ends), exits) {
      is_under(truth.levels, bound)
    }
  }
}

pub type Water {
  pub readonly ground: Ground,
  pub readonly lowest: List<Level>,
  pub readonly highest: List<Level>,
}

// Whether these are the levels for just this guess and these levels at the exits.
pub spec fn is_exact(
  ground: Ground,
  ends: [Int],
  guess: Guess,
  exits: [Level],
  levels: [Level],
) -> Bool {
  is_lower_bound(ground.shape, ends, ground.guessed(guess), exits, levels)
    and is_upper_bound(ground.shape, ends, ground.guessed(guess), exits, levels)
}

pub fn Water.on(take ground: Ground, ends: [Int], exits: ExitLevels) -> Water {
  // If the true water is within its bounds at the exits, it's within them on every cell, and no
  // closer bounds would do.
  claim result.ground == old ground
  claim is_exact(result.ground, ends, :lowest, exits.lowest, result.lowest)
  claim is_exact(result.ground, ends, :highest, exits.highest, result.highest)

  lowest = find_levels(ground, ends, :lowest, exits.lowest)
  is_certain = ground.is_all_known() and exits.lowest == exits.highest
  highest = if is_certain {
    copy lowest
  } else {
    find_levels(ground, ends, :highest, exits.highest)
  }

  Water { ground, lowest, highest }
}

pub spec fn Water.at(self, cell: Int) -> Cell {
  opaque

  height = if 0 <= cell < @ground.heights.size { @ground.heights[cell] } else { none }
  Cell { height, lowest: level_at(@lowest, cell), highest: level_at(@highest, cell) }
}

pub fn Water.cell(self, cell: Int) -> Cell {
  claim result == @at(cell)

  Cell { height: @ground.heights[cell], lowest: @lowest[cell], highest: @highest[cell] }
}

// Water that stands at an exit holds back the rest just as ground of that height would.
fn find_levels(ground: Ground, ends: [Int], guess: Guess, exit_levels: [Level]) -> List<Level> {
  claim is_exact(ground, ends, guess, exit_levels, result)

  shape = ground.shape
  var heights = ground.assuming(guess)
  spec guessed = heights
  for index, cell in shape.exits(ends) {
    // Only the exits are raised, and each to a level that it was given.
    invariant are_raised_before(index, shape, ends, guessed, exit_levels, heights)

    heights[cell] = exit_levels[index]
  }

  filled = flood.fill(shape, ends, heights)
  proof flood_is_a_bound(shape, ends, guessed, exit_levels, heights, filled.levels)
  filled.levels
}
