// Fills the hollows of one tile, by Priority-Flood: the water is let out from its exits inward,
// always at the lowest cell that has been reached.
import ./grid { Level, Shape, above_all, below_all, is_under, steps }
import ./shore { Shore }

part proofs/flood

// `order` has the cells from the lowest level to the highest, without those that stay `above_all`.
// Each cell that isn't an exit comes after the neighbor that it drains to.
pub data Flood { levels: List<Level>, order: List<u32> }

// Whether water at these levels would stay where it is, even if it could leave at the exits.
pub spec fn can_hold(shape: Shape, ends: [Int], ground: [Level], levels: [Level]) -> Bool {
  are_exits_dry(shape, ends, ground, levels) and is_still(shape, ground, levels)
}

// Whether no water stands higher than the level on a cell that it touches.
pub spec fn is_still(shape: Shape, ground: [Level], levels: [Level]) -> Bool {
  levels.size == ground.size
    and every cell in 0..levels.size { is_drained_into(shape, ground, levels, cell) }
}

// Whether the water is still, and nowhere under the ground.
pub spec fn rests_on(shape: Shape, ground: [Level], levels: [Level]) -> Bool {
  is_still(shape, ground, levels) and is_under(ground, levels)
}

spec fn are_exits_dry(shape: Shape, ends: [Int], ground: [Level], levels: [Level]) -> Bool {
  levels.size == ground.size and every cell in 0..levels.size {
    if shape.is_exit(ends, cell) { levels[cell] <= ground[cell] }
  }
}

spec fn is_drained_into(shape: Shape, ground: [Level], levels: [Level], cell: Int) -> Bool {
  0 <= cell < levels.size == ground.size and every other in 0..levels.size {
    if shape.touches(cell, other) { levels[other] <= max(ground[other], levels[cell]) }
  }
}

// Whether these levels are at or above those of all the water that the ground can hold.
pub spec fn is_full(shape: Shape, ends: [Int], ground: [Level], levels: [Level]) -> Bool {
  is_under(ground, levels) and every other: List<Level> {
    if can_hold(shape, ends, ground, other) { is_under(other, levels) }
  }
}

// Whether `order` has the cells that are under `above_all`, from the lowest to the highest.
pub spec fn is_rising_order(order: [u32], levels: [Level]) -> Bool {
  (every cell in order { cell < levels.size and levels[cell] < above_all })
    and (every cell, level in levels { level == above_all or is_listed(order, cell) })
    and is_rising(order, levels)
}

spec fn is_listed(order: [u32], cell: Int) -> Bool {
  any each in order { each == cell }
}

spec fn is_rising(order: [u32], levels: [Level]) -> Bool {
  every later in 0..order.size {
    every earlier in 0..later {
      order[earlier] < levels.size
        and order[later] < levels.size
        and levels[order[earlier]] <= levels[order[later]]
    }
  }
}

// Finds the level at which water rests on each cell, if it can leave at the rim and at `ends`.
pub fn fill(shape: Shape, ends: [Int], ground: [Level]) -> Flood {
  require ground.size == shape.cell_count()
  claim can_hold(shape, ends, ground, result.levels)
  claim is_full(shape, ends, ground, result.levels)
  claim is_rising_order(result.order, result.levels)

  var levels = List<Level>.filled(ground.size, above_all)
  for done, cell in shape.exits(ends) {
    invariant levels.size == ground.size and every each, level in levels {
      if shape.is_exit(ends, each) {
        level == ground[each] or (level == above_all and shape.exit_position(ends, each) >= done)
      } else {
        level == above_all
      }
    }

    levels[cell] = ground[cell]
  }

  var shore = Shore.of(levels), order = List<u32>()
  spec var floor = below_all
  loop {
    invariant shore.is_current(levels, floor) and is_final(ground, levels, floor)
    invariant every each in order { each < levels.size and levels[each] <= floor }
    invariant floor < above_all and is_rising(order, levels)
    invariant every each, level in levels {
      level == above_all or shore.has(each, level) or is_listed(order, each)
    }

    invariant are_exits_dry(shape, ends, ground, levels) and is_full(shape, ends, ground, levels)
    invariant every each, level in levels {
      shore.has(each, level) or is_drained_into(shape, ground, levels, each)
    }

    lowest = shore.take_lowest() else return Flood { levels, order }
    spec floor = lowest.level
    order.push(lowest.place)
    drain_neighbors(shape, ends, ground, lowest.place, edit levels, edit shore)
  }
}

// This is why two guesses at unknown ground are enough: any other lies between them.
pub proof fn raising_ground_never_lowers_water(
  shape: Shape,
  ends: [Int],
  low: [Level],
  high: [Level],
) {
  require low.size == shape.cell_count() and is_under(low, high)
  claim every shallow: List<Level> {
    every deep: List<Level> {
      if can_hold(shape, ends, low, shallow) and is_full(shape, ends, high, deep) {
        is_under(shallow, deep)
      }
    }
  }
}

// Lowers the water around `cell` as far as it would run off into that cell.
fn drain_neighbors(
  shape: Shape,
  ends: [Int],
  ground: [Level],
  cell: Int,
  edit levels: [Level],
  edit shore: Shore,
) {
  proved require 0 <= cell < ground.size == shape.cell_count()
  proved require are_exits_dry(shape, ends, ground, levels) and is_full(shape, ends, ground, levels)
  proved require shore.is_current(levels, levels[cell]) and is_final(ground, levels, levels[cell])
  claim is_under(levels, old levels) and is_full(shape, ends, ground, levels)
  claim is_drained_into(shape, ground, levels, cell)
  claim shore.is_current(levels, levels[cell]) and is_final(ground, levels, levels[cell])
  claim every each, level in old levels { level == above_all or levels[each] == level }
  claim every each, level in levels {
    if level != (old levels)[each] or (old shore).has(each, level) { shore.has(each, level) }
  }

  for done, step in steps {
    invariant every i in 0..done {
      other = stepped(shape, cell, i)
      if 0 <= other < ground.size { levels[other] <= max(ground[other], levels[cell]) }
    }

    // A step off one side lands on the other side's rim, where the water is already gone.
    next = cell + shape.cell(step)
    if not (0 <= next < ground.size) { continue }
    level = max(ground[next], levels[cell])
    if level < levels[next] {
      proof step_touches(shape, cell, done)
      levels[next] = level
      shore.add(u32(next), level)
    }
  }

  prove every other in 0..levels.size {
    if shape.touches(cell, other) { levels[other] <= max(ground[other], levels[cell]) }
  }
}
