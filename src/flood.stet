// Fills the hollows of one tile, by Priority-Flood: the water is let out from the rim inward,
// always at the lowest cell that has been reached.
import ./grid { Level, Shape, above_all }

// `order` has the cells from the lowest level to the highest, without those that stay `above_all`.
// Each cell that isn't on the rim comes after the neighbor that it drains to.
pub data Flood { levels: List<Level>, order: List<u32> }

data Reached { level: Level, cell: u32 }

fn is_lower(a: Reached, b: Reached) -> Bool { a.level < b.level }

// Finds the level at which water rests on each cell, if it can leave at any cell of the rim.
pub fn fill(shape: Shape, ground: [Level]) -> Flood {
  require ground.size == shape.cell_count()

  var levels = List<Level>.filled(ground.size, above_all), order = List<u32>()
  var shore = Heap<Reached>()
  for cell, height in ground {
    if shape.is_rim(cell) and height < above_all {
      levels[cell] = height
      shore.push(Reached { level: height, cell: u32(cell) }, is_lower)
    }
  }

  while shore.pop(is_lower) is some(lowest) {
    order.push(lowest.cell)
    for step in grid.steps {
      // A step off one side lands on the other side's rim, where the water is already gone.
      next = Int(lowest.cell) + shape.cell(step)
      if not (0 <= next < ground.size) { continue }
      level = max(ground[next], lowest.level)
      if level < levels[next] {
        levels[next] = level
        shore.push(Reached { level, cell: u32(next) }, is_lower)
      }
    }
  }

  Flood { levels, order }
}
