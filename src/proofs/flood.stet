// Why adding a step to a cell's number finds the cells that it touches.
part of flood

spec fn stepped(shape: Shape, cell: Int, i: Int) -> Int {
  require 0 <= i < 8

  cell + steps[i].row * shape.columns + steps[i].column
}

proof fn step_touches(shape: Shape, cell: Int, i: Int) {
  require 0 <= i < 8,
    0 <= cell < shape.cell_count(),
    0 <= stepped(shape, cell, i) < shape.cell_count()
  claim shape.is_rim(stepped(shape, cell, i)) or shape.touches(cell, stepped(shape, cell, i))
}

// Whether no cell that has been reached could be lowered by water at `floor` or above.
spec fn is_final(ground: [Level], levels: [Level], floor: Level) -> Bool {
  levels.size == ground.size
    and every cell, level in levels { level == above_all or level <= max(ground[cell], floor) }
}
