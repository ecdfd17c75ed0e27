// How a tile's hollows spill toward its edges, which is all that the rest of the map needs to know
// about it. A summary grows with the tile's rim, and not with its area.
import graph { UnionFind }
import ./flood
import ./grid { Level, Shape }
import ./ground { Ground, Guess }

// A basin is the cells that drain to one low point of the rim, without having to rise any higher
// than it takes to leave the tile at all. A cell that's `above_all` is in no basin.
pub data RimCell { height: Level, basin: u32? }

// Water passes between these two basins once it reaches `level`.
pub data Spill { from: u32, to: u32, level: Level }

pub data Drainage { basin_count: u32, rim: List<RimCell>, spills: List<Spill> }

// `highest` is left out if all the ground is known, since the guess then makes no difference.
pub data Summary { lowest: Drainage, highest: Drainage? }

pub fn Summary.of(ground: Ground) -> Summary {
  lowest = find_drainage(ground.shape, ground.assuming(:lowest))
  if ground.is_all_known() { return Summary { lowest, highest: none } }
  Summary { lowest, highest: find_drainage(ground.shape, ground.assuming(:highest)) }
}

pub fn Summary.assuming(self, guess: Guess) -> read Drainage {
  if guess is :highest and @highest is some(highest) { highest } else { @lowest }
}

// Cells are taken from the lowest level up, so two basins first meet at their lowest spill. A spill
// between basins that lower ones already connect would never matter, and is left out.
fn find_drainage(shape: Shape, heights: [Level]) -> Drainage {
  filled = flood.fill(shape, heights)
  var basins = List<u32?>.filled(heights.size, none), basin_count: u32 = 0
  var spills = List<Spill>(), connected = UnionFind.new()
  for cell in filled.order {
    var own: u32? = none
    for direction in 0..grid.steps.size {
      neighbor = shape.neighbor(cell, direction) else continue
      other = basins[neighbor] else continue
      basin = own else other
      own = basin
      if basin != other and connected.union(basin, other) {
        spills.push(Spill { from: basin, to: other, level: filled.levels[cell] })
      }
    }

    basins[cell] = own else basin_count
    if own is none { basin_count += 1 }
  }

  rim = shape.rim().map(cell => RimCell { height: heights[cell], basin: basins[cell] })
  Drainage { basin_count, rim, spills }
}

test "two valleys spill into each other at the pass between them" {
  drainage = find_drainage(Shape { rows: 3, columns: 3 }, [8, 9, 8, 1, 5, 2, 8, 9, 8])
  expect drainage.basin_count == 2
  expect drainage.spills == [Spill { from: 0, to: 1, level: 5 }]
  expect drainage.rim[3] == RimCell { height: 1, basin: 0 }
  expect drainage.rim[4] == RimCell { height: 2, basin: 1 }
}

test "a missing tile may let all water through, or none" {
  summary = Summary.of(Ground.unknown(Shape { rows: 1, columns: 2 }))
  expect summary.assuming(:lowest).rim.all(cell => cell.basin == 0)
  expect summary.assuming(:highest).rim.all(cell => cell.basin is none)
}
