// A slow, plain model of a whole map, which shares no code with the program.
import random

pub type Extent = Int where 1 <= it <= 12
pub type Relief = Int where 1 <= it <= 30

// Heights are a centimeter apart, or else spread from the lowest that's allowed to the highest.
pub type Scale = gentle | extreme

// What a test generates to get a map. Little relief gives many ties, and more gives nested hollows.
pub data Recipe { rows: Extent, columns: Extent, relief: Relief, seed: u16, scale: Scale = :gentle }

// Heights in centimeters, by row and then by column.
pub fn Recipe.heights(self) -> List<List<Int>> {
  var rng = random.new(@seed)
  List.filled_by(@rows, _ => List.filled_by(@columns, _ => @random_height(edit rng)))
}

fn Recipe.random_height(self, edit rng: random.Rng) -> Int {
  step = rng.below(@relief + 1)
  match @scale {
    :gentle => step - 5
    :extreme => step * 20_000_000 / @relief - 10_000_000
  }
}

// The places that share a side or a corner with this one.
pub fn around(rows: Int, columns: Int, row: Int, column: Int) -> List<(Int, Int)> {
  var places = List<(Int, Int)>()
  for r in max(row - 1, 0)..min(row + 2, rows) {
    for c in max(column - 1, 0)..min(column + 2, columns) {
      if (r, c) != (row, column) { places.push((r, c)) }
    }
  }

  places
}

// An outlet has one end, and a culvert has two. Each is a row and a column.
pub data Pipe { ends: List<(Int, Int)>, level: Int? }

pub fn Pipe.sill(self, heights: [List<Int>]) -> Int {
  var sill = @level else pit
  for (row, column) in @ends { sill = max(sill, heights[row][column]) }
  sill
}

pub type PipeCount = Int where 0 <= it <= 12

// Many of the ends share a cell with an earlier one, so that the pipes chain and loop.
pub fn Recipe.pipes(self, count: PipeCount) -> List<Pipe> {
  var rng = random.new(Int(@seed) + 2), used = List<(Int, Int)>()
  List.filled_by(count, _ => {
    ends = List.filled_by(if rng.below(4) == 0 { 1 } else { 2 }, _ => {
      is_new = used.is_empty() or rng.below(4) > 0
      end = if is_new {
        (rng.below(@rows), rng.below(@columns))
      } else {
        used[rng.below(used.size)]
      }

      used.push(end)
      end
    })

    Pipe { ends, level: if rng.below(2) == 0 { none } else { @random_height(edit rng) } }
  })
}

// Drowns the map, and lets water run to lower neighbors, through pipes or off the edge until none
// moves.
pub fn water_levels(heights: [List<Int>], pipes: [Pipe] = []) -> List<List<Int>> {
  (rows, columns) = (heights.size, heights[0].size)
  var levels = heights.map(line => line.map(_ => 1_000_000_000)), has_moved = true
  while has_moved {
    has_moved = false
    for pipe in pipes {
      beyond = if pipe.ends is [a, b] { min(levels[a.0][a.1], levels[b.0][b.1]) } else { pit }
      level = max(pipe.sill(heights), beyond)
      for (row, column) in pipe.ends {
        if level < levels[row][column] {
          levels[row][column] = level
          has_moved = true
        }
      }
    }

    for row in 0..rows {
      for column in 0..columns {
        neighbors = around(rows, columns, row, column)
        var level = if neighbors.size < 8 { heights[row][column] } else { levels[row][column] }
        for (r, c) in neighbors { level = min(level, max(heights[row][column], levels[r][c])) }
        if level < levels[row][column] { has_moved = true }
        levels[row][column] = level
      }
    }
  }

  levels
}

pub const pit = -100_000_000
pub const mountain = 100_000_000

// The levels if all the unknown ground had this height.
pub fn levels_if(survey: [List<Int?>], unknown: Int, pipes: [Pipe] = []) -> List<List<Int>> {
  water_levels(survey.map(line => line.map(height => height else unknown)), pipes)
}

// A depth is none if its ground is unknown, or if other unknown ground can change it.
pub fn depths(survey: [List<Int?>], pipes: [Pipe] = []) -> List<List<Int?>> {
  (low, high) = (levels_if(survey, pit, pipes), levels_if(survey, mountain, pipes))
  List.filled_by(survey.size, row => List<Int?>.filled_by(survey[row].size, column => {
    height = try survey[row][column]
    if low[row][column] == high[row][column] { low[row][column] - height } else { none }
  }))
}

// Each pipe's sill, if its ground is known, and its state.
pub fn pipe_states(survey: [List<Int?>], pipes: [Pipe]) -> List<(Int?, Text)> {
  (low, high) = (levels_if(survey, pit, pipes), levels_if(survey, mountain, pipes))
  pipes.map(pipe => {
    if pipe.ends.any(((r, c)) => survey[r][c] is none) { return (none, "uncertain") }
    sill = pipe.sill(survey.map(line => line.map(height => height else pit)))
    match (
      pipe.ends.any(((r, c)) => low[r][c] > sill),
      pipe.ends.any(((r, c)) => high[r][c] > sill),
    ) {
      (true, true) => (sill, "drowned")
      (false, false) => (sill, "clear")
      else => (sill, "uncertain")
    }
  })
}

// `water` is the sum of its depths, and it's none if unknown ground could change the pond.
pub data Pond { first: (Int, Int), water: Int? }

pub fn ponds(survey: [List<Int?>], pipes: [Pipe]) -> List<Pond> {
  (rows, columns) = (survey.size, survey[0].size)
  (low, known) = (levels_if(survey, pit, pipes), depths(survey, pipes))
  groups(rows, columns, (r, c) => survey[r][c] is some(height) and low[r][c] > height)
    .map(group => {
      nearby = group + group.flat_map(((r, c)) => around(rows, columns, r, c))
      is_sure = nearby.all(((r, c)) => known[r][c] is not none)
      water = group.filter_map(((r, c)) => known[r][c]).sum()
      Pond { first: group[0], water: if is_sure { water } else { none } }
    })
}

// The connected groups of the places that pass `is_in`. Both they and their places are in reading
// order.
pub fn groups(rows: Int, columns: Int, is_in: fn(Int, Int) -> Bool) -> List<List<(Int, Int)>> {
  var found = List<List<(Int, Int)>>()
  for row in 0..rows {
    for column in 0..columns {
      if not is_in(row, column) { continue }
      neighbors = around(rows, columns, row, column)
      touching = found.filter(group => group.any(place => neighbors.has(place)))
      found.retain(group => not touching.has(group))
      found.push((touching.flatten() + [(row, column)]).sorted())
    }
  }

  found.sorted()
}
