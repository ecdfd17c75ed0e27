// A slow, plain model of a whole map, which shares no code with the program.
import random

pub type Extent = Int where 1 <= it <= 12
pub type Relief = Int where 1 <= it <= 30

// Heights are a centimeter apart, or else spread from the lowest that's allowed to the highest.
pub type Scale = gentle | extreme

// What a test generates to get a map. Little relief gives many ties, and more gives nested hollows.
pub data Recipe { rows: Extent, columns: Extent, relief: Relief, seed: u16, scale: Scale = :gentle }

// Heights in centimeters, by row and then by column.
pub fn Recipe.heights(self) -> List<List<Int>> {
  var rng = random.new(@seed)
  List.filled_by(@rows, _ => List.filled_by(@columns, _ => @random_height(edit rng)))
}

fn Recipe.random_height(self, edit rng: random.Rng) -> Int {
  step = rng.below(@relief + 1)
  match @scale {
    :gentle => step - 5
    :extreme => step * 20_000_000 / @relief - 10_000_000
  }
}

// The places that share a side or a corner with this one.
pub fn around(rows: Int, columns: Int, row: Int, column: Int) -> List<(Int, Int)> {
  var places = List<(Int, Int)>()
  for r in max(row - 1, 0)..min(row + 2, rows) {
    for c in max(column - 1, 0)..min(column + 2, columns) {
      if (r, c) != (row, column) { places.push((r, c)) }
    }
  }

  places
}

// Drowns the map, and lets water run to lower neighbors or off the edge until none moves.
pub fn water_levels(heights: [List<Int>]) -> List<List<Int>> {
  (rows, columns) = (heights.size, heights[0].size)
  var levels = heights.map(line => line.map(_ => 1_000_000_000)), has_moved = true
  while has_moved {
    has_moved = false
    for row in 0..rows {
      for column in 0..columns {
        neighbors = around(rows, columns, row, column)
        var level = if neighbors.size < 8 { heights[row][column] } else { levels[row][column] }
        for (r, c) in neighbors { level = min(level, max(heights[row][column], levels[r][c])) }
        if level < levels[row][column] { has_moved = true }
        levels[row][column] = level
      }
    }
  }

  levels
}

pub const pit = -100_000_000
pub const mountain = 100_000_000

// The levels if all the unknown ground had this height.
pub fn levels_if(survey: [List<Int?>], unknown: Int) -> List<List<Int>> {
  water_levels(survey.map(line => line.map(height => height else unknown)))
}

// A depth is none if its ground is unknown, or if other unknown ground can change it.
pub fn depths(survey: [List<Int?>]) -> List<List<Int?>> {
  (low, high) = (levels_if(survey, pit), levels_if(survey, mountain))
  List.filled_by(survey.size, row => List<Int?>.filled_by(survey[row].size, column => {
    height = try survey[row][column]
    if low[row][column] == high[row][column] { low[row][column] - height } else { none }
  }))
}

// The connected groups of the places that pass `is_in`. Both they and their places are in reading
// order.
pub fn groups(rows: Int, columns: Int, is_in: fn(Int, Int) -> Bool) -> List<List<(Int, Int)>> {
  var found = List<List<(Int, Int)>>()
  for row in 0..rows {
    for column in 0..columns {
      if not is_in(row, column) { continue }
      neighbors = around(rows, columns, row, column)
      touching = found.filter(group => group.any(place => neighbors.has(place)))
      found.retain(group => not touching.has(group))
      found.push((touching.flatten() + [(row, column)]).sorted())
    }
  }

  found.sorted()
}
