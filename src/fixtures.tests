// Generated maps, cut into tiles for the program.
import random
import ./design { Design, Drain }
import ./grid { Height, Level, Point, Shape, below_all }
import ./ground { Ground }
import ./join
import ./layout { Layout, Tile }
import ./model { Extent, Pipe, PipeCount, Recipe }
import ./summary { Summary }
import ./water { Water }

pub data Tiling { rows: Extent, columns: Extent }

pub fn Tiling.layout(self, recipe: Recipe) -> Layout {
  Layout {
    rows: recipe.rows,
    columns: recipe.columns,
    tile_shape: Shape { rows: @rows, columns: @columns },
  }
}

// Generated recipes lean toward the small. This is the largest, with room for nested hollows.
pub fn large_recipe(seed: u16) -> Recipe { Recipe { rows: 12, columns: 12, relief: 20, seed } }

// A different large map for each division.
pub fn Tiling.large_recipe(self) -> Recipe { large_recipe(u16(@rows * 12 + @columns)) }

// Each rule has to hold for both of these.
pub fn without_and_with_drains(recipe: Recipe, count: PipeCount = 12) -> List<List<Pipe>> {
  [[], recipe.pipes(count)]
}

// A tile's part of a whole map, in reading order.
pub fn cut<T: Copy + Owned>(map: [List<T>], tile: Tile) -> List<T> {
  (top, left) = (tile.origin.row, tile.origin.column)
  map[top..top + tile.shape.rows].flat_map(line => copy line[left..left + tile.shape.columns])
}

pub fn ground_of(survey: [List<Int?>], tile: Tile) -> Ground {
  Ground {
    shape: tile.shape,
    heights: cut(survey, tile).map(height => height.map(cm => Height(cm))),
  }
}

pub table Losses | tile_percent: Int | cell_percent: Int {
  nothing        | 0                 | 0
  few_tiles      | 10                | 0
  many_tiles     | 40                | 0
  few_cells      | 0                 | 3
  both           | 10                | 5
}

pub fn survey(recipe: Recipe, tiling: Tiling, losses: Losses) -> List<List<Int?>> {
  with_losses(recipe.heights(), tiling.layout(recipe), losses, Int(recipe.seed) + 1)
}

// The map's heights, without some whole tiles and some single cells.
pub fn with_losses(
  heights: [List<Int>],
  layout: Layout,
  losses: Losses,
  seed: Int,
) -> List<List<Int?>> {
  var rng = random.new(seed)
  var known = heights.map(line => line.map(height => some(height)))
  for tile in layout.tiles() {
    is_missing = rng.below(100) < losses.tile_percent
    for cell in 0..tile.shape.cell_count() {
      point = tile.map_point(cell)
      if is_missing or rng.below(100) < losses.cell_percent {
        known[point.row][point.column] = none
      }
    }
  }

  known
}

// What the ground could really be: the survey, with random heights in its gaps.
pub fn true_ground(survey: [List<Int?>], seed: u16) -> List<List<Int>> {
  var rng = random.new(seed)
  survey.map(line => line.map(height => height else (rng.below(80) - 30)))
}

pub fn drain_of(pipe: Pipe) -> Drain {
  points = pipe.ends.map(((row, column)) => Point { row, column })
  Drain { name: "", from: points[0], to: points.get(1), level: Level(pipe.level else below_all) }
}

// The water on each tile, as the program works it out.
pub fn solve(survey: [List<Int?>], layout: Layout, pipes: [Pipe] = []) -> List<Water> {
  design = Design.of(layout, pipes.map(pipe => drain_of(pipe)))
  grounds = layout.tiles().map(tile => ground_of(survey, tile))
  summaries = List.filled_by(grounds.size, tile => Summary.of(grounds[tile], design.ends(tile)))
  exits = join.exit_levels(design, summaries)
  List.filled_by(grounds.size, tile => Water.on(grounds[tile], design.ends(tile), exits[tile]))
}
