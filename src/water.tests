import ./fixtures { Losses, Tiling, large_recipe, without_and_with_drains }
import ./grid { Shape }
import ./landscapes { Landscape }
import ./layout { Layout }
import ./model { Pipe, PipeCount, Recipe }

fn tiled_depths(survey: [List<Int?>], tile_shape: Shape, pipes: [Pipe] = []) -> List<List<Int?>> {
  layout = Layout { rows: survey.size, columns: survey[0].size, tile_shape }
  var depths = List.filled(layout.rows, List<Int?>.filled(layout.columns, -1))
  for number, water in fixtures.solve(survey, layout, pipes) {
    tile = layout.tile(number)
    for cell in 0..tile.shape.cell_count() {
      point = tile.map_point(cell)
      depths[point.row][point.column] = water.cell(cell).depth()
    }
  }

  depths
}

test "the depths are the whole map's, however it's divided" (
  recipe: Recipe,
  tiling: Tiling,
  count: PipeCount,
) {
  survey = fixtures.survey(recipe, tiling, :nothing)
  for pipes in without_and_with_drains(recipe, count) {
    depths = tiled_depths(survey, tiling.layout(recipe).tile_shape, pipes)
    expect depths == model.depths(survey, pipes)
    expect depths.flatten().all(depth => depth is not none)
  }
}

test "just the depths that unknown ground can change are uncertain" (
  recipe: Recipe,
  tiling: Tiling,
  losses: Losses,
  count: PipeCount,
) {
  (survey, shape) = (fixtures.survey(recipe, tiling, losses), tiling.layout(recipe).tile_shape)
  for pipes in without_and_with_drains(recipe, count) {
    expect tiled_depths(survey, shape, pipes) == model.depths(survey, pipes)
  }
}

test "a large map gives the model's depths in every division" {
  tiling = Tiling { rows: each(1..=12), columns: each(1..=12) }
  recipe = tiling.large_recipe()
  survey = fixtures.survey(recipe, tiling, each(Losses.all))
  pipes = each(without_and_with_drains(recipe))
  expect tiled_depths(survey, tiling.layout(recipe).tile_shape, pipes)
    == model.depths(survey, pipes)
}

test "a landscape has the model's depths, however it's divided" {
  heights = each(Landscape.all).heights()
  survey = fixtures.with_losses(
    heights,
    landscapes.layout(5, 7),
    each(:nothing, :few_tiles, :both),
    seed: 1,
  )
  expected = model.depths(survey)
  for layout in landscapes.layouts() { expect tiled_depths(survey, layout.tile_shape) == expected }
}

test "a certain depth is right whatever the unknown ground holds, even through a culvert" (
  any_recipe: Recipe,
  tiling: Tiling,
  losses: Losses,
  seed: u16,
) {
  for recipe in [any_recipe, large_recipe(seed)] {
    survey = fixtures.survey(recipe, tiling, losses)
    truth = fixtures.true_ground(survey, seed)
    for pipes in without_and_with_drains(recipe) {
      levels = model.water_levels(truth, pipes)
      for row, line in tiled_depths(survey, tiling.layout(recipe).tile_shape, pipes) {
        for column, depth in line {
          expect depth is none or depth == levels[row][column] - truth[row][column]
        }
      }
    }
  }
}

test "a missing tile is neither a wall nor a drain" {
  // A wall would hold 8 cm in the western hollow, and a drain would leave none.
  valley: List<List<Int?>> = [[9, 9, 9, 9, 9], [none, 1, 9, 2, 5], [9, 9, 9, 9, 9]]
  expect tiled_depths(valley, Shape { rows: 1, columns: 1 })[1] == [none, none, 0, 3, 0]
}

test "a missing tile in the middle of a lake can't change the lake's level" {
  lake: List<List<Int?>> = [
    [9, 9, 7, 9, 9],
    [9, 1, 1, 1, 9],
    [9, 1, none, 2, 9],
    [9, 1, 1, 1, 9],
    [9, 9, 9, 9, 9],
  ]
  expect tiled_depths(lake, Shape { rows: 1, columns: 1 })[2] == [0, 6, none, 5, 0]
}

test "the water at an end holds back the rest, like that on the rim" {
  ground = Ground {
    shape: Shape { rows: 3, columns: 5 },
    heights: [9, 9, 9, 9, 9, 9, 1, 4, 2, 9, 9, 9, 9, 9, 9],
  }

  rim = List<Level>.filled(12, 9)
  water = Water.on(ground, [8], ExitLevels { lowest: rim + [3], highest: rim + [6] })
  expect water.lowest[6..9] == [4, 4, 3] and water.highest[6..9] == [6, 6, 6]
}

test "adding a drain never deepens the water, and their order makes no difference" (
  tiling: Tiling,
  seed: u16,
) {
  recipe = large_recipe(seed)
  (survey, pipes) = (fixtures.survey(recipe, tiling, :nothing), recipe.pipes(8))
  shape = tiling.layout(recipe).tile_shape
  depths = tiled_depths(survey, shape, pipes).flatten()
  expect tiled_depths(survey, shape, pipes.reversed()).flatten() == depths
  for cell, before in tiled_depths(survey, shape, pipes[1..]).flatten() {
    expect (depths[cell], before) is (some(with_drain), some(without)) and with_drain <= without
  }
}
