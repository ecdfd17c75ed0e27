import ./fixtures { Losses, Tiling, large_recipe, without_and_with_drains }
import ./grid { Level, Point, above_all, below_all }
import ./landscapes { Landscape }
import ./model { Pipe, Recipe }

fn tiled_regions(
  kind: Kind,
  survey: [List<Int?>],
  layout: Layout,
  pipes: [Pipe] = [],
) -> List<Region> {
  var regions = List<Region>(), tiles = List<Patches>()
  for number, water in fixtures.solve(survey, layout, pipes) {
    tiles.push(find(kind, layout.tile(number), water, region => regions.push(region)))
  }

  (regions + stitch(layout, tiles)).sorted_by(region => region.first)
}

fn model_regions(
  kind: Kind,
  survey: [List<Int?>],
  layout: Layout,
  pipes: [Pipe] = [],
) -> List<Region> {
  low = model.levels_if(survey, model.pit, pipes)
  high = model.levels_if(survey, model.mountain, pipes)
  groups = model.groups(layout.rows, layout.columns, (r, c) => match kind {
    :pond => survey[r][c] is some(height) and low[r][c] > height
    :uncertain_area => survey[r][c] is none or low[r][c] != high[r][c]
  })

  groups.map(group => {
    known = group.filter(((r, c)) => survey[r][c] is not none)
    ground = group.filter_map(((r, c)) => survey[r][c])
    (lows, highs) = (known.map(((r, c)) => low[r][c]), known.map(((r, c)) => high[r][c]))
    nearby = group + group.flat_map(((r, c)) => model.around(layout.rows, layout.columns, r, c))
    unknown_nearby = nearby.filter(((r, c)) => survey[r][c] is none)
    gaps = layout.tiles().filter(tile => unknown_nearby.any(((r, c)) => {
      tile.shape.has(Point { row: r - tile.origin.row, column: c - tile.origin.column })
    }))

    columns = group.map(place => place.1).sorted()
    has_no_limit = highs.has(model.mountain)

    Region {
      first: Point { row: group[0].0, column: group[0].1 },
      north_west: Point { row: group[0].0, column: columns[0] },
      south_east: Point { row: group[group.size - 1].0, column: columns[group.size - 1] },
      known_cells: known.size,
      unknown_cells: group.size - known.size,
      gaps: gaps.map(tile => tile.number),
      lowest_level: Level(lows.min() else above_all),
      highest_level: if has_no_limit { above_all } else { Level(highs.max() else below_all) },
      greatest_depth: List.filled_by(known.size, i => lows[i] - ground[i]).max() else 0,
      least_water: lows.sum() - ground.sum(),
      most_water: if has_no_limit { none } else { i128(highs.sum() - ground.sum()) },
    }
  })
}

fn expect_model_regions(recipe: Recipe, tiling: Tiling, losses: Losses) {
  (survey, layout) = (fixtures.survey(recipe, tiling, losses), tiling.layout(recipe))
  for pipes in without_and_with_drains(recipe) {
    for kind in Kind.all {
      expect tiled_regions(kind, survey, layout, pipes)
        == model_regions(kind, survey, layout, pipes)
    }
  }
}

test "the regions are the whole map's, however it's divided" (
  any_recipe: Recipe,
  tiling: Tiling,
  losses: Losses,
  seed: u16,
) {
  for recipe in [any_recipe, large_recipe(seed)] { expect_model_regions(recipe, tiling, losses) }
}

test "a large map gives the model's regions" {
  tiling = Tiling { rows: each(1, 2, 5, 12), columns: each(1, 3, 7, 12) }
  expect_model_regions(tiling.large_recipe(), tiling, each(Losses.all))
}

test "a landscape has the model's ponds, however it's divided" {
  survey = each(Landscape.all).heights().map(line => line.map(height => some(height)))
  expected = model_regions(:pond, survey, landscapes.layout(5, 7))
  expect not expected.is_empty()
  for layout in landscapes.layouts() { expect tiled_regions(:pond, survey, layout) == expected }
}

test "a landscape with gaps has the model's regions" {
  layout = landscapes.layout(5, 7)
  survey = fixtures.with_losses(each(Landscape.all).heights(), layout, :both, seed: 1)
  kind = each(Kind.all)
  expect tiled_regions(kind, survey, layout) == model_regions(kind, survey, layout)
}

test "a certain pond is the same whatever the unknown ground holds" (
  tiling: Tiling,
  losses: Losses,
  seed: u16,
) {
  recipe = large_recipe(seed)
  (survey, layout) = (fixtures.survey(recipe, tiling, losses), tiling.layout(recipe))
  truth = fixtures.true_ground(survey, seed).map(line => line.map(height => some(height)))
  for pipes in without_and_with_drains(recipe) {
    true_ponds = model_regions(:pond, truth, layout, pipes)
    expect tiled_regions(:pond, truth, layout, pipes) == true_ponds
    expect true_ponds.all(pond => pond.is_certain())
    for pond in tiled_regions(:pond, survey, layout, pipes) {
      expect true_ponds.has(pond) or not pond.is_certain()
    }
  }
}
