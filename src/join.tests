import ./fixtures { Tiling }
import ./model { Recipe }

test "each rim's levels are the whole map's, however it's divided" (
  recipe: Recipe,
  tiling: Tiling,
) {
  heights = recipe.heights()
  survey = heights.map(line => line.map(height => some(height)))
  layout = tiling.layout(recipe)
  rims = exit_levels(
    Design.of(layout, []),
    layout.tiles().map(tile => Summary.of(fixtures.ground_of(survey, tile), [])),
  )

  levels = model.water_levels(heights)
  for tile in layout.tiles() {
    expected = fixtures.cut(levels, tile)
    rim = rims[tile.number]
    expect rim.lowest.map(level => Int(level)) == tile.shape.rim().map(cell => expected[cell])
    expect rim.highest == rim.lowest
  }
}
