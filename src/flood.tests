import ./model { Recipe }

fn middle_level(ground: [Level]) -> Level {
  fill(Shape { rows: 3, columns: 3 }, [], ground).levels[4]
}

test "a hollow fills to its lowest way out, even across a corner" {
  expect middle_level([9, 7, 9, 9, 1, 9, 9, 9, 9]) == 7
  expect middle_level([9, 7, 9, 9, 1, 9, 9, 9, 4]) == 4
  expect middle_level([9, 7, 9, 9, 8, 9, 9, 9, 9]) == 8
}

test "water leaves at an end, and so does that of the hollows that spill toward it" {
  ground: List<Level> = [9, 9, 9, 9, 9, 9, 1, 4, 2, 9, 9, 9, 9, 9, 9]
  expect fill(Shape { rows: 3, columns: 5 }, [8], ground).levels[5..10] == [9, 4, 4, 2, 9]
}

test "the levels are the model's" (recipe: Recipe) {
  heights = recipe.heights()
  shape = Shape { rows: recipe.rows, columns: recipe.columns }
  flood = fill(shape, [], heights.flatten().map(height => Level(height)))
  expect flood.levels.map(level => Int(level)) == model.water_levels(heights).flatten()
  expect flood.order.sorted() == List.filled_by(shape.cell_count(), cell => u32(cell))
  expect flood.order.map(cell => flood.levels[cell]).is_sorted()
}
