const map_json = `{"rows": 5, "columns": 7, "tile_rows": 3, "tile_columns": 4, "cell_size": 0.5, "west": 100, "north": 200}`

test "the last tile is cut short at the south and the east" {
  survey = parse_survey(map_json)
  expect survey.frame(survey.layout().tile(3))
    == Frame { shape: Shape { rows: 2, columns: 3 }, west: 102, south: 197.5, cell_size: 0.5 }
}

test "a map that makes no sense is refused" {
  (good, bad) = each(("5,", "0,"), ("0.5", "-1"), ("4,", "65536,"), ("west", "east"), ("}", ""))
  expect parse_survey(map_json.replace(good, bad)) fails Unavailable { .. }
}

fn expect_tile_limit(rows: Int, columns: Int, tile_rows: Int, tile_columns: Int) {
  file = """
    \{"rows": {rows}, "columns": {columns}, "tile_rows": {tile_rows}, "tile_columns": {tile_columns},
    "cell_size": 1, "west": 0, "north": 0\}
    """
  count = ((rows - 1) / tile_rows + 1) * ((columns - 1) / tile_columns + 1)
  if count <= 1_000_000 {
    expect parse_survey(file).layout().tile_count() == count
  } else {
    expect parse_survey(file) fails Unavailable { reason: "it makes more than 1000000 tiles", .. }
  }
}

test "a map of any size is valid just if it makes at most a million tiles" (
  rows: MapSide,
  columns: MapSide,
  tile_rows: Side,
  tile_columns: Side,
) {
  expect_tile_limit(rows, columns, tile_rows, tile_columns)
}

test "a million tiles are allowed, and not one cell more" {
  (down, across) = each((1, 1_000_000), (1000, 1000), (64, 15_625), (1_000_000, 1))
  (extra_rows, extra_columns) = (each(-1, 0, 1), each(-1, 0, 1))
  expect_tile_limit(3 * down + extra_rows, 2 * across + extra_columns, 3, 2)
}
