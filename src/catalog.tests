const map_json = `{"rows": 5, "columns": 7, "tile_rows": 3, "tile_columns": 4, "cell_size": 0.5, "west": 100, "north": 200}`

test "the last tile is cut short at the south and the east" {
  survey = parse_survey(map_json)
  expect survey.frame(survey.layout().tile(3))
    == Frame { shape: Shape { rows: 2, columns: 3 }, west: 102, south: 197.5, cell_size: 0.5 }
}

test "a map that makes no sense is refused" {
  (good, bad) = each(("5,", "0,"), ("0.5", "-1"), ("4,", "65536,"), ("west", "east"), ("}", ""))
  expect parse_survey(map_json.replace(good, bad)) fails Unavailable { .. }
}

fn expect_tile_limit(rows: Int, columns: Int, tile_rows: Int, tile_columns: Int) {
  file = """
    \{"rows": {rows}, "columns": {columns}, "tile_rows": {tile_rows}, "tile_columns": {tile_columns},
    "cell_size": 1, "west": 0, "north": 0\}
    """
  count = ((rows - 1) / tile_rows + 1) * ((columns - 1) / tile_columns + 1)
  if count <= 1_000_000 {
    expect parse_survey(file).layout().tile_count() == count
  } else {
    expect parse_survey(file) fails Unavailable { reason: "it makes more than 1000000 tiles", .. }
  }
}

test "a map of any size is valid just if it makes at most a million tiles" (
  rows: MapSide,
  columns: MapSide,
  tile_rows: Side,
  tile_columns: Side,
) {
  expect_tile_limit(rows, columns, tile_rows, tile_columns)
}

test "a million tiles are allowed, and not one cell more" {
  (down, across) = each((1, 1_000_000), (1000, 1000), (64, 15_625), (1_000_000, 1))
  (extra_rows, extra_columns) = (each(-1, 0, 1), each(-1, 0, 1))
  expect_tile_limit(3 * down + extra_rows, 2 * across + extra_columns, 3, 2)
}

fn row_of_tiles(count: MapSide) -> Layout {
  Layout { rows: 1, columns: count, tile_shape: Shape { rows: 1, columns: 1 } }
}

test "checksums are read as sha256sum writes them" {
  (ones, twos) = ("01".repeat(32), "02".repeat(32))
  checksums = parse_checksums("{ones}  r0c0.asc\r\n\n{twos} *./r0c1.asc\n", row_of_tiles(2))
  expect checksums.keys() == ["r0c0.asc", "r0c1.asc"]
  expect checksums.values() == [[1; 32], [2; 32]]

  expect parse_checksums("0102  r0c0.asc", row_of_tiles(1)) fails Unavailable { .. }
  expect parse_checksums(
    "{ones}  r0c0.asc\n{twos}  r0c0.asc\n",
    row_of_tiles(1),
  ) fails Unavailable { .. }
}

test "a tile's line may have one space, or a backslash that it doesn't need" {
  ones = "01".repeat(32)
  line: Text = each("{ones} r0c0.asc\n", "\\{ones}  r0c0.asc\n", "{ones}  r0c0.asc\r")
  expect parse_checksums(line, row_of_tiles(1)).keys() == ["r0c0.asc"]
}

test "a line that isn't a checksum and a name is refused, even if it's about another file" {
  ones = "01".repeat(32)
  bad: Text =
    each("notes.txt", "0102  notes.txt", "\\\\{ones}  a", ones, "{ones} ", "{ones}  ", "{ones} *")
  expect parse_checksums("{ones}  r0c0.asc\n{bad}\n", row_of_tiles(1)) fails Unavailable {
    reason: "line 2 isn't a checksum and a name",
    ..,
  }
}

test "checksums that break off within a line are refused" {
  line = "{"01".repeat(32)}  r0c0.asc"
  file = "{line}\n{line.replace("c0", "c1")}"
  for size in 0..file.size {
    if size == line.size or size == line.size + 1 {
      expect parse_checksums(file[..size], row_of_tiles(2)).keys() == ["r0c0.asc"]
    } else {
      expect parse_checksums(file[..size], row_of_tiles(2)) fails Unavailable { .. }
    }
  }
}

test "checksums that list every tile may end in any way" {
  ones = "01".repeat(32)
  expect parse_checksums("{ones}  r0c0.asc\n{ones}  map.json", row_of_tiles(1)).size == 2
}
