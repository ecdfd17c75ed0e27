const map_json = `{"rows": 5, "columns": 7, "tile_rows": 3, "tile_columns": 4, "cell_size": 0.5, "west": 100, "north": 200}`

test "the last tile is cut short at the south and the east" {
  survey = parse_survey(map_json)
  expect survey.frame(survey.layout().tile(3))
    == Frame { shape: Shape { rows: 2, columns: 3 }, west: 102, south: 197.5, cell_size: 0.5 }
}

test "a map that makes no sense is refused" {
  (good, bad) = each(("5,", "0,"), ("0.5", "-1"), ("4,", "65536,"), ("west", "east"), ("}", ""))
  expect parse_survey(map_json.replace(good, bad)) fails Unavailable { .. }
}

fn row_of_tiles(count: MapSide) -> Layout {
  Layout { rows: 1, columns: count, tile_shape: Shape { rows: 1, columns: 1 } }
}

test "checksums are read as sha256sum writes them" {
  (ones, twos) = ("01".repeat(32), "02".repeat(32))
  checksums = parse_checksums("{ones}  r0c0.asc\r\n\n{twos} *./r0c1.asc\n", row_of_tiles(2))
  expect checksums.keys() == ["r0c0.asc", "r0c1.asc"]
  expect checksums.values() == [[1; 32], [2; 32]]

  expect parse_checksums("0102  r0c0.asc", row_of_tiles(1)) fails Unavailable { .. }
  expect parse_checksums("{ones}  a\n{twos}  a\n", row_of_tiles(1)) fails Unavailable { .. }
}

test "checksums that break off within a line are refused" {
  line = "{"01".repeat(32)}  r0c0.asc"
  file = "{line}\n{line.replace("c0", "c1")}"
  for size in 0..file.size {
    if size == line.size or size == line.size + 1 {
      expect parse_checksums(file[..size], row_of_tiles(2)).keys() == ["r0c0.asc"]
    } else {
      expect parse_checksums(file[..size], row_of_tiles(2)) fails Unavailable { .. }
    }
  }
}

test "checksums that list every tile may end in any way" {
  ones = "01".repeat(32)
  expect parse_checksums("{ones}  r0c0.asc\n{ones}  map.json", row_of_tiles(1)).size == 2
}
