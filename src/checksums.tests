import ./grid { Shape }
import ./layout { MapSide }

fn row_of_tiles(count: MapSide) -> Layout {
  Layout { rows: 1, columns: count, tile_shape: Shape { rows: 1, columns: 1 } }
}

test "checksums are read as sha256sum writes them" {
  (ones, twos) = ("01".repeat(32), "02".repeat(32))
  checksums = parse_checksums("{ones}  r0c0.asc\r\n\n{twos} *./r0c1.asc\n", row_of_tiles(2))
  expect checksums.keys() == ["r0c0.asc", "r0c1.asc"]
  expect checksums.values() == [[1; 32], [2; 32]]

  expect parse_checksums("0102  r0c0.asc", row_of_tiles(1)) fails Unavailable { .. }
  expect parse_checksums(
    "{ones}  r0c0.asc\n{twos}  r0c0.asc\n",
    row_of_tiles(1),
  ) fails Unavailable { .. }
}

test "a tile's line may have one space, or a backslash that it doesn't need" {
  ones = "01".repeat(32)
  line: Text = each("{ones} r0c0.asc\n", "\\{ones}  r0c0.asc\n", "{ones}  r0c0.asc\r")
  expect parse_checksums(line, row_of_tiles(1)).keys() == ["r0c0.asc"]
}

test "a line that isn't a checksum and a name is refused, even if it's about another file" {
  ones = "01".repeat(32)
  bad: Text =
    each("notes.txt", "0102  notes.txt", "\\\\{ones}  a", ones, "{ones} ", "{ones}  ", "{ones} *")
  expect parse_checksums("{ones}  r0c0.asc\n{bad}\n", row_of_tiles(1)) fails Unavailable {
    reason: "line 2 isn't a checksum and a name",
    ..,
  }
}

test "checksums that break off within a line are refused" {
  line = "{"01".repeat(32)}  r0c0.asc"
  file = "{line}\n{line.replace("c0", "c1")}"
  for size in 0..file.size {
    if size == line.size or size == line.size + 1 {
      expect parse_checksums(file[..size], row_of_tiles(2)).keys() == ["r0c0.asc"]
    } else {
      expect parse_checksums(file[..size], row_of_tiles(2)) fails Unavailable { .. }
    }
  }
}

test "checksums that list every tile may end in any way" {
  ones = "01".repeat(32)
  expect parse_checksums("{ones}  r0c0.asc\n{ones}  map.json", row_of_tiles(1)).size == 2
}
