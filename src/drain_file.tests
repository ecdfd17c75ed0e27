import ./layout { MapSide }
import ./survey { CellSize, Coordinate }

const strip = Survey {
  rows: 3,
  columns: 9,
  tile_rows: 3,
  tile_columns: 3,
  cell_size: 1,
  west: 100,
  north: 203,
}

fn drains_in(rows: Str) -> List<Drain> { read_drains("{header}\n{rows}", strip) }

fn bad_line(file: [u8]) -> Int? {
  _ = read_drains(file, strip) catch e { return e.line }
  none
}

fn cell_of(x: Str, y: Str, survey: Survey = strip) -> (Int, Int)? {
  drains = read_drains("{header}\nA,outlet,{x},{y},,,", survey) catch e {
    expect e == BadLine { line: 2, reason: "its x and y are off the map" }
    return none
  }

  (drains[0].from.row, drains[0].from.column)
}

test "a file may have quoted fields, CR LF, empty lines and a byte-order mark" {
  file = "\u{feff}\r\n\"name\"{header[4..]}\r\n\r\n"
    + "\"Mill, \"\"old\"\"\nLane\",culvert,\"101.5\",201.5,107.5,200.5,\"\"\r\n\n"
    + "Pump 2,outlet,104.5,201.5,,,2.4"
  expect read_drains(file, strip) == [
    Drain {
      name: "Mill, \"old\"\nLane",
      from: Point { row: 1, column: 1 },
      to: Point { row: 2, column: 7 },
      level: below_all,
    },
    Drain { name: "Pump 2", from: Point { row: 1, column: 4 }, to: none, level: 240 },
  ]
}

test "a header alone is valid" {
  expect read_drains(header + each("", "\n"), strip).is_empty()
}

test "a level is rounded and limited like a height" {
  (text, level) = each(("6.005", 601), ("-1.005", -101), ("-9999", -999_900), ("1e5", 10_000_000))
  expect drains_in("A,outlet,101,201,,,{text}")[0].level == level
}

test "a point on a boundary is in the cell east or south of it" {
  expect cell_of("104", "202") == (1, 4) and cell_of("100", "203") == (0, 0)
  expect cell_of("103.99999999999999999999", "202.00000000000000000001") == (0, 3)
  expect cell_of("1.04e2", "+202.") == (1, 4)
  expect cell_of("109", "201") is none and cell_of("101", "200") is none
  expect cell_of("99.99999999999999999999", "201") is none
  expect cell_of("101", "203.00000000000000000001") is none
  expect cell_of("1e999999999", "201") is none and cell_of("101", "-{"9".repeat(400)}") is none
}

test "a point just beside zero is on its own side" {
  survey = Survey { ..strip, west: -2, north: 2 }
  expect cell_of("-0", "0.0", survey) == (2, 2) and cell_of("-1e-999", "1e-999", survey) == (1, 1)
}

test "on any map, each cell begins at its north-west corner" (
  rows: MapSide,
  columns: MapSide,
  cell_size: CellSize,
  west: Coordinate,
  north: Coordinate,
  choice: u32,
) {
  survey = Survey { ..strip, rows, columns, cell_size, west, north }
  (row, column) = (Int(choice) % rows, Int(choice) % columns)
  (x, y) = (west.units + cell_size.units * column, north.units - cell_size.units * row)
  expect cell_of("{x}e-3", "{y}e-3", survey) == (row, column)

  // These are a millionth of a millimeter to the west, and to the north.
  (west_of, north_of) = (i128(x) * 1_000_000 - 1, i128(y) * 1_000_000 + 1)
  expect cell_of("{west_of}e-9", "{y}e-3", survey)
    == if column == 0 { none } else { (row, column - 1) }
  expect cell_of("{x}e-3", "{north_of}e-9", survey)
    == if row == 0 { none } else { (row - 1, column) }
}

const bad_rows: List<Text> = [
  "B,outlet,101,201,,",
  "B,outlet,101,201,,,,",
  " ",
  "\"B,outlet,101,201,,,",
  "B\"x,outlet,101,201,,,",
  "\"B\"x,outlet,101,201,,,",
  ",outlet,101,201,,,",
  "\"A\nA\",outlet,101,201,,,",
  "B,weir,101,201,,,",
  "B,Outlet,101,201,,,",
  "B,outlet,,201,,,",
  "B,outlet,101,nan,,,",
  "B,outlet, 101,201,,,",
  "B,outlet,101,201,102,,",
  "B,outlet,101,201,,202,",
  "B,culvert,101,201,,,",
  "B,culvert,101,201,102,,",
  "B,culvert,101,201,109,201,",
  "B,outlet,101,201,,,low",
  "B,outlet,101,201,,,inf",
  "B,outlet,101,201,,,100000.005",
]

test "the first bad line is named, counting every line" {
  start = "\n{header}\r\n\"A\nA\",outlet,101,201,,,\n\r\n"
  (first, second) = (bad_rows[each(0..bad_rows.size)], bad_rows[each(0..bad_rows.size)])
  expect bad_line("{start}{first}\n{second}\n") == 6
}

test "another header is refused" {
  file = each("", "\n\n", "A,outlet,101,201,,,", "{header},note", "\"{header}\"", header[1..])
  expect bad_line(file) == 1
  expect bad_line("\n\nname,kind") == 3
}

test "a line that isn't UTF-8 is bad, in its turn" {
  latin: List<u8> = concat(["\"Br\n", [0xfc], "cke\",outlet,101,201,,,\n"])
  expect bad_line(concat(["{header}\n\u{fffd},outlet,101,201,,,\n", latin, "B\n"])) == 3
  expect bad_line(concat(["{header}\nB\n", latin])) == 2
}

test "any file is read, or is refused at one of its lines" (rest: List<u8>) {
  file = concat([each("", "{header}\n", "{header}\n\""), rest])
  expect 1 <= (bad_line(file) else 1) <= file.split('\n').count()
}
