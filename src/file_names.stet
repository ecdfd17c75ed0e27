// What a file's name says that it is, in SHA256SUMS or in depths/.
import ./layout { Layout }

pub type NameKind =
  | map                    // map.json
  | tile(Position)         // r1c2.asc, as `Tile.file_name` spells it
  | padded_tile(Position)  // r01c02.asc, which is no tile's name, but is judged by its numbers
  | other

// The digits of a row and a column, without leading zeros. There may be too many for any number.
pub type Position { row: Str, column: Str }

pub fn kind_of(name: Str) -> NameKind {
  if name == "map.json" { return :map }
  numbers = name.strip_prefix("r")?.strip_suffix(".asc") else return :other
  (row, some(column)) = numbers.cut('c') else return :other
  if not (is_digits(row) and is_digits(column)) { return :other }

  position = Position { row: unpadded(row), column: unpadded(column) }
  is_padded = position.row != row or position.column != column
  if is_padded { :padded_tile(position) } else { :tile(position) }
}

fn is_digits(text: Str) -> Bool {
  not text.is_empty() and text.bytes.all(byte => byte.is_digit())
}

fn unpadded(digits: Str) -> Str {
  significant = digits.trim_start_chars("0")
  if significant.is_empty() { "0" } else { significant }
}

fn NameKind.position(self) -> Position? {
  match self {
    :tile(position) | :padded_tile(position) => position
    :map | :other => none
  }
}

// Whether a run would ever ask the store for a file by such a name.
pub fn NameKind.is_fetched(self) -> Bool { self is :map | :tile(_) }

// Whether it has a row or a column that the map doesn't.
pub fn NameKind.is_beyond(self, layout: Layout) -> Bool {
  Position { row, column } = @position() else return false
  not (is_below(row, layout.tiles_down()) and is_below(column, layout.tiles_across()))
}

fn is_below(digits: Str, end: Int) -> Bool { digits.to_int() is some(number) and number < end }

// Orders tiles by row number, and then by column number. A number with more digits is larger.
pub fn NameKind.reading_order(self) -> (Int, Str, Int, Str) {
  Position { row, column } = @position() else panic("it's named like a tile")
  (row.size, row, column.size, column)
}

// Whether a file in depths/ is taken for some run's depths, and not for one of the user's own.
pub fn NameKind.is_depth_grid(self) -> Bool {
  Position { row, column } = @position() else return false
  row.to_u64() is not none and column.to_u64() is not none
}

test kind_of {
  "map.json"     => :map
  "r0c10.asc"    => :tile(Position { row: "0", column: "10" })
  "r00c1.asc"    => :padded_tile(Position { row: "0", column: "1" })
  "r1c020.asc"   => :padded_tile(Position { row: "1", column: "20" })
  "rc1.asc"      => :other
  "r1c+2.asc"    => :other
  "old/r1c2.asc" => :other
}

test "a leftover in depths/ is a depth grid if it's named by two numbers of 64 bits" {
  grids: List<Text> = ["r10c2.asc", "r01c{"0".repeat(30)}.asc", "r18446744073709551615c0.asc"]
  others = ["reach.asc", "r1c2.prj", "r1c2-old.asc", "map.json", "r18446744073709551616c0.asc"]
  expect grids.all(name => kind_of(name).is_depth_grid())
  expect others.all(name => not kind_of(name).is_depth_grid())
}
