const frame = Frame { shape: Shape { rows: 2, columns: 2 }, west: 100, south: -20.5, cell_size: 2 }
const usual_header = "ncols 2\nnrows 2\nxllcorner 100\nyllcorner -20.5\ncellsize 2\n"

fn heights_in(text: Str) -> List<Height?> { read_heights(text, frame).heights }

fn refusal(text: Str) -> Text? {
  _ = read_heights(text, frame) catch e { return e.reason }
  none
}

test "heights are rounded to the nearest centimeter, with halves away from zero" {
  expect heights_in("{usual_header}1.005 -1.005\n12.340000152587890625 1.2e1")
    == [101, -101, 1234, 1200]
  expect heights_in("{usual_header}1.0049 -0.004 100000 -100000")
    == [100, 0, 10_000_000, -10_000_000]
}

test "every height in millimeters is rounded exactly" (millimeters: i32) {
  units = Int(millimeters) % 100_000_000
  expected = units.sign() * ((units.abs() + 5) / 10)
  expect heights_in("{usual_header}{Meters.units(units)} 0 0 0")[0] == Height(expected)
}

type WholeCentimeters = Int where 0 <= it <= 9_999_999

test "rounding is exact just beside a half, with 15 significant digits" (below: WholeCentimeters) {
  half = "{RoundedMeters.units(below)}5"
  spare = 15 - "{below * 10 + 5}".size
  (under, over) =
    ("{RoundedMeters.units(below)}4{"9".repeat(spare)}", "{half}{"0".repeat(spare - 1)}1")
  expect heights_in("{usual_header}{under} {half} {over} -{under}")
    == [Height(below), Height(below + 1), Height(below + 1), Height(-below)]
}

test "a height with more digits is read as the number that tools print that way" {
  expect heights_in("{usual_header}1.0049999999999999 0 0 0")[0] == 101
}

test "NODATA is unknown ground, however it's spelled" {
  expect heights_in("{usual_header}-9999 -9999.00 0 1") == [none, none, 0, 100]
  expect heights_in("{usual_header}NODATA_value 0\n-9999 0.0 0 1") == [-999_900, none, none, 100]
  mark = each("nan", "-3.4028234663852886e+38")
  expect heights_in("{usual_header}NODATA_value {mark}\n{mark} 1 2 3") == [none, 100, 200, 300]
}

test "NODATA is unknown ground in a grid of 32-bit floats" {
  expect heights_in("{usual_header}NODATA_value -9999.9\n-9999.900390625 1 2 3")
    == [none, 100, 200, 300]
}

// How a number may be printed by a tool that holds it in 64 bits, or in 32.
type Spelling = short_64 | long_64 | short_32 | long_32

fn Spelling.spell(self, number: F64) -> Text {
  match self {
    :short_64 => "{number}"
    :long_64 => number.to_fixed(20)
    :short_32 => "{F32(number)}"
    :long_32 => F64(F32(number)).to_fixed(20)
  }
}

type Centimeters = Int where -9_999_999 <= it <= 9_999_999

test "however NODATA is printed it's unknown, and ground a centimeter off is known" (
  mark: Centimeters,
) {
  (in_header, in_cell) = (each(Spelling.all), each(Spelling.all))
  meters = F64(mark) / 100.0
  header = "{usual_header}NODATA_value {in_header.spell(meters)}\n"
  (below, above) = (RoundedMeters.units(mark - 1), RoundedMeters.units(mark + 1))
  expect heights_in("{header}{in_cell.spell(meters)} {below} {above} {in_header.spell(meters)}")
    == [none, Height(mark - 1), Height(mark + 1), none]
}

test "NODATA may lie beyond every height, but no other value may" {
  (in_header, in_cell) = each(
    ("-3.4028234663852886e+38", "-3.402823466e+38"),
    ("-1.7976931348623157e+308", "-1.7976931348623157e+308"),
    ("nan", "-nan"),
    ("-inf", "-Infinity"),
  )
  header = "{usual_header}NODATA_value {in_header}\n"
  expect heights_in("{header}{in_cell} 1 2 3") == [none, 100, 200, 300]
  expect refusal("{header}{in_cell} {each("1e30", "inf")} 2 3")
    == "value 2 isn't a height within 100 km"
}

// A number that's far beyond every height. The largest 32-bit float is 3.4e38.
data Huge { is_negative: Bool, digit: Digit, power: Power, has_exponent: Bool }
type Digit = Int where 1 <= it <= 9
type Power = Int where 30 <= it <= 700

fn Huge.spell(self) -> Text {
  zeros = if @has_exponent { "e+{@power}" } else { "0".repeat(@power) }
  "{if @is_negative { "-" } else { "" }}{@digit}{zeros}"
}

fn Huge.is_too_large(self) -> Bool { (@power, @digit) >= (38, 4) }

fn Huge.is_same_mark(self, other: Huge) -> Bool {
  is_same_size = (@power, @digit) == (other.power, other.digit)
  @is_negative == other.is_negative and (is_same_size or (@is_too_large() and other.is_too_large()))
}

test "a mark may be of any size, and matches what's the same as a 32-bit float" (
  mark: Huge,
  value: Huge,
) {
  header = "{usual_header}NODATA_value {mark.spell()}\n"
  expect heights_in("{header}0 1 2 {mark.spell()}") == [0, 100, 200, none]
  if mark.is_same_mark(value) {
    expect heights_in("{header}{value.spell()} 1 2 3") == [none, 100, 200, 300]
  } else {
    expect refusal("{header}{value.spell()} 1 2 3") == "value 1 isn't a height within 100 km"
  }
}

test "numbers that are too large for a 32-bit float are one mark for each sign" {
  too_large = ["3.5e38", "1e308", "1.79769313486232E+308", "1e{"9".repeat(30)}", "inf"]
  (mark, value) = (too_large[each(0..too_large.size)], too_large[each(0..too_large.size)])
  (sign, other_sign) = each(("", "-"), ("+", "-"), ("-", ""))
  header = "{usual_header}NODATA_value {sign}{mark}\n"
  expect heights_in("{header}{sign}{value} 1 2 3") == [none, 100, 200, 300]
  for grid in ["{header}{other_sign}{value} 1 2 3", "{usual_header}{sign}{value} 1 2 3"] {
    expect refusal(grid) == "value 1 isn't a height within 100 km"
  }
}

test "a header may be in capitals, and give the center of a cell" {
  text =
    "NCOLS 2\r\nNROWS 2\r\nXLLCENTER 101.0000001\r\nYLLCENTER -19.5\r\nCELLSIZE 2\r\n1 2 3 4\r\n"
  expect heights_in(text) == [100, 200, 300, 400]
}

test "a header's lines may come in another order" {
  header = "ncols 2\nnrows 2\ncellsize 2\nxllcorner 100\nyllcorner -20.5\n"
  expect heights_in("{header}1 2 3 4") == [100, 200, 300, 400]
}

test "the values may be divided into lines in any way" {
  expect heights_in(usual_header + each("1 2\n3 4\n", "1\n2\n3\n4\n")) == [100, 200, 300, 400]
}

test "a grid may begin with a byte-order mark" {
  expect heights_in("\u{feff}{usual_header}1 2 3 4") == [100, 200, 300, 400]
}

test "a grid that's damaged or in the wrong place is refused" {
  expect refusal("") == "it has no ncols"
  expect refusal("ncols") == "its ncols isn't a number"
  expect refusal("{usual_header}1 2 3") == "it has 3 values, not 4"
  expect refusal("{usual_header}1 2 3 4 5") == "it has 5 values, not 4"
  expect refusal("{usual_header}1 2 x 4") == "value 3 isn't a number"
  expect refusal("{usual_header}1 100000.01 3 4") == "value 2 isn't a height within 100 km"
  expect refusal("{usual_header}1 nan 3 4") == "value 2 isn't a height within 100 km"
  expect refusal(usual_header.replace("100", "104")) == "its xllcorner is 104, not 100"
  expect refusal(usual_header.replace("size 2", "size 2.0005")) == "its cellsize is 2.0005, not 2"
}

test "no damage makes the reader panic" (position: u16, new_byte: u8?) {
  var file = concat([usual_header, "NODATA_value -1\n1.25 -1\n3e2 4\n"])
  at = Int(position) % file.size
  if new_byte is some(byte) { file[at] = byte } else { file.truncate(at) }
  ground = read_heights(file, frame) catch InvalidGrid(_) { return }
  expect ground.shape == frame.shape
}

test "a grid is written a row to a line" {
  values: List<Int?> = [0, 12, none, 3]
  expect write(frame, cell => values[cell]) == """
    ncols 2
    nrows 2
    xllcorner 100.000
    yllcorner -20.500
    cellsize 2.000
    NODATA_value -9999
    0 12
    -9999 3

    """
}
