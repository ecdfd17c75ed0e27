// Esri ASCII grids, which heights arrive in and depths are written in.
import ./grid { Height, Shape }
import ./ground { Ground }

pub type Meters = Decimal(3)
pub type RoundedMeters = Decimal(2)

// The format's usual mark for a cell with no value.
const no_data = -9999

const byte_order_mark = "\u{feff}"

// Where a grid lies. `west` and `south` are the outer edges of its cells.
pub data Frame { shape: Shape, west: Meters, south: Meters, cell_size: Meters }

pub data InvalidGrid { reason: Text }

type Header = Map<Field, F64>

// Other tools write these numbers from floats, so they may be off by a little. An error in the cell
// size would scale every volume.
table Field    | tolerance: F64 {
  ncols        | 0.0
  nrows        | 0.0
  xllcorner    | 0.001
  yllcorner    | 0.001
  xllcenter    | 0.001
  yllcenter    | 0.001
  cellsize     | 0.000001
  nodata_value | 0.0
}

// Raise this whenever a file that used to be read would now give other heights, or be refused.
// Saved summaries are then made again.
pub const reader_version = 2

// Reads heights in meters, and rounds them to centimeters. It fails unless the grid fills `frame`.
pub fn read_heights(file: [u8], frame: Frame) -> Ground {
  text = file.utf8() else fail InvalidGrid { reason: "it isn't text" }
  var words = text.trim_prefix(byte_order_mark).words()
  var header = Map<Field, F64>()
  var next = words.next()
  while next is some(word) and Field.from_name(word.lower_ascii()) is some(field) {
    header[field] = parse_number(words.next() else "")
      else fail InvalidGrid { reason: "its {field.name} isn't a number" }
    next = words.next()
  }

  check_header(header, frame)

  mark = header.get(:nodata_value) else F64(no_data)
  var heights = List<Height?>()
  while next is some(word) {
    number = parse_number(word)
      else fail InvalidGrid { reason: "value {heights.size + 1} isn't a number" }
    if is_no_data(number, mark) {
      heights.push(none)
    } else {
      height = to_height(number)
        else fail InvalidGrid { reason: "value {heights.size + 1} isn't a height within 100 km" }
      heights.push(height)
    }

    next = words.next()
  }

  if heights.size != frame.shape.cell_count() {
    fail InvalidGrid { reason: "it has {heights.size} values, not {frame.shape.cell_count()}" }
  }

  Ground { shape: frame.shape, heights }
}

// GDAL writes "nan" where a grid of floats has no data. A number that's too large is infinite, as
// it would be in 32 bits.
fn parse_number(word: Str) -> F64? {
  word.parse_float() catch e {
    match e {
      :too_large => if word.starts_with("-") { -F64.infinity() } else { F64.infinity() }
      :malformed => try word.to_inf_or_nan()
    }
  }
}

// A grid of 32-bit floats may have -9999.9 in its header and -9999.900390625 in its cells. That
// precision still tells apart any two heights that differ by a centimeter.
fn is_no_data(number: F64, mark: F64) -> Bool {
  F32(number) == F32(mark) or (number.is_nan() and mark.is_nan())
}

pub fn to_height(meters: F64) -> Height? {
  Height.of((try RoundedMeters.from_float(meters, :half_up)).units)
}

fn check_header(header: Header, frame: Frame) {
  (west, south, cell_size) =
    (to_float(frame.west), to_float(frame.south), to_float(frame.cell_size))
  check_field(header, :ncols, F64(frame.shape.columns))
  check_field(header, :nrows, F64(frame.shape.rows))
  check_field(header, :cellsize, cell_size)
  if header.has(:xllcenter) {
    check_field(header, :xllcenter, west + cell_size / 2.0)
    check_field(header, :yllcenter, south + cell_size / 2.0)
  } else {
    check_field(header, :xllcorner, west)
    check_field(header, :yllcorner, south)
  }
}

fn check_field(header: Header, field: Field, expected: F64) {
  found = header.get(field) else fail InvalidGrid { reason: "it has no {field.name}" }
  if not ((found - expected).abs() <= field.tolerance) {
    fail InvalidGrid { reason: "its {field.name} is {found}, not {expected}" }
  }
}

fn to_float(length: Meters) -> F64 { F64(length.units) / 1000.0 }

// Writes a grid with each cell's `value`, or `no_data` where that's none.
pub fn write(frame: Frame, value: fn(Int) -> Int?) -> Text {
  var text = """
    ncols {frame.shape.columns}
    nrows {frame.shape.rows}
    xllcorner {frame.west}
    yllcorner {frame.south}
    cellsize {frame.cell_size}
    NODATA_value {no_data}
    """
  for row in 0..frame.shape.rows {
    for column in 0..frame.shape.columns {
      text.push(if column == 0 { '\n' } else { ' ' })
      text.add_int(value(row * frame.shape.columns + column) else no_data)
    }
  }

  text.push('\n')
  text
}
