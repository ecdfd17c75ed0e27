// The CSV file that --drains names.
import csv
import decimal { Unbounded }
import ./ascii_grid
import ./design { Drain }
import ./grid { Level, Point, below_all }
import ./survey { Survey }

const header = "name,kind,x,y,to_x,to_y,level_m"

pub data BadLine { line: Int, reason: Text }

data BadRow { reason: Text }

type Kind = outlet | culvert

// Returns the drains in the file's order, or fails at its first bad line.
pub fn read_drains(file: [u8], survey: Survey) -> List<Drain> {
  (text, lines) = (file.utf8_lossy(), file.split('\n').list())
  var reader = csv.reader(text, ',')
  if not next_row(edit reader, lines) or reader.row != header.split(',').map(name => copy name) {
    fail BadLine { line: reader.line, reason: "the header isn't {header}" }
  }

  var drains = List<Drain>(), names = Set<Text>()
  while next_row(edit reader, lines) {
    drain = parse_drain(reader.row, survey) catch BadRow(e) {
      fail BadLine { line: reader.line, reason: e.reason }
    }

    if names.has(drain.name) {
      fail BadLine { line: reader.line, reason: "an earlier drain has the same name" }
    }

    names.add(drain.name)
    drains.push(drain)
  }

  drains
}

// A row is named by its first line, since a quote that's left open there is only noticed later.
fn next_row(edit reader: csv.Reader, lines: [[u8]]) -> Bool {
  has_row = reader.next() catch e {
    fail BadLine { line: reader.line, reason: "{e.kind.message()}" }
  }

  if not has_row { return false }

  last_line = reader.line + reader.row.sum(field => field.count("\n"))
  if lines[reader.line - 1..last_line].any(line => line.utf8() is none) {
    fail BadLine { line: reader.line, reason: "it isn't UTF-8" }
  }

  true
}

fn parse_drain(row: [Text], survey: Survey) -> Drain {
  [name, kind_name, x, y, to_x, to_y, level] = row
    else fail BadRow { reason: "it has {row.size.with_noun("field", "fields")}, not 7" }
  if name.is_empty() { fail BadRow { reason: "it has no name" } }
  kind = Kind.from_name(kind_name) else fail BadRow { reason: "its kind isn't outlet or culvert" }

  from = parse_point(survey, x, y, prefix: "")
  to: Point? = match kind {
    :culvert => parse_point(survey, to_x, to_y, prefix: "to_")
    :outlet if to_x.is_empty() and to_y.is_empty() => none
    :outlet => fail BadRow { reason: "an outlet can't have a second point" }
  }

  Drain { name, from, to, level: parse_level(level) }
}

// A float could put a point that's just beside a cell's boundary on the wrong side of it.
fn parse_point(survey: Survey, x_text: Str, y_text: Str, prefix: Str) -> Point {
  x = Unbounded.read(x_text) else fail BadRow { reason: "its {prefix}x isn't a number" }
  y = Unbounded.read(y_text) else fail BadRow { reason: "its {prefix}y isn't a number" }
  survey.cell_at(x, y) else fail BadRow { reason: "its {prefix}x and {prefix}y are off the map" }
}

fn parse_level(text: Str) -> Level {
  if text.is_empty() { return below_all }
  meters = text.to_float() else fail BadRow { reason: "its level_m isn't a number" }
  ascii_grid.to_height(meters) else fail BadRow { reason: "its level_m isn't within 100 km" }
}
