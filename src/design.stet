// A map's drains, and which exit of which tile each of their ends is.
import ./grid { Level, Point, Spot }
import ./layout { Layout, cell_is_on_map }

part proofs/design

// An outlet has no `to`. `level` is `below_all` if none was given.
pub data Drain { name: Text, from: Point, to: Point?, level: Level }

// An outlet's one cell is both of its ends.
pub fn Drain.far_end(self) -> Point { @to else @from }

// An exit, by its tile's number and its position among that tile's exits.
pub data ExitPlace { tile: Int, index: Int }

pub type Design {
  pub readonly layout: Layout,
  pub readonly drains: List<Drain>,
  ends_by_tile: Map<Int, List<Int>>,
  places: Map<Point, ExitPlace>,
}
  claim are_placed(@layout, @ends_by_tile, @places) and have_places(@drains, @places)

pub fn Design.of(layout: Layout, drains: [Drain]) -> Design {
  claim result.layout == layout and result.drains == drains

  var points = drains.map(drain => drain.from) + drains.map(drain => drain.far_end())
  points.sort()
  points.dedup()

  var ends_by_tile = Map<Int, List<Int>>(), places = Map<Point, ExitPlace>()
  for done, point in points {
    invariant are_placed(layout, ends_by_tile, places)
    invariant every i in 0..done { places.has(points[i]) }

    (tile, cell) = layout.locate(point)
    edit ends = ends_by_tile.get_or_insert(tile.number, [])
    places[point] = ExitPlace { tile: tile.number, index: tile.shape.first_end() + ends.size }
    ends.push(cell)
  }

  Design { layout, drains, ends_by_tile, places }
}

// The cells of a tile where drains end. Each is listed once, in reading order, so that the list
// only changes when the cells do.
pub fn Design.ends(self, tile: Int) -> [Int] {
  claim result == @ends_on(tile)

  if @ends_by_tile.get(tile) is some(ends) { ends } else { [] }
}

pub fn Design.place(self, end: Point) -> ExitPlace {
  claim result == @place_of(end)

  @places.get(end) else panic("it's an end of one of the drains")
}

test "a tile's ends are in reading order, whatever the order of the drains" {
  layout = Layout { rows: 3, columns: 9, tile_shape: grid.Shape { rows: 3, columns: 3 } }
  (west, corner, east) =
    (Point { row: 1, column: 1 }, Point { row: 0, column: 2 }, Point { row: 1, column: 7 })
  drains: List<Drain> = [
    Drain { name: "long", from: west, to: east, level: 0 },
    Drain { name: "short", from: corner, to: west, level: 0 },
    Drain { name: "pump", from: east, to: none, level: 0 },
  ]

  design = Design.of(layout, each(drains, drains.reversed()))
  expect design.ends(0) == [2, 4] and design.ends(1).is_empty() and design.ends(2) == [4]
  expect design.place(west) == ExitPlace { tile: 0, index: 9 }
}
