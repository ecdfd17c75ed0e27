// The basins of a whole map, and the level at which each one finally overflows.
import ./grid { Level, above_all }

// Water passes to this basin once it reaches `level`.
data Link { basin: u32, level: Level }

fn is_lower(a: Link, b: Link) -> Bool { a.level < b.level }

// `outlets` has the level at which each basin spills straight off the map.
pub type Basins { outlets: List<Level>, links: List<List<Link>> } where outlets.size == links.size

pub fn Basins.new(count: Size) -> Basins {
  Basins { outlets: List.filled(count, above_all), links: List.filled(count, List<Link>()) }
}

pub fn Basins.add_outlet(edit self, basin: u32, level: Level) {
  @outlets[basin] = min(@outlets[basin], level)
}

pub fn Basins.connect(edit self, a: u32, b: u32, level: Level) {
  @links[a].push(Link { basin: b, level })
  @links[b].push(Link { basin: a, level })
}

// A basin that has no way off the map gets `above_all`.
pub fn Basins.overflow_levels(self) -> List<Level> {
  var levels = copy @outlets, shore = Heap<Link>()
  for basin, level in @outlets {
    if level < above_all { shore.push(Link { basin: u32(basin), level }, is_lower) }
  }

  while shore.pop(is_lower) is some(lowest) {
    if lowest.level > levels[lowest.basin] { continue }  // A lower way out has been found since.
    for link in @links[lowest.basin] {
      level = max(link.level, lowest.level)
      if level < levels[link.basin] {
        levels[link.basin] = level
        shore.push(Link { basin: link.basin, level }, is_lower)
      }
    }
  }

  levels
}

test "a basin overflows at the highest pass on its lowest way out" {
  var basins = Basins.new(4)
  basins.add_outlet(0, 1)
  basins.add_outlet(2, 9)
  basins.connect(0, 1, 6)
  basins.connect(2, 1, 3)
  expect basins.overflow_levels() == [1, 6, 6, above_all]
}
