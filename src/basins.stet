// The basins of a whole map, and the level at which each one finally overflows.
import ./grid { Level, above_all, are_balanced, is_under, level_at }
import ./shore { Shore }

// Water passes to this basin once it reaches `level`.
data Link { basin: u32, level: Level }

// `escapes` has the level at which each basin's water leaves the map directly, whether over the
// map's edge or by an outlet.
pub type Basins { escapes: List<Level>, links: List<List<Link>> } where escapes.size == links.size

pub fn Basins.new(count: Size) -> Basins {
  claim every levels: List<Level> { result.can_hold(levels) == (levels.size == count) }

  Basins { escapes: List.filled(count, above_all), links: List.filled(count, List<Link>()) }
}

pub fn Basins.add_escape(edit self, basin: u32, level: Level) {
  claim every levels: List<Level> {
    @can_hold(levels) == ((old self).can_hold(levels) and level_at(levels, basin) <= level)
  }

  @escapes[basin] = min(@escapes[basin], level)
}

pub fn Basins.connect(edit self, a: u32, b: u32, level: Level) {
  claim every levels: List<Level> {
    is_balanced = are_balanced(level_at(levels, a), level_at(levels, b), level)
    @can_hold(levels) == ((old self).can_hold(levels) and is_balanced)
  }

  @links[a].push(Link { basin: b, level })
  @links[b].push(Link { basin: a, level })
}

// Whether water at these levels would stay where it is: none is above a way out to lower water.
pub spec fn Basins.can_hold(self, levels: [Level]) -> Bool {
  opaque

  levels.size == @escapes.size and every basin in 0..levels.size {
    levels[basin] <= @escapes[basin] and are_drained(@links[basin], levels[basin], levels)
  }
}

// Whether the linked basins have lost all that they would spill into water at `level`.
spec fn are_drained(links: [Link], level: Level, levels: [Level]) -> Bool {
  every link in links {
    if link.basin < levels.size { levels[link.basin] <= max(link.level, level) }
  }
}

// A basin that has no way off the map gets `above_all`.
pub fn Basins.overflow_levels(self) -> List<Level> {
  // The basins can hold this much water, and none can hold any more.
  claim @can_hold(result)
  claim every other: List<Level> {
    if @can_hold(other) { is_under(other, result) }
  }

  var levels = copy @escapes, shore = Shore.of(@escapes)
  loop {
    invariant every each, level in levels {
      shore.has(each, level) or are_drained(@links[each], level, levels)
    }

    lowest = shore.take_lowest() else return levels
    if lowest.level != levels[lowest.place] { continue }  // A lower way out has been found since.
    for done, link in @links[lowest.place] {
      invariant is_under(levels, @escapes) and levels[lowest.place] == lowest.level
      invariant every other: List<Level> {
        if @can_hold(other) { is_under(other, levels) }
      }

      invariant are_drained(@links[lowest.place][..done], lowest.level, levels)
      invariant every each, level in levels {
        each == lowest.place or shore.has(each, level) or are_drained(@links[each], level, levels)
      }

      level = max(link.level, lowest.level)
      if level < levels[link.basin] {
        levels[link.basin] = level
        shore.add(link.basin, level)
      }
    }
  }
}

test "a basin overflows at the highest pass on its lowest way out" {
  var basins = Basins.new(4)
  basins.add_escape(0, 1)
  basins.add_escape(2, 9)
  basins.connect(0, 1, 6)
  basins.connect(2, 1, 3)
  expect basins.overflow_levels() == [1, 6, 6, above_all]
}
