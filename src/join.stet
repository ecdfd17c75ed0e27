// Joins the tiles' summaries along their edges.
import ./basins { Basins }
import ./grid { Level, above_all }
import ./ground { Guess }
import ./layout { Layout }
import ./summary { Summary }

// The water level on each cell of a tile's rim, for each guess at the map's unknown ground.
pub data RimLevels { lowest: List<Level>, highest: List<Level> }

pub fn rim_levels(layout: Layout, summaries: [Summary]) -> List<RimLevels> {
  lowest = Joined.of(layout, summaries, :lowest)
  highest = Joined.of(layout, summaries, :highest)
  List.filled_by(summaries.size, tile => RimLevels {
    lowest: lowest.rim_levels(tile, summaries[tile]),
    highest: highest.rim_levels(tile, summaries[tile]),
  })
}

// The map's basins are numbered a tile at a time, and `first_basins` has where each tile's begin.
data Joined { guess: Guess, first_basins: List<u32>, overflow_levels: List<Level> }

fn Joined.of(layout: Layout, summaries: [Summary], guess: Guess) -> Joined {
  var first_basins = List<u32>(), count: u32 = 0
  for summary in summaries {
    first_basins.push(count)
    count += summary.assuming(guess).basin_count
  }

  var basins = Basins.new(count)
  for tile in layout.tiles() {
    drainage = summaries[tile.number].assuming(guess)
    first = first_basins[tile.number]
    for spill in drainage.spills {
      basins.connect(first + spill.from, first + spill.to, spill.level)
    }

    // Two basins usually touch at many cells of a seam, and only the lowest of those matters.
    var crossings = Map<(u32, u32), Level>()
    for contact in layout.contacts(tile.number) {
      near = drainage.rim[contact.index]
      from = first + (near.basin else continue)
      place = contact.neighbor else {
        basins.add_outlet(from, near.height)
        continue
      }

      if place.tile < tile.number { continue }  // That tile has added this contact already.

      far = summaries[place.tile].assuming(guess).rim[place.index]
      to = first_basins[place.tile] + (far.basin else continue)
      edit level = crossings.get_or_insert((from, to), above_all)
      level = min(level, max(near.height, far.height))
    }

    for (from, to), level in crossings { basins.connect(from, to, level) }
  }

  Joined { guess, first_basins, overflow_levels: basins.overflow_levels() }
}

fn Joined.rim_levels(self, tile: Int, summary: Summary) -> List<Level> {
  summary.assuming(@guess).rim.map(cell => {
    basin = cell.basin else return above_all
    max(cell.height, @overflow_levels[@first_basins[tile] + basin])
  })
}
