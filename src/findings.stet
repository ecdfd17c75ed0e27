// What a revisit finds on one tile, and what's found by stitching the tiles together.
import ./ascii_grid
import ./design { Drain }
import ./drain_state
import ./grid { Point }
import ./layout { Tile }
import ./min_volume { MinVolume }
import ./patches { Patches }
import ./report { JudgedDrain, Listing }
import ./survey { Survey }
import ./water { Cell, Water }

// The parts of ponds and uncertain areas that reach a tile's rim.
pub data Border { ponds: Patches, uncertain_areas: Patches }

// `listing` has the ponds and uncertain areas that lie wholly inside the tile, and `at_ends` has
// the water where drains end.
pub data Findings {
  depth_grid: Text,
  listing: Listing,
  border: Border,
  at_ends: List<(Point, Cell)>,
}

pub fn on_tile(
  survey: Survey,
  minimum: MinVolume?,
  tile: Tile,
  ends: [Int],
  water: Water,
) -> Findings {
  var listing = Listing {}
  border = Border {
    ponds: patches.find(:pond, tile, water, pond => listing.add_pond(survey, minimum, pond)),
    uncertain_areas: patches.find(
      :uncertain_area,
      tile,
      water,
      area => listing.add_uncertain_area(survey, area),
    ),
  }

  depth_grid = ascii_grid.write(survey.frame(tile), cell => water.cell(cell).depth())
  at_ends = ends.map(cell => (tile.map_point(cell), water.cell(cell)))
  Findings { depth_grid, listing, border, at_ends }
}

pub fn across_tiles(survey: Survey, minimum: MinVolume?, take borders: List<Border>) -> Listing {
  var ponds = List<Patches>(), areas = List<Patches>()
  for border in take borders {
    ponds.push(border.ponds)
    areas.push(border.uncertain_areas)
  }

  var listing = Listing {}
  for pond in patches.stitch(survey.layout(), ponds) { listing.add_pond(survey, minimum, pond) }
  for area in patches.stitch(survey.layout(), areas) { listing.add_uncertain_area(survey, area) }
  listing
}

pub fn judge_drain(drain: Drain, at_ends: Map<Point, Cell>) -> JudgedDrain {
  (some(near), some(far)) = (at_ends.get(drain.from), at_ends.get(drain.far_end()))
    else panic("every tile has been revisited")
  JudgedDrain { name: drain.name, verdict: drain_state.judge(drain.level, near, far) }
}
