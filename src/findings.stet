// What a revisit finds on one tile, and what's found by stitching the tiles together.
import ./ascii_grid
import ./catalog { Survey }
import ./layout { Tile }
import ./patches { Patches }
import ./report { Listing }
import ./water { Water }

// The parts of ponds and uncertain areas that reach a tile's rim.
pub data Border { ponds: Patches, uncertain_areas: Patches }

// `listing` has the ponds and uncertain areas that lie wholly inside the tile.
pub data Findings { depth_grid: Text, listing: Listing, border: Border }

pub fn on_tile(survey: Survey, tile: Tile, water: Water) -> Findings {
  var listing = Listing {}
  border = Border {
    ponds: patches.find(:pond, tile, water, pond => listing.add_pond(survey, pond)),
    uncertain_areas: patches.find(
      :uncertain_area,
      tile,
      water,
      area => listing.add_uncertain_area(survey, area),
    ),
  }

  depth_grid = ascii_grid.write(survey.frame(tile), cell => water.cell(cell).depth())
  Findings { depth_grid, listing, border }
}

pub fn across_tiles(survey: Survey, take borders: List<Border>) -> Listing {
  var ponds = List<Patches>(), areas = List<Patches>()
  for border in take borders {
    ponds.push(border.ponds)
    areas.push(border.uncertain_areas)
  }

  var listing = Listing {}
  for pond in patches.stitch(survey.layout(), ponds) { listing.add_pond(survey, pond) }
  for area in patches.stitch(survey.layout(), areas) { listing.add_uncertain_area(survey, area) }
  listing
}
