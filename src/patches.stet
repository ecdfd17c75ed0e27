// Finds regions a tile at a time. A region that reaches its tile's rim is only a patch, until it
// has been stitched to those of the neighboring tiles.
import graph { UnionFind }
import ./grid
import ./layout { Layout, Tile }
import ./region { Kind, Region }
import ./water { Water }

data RimMark { patch: u32?, is_unknown: Bool }

// All that has to be kept of a tile's regions until the whole map has been seen.
pub type Patches { regions: List<Region>, rim: List<RimMark> }

// Passes each region that lies wholly inside the rim to `on_whole`, and returns the others.
pub fn find<E>(kind: Kind, tile: Tile, water: Water, on_whole: fn(Region) fails E) -> Patches {
  var labels = List<u32?>.filled(tile.shape.cell_count(), none)
  var regions = List<Region>(), rim = List<RimMark>()
  for cell in tile.shape.rim() {
    if labels[cell] is none and kind.includes(water.cell(cell)) {
      regions.push(spread(kind, tile, water, edit labels, cell, u32(regions.size)))
    }

    rim.push(RimMark { patch: labels[cell], is_unknown: water.cell(cell).height is none })
  }

  for cell in 0..labels.size {
    if labels[cell] is none and kind.includes(water.cell(cell)) {
      on_whole(spread(kind, tile, water, edit labels, cell, u32(regions.size)))
    }
  }

  Patches { regions, rim }
}

// Labels the cells of this kind that are connected to `start`, and returns their totals.
fn spread(
  kind: Kind,
  tile: Tile,
  water: Water,
  edit labels: [u32?],
  start: Int,
  label: u32,
) -> Region {
  var region = Region.starting_at(tile.map_point(start)), waiting: List<Int> = [start]
  labels[start] = label
  if water.cell(start).height is none { region.add_gap(tile.number) }
  while waiting.pop() is some(cell) {
    region.add_cell(tile.map_point(cell), water.cell(cell))
    for direction in 0..grid.steps.size {
      neighbor = tile.shape.neighbor(cell, direction) else continue
      if labels[neighbor] is not none { continue }
      found = water.cell(neighbor)
      if found.height is none { region.add_gap(tile.number) }
      if kind.includes(found) {
        labels[neighbor] = label
        waiting.push(neighbor)
      }
    }
  }

  region
}

// Given every tile's patches, returns the regions that they make up, in reading order.
pub fn stitch(layout: Layout, take tiles: List<Patches>) -> List<Region> {
  var first_patches = List<Int>(), count = 0
  for patches in tiles {
    first_patches.push(count)
    count += patches.regions.size
  }

  var connected = UnionFind.new()
  for tile in 0..layout.tile_count() {
    for contact in layout.contacts(tile) {
      patch = tiles[tile].rim[contact.index].patch else continue
      place = contact.neighbor else continue
      far = tiles[place.tile].rim[place.index]
      if far.is_unknown { tiles[tile].regions[patch].add_gap(place.tile) }
      if far.patch is some(other) {
        _ = connected.union(first_patches[tile] + patch, first_patches[place.tile] + other)
      }
    }
  }

  var by_root = Map<Int, Region>()
  for tile, patches in tiles {
    for patch, region in patches.regions {
      root = connected.find(first_patches[tile] + patch)
      by_root.get_or_insert(root, Region.starting_at(region.first)).merge(region)
    }
  }

  by_root.values().sorted_by(region => region.first)
}
