// Finds regions a tile at a time. A region that reaches its tile's rim is only a patch, until it
// has been stitched to those of the neighboring tiles.
import graph { UnionFind }
import ./grid { Shape }
import ./layout { Layout, Tile }
import ./region { Amount, Kind, Region }
import ./water { Cell, Water }

part proofs/patches

data RimMark { patch: u32?, is_unknown: Bool }

// All that has to be kept of a tile's regions until the whole map has been seen.
pub type Patches { regions: List<Region>, rim: List<RimMark>, passed_on: ProofOnly<List<Region>> }

spec fn total(amount: Amount, regions: [Region]) -> Int {
  regions.sum(region => amount.in_region(region))
}

spec fn tile_total(amount: Amount, kind: Kind, shape: Shape, water: Water) -> Int {
  range_list(0, shape.cell_count())
    .sum(cell => if kind.includes(water.at(cell)) { amount.on_cell(water.at(cell)) } else { 0 })
}

spec fn RimMark.describes(self, kind: Kind, cell: Cell, regions: [Region]) -> Bool {
  @is_unknown == (cell.height is none)
    and (@patch is not none) == kind.includes(cell)
    and if @patch is some(patch) { patch < regions.size and regions[patch].spans_cell(cell) }
}

// Passes each region that lies wholly inside the rim to `on_whole`, and returns the others.
pub fn find<E>(kind: Kind, tile: Tile, water: Water, on_whole: fn(Region) fails E) -> Patches {
  // Each cell of this kind is counted once, with all its water.
  claim if succeeds {
    every amount: Amount {
      total(amount, result.regions) + total(amount, result.passed_on)
        == tile_total(amount, kind, tile.shape, water)
    }
  }

  claim if succeeds { result.rim.size == tile.shape.rim_size() }
  claim if succeeds {
    every index, mark in result.rim {
      mark.describes(kind, water.at(tile.shape.rim_cell(index)), result.regions)
    }
  }

  var labels = List<u32?>.filled(tile.shape.cell_count(), none)
  var regions = List<Region>(), rim = List<RimMark>()
  proof no_labels_have_no_total(water, labels)
  for done, cell in tile.shape.rim() {
    invariant labels.size == tile.shape.cell_count() and rim.size == done
    invariant every each, label in labels {
      if label is some(patch) {
        kind.includes(water.at(each))
          and patch < regions.size
          and regions[patch].spans_cell(water.at(each))
      }
    }

    invariant every index, mark in rim {
      mark.describes(kind, water.at(tile.shape.rim_cell(index)), regions)
    }

    invariant every amount: Amount {
      total(amount, regions) == labeled_total(amount, water, labels)
    }

    if labels[cell] is none and kind.includes(water.cell(cell)) {
      regions.push(spread(kind, tile, water, edit labels, cell, u32(regions.size)))
    }

    rim.push(RimMark { patch: labels[cell], is_unknown: water.cell(cell).height is none })
  }

  spec var passed_on = List<Region>()
  for cell in 0..labels.size {
    invariant labels.size == tile.shape.cell_count()
      and are_labeled_before(cell, kind, water, labels)
    invariant every amount: Amount {
      total(amount, regions) + total(amount, passed_on) == labeled_total(amount, water, labels)
    }

    if labels[cell] is none and kind.includes(water.cell(cell)) {
      region = spread(kind, tile, water, edit labels, cell, u32(regions.size))
      on_whole(region)
      spec passed_on = passed_on + [region]
    }
  }

  proof all_labels_have_the_tile_total(kind, tile.shape, water, labels)
  Patches { regions, rim, passed_on: proof_only(passed_on) }
}

// Whether a cell's water can be no higher than its lowest, and all the ground around it is known.
spec fn is_beyond_doubt(shape: Shape, water: Water, cell: Int) -> Bool {
  water.at(cell).highest <= water.at(cell).lowest and every other in 0..shape.cell_count() {
    if shape.touches(cell, other) { water.at(other).height is not none }
  }
}

// Labels the cells of this kind that are connected to `start`, and returns their totals.
fn spread(
  kind: Kind,
  tile: Tile,
  water: Water,
  edit labels: [u32?],
  start: Int,
  label: u32,
) -> Region {
  spec before = old labels
  proved require 0 <= start < labels.size == tile.shape.cell_count()
  proved require labels[start] is none and kind.includes(water.at(start))
  proved require are_labeled_before(0, kind, water, labels)

  // It takes no cell twice and none of another kind, and leaves out no neighbor of its own kind.
  claim labels[start] == label and takes_free_cells(kind, water, before, labels, label)
  claim every cell in 0..labels.size {
    if is_taken(before, labels, cell) {
      is_surrounded(kind, tile.shape, water, labels, not result.gaps.is_empty(), cell, 8)
    }
  }

  // Its area and its water are those of just the cells that it takes.
  claim every amount: Amount {
    amount.in_region(result)
      == labeled_total(amount, water, labels) - labeled_total(amount, water, before)
  }

  claim every cell in 0..labels.size {
    if is_taken(before, labels, cell) { result.spans_cell(water.at(cell)) }
  }

  // A pond is only certain so far if each of its depths is, and no cell beside it is unknown.
  claim if result.is_certain() and kind is :pond {
    every cell in 0..labels.size {
      if is_taken(before, labels, cell) { is_beyond_doubt(tile.shape, water, cell) }
    }
  }

  var region = Region.starting_at(tile.map_point(start)), waiting: List<Int> = [start]
  proof labeling_adds_a_cell(water, labels, start, label)
  labels[start] = label
  if water.cell(start).height is none { region.add_gap(tile.number) }
  while waiting.pop() is some(cell) {
    invariant labels[start] == label and takes_free_cells(kind, water, before, labels, label)
    invariant every each in waiting { 0 <= each < labels.size }
    invariant every each in 0..labels.size {
      if is_taken(before, labels, each) and not waiting.has(each) {
        region.spans_cell(water.at(each))
          and is_surrounded(kind, tile.shape, water, labels, not region.gaps.is_empty(), each, 8)
      }
    }

    invariant every amount: Amount {
      amount.in_region(region)
        == counted(amount, water, labels, waiting) - labeled_total(amount, water, before)
    }

    region.add_cell(tile.map_point(cell), water.cell(cell))
    if reach_neighbors(kind, tile.shape, water, cell, label, edit labels, edit waiting) {
      region.add_gap(tile.number)
    }
  }

  region
}

// Labels the free cells of this kind around `cell`. Returns true if any free cell there is unknown.
inline fn reach_neighbors(
  kind: Kind,
  shape: Shape,
  water: Water,
  cell: Int,
  label: u32,
  edit labels: [u32?],
  edit waiting: List<Int>,
) -> Bool {
  proved require labels.size == shape.cell_count()
  claim has_reached(kind, water, old labels, old waiting, labels, waiting, label)
  claim is_surrounded(kind, shape, water, labels, result, cell, 8)

  var is_beside_gap = false
  for direction in 0..grid.steps.size {
    invariant has_reached(kind, water, old labels, old waiting, labels, waiting, label)
    invariant is_surrounded(kind, shape, water, labels, is_beside_gap, cell, direction)

    neighbor = shape.neighbor(cell, direction) else continue
    if labels[neighbor] is not none { continue }
    found = water.cell(neighbor)
    if found.height is none { is_beside_gap = true }
    if kind.includes(found) {
      proof labeling_adds_a_cell(water, labels, neighbor, label)
      labels[neighbor] = label
      waiting.push(neighbor)
    }
  }

  is_beside_gap
}

// Given every tile's patches, returns the regions that they make up, in reading order.
pub fn stitch(layout: Layout, take tiles: List<Patches>) -> List<Region> {
  var first_patches = List<Int>(), count = 0
  for patches in tiles {
    first_patches.push(count)
    count += patches.regions.size
  }

  var connected = UnionFind.new()
  for tile in 0..layout.tile_count() {
    for contact in layout.contacts(tile) {
      patch = tiles[tile].rim[contact.index].patch else continue
      place = contact.neighbor else continue
      far = tiles[place.tile].rim[place.index]
      if far.is_unknown { tiles[tile].regions[patch].add_gap(place.tile) }
      if far.patch is some(other) {
        _ = connected.union(first_patches[tile] + patch, first_patches[place.tile] + other)
      }
    }
  }

  var by_root = Map<Int, Region>()
  for tile, patches in tiles {
    for patch, region in patches.regions {
      root = connected.find(first_patches[tile] + patch)
      by_root.get_or_insert(root, Region.starting_at(region.first)).merge(region)
    }
  }

  by_root.values().sorted_by(region => region.first)
}
