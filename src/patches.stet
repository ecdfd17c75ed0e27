// Finds regions a tile at a time. A region that reaches its tile's rim is only a patch, until it
// has been stitched to those of the neighboring tiles.
import graph { UnionFind }
import ./grid { Shape }
import ./layout { Contact, Layout, Tile }
import ./region { Amount, Kind, Region }
import ./water { Cell, Water }

part proofs/patches

data RimMark { patch: u32?, is_unknown: Bool }

// All that has to be kept of a tile's regions until the whole map has been seen. `passed_on`
// lets a claim count the regions that weren't kept.
pub type Patches { regions: List<Region>, rim: List<RimMark>, passed_on: ProofOnly<List<Region>> }

spec fn total(amount: Amount, regions: [Region]) -> Int {
  regions.sum(region => amount.in_region(region))
}

spec fn tile_total(amount: Amount, kind: Kind, shape: Shape, water: Water) -> Int {
  range_list(0, shape.cell_count())
    .sum(cell => if kind.includes(water.at(cell)) { amount.on_cell(water.at(cell)) } else { 0 })
}

spec fn RimMark.describes(self, kind: Kind, cell: Cell, regions: [Region]) -> Bool {
  @is_unknown == (cell.height is none)
    and (@patch is not none) == kind.includes(cell)
    and if @patch is some(patch) { patch < regions.size and regions[patch].spans_cell(cell) }
}

// Passes each region that lies wholly inside the rim to `on_whole`, and returns the others.
pub fn find<E>(kind: Kind, tile: Tile, water: Water, on_whole: fn(Region) fails E) -> Patches {
  // Each cell of this kind is counted once, with all its water.
  claim if succeeds {
    every amount: Amount {
      total(amount, result.regions) + total(amount, result.passed_on)
        == tile_total(amount, kind, tile.shape, water)
    }
  }

  claim if succeeds { result.rim.size == tile.shape.rim_size() }
  claim if succeeds {
    every index, mark in result.rim {
      mark.describes(kind, water.at(tile.shape.rim_cell(index)), result.regions)
    }
  }

  var labels = List<u32?>.filled(tile.shape.cell_count(), none)
  var regions = List<Region>(), rim = List<RimMark>()
  proof no_labels_have_no_total(water, labels)
  for done, cell in tile.shape.rim() {
    invariant labels.size == tile.shape.cell_count() and rim.size == done
    invariant every each, label in labels {
      if label is some(patch) {
        kind.includes(water.at(each))
          and patch < regions.size
          and regions[patch].spans_cell(water.at(each))
      }
    }

    invariant every index, mark in rim {
      mark.describes(kind, water.at(tile.shape.rim_cell(index)), regions)
    }

    invariant every amount: Amount {
      total(amount, regions) == labeled_total(amount, water, labels)
    }

    if labels[cell] is none and kind.includes(water.cell(cell)) {
      regions.push(spread(kind, tile, water, edit labels, cell, u32(regions.size)))
    }

    rim.push(RimMark { patch: labels[cell], is_unknown: water.cell(cell).height is none })
  }

  spec var passed_on = List<Region>()
  for cell in 0..labels.size {
    invariant labels.size == tile.shape.cell_count()
      and are_labeled_before(cell, kind, water, labels)
    invariant every amount: Amount {
      total(amount, regions) + total(amount, passed_on) == labeled_total(amount, water, labels)
    }

    if labels[cell] is none and kind.includes(water.cell(cell)) {
      region = spread(kind, tile, water, edit labels, cell, u32(regions.size))
      on_whole(region)
      spec passed_on = passed_on + [region]
    }
  }

  proof all_labels_have_the_tile_total(kind, tile.shape, water, labels)
  Patches { regions, rim, passed_on: proof_only(passed_on) }
}

// Whether a cell's water can be no higher than its lowest, and all the ground around it is known.
spec fn is_beyond_doubt(shape: Shape, water: Water, cell: Int) -> Bool {
  water.at(cell).highest <= water.at(cell).lowest and every other in 0..shape.cell_count() {
    if shape.touches(cell, other) { water.at(other).height is not none }
  }
}

// Labels the cells of this kind that are connected to `start`, and returns their totals.
fn spread(
  kind: Kind,
  tile: Tile,
  water: Water,
  edit labels: [u32?],
  start: Int,
  label: u32,
) -> Region {
  spec before = old labels
  proved require 0 <= start < labels.size == tile.shape.cell_count()
  proved require labels[start] is none and kind.includes(water.at(start))
  proved require are_labeled_before(0, kind, water, labels)

  // It takes no cell twice and none of another kind, and leaves out no neighbor of its own kind.
  claim labels[start] == label and takes_free_cells(kind, water, before, labels, label)
  claim every cell in 0..labels.size {
    if is_taken(before, labels, cell) {
      is_surrounded(kind, tile.shape, water, labels, not result.gaps.is_empty(), cell, 8)
    }
  }

  // Its area and its water are those of just the cells that it takes.
  claim every amount: Amount {
    amount.in_region(result)
      == labeled_total(amount, water, labels) - labeled_total(amount, water, before)
  }

  claim every cell in 0..labels.size {
    if is_taken(before, labels, cell) { result.spans_cell(water.at(cell)) }
  }

  // A pond is only certain so far if each of its depths is, and no cell beside it is unknown.
  claim if result.is_certain() and kind is :pond {
    every cell in 0..labels.size {
      if is_taken(before, labels, cell) { is_beyond_doubt(tile.shape, water, cell) }
    }
  }

  var region = Region.starting_at(tile.map_point(start)), waiting: List<Int> = [start]
  proof labeling_adds_a_cell(water, labels, start, label)
  labels[start] = label
  if water.cell(start).height is none { region.add_gap(tile.number) }
  while waiting.pop() is some(cell) {
    invariant every each in 0..labels.size {
      if is_taken(before, labels, each) and not waiting.has(each) {
        region.spans_cell(water.at(each))
          and is_surrounded(kind, tile.shape, water, labels, not region.gaps.is_empty(), each, 8)
      }
    }

    invariant every amount: Amount {
      amount.in_region(region)
        == counted(amount, water, labels, waiting) - labeled_total(amount, water, before)
    }

    region.add_cell(tile.map_point(cell), water.cell(cell))
    if reach_neighbors(kind, tile.shape, water, cell, label, edit labels, edit waiting) {
      region.add_gap(tile.number)
    }
  }

  region
}

// Labels the free cells of this kind around `cell`. Returns true if any free cell there is unknown.
inline fn reach_neighbors(
  kind: Kind,
  shape: Shape,
  water: Water,
  cell: Int,
  label: u32,
  edit labels: [u32?],
  edit waiting: List<Int>,
) -> Bool {
  proved require labels.size == shape.cell_count()
  claim has_reached(kind, water, old labels, old waiting, labels, waiting, label)
  claim is_surrounded(kind, shape, water, labels, result, cell, 8)

  point = shape.point(cell)
  var is_beside_gap = false
  for direction in 0..grid.steps.size {
    neighbor = shape.neighbor(point, direction) else continue
    if labels[neighbor] is not none { continue }
    found = water.cell(neighbor)
    if found.height is none { is_beside_gap = true }
    if kind.includes(found) {
      proof labeling_adds_a_cell(water, labels, neighbor, label)
      labels[neighbor] = label
      waiting.push(neighbor)
    }
  }

  is_beside_gap
}

// Which patches make up which region. The map's patches are numbered a tile at a time, and each
// region is kept under the smallest number in its set.
spec data Stitching { sets: UnionFind, regions: Map<Int, Region> }

spec fn all_patches(tiles: [Patches]) -> [Region] { tiles.flat_map(patches => patches.regions) }

spec fn rim_mark(tiles: [Patches], tile: Int, index: Int) -> RimMark {
  if 0 <= tile < tiles.size and 0 <= index < tiles[tile].rim.size { return tiles[tile].rim[index] }
  RimMark { patch: none, is_unknown: false }
}

spec fn patch_number(tiles: [Patches], tile: Int, index: Int) -> Int? {
  if not (0 <= tile < tiles.size) { return none }
  patch = rim_mark(tiles, tile, index).patch else return none
  all_patches(tiles[..tile]).size + patch
}

// The total of those patches before `end` that are in the set of `root`.
spec fn set_total(amount: Amount, patches: [Region], sets: UnionFind, root: Int, end: Int) -> Int {
  if not (0 < end <= patches.size) { return 0 }
  own = if sets.smallest_in_set(end - 1) == root { amount.in_region(patches[end - 1]) } else { 0 }
  set_total(amount, patches, sets, root, end - 1) + own
}

// Each patch is in one region, which is only certain if the patch is beside no gap and could have
// no other level. Each region has some patch, and the cells and the water of just its own.
spec fn Stitching.is_made_of(self, patches: [Region]) -> Bool {
  (every number, patch in patches {
    @regions.get(@sets.smallest_in_set(number)) is some(region)
      and region.spans(patch)
      and if region.is_certain() {
        patch.gaps.is_empty() and patch.highest_level <= patch.lowest_level
      }
  })
    and every root, region in @regions {
      (any number in 0..patches.size { @sets.smallest_in_set(number) == root })
        and every amount: Amount {
          amount.in_region(region) == set_total(amount, patches, @sets, root, patches.size)
        }
    }
}

// A patch at this contact is in the same region as any patch beyond it. If the ground beyond it is
// unknown, that region isn't certain.
spec fn Stitching.is_joined_at(self, tiles: [Patches], tile: Int, contact: Contact) -> Bool {
  patch = patch_number(tiles, tile, contact.index) else return true
  far = contact.neighbor else return true
  other = patch_number(tiles, far.tile, far.index) else patch
  @sets.smallest_in_set(patch) == @sets.smallest_in_set(other)
    and if rim_mark(tiles, far.tile, far.index).is_unknown {
      @regions.get(@sets.smallest_in_set(patch)) is some(region) and not region.is_certain()
    }
}

spec fn Stitching.lists(self, layout: Layout, tiles: [Patches], listed: [Region]) -> Bool {
  is_permutation(listed, @regions.values())
    and @is_made_of(all_patches(tiles))
    and every tile in 0..layout.tile_count() {
      every contact: Contact {
        if layout.is_contact(tile, contact) { @is_joined_at(tiles, tile, contact) }
      }
    }
}

// Given every tile's patches, returns the regions that they make up, in reading order.
pub fn stitch(layout: Layout, take tiles: List<Patches>) -> List<Region> {
  // No cell and no water is lost, or counted twice.
  claim every amount: Amount {
    total(amount, result) == (old tiles).sum(patches => total(amount, patches.regions))
  }

  // Patches that touch are listed once, as one region. It's only certain if none of them could have
  // another level, or is beside unknown ground on its own tile or across a seam.
  claim any stitching: Stitching { stitching.lists(layout, old tiles, result) }

  var regions = List<Region>(), rims = List<Rim>()
  regions.reserve(tiles.sum(patches => patches.regions.size))
  for done, patches in take tiles {
    invariant identical(regions[..], all_patches((old tiles)[..done]))
    invariant rims.size == done and are_rims_of(old tiles, rims)

    rims.push(Rim { first_patch: regions.size, marks: patches.rim })
    regions.append(patches.regions)
  }

  var connected = UnionFind.new()
  link_patches(layout, rims, edit regions, edit connected)
  spec sets = connected
  by_root = merge_connected(regions, connected)
  listed = by_root.values().sorted_by(region => region.first)
  spec stitching = Stitching { sets, regions: by_root }
  proof linking_and_merging_stitch(layout, old tiles, rims, regions, stitching, listed)
  listed
}

// The map's patches are numbered a tile at a time, and this tile's begin at `first_patch`.
data Rim { first_patch: Size, marks: List<RimMark> }

// Whether a patch at this contact is connected to any patch beyond it, and knows of any gap there.
spec fn is_linked(
  rims: [Rim],
  regions: [Region],
  connected: UnionFind,
  tile: Int,
  contact: Contact,
) -> Bool {
  opaque

  patch = patch_at(rims, tile, contact.index) else return true
  far = contact.neighbor else return true
  other = patch_at(rims, far.tile, far.index) else patch
  connected.smallest_in_set(patch) == connected.smallest_in_set(other)
    and if mark_at(rims, far.tile, far.index).is_unknown {
      0 <= patch < regions.size and regions[patch].gaps.has(far.tile)
    }
}

fn link_patches(layout: Layout, rims: [Rim], edit regions: [Region], edit connected: UnionFind) {
  claim only_gain_gaps(old regions, regions)
  claim every tile in 0..layout.tile_count() {
    every contact: Contact {
      if layout.is_contact(tile, contact) { is_linked(rims, regions, connected, tile, contact) }
    }
  }

  for tile in 0..layout.tile_count() {
    invariant only_gain_gaps(old regions, regions)
      and are_linked_before(tile, layout, rims, regions, connected)

    contacts = layout.contacts(tile)
    for done, contact in contacts {
      invariant every i in 0..done { is_linked(rims, regions, connected, tile, contacts[i]) }

      link_at(rims, tile, contact, edit regions, edit connected)
    }
  }
}

fn link_at(
  rims: [Rim],
  tile: Int,
  contact: Contact,
  edit regions: [Region],
  edit connected: UnionFind,
) {
  claim is_linked(rims, regions, connected, tile, contact) and only_gain_gaps(old regions, regions)
  claim every each: Int {
    every other: Contact {
      if is_linked(rims, old regions, old connected, each, other) {
        is_linked(rims, regions, connected, each, other)
      }
    }
  }

  patch = rims[tile].first_patch + (rims[tile].marks[contact.index].patch else return)
  place = contact.neighbor else return
  far = rims[place.tile].marks[place.index]
  if far.is_unknown { regions[patch].add_gap(place.tile) }
  if far.patch is some(other) {
    _ = connected.union(patch, rims[place.tile].first_patch + other)
  }
}

// Returns a region for each set of connected patches, by the set's smallest number.
fn merge_connected(patches: [Region], take connected: UnionFind) -> Map<Int, Region> {
  spec sets = old connected
  claim every amount: Amount { total(amount, result.values()) == total(amount, patches) }

  claim Stitching { sets, regions: result }.is_made_of(patches)

  var by_root = Map<Int, Region>()
  for number, patch in patches {
    invariant connected.has_same_roots(sets)
    invariant every amount: Amount {
      total(amount, by_root.values()) == total(amount, patches[..number])
    }

    invariant every each in 0..number {
      by_root.get(sets.smallest_in_set(each)) is some(region) and region.spans(patches[each])
    }

    invariant every root, _ in by_root {
      any each in 0..number { sets.smallest_in_set(each) == root }
    }

    invariant every root: Int {
      every amount: Amount {
        set_total(amount, patches, sets, root, number)
          == if by_root.get(root) is some(region) { amount.in_region(region) } else { 0 }
      }
    }

    by_root.get_or_insert(connected.find(number), Region.starting_at(patch.first)).merge(patch)
  }

  by_root
}
