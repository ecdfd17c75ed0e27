// What has been labeled and counted while a region spreads, and linked while patches are stitched.
part of patches

spec fn is_taken(before: [u32?], labels: [u32?], cell: Int) -> Bool {
  0 <= cell < labels.size == before.size and labels[cell] != before[cell]
}

spec fn takes_free_cells(
  kind: Kind,
  water: Water,
  before: [u32?],
  labels: [u32?],
  label: u32,
) -> Bool {
  labels.size == before.size and every cell in 0..labels.size {
    if is_taken(before, labels, cell) {
      before[cell] is none and labels[cell] == label and kind.includes(water.at(cell))
    }
  }
}

// Whether the free cells in the first directions from `cell` are of another kind, and are known
// unless a gap has been noted.
spec fn is_surrounded(
  kind: Kind,
  shape: Shape,
  water: Water,
  labels: [u32?],
  has_gap: Bool,
  cell: Int,
  directions: Int,
) -> Bool {
  every other, label in labels {
    if label is none and shape.direction(cell, other) < directions {
      not kind.includes(water.at(other)) and (has_gap or water.at(other).height is not none)
    }
  }
}

spec fn labeled_total(amount: Amount, water: Water, labels: [u32?]) -> Int {
  opaque

  range_list(0, labels.size)
    .sum(cell => if labels.get(cell) is some(some(_)) { amount.on_cell(water.at(cell)) } else { 0 })
}

// A cell is labeled when it's reached, and counted when it has stopped waiting.
spec fn counted(amount: Amount, water: Water, labels: [u32?], waiting: [Int]) -> Int {
  labeled_total(amount, water, labels) - waiting.sum(cell => amount.on_cell(water.at(cell)))
}

spec fn has_reached(
  kind: Kind,
  water: Water,
  before: [u32?],
  waited: [Int],
  labels: [u32?],
  waiting: [Int],
  label: u32,
) -> Bool {
  takes_free_cells(kind, water, before, labels, label)
    and (every cell: Int {
      waiting.has(cell) == (waited.has(cell) or is_taken(before, labels, cell))
    })
    and every amount: Amount {
      counted(amount, water, labels, waiting) == counted(amount, water, before, waited)
    }
}

proof fn labeling_adds_a_cell(water: Water, labels: [u32?], cell: Int, label: u32) {
  require 0 <= cell < labels.size, labels[cell] is none
  claim every amount: Amount {
    labeled_total(amount, water, labels.with_item_at(cell, label))
      == labeled_total(amount, water, labels) + amount.on_cell(water.at(cell))
  }
}

spec fn are_labeled_before(end: Int, kind: Kind, water: Water, labels: [u32?]) -> Bool {
  every cell, label in labels {
    if kind.includes(water.at(cell)) { label is not none or cell >= end } else { label is none }
  }
}

proof fn no_labels_have_no_total(water: Water, labels: [u32?]) {
  require every label in labels { label is none }
  claim every amount: Amount { labeled_total(amount, water, labels) == 0 }
}

proof fn all_labels_have_the_tile_total(kind: Kind, shape: Shape, water: Water, labels: [u32?]) {
  require labels.size == shape.cell_count(), are_labeled_before(labels.size, kind, water, labels)
  claim every amount: Amount {
    labeled_total(amount, water, labels) == tile_total(amount, kind, shape, water)
  }
}

spec fn mark_at(rims: [Rim], tile: Int, index: Int) -> RimMark {
  if 0 <= tile < rims.size and 0 <= index < rims[tile].marks.size { return rims[tile].marks[index] }
  RimMark { patch: none, is_unknown: false }
}

spec fn patch_at(rims: [Rim], tile: Int, index: Int) -> Int? {
  patch = mark_at(rims, tile, index).patch else return none
  rims[tile].first_patch + patch
}

spec fn only_gain_gaps(before: [Region], after: [Region]) -> Bool {
  before.size == after.size
    and (every i, region in after { region.spans(before[i]) })
    and (every i, region in after {
      every amount: Amount { amount.in_region(region) == amount.in_region(before[i]) }
    })
    and every amount: Amount { total(amount, after) == total(amount, before) }
}

spec fn are_linked_before(
  end: Int,
  layout: Layout,
  rims: [Rim],
  regions: [Region],
  connected: UnionFind,
) -> Bool {
  every tile in 0..end {
    every contact: Contact {
      if layout.is_contact(tile, contact) { is_linked(rims, regions, connected, tile, contact) }
    }
  }
}

spec fn are_rims_of(tiles: [Patches], rims: [Rim]) -> Bool {
  rims.size <= tiles.size and every tile, rim in rims {
    rim.first_patch == all_patches(tiles[..tile]).size and identical(rim.marks, tiles[tile].rim)
  }
}

proof fn gaps_are_never_lost(region: Region, patch: Region) {
  require region.spans(patch)
  claim if region.gaps.is_empty() { patch.gaps.is_empty() }
}

proof fn linking_and_merging_stitch(
  layout: Layout,
  tiles: [Patches],
  rims: [Rim],
  linked: [Region],
  stitching: Stitching,
  listed: [Region],
) {
  require rims.size == tiles.size, are_rims_of(tiles, rims)
  require only_gain_gaps(all_patches(tiles), linked)
  require are_linked_before(layout.tile_count(), layout, rims, linked, stitching.sets)
  require stitching.is_made_of(linked), is_permutation(listed, stitching.regions.values())
  claim stitching.lists(layout, tiles, listed)

  prove every number, patch in all_patches(tiles) {
    if linked[number].gaps.is_empty() { patch.gaps.is_empty() }
  } by {
    gaps_are_never_lost(linked[number], patch)
  }

  prove stitching.is_made_of(all_patches(tiles))
  prove every tile: Int {
    every contact: Contact {
      if is_linked(rims, linked, stitching.sets, tile, contact) {
        stitching.is_joined_at(tiles, tile, contact)
      }
    }
  }
}
