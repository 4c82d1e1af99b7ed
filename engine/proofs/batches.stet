// What it means for a tile's batches to stand for its triangles.

part of normals

// One of a mesh's tiles, with the triangles that touch it.
spec data Tile { number: Int, vertex_count: Int, triangles: List<Triangle> }

spec fn Tile.size(self) -> Int { min(tile_size, @vertex_count - @number * tile_size) }

spec fn Tile.has(self, corners: Triangle) -> Bool {
  touches(corners, @number) and every corner in corners { corner < @vertex_count }
}

spec fn Tile.is_valid(self) -> Bool {
  @number >= 0 and every corners in @triangles { @has(corners) }
}

spec fn touches(corners: Triangle, tile: Int) -> Bool {
  corners[0] / tile_size == tile or corners[1] / tile_size == tile or corners[2] / tile_size == tile
}

// Those of the first `n` triangles that touch a tile.
spec fn touching(triangles: [Triangle], n: Int, tile: Int) -> [Triangle] {
  if not 0 < n <= triangles.size { return [] }
  earlier = touching(triangles, n - 1, tile)
  if touches(triangles[n - 1], tile) { earlier + [triangles[n - 1]] } else { earlier }
}

// Whether the batches have the tile's first `count` bundles, in order.
spec fn are_batches(batches: [Batch], tile: Tile, count: Int) -> Bool {
  bundles_before(batches, batches.size) == count and every i, batch in batches {
    batch.is_of(tile) and batch.first == bundles_before(batches, i)
  }
}

spec fn bundles_before(batches: [Batch], i: Int) -> Int {
  if 0 < i <= batches.size { batches[i - 1].end() } else { 0 }
}

spec fn Batch.end(self) -> Int { @first + @bundles.size }

spec fn Batch.is_of(self, tile: Tile) -> Bool {
  @bundles.size == @corners.size
    and are_loans(@loans, @lent, tile)
    and every b, bundle in @bundles { is_bundle(bundle, @corners[b], @first + b, tile, @lent) }
}

spec fn are_loans(loans: [[u32; loan_size]], lent: [u32], tile: Tile) -> Bool {
  lent.size <= max_borrowed
    and loans.size == lent.size.ceil_div(loan_size)
    and (every place, vertex in lent { loans[place / loan_size][place % loan_size] == vertex })
    and every loan in loans {
      every vertex in loan { vertex < tile.vertex_count }
    }
}

spec fn are_places(borrowed: Map<u32, Size>, lent: [u32]) -> Bool {
  borrowed.size == lent.size
    and every vertex, place in borrowed { place < lent.size and lent[place] == vertex }
}

spec fn is_bundle(bundle: Bundle, corners: Corners, number: Int, tile: Tile, lent: [u32]) -> Bool {
  number >= 0 and corners.are_in(tile, lent) and every i, slots in bundle {
    if bundle_size * number + i < tile.triangles.size {
      are_slots(slots, tile.triangles[bundle_size * number + i], tile.number, lent, corners)
    } else {
      is_padding(slots)
    }
  }
}

spec fn Corners.are_in(self, tile: Tile, lent: [u32]) -> Bool {
  tiles.are_blocks_of(@blocks, tile.size()) and every k in 0..64 {
    if has_bit(@loans, k) { k * loan_size < lent.size }
  }
}

spec fn Corners.has_all(self, other: Corners) -> Bool {
  tiles.is_rest_of(other.blocks, @blocks) and tiles.is_rest_of(other.loans, @loans)
}

spec fn is_padding(slots: [Slot; 3]) -> Bool {
  every slot in slots { slot % 4 == 0 and slot >= 4 * tile_size }
}

spec fn are_slots(
  slots: [Slot; 3],
  triangle: Triangle,
  tile: Int,
  lent: [u32],
  corners: Corners,
) -> Bool {
  every k in 0..3 { is_slot(slots[k], triangle[k], tile, lent, corners) }
}

// Whether a slot stands for a vertex, and `corners` asks for that slot to be filled.
spec fn is_slot(slot: Int, vertex: u32, tile: Int, lent: [u32], corners: Corners) -> Bool {
  place = slot / 4 - tile_size
  if vertex / tile_size == tile {
    slot == 4 * (vertex % tile_size) and has_bit(corners.blocks, vertex % tile_size / block_size)
  } else {
    slot % 4 == 0
      and 0 <= place < lent.size
      and lent[place] == vertex
      and has_bit(corners.loans, place / loan_size)
  }
}

// How many of a triangle's first `k` corners are in other tiles.
spec fn borrowed_by(corners: Triangle, k: Int, tile: Int) -> Int {
  Int(k > 0 and corners[0] / tile_size != tile)
    + Int(k > 1 and corners[1] / tile_size != tile)
    + Int(k > 2 and corners[2] / tile_size != tile)
}

proof fn bundle_stays(
  bundle: Bundle,
  corners: Corners,
  number: Int,
  tile: Tile,
  old_lent: [u32],
  lent: [u32],
) {
  require old_lent.is_prefix_of(lent), is_bundle(bundle, corners, number, tile, old_lent)

  claim is_bundle(bundle, corners, number, tile, lent)
}
