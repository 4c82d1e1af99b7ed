// Cuts a mesh into tiles, which are blended one at a time so that the work stays in the nearest
// cache. A tile is a range of vertex numbers, and is cut in turn into blocks.

import masks
import vectors { Vec3 }

pub const block_size = 16
pub const blocks_per_tile = 64
pub const tile_size = blocks_per_tile * block_size

// A bit for each of a tile's blocks.
pub type Blocks = u64

pub fn tile_count(vertex_count: Size) -> Size { vertex_count.ceil_div(tile_size) }

pub inline fn with_bit(bits: u64, k: Size) -> u64 {
  require k < 64

  claim every j in 0..64 { has_bit(result, j) == (has_bit(bits, j) or j == k) }

  bits | (u64(1) << k)
}

// Calls `visit` with the first vertex and the size of the first of some blocks, in a tile that has
// `size` vertices. There are two calls so that the usual one is compiled for a whole block. Callers
// write the loop over the blocks themselves, since its invariant has to say which are left.
pub inline fn visit_first_block(blocks: Blocks, size: Size, visit: fn(Size, Size)) {
  proved require blocks != 0, are_blocks_of(blocks, size)

  start = masks.first_set_bit(blocks) * block_size
  if start + block_size <= size { visit(start, block_size) } else { visit(start, size - start) }
}

// Asks for the memory of the first of some blocks, and returns the others. A loop that's busy with
// arithmetic calls this as it goes, so that a later one needn't wait.
pub inline fn prefetch_first(blocks: Blocks, vertices: [Vec3<F32>]) -> Blocks {
  start = masks.first_set_bit(blocks) * block_size
  for i in [0, 7, 15] { vertices.prefetch(start + i) }  // One is in each of its cache lines.
  masks.clear_first_set_bit(blocks)
}

// A patch is some of a mesh's blocks, as a bit for each in each tile.
pub spec fn has_block(patch: [Blocks], block: Int) -> Bool {
  0 <= block < blocks_per_tile * patch.size
    and has_bit(patch[block / blocks_per_tile], block % blocks_per_tile)
}

pub spec fn has_vertex(patch: [Blocks], vertex: Int) -> Bool {
  vertex >= 0 and has_block(patch, vertex / block_size)
}

pub spec fn is_patch(patch: [Blocks], block_count: Int) -> Bool {
  patch.size == block_count.ceil_div(blocks_per_tile)
    and every block in block_count..blocks_per_tile * patch.size { not has_block(patch, block) }
}

// Whether a mesh has this tile, and `size` is how many vertices are in it.
pub spec fn is_tile(tile: Int, size: Int, vertex_count: Int) -> Bool {
  0 < size and size == min(tile_size, vertex_count - tile * tile_size)
}

// Whether a tile of `size` vertices has all of these blocks.
pub spec fn are_blocks_of(blocks: Blocks, size: Int) -> Bool {
  every k in 0..blocks_per_tile {
    if has_bit(blocks, k) { k * block_size < size }
  }
}

pub spec fn is_rest_of(left: Blocks, blocks: Blocks) -> Bool {
  every k in 0..blocks_per_tile {
    if has_bit(left, k) { has_bit(blocks, k) }
  }
}

// Whether a loop over some blocks has been to a vertex, given those that are left.
pub spec fn is_done(vertex: Int, left: Blocks, blocks: Blocks) -> Bool {
  has_bit(blocks, vertex / block_size) and not has_bit(left, vertex / block_size)
}
