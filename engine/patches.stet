// Keeps track of the part of a mesh whose normals a shape can change.

import masks

// Vertices and triangles are tracked in blocks of this many, which keeps a patch small and gives
// vector loops whole rows.
const block_size = 16

// The indexes of three vertices, counterclockwise as seen from the front.
pub type Triangle = [u32; 3]

pub type Patch {
  pub readonly vertices: Blocks,
  // Has every triangle that touches one of those vertices.
  pub readonly triangles: Blocks,
  // Has every corner of those triangles.
  pub readonly corners: Blocks,
}

pub fn Patch.empty(vertex_count: Size, triangle_count: Size) -> Patch {
  Patch {
    vertices: Blocks(vertex_count),
    triangles: Blocks(triangle_count),
    corners: Blocks(vertex_count),
  }
}

// Moving a vertex tilts its triangles, and so turns the normals at all of their corners.
pub fn Patch.around(is_moved: [Bool], triangles: [Triangle]) -> Patch {
  var patch = Patch.empty(is_moved.size, triangles.size)
  for corners in triangles {
    if not corners.any(corner => is_moved[corner]) { continue }
    for corner in corners { patch.vertices.add(corner) }
  }

  for i, corners in triangles {
    if corners.any(corner => patch.vertices.has(corner)) { patch.triangles.add(i) }
  }

  patch.triangles.each((start, end) => {
    for corners in triangles[start..end] {
      for corner in corners { patch.corners.add(corner) }
    }
  })

  patch
}

pub fn Patch.clear(edit self) {
  @vertices.words.fill(0)
  @triangles.words.fill(0)
  @corners.words.fill(0)
}

pub fn Patch.add_all(edit self, other: Patch) {
  @vertices.add_all(other.vertices)
  @triangles.add_all(other.triangles)
  @corners.add_all(other.corners)
}

// A bit for each block of a list's items. Unlike a BitSet it never grows, so it never allocates.
pub type Blocks { item_count: Size, words: List<u64> }

fn Blocks.new(item_count: Size) -> Blocks {
  Blocks { item_count, words: List.filled(item_count.ceil_div(64 * block_size), u64(0)) }
}

fn Blocks.add(edit self, item: Size) {
  block = item / block_size
  @words[block / 64] |= u64(1) << (block % 64)
}

fn Blocks.has(self, item: Size) -> Bool {
  block = item / block_size
  ((@words[block / 64] >> (block % 64)) & 1) == 1
}

fn Blocks.add_all(edit self, other: Blocks) {
  require other.words.size == @words.size

  for i, word in other.words { @words[i] |= word }
}

// Calls `visit` with the start and end of each block's items, in rising order.
pub inline fn Blocks.each(self, visit: fn(Int, Int)) {
  for i, word in @words {
    var left = word
    while left != 0 {
      start = (64 * i + masks.first_set_bit(left)) * block_size
      visit(start, min(start + block_size, @item_count))
      left = masks.clear_first_set_bit(left)
    }
  }
}
