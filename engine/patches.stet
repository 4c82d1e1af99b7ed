// Finds the part of a mesh whose positions or normals a shape can change.

import ./tiles { Blocks, block_size }

// The indexes of three vertices, counterclockwise as seen from the front.
pub type Triangle = [u32; 3]

// A bit for each of a block's vertices.
pub type Vertices = u16

// Says which vertices of one block share a triangle with another block.
data Link { block: u32, vertices: Vertices }

// The links from each block of a mesh.
pub type Neighbors { links: List<List<Link>> }

pub fn Neighbors.new(vertex_count: Size, triangles: [Triangle]) -> Neighbors {
  var links = List.filled(vertex_count.ceil_div(block_size), List<Link>())
  for corners in triangles {
    for from in corners {
      for to in corners {
        if from / block_size == to / block_size { continue }
        link = Link { block: to / block_size, vertices: u16(1) << (from % block_size) }
        merge(edit links[from / block_size], link)
      }
    }
  }

  Neighbors { links }
}

// Only the latest links are searched, since a block may have thousands, and a repeat does no harm.
fn merge(edit links: List<Link>, link: Link) {
  for i in reverse max(links.size - 12, 0)..links.size {
    if links[i].block != link.block { continue }
    links[i].vertices |= link.vertices
    return
  }

  links.push(link)
}

// Takes the moved vertices of each block, and returns the changed blocks of each tile. Moving a
// vertex tilts its triangles, and so turns the normals at all of their corners.
pub fn Neighbors.patch_around(self, moved: [Vertices]) -> List<Blocks> {
  var patch = List.filled(moved.size.ceil_div(64), u64(0))
  for block, vertices in moved {
    if vertices == 0 { continue }
    patch[block / 64] |= u64(1) << (block % 64)
    for link in @links[block] {
      patch[link.block / 64] |= u64((link.vertices & vertices) != 0) << (link.block % 64)
    }
  }

  patch
}

pub spec fn is_marked(moved: [Vertices], vertex: Int) -> Bool {
  0 <= vertex < block_size * moved.size and has_bit(moved[vertex / block_size], vertex % block_size)
}
