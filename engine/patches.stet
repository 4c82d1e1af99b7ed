// Finds the part of a mesh whose positions or normals a shape can change.

import ./tiles { Blocks, block_size, blocks_per_tile, has_block, has_vertex }

part proofs/patches

// The indexes of three vertices, counterclockwise as seen from the front.
pub type Triangle = [u32; 3]

// A bit for each of a block's vertices.
pub type Vertices = u16

// Says which vertices of one block share a triangle with another block.
pub data Link { block: u32, vertices: Vertices }

// The links from each block of a mesh.
pub type Neighbors {
  pub readonly links: List<List<Link>>,
  pub readonly triangles: ProofOnly<List<Triangle>>,
}
  claim lead_within(@links) and are_within(@triangles, block_size * @links.size)
  claim every corners in @triangles { are_corners_linked(@links, corners) }

pub fn Neighbors.new(vertex_count: Size, triangles: [Triangle]) -> Neighbors {
  proved require are_within(triangles, vertex_count)

  claim never panics
  claim result.links.size == vertex_count.ceil_div(block_size) and result.triangles == triangles

  var links = List.filled(vertex_count.ceil_div(block_size), List<Link>())
  for corners in triangles {
    invariant links.size == vertex_count.ceil_div(block_size) and lead_within(links)

    spec before = links
    for a, from in corners {
      invariant has_all(links, before) and lead_within(links)
      invariant every j in 0..a {
        every to in corners { is_linked(links, corners[j], to) }
      }

      for b, to in corners {
        invariant every j in 0..a {
          every other in corners { is_linked(links, corners[j], other) }
        }

        invariant every j in 0..b { is_linked(links, from, corners[j]) }

        link(edit links, from, to)
      }
    }
  }

  Neighbors { links, triangles: proof_only(triangles) }
}

inline fn link(edit links: [List<Link>], from: u32, to: u32) {
  proved require max(from, to) < block_size * links.size, lead_within(links)

  claim never panics
  claim has_all(links, old links) and lead_within(links) and is_linked(links, from, to)

  if from / block_size == to / block_size { return }
  merge(edit links[from / block_size], to / block_size, from % block_size)
}

// Only the latest links are searched, since a block may have thousands, and a repeat does no harm.
fn merge(edit links: List<Link>, block: u32, vertex: u32) {
  require vertex < block_size

  claim never panics
  claim has_link(links, block, vertex)
  claim every other: u32 {
    every k in 0..block_size {
      if has_link(old links, other, k) { has_link(links, other, k) }
    }
  }

  claim every i, link in links {
    link.block == if i < old links.size { (old links)[i].block } else { block }
  }

  vertices = u16(1) << vertex
  for i in reverse max(links.size - 12, 0)..links.size {
    if links[i].block != block { continue }
    links[i].vertices |= vertices

    return
  }

  links.push(Link { block, vertices })
}

// Takes the moved vertices of each block, and returns the changed blocks of each tile. Moving a
// vertex tilts its triangles, and so turns the normals at all of their corners.
pub fn Neighbors.patch_around(self, moved: [Vertices]) -> List<Blocks> {
  proved require moved.size == @links.size

  claim never panics
  claim tiles.is_patch(result, moved.size)
  claim every vertex in 0..block_size * moved.size {
    if is_marked(moved, vertex) { has_vertex(result, vertex) }
  }

  claim every corners in @triangles {
    every from in corners {
      every to in corners {
        if is_marked(moved, from) { has_vertex(result, to) }
      }
    }
  }

  var patch = List.filled(moved.size.ceil_div(blocks_per_tile), u64(0))
  for block, vertices in moved {
    // Each block so far is in the patch if it moved, and so are those that its moves are linked to.
    invariant every b in 0..block { is_spread(patch, b, moved[b], @links[b]) }

    if vertices == 0 { continue }
    spec before = patch
    add_block(edit patch, block)
    for i, link in @links[block] {
      invariant every b in 0..moved.size {
        if has_block(before, b) { has_block(patch, b) }
      }

      invariant is_spread(patch, block, vertices, @links[block][..i])

      add_block_if((link.vertices & vertices) != 0, edit patch, link.block)
    }
  }

  prove every corners in @triangles {
    every from in corners {
      every to in corners {
        if is_marked(moved, from) { has_vertex(patch, to) }
      }
    }
  } by {
    spreads_along(patch, moved, @links, from, to)
  }

  patch
}

pub inline fn add_block(edit patch: [Blocks], block: Size) {
  proved require block < blocks_per_tile * patch.size

  claim never panics
  claim every b in 0..blocks_per_tile * patch.size {
    has_block(patch, b) == (has_block(old patch, b) or b == block)
  }

  patch[block / blocks_per_tile] |= u64(1) << (block % blocks_per_tile)
}

// Which links a shape uses is hard to predict, so this doesn't branch on it.
inline fn add_block_if(is_wanted: Bool, edit patch: [Blocks], block: Size) {
  proved require block < blocks_per_tile * patch.size

  claim never panics
  claim every b in 0..blocks_per_tile * patch.size {
    has_block(patch, b) == (has_block(old patch, b) or is_wanted and b == block)
  }

  patch[block / blocks_per_tile] |= u64(is_wanted) << (block % blocks_per_tile)
}

pub spec fn is_marked(moved: [Vertices], vertex: Int) -> Bool {
  0 <= vertex < block_size * moved.size and has_bit(moved[vertex / block_size], vertex % block_size)
}

pub spec fn are_within(triangles: [Triangle], vertex_count: Int) -> Bool {
  every corners in triangles {
    every corner in corners { corner < vertex_count }
  }
}
