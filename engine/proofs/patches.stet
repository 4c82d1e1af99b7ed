part of patches

spec fn lead_within(links: [List<Link>]) -> Bool {
  every own in links {
    every link in own { link.block < links.size }
  }
}

spec fn has_link(links: [Link], block: Int, vertex: Int) -> Bool {
  any link in links { link.block == block and has_bit(link.vertices, vertex) }
}

spec fn is_linked(links: [List<Link>], from: u32, to: u32) -> Bool {
  from / block_size == to / block_size
    or from / block_size < links.size
      and has_link(links[from / block_size], to / block_size, from % block_size)
}

spec fn are_corners_linked(links: [List<Link>], corners: Triangle) -> Bool {
  every from in corners {
    every to in corners { is_linked(links, from, to) }
  }
}

spec fn has_all(links: [List<Link>], before: [List<Link>]) -> Bool {
  links.size == before.size and every from: u32 {
    every to: u32 {
      if is_linked(before, from, to) { is_linked(links, from, to) }
    }
  }
}

// Whether a patch has a block that has moved vertices, and the blocks that those are linked to.
spec fn is_spread(patch: [Blocks], block: Int, vertices: Vertices, links: [Link]) -> Bool {
  vertices == 0
    or has_block(patch, block) and every link in links {
      link.vertices & vertices == 0 or has_block(patch, link.block)
    }
}

proof fn spreads_along(
  patch: [Blocks],
  moved: [Vertices],
  links: [List<Link>],
  from: u32,
  to: u32,
) {
  require links.size == moved.size, is_linked(links, from, to)
  require every b in 0..moved.size { is_spread(patch, b, moved[b], links[b]) }

  claim if is_marked(moved, from) { has_vertex(patch, to) }
}
