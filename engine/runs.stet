// Stores a rig's shapes, and adds them to a mesh a tile at a time.

import masks
import vectors { Vec3, vec3 }
import ./floats { is_alike, is_distance }
import ./packing { is_packable, packing_lost_bits }
import ./parts { Coordinates, Parts, Term, coordinate_count, marks_every_move }
import ./patches { Neighbors, Triangle, Vertices, is_marked }
import ./plain {
  Shape, are_alike, blended, is_longest, is_negligible, is_within, is_zero, kept, minus, trimmed,
}
import ./shading { Shading }
import ./skin { Skin }
import ./tiles {
  Blocks, block_size, blocks_per_tile, has_vertex, tile_count, tile_size, visit_first_block,
  with_bit,
}

part storing, proofs/runs, proofs/storing

// All of a rig's shapes.
pub type Runs {
  pub readonly vertex_count: Size,
  parts: Parts,
  // The length of each shape's longest offset.
  pub readonly reaches: List<F64> = [],
  pub readonly shapes: ProofOnly<List<Shape>> = proof_only([]),
}
  claim @reaches.size == @shapes.size and @reaches.all(is_distance)
  claim every reach in @reaches { reach <= 2e10 }
  claim every shape in @shapes { is_within(shape.offsets, 1e10) }
  // A shape's reach covers all of its offsets.
  claim every i, shape in @shapes {
    every offset in shape.offsets { offset.to_f64().length() <= @reaches[i] }
  }
  // No blend spends time on a coordinate that's too small to matter.
  claim every i, shape in @shapes {
    every offset in shape.offsets {
      every x in [offset.x, offset.y, offset.z] { x == 0.0 or not is_negligible(x, @reaches[i]) }
    }
  }
  claim @parts.list.size == 1 + @shapes.size * @parts.tile_count
  claim has_shapes(@parts, @shapes, @vertex_count)

pub fn Runs.new(vertex_count: Size) -> Runs {
  claim result.vertex_count == vertex_count and result.shapes.size == 0

  Runs { vertex_count, parts: Parts(tile_count(vertex_count)) }
}

// Blends the blocks of a tile that the terms change, and returns which those are. `neutral` is the
// whole mesh's, and `positions` is just the tile's.
pub simd fn Runs.blend(
  self,
  tile: Size,
  terms: [Term],
  neutral: [Vec3<F32>],
  edit positions: [Vec3<F32>],
) -> Blocks {
  spec wanted = blended(neutral, @shapes, terms)
  proved require neutral.size == @vertex_count, @has_terms(terms)
  proved require tiles.is_tile(tile, positions.size, neutral.size)

  claim never panics
  claim never allocates
  claim tiles.are_blocks_of(result, positions.size)
  claim every k in 0..blocks_per_tile {
    has_bit(result, k) == is_touched(@shapes, terms, blocks_per_tile * tile + k)
  }

  claim every i, position in positions {
    if has_bit(result, i / block_size) {
      are_alike(position, wanted[tile * tile_size + i])
    } else {
      identical(position, (old positions)[i])
    }
  }

  proof has_places(@parts, @shapes, neutral.size, tile, terms)
  var changed: Blocks = 0
  for i, term in terms {
    invariant every k in 0..blocks_per_tile {
      has_bit(changed, k) == is_touched(@shapes, terms[..i], blocks_per_tile * tile + k)
    }

    blocks = @parts.list[@parts.place_of(term.shape, tile)].changed
    prove blocks == @shapes[term.shape].patch[tile]
    changed |= blocks
  }

  if changed == 0 { return 0 }

  var sums = [F32(0); coordinate_count]
  flatten(edit sums, changed, neutral.chunk_up_to(tile, tile_size))
  spec start = sums
  @parts.add_terms(tile, terms, edit sums)
  prove every i in 0..positions.size {
    if has_bit(changed, i / block_size) {
      are_alike(vertex_in(sums, i), wanted[tile * tile_size + i])
    }
  } by {
    vertex_is_blended(@parts, @shapes, neutral, tile, terms, i, start, sums)
  }

  unflatten(edit positions, changed, sums)
  changed
}

inline fn flatten(edit sums: Coordinates, blocks: Blocks, vertices: [Vec3<F32>]) {
  proved require vertices.size <= tile_size, tiles.are_blocks_of(blocks, vertices.size)

  claim never panics
  claim every i, vertex in vertices {
    if has_bit(blocks, i / block_size) { identical(vertex_in(sums, i), vertex) }
  }

  var left = blocks
  while left != 0 {
    invariant tiles.is_rest_of(left, blocks) and every i, vertex in vertices {
      if tiles.is_done(i, left, blocks) { identical(vertex_in(sums, i), vertex) }
    }

    spec (before, first) = (sums, masks.first_set_bit(left))
    visit_first_block(left, vertices.size, (start, size) => {
      flatten_block(edit sums[3 * start..][..3 * size], vertices[start..][..size])
    })

    prove every i, vertex in vertices {
      identical(
        vertex_in(sums, i),
        if i / block_size == first { vertex } else { vertex_in(before, i) },
      )
    }

    left = masks.clear_first_set_bit(left)
  }
}

inline fn flatten_block(edit coordinates: [F32], vertices: [Vec3<F32>]) {
  require coordinates.size == 3 * vertices.size

  claim every i, vertex in vertices {
    identical(vertex, vec3(coordinates[3 * i], coordinates[3 * i + 1], coordinates[3 * i + 2]))
  }

  for i, vertex in vertices {
    coordinates[3 * i] = vertex.x
    coordinates[3 * i + 1] = vertex.y
    coordinates[3 * i + 2] = vertex.z
  }
}

inline fn unflatten(edit vertices: [Vec3<F32>], blocks: Blocks, sums: Coordinates) {
  proved require vertices.size <= tile_size, tiles.are_blocks_of(blocks, vertices.size)

  claim never panics
  claim every i, vertex in vertices {
    identical(
      vertex,
      if has_bit(blocks, i / block_size) { vertex_in(sums, i) } else { (old vertices)[i] },
    )
  }

  var left = blocks
  while left != 0 {
    invariant tiles.is_rest_of(left, blocks) and every i, vertex in vertices {
      identical(
        vertex,
        if tiles.is_done(i, left, blocks) { vertex_in(sums, i) } else { (old vertices)[i] },
      )
    }

    visit_first_block(left, vertices.size, (start, size) => {
      unflatten_block(edit vertices[start..][..size], sums[3 * start..][..3 * size])
    })

    left = masks.clear_first_set_bit(left)
  }
}

inline fn unflatten_block(edit vertices: [Vec3<F32>], coordinates: [F32]) {
  require coordinates.size == 3 * vertices.size

  claim every i, vertex in vertices {
    identical(vertex, vec3(coordinates[3 * i], coordinates[3 * i + 1], coordinates[3 * i + 2]))
  }

  for i in 0..vertices.size {
    vertices[i] = vec3(coordinates[3 * i], coordinates[3 * i + 1], coordinates[3 * i + 2])
  }
}

// Whether the newest shape has these offsets, apart from their negligible coordinates.
pub spec fn Runs.ends_with(self, offsets: [Vec3<F32>]) -> Bool {
  shape = @shapes.last() else return false
  reach = @reaches.last() else return false
  is_longest(reach, offsets) and identical(shape.offsets[..], trimmed(offsets, reach))
}

pub spec fn Runs.has_terms(self, terms: [Term]) -> Bool { are_for(terms, @shapes) }

pub spec fn are_for(terms: [Term], shapes: [Shape]) -> Bool {
  every term in terms { term.shape < shapes.size and -1.0 <= term.weight <= 1.0 }
}

// Whether a block is in the patch of any term's shape.
pub spec fn is_touched(shapes: [Shape], terms: [Term], block: Int) -> Bool {
  any term in terms {
    term.shape < shapes.size and tiles.has_block(shapes[term.shape].patch, block)
  }
}

// Whether a shape leaves alone every vertex outside its patch, and every triangle at one of those.
pub spec fn is_patched(shape: Shape, triangles: [Triangle]) -> Bool {
  (every i, offset in shape.offsets { has_vertex(shape.patch, i) or is_zero(offset) })
    and every corners in triangles {
      every from in corners {
        every to in corners {
          has_vertex(shape.patch, to) or is_zero(plain.at(shape.offsets, from))
        }
      }
    }
}

// Whether it also leaves alone the triangles of every vertex that's joined to one outside its
// patch.
pub spec fn has_joins(shape: Shape, skin: Skin) -> Bool {
  every vertex in 0..skin.neutral.size {
    has_vertex(shape.patch, vertex) or every corners in skin.around(vertex) {
      every corner in corners { is_zero(plain.at(shape.offsets, corner)) }
    }
  }
}
