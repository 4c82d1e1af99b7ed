// Stores a rig's shapes, and adds them to a mesh a tile at a time.

import masks
import vectors { Vec3, vec3 }
import ./floats { is_alike, is_distance }
import ./packing { is_packable, packing_lost_bits }
import ./parts { Coordinates, Parts, Term, coordinate_count }
import ./patches { Neighbors, Triangle, Vertices, is_marked }
import ./plain {
  Shape, are_alike, blended, is_longest, is_negligible, is_within, is_zero, kept, minus, trimmed,
}
import ./shading { Shading }
import ./skin { Skin }
import ./tiles {
  Blocks, block_size, blocks_per_tile, has_vertex, tile_count, tile_size, visit_first_block,
}

part proofs/runs

const no_offsets: Coordinates = [0.0; coordinate_count]

// All of a rig's shapes.
pub type Runs {
  pub readonly vertex_count: Size,
  parts: Parts,
  // The length of each shape's longest offset.
  pub readonly reaches: List<F64> = [],
  pub readonly shapes: ProofOnly<List<Shape>> = proof_only([]),
}
  claim @reaches.size == @shapes.size and @reaches.all(is_distance)
  claim every reach in @reaches { reach <= 2e10 }
  claim every shape in @shapes { is_within(shape.offsets, 1e10) }
  // A shape's reach covers all of its offsets.
  claim every i, shape in @shapes {
    every offset in shape.offsets { offset.to_f64().length() <= @reaches[i] }
  }
  // No blend spends time on a coordinate that's too small to matter.
  claim every i, shape in @shapes {
    every offset in shape.offsets {
      every x in [offset.x, offset.y, offset.z] { x == 0.0 or not is_negligible(x, @reaches[i]) }
    }
  }
  claim @parts.list.size == 1 + @shapes.size * @parts.tile_count
  claim has_shapes(@parts, @shapes, @vertex_count)

pub fn Runs.new(vertex_count: Size) -> Runs {
  claim result.vertex_count == vertex_count and result.shapes.size == 0

  Runs { vertex_count, parts: Parts(tile_count(vertex_count)) }
}

// Stores the shape that takes `neutral` to `sculpt`, plus the terms. A soft brush leaves offsets
// that never quite fade to zero, so any coordinate under 1e-12 of the longest offset is dropped.
pub simd fn Runs.store(
  edit self,
  neutral: [Vec3<F32>],
  sculpt: [Vec3<F32>],
  terms: [Term],
  neighbors: Neighbors,
  shading: Shading? = none,
) {
  spec whole = blended(minus(sculpt, neutral), old @shapes, terms)
  proved require neutral.size == sculpt.size == @vertex_count, @has_terms(terms)
  proved require neighbors.links.size == neutral.size.ceil_div(block_size), is_within(whole, 1e10)
  proved require if shading is some(given) {
    given.seams.skin.neutral.size == neutral.size
      and given.seams.skin.triangles == neighbors.triangles
  }

  claim never panics except [packing_lost_bits]
  claim @vertex_count == old @vertex_count and @shapes.size == old @shapes.size + 1
  claim identical(@shapes[..@shapes.size - 1], old @shapes)
  claim @ends_with(whole)
  claim is_patched(@shapes[@shapes.size - 1], neighbors.triangles)
  claim if shading is some(given) { has_joins(@shapes[@shapes.size - 1], given.seams.skin) }

  var moved = List.filled(neutral.size.ceil_div(block_size), u16(0))
  reach = @measure(neutral, sculpt, terms, edit moved)

  spec (before, wanted) = (@parts, trimmed(whole, reach))
  proof trimming_only_shrinks(whole, reach)
  var offsets = [F32(0); coordinate_count]
  for tile in 0..@parts.tile_count {
    invariant moved.size == neighbors.links.size and has_tiles(@parts, before, wanted, tile)
    invariant every v, offset in wanted { is_zero(offset) or is_marked(moved, v) }
    invariant every v in tile * tile_size..whole.size { is_zero(whole[v]) or is_marked(moved, v) }

    proof keeps_shapes(@parts, before, @shapes, @vertex_count)
    spec earlier = moved
    edit marks = moved.chunk_up_to(tile, blocks_per_tile)
    if marks.all(vertices => vertices == 0) {
      proof has_no_offsets(moved, whole, reach, tile)
      @parts.push(no_offsets, [])
      continue
    }

    offsets_in(tile, edit offsets, @parts, neutral, sculpt, terms, proof_only(@shapes))
    spec untrimmed = offsets
    proof marks_tile(moved, offsets, whole, tile)
    trim(edit offsets, edit marks, reach)
    proof trims_tile(offsets, untrimmed, whole, reach, tile)
    proof marks_all(marks, offsets, wanted, tile)
    @parts.push(offsets, marks)
    proof remarks_tile(moved, earlier, offsets, wanted, tile)
  }

  patch = patch_of(moved, neighbors, shading, proof_only(wanted))
  spec filled = @parts
  @parts.set_changed(patch)
  proof has_new_shape(@parts, filled, before, @shapes, Shape { offsets: wanted, patch })

  @reaches.push(reach)
  @shapes = proof_only(@shapes + [Shape { offsets: wanted, patch }])
}

// Returns the length of a new shape's longest offset, and marks the vertices that it moves.
inline fn Runs.measure(
  self,
  neutral: [Vec3<F32>],
  sculpt: [Vec3<F32>],
  terms: [Term],
  edit moved: [Vertices],
) -> F64 {
  spec whole = blended(minus(sculpt, neutral), @shapes, terms)
  proved require neutral.size == sculpt.size == @vertex_count, @has_terms(terms)
  proved require moved.size == neutral.size.ceil_div(block_size), is_within(whole, 1e10)

  claim never panics
  claim is_distance(result) and result <= 2e10 and is_longest(result, whole)
  claim every v, offset in whole { is_zero(offset) or is_marked(moved, v) }

  var offsets = [F32(0); coordinate_count], squared_reach = 0.0
  for tile in 0..@parts.tile_count {
    invariant is_distance(squared_reach) and squared_reach <= 3.1e20
    invariant squared_reach == 0.0 or is_reached(squared_reach, whole)
    invariant every v in 0..min(tile * tile_size, whole.size) {
      is_zero(whole[v])
        or is_marked(moved, v) and whole[v].to_f64().length_squared() <= squared_reach
    }

    offsets_in(tile, edit offsets, @parts, neutral, sculpt, terms, proof_only(@shapes))

    spec earlier = moved
    edit marks = moved.chunk_up_to(tile, blocks_per_tile)
    mark_moved(edit marks, offsets)
    squared_reach = farthest(squared_reach, offsets, marks)
    proof reaches_from_tile(squared_reach, offsets, whole, tile)
    proof covers_tile(moved, earlier, offsets, whole, tile, squared_reach)
  }

  prove every offset in whole { offset.to_f64().length() <= squared_reach.sqrt() } by {
    root_covers(offset, squared_reach)
  }

  squared_reach.sqrt()
}

// The blocks whose positions or normals a new shape may change.
fn patch_of(
  moved: [Vertices],
  neighbors: Neighbors,
  shading: Shading?,
  offsets: ProofOnly<List<Vec3<F32>>>,
) -> List<Blocks> {
  proved require moved.size == neighbors.links.size == offsets.size.ceil_div(block_size)
  proved require every v, offset in offsets { is_zero(offset) or is_marked(moved, v) }
  proved require if shading is some(given) {
    given.seams.skin.neutral.size == offsets.size
      and given.seams.skin.triangles == neighbors.triangles
  }

  claim never panics
  claim tiles.is_patch(result, moved.size)
  claim is_patched(Shape { offsets, patch: result }, neighbors.triangles)
  claim if shading is some(given) {
    has_joins(Shape { offsets, patch: result }, given.seams.skin)
  }

  var patch = neighbors.patch_around(moved)
  if shading is some(given) { given.seams.widen(edit patch, moved) }
  patch
}

// Works out a new shape's offsets in one tile.
inline fn offsets_in(
  tile: Size,
  edit offsets: Coordinates,
  parts: Parts,
  neutral: [Vec3<F32>],
  sculpt: [Vec3<F32>],
  terms: [Term],
  shapes: ProofOnly<List<Shape>>,
) {
  proved require has_shapes(parts, shapes, neutral.size), are_for(terms, shapes)
  proved require sculpt.size == neutral.size, tile < parts.tile_count

  claim never panics
  claim is_tile_of(offsets, blended(minus(sculpt, neutral), shapes, terms), tile)

  subtract(edit offsets, sculpt.chunk_up_to(tile, tile_size), neutral.chunk_up_to(tile, tile_size))
  spec start = offsets
  parts.add_terms(tile, terms, edit offsets)
  prove every c in 0..coordinate_count {
    is_alike(offsets[c], coordinate(blended(minus(sculpt, neutral), shapes, terms), tile, c))
  } by {
    sum_is_blended(parts, shapes, minus(sculpt, neutral), tile, terms, terms.size, c, start[c])
  }
}

inline fn subtract(edit offsets: Coordinates, sculpt: [Vec3<F32>], neutral: [Vec3<F32>]) {
  require sculpt.size == neutral.size, sculpt.size <= tile_size

  claim every c in 0..coordinate_count {
    identical(
      offsets[c],
      if c < 3 * sculpt.size { axis(sculpt[c / 3] - neutral[c / 3], c % 3) } else { 0.0 },
    )
  }

  for i, target in sculpt {
    offsets[3 * i] = target.x - neutral[i].x
    offsets[3 * i + 1] = target.y - neutral[i].y
    offsets[3 * i + 2] = target.z - neutral[i].z
  }

  offsets[3 * sculpt.size..].fill(0.0)
}

inline fn mark_moved(edit moved: [Vertices], offsets: Coordinates) {
  proved require moved.size <= blocks_per_tile

  claim never panics
  claim marks(moved, offsets, moved.size)

  for block, edit vertices in moved { vertices = moved_in(offsets.chunk(block, 3 * block_size)) }
}

// Drops a tile's negligible coordinates, and unmarks the vertices that no longer move.
inline fn trim(edit offsets: Coordinates, edit moved: [Vertices], reach: F64) {
  proved require moved.size <= blocks_per_tile, are_marked(offsets, moved)

  claim never panics
  claim every c in 0..coordinate_count { is_alike(offsets[c], kept((old offsets)[c], reach)) }
  claim marks(moved, offsets, moved.size)

  limit = 1e-12 * reach
  for block, edit vertices in moved {
    invariant every c in 0..coordinate_count {
      if c < 3 * block_size * block {
        is_alike(offsets[c], kept((old offsets)[c], reach))
      } else {
        identical(offsets[c], (old offsets)[c])
      }
    }

    if vertices == 0 { continue }
    edit own = offsets.chunk(block, 3 * block_size)
    for edit x in own {
      x = if F64(x.abs()) < limit { 0.0 } else { x }
    }

    vertices = moved_in(own)
  }
}

inline fn moved_in(block: [F32]) -> Vertices {
  require block.size == 3 * block_size

  masks.bitmask_x16(
    k => (block[3 * k] != 0.0) | (block[3 * k + 1] != 0.0) | (block[3 * k + 2] != 0.0)
  )
}

// The largest squared length among the moved vertices' offsets, if it's more than `so_far`.
inline fn farthest(so_far: F64, offsets: Coordinates, moved: [Vertices]) -> F64 {
  proved require moved.size <= blocks_per_tile, is_distance(so_far), offsets.all(is_packable)

  claim never panics
  claim so_far > 3.1e20 or result <= 3.1e20
  claim identical(result, so_far) or is_reached_in(result, offsets)
  claim is_distance(result)
    and result >= so_far
    and reaches_up_to(result, offsets, moved, block_size * moved.size)

  var squared = so_far
  for block, vertices in moved {
    invariant reaches_up_to(squared, offsets, moved, block_size * block)
    invariant so_far > 3.1e20 or squared <= 3.1e20
    invariant identical(squared, so_far) or is_reached_in(squared, offsets)

    var left: u64 = vertices
    spec var from = 0
    while left != 0 {
      invariant is_distance(squared) and squared >= so_far
      invariant so_far > 3.1e20 or squared <= 3.1e20
      invariant identical(squared, so_far) or is_reached_in(squared, offsets)
      invariant 0 <= from <= block_size
        and every k in 0..64 { has_bit(left, k) == (k >= from and has_bit(vertices, k)) }
      invariant reaches_up_to(squared, offsets, moved, block_size * block + from)

      k = masks.first_set_bit(left)
      first = 3 * (block * block_size + k)
      offset = vec3(offsets[first], offsets[first + 1], offsets[first + 2])
      prove identical(offset, vertex_in(offsets, block * block_size + k))
      prove is_distance(offset.to_f64().length_squared())
      prove offset.to_f64().length_squared() <= 3.1e20
      squared = max(squared, offset.to_f64().length_squared())
      left = masks.clear_first_set_bit(left)
      spec from = k + 1
    }
  }

  squared
}

// Blends the blocks of a tile that the terms change, and returns which those are. `neutral` is the
// whole mesh's, and `positions` is just the tile's.
pub simd fn Runs.blend(
  self,
  tile: Size,
  terms: [Term],
  neutral: [Vec3<F32>],
  edit positions: [Vec3<F32>],
) -> Blocks {
  spec wanted = blended(neutral, @shapes, terms)
  proved require neutral.size == @vertex_count, @has_terms(terms)
  proved require tiles.is_tile(tile, positions.size, neutral.size)

  claim never panics
  claim never allocates
  claim tiles.are_blocks_of(result, positions.size)
  claim every k in 0..blocks_per_tile {
    has_bit(result, k) == is_touched(@shapes, terms, blocks_per_tile * tile + k)
  }

  claim every i, position in positions {
    if has_bit(result, i / block_size) {
      are_alike(position, wanted[tile * tile_size + i])
    } else {
      identical(position, (old positions)[i])
    }
  }

  proof has_places(@parts, @shapes, neutral.size, tile, terms)
  var changed: Blocks = 0
  for i, term in terms {
    invariant every k in 0..blocks_per_tile {
      has_bit(changed, k) == is_touched(@shapes, terms[..i], blocks_per_tile * tile + k)
    }

    blocks = @parts.list[@parts.place_of(term.shape, tile)].changed
    prove blocks == @shapes[term.shape].patch[tile]
    changed |= blocks
  }

  if changed == 0 { return 0 }

  var sums = [F32(0); coordinate_count]
  flatten(edit sums, changed, neutral.chunk_up_to(tile, tile_size))
  spec start = sums
  @parts.add_terms(tile, terms, edit sums)
  prove every i in 0..positions.size {
    if has_bit(changed, i / block_size) {
      are_alike(vertex_in(sums, i), wanted[tile * tile_size + i])
    }
  } by {
    vertex_is_blended(@parts, @shapes, neutral, tile, terms, i, start, sums)
  }

  unflatten(edit positions, changed, sums)
  changed
}

inline fn flatten(edit sums: Coordinates, blocks: Blocks, vertices: [Vec3<F32>]) {
  proved require vertices.size <= tile_size, tiles.are_blocks_of(blocks, vertices.size)

  claim never panics
  claim every i, vertex in vertices {
    if has_bit(blocks, i / block_size) { identical(vertex_in(sums, i), vertex) }
  }

  var left = blocks
  while left != 0 {
    invariant tiles.is_rest_of(left, blocks) and every i, vertex in vertices {
      if tiles.is_done(i, left, blocks) { identical(vertex_in(sums, i), vertex) }
    }

    spec (before, first) = (sums, masks.first_set_bit(left))
    visit_first_block(left, vertices.size, (start, size) => {
      flatten_block(edit sums[3 * start..][..3 * size], vertices[start..][..size])
    })

    prove every i, vertex in vertices {
      identical(
        vertex_in(sums, i),
        if i / block_size == first { vertex } else { vertex_in(before, i) },
      )
    }

    left = masks.clear_first_set_bit(left)
  }
}

inline fn flatten_block(edit coordinates: [F32], vertices: [Vec3<F32>]) {
  require coordinates.size == 3 * vertices.size

  claim every i, vertex in vertices {
    identical(vertex, vec3(coordinates[3 * i], coordinates[3 * i + 1], coordinates[3 * i + 2]))
  }

  for i, vertex in vertices {
    coordinates[3 * i] = vertex.x
    coordinates[3 * i + 1] = vertex.y
    coordinates[3 * i + 2] = vertex.z
  }
}

inline fn unflatten(edit vertices: [Vec3<F32>], blocks: Blocks, sums: Coordinates) {
  proved require vertices.size <= tile_size, tiles.are_blocks_of(blocks, vertices.size)

  claim never panics
  claim every i, vertex in vertices {
    identical(
      vertex,
      if has_bit(blocks, i / block_size) { vertex_in(sums, i) } else { (old vertices)[i] },
    )
  }

  var left = blocks
  while left != 0 {
    invariant tiles.is_rest_of(left, blocks) and every i, vertex in vertices {
      identical(
        vertex,
        if tiles.is_done(i, left, blocks) { vertex_in(sums, i) } else { (old vertices)[i] },
      )
    }

    visit_first_block(left, vertices.size, (start, size) => {
      unflatten_block(edit vertices[start..][..size], sums[3 * start..][..3 * size])
    })

    left = masks.clear_first_set_bit(left)
  }
}

inline fn unflatten_block(edit vertices: [Vec3<F32>], coordinates: [F32]) {
  require coordinates.size == 3 * vertices.size

  claim every i, vertex in vertices {
    identical(vertex, vec3(coordinates[3 * i], coordinates[3 * i + 1], coordinates[3 * i + 2]))
  }

  for i in 0..vertices.size {
    vertices[i] = vec3(coordinates[3 * i], coordinates[3 * i + 1], coordinates[3 * i + 2])
  }
}

// Whether the newest shape has these offsets, apart from their negligible coordinates.
pub spec fn Runs.ends_with(self, offsets: [Vec3<F32>]) -> Bool {
  shape = @shapes.last() else return false
  reach = @reaches.last() else return false
  is_longest(reach, offsets) and identical(shape.offsets[..], trimmed(offsets, reach))
}

pub spec fn Runs.has_terms(self, terms: [Term]) -> Bool { are_for(terms, @shapes) }

pub spec fn are_for(terms: [Term], shapes: [Shape]) -> Bool {
  every term in terms { term.shape < shapes.size and -1.0 <= term.weight <= 1.0 }
}

// Whether a block is in the patch of any term's shape.
pub spec fn is_touched(shapes: [Shape], terms: [Term], block: Int) -> Bool {
  any term in terms {
    term.shape < shapes.size and tiles.has_block(shapes[term.shape].patch, block)
  }
}

// Whether a shape leaves alone every vertex outside its patch, and every triangle at one of those.
pub spec fn is_patched(shape: Shape, triangles: [Triangle]) -> Bool {
  (every i, offset in shape.offsets { has_vertex(shape.patch, i) or is_zero(offset) })
    and every corners in triangles {
      every from in corners {
        every to in corners {
          has_vertex(shape.patch, to) or is_zero(plain.at(shape.offsets, from))
        }
      }
    }
}

// Whether it also leaves alone the triangles of every vertex that's joined to one outside its
// patch.
pub spec fn has_joins(shape: Shape, skin: Skin) -> Bool {
  every vertex in 0..skin.neutral.size {
    has_vertex(shape.patch, vertex) or every corners in skin.around(vertex) {
      every corner in corners { is_zero(plain.at(shape.offsets, corner)) }
    }
  }
}
