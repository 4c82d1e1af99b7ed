// Turns a sculpt into a stored shape, without the coordinates that are too small to matter.
//
// What's too small depends on the shape's longest offset, which may be in any tile. So there are
// two passes: one measures the shape, and the other trims and stores it. The second works the
// offsets out again, for just the tiles that move, since keeping them would take a list as large as
// the mesh.

part of runs

// A soft brush leaves offsets that never quite fade to zero, and those are slow to blend. So a
// coordinate is dropped if it's under this share of its shape's longest offset.
const negligible_share = 1e-12

const no_offsets: Coordinates = [0.0; coordinate_count]

// What the first pass finds: the length of a shape's longest offset, and the blocks of each tile
// that have any offsets.
data Survey { reach: F64, moving: List<Blocks> }

// Stores the shape that takes `neutral` to `sculpt`, plus the terms.
pub simd fn Runs.store(
  edit self,
  neutral: [Vec3<F32>],
  sculpt: [Vec3<F32>],
  terms: [Term],
  neighbors: Neighbors,
  shading: Shading? = none,
) {
  spec whole = blended(minus(sculpt, neutral), old @shapes, terms)
  proved require neutral.size == sculpt.size == @vertex_count, @has_terms(terms)
  proved require neighbors.links.size == neutral.size.ceil_div(block_size), is_within(whole, 1e10)
  proved require if shading is some(given) {
    given.seams.skin.neutral.size == neutral.size
      and given.seams.skin.triangles == neighbors.triangles
  }

  claim never panics except [packing_lost_bits]
  claim @vertex_count == old @vertex_count and @shapes.size == old @shapes.size + 1
  claim identical(@shapes[..@shapes.size - 1], old @shapes)
  claim @ends_with(whole)
  claim is_patched(@shapes[@shapes.size - 1], neighbors.triangles)
  claim if shading is some(given) { has_joins(@shapes[@shapes.size - 1], given.seams.skin) }

  var scratch = [F32(0); coordinate_count]
  survey = @survey(neutral, sculpt, terms, edit scratch)

  spec (before, offsets) = (@parts, trimmed(whole, survey.reach))
  proof trimming_only_shrinks(whole, survey.reach)
  moved =
    push_trimmed(edit @parts, neutral, sculpt, terms, survey, edit scratch, proof_only(@shapes))

  patch = patch_of(moved, neighbors, shading, proof_only(offsets))
  spec filled = @parts
  @parts.set_changed(patch)
  proof has_new_shape(@parts, filled, before, @shapes, Shape { offsets, patch })

  @reaches.push(survey.reach)
  @shapes = proof_only(@shapes + [Shape { offsets, patch }])
}

// The first pass. Like the second, it works out one tile at a time in `offsets`.
inline fn Runs.survey(
  self,
  neutral: [Vec3<F32>],
  sculpt: [Vec3<F32>],
  terms: [Term],
  edit offsets: Coordinates,
) -> Survey {
  spec whole = blended(minus(sculpt, neutral), @shapes, terms)
  proved require neutral.size == sculpt.size == @vertex_count, @has_terms(terms)
  proved require is_within(whole, 1e10)

  claim never panics
  claim is_distance(result.reach) and result.reach <= 2e10 and is_longest(result.reach, whole)
  claim has_every_move(result.moving, whole)

  var longest: Longest = [0.0; block_size], moving = List.filled(@parts.tile_count, u64(0))
  for tile, edit blocks in moving {
    // Each offset in the tiles so far is in a moving block, and is covered by `longest`.
    invariant is_surveyed(whole, tile, longest, moving)

    offsets_in(tile, edit offsets, @parts, neutral, sculpt, terms, proof_only(@shapes))
    spec (longest_before, moving_before) = (longest, moving)
    blocks = measure(offsets, neutral.chunk_up_to(tile, tile_size).size, edit longest)
    proof surveys_next_tile(whole, tile, offsets, longest, moving, longest_before, moving_before)
  }

  squared_reach = longest.max() else never
  proof root_is_longest(whole, longest, moving, squared_reach)
  Survey { reach: squared_reach.sqrt(), moving }
}

// The largest squared length so far, among the offsets at each place in a block. A single maximum
// wouldn't be vectorized.
type Longest = [F64; block_size]

// Takes the offsets of a tile of `size` vertices into `longest`, and returns the blocks that have
// any.
inline fn measure(offsets: Coordinates, size: Size, edit longest: Longest) -> Blocks {
  proved require size <= tile_size, offsets.all(is_packable), longest.all(is_squared_reach)

  claim never panics
  claim is_measured(offsets, size, result, longest, old longest)

  var moving: Blocks = 0
  for block in 0..size.ceil_div(block_size) {
    invariant is_measured(offsets, min(block * block_size, size), moving, longest, old longest)

    own = offsets.chunk(block, 3 * block_size)
    if is_all_zero(own) { continue }
    spec (moving_before, longest_before) = (moving, longest)
    moving = with_bit(moving, block)
    measure_block(own, edit longest)
    proof measures_next_block(
      offsets,
      size,
      block,
      moving,
      longest,
      moving_before,
      longest_before,
      old longest,
    )
  }

  moving
}

inline fn measure_block(block: [F32], edit longest: Longest) {
  require block.size == 3 * block_size

  claim every k in 0..block_size {
    offset = vec3(block[3 * k], block[3 * k + 1], block[3 * k + 2])
    identical(longest[k], larger((old longest)[k], squared_length(offset)))
  }

  // The axes are split apart first, or each coordinate would be widened to F64 by itself.
  var xs = [F32(0); block_size], ys = [F32(0); block_size], zs = [F32(0); block_size]
  for k in 0..block_size {
    (xs[k], ys[k], zs[k]) = (block[3 * k], block[3 * k + 1], block[3 * k + 2])
  }

  for k in 0..block_size {
    squared = vec3(xs[k], ys[k], zs[k]).to_f64().length_squared()
    longest[k] = if squared > longest[k] { squared } else { longest[k] }
  }
}

// This has no early exit, so that it's vectorized.
inline fn is_all_zero(block: [F32]) -> Bool {
  require block.size == 3 * block_size

  claim result == every x in block { x == 0.0 }

  masks.bitmask_x16(
    k => (block[k] != 0.0) | (block[block_size + k] != 0.0) | (block[2 * block_size + k] != 0.0)
  ) == 0
}

// The second pass, which pushes a part for each tile. Returns the vertices that those move.
inline fn push_trimmed(
  edit parts: Parts,
  neutral: [Vec3<F32>],
  sculpt: [Vec3<F32>],
  terms: [Term],
  survey: Survey,
  edit offsets: Coordinates,
  shapes: ProofOnly<List<Shape>>,
) -> List<Vertices> {
  spec whole = blended(minus(sculpt, neutral), shapes, terms)
  spec wanted = trimmed(whole, survey.reach)
  proved require has_shapes(parts, shapes, neutral.size), are_for(terms, shapes)
  proved require sculpt.size == neutral.size, has_every_move(survey.moving, whole)
  proved require is_within(wanted, 1e10)

  claim never panics except [packing_lost_bits]
  claim has_tiles(parts, old parts, wanted, parts.tile_count)
  claim are_tiles_marked(result, wanted, parts.tile_count)

  var moved = List.filled(neutral.size.ceil_div(block_size), u16(0))
  for tile, blocks in survey.moving {
    invariant has_tiles(parts, old parts, wanted, tile) and are_tiles_marked(moved, wanted, tile)

    if blocks == 0 {
      proof has_no_offsets(survey.moving, whole, survey.reach, tile)
      parts.push(no_offsets, [])
      continue
    }

    offsets_in(tile, edit offsets, parts, neutral, sculpt, terms, shapes)
    spec (untrimmed, moved_before) = (offsets, moved)
    edit own = moved.chunk_up_to(tile, blocks_per_tile)
    proof has_still_blocks(survey.moving, whole, tile, offsets)
    trim(edit offsets, edit own, blocks, survey.reach)
    proof trims_next_tile(whole, survey.reach, tile, offsets, moved, untrimmed, moved_before)
    parts.push(offsets, own)
  }

  moved
}

// Drops the negligible coordinates in some of a tile's blocks, and marks the vertices that still
// move.
inline fn trim(edit offsets: Coordinates, edit moved: [Vertices], blocks: Blocks, reach: F64) {
  proved require moved.size <= blocks_per_tile, tiles.are_blocks_of(blocks, block_size * moved.size)
  proved require is_zero_outside(blocks, offsets)

  claim never panics
  claim is_trimmed(offsets, old offsets, reach, coordinate_count)
  claim marks_just_the_moves(moved, offsets, moved.size)

  limit = negligible_share * reach
  for block, edit vertices in moved {
    invariant is_trimmed(offsets, old offsets, reach, 3 * block_size * block)
    invariant marks_just_the_moves(moved, offsets, block)

    vertices = 0
    if (blocks >> block) & 1 == 0 { continue }
    edit own = offsets.chunk(block, 3 * block_size)
    for edit x in own {
      x = if F64(x.abs()) < limit { 0.0 } else { x }
    }

    vertices = moved_in(own)
  }
}

inline fn moved_in(block: [F32]) -> Vertices {
  require block.size == 3 * block_size

  masks.bitmask_x16(
    k => (block[3 * k] != 0.0) | (block[3 * k + 1] != 0.0) | (block[3 * k + 2] != 0.0)
  )
}

// The blocks whose positions or normals a new shape may change.
fn patch_of(
  moved: [Vertices],
  neighbors: Neighbors,
  shading: Shading?,
  offsets: ProofOnly<List<Vec3<F32>>>,
) -> List<Blocks> {
  proved require moved.size == neighbors.links.size == offsets.size.ceil_div(block_size)
  proved require every v, offset in offsets { is_zero(offset) or is_marked(moved, v) }
  proved require if shading is some(given) {
    given.seams.skin.neutral.size == offsets.size
      and given.seams.skin.triangles == neighbors.triangles
  }

  claim never panics
  claim tiles.is_patch(result, moved.size)
  claim is_patched(Shape { offsets, patch: result }, neighbors.triangles)
  claim if shading is some(given) {
    has_joins(Shape { offsets, patch: result }, given.seams.skin)
  }

  var patch = neighbors.patch_around(moved)
  if shading is some(given) { given.seams.widen(edit patch, moved) }
  patch
}

// Works out a new shape's offsets in one tile.
inline fn offsets_in(
  tile: Size,
  edit offsets: Coordinates,
  parts: Parts,
  neutral: [Vec3<F32>],
  sculpt: [Vec3<F32>],
  terms: [Term],
  shapes: ProofOnly<List<Shape>>,
) {
  proved require has_shapes(parts, shapes, neutral.size), are_for(terms, shapes)
  proved require sculpt.size == neutral.size, tile < parts.tile_count

  claim never panics
  claim is_tile_of(offsets, blended(minus(sculpt, neutral), shapes, terms), tile)

  subtract(edit offsets, sculpt.chunk_up_to(tile, tile_size), neutral.chunk_up_to(tile, tile_size))
  spec start = offsets
  parts.add_terms(tile, terms, edit offsets)
  prove every c in 0..coordinate_count {
    is_alike(offsets[c], coordinate(blended(minus(sculpt, neutral), shapes, terms), tile, c))
  } by {
    sum_is_blended(parts, shapes, minus(sculpt, neutral), tile, terms, terms.size, c, start[c])
  }
}

inline fn subtract(edit offsets: Coordinates, sculpt: [Vec3<F32>], neutral: [Vec3<F32>]) {
  require sculpt.size == neutral.size, sculpt.size <= tile_size

  claim every c in 0..coordinate_count {
    identical(
      offsets[c],
      if c < 3 * sculpt.size { axis(sculpt[c / 3] - neutral[c / 3], c % 3) } else { 0.0 },
    )
  }

  for i, target in sculpt {
    offsets[3 * i] = target.x - neutral[i].x
    offsets[3 * i + 1] = target.y - neutral[i].y
    offsets[3 * i + 2] = target.z - neutral[i].z
  }

  offsets[3 * sculpt.size..].fill(0.0)
}
