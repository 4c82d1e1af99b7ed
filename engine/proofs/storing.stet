// Why the two passes over a new shape store just its trimmed offsets.

part of runs

// The first pass

// Whether a patch is of this mesh, and has each vertex that has an offset.
spec fn has_every_move(moving: [Blocks], mesh: [Vec3<F32>]) -> Bool {
  tiles.is_patch(moving, mesh.size.ceil_div(block_size))
    and every v, offset in mesh { is_zero(offset) or has_vertex(moving, v) }
}

spec fn squared_length(offset: Vec3<F32>) -> F64 { offset.to_f64().length_squared() }

spec fn is_squared_reach(squared: F64) -> Bool { is_distance(squared) and squared <= 3.1e20 }

spec fn larger(a: F64, b: F64) -> F64 {
  if b > a { b } else { a }
}

// These say whether one of the offsets has this squared length.
spec fn is_reached(squared: F64, offsets: [Vec3<F32>]) -> Bool {
  any offset in offsets { identical(squared_length(offset), squared) }
}

spec fn is_reached_in(squared: F64, offsets: Coordinates) -> Bool {
  any i in 0..tile_size { identical(squared_length(vertex_in(offsets, i)), squared) }
}

// What `measure` has found, once it has been over a tile's first `size` vertices.
spec fn is_measured(
  offsets: Coordinates,
  size: Int,
  moving: Blocks,
  longest: Longest,
  start: Longest,
) -> Bool {
  tiles.are_blocks_of(moving, size)
    and (every k, squared in longest {
      is_squared_reach(squared)
        and squared >= start[k]
        and (identical(squared, start[k]) or is_reached_in(squared, offsets))
    })
    and every i in 0..size {
      offset = vertex_in(offsets, i)
      is_zero(offset)
        or has_bit(moving, i / block_size) and squared_length(offset) <= longest[i % block_size]
    }
}

proof fn measures_next_block(
  offsets: Coordinates,
  size: Int,
  block: Int,
  moving: Blocks,
  longest: Longest,
  old_moving: Blocks,
  old_longest: Longest,
  start: Longest,
) {
  spec first = block * block_size

  require 0 <= first < size <= tile_size, offsets.all(is_packable)
  require is_measured(offsets, first, old_moving, old_longest, start)
  require every b in 0..blocks_per_tile {
    has_bit(moving, b) == (has_bit(old_moving, b) or b == block)
  }

  require every k in 0..block_size {
    identical(longest[k], larger(old_longest[k], squared_length(vertex_in(offsets, first + k))))
  }

  claim is_measured(offsets, min(first + block_size, size), moving, longest, start)

  prove every k in 0..block_size {
    is_squared_reach(squared_length(vertex_in(offsets, first + k)))
  }
}

// What `survey` has found, once it has been over the first `count` tiles.
spec fn is_surveyed(mesh: [Vec3<F32>], count: Int, longest: Longest, moving: [Blocks]) -> Bool {
  tiles.is_patch(moving, mesh.size.ceil_div(block_size))
    and (every squared in longest {
      is_squared_reach(squared) and (squared == 0.0 or is_reached(squared, mesh))
    })
    and every v in 0..min(count * tile_size, mesh.size) {
      is_zero(mesh[v])
        or has_vertex(moving, v) and squared_length(mesh[v]) <= longest[v % block_size]
    }
}

proof fn surveys_next_tile(
  mesh: [Vec3<F32>],
  tile: Int,
  offsets: Coordinates,
  longest: Longest,
  moving: [Blocks],
  old_longest: Longest,
  old_moving: [Blocks],
) {
  spec (start, end) = (tile * tile_size, min((tile + 1) * tile_size, mesh.size))

  require is_surveyed(mesh, tile, old_longest, old_moving),
    0 <= tile < moving.size == old_moving.size
  require every t in 0..moving.size { t == tile or moving[t] == old_moving[t] }
  require is_tile_of(offsets, mesh, tile), is_within(mesh, 1e10)
  require is_measured(offsets, end - start, moving[tile], longest, old_longest)

  claim is_surveyed(mesh, tile + 1, longest, moving)

  prove every squared in longest { squared == 0.0 or is_reached(squared, mesh) } by {
    reaches_from_tile(squared, offsets, mesh, tile)
  }

  prove every v in start..end {
    is_zero(mesh[v]) or has_vertex(moving, v) and squared_length(mesh[v]) <= longest[v % block_size]
  } by {
    plain.alike_lengths(vertex_in(offsets, v - start), mesh[v])
  }
}

proof fn reaches_from_tile(squared: F64, offsets: Coordinates, mesh: [Vec3<F32>], tile: Int) {
  require tile >= 0, is_tile_of(offsets, mesh, tile), is_within(mesh, 1e10)

  claim if is_reached_in(squared, offsets) { squared == 0.0 or is_reached(squared, mesh) }

  prove every i in 0..tile_size {
    identical(
      squared_length(vertex_in(offsets, i)),
      squared_length(plain.at(mesh, tile * tile_size + i)),
    )
  } by {
    plain.alike_lengths(vertex_in(offsets, i), plain.at(mesh, tile * tile_size + i))
  }
}

proof fn root_is_longest(mesh: [Vec3<F32>], longest: Longest, moving: [Blocks], squared: F64) {
  require is_surveyed(mesh, moving.size, longest, moving)
  require (every lane in longest { lane <= squared }),
    any lane in longest { identical(lane, squared) }

  claim is_distance(squared.sqrt()) and squared.sqrt() <= 2e10 and is_longest(squared.sqrt(), mesh)

  prove every offset in mesh { offset.to_f64().length() <= squared.sqrt() } by {
    root_covers(offset, squared)
  }
}

proof fn root_covers(offset: Vec3<F32>, squared: F64) {
  require is_distance(squared), is_zero(offset) or squared_length(offset) <= squared

  claim offset.to_f64().length() <= squared.sqrt()
}

// The second pass

spec fn is_zero_outside(blocks: Blocks, offsets: Coordinates) -> Bool {
  every c in 0..coordinate_count {
    offsets[c] == 0.0 or c < 3 * tile_size and has_bit(blocks, c / (3 * block_size))
  }
}

// Whether the coordinates before `end` have been trimmed, and the others are as they were.
spec fn is_trimmed(offsets: Coordinates, untrimmed: Coordinates, reach: F64, end: Int) -> Bool {
  every c in 0..coordinate_count {
    if c < end {
      is_alike(offsets[c], kept(untrimmed[c], reach))
    } else {
      identical(offsets[c], untrimmed[c])
    }
  }
}

// Whether a tile's first `count` blocks have a mark for each vertex with an offset, and no others.
spec fn marks_just_the_moves(moved: [Vertices], offsets: Coordinates, count: Int) -> Bool {
  every i in 0..block_size * count { is_marked(moved, i) != is_zero(vertex_in(offsets, i)) }
}

// Whether each vertex in a mesh's first `count` tiles is marked if it has an offset.
spec fn are_tiles_marked(moved: [Vertices], mesh: [Vec3<F32>], count: Int) -> Bool {
  moved.size == mesh.size.ceil_div(block_size)
    and every v in 0..min(count * tile_size, mesh.size) { is_zero(mesh[v]) or is_marked(moved, v) }
}

proof fn has_no_offsets(moving: [Blocks], mesh: [Vec3<F32>], reach: F64, tile: Int) {
  require has_every_move(moving, mesh), 0 <= tile < moving.size, moving[tile] == 0

  claim is_tile_of(no_offsets, trimmed(mesh, reach), tile)
}

proof fn has_still_blocks(moving: [Blocks], mesh: [Vec3<F32>], tile: Int, offsets: Coordinates) {
  require has_every_move(moving, mesh), 0 <= tile < moving.size, is_tile_of(offsets, mesh, tile)

  claim is_zero_outside(moving[tile], offsets)
}

proof fn trims_next_tile(
  mesh: [Vec3<F32>],
  reach: F64,
  tile: Int,
  offsets: Coordinates,
  moved: [Vertices],
  untrimmed: Coordinates,
  old_moved: [Vertices],
) {
  spec wanted = trimmed(mesh, reach)

  require are_tiles_marked(old_moved, wanted, tile), moved.size == old_moved.size
  require 0 <= tile < mesh.size.ceil_div(tile_size), is_within(wanted, 1e10)

  spec own = moved[blocks_per_tile * tile..min(blocks_per_tile * (tile + 1), moved.size)]

  require every block in 0..blocks_per_tile * tile { moved[block] == old_moved[block] }
  require is_tile_of(untrimmed, mesh, tile), is_trimmed(offsets, untrimmed, reach, coordinate_count)
  require marks_just_the_moves(own, offsets, own.size)

  claim is_tile_of(offsets, wanted, tile) and are_tiles_marked(moved, wanted, tile + 1)
  claim offsets.all(is_packable) and marks_every_move(own, offsets)

  prove is_tile_of(offsets, wanted, tile)
  prove every v in tile * tile_size..min((tile + 1) * tile_size, mesh.size) {
    is_zero(wanted[v]) or is_marked(moved, v)
  } by {
    prove is_marked(moved, v) == is_marked(own, v - tile * tile_size)
  }
}

proof fn trimming_only_shrinks(mesh: [Vec3<F32>], reach: F64) {
  require is_within(mesh, 1e10), is_longest(reach, mesh)

  claim is_within(trimmed(mesh, reach), 1e10)
  claim every v, offset in trimmed(mesh, reach) { is_zero(offset) or not is_zero(mesh[v]) }
  claim every v, offset in trimmed(mesh, reach) { offset.to_f64().length() <= reach } by {
    is_no_longer(offset, mesh[v])
  }
}

proof fn is_no_longer(part: Vec3<F32>, whole: Vec3<F32>) {
  require is_within([whole], 1e10)
  require part.x == 0.0 or identical(part.x, whole.x)
  require part.y == 0.0 or identical(part.y, whole.y)
  require part.z == 0.0 or identical(part.z, whole.z)

  claim part.to_f64().length() <= whole.to_f64().length()
}

// Whether `parts` has all that it had before, and then a mesh's first few tiles.
spec fn has_tiles(parts: Parts, before: Parts, mesh: [Vec3<F32>], count: Int) -> Bool {
  extends(parts, before)
    and parts.list.size == before.list.size + count
    and every i in before.list.size..parts.list.size {
      is_tile_of(parts.offsets[i], mesh, i - before.list.size)
    }
}

spec fn extends(parts: Parts, before: Parts) -> Bool {
  parts.tile_count == before.tile_count
    and before.list.size == before.offsets.size <= parts.list.size == parts.offsets.size
    and every i in 0..before.list.size {
      parts.list[i].changed == before.list[i].changed
        and identical(parts.offsets[i], before.offsets[i])
    }
}

proof fn has_new_shape(parts: Parts, filled: Parts, before: Parts, shapes: [Shape], shape: Shape) {
  spec count = shape.offsets.size

  require has_shapes(before, shapes, count), before.list.size == 1 + shapes.size * before.tile_count
  require has_tiles(filled, before, shape.offsets, before.tile_count)
  require tiles.is_patch(shape.patch, count.ceil_div(block_size))
  require parts.tile_count == filled.tile_count, identical(parts.offsets, filled.offsets)
  require every i, part in parts.list {
    part.changed
      == if i < before.list.size {
        filled.list[i].changed
      } else {
        shape.patch[i - before.list.size]
      }
  }

  claim has_shapes(parts, shapes + [shape], count)
}
