part of runs

spec fn axis(vector: Vec3<F32>, number: Int) -> F32 {
  if number == 0 { vector.x } else if number == 1 { vector.y } else { vector.z }
}

spec fn vertex_in(coordinates: Coordinates, i: Int) -> Vec3<F32> {
  if not 0 <= i < tile_size { return Vec3.zero() }
  vec3(coordinates[3 * i], coordinates[3 * i + 1], coordinates[3 * i + 2])
}

// One of a tile's coordinates. Those past the end of the tile or of the mesh are 0.
spec fn coordinate(mesh: [Vec3<F32>], tile: Int, c: Int) -> F32 {
  if c < 3 * tile_size { axis(plain.at(mesh, tile * tile_size + c / 3), c % 3) } else { 0.0 }
}

spec fn is_tile_of(coordinates: Coordinates, mesh: [Vec3<F32>], tile: Int) -> Bool {
  every c in 0..coordinate_count { is_alike(coordinates[c], coordinate(mesh, tile, c)) }
}

spec fn has_part(parts: Parts, place: Int, shape: Shape, tile: Int) -> Bool {
  0 < place < parts.list.size == parts.offsets.size
    and 0 <= tile < shape.patch.size
    and parts.list[place].changed == shape.patch[tile]
    and is_tile_of(parts.offsets[place], shape.offsets, tile)
}

spec fn has_shapes(parts: Parts, shapes: [Shape], vertex_count: Int) -> Bool {
  parts.tile_count == vertex_count.ceil_div(tile_size)
    and (every shape in shapes {
      shape.offsets.size == vertex_count
        and tiles.is_patch(shape.patch, vertex_count.ceil_div(block_size))
    })
    and every i, shape in shapes {
      every tile in 0..parts.tile_count { has_part(parts, parts.place(i, tile), shape, tile) }
    }
}

// Whether `parts` has all that it had before, and then a mesh's first few tiles.
spec fn has_tiles(parts: Parts, before: Parts, mesh: [Vec3<F32>], count: Int) -> Bool {
  extends(parts, before)
    and parts.list.size == before.list.size + count
    and every i in before.list.size..parts.list.size {
      is_tile_of(parts.offsets[i], mesh, i - before.list.size)
    }
}

spec fn extends(parts: Parts, before: Parts) -> Bool {
  parts.tile_count == before.tile_count
    and before.list.size == before.offsets.size <= parts.list.size == parts.offsets.size
    and every i in 0..before.list.size {
      parts.list[i].changed == before.list[i].changed
        and identical(parts.offsets[i], before.offsets[i])
    }
}

proof fn keeps_shapes(parts: Parts, before: Parts, shapes: [Shape], vertex_count: Int) {
  require has_shapes(before, shapes, vertex_count), extends(parts, before)

  claim has_shapes(parts, shapes, vertex_count)
}

proof fn has_new_shape(parts: Parts, filled: Parts, before: Parts, shapes: [Shape], shape: Shape) {
  spec count = shape.offsets.size

  require has_shapes(before, shapes, count), before.list.size == 1 + shapes.size * before.tile_count
  require has_tiles(filled, before, shape.offsets, before.tile_count)
  require tiles.is_patch(shape.patch, count.ceil_div(block_size))
  require parts.tile_count == filled.tile_count, identical(parts.offsets, filled.offsets)
  require every i, part in parts.list {
    part.changed
      == if i < before.list.size {
        filled.list[i].changed
      } else {
        shape.patch[i - before.list.size]
      }
  }

  claim has_shapes(parts, shapes + [shape], count)
}

proof fn has_places(parts: Parts, shapes: [Shape], vertex_count: Int, tile: Int, terms: [Term]) {
  require has_shapes(parts, shapes, vertex_count),
    are_for(terms, shapes),
    0 <= tile < parts.tile_count

  claim parts.has_terms(tile, terms)
  claim every term in terms {
    has_part(parts, parts.place(term.shape, tile), shapes[term.shape], tile)
  }
}

proof fn sum_is_blended(
  parts: Parts,
  shapes: [Shape],
  mesh: [Vec3<F32>],
  tile: Int,
  terms: [Term],
  n: Int,
  c: Int,
  start: F32,
) {
  require has_shapes(parts, shapes, mesh.size), are_for(terms, shapes), 0 <= tile < parts.tile_count
  require 0 <= n <= terms.size,
    0 <= c < coordinate_count,
    is_alike(start, coordinate(mesh, tile, c))
  decreases n

  claim is_alike(
    parts.sum(tile, terms, n, c, start),
    coordinate(blended(mesh, shapes, terms[..n]), tile, c),
  )

  if n == 0 { return }
  sum_is_blended(parts, shapes, mesh, tile, terms, n - 1, c, start)
  term = terms[n - 1]
  before = coordinate(blended(mesh, shapes, terms[..n - 1]), tile, c)
  offset = coordinate(shapes[term.shape].offsets, tile, c)
  prove is_alike(
    coordinate(blended(mesh, shapes, terms[..n]), tile, c),
    before + offset * term.weight,
  )
  floats.alike_steps(
    parts.sum(tile, terms, n - 1, c, start),
    before,
    parts.offset(parts.place(term.shape, tile), c),
    offset,
    term.weight,
  )
}

proof fn vertex_is_blended(
  parts: Parts,
  shapes: [Shape],
  mesh: [Vec3<F32>],
  tile: Int,
  terms: [Term],
  i: Int,
  start: Coordinates,
  sums: Coordinates,
) {
  spec vertex = tile * tile_size + i

  require has_shapes(parts, shapes, mesh.size), are_for(terms, shapes), 0 <= tile < parts.tile_count
  require 0 <= i < tile_size, vertex < mesh.size, identical(vertex_in(start, i), mesh[vertex])
  require parts.is_sum(sums, start, tile, terms, terms.size)

  claim are_alike(vertex_in(sums, i), blended(mesh, shapes, terms)[vertex])

  sum_is_blended(parts, shapes, mesh, tile, terms, terms.size, 3 * i, start[3 * i])
  sum_is_blended(parts, shapes, mesh, tile, terms, terms.size, 3 * i + 1, start[3 * i + 1])
  sum_is_blended(parts, shapes, mesh, tile, terms, terms.size, 3 * i + 2, start[3 * i + 2])
}

// Whether the first few blocks have a bit for just the vertices that move.
spec fn marks(moved: [Vertices], offsets: Coordinates, count: Int) -> Bool {
  every i in 0..block_size * count { is_marked(moved, i) != is_zero(vertex_in(offsets, i)) }
}

spec fn reaches_up_to(squared: F64, offsets: Coordinates, moved: [Vertices], end: Int) -> Bool {
  every i in 0..end {
    if is_marked(moved, i) { vertex_in(offsets, i).to_f64().length_squared() <= squared }
  }
}

proof fn marks_all(moved: [Vertices], offsets: Coordinates, mesh: [Vec3<F32>], tile: Int) {
  require tile >= 0,
    moved.size == min(blocks_per_tile, mesh.size.ceil_div(block_size) - blocks_per_tile * tile)
  require marks(moved, offsets, moved.size), is_tile_of(offsets, mesh, tile), is_within(mesh, 1e10)

  claim offsets.all(is_packable)
  claim every c in 0..coordinate_count { offsets[c] == 0.0 or is_marked(moved, c / 3) }
}

proof fn covers_tile(
  moved: [Vertices],
  earlier: [Vertices],
  offsets: Coordinates,
  mesh: [Vec3<F32>],
  tile: Int,
  squared: F64,
) {
  require moved.size == earlier.size == mesh.size.ceil_div(block_size),
    0 <= tile < mesh.size.ceil_div(tile_size)

  spec own =
    moved[blocks_per_tile * tile..min(blocks_per_tile * tile + blocks_per_tile, moved.size)]

  require moved[..blocks_per_tile * tile] == earlier[..blocks_per_tile * tile],
    is_tile_of(offsets, mesh, tile),
    is_within(mesh, 1e10)
  require marks(own, offsets, own.size), reaches_up_to(squared, offsets, own, block_size * own.size)

  claim every v in 0..tile * tile_size { is_marked(moved, v) == is_marked(earlier, v) }
  claim every v in tile * tile_size..min((tile + 1) * tile_size, mesh.size) {
    is_zero(mesh[v]) or is_marked(moved, v) and mesh[v].to_f64().length_squared() <= squared
  } by {
    i = v - tile * tile_size
    equal_lengths(vertex_in(offsets, i), mesh[v])
  }
}

proof fn equal_lengths(a: Vec3<F32>, b: Vec3<F32>) {
  claim if a == b {
    identical(a.to_f64().length_squared(), b.to_f64().length_squared())
  }
}

proof fn root_covers(offset: Vec3<F32>, squared: F64) {
  require is_distance(squared), is_zero(offset) or offset.to_f64().length_squared() <= squared

  claim offset.to_f64().length() <= squared.sqrt()
}

// These say whether one of the offsets has this squared length.
spec fn is_reached(squared: F64, offsets: [Vec3<F32>]) -> Bool {
  any offset in offsets { identical(offset.to_f64().length_squared(), squared) }
}

spec fn is_reached_in(squared: F64, offsets: Coordinates) -> Bool {
  any i in 0..tile_size {
    identical(vertex_in(offsets, i).to_f64().length_squared(), squared)
  }
}

proof fn reaches_from_tile(squared: F64, offsets: Coordinates, mesh: [Vec3<F32>], tile: Int) {
  require tile >= 0, is_tile_of(offsets, mesh, tile), is_within(mesh, 1e10)

  claim if is_reached_in(squared, offsets) { squared == 0.0 or is_reached(squared, mesh) }
}

spec fn are_marked(offsets: Coordinates, moved: [Vertices]) -> Bool {
  every c in 0..coordinate_count { offsets[c] == 0.0 or is_marked(moved, c / 3) }
}

spec fn marks_of(moved: [Vertices], tile: Int) -> [Vertices] {
  if 0 <= blocks_per_tile * tile <= moved.size {
    moved[blocks_per_tile * tile..min(blocks_per_tile * tile + blocks_per_tile, moved.size)]
  } else {
    []
  }
}

proof fn marks_tile(moved: [Vertices], offsets: Coordinates, mesh: [Vec3<F32>], tile: Int) {
  require moved.size == mesh.size.ceil_div(block_size), 0 <= tile < mesh.size.ceil_div(tile_size)
  require every v in tile * tile_size..mesh.size { is_zero(mesh[v]) or is_marked(moved, v) }
  require is_tile_of(offsets, mesh, tile)

  claim are_marked(offsets, marks_of(moved, tile))
}

proof fn has_no_offsets(moved: [Vertices], mesh: [Vec3<F32>], reach: F64, tile: Int) {
  require moved.size == mesh.size.ceil_div(block_size), 0 <= tile < mesh.size.ceil_div(tile_size)
  require every v in tile * tile_size..mesh.size { is_zero(mesh[v]) or is_marked(moved, v) }
  require every vertices in marks_of(moved, tile) { vertices == 0 }

  claim is_tile_of(no_offsets, trimmed(mesh, reach), tile)
}

proof fn trims_tile(
  offsets: Coordinates,
  untrimmed: Coordinates,
  mesh: [Vec3<F32>],
  reach: F64,
  tile: Int,
) {
  require is_tile_of(untrimmed, mesh, tile)
  require every c in 0..coordinate_count { is_alike(offsets[c], kept(untrimmed[c], reach)) }

  claim is_tile_of(offsets, trimmed(mesh, reach), tile)
}

proof fn remarks_tile(
  moved: [Vertices],
  earlier: [Vertices],
  offsets: Coordinates,
  mesh: [Vec3<F32>],
  tile: Int,
) {
  spec own = marks_of(moved, tile)

  require moved.size == earlier.size == mesh.size.ceil_div(block_size)
  require 0 <= tile < mesh.size.ceil_div(tile_size), is_tile_of(offsets, mesh, tile)
  require every block in 0..moved.size {
    block / blocks_per_tile == tile or moved[block] == earlier[block]
  }

  require marks(own, offsets, own.size)

  claim every v in 0..mesh.size {
    if v / tile_size == tile {
      is_zero(mesh[v]) or is_marked(moved, v)
    } else {
      is_marked(moved, v) == is_marked(earlier, v)
    }
  } by {
    if v / tile_size == tile {
      i = v - tile * tile_size
      prove is_marked(moved, v) == is_marked(own, i)
    }
  }
}

proof fn trimming_only_shrinks(mesh: [Vec3<F32>], reach: F64) {
  require is_within(mesh, 1e10), is_longest(reach, mesh)

  claim is_within(trimmed(mesh, reach), 1e10)
  claim every v, offset in trimmed(mesh, reach) { is_zero(offset) or not is_zero(mesh[v]) }
  claim every v, offset in trimmed(mesh, reach) { offset.to_f64().length() <= reach } by {
    is_no_longer(offset, mesh[v])
  }
}

proof fn is_no_longer(part: Vec3<F32>, whole: Vec3<F32>) {
  require is_within([whole], 1e10)
  require part.x == 0.0 or identical(part.x, whole.x)
  require part.y == 0.0 or identical(part.y, whole.y)
  require part.z == 0.0 or identical(part.z, whole.z)

  claim part.to_f64().length() <= whole.to_f64().length()
}
