part of runs

spec fn axis(vector: Vec3<F32>, number: Int) -> F32 {
  if number == 0 { vector.x } else if number == 1 { vector.y } else { vector.z }
}

spec fn vertex_in(coordinates: Coordinates, i: Int) -> Vec3<F32> {
  if not 0 <= i < tile_size { return Vec3.zero() }
  vec3(coordinates[3 * i], coordinates[3 * i + 1], coordinates[3 * i + 2])
}

// One of a tile's coordinates. Those past the end of the tile or of the mesh are 0.
spec fn coordinate(mesh: [Vec3<F32>], tile: Int, c: Int) -> F32 {
  if c < 3 * tile_size { axis(plain.at(mesh, tile * tile_size + c / 3), c % 3) } else { 0.0 }
}

spec fn is_tile_of(coordinates: Coordinates, mesh: [Vec3<F32>], tile: Int) -> Bool {
  every c in 0..coordinate_count { is_alike(coordinates[c], coordinate(mesh, tile, c)) }
}

spec fn has_part(parts: Parts, place: Int, shape: Shape, tile: Int) -> Bool {
  0 < place < parts.list.size == parts.offsets.size
    and 0 <= tile < shape.patch.size
    and parts.list[place].changed == shape.patch[tile]
    and is_tile_of(parts.offsets[place], shape.offsets, tile)
}

spec fn has_shapes(parts: Parts, shapes: [Shape], vertex_count: Int) -> Bool {
  parts.tile_count == vertex_count.ceil_div(tile_size)
    and (every shape in shapes {
      shape.offsets.size == vertex_count
        and tiles.is_patch(shape.patch, vertex_count.ceil_div(block_size))
    })
    and every i, shape in shapes {
      every tile in 0..parts.tile_count { has_part(parts, parts.place(i, tile), shape, tile) }
    }
}

proof fn has_places(parts: Parts, shapes: [Shape], vertex_count: Int, tile: Int, terms: [Term]) {
  require has_shapes(parts, shapes, vertex_count),
    are_for(terms, shapes),
    0 <= tile < parts.tile_count

  claim parts.has_terms(tile, terms)
  claim every term in terms {
    has_part(parts, parts.place(term.shape, tile), shapes[term.shape], tile)
  }
}

proof fn sum_is_blended(
  parts: Parts,
  shapes: [Shape],
  mesh: [Vec3<F32>],
  tile: Int,
  terms: [Term],
  n: Int,
  c: Int,
  start: F32,
) {
  require has_shapes(parts, shapes, mesh.size), are_for(terms, shapes), 0 <= tile < parts.tile_count
  require 0 <= n <= terms.size,
    0 <= c < coordinate_count,
    is_alike(start, coordinate(mesh, tile, c))
  decreases n

  claim is_alike(
    parts.sum(tile, terms, n, c, start),
    coordinate(blended(mesh, shapes, terms[..n]), tile, c),
  )

  if n == 0 { return }
  sum_is_blended(parts, shapes, mesh, tile, terms, n - 1, c, start)
  term = terms[n - 1]
  before = coordinate(blended(mesh, shapes, terms[..n - 1]), tile, c)
  offset = coordinate(shapes[term.shape].offsets, tile, c)
  prove is_alike(
    coordinate(blended(mesh, shapes, terms[..n]), tile, c),
    before + offset * term.weight,
  )
  floats.alike_steps(
    parts.sum(tile, terms, n - 1, c, start),
    before,
    parts.offset(parts.place(term.shape, tile), c),
    offset,
    term.weight,
  )
}

proof fn vertex_is_blended(
  parts: Parts,
  shapes: [Shape],
  mesh: [Vec3<F32>],
  tile: Int,
  terms: [Term],
  i: Int,
  start: Coordinates,
  sums: Coordinates,
) {
  spec vertex = tile * tile_size + i

  require has_shapes(parts, shapes, mesh.size), are_for(terms, shapes), 0 <= tile < parts.tile_count
  require 0 <= i < tile_size, vertex < mesh.size, identical(vertex_in(start, i), mesh[vertex])
  require parts.is_sum(sums, start, tile, terms, terms.size)

  claim are_alike(vertex_in(sums, i), blended(mesh, shapes, terms)[vertex])

  sum_is_blended(parts, shapes, mesh, tile, terms, terms.size, 3 * i, start[3 * i])
  sum_is_blended(parts, shapes, mesh, tile, terms, terms.size, 3 * i + 1, start[3 * i + 1])
  sum_is_blended(parts, shapes, mesh, tile, terms, terms.size, 3 * i + 2, start[3 * i + 2])
}
