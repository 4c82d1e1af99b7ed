// Turns the normals that an artist gave a mesh, so that they follow its skin.

import masks
import vectors { Vec3 }
import ./cancelling { zero_cancelled }
import ./patches { Triangle, are_within }
import ./plain { are_alike, at, is_within, is_zero }
import ./seams { Join, Seams, faces_right, has_join, leaders_of }
import ./skin { Skin, alike_directions_turn_alike, alike_turns, are_given, follows }
import ./tiles { Blocks, block_size, has_vertex, tile_size, visit_first_block }

part proofs/shading

// The squared length of the sum of two unit vectors that are 179 degrees apart.
const least_span: F32 = 3.046097e-4

// What a rig with given normals has to know about its neutral mesh.
pub type Shading {
  pub readonly seams: Seams,
  // Each vertex's direction at rest. Where that's zero, `shade` gives the vertex its given normal.
  // So it's zero where the triangles cancel out, and for a follower too, so that `share` only has
  // to write to the joins that have turned.
  rest: List<Vec3<F32>>,
}
  claim @rest.size == @seams.skin.neutral.size
    and every vertex, direction in @rest { is_rest_direction(direction, @seams.skin, vertex) }

// `directions` has each vertex's direction over just its own triangles.
pub fn Shading.new(
  neutral: [Vec3<F32>],
  triangles: [Triangle],
  given: [Vec3<F32>],
  directions: [Vec3<F32>],
) -> Shading {
  proved require is_within(neutral, 1e9), are_within(triangles, neutral.size)
  proved require given.size == neutral.size, are_given(given), directions.size == neutral.size
  proved require every i, direction in directions {
    identical(direction, plain.normal(neutral, triangles, i))
  }

  claim never panics
  claim result.seams.skin.is_of(neutral, triangles, given)

  leaders = leaders_of(neutral, given)
  spec skin = Skin { neutral, triangles, given, leaders }
  seams = Seams(triangles, leaders, proof_only(skin))

  var rest = copy directions
  for tile, joins in seams.joins_by_tile {
    for i, join in joins {
      invariant are_settled(rest, directions, seams, tile, i)

      rest[join.leader] = join.direction(neutral)
      spread(edit rest, join.followers, Vec3.zero())
    }
  }

  spec found = rest
  zero_cancelled(edit rest, neutral, triangles, leaders, proof_only(skin))
  prove every vertex, direction in rest { is_rest_direction(direction, seams.skin, vertex) } by {
    if seams.skin.leader(vertex) == vertex { faces_right(seams, neutral, vertex, found[vertex]) }
  }

  Shading { seams, rest }
}

// Takes the directions in some of a tile's blocks, over each vertex's own triangles, and leaves
// normals in their place. Those of followers have to wait for `share`. `positions` and `given` are
// the whole mesh's, and `normals` is just the tile's.
pub simd fn Shading.shade(
  self,
  tile: Size,
  blocks: Blocks,
  positions: [Vec3<F32>],
  given: [Vec3<F32>],
  edit normals: [Vec3<F32>],
) {
  spec skin = @seams.skin
  spec first = tile * tile_size
  proved require identical(given, skin.given[..]), positions.size == given.size
  proved require is_within(positions, plain.farthest)
  proved require tiles.is_tile(tile, normals.size, given.size)
  proved require tiles.are_blocks_of(blocks, normals.size),
    every i, normal in normals {
      if has_bit(blocks, i / block_size) {
        identical(normal, plain.normal(positions, skin.triangles, first + i))
      }
    }

  claim never panics
  claim never allocates
  claim every i, normal in normals {
    if has_bit(blocks, i / block_size) {
      is_draft(normal, skin, positions, first + i)
    } else {
      identical(normal, (old normals)[i])
    }
  }

  if blocks == 0 { return }
  direct_leaders(@seams, tile, blocks, positions, edit normals)

  spec directions = normals
  (own, rest) = (given.chunk_up_to(tile, tile_size), @rest.chunk_up_to(tile, tile_size))
  turn_blocks(edit normals, blocks, own, rest)
  prove every i, normal in normals {
    if has_bit(blocks, i / block_size) { is_draft(normal, skin, positions, first + i) }
  } by {
    turns_into_draft(normal, skin, positions, first + i, rest[i], directions[i])
  }
}

// Gives each leader in the blocks the direction of its whole join.
inline fn direct_leaders(
  seams: Seams,
  tile: Size,
  blocks: Blocks,
  positions: [Vec3<F32>],
  edit directions: [Vec3<F32>],
) {
  spec skin = seams.skin
  spec first = tile * tile_size
  proved require positions.size == skin.neutral.size, is_within(positions, plain.farthest)
  proved require tiles.is_tile(tile, directions.size, positions.size)
  proved require every i, direction in directions {
    if has_bit(blocks, i / block_size) {
      identical(direction, plain.normal(positions, skin.triangles, first + i))
    }
  }

  claim never panics
  claim every i, direction in directions {
    if has_bit(blocks, i / block_size) {
      skin.leader(first + i) != first + i
        or are_alike(direction, skin.direction(positions, first + i))
    } else {
      identical(direction, (old directions)[i])
    }
  } by {
    if has_bit(blocks, i / block_size) and skin.leader(first + i) == first + i {
      faces_right(seams, positions, first + i, direction)
    }
  }

  for number, join in seams.joins_by_tile[tile] {
    invariant every i, direction in directions {
      if has_bit(blocks, i / block_size) and is_led(seams.joins_by_tile[tile], number, first + i) {
        identical(direction, skin.direction(positions, first + i))
      } else {
        identical(direction, (old directions)[i])
      }
    }

    place = join.leader % tile_size
    if has_place(blocks, place) { directions[place] = join.direction(positions) }
  }
}

// Copies each turned leader's normal to its followers, which may be in any tile.
pub fn Shading.share(self, changed: [Blocks], given: [Vec3<F32>], edit normals: [Vec3<F32>]) {
  spec skin = @seams.skin
  proved require identical(given, skin.given[..]), normals.size == given.size
  proved require changed.size == given.size.ceil_div(tile_size)

  claim never panics
  claim never allocates
  claim every vertex, normal in normals {
    identical(normal, shared(skin, changed, old normals, vertex))
  }

  for tile, blocks in changed {
    invariant are_shared(normals, old normals, changed, @seams, tile, 0)

    if blocks == 0 { continue }
    for i, join in @seams.joins_by_tile[tile] {
      invariant are_shared(normals, old normals, changed, @seams, tile, i)

      if not has_place(blocks, join.leader % tile_size) { continue }
      normal = normals[join.leader]
      if normal != given[join.leader] { spread(edit normals, join.followers, normal) }
    }
  }
}

inline fn spread(edit vectors: [Vec3<F32>], vertices: [Size], value: Vec3<F32>) {
  proved require every vertex in vertices { vertex < vectors.size }

  claim never panics
  claim every i, vector in vectors {
    identical(vector, if vertices.has(i) { value } else { (old vectors)[i] })
  }

  for vertex in vertices { vectors[vertex] = value }
}

inline fn has_place(blocks: Blocks, place: Size) -> Bool {
  require place < tile_size

  claim result == has_bit(blocks, place / block_size)

  (blocks >> (place / block_size)) & 1 != 0
}

inline fn turn_blocks(
  edit normals: [Vec3<F32>],
  blocks: Blocks,
  given: [Vec3<F32>],
  rest: [Vec3<F32>],
) {
  require given.size == normals.size, rest.size == normals.size, normals.size <= tile_size
  proved require tiles.are_blocks_of(blocks, normals.size)

  claim never panics
  claim every i, normal in normals {
    if has_bit(blocks, i / block_size) {
      follows(normal, given[i], rest[i], (old normals)[i])
    } else {
      identical(normal, (old normals)[i])
    }
  }

  var left = blocks
  while left != 0 {
    invariant tiles.is_rest_of(left, blocks) and every i, normal in normals {
      if tiles.is_done(i, left, blocks) {
        follows(normal, given[i], rest[i], (old normals)[i])
      } else {
        identical(normal, (old normals)[i])
      }
    }

    visit_first_block(left, normals.size, (start, size) => {
      turn_block(edit normals[start..][..size], given[start..][..size], rest[start..][..size])
    })

    left = masks.clear_first_set_bit(left)
  }
}

inline fn turn_block(edit normals: [Vec3<F32>], given: [Vec3<F32>], rest: [Vec3<F32>]) {
  require given.size == normals.size, rest.size == normals.size

  claim every k, normal in normals { follows(normal, given[k], rest[k], (old normals)[k]) }

  for k in 0..normals.size { normals[k] = turn(given[k], rest[k], normals[k]) }
}

// The smallest rotation from `rest` to `present` is two reflections: the first takes `rest` to the
// opposite of `present`, and the second flips that. Near 179 degrees, this rounds far less than
// dividing by 1 plus the cosine would. It has no early exit, so that it's vectorized.
inline fn turn(given: Vec3<F32>, rest: Vec3<F32>, present: Vec3<F32>) -> Vec3<F32> {
  claim follows(result, given, rest, present)

  halfway = rest + present
  span = halfway.length_squared()
  mirrored = given - halfway.scale(2.0 * halfway.dot(given) / span)
  turned = mirrored - present.scale(2.0 * present.dot(mirrored))
  unit = turned.scale(1.0 / turned.length())

  is_still = (rest.x == present.x) & (rest.y == present.y) & (rest.z == present.z)
  is_turned = is_nonzero(rest) & is_nonzero(present) & (not is_still)
  if not is_turned { given } else if span < least_span { present } else { unit }
}

inline fn is_nonzero(vector: Vec3<F32>) -> Bool {
  vector.x.abs() + vector.y.abs() + vector.z.abs() > 0.0
}
