// Turns the normals that an artist gave a mesh, so that they follow its skin.

import masks
import vectors { Vec3 }
import ./patches { Triangle }
import ./seams { Seams }
import ./tiles { Blocks, block_size, tile_size, visit_first_block }

// The squared length of the sum of two unit vectors that are 179 degrees apart.
const least_span: F32 = 3.046097e-4

// What a rig with given normals has to know about its neutral mesh.
pub type Shading {
  pub readonly seams: Seams,
  // Each vertex's direction at rest. A follower's is left at zero, so that `shade` gives it its
  // given normal, and `share` only has to visit the joins that have turned.
  rest: List<Vec3<F32>>,
}

// `directions` has each vertex's direction over just its own triangles.
pub fn Shading.new(
  neutral: [Vec3<F32>],
  triangles: [Triangle],
  given: [Vec3<F32>],
  directions: [Vec3<F32>],
) -> Shading {
  seams = Seams(neutral, triangles, given)
  var rest = copy directions
  for joins in seams.tiles {
    for join in joins {
      rest[join.leader] = join.direction(neutral)
      for follower in join.followers { rest[follower] = Vec3.zero() }
    }
  }

  Shading { seams, rest }
}

// Takes the directions in some of a tile's blocks, over each vertex's own triangles, and leaves
// normals in their place. Those of followers have to wait for `share`. `positions` and `given` are
// the whole mesh's, and `normals` is just the tile's.
pub simd fn Shading.shade(
  self,
  tile: Size,
  blocks: Blocks,
  positions: [Vec3<F32>],
  given: [Vec3<F32>],
  edit normals: [Vec3<F32>],
) {
  if blocks == 0 { return }
  for join in @seams.tiles[tile] {
    place = join.leader % tile_size
    if has_place(blocks, place) { normals[place] = join.direction(positions) }
  }

  (own, rest) = (given.chunk_up_to(tile, tile_size), @rest.chunk_up_to(tile, tile_size))
  var left = blocks
  while left != 0 {
    visit_first_block(left, normals.size, (start, size) => {
      turn_block(edit normals[start..][..size], own[start..][..size], rest[start..][..size])
    })

    left = masks.clear_first_set_bit(left)
  }
}

// Copies each turned leader's normal to its followers, which may be in any tile.
pub fn Shading.share(self, changed: [Blocks], given: [Vec3<F32>], edit normals: [Vec3<F32>]) {
  for tile, blocks in changed {
    if blocks == 0 { continue }
    for join in @seams.tiles[tile] {
      if not has_place(blocks, join.leader % tile_size) { continue }
      normal = normals[join.leader]
      if normal == given[join.leader] { continue }
      for follower in join.followers { normals[follower] = normal }
    }
  }
}

inline fn has_place(blocks: Blocks, place: Size) -> Bool {
  require place < tile_size

  (blocks >> (place / block_size)) & 1 != 0
}

inline fn turn_block(edit normals: [Vec3<F32>], given: [Vec3<F32>], rest: [Vec3<F32>]) {
  require given.size == normals.size, rest.size == normals.size

  for k in 0..normals.size { normals[k] = turn(given[k], rest[k], normals[k]) }
}

// The smallest rotation from `rest` to `present` is two reflections: the first takes `rest` to the
// opposite of `present`, and the second flips that. Near 179 degrees, this rounds far less than
// dividing by 1 plus the cosine would. It has no early exit, so that it's vectorized.
inline fn turn(given: Vec3<F32>, rest: Vec3<F32>, present: Vec3<F32>) -> Vec3<F32> {
  halfway = rest + present
  span = halfway.length_squared()
  mirrored = given - halfway.scale(2.0 * halfway.dot(given) / span)
  turned = mirrored - present.scale(2.0 * present.dot(mirrored))
  unit = turned.scale(1.0 / turned.length())

  is_still = (rest.x == present.x) & (rest.y == present.y) & (rest.z == present.z)
  is_turned = is_direction(rest) & is_direction(present) & (not is_still)
  if not is_turned { given } else if span < least_span { present } else { unit }
}

inline fn is_direction(vector: Vec3<F32>) -> Bool {
  vector.x.abs() + vector.y.abs() + vector.z.abs() > 0.0
}
