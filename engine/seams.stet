// Finds the vertices that are copies of one point of the skin, and so have to share a normal.

import vectors { Vec3 }
import ./normals { direction }
import ./patches { Triangle, Vertices, add_block, are_within, is_marked }
import ./plain { are_alike, is_within }
import ./skin { Skin, a_lone_vertex_faces_its_own_way, are_given, are_leaders, total_area }
import ./tiles { Blocks, block_size, has_block, has_vertex, tile_count, tile_size }

part proofs/seams

// Some vertices that are joined, and each triangle that has a corner at any of them. The one with
// the lowest number leads, and the others take its normal.
pub data Join { leader: Size, followers: List<Size>, triangles: List<Triangle> }

// A mesh's joins, by the tile that each one's leader is in.
pub type Seams { pub readonly joins_by_tile: List<List<Join>>, pub readonly skin: ProofOnly<Skin> }
  claim @skin.is_valid() and are_joins(@joins_by_tile, @skin, @skin.leaders.size)

pub fn Seams.new(triangles: [Triangle], leaders: [Size], skin: ProofOnly<Skin>) -> Seams {
  proved require skin.is_valid(), skin.triangles == triangles, skin.leaders == leaders

  claim never panics
  claim identical(result.skin, skin)

  followers = followers_by_leader(leaders)
  around = triangles_by_leader(triangles, leaders, followers, skin)

  var joins_by_tile = List.filled(tile_count(leaders.size), List<Join>())
  for leader, own in followers {
    invariant are_joins(joins_by_tile, skin, leader)

    if own.is_empty() { continue }
    join = Join { leader, followers: own, triangles: around[leader] }
    prove join.is_of(skin)
    joins_by_tile[leader / tile_size].push(join)
  }

  Seams { joins_by_tile, skin }
}

// For each vertex, the first one that has an equal position and an equal normal.
pub fn leaders_of(neutral: [Vec3<F32>], given: [Vec3<F32>]) -> List<Size> {
  proved require is_within(neutral, 1e9), given.size == neutral.size, are_given(given)

  claim never panics
  claim are_leaders(result, neutral, given)

  spec keys = range_list(0, neutral.size).map(i => (key_of(neutral[i]), key_of(given[i])))
  var firsts = Map<(Key, Key), Size>(), leaders = List<Size>()
  for vertex, position in neutral {
    invariant leaders.size == vertex
      and every i, leader in leaders { firsts.get(keys[i]) == leader }
    invariant every key, first in firsts { first < vertex and keys[first] == key }

    leaders.push(firsts.get_or_insert((key_of(position), key_of(given[vertex])), vertex))
  }

  prove every a in 0..keys.size {
    every b in 0..keys.size {
      (keys[a] == keys[b]) == (neutral[a] == neutral[b] and given[a] == given[b])
    }
  } by {
    keys_are_exact(neutral[a], neutral[b])
    keys_are_exact(given[a], given[b])
  }

  leaders
}

type Key = (u32, u32, u32)

// Adding 0 turns -0 into 0.
fn key_of(vector: Vec3<F32>) -> Key {
  ((vector.x + 0.0).bits(), (vector.y + 0.0).bits(), (vector.z + 0.0).bits())
}

fn followers_by_leader(leaders: [Size]) -> List<List<Size>> {
  proved require every leader in leaders { leader < leaders.size }

  claim never panics
  claim result.size == leaders.size
    and every leader, own in result { are_followers(own, leader, leaders, leaders.size) }

  var followers = List.filled(leaders.size, List<Size>())
  for vertex, leader in leaders {
    if leader != vertex { followers[leader].push(vertex) }
  }

  followers
}

// Most vertices have no followers, and so need no list.
fn triangles_by_leader(
  triangles: [Triangle],
  leaders: [Size],
  followers: [List<Size>],
  skin: ProofOnly<Skin>,
) -> List<List<Triangle>> {
  proved require skin.is_valid(), skin.triangles == triangles, skin.leaders == leaders
  proved require followers.size == leaders.size

  claim never panics
  claim result.size == leaders.size and every leader, own in result {
    followers[leader].is_empty() or own == skin.led_by(leader, triangles.size)
  }

  var around = List.filled(leaders.size, List<Triangle>())
  for i, corners in triangles {
    invariant every leader, own in around {
      followers[leader].is_empty() or own == skin.led_by(leader, i)
    }

    found = leaders_at(corners, leaders)
    for k in 0..3 {
      invariant every leader, own in around {
        followers[leader].is_empty() or own == skin.led_by(leader, i + times_in(found, k, leader))
      }

      leader = found[k] else continue
      if not followers[leader].is_empty() { around[leader].push(corners) }
    }
  }

  around
}

// The leaders of a triangle's corners. It counts once for each, even if two of its corners are
// joined.
pub inline fn leaders_at(corners: Triangle, leaders: [Size]) -> [Size?; 3] {
  proved require every corner in corners { corner < leaders.size }

  (a, b, c) = (leaders[corners[0]], leaders[corners[1]], leaders[corners[2]])
  [some(a), if b != a { some(b) } else { none }, if c != a and c != b { some(c) } else { none }]
}

// The mean direction of the join's triangles, weighted by their areas.
pub inline fn Join.direction(self, positions: [Vec3<F32>]) -> Vec3<F32> {
  proved require are_within(@triangles, positions.size)

  claim never panics
  claim identical(result, plain.unit(total_area(positions, @triangles, @triangles.size)))

  var sum = Vec3<F32>.zero()
  for i, corners in @triangles {
    invariant identical(sum, total_area(positions, @triangles, i))

    origin = positions[corners[0]]
    sum += (positions[corners[1]] - origin).cross(positions[corners[2]] - origin)
  }

  direction(sum)
}

// Adds to a shape's patch all the vertices of each join whose triangles it moves.
pub fn Seams.widen(self, edit patch: [Blocks], moved: [Vertices]) {
  proved require moved.size == @skin.neutral.size.ceil_div(block_size)
  proved require tiles.is_patch(patch, moved.size), has_triangles(patch, moved, @skin.triangles)

  claim never panics
  claim is_wider(patch, old patch, moved.size)
  claim every vertex in 0..@skin.neutral.size {
    has_vertex(patch, vertex) or are_unmarked(@skin.around(vertex), moved)
  } by {
    covers_vertex(self, patch, moved, vertex)
  }

  for tile, joins in @joins_by_tile {
    invariant is_wider(patch, old patch, moved.size)
    invariant every t in 0..tile {
      every join in @joins_by_tile[t] { join.is_covered(patch, moved) }
    }

    for i, join in joins {
      invariant every j in 0..i { joins[j].is_covered(patch, moved) }

      if join.is_tilted_by(moved) { join.add_to(edit patch, proof_only(moved.size)) }
    }
  }
}

fn Join.is_tilted_by(self, moved: [Vertices]) -> Bool {
  proved require are_within(@triangles, block_size * moved.size)

  claim never panics
  claim result or are_unmarked(@triangles, moved)

  @triangles.any(corners => corners.any(corner => {
    (moved[corner / block_size] >> (corner % block_size)) & 1 != 0
  }))
}

fn Join.add_to(self, edit patch: [Blocks], block_count: ProofOnly<Size>) {
  proved require tiles.is_patch(patch, block_count), @leader < block_size * block_count
  proved require every follower in @followers { follower < block_size * block_count }

  claim never panics
  claim is_wider(patch, old patch, block_count) and @is_in(patch)

  add_block(edit patch, @leader / block_size)
  for follower in @followers { add_block(edit patch, follower / block_size) }
}
