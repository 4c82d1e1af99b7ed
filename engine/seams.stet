// Finds the vertices that are copies of one point of the skin, and so have to share a normal.

import vectors { Vec3 }
import ./normals { direction }
import ./patches { Triangle, Vertices, add_if }
import ./tiles { Blocks, block_size, tile_count, tile_size }

// Some vertices that are joined, and each triangle that has a corner at any of them. The one with
// the lowest number leads, and the others take its normal.
pub data Join { leader: Size, followers: List<Size> = [], triangles: List<Triangle> = [] }

// A mesh's joins, by the tile that each one's leader is in.
pub type Seams { pub readonly tiles: List<List<Join>> }

pub fn Seams.new(neutral: [Vec3<F32>], triangles: [Triangle], given: [Vec3<F32>]) -> Seams {
  leaders = leaders_of(neutral, given)
  var followers = List.filled(leaders.size, List<Size>())
  for vertex, leader in leaders {
    if leader != vertex { followers[leader].push(vertex) }
  }

  around = triangles_by_leader(triangles, leaders)
  var tiles = List.filled(tile_count(leaders.size), List<Join>())
  for leader, own in followers {
    if own.is_empty() { continue }
    tiles[leader / tile_size].push(Join { leader, followers: own, triangles: around[leader] })
  }

  Seams { tiles }
}

// For each vertex, the first one that has an equal position and an equal normal.
fn leaders_of(neutral: [Vec3<F32>], given: [Vec3<F32>]) -> List<Size> {
  var firsts = Map<(Key, Key), Size>(), leaders = List<Size>()
  for vertex, position in neutral {
    leaders.push(firsts.get_or_insert((key_of(position), key_of(given[vertex])), vertex))
  }

  leaders
}

type Key = (u32, u32, u32)

// Adding 0 turns -0 into 0.
fn key_of(vector: Vec3<F32>) -> Key {
  ((vector.x + 0.0).bits(), (vector.y + 0.0).bits(), (vector.z + 0.0).bits())
}

fn triangles_by_leader(triangles: [Triangle], leaders: [Size]) -> List<List<Triangle>> {
  var around = List.filled(leaders.size, List<Triangle>())
  for corners in triangles {
    (a, b, c) = (leaders[corners[0]], leaders[corners[1]], leaders[corners[2]])
    around[a].push(corners)
    if b != a { around[b].push(corners) }
    if c != a and c != b { around[c].push(corners) }
  }

  around
}

// The mean direction of the join's triangles, weighted by their areas.
pub inline fn Join.direction(self, positions: [Vec3<F32>]) -> Vec3<F32> {
  var sum = Vec3<F32>.zero()
  for corners in @triangles {
    origin = positions[corners[0]]
    sum += (positions[corners[1]] - origin).cross(positions[corners[2]] - origin)
  }

  direction(sum)
}

// Adds to a shape's patch all the vertices of each join whose triangles it moves.
pub fn Seams.widen(self, edit patch: [Blocks], moved: [Vertices]) {
  for joins in @tiles {
    for join in joins {
      if not join.is_tilted_by(moved) { continue }
      add_if(true, edit patch, join.leader / block_size)
      for follower in join.followers { add_if(true, edit patch, follower / block_size) }
    }
  }
}

fn Join.is_tilted_by(self, moved: [Vertices]) -> Bool {
  @triangles.any(corners => corners.any(corner => {
    (moved[corner / block_size] >> (corner % block_size)) & 1 != 0
  }))
}
