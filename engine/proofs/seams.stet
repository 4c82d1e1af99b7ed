part of seams

// Whether these are all of a leader's followers among the first `n` vertices.
spec fn are_followers(followers: [Size], leader: Int, leaders: [Size], n: Int) -> Bool {
  0 <= n <= leaders.size
    and (every follower in followers {
      follower < n and follower != leader and leaders[follower] == leader
    })
    and every vertex in 0..n {
      vertex == leader
        or leaders[vertex] != leader
        or any follower in followers { follower == vertex }
    }
}

pub spec fn Join.is_of(self, skin: Skin) -> Bool {
  @leader < skin.leaders.size
    and skin.leaders[@leader] == @leader
    and are_followers(@followers, @leader, skin.leaders, skin.leaders.size)
    and @triangles == skin.around(@leader)
    and are_within(@triangles, skin.leaders.size)
}

// Whether each join is right, and each of the first `n` vertices that has followers leads one.
spec fn are_joins(joins_by_tile: [List<Join>], skin: Skin, n: Int) -> Bool {
  joins_by_tile.size == skin.leaders.size.ceil_div(tile_size)
    and (every tile, joins in joins_by_tile {
      every join in joins { join.leader / tile_size == tile and join.is_of(skin) }
    })
    and every vertex, leader in skin.leaders {
      leader == vertex or leader >= n or has_join(joins_by_tile, leader)
    }
}

pub spec fn has_join(joins_by_tile: [List<Join>], leader: Int) -> Bool {
  0 <= leader < tile_size * joins_by_tile.size
    and any join in joins_by_tile[leader / tile_size] { join.leader == leader }
}

// How often a leader is among the first `k` that `leaders_at` found.
pub spec fn times_in(found: [Size?; 3], k: Int, leader: Int) -> Int {
  Int(k > 0 and found[0] == leader)
    + Int(k > 1 and found[1] == leader)
    + Int(k > 2 and found[2] == leader)
}

proof fn keys_are_exact(a: Vec3<F32>, b: Vec3<F32>) {
  require a == a, b == b

  claim (key_of(a) == key_of(b)) == (a == b)

  bits_are_exact(a.x, b.x)
  bits_are_exact(a.y, b.y)
  bits_are_exact(a.z, b.z)
}

proof fn bits_are_exact(a: F32, b: F32) {
  require not a.is_nan(), not b.is_nan()

  claim ((a + 0.0).bits() == (b + 0.0).bits()) == (a == b)
}

// Whether a patch has all of the corners of each triangle that has a moved one.
spec fn has_triangles(patch: [Blocks], moved: [Vertices], triangles: [Triangle]) -> Bool {
  every corners in triangles {
    every from in corners {
      every to in corners {
        if is_marked(moved, from) { has_vertex(patch, to) }
      }
    }
  }
}

spec fn is_wider(patch: [Blocks], before: [Blocks], block_count: Int) -> Bool {
  tiles.is_patch(patch, block_count)
    and patch.size == before.size
    and every block in 0..block_count {
      if has_block(before, block) { has_block(patch, block) }
    }
}

spec fn are_unmarked(triangles: [Triangle], moved: [Vertices]) -> Bool {
  every corners in triangles {
    every corner in corners { not is_marked(moved, corner) }
  }
}

spec fn Join.is_in(self, patch: [Blocks]) -> Bool {
  has_vertex(patch, @leader) and every follower in @followers { has_vertex(patch, follower) }
}

spec fn Join.is_covered(self, patch: [Blocks], moved: [Vertices]) -> Bool {
  @is_in(patch) or are_unmarked(@triangles, moved)
}

proof fn covers_vertex(seams: Seams, patch: [Blocks], moved: [Vertices], vertex: Int) {
  require 0 <= vertex < seams.skin.neutral.size, has_triangles(patch, moved, seams.skin.triangles)
  require every joins in seams.joins_by_tile {
    every join in joins { join.is_covered(patch, moved) }
  }

  claim has_vertex(patch, vertex) or are_unmarked(seams.skin.around(vertex), moved)

  // The vertex is in its leader's join, or else only has its own triangles.
  prove has_join(seams.joins_by_tile, seams.skin.leader(vertex)) or seams.skin.is_alone(vertex)
}

// A leader that has no join in its tile has no followers, so its own triangles give its direction.
pub proof fn faces_right(seams: Seams, mesh: [Vec3<F32>], vertex: Int, found: Vec3<F32>) {
  spec skin = seams.skin

  require 0 <= vertex < skin.neutral.size, skin.leader(vertex) == vertex
  require is_within(mesh, plain.farthest)
  require identical(found, skin.direction(mesh, vertex))
    or not has_join(seams.joins_by_tile, vertex)
      and identical(found, plain.normal(mesh, skin.triangles, vertex))

  claim are_alike(found, skin.direction(mesh, vertex))

  if not has_join(seams.joins_by_tile, vertex) {
    a_lone_vertex_faces_its_own_way(skin, mesh, vertex)
  }
}
