part of shading

spec fn is_rest_direction(direction: Vec3<F32>, skin: Skin, vertex: Int) -> Bool {
  if skin.leader(vertex) == vertex {
    are_alike(direction, skin.rest_direction(vertex))
  } else {
    is_zero(direction)
  }
}

// Whether one of the first `n` joins has this leader.
spec fn is_led(joins: [Join], n: Int, leader: Int) -> Bool {
  any i in 0..min(n, joins.size) { joins[i].leader == leader }
}

// Whether a walk over all of the joins has passed one with this leader, by the `n`th of a tile.
spec fn is_before(seams: Seams, leader: Int, tile: Int, n: Int) -> Bool {
  if leader / tile_size == tile and 0 <= tile < seams.joins_by_tile.size {
    is_led(seams.joins_by_tile[tile], n, leader)
  } else {
    leader / tile_size < tile and has_join(seams.joins_by_tile, leader)
  }
}

// Whether the joins that such a walk has passed have their rest directions.
spec fn are_settled(rest: [Vec3<F32>], own: [Vec3<F32>], seams: Seams, tile: Int, n: Int) -> Bool {
  rest.size == own.size and every vertex, direction in rest {
    if not is_before(seams, seams.skin.leader(vertex), tile, n) {
      identical(direction, own[vertex])
    } else if seams.skin.leader(vertex) == vertex {
      identical(direction, seams.skin.direction(seams.skin.neutral, vertex))
    } else {
      is_zero(direction)
    }
  }
}

// What `shade` leaves at a vertex.
pub spec fn is_draft(normal: Vec3<F32>, skin: Skin, mesh: [Vec3<F32>], vertex: Int) -> Bool {
  if skin.leader(vertex) == vertex {
    skin.is_normal(normal, mesh, vertex)
  } else {
    identical(normal, at(skin.given, vertex))
  }
}

proof fn turns_into_draft(
  normal: Vec3<F32>,
  skin: Skin,
  mesh: [Vec3<F32>],
  vertex: Int,
  rest: Vec3<F32>,
  present: Vec3<F32>,
) {
  require follows(normal, at(skin.given, vertex), rest, present)
  require is_rest_direction(rest, skin, vertex)
  require skin.leader(vertex) != vertex or are_alike(present, skin.direction(mesh, vertex))

  claim is_draft(normal, skin, mesh, vertex)

  if skin.leader(vertex) != vertex { return }
  (wanted_rest, wanted) = (skin.rest_direction(vertex), skin.direction(mesh, vertex))
  alike_directions_turn_alike(normal, at(skin.given, vertex), rest, present, wanted_rest, wanted)
}

// What `share` leaves at a vertex.
pub spec fn shared(skin: Skin, changed: [Blocks], drafts: [Vec3<F32>], vertex: Int) -> Vec3<F32> {
  leader = skin.leader(vertex)
  is_turned = has_vertex(changed, leader) and at(drafts, leader) != at(skin.given, leader)
  at(drafts, if is_turned { leader } else { vertex })
}

spec fn are_shared(
  normals: [Vec3<F32>],
  drafts: [Vec3<F32>],
  changed: [Blocks],
  seams: Seams,
  tile: Int,
  n: Int,
) -> Bool {
  normals.size == drafts.size and every vertex, normal in normals {
    is_done = is_before(seams, seams.skin.leader(vertex), tile, n)
    identical(
      normal,
      if is_done { shared(seams.skin, changed, drafts, vertex) } else { drafts[vertex] },
    )
  }
}

pub proof fn sharing_finishes_drafts(
  skin: Skin,
  changed: [Blocks],
  drafts: [Vec3<F32>],
  mesh: [Vec3<F32>],
  vertex: Int,
) {
  spec leader = skin.leader(vertex)

  require skin.is_valid(), 0 <= vertex < skin.given.size
  require is_draft(at(drafts, vertex), skin, mesh, vertex)
  require is_draft(at(drafts, leader), skin, mesh, leader)
  require has_vertex(changed, leader) or identical(at(drafts, leader), at(skin.given, leader))

  claim skin.is_normal(shared(skin, changed, drafts, vertex), mesh, vertex)

  prove skin.leader(leader) == leader and skin.given[leader] == skin.given[vertex]
  (rest, present) = (skin.rest_direction(leader), skin.direction(mesh, leader))
  prove identical(rest, skin.rest_direction(vertex))
  prove identical(present, skin.direction(mesh, vertex))
  alike_turns(skin.given[leader], skin.given[vertex], rest, rest, present, present)
}
