// Why working a tile at a time, on just the changed blocks, gives the whole plain blend.

part of deforming

// Whether the first few tiles have been blended.
spec fn is_blend_of(
  terms: [Term],
  rig: Rig,
  positions: [Vec3<F32>],
  changed: [Blocks],
  count: Int,
) -> Bool {
  wanted = blended(rig.neutral, rig.runs.shapes, terms)
  is_at_rest_outside(changed, positions, rig.neutral)
    and tiles.is_patch(changed, positions.size.ceil_div(block_size))
    and (every block in 0..blocks_per_tile * count {
      tiles.has_block(changed, block) == runs.is_touched(rig.runs.shapes, terms, block)
    })
    and every i in 0..min(count * tile_size, positions.size) { are_alike(positions[i], wanted[i]) }
}

// What `move_tile` does to one tile's positions.
spec fn is_moved(
  terms: [Term],
  rig: Rig,
  tile: Int,
  positions: [Vec3<F32>],
  changed: Blocks,
  old_positions: [Vec3<F32>],
  old_changed: Blocks,
) -> Bool {
  wanted = blended(rig.neutral, rig.runs.shapes, terms)
  positions.size == old_positions.size
    and tiles.are_blocks_of(changed, positions.size)
    and (every k in 0..blocks_per_tile {
      has_bit(changed, k) == runs.is_touched(rig.runs.shapes, terms, blocks_per_tile * tile + k)
    })
    and every i, position in positions {
      if has_bit(changed, i / block_size) {
        are_alike(position, plain.at(wanted, tile * tile_size + i))
      } else if has_bit(old_changed, i / block_size) {
        identical(position, plain.at(rig.neutral, tile * tile_size + i))
      } else {
        identical(position, old_positions[i])
      }
    }
}

proof fn moves_next_tile(
  terms: [Term],
  rig: Rig,
  positions: [Vec3<F32>],
  changed: [Blocks],
  old_positions: [Vec3<F32>],
  old_changed: [Blocks],
  tile: Int,
) {
  spec (start, end) = (tile * tile_size, min((tile + 1) * tile_size, positions.size))

  require rig.runs.has_terms(terms), is_blend_of(terms, rig, old_positions, old_changed, tile)
  require 0 <= tile < changed.size == old_changed.size, positions.size == old_positions.size
  require every t in 0..changed.size { t == tile or changed[t] == old_changed[t] }
  require every i in 0..positions.size {
    start <= i < end or identical(positions[i], old_positions[i])
  }

  require is_moved(
    terms,
    rig,
    tile,
    positions[start..end],
    changed[tile],
    old_positions[start..end],
    old_changed[tile],
  )

  claim is_blend_of(terms, rig, positions, changed, tile + 1)

  wanted = blended(rig.neutral, rig.runs.shapes, terms)
  prove every i in start..end {
    are_alike(positions[i], wanted[i])
      and (has_vertex(changed, i) or identical(positions[i], rig.neutral[i]))
  } by {
    stays_put(rig, terms, i, i)
  }
}

// A vertex stays where it is if no term's patch has it, or has a corner of one of its triangles.
proof fn stays_put(rig: Rig, terms: [Term], vertex: Int, corner: Int) {
  require rig.runs.has_terms(terms), 0 <= vertex < rig.neutral.size, corner >= 0
  require corner == vertex or any corners in rig.triangles {
    (any a in corners { a == vertex }) and any b in corners { b == corner }
  }

  claim runs.is_touched(rig.runs.shapes, terms, corner / block_size)
    or are_alike(blended(rig.neutral, rig.runs.shapes, terms)[vertex], rig.neutral[vertex])

  if runs.is_touched(rig.runs.shapes, terms, corner / block_size) { return }
  prove every term in terms { not has_vertex(rig.runs.shapes[term.shape].patch, corner) }
  no_offsets_move_nothing(rig.neutral, rig.runs.shapes, terms, vertex)
}

// What `move_tile` does to one tile's normals.
spec fn is_put_back(
  rig: Rig,
  tile: Int,
  normals: [Vec3<F32>],
  changed: Blocks,
  old_normals: [Vec3<F32>],
  old_changed: Blocks,
) -> Bool {
  normals.size == old_normals.size and every i, normal in normals {
    is_stale = has_bit(old_changed, i / block_size) and not has_bit(changed, i / block_size)
    identical(
      normal,
      if is_stale { plain.at(rig.neutral_normals, tile * tile_size + i) } else { old_normals[i] },
    )
  }
}

proof fn has_own_blocks(changed: [Blocks], vertex_count: Int, tile: Int) {
  require tiles.is_patch(changed, vertex_count.ceil_div(block_size)), 0 <= tile < changed.size

  claim tiles.are_blocks_of(changed[tile], min(tile_size, vertex_count - tile * tile_size))
}

// Whether the changed blocks of the first few tiles have had their normals worked out.
spec fn are_refreshed(
  rig: Rig,
  positions: [Vec3<F32>],
  normals: [Vec3<F32>],
  changed: [Blocks],
  count: Int,
) -> Bool {
  is_at_rest_outside(changed, normals, rig.neutral_normals)
    and every i in 0..min(count * tile_size, normals.size) {
      if has_vertex(changed, i) { is_refreshed(rig, normals[i], positions, i) }
    }
}

spec fn is_refreshed(rig: Rig, normal: Vec3<F32>, positions: [Vec3<F32>], vertex: Int) -> Bool {
  if rig.shading is some(shading) {
    is_draft(normal, shading.seams.skin, positions, vertex)
  } else {
    identical(normal, plain.normal(positions, rig.triangles, vertex))
  }
}

// What `shade_tile` does to one tile's normals.
spec fn is_shaded(
  rig: Rig,
  tile: Int,
  changed: Blocks,
  positions: [Vec3<F32>],
  normals: [Vec3<F32>],
  old_normals: [Vec3<F32>],
) -> Bool {
  normals.size == old_normals.size and every i, normal in normals {
    if has_bit(changed, i / block_size) {
      is_refreshed(rig, normal, positions, tile * tile_size + i)
    } else {
      identical(normal, old_normals[i])
    }
  }
}

proof fn positions_stay_finite(terms: [Term], rig: Rig, positions: [Vec3<F32>], changed: [Blocks]) {
  require rig.runs.has_terms(terms), is_blend_of(terms, rig, positions, changed, changed.size)

  claim plain.is_within(positions, plain.farthest)

  plain.stays_finite(rig.neutral, rig.runs.shapes, terms)
}

proof fn refreshes_next_tile(
  rig: Rig,
  positions: [Vec3<F32>],
  normals: [Vec3<F32>],
  before: [Vec3<F32>],
  changed: [Blocks],
  tile: Int,
) {
  spec (start, end) = (tile * tile_size, min((tile + 1) * tile_size, normals.size))

  require are_refreshed(rig, positions, before, changed, tile)
  require 0 <= tile < changed.size, start < normals.size == before.size
  require every i in 0..normals.size { start <= i < end or identical(normals[i], before[i]) }
  require is_shaded(rig, tile, changed[tile], positions, normals[start..end], before[start..end])

  claim are_refreshed(rig, positions, normals, changed, tile + 1)
}

// What `share_normals` does.
spec fn is_shared(rig: Rig, changed: [Blocks], normals: [Vec3<F32>], drafts: [Vec3<F32>]) -> Bool {
  if rig.shading is some(shading) {
    normals.size == drafts.size and every i, normal in normals {
      identical(normal, shared(shading.seams.skin, changed, drafts, i))
    }
  } else {
    identical(normals, drafts)
  }
}

proof fn normals_belong(
  terms: [Term],
  rig: Rig,
  positions: [Vec3<F32>],
  drafts: [Vec3<F32>],
  normals: [Vec3<F32>],
  changed: [Blocks],
) {
  require rig.runs.has_terms(terms), is_blend_of(terms, rig, positions, changed, changed.size)
  require are_refreshed(rig, positions, drafts, changed, changed.size)
  require is_shared(rig, changed, normals, drafts)

  claim every i, normal in normals { rig.is_normal(normal, positions, i) }
  claim is_at_rest_outside(changed, normals, rig.neutral_normals)

  if rig.shading is some(shading) {
    given_normals_belong(terms, rig, shading.seams.skin, positions, drafts, normals, changed)
  } else {
    own_normals_belong(terms, rig, positions, normals, changed)
  }
}

// Outside the changed blocks, no corner of a vertex's triangles has moved, so its neutral normal is
// still right.
proof fn own_normals_belong(
  terms: [Term],
  rig: Rig,
  positions: [Vec3<F32>],
  normals: [Vec3<F32>],
  changed: [Blocks],
) {
  require rig.runs.has_terms(terms), is_blend_of(terms, rig, positions, changed, changed.size)
  require are_refreshed(rig, positions, normals, changed, changed.size), rig.shading is none

  claim every i, normal in normals {
    are_alike(normal, plain.normal(positions, rig.triangles, i))
  } by {
    if not has_vertex(changed, i) {
      prove every corners in rig.triangles {
        every corner in corners {
          if corners[0] == i or corners[1] == i or corners[2] == i {
            are_alike(rig.neutral[corner], positions[corner])
          }
        }
      } by {
        stays_put(rig, terms, corner, i)
      }

      plain.same_corners_give_same_normal(rig.neutral, positions, rig.triangles, i)
    }
  }
}

// The same goes for given normals, and the triangles of all the vertices that are joined to one.
proof fn given_normals_belong(
  terms: [Term],
  rig: Rig,
  skin: Skin,
  positions: [Vec3<F32>],
  drafts: [Vec3<F32>],
  normals: [Vec3<F32>],
  changed: [Blocks],
) {
  require rig.shading is some(shading) and identical(shading.seams.skin, skin)
  require rig.runs.has_terms(terms), is_blend_of(terms, rig, positions, changed, changed.size)
  require are_refreshed(rig, positions, drafts, changed, changed.size), normals.size == drafts.size
  require every i, normal in normals { identical(normal, shared(skin, changed, drafts, i)) }

  claim every i, normal in normals { skin.is_normal(normal, positions, i) }
  claim is_at_rest_outside(changed, normals, rig.neutral_normals)

  prove every i in 0..normals.size { has_vertex(changed, i) or skin.is_still(positions, i) } by {
    if not has_vertex(changed, i) { stays_still(terms, rig, skin, positions, changed, i) }
  }

  prove every i, draft in drafts { is_draft(draft, skin, positions, i) } by {
    if not has_vertex(changed, i) { a_still_vertex_keeps_its_normal(skin, positions, i, draft) }
  }

  prove every i, normal in normals { skin.is_normal(normal, positions, i) } by {
    sharing_finishes_drafts(skin, changed, drafts, positions, i)
  }

  prove every i, normal in normals {
    has_vertex(changed, i) or identical(normal, rig.neutral_normals[i])
  } by {
    if not has_vertex(changed, i) { a_still_vertex_keeps_its_normal(skin, positions, i, normal) }
  }
}

proof fn stays_still(
  terms: [Term],
  rig: Rig,
  skin: Skin,
  positions: [Vec3<F32>],
  changed: [Blocks],
  vertex: Int,
) {
  require rig.shading is some(shading) and identical(shading.seams.skin, skin)
  require rig.runs.has_terms(terms), is_blend_of(terms, rig, positions, changed, changed.size)
  require 0 <= vertex < positions.size, not has_vertex(changed, vertex)

  claim skin.is_still(positions, vertex)

  prove every corners in skin.around(vertex) {
    every corner in corners {
      are_alike(plain.at(skin.neutral, corner), plain.at(positions, corner))
    }
  } by {
    no_offsets_move_nothing(rig.neutral, rig.runs.shapes, terms, corner)
  }
}

proof fn no_offsets_move_nothing(
  mesh: [Vec3<F32>],
  shapes: [plain.Shape],
  terms: [Term],
  vertex: Int,
) {
  require runs.are_for(terms, shapes), 0 <= vertex < mesh.size
  require every term in terms { plain.is_zero(plain.offset(shapes, term.shape, vertex)) }
  decreases terms.size

  claim are_alike(blended(mesh, shapes, terms)[vertex], mesh[vertex])

  if terms.size == 0 { return }
  (earlier, term) = (terms[..terms.size - 1], terms[terms.size - 1])
  no_offsets_move_nothing(mesh, shapes, earlier, vertex)
  (before, offset) =
    (blended(mesh, shapes, earlier)[vertex], plain.offset(shapes, term.shape, vertex))
  floats.zero_adds_nothing(before.x, offset.x, term.weight)
  floats.zero_adds_nothing(before.y, offset.y, term.weight)
  floats.zero_adds_nothing(before.z, offset.z, term.weight)
}
