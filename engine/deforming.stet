// Adds some of a rig's shapes to its mesh and works out the normals, a tile at a time.
//
// `changed` has the blocks of each tile that may differ from the neutral mesh. Only those, and the
// ones that the shapes change, are written.

import masks
import parallel
import vectors { Vec3 }
import ./floats
import ./parts { Term }
import ./plain { are_alike, blended }
import ./rig { Rig }
import ./runs
import ./shading { is_draft, shared, sharing_finishes_drafts }
import ./skin { Skin, a_still_vertex_keeps_its_normal }
import ./tiles { Blocks, block_size, blocks_per_tile, has_vertex, tile_size, visit_first_block }

part proofs/deforming

// A tile's normals depend on other tiles' positions, so all of the positions come first.
pub fn deform(
  rig: Rig,
  terms: [Term],
  edit changed: [Blocks],
  edit positions: [Vec3<F32>],
  edit normals: [Vec3<F32>],
) {
  proved require rig.runs.has_terms(terms), is_tracked(rig, changed, positions, normals)

  claim never panics
  claim is_deformed(rig, terms, changed, positions, normals)

  for tile in 0..changed.size {
    invariant is_blend_of(terms, rig, positions, changed, tile)
    invariant is_at_rest_outside(changed, normals, rig.neutral_normals)

    spec (positions_before, changed_before) = (positions, changed)
    move_tile(
      rig,
      tile,
      terms,
      edit changed[tile],
      edit positions.chunk_up_to(tile, tile_size),
      edit normals.chunk_up_to(tile, tile_size),
    )
    proof moves_next_tile(terms, rig, positions, changed, positions_before, changed_before, tile)
  }

  proof positions_stay_finite(terms, rig, positions, changed)
  for tile, blocks in changed {
    // The other blocks keep their neutral normals, which `normals_belong` shows are still right.
    invariant are_refreshed(rig, positions, normals, changed, tile)

    spec before = normals
    proof has_own_blocks(changed, normals.size, tile)
    shade_tile(rig, tile, blocks, positions, edit normals.chunk_up_to(tile, tile_size))
    proof refreshes_next_tile(rig, positions, normals, before, changed, tile)
  }

  spec drafts = normals
  share_normals(rig, changed, edit normals)
  proof normals_belong(terms, rig, positions, drafts, normals, changed)
}

// This is `deform` with parallel loops, and the two have to be changed together. One function can't
// serve for both, since Stet counts a parallel loop as allocating, and `blend` promises never to.
// Nor can the loop be passed in, since Stet has to see that each pass only edits its own tile.
pub fn deform_in_parallel(
  rig: Rig,
  terms: [Term],
  edit changed: [Blocks],
  edit positions: [Vec3<F32>],
  edit normals: [Vec3<F32>],
) {
  proved require rig.runs.has_terms(terms), is_tracked(rig, changed, positions, normals)

  claim never panics
  claim is_deformed(rig, terms, changed, positions, normals)

  parallel.each_index(changed.size, tile => {
    // The proof takes the passes in order, so they keep the invariants of `deform`.
    invariant is_blend_of(terms, rig, positions, changed, tile)
      and is_at_rest_outside(changed, normals, rig.neutral_normals)

    spec (positions_before, changed_before) = (positions, changed)
    move_tile(
      rig,
      tile,
      terms,
      edit changed[tile],
      edit positions.chunk_up_to(tile, tile_size),
      edit normals.chunk_up_to(tile, tile_size),
    )
    proof moves_next_tile(terms, rig, positions, changed, positions_before, changed_before, tile)
  })

  proof positions_stay_finite(terms, rig, positions, changed)
  parallel.each_index(changed.size, tile => {
    // The other blocks keep their neutral normals, just as in `deform`.
    invariant are_refreshed(rig, positions, normals, changed, tile)

    shade_tile(rig, tile, changed[tile], positions, edit normals.chunk_up_to(tile, tile_size))
  })

  spec drafts = normals
  share_normals(rig, changed, edit normals)
  proof normals_belong(terms, rig, positions, drafts, normals, changed)
}

// Blends a tile's positions, and puts back the blocks that only the blend before it changed.
fn move_tile(
  rig: Rig,
  tile: Size,
  terms: [Term],
  edit changed: Blocks,
  edit positions: [Vec3<F32>],
  edit normals: [Vec3<F32>],
) {
  proved require rig.runs.has_terms(terms), normals.size == positions.size
  proved require tiles.is_tile(tile, positions.size, rig.neutral.size)
  proved require tiles.are_blocks_of(changed, positions.size)

  claim never panics
  claim never allocates
  claim is_moved(terms, rig, tile, positions, changed, old positions, old changed)
  claim is_put_back(rig, tile, normals, changed, old normals, old changed)

  before = replace(edit changed, rig.runs.blend(tile, terms, rig.neutral, edit positions))
  neutral = rig.neutral.chunk_up_to(tile, tile_size)
  neutral_normals = rig.neutral_normals.chunk_up_to(tile, tile_size)
  stale = before & ~changed
  copy_blocks(stale, edit positions, neutral)
  copy_blocks(stale, edit normals, neutral_normals)
}

// Works out the normals of a tile's changed blocks. `positions` is the whole mesh's, and `normals`
// is just the tile's.
fn shade_tile(
  rig: Rig,
  tile: Size,
  changed: Blocks,
  positions: [Vec3<F32>],
  edit normals: [Vec3<F32>],
) {
  proved require positions.size == rig.neutral.size, plain.is_within(positions, plain.farthest)
  proved require tiles.is_tile(tile, normals.size, positions.size)
  proved require tiles.are_blocks_of(changed, normals.size)

  claim never panics
  claim never allocates
  claim is_shaded(rig, tile, changed, positions, normals, old normals)

  rig.surface.refresh(tile, changed, positions, edit normals)
  if rig.shading is some(shading) {
    shading.shade(tile, changed, positions, rig.neutral_normals, edit normals)
  }
}

// Joined vertices may be in any tiles, so this comes after all of those.
fn share_normals(rig: Rig, changed: [Blocks], edit normals: [Vec3<F32>]) {
  proved require normals.size == rig.neutral.size, changed.size == normals.size.ceil_div(tile_size)

  claim never panics
  claim never allocates
  claim is_shared(rig, changed, normals, old normals)

  if rig.shading is some(shading) { shading.share(changed, rig.neutral_normals, edit normals) }
}

inline fn copy_blocks(blocks: Blocks, edit to: [Vec3<F32>], from: [Vec3<F32>]) {
  require to.size == from.size, to.size <= tile_size
  proved require tiles.are_blocks_of(blocks, to.size)

  claim never panics
  claim every i, vertex in to {
    identical(vertex, if has_bit(blocks, i / block_size) { from[i] } else { (old to)[i] })
  }

  var left = blocks
  while left != 0 {
    invariant tiles.is_rest_of(left, blocks) and every i, vertex in to {
      identical(vertex, if tiles.is_done(i, left, blocks) { from[i] } else { (old to)[i] })
    }

    visit_first_block(left, to.size, (start, size) => {
      to[start..][..size].copy_from(from[start..][..size])
    })

    left = masks.clear_first_set_bit(left)
  }
}

// Whether a mesh and its normals only differ from the neutral ones in the changed blocks.
spec fn is_tracked(
  rig: Rig,
  changed: [Blocks],
  positions: [Vec3<F32>],
  normals: [Vec3<F32>],
) -> Bool {
  tiles.is_patch(changed, positions.size.ceil_div(block_size))
    and is_at_rest_outside(changed, positions, rig.neutral)
    and is_at_rest_outside(changed, normals, rig.neutral_normals)
}

pub spec fn is_at_rest_outside(changed: [Blocks], mesh: [Vec3<F32>], neutral: [Vec3<F32>]) -> Bool {
  mesh.size == neutral.size
    and every i, vertex in mesh { has_vertex(changed, i) or identical(vertex, neutral[i]) }
}

// Whether the positions are the plain blend of the terms, and the normals belong to them.
spec fn is_deformed(
  rig: Rig,
  terms: [Term],
  changed: [Blocks],
  positions: [Vec3<F32>],
  normals: [Vec3<F32>],
) -> Bool {
  is_blend_of(terms, rig, positions, changed, changed.size)
    and plain.is_within(positions, plain.farthest)
    and is_at_rest_outside(changed, normals, rig.neutral_normals)
    and every i, normal in normals { rig.is_normal(normal, positions, i) }
}
