part of rules

// Neither the order of the sets nor any earlier ones can matter, even in a group.
pub proof fn same_settings_give_same_pose(a: Face, b: Face) {
  require a.is_set_like(b)

  claim a.is_posed_like(b)

  prove every sliders in a.rig.groups.members {
    identical(total_of(sliders, a.settings), total_of(sliders, b.settings))
  } by {
    a_total_only_depends_on_its_own(sliders, a.settings, b.settings)
  }
}

pub proof fn same_positions_give_same_normals(a: Face, b: Face) {
  require a.is_posed_like(b), every i, position in a.positions { position == b.positions[i] }

  claim a.looks_like(b)

  prove every i, normal in a.normals { are_alike(normal, b.normals[i]) } by {
    if a.rig.shading is some(shading) {
      same_corners_give_same_given_normal(
        shading.seams.skin,
        a.positions,
        b.positions,
        i,
        normal,
        b.normals[i],
      )
    } else {
      plain.same_corners_give_same_normal(a.positions, b.positions, a.rig.triangles, i)
    }
  }
}

// `full` has been blended with no allowance, and `skimmed` with one.
pub proof fn skipping_moves_little(full: Face, skimmed: Face, allowance: F32, counts: BlendCounts) {
  require full.is_posed_like(skimmed), full.shape_count() <= most_shapes, allowance >= 0.0
  require full.matches_plain_blending(), identical(full.weights, full.rig.full_weights(full.values))
  require skimmed.matches_plain_blending(), skimmed.skipped_within(allowance, counts)

  claim every i, position in full.positions {
    distance_between(position, skimmed.positions[i]) <= max(F64(allowance), 1e-12)
  } by {
    vertex_moves_little(
      full.rig,
      full.weights,
      skimmed.weights,
      allowance,
      i,
      position,
      skimmed.positions[i],
    )
  }
}

spec fn path_of(rig: Rig, full: [F32], kept: [F32], vertex: Int) -> Path {
  Path {
    start: plain.at(rig.neutral, vertex),
    offsets: rig.runs.shapes.map(shape => plain.at(shape.offsets, vertex)),
    full,
    kept,
    reaches: rig.runs.reaches,
    extent: rig.extent,
  }
}

proof fn vertex_moves_little(
  rig: Rig,
  full: [F32],
  kept: [F32],
  allowance: F64,
  vertex: Int,
  a: Vec3<F32>,
  b: Vec3<F32>,
) {
  require full.size == kept.size, kept.size == rig.runs.shapes.size <= most_shapes
  require every i, weight in full {
    0.0 <= weight <= 1.0 and (kept[i] == 0.0 or identical(kept[i], weight))
  }

  require allowance >= 0.0,
    skipping.leaves_room(full, kept, rig.runs.reaches, rig.extent, allowance)
  require 0 <= vertex < rig.neutral.size
  require a == blended(rig.neutral, rig.runs.shapes, terms_of(full, full.size))[vertex]
  require b == blended(rig.neutral, rig.runs.shapes, terms_of(kept, kept.size))[vertex]

  claim distance_between(a, b) <= max(allowance, 1e-12)

  path = path_of(rig, full, kept, vertex)
  prove every i, weight in full { is_term(path.offsets[i], weight, path.reaches[i]) }
  path_is_blended(rig, full, kept, full, vertex, full.size)
  path_is_blended(rig, full, kept, kept, vertex, full.size)
  path_keeps_to(path, allowance)
  zeros_are_no_distance(a, b, path.after(full, full.size), path.after(kept, full.size))
}

proof fn path_is_blended(rig: Rig, full: [F32], kept: [F32], weights: [F32], vertex: Int, n: Int) {
  require 0 <= n <= weights.size, weights.size == rig.runs.shapes.size <= most_shapes
  require 0 <= vertex < rig.neutral.size
  decreases n

  claim identical(
    path_of(rig, full, kept, vertex).after(weights, n),
    blended(rig.neutral, rig.runs.shapes, terms_of(weights, n))[vertex],
  )

  if n > 0 { path_is_blended(rig, full, kept, weights, vertex, n - 1) }
}

proof fn zeros_are_no_distance(a: Vec3<F32>, b: Vec3<F32>, u: Vec3<F32>, v: Vec3<F32>) {
  require a == u, b == v

  claim identical(distance_between(a, b), distance_between(u, v)) or distance_between(u, v).is_nan()

  squares_agree(a.x, b.x, u.x, v.x)
  squares_agree(a.y, b.y, u.y, v.y)
  squares_agree(a.z, b.z, u.z, v.z)
}

proof fn squares_agree(a: F32, b: F32, u: F32, v: F32) {
  spec (first, second) = (F64(a) - F64(b), F64(u) - F64(v))

  require a == u, b == v

  claim identical(first * first, second * second) or second.is_nan()
}
