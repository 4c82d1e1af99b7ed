// Why a tile's sums are those of one plain pass over the mesh's triangles.

part of normals

// What a call of `refresh` is working on.
spec data Job { tile: Tile, positions: List<Vec3<F32>>, blocks: Blocks }

spec fn point_in(points: Table, i: Int) -> Vec3<F32> {
  if not 0 <= i < tile_size + max_borrowed { return Vec3.zero() }
  vec3(points[4 * i], points[4 * i + 1], points[4 * i + 2])
}

spec fn sum_in(sums: Table, i: Int) -> Vec3<F32> {
  if not 0 <= i < tile_size { return Vec3.zero() }
  vec3(sums[4 * i + 1], sums[4 * i + 2], sums[4 * i])
}

spec fn vector_of(area: [F32; 4]) -> Vec3<F32> { vec3(area[1], area[2], area[0]) }

spec fn half_of(pair: Pair, half: Int) -> Vec3<F32> {
  if half == 0 { vec3(pair[0], pair[1], pair[2]) } else { vec3(pair[4], pair[5], pair[6]) }
}

spec fn area_in(points: Table, slots: [Slot; 3]) -> Vec3<F32> {
  origin = point_in(points, slots[0] / 4)
  (point_in(points, slots[1] / 4) - origin).cross(point_in(points, slots[2] / 4) - origin)
}

spec fn are_aligned(slots: [Slot; 3]) -> Bool {
  slots[0] % 4 == 0 and slots[1] % 4 == 0 and slots[2] % 4 == 0
}

spec fn are_loaded(points: Table, blocks: Blocks, own: [Vec3<F32>]) -> Bool {
  every i, position in own {
    if has_bit(blocks, i / block_size) { identical(point_in(points, i), position) }
  }
}

spec fn has_area(sums: Table, before: Table, slots: [Slot; 3], area: Vec3<F32>) -> Bool {
  every i in 0..tile_size {
    identical(
      sum_in(sums, i),
      plain.with_area(
        sum_in(before, i),
        area,
        slots[0] == 4 * i,
        slots[1] == 4 * i,
        slots[2] == 4 * i,
      ),
    )
  }
}

// Whether the wanted blocks have the sums of the tile's first `n` triangles.
spec fn Job.is_summed(self, sums: Table, n: Int) -> Bool {
  every i in 0..tile_size {
    if has_bit(@blocks, i / block_size) {
      identical(
        sum_in(sums, i),
        plain.area_sum(@positions, @tile.triangles, n, @tile.number * tile_size + i),
      )
    }
  }
}

// Whether the slots have the corners of the triangle with this number, or are padding.
spec fn Job.stands_for(self, number: Int, slots: [Slot; 3], points: Table) -> Bool {
  number >= 0 and are_aligned(slots) and every k in 0..3 {
    if number < @tile.triangles.size {
      vertex = @tile.triangles[number][k]
      identical(point_in(points, slots[k] / 4), plain.at(@positions, vertex))
        and if vertex / tile_size == @tile.number {
          slots[k] == 4 * (vertex % tile_size)
        } else {
          slots[k] >= 4 * tile_size
        }
    } else {
      slots[k] >= 4 * tile_size
    }
  }
}

// Whether the table has the corners of every bundle that won't be skipped.
spec fn Job.is_ready(self, batch: Batch, points: Table) -> Bool {
  batch.bundles.size == batch.corners.size and every b, bundle in batch.bundles {
    batch.corners[b].blocks & @blocks == 0 or every i, slots in bundle {
      @stands_for(bundle_size * (batch.first + b) + i, slots, points)
    }
  }
}

proof fn points_are_ready(job: Job, batch: Batch, needed: Corners, loaded: Blocks, points: Table) {
  spec start = job.tile.number * tile_size

  require job.tile.is_valid(),
    job.tile.vertex_count == job.positions.size,
    start < job.positions.size
  require batch.is_of(job.tile), tiles.is_rest_of(needed.blocks, loaded)
  require every corners in batch.corners {
    corners.blocks & job.blocks == 0 or needed.has_all(corners)
  }

  require are_loaded(points, loaded, job.positions[start..start + job.tile.size()])
  require every place, vertex in batch.lent {
    if has_bit(needed.loans, place / loan_size) {
      identical(point_in(points, tile_size + place), plain.at(job.positions, vertex))
    }
  }

  claim job.is_ready(batch, points)

  prove every b, bundle in batch.bundles {
    every i, slots in bundle {
      batch.corners[b].blocks & job.blocks == 0
        or job.stands_for(bundle_size * (batch.first + b) + i, slots, points)
    }
  } by {
    prove is_bundle(bundle, batch.corners[b], batch.first + b, job.tile, batch.lent)
  }
}

proof fn adds_triangle(
  job: Job,
  number: Int,
  slots: [Slot; 3],
  points: Table,
  before: Table,
  sums: Table,
) {
  require job.stands_for(number, slots, points), job.is_summed(before, number)
  require has_area(sums, before, slots, area_in(points, slots))

  claim job.is_summed(sums, number + 1)
}

// A bundle with no corner in the wanted blocks adds nothing to their sums.
proof fn skips_bundle(
  job: Job,
  bundle: Bundle,
  corners: Corners,
  number: Int,
  lent: [u32],
  sums: Table,
  n: Int,
) {
  require is_bundle(bundle, corners, number, job.tile, lent), corners.blocks & job.blocks == 0
  require job.is_summed(sums, bundle_size * number), 0 <= n <= bundle_size
  decreases n

  claim job.is_summed(sums, bundle_size * number + n)

  if n == 0 { return }
  skips_bundle(job, bundle, corners, number, lent, sums, n - 1)
}

proof fn others_add_nothing(mesh: [Vec3<F32>], triangles: [Triangle], n: Int, vertex: Int) {
  require 0 <= n <= triangles.size, vertex >= 0
  decreases n

  spec own = touching(triangles, n, vertex / tile_size)
  claim identical(
    plain.area_sum(mesh, own, own.size, vertex),
    plain.area_sum(mesh, triangles, n, vertex),
  )

  if n == 0 { return }
  others_add_nothing(mesh, triangles, n - 1, vertex)
  earlier = touching(triangles, n - 1, vertex / tile_size)
  prove every m in 0..=earlier.size {
    identical(plain.area_sum(mesh, own, m, vertex), plain.area_sum(mesh, earlier, m, vertex))
  }
}

proof fn padding_adds_nothing(mesh: [Vec3<F32>], triangles: [Triangle], n: Int, vertex: Int) {
  require n >= triangles.size

  claim identical(
    plain.area_sum(mesh, triangles, n, vertex),
    plain.area_sum(mesh, triangles, triangles.size, vertex),
  )
}
