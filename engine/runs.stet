// Stores a rig's shapes, and adds them to a mesh a tile at a time.

import masks
import vectors { Vec3, vec3 }
import ./parts { Coordinates, Parts, Term, coordinate_count }
import ./patches { Neighbors, Vertices }
import ./tiles { Blocks, block_size, each_bit, each_block, tile_count, tile_size }

// All of a rig's shapes.
pub type Runs { parts: Parts }

pub fn Runs.new(vertex_count: Size) -> Runs { Runs { parts: Parts(tile_count(vertex_count)) } }

// Stores the shape that takes `neutral` to `sculpt`, plus the terms. Returns the length of its
// longest offset.
pub simd fn Runs.store(
  edit self,
  neutral: [Vec3<F32>],
  sculpt: [Vec3<F32>],
  terms: [Term],
  neighbors: Neighbors,
) -> F64 {
  var offsets = [F32(0); coordinate_count], squared_reach = 0.0
  var moved = List.filled(neutral.size.ceil_div(block_size), u16(0))
  for tile in 0..@parts.tile_count {
    subtract(
      edit offsets,
      sculpt.chunk_up_to(tile, tile_size),
      neutral.chunk_up_to(tile, tile_size),
    )
    @parts.add_terms(tile, terms, edit offsets)

    edit marks = moved.chunk_up_to(tile, 64)
    mark_moved(edit marks, offsets)
    squared_reach = farthest(squared_reach, offsets, marks)
    @parts.push(offsets, marks)
  }

  @parts.set_changed(neighbors.patch_around(moved))
  squared_reach.sqrt()
}

inline fn mark_moved(edit moved: [Vertices], offsets: Coordinates) {
  for block, edit vertices in moved {
    own = offsets.chunk(block, 3 * block_size)
    vertices = masks.bitmask_x16(
      k => (own[3 * k] != 0.0) | (own[3 * k + 1] != 0.0) | (own[3 * k + 2] != 0.0)
    )
  }
}

// The largest squared length among the moved vertices' offsets, if it's more than `so_far`.
inline fn farthest(so_far: F64, offsets: Coordinates, moved: [Vertices]) -> F64 {
  var squared = so_far
  for block, vertices in moved {
    each_bit(vertices, k => {
      first = 3 * (block * block_size + k)
      offset = vec3(offsets[first], offsets[first + 1], offsets[first + 2])
      squared = max(squared, offset.to_f64().length_squared())
    })
  }

  squared
}

inline fn subtract(edit offsets: Coordinates, sculpt: [Vec3<F32>], neutral: [Vec3<F32>]) {
  require sculpt.size == neutral.size, sculpt.size <= tile_size

  for i, target in sculpt {
    offsets[3 * i] = target.x - neutral[i].x
    offsets[3 * i + 1] = target.y - neutral[i].y
    offsets[3 * i + 2] = target.z - neutral[i].z
  }

  offsets[3 * sculpt.size..].fill(0.0)
}

// Blends the blocks of a tile that the terms change, and returns which those are. `neutral` and
// `positions` are just the tile's.
pub simd fn Runs.blend(
  self,
  tile: Size,
  terms: [Term],
  neutral: [Vec3<F32>],
  edit positions: [Vec3<F32>],
) -> Blocks {
  require positions.size == neutral.size

  var changed: Blocks = 0
  for term in terms {
    changed |= @parts.list[@parts.place_of(term.shape, tile)].changed
  }

  if changed == 0 { return 0 }

  var sums = [F32(0); coordinate_count]
  each_block(changed, neutral.size, (start, size) => {
    flatten(edit sums[3 * start..][..3 * size], neutral[start..][..size])
  })

  @parts.add_terms(tile, terms, edit sums)
  each_block(changed, neutral.size, (start, size) => {
    unflatten(edit positions[start..][..size], sums[3 * start..][..3 * size])
  })

  changed
}

inline fn flatten(edit coordinates: [F32], vertices: [Vec3<F32>]) {
  require coordinates.size == 3 * vertices.size

  for i, vertex in vertices {
    coordinates[3 * i] = vertex.x
    coordinates[3 * i + 1] = vertex.y
    coordinates[3 * i + 2] = vertex.z
  }
}

inline fn unflatten(edit vertices: [Vec3<F32>], coordinates: [F32]) {
  require coordinates.size == 3 * vertices.size

  for i in 0..vertices.size {
    vertices[i] = vec3(coordinates[3 * i], coordinates[3 * i + 1], coordinates[3 * i + 2])
  }
}
