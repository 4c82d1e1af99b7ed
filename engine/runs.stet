// Stores shapes as runs of moved vertices, and adds them to a mesh a tile at a time.

import hint
import masks
import vectors { Vec3, vec3 }
import ./patches { Neighbors, Vertices }
import ./tiles { Blocks, block_size, each_block, tile_count, tile_size }

// A run is cut into rows of this many coordinates, which is one vector or a few. Padding the last
// row with zeros costs less than finishing it a number at a time.
const row_size = 16
type Row = [F32; row_size]

// The x, y and z of each of a tile's vertices, with room for a row to hang over the end.
type Coordinates = [F32; 3 * tile_size + row_size]

// Where a row begins among its tile's coordinates.
type Start = u16 where it < 3 * tile_size

// What one shape does to one tile. Its rows begin where the part before it ends.
data Part { end: Size = 0, changed: Blocks = 0 }

// A shape, by the order in which it was stored, and how much of it to add.
pub data Term { shape: Size, weight: F32 }

// All of a rig's shapes.
pub type Runs {
  tile_count: Size,
  // An empty part, and then each shape's part of each tile.
  parts: List<Part> = [Part {}],
  // Each row has its own start, so that one loop adds many runs without a branch between them.
  starts: List<Start> = [],
  rows: List<Row> = [],
}

pub fn Runs.new(vertex_count: Size) -> Runs { Runs { tile_count: tile_count(vertex_count) } }

// Stores the shape that takes `neutral` to `sculpt`, plus the terms. Returns the length of its
// longest offset.
pub simd fn Runs.store(
  edit self,
  neutral: [Vec3<F32>],
  sculpt: [Vec3<F32>],
  terms: [Term],
  neighbors: Neighbors,
) -> F64 {
  var offsets = [F32(0); 3 * tile_size + row_size], squared_reach = 0.0
  var moved = List.filled(neutral.size.ceil_div(block_size), u16(0))
  for tile in 0..@tile_count {
    subtract(
      edit offsets,
      sculpt.chunk_up_to(tile, tile_size),
      neutral.chunk_up_to(tile, tile_size),
    )
    @add_terms(tile, terms, edit offsets)

    var covered = 0
    for block, edit vertices in moved.chunk_up_to(tile, 64) {
      first = 3 * block_size * block
      own = offsets[first..][..3 * block_size]
      vertices = masks.bitmask_x16(
        k => own[3 * k].abs() + own[3 * k + 1].abs() + own[3 * k + 2].abs() != 0.0
      )
      tiles.each_bit(vertices, k => {
        squared_reach = max(
          squared_reach,
          vec3(own[3 * k], own[3 * k + 1], own[3 * k + 2]).to_f64().length_squared(),
        )
        if first + 3 * k + 3 > covered {
          start = max(covered, first + 3 * k)
          @push_row(offsets, u16(start))
          covered = start + row_size
        }

        if first + 3 * k + 3 > covered {
          @push_row(offsets, u16(covered))
          covered += row_size
        }
      })
    }

    @parts.push(Part { end: @rows.size })
  }

  edit added = @parts.last_items(@tile_count)
  for tile, blocks in neighbors.patch_around(moved) { added[tile].changed = blocks }
  squared_reach.sqrt()
}

inline fn Runs.push_row(edit self, offsets: Coordinates, start: Start) {
  var row = [F32(0); row_size]
  for k in 0..row_size { row[k] = offsets[Int(start) + k] }
  @starts.push(start)
  @rows.push(row)
}

inline fn subtract(edit offsets: Coordinates, sculpt: [Vec3<F32>], neutral: [Vec3<F32>]) {
  require sculpt.size == neutral.size, sculpt.size <= tile_size

  for i, target in sculpt {
    offsets[3 * i] = target.x - neutral[i].x
    offsets[3 * i + 1] = target.y - neutral[i].y
    offsets[3 * i + 2] = target.z - neutral[i].z
  }

  offsets[3 * sculpt.size..].fill(0.0)
}

// Blends the blocks of a tile that the terms change, and returns which those are. `neutral` and
// `positions` are just the tile's.
pub simd fn Runs.blend(
  self,
  tile: Size,
  terms: [Term],
  neutral: [Vec3<F32>],
  edit positions: [Vec3<F32>],
) -> Blocks {
  require positions.size == neutral.size

  var changed: Blocks = 0
  for term in terms {
    changed |= @parts[term.shape * @tile_count + tile + 1].changed
  }

  if changed == 0 { return 0 }

  var sums = [F32(0); 3 * tile_size + row_size]
  each_block(changed, neutral.size, (start, size) => {
    flatten(edit sums[3 * start..][..3 * size], neutral[start..][..size])
  })

  @add_terms(tile, terms, edit sums)
  each_block(changed, neutral.size, (start, size) => {
    unflatten(edit positions[start..][..size], sums[3 * start..][..3 * size])
  })

  changed
}

// How many rows ahead to ask for memory.
const lookahead = 24

simd fn Runs.add_terms(self, tile: Size, terms: [Term], edit sums: Coordinates) {
  hint.no_inline()
  var first: Size = 0, end: Size = 0, weight = F32(0)
  for term in terms {
    bounds = @parts[term.shape * @tile_count + tile..][..2]
    if bounds[0].end == bounds[1].end { continue }
    @starts.prefetch(bounds[0].end)
    @starts.prefetch(bounds[0].end + 32)
    @add_rows(first, end, weight, bounds[0].end, edit sums)
    (first, end, weight) = (bounds[0].end, bounds[1].end, term.weight)
  }

  @add_rows(first, end, weight, first, edit sums)
}

inline fn Runs.add_rows(
  self,
  first: Size,
  end: Size,
  weight: F32,
  next: Size,
  edit sums: Coordinates,
) {
  rows = @rows[..end]
  starts = @starts[..end]
  for i in first..end {
    rows.prefetch(i + lookahead + (if i + lookahead >= end { next - end } else { 0 }))
    start = Int(starts[i])
    var total = [F32(0); row_size]
    for k in 0..row_size { total[k] = sums[start + k] + rows[i][k] * weight }
    for k in 0..row_size { sums[start + k] = total[k] }
  }
}

inline fn flatten(edit coordinates: [F32], vertices: [Vec3<F32>]) {
  require coordinates.size == 3 * vertices.size

  for i, vertex in vertices {
    coordinates[3 * i] = vertex.x
    coordinates[3 * i + 1] = vertex.y
    coordinates[3 * i + 2] = vertex.z
  }
}

inline fn unflatten(edit vertices: [Vec3<F32>], coordinates: [F32]) {
  require coordinates.size == 3 * vertices.size

  for i in 0..vertices.size {
    vertices[i] = vec3(coordinates[3 * i], coordinates[3 * i + 1], coordinates[3 * i + 2])
  }
}
