// Stores shapes as runs of moved vertices, and adds them to a mesh a tile at a time.
//
// A run's coordinates are cut into rows, which each fill a vector or a few. Padding its last row
// with zeros costs less than finishing it a number at a time.

import hint
import masks
import vectors { Vec3, vec3 }
import ./packing { Format, Streams, row_size }
import ./patches { Neighbors, Vertices }
import ./tiles { Blocks, block_size, each_bit, each_block, tile_count, tile_size }

// The x, y and z of each of a tile's vertices, with room for a row to hang over the end.
type Coordinates = [F32; 3 * tile_size + row_size]

// Where a row begins among its tile's coordinates.
type Start = u16 where it < 3 * tile_size

data Header { start: Start, format: Format }

// What one shape does to one tile. Its rows begin where the part before it ends.
data Part { end: Size = 0, end_word: Size = 0, changed: Blocks = 0 }

// A shape, by the order in which it was stored, and how much of it to add.
pub data Term { shape: Size, weight: F32 }

// All of a rig's shapes.
pub type Runs {
  tile_count: Size,
  // An empty part, and then each shape's part of each tile.
  parts: List<Part> = [Part {}],
  // Each row has its own start, so that one loop adds many runs without a branch between them.
  headers: List<Header> = [],
  streams: Streams = Streams(),
}

pub fn Runs.new(vertex_count: Size) -> Runs { Runs { tile_count: tile_count(vertex_count) } }

// Stores the shape that takes `neutral` to `sculpt`, plus the terms. Returns the length of its
// longest offset.
pub simd fn Runs.store(
  edit self,
  neutral: [Vec3<F32>],
  sculpt: [Vec3<F32>],
  terms: [Term],
  neighbors: Neighbors,
) -> F64 {
  var offsets = [F32(0); 3 * tile_size + row_size], squared_reach = 0.0
  var moved = List.filled(neutral.size.ceil_div(block_size), u16(0))
  for tile in 0..@tile_count {
    subtract(
      edit offsets,
      sculpt.chunk_up_to(tile, tile_size),
      neutral.chunk_up_to(tile, tile_size),
    )
    @add_terms(tile, terms, edit offsets)

    var covered: Size = 0
    for block, edit vertices in moved.chunk_up_to(tile, 64) {
      own = offsets.chunk(block, 3 * block_size)
      vertices = masks.bitmask_x16(
        k => (own[3 * k] != 0.0) | (own[3 * k + 1] != 0.0) | (own[3 * k + 2] != 0.0)
      )
      each_bit(vertices, k => {
        offset = vec3(own[3 * k], own[3 * k + 1], own[3 * k + 2])
        squared_reach = max(squared_reach, offset.to_f64().length_squared())

        first = 3 * (block * block_size + k)
        if first + 3 > covered { covered = @push_row(offsets, u16(max(covered, first))) }
      })
    }

    @parts.push(Part { end: @headers.size, end_word: @streams.end })
  }

  edit added = @parts.last_items(@tile_count)
  for tile, blocks in neighbors.patch_around(moved) { added[tile].changed = blocks }
  squared_reach.sqrt()
}

// Returns where the row ends.
inline fn Runs.push_row(edit self, offsets: Coordinates, start: Start) -> Size {
  var row = [F32(0); row_size]
  for k in 0..row_size { row[k] = offsets[Int(start) + k] }
  while @streams.pack(edit row) is some(format) { @headers.push(Header { start, format }) }
  Int(start) + row_size
}

inline fn subtract(edit offsets: Coordinates, sculpt: [Vec3<F32>], neutral: [Vec3<F32>]) {
  require sculpt.size == neutral.size, sculpt.size <= tile_size

  for i, target in sculpt {
    offsets[3 * i] = target.x - neutral[i].x
    offsets[3 * i + 1] = target.y - neutral[i].y
    offsets[3 * i + 2] = target.z - neutral[i].z
  }

  offsets[3 * sculpt.size..].fill(0.0)
}

// Blends the blocks of a tile that the terms change, and returns which those are. `neutral` and
// `positions` are just the tile's.
pub simd fn Runs.blend(
  self,
  tile: Size,
  terms: [Term],
  neutral: [Vec3<F32>],
  edit positions: [Vec3<F32>],
) -> Blocks {
  require positions.size == neutral.size

  var changed: Blocks = 0
  for term in terms {
    changed |= @parts[term.shape * @tile_count + tile + 1].changed
  }

  if changed == 0 { return 0 }

  var sums = [F32(0); 3 * tile_size + row_size]
  each_block(changed, neutral.size, (start, size) => {
    flatten(edit sums[3 * start..][..3 * size], neutral[start..][..size])
  })

  @add_terms(tile, terms, edit sums)
  each_block(changed, neutral.size, (start, size) => {
    unflatten(edit positions[start..][..size], sums[3 * start..][..3 * size])
  })

  changed
}

// How many words ahead to ask for memory.
const lookahead = 20

const queue_size = 128

simd fn Runs.add_terms(self, tile: Size, terms: [Term], edit sums: Coordinates) {
  hint.no_inline()
  var parts = [Size(0); queue_size + 1], weights = [F32(0); queue_size]
  for batch in terms.chunks(queue_size) {
    var count: Size = 0
    for term in batch {
      part = term.shape * @tile_count + tile
      (parts[count], weights[count]) = (part, term.weight)
      count += Int(@parts[part].end != @parts[part + 1].end)
    }

    for i in 0..count {
      next = @parts[parts[min(i + 1, count - 1)]]
      for k in 0..6 { @headers.prefetch(next.end + 10 * k) }
      for k in 0..lookahead { @streams.prefetch(next.end_word, u8(k)) }
      (before, part) = (@parts[parts[i]], @parts[parts[i] + 1])
      @add_rows(@headers[before.end..part.end], before.end_word, weights[i], edit sums)
    }
  }
}

simd fn Runs.add_rows(
  self,
  headers: [Header],
  first_word: Size,
  weight: F32,
  edit sums: Coordinates,
) {
  hint.no_inline()
  var word = first_word
  for header in headers {
    @streams.prefetch(word, lookahead)
    offsets = @streams.unpack(word, header.format)
    word += header.format.step

    start = Int(header.start)
    var total = [F32(0); row_size]
    for k in 0..row_size { total[k] = sums[start + k] + offsets[k] * weight }
    for k in 0..row_size { sums[start + k] = total[k] }
  }
}

inline fn flatten(edit coordinates: [F32], vertices: [Vec3<F32>]) {
  require coordinates.size == 3 * vertices.size

  for i, vertex in vertices {
    coordinates[3 * i] = vertex.x
    coordinates[3 * i + 1] = vertex.y
    coordinates[3 * i + 2] = vertex.z
  }
}

inline fn unflatten(edit vertices: [Vec3<F32>], coordinates: [F32]) {
  require coordinates.size == 3 * vertices.size

  for i in 0..vertices.size {
    vertices[i] = vec3(coordinates[3 * i], coordinates[3 * i + 1], coordinates[3 * i + 2])
  }
}
