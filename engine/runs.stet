// Stores shapes as runs of moved vertices, and adds them to a mesh a tile at a time.
//
// A run's coordinates are cut into rows, which each fill a vector or a few. Padding its last row
// with zeros costs less than finishing it a number at a time.

import masks
import vectors { Vec3, vec3 }
import ./packing { Format, Streams, row_size }
import ./patches { Neighbors, Vertices }
import ./tiles { Blocks, block_size, each_bit, each_block, tile_count, tile_size }

// The x, y and z of each of a tile's vertices, with room for a row to hang over the end.
const coordinate_count = 3 * tile_size + row_size
type Coordinates = [F32; coordinate_count]

// Where a row begins among its tile's coordinates.
type Start = u16 where it < 3 * tile_size

data Header { start: Start, format: Format }

// What one shape does to one tile. Its headers and rows begin where those of the part before
// it end. `changed` has the blocks whose positions or normals it changes.
data Part { headers_end: Size = 0, rows_end: Size = 0, changed: Blocks = 0 }

// A shape, by the order in which it was stored, and how much of it to add.
pub data Term { shape: Size, weight: F32 }

// All of a rig's shapes.
pub type Runs {
  tile_count: Size,
  // An empty part, and then each shape's part of each tile.
  parts: List<Part> = [Part {}],
  // Each row has its own start, so that one loop adds many runs without a branch between them.
  headers: List<Header> = [],
  rows: Streams = Streams(),
}

pub fn Runs.new(vertex_count: Size) -> Runs { Runs { tile_count: tile_count(vertex_count) } }

inline fn Runs.place_of(self, shape: Size, tile: Size) -> Int { 1 + shape * @tile_count + tile }

// Stores the shape that takes `neutral` to `sculpt`, plus the terms. Returns the length of its
// longest offset.
pub simd fn Runs.store(
  edit self,
  neutral: [Vec3<F32>],
  sculpt: [Vec3<F32>],
  terms: [Term],
  neighbors: Neighbors,
) -> F64 {
  var offsets = [F32(0); coordinate_count], squared_reach = 0.0
  var moved = List.filled(neutral.size.ceil_div(block_size), u16(0))
  for tile in 0..@tile_count {
    subtract(
      edit offsets,
      sculpt.chunk_up_to(tile, tile_size),
      neutral.chunk_up_to(tile, tile_size),
    )
    @add_terms(tile, terms, edit offsets)

    var covered: Size = 0
    for block, edit vertices in moved.chunk_up_to(tile, 64) {
      own = offsets.chunk(block, 3 * block_size)
      vertices = masks.bitmask_x16(
        k => (own[3 * k] != 0.0) | (own[3 * k + 1] != 0.0) | (own[3 * k + 2] != 0.0)
      )
      each_bit(vertices, k => {
        offset = vec3(own[3 * k], own[3 * k + 1], own[3 * k + 2])
        squared_reach = max(squared_reach, offset.to_f64().length_squared())

        first = 3 * (block * block_size + k)
        if first + 3 > covered { covered = @push_row(offsets, u16(max(covered, first))) }
      })
    }

    @parts.push(Part { headers_end: @headers.size, rows_end: @rows.end })
  }

  edit added = @parts.last_items(@tile_count)
  for tile, blocks in neighbors.patch_around(moved) { added[tile].changed = blocks }
  squared_reach.sqrt()
}

// Returns where the row ends.
inline fn Runs.push_row(edit self, offsets: Coordinates, start: Start) -> Size {
  var row = [F32(0); row_size]
  for k in 0..row_size { row[k] = offsets[Int(start) + k] }

  // Each call packs at least one number, and the first nearly always packs them all.
  for _ in 0..row_size {
    format = @rows.pack(edit row) else break
    @headers.push(Header { start, format })
  }

  Int(start) + row_size
}

inline fn subtract(edit offsets: Coordinates, sculpt: [Vec3<F32>], neutral: [Vec3<F32>]) {
  require sculpt.size == neutral.size, sculpt.size <= tile_size

  for i, target in sculpt {
    offsets[3 * i] = target.x - neutral[i].x
    offsets[3 * i + 1] = target.y - neutral[i].y
    offsets[3 * i + 2] = target.z - neutral[i].z
  }

  offsets[3 * sculpt.size..].fill(0.0)
}

// Blends the blocks of a tile that the terms change, and returns which those are. `neutral` and
// `positions` are just the tile's.
pub simd fn Runs.blend(
  self,
  tile: Size,
  terms: [Term],
  neutral: [Vec3<F32>],
  edit positions: [Vec3<F32>],
) -> Blocks {
  require positions.size == neutral.size

  var changed: Blocks = 0
  for term in terms { changed |= @parts[@place_of(term.shape, tile)].changed }

  if changed == 0 { return 0 }

  var sums = [F32(0); coordinate_count]
  each_block(changed, neutral.size, (start, size) => {
    flatten(edit sums[3 * start..][..3 * size], neutral[start..][..size])
  })

  @add_terms(tile, terms, edit sums)
  each_block(changed, neutral.size, (start, size) => {
    unflatten(edit positions[start..][..size], sums[3 * start..][..3 * size])
  })

  changed
}

const queue_size = 128

// Many shapes have no rows in a tile. Queuing the others first takes no branch, and lets each one's
// memory be fetched while the one before it is added.
inline fn Runs.add_terms(self, tile: Size, terms: [Term], edit sums: Coordinates) {
  var places = [Size(0); queue_size], weights = [F32(0); queue_size]
  for batch in terms.chunks(queue_size) {
    var count: Size = 0
    for term in batch {
      place = @place_of(term.shape, tile)
      (places[count], weights[count]) = (place, term.weight)
      count += Int(@parts[place - 1].headers_end != @parts[place].headers_end)
    }

    for i, place in places[..count] {
      (before, before_next) = (@parts[place - 1], @parts[places[min(i + 1, count - 1)] - 1])
      for k in 0..3 {
        @headers.prefetch(before_next.headers_end + k * headers_per_line)
      }

      for k in 0..head_start { @rows.prefetch(before_next.rows_end, u8(k)) }

      headers = @headers[before.headers_end..@parts[place].headers_end]
      @add_rows(headers, before.rows_end, before_next.rows_end, weights[i], edit sums)
    }
  }
}

// These say how many cache lines ahead to ask for a part's own rows, and for the next part's.
const lookahead = 16
const head_start = 4
const headers_per_line = 10

// `first` is where these rows are packed, and `next` is where the next call's are.
inline fn Runs.add_rows(
  self,
  headers: [Header],
  first: Size,
  next: Size,
  weight: F32,
  edit sums: Coordinates,
) {
  var at = first
  for i, header in headers {
    headers.prefetch(i + 3 * headers_per_line)
    @rows.prefetch(at, lookahead)
    @rows.prefetch(at + (next - first), head_start)
    offsets = @rows.unpack(at, header.format)
    at += header.format.step

    start = Int(header.start)
    var total = [F32(0); row_size]
    for k in 0..row_size { total[k] = sums[start + k] + offsets[k] * weight }
    for k in 0..row_size { sums[start + k] = total[k] }
  }
}

inline fn flatten(edit coordinates: [F32], vertices: [Vec3<F32>]) {
  require coordinates.size == 3 * vertices.size

  for i, vertex in vertices {
    coordinates[3 * i] = vertex.x
    coordinates[3 * i + 1] = vertex.y
    coordinates[3 * i + 2] = vertex.z
  }
}

inline fn unflatten(edit vertices: [Vec3<F32>], coordinates: [F32]) {
  require coordinates.size == 3 * vertices.size

  for i in 0..vertices.size {
    vertices[i] = vec3(coordinates[3 * i], coordinates[3 * i + 1], coordinates[3 * i + 2])
  }
}
