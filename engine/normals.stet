// Works out the direction that a mesh's surface faces at each vertex, a tile at a time.
//
// Each tile has its own copy of every triangle that touches it, in the mesh's order, so a vertex's
// sum rounds just as it would in one pass over the whole mesh.

import vectors { Vec3, vec3 }
import ./patches { Triangle }
import ./tiles { Blocks, block_size, each_bit, each_block, tile_count, tile_size }

// A tile borrows the corners that lie in other tiles, in loans of this many vertices.
const loan_size = 8

// With this many, a vertex's point and its sum are half a page out of step on the stack. In step,
// a load from one would wait for a store to the other.
const max_borrowed = 48 * loan_size

// Four lanes for each of a tile's vertices, and then for each that it has borrowed. The spare lane
// lets one instruction load a vector or add to it.
const table_size = 4 * (tile_size + max_borrowed)
type Table = [F32; table_size]

// Where a vertex's lanes begin in a Table.
type Slot = u16 where it <= table_size - 4

// Triangles are skipped or added in groups of this many.
const group_size = 16
type Group = [[Slot; 3]; group_size]

// The blocks and the loans that some triangles have corners in.
data Corners { blocks: Blocks = 0, loans: u64 = 0 }

// As many of a tile's triangles as can borrow their corners at once, which is usually all of them.
data Batch {
  groups: List<Group> = [],
  corners: List<Corners> = [],
  loans: List<[u32; loan_size]> = [],
}

// A mesh's triangles, as the batches of each tile.
pub type Surface { tiles: List<List<Batch>> }

pub fn Surface.new(vertex_count: Size, triangles: [Triangle]) -> Surface {
  var touching = List.filled(tile_count(vertex_count), List<Triangle>())
  for corners in triangles {
    (a, b, c) = (corners[0] / tile_size, corners[1] / tile_size, corners[2] / tile_size)
    touching[a].push(corners)
    if b != a { touching[b].push(corners) }
    if c != a and c != b { touching[c].push(corners) }
  }

  Surface { tiles: List.filled_by(touching.size, tile => in_batches(tile, touching[tile])) }
}

fn in_batches(tile: Size, triangles: [Triangle]) -> List<Batch> {
  var batches = List<Batch>(), borrowed = Map<u32, Size>()
  for members in triangles.chunks(group_size) {
    // A triangle borrows two corners at most.
    if batches.is_empty() or borrowed.size + 2 * group_size > max_borrowed {
      batches.push(Batch {})
      borrowed.clear()
    }

    batches[batches.size - 1].add_group(tile, members, edit borrowed)
  }

  // A copy has no spare capacity.
  copy batches
}

// `borrowed` has the place of each vertex in the batch's loans.
fn Batch.add_group(edit self, tile: Size, members: [Triangle], edit borrowed: Map<u32, Size>) {
  // A short group is filled out with triangles that have no area.
  var group: Group = [[0; 3]; group_size], corners = Corners {}
  for i in members.size..group_size { group[i] = [u16(4 * i); 3] }

  for i, triangle in members {
    for k, vertex in triangle {
      if vertex / tile_size == tile {
        group[i][k] = u16(4 * (vertex % tile_size))
        corners.blocks |= u64(1) << (vertex % tile_size / block_size)
      } else {
        place = borrowed.get_or_insert(vertex, borrowed.size)
        @loans.grow_to(place / loan_size + 1, [vertex; loan_size])
        @loans[place / loan_size][place % loan_size] = vertex
        group[i][k] = u16(4 * (tile_size + place))
        corners.loans |= u64(1) << (place / loan_size)
      }
    }
  }

  @groups.push(group)
  @corners.push(corners)
}

// The normals of a whole mesh.
pub fn Surface.normals(self, positions: [Vec3<F32>]) -> List<Vec3<F32>> {
  var normals = List.filled(positions.size, Vec3<F32>.zero())
  for tile in 0..@tiles.size {
    edit part = normals.chunk_up_to(tile, tile_size)
    every_block = u64.max_value() >> (64 - part.size.ceil_div(block_size))
    @refresh(tile, every_block, positions, edit part)
  }

  normals
}

// Works out the normals of some of a tile's blocks, and leaves the others alone. `positions` is the
// whole mesh's, and `normals` is just the tile's.
pub simd fn Surface.refresh(
  self,
  tile: Size,
  blocks: Blocks,
  positions: [Vec3<F32>],
  edit normals: [Vec3<F32>],
) {
  if blocks == 0 { return }
  own = positions.chunk_up_to(tile, tile_size)
  var points = [F32(0); table_size], sums = [F32(0); table_size], loaded: Blocks = 0
  for batch in @tiles[tile] {
    needed = batch.corners_around(blocks)
    each_block(needed.blocks & ~loaded, own.size, (start, size) => {
      load(edit points[4 * start..][..4 * size], own[start..][..size])
    })

    loaded |= needed.blocks
    batch.borrow(needed.loans, positions, edit points)
    batch.add_areas(blocks, points, edit sums, normals)
  }

  each_block(blocks, normals.size, (start, size) => {
    normalize(edit normals[start..][..size], sums[4 * start..][..4 * size])
  })
}

// The corners of every group that touches one of the blocks.
inline fn Batch.corners_around(self, blocks: Blocks) -> Corners {
  var found = Corners {}
  for corners in @corners {
    keep = if (corners.blocks & blocks) != 0 { u64.max_value() } else { 0 }
    found.blocks |= corners.blocks & keep
    found.loans |= corners.loans & keep
  }

  found
}

inline fn load(edit lanes: [F32], positions: [Vec3<F32>]) {
  require lanes.size == 4 * positions.size

  for i, position in positions {
    lanes[4 * i] = position.x
    lanes[4 * i + 1] = position.y
    lanes[4 * i + 2] = position.z
    lanes[4 * i + 3] = 0.0
  }
}

// Copies the positions of some loans' vertices into the table.
simd fn Batch.borrow(self, loans: u64, positions: [Vec3<F32>], edit points: Table) {
  each_bit(loans, loan => {
    edit lanes = points[4 * (tile_size + loan * loan_size)..][..4 * loan_size]
    for i, vertex in @loans[loan] {
      position = positions[vertex]
      (lanes[4 * i], lanes[4 * i + 1], lanes[4 * i + 2]) = (position.x, position.y, position.z)
    }
  })
}

// Adds each triangle's normal to its corners' sums, at a length of twice the triangle's area.
// Meanwhile it fetches the memory of `normals`, at a block for every two groups.
simd fn Batch.add_areas(
  self,
  blocks: Blocks,
  points: Table,
  edit sums: Table,
  normals: [Vec3<F32>],
) {
  var unfetched = blocks
  for i, group in @groups {
    if (@corners[i].blocks & blocks) == 0 { continue }
    @groups.prefetch(i + 4)
    if i % 2 == 0 { unfetched = tiles.prefetch_first(unfetched, normals) }
    for pair in 0..group_size / 2 {
      (first, second) = (group[2 * pair], group[2 * pair + 1])
      areas = area_normals(
        pair_at(points, first[0], second[0]),
        pair_at(points, first[1], second[1]),
        pair_at(points, first[2], second[2]),
      )

      var low = [F32(0); 4], high = [F32(0); 4]
      for k in 0..4 { low[k] = areas[k] }
      for k in 0..4 { high[k] = areas[4 + k] }
      for slot in first { add(edit sums, slot, low) }
      for slot in second { add(edit sums, slot, high) }
    }
  }
}

// The lanes of two vertices, so that two triangles are worked on at once.
type Pair = [F32; 8]

inline fn pair_at(points: Table, first: Slot, second: Slot) -> Pair {
  var pair = [F32(0); 8]
  for k in 0..4 { pair[k] = points[Int(first) + k] }
  for k in 0..4 { pair[4 + k] = points[Int(second) + k] }
  pair
}

// Computes (b - a) x (c - a). The lanes are z, x and y, which takes the fewest shuffles.
inline fn area_normals(a: Pair, b: Pair, c: Pair) -> Pair {
  var u = [F32(0); 8], v = [F32(0); 8], areas = [F32(0); 8]
  for k in 0..8 { u[k] = b[k] - a[k] }
  for k in 0..8 { v[k] = c[k] - a[k] }
  (u_next, v_next) = (rotated(u), rotated(v))
  for k in 0..8 { areas[k] = u[k] * v_next[k] - u_next[k] * v[k] }
  areas
}

inline fn rotated(pair: Pair) -> Pair {
  var turned = [F32(0); 8]
  for k in 0..8 { turned[k] = pair[[1, 2, 0, 3, 5, 6, 4, 7][k]] }
  turned
}

inline fn add(edit sums: Table, slot: Slot, area: [F32; 4]) {
  var total = [F32(0); 4]
  for k in 0..4 { total[k] = sums[Int(slot) + k] + area[k] }
  for k in 0..4 { sums[Int(slot) + k] = total[k] }
}

inline fn normalize(edit normals: [Vec3<F32>], sums: [F32]) {
  require sums.size == 4 * normals.size

  for k in 0..normals.size {
    normals[k] = direction(vec3(sums[4 * k + 1], sums[4 * k + 2], sums[4 * k]))
  }
}

// Unlike Vec3.normalize, this scales the vector before it squares it. An area's square would
// overflow or vanish on a mesh in very small or very large units.
inline fn direction(vector: Vec3<F32>) -> Vec3<F32> {
  size = vector.x.abs() + vector.y.abs() + vector.z.abs()
  scaled = vector.scale(1.0 / size)
  unit = scaled.scale(1.0 / scaled.length())
  if size >= F32.smallest_normal() { unit } else { Vec3.zero() }
}
