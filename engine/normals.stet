// Works out the direction that a mesh's surface faces at each vertex, a tile at a time.
//
// Each tile has its own copy of every triangle that touches it, in the mesh's order, so a vertex's
// sum rounds just as it would in one pass over the whole mesh.

import masks
import vectors { Vec3, vec3 }
import ./patches { Triangle, are_within }
import ./plain
import ./tiles {
  Blocks, block_size, blocks_per_tile, tile_count, tile_size, visit_first_block, with_bit,
}

part proofs/batches, proofs/areas

// A tile borrows the corners that lie in other tiles, in loans of this many vertices.
const loan_size = 8

// With this many, a vertex's point and its sum are half a page out of step on the stack. In step,
// a load from one would wait for a store to the other.
const max_borrowed = 48 * loan_size

// Four lanes for each of a tile's vertices, and then for each that it has borrowed. The spare lane
// lets one instruction load a vector or add to it.
const table_size = 4 * (tile_size + max_borrowed)
type Table = [F32; table_size]

// Where a vertex's lanes begin in a Table.
type Slot = u16 where it <= table_size - 4

// Triangles are skipped or added in bundles of this many.
const bundle_size = 16
type Bundle = [[Slot; 3]; bundle_size]

// The blocks and the loans that some triangles have corners in.
data Corners { blocks: Blocks = 0, loans: u64 = 0 }

// As many of a tile's triangles as can borrow their corners at once, which is usually all of them.
data Batch {
  bundles: List<Bundle> = [],
  corners: List<Corners> = [],
  loans: List<[u32; loan_size]> = [],
  // How many of the tile's bundles come before these, and the vertex at each place in the loans.
  first: ProofOnly<Size>,
  lent: ProofOnly<List<u32>> = proof_only([]),
}

// A mesh's triangles, as the batches of each tile.
pub type Surface {
  batches_by_tile: List<List<Batch>>,
  pub readonly vertex_count: ProofOnly<Size>,
  pub readonly triangles: ProofOnly<List<Triangle>>,
}
  claim @batches_by_tile.size == @vertex_count.ceil_div(tile_size)
  claim every tile, batches in @batches_by_tile {
    own = Tile {
      number: tile,
      vertex_count: @vertex_count,
      triangles: touching(@triangles, @triangles.size, tile),
    }

    own.is_valid() and are_batches(batches, own, own.triangles.size.ceil_div(bundle_size))
  }

pub fn Surface.new(vertex_count: Size, triangles: [Triangle]) -> Surface {
  proved require are_within(triangles, vertex_count)

  claim never panics
  claim result.vertex_count == vertex_count and result.triangles == triangles

  var triangles_by_tile = List.filled(tile_count(vertex_count), List<Triangle>())
  for i, corners in triangles {
    invariant every tile, own in triangles_by_tile { own == touching(triangles, i, tile) }

    (a, b, c) = (corners[0] / tile_size, corners[1] / tile_size, corners[2] / tile_size)
    triangles_by_tile[a].push(corners)
    if b != a { triangles_by_tile[b].push(corners) }
    if c != a and c != b { triangles_by_tile[c].push(corners) }
  }

  var batches_by_tile = List<List<Batch>>()
  for tile, own in triangles_by_tile {
    invariant batches_by_tile.size == tile and every number, batches in batches_by_tile {
      are_batches(
        batches,
        Tile { number, vertex_count, triangles: triangles_by_tile[number] },
        triangles_by_tile[number].size.ceil_div(bundle_size),
      )
    }

    batches_by_tile.push(in_batches(tile, own, proof_only(vertex_count)))
  }

  Surface {
    batches_by_tile,
    vertex_count: proof_only(vertex_count),
    triangles: proof_only(triangles),
  }
}

fn in_batches(tile: Size, triangles: [Triangle], vertex_count: ProofOnly<Size>) -> List<Batch> {
  spec own = Tile { number: tile, vertex_count, triangles }
  proved require own.is_valid()

  claim never panics
  claim are_batches(result, own, triangles.size.ceil_div(bundle_size))

  var batches = List<Batch>(), borrowed = Map<u32, Size>()
  for number in 0..triangles.size.ceil_div(bundle_size) {
    invariant are_batches(batches, own, number)

    // A triangle borrows two corners at most.
    if batches.is_empty() or borrowed.size + 2 * bundle_size > max_borrowed {
      batches.push(Batch { first: proof_only(number) })
      borrowed.clear()
    }

    members = triangles.chunk_up_to(number, bundle_size)
    batches[batches.size - 1].add_bundle(tile, members, edit borrowed, proof_only(own))
  }

  // A copy has no spare capacity.
  copy batches
}

// `borrowed` has the place of each vertex in the batch's loans.
fn Batch.add_bundle(
  edit self,
  tile: Size,
  members: [Triangle],
  edit borrowed: Map<u32, Size>,
  own: ProofOnly<Tile>,
) {
  spec start = bundle_size * (old self).end()
  proved require own.is_valid(), own.number == tile, @is_of(own), are_places(borrowed, @lent)
  proved require start < own.triangles.size, borrowed.size + 2 * bundle_size <= max_borrowed
  proved require members == own.triangles[start..min(start + bundle_size, own.triangles.size)]

  claim never panics
  claim @is_of(own) and are_places(borrowed, @lent)
  claim @first == old @first and @bundles.size == old @bundles.size + 1

  // A short bundle is filled out with triangles whose areas go to sums that are never read.
  var bundle: Bundle = [[0; 3]; bundle_size], corners = Corners {}
  for i in members.size..bundle_size { bundle[i] = [u16(4 * (tile_size + i)); 3] }

  for i, triangle in members {
    invariant every j in 0..i { are_slots(bundle[j], members[j], tile, @lent, corners) }

    bundle[i] = slots_for(triangle, tile, edit corners, edit @loans, edit borrowed, edit @lent, own)
  }

  prove every b in 0..@bundles.size {
    is_bundle(@bundles[b], @corners[b], @first + b, own, @lent)
  } by {
    bundle_stays(@bundles[b], @corners[b], @first + b, own, old @lent, @lent)
  }

  @bundles.push(bundle)
  @corners.push(corners)
}

inline fn slots_for(
  triangle: Triangle,
  tile: Size,
  edit corners: Corners,
  edit loans: List<[u32; loan_size]>,
  edit borrowed: Map<u32, Size>,
  edit lent: ProofOnly<List<u32>>,
  own: ProofOnly<Tile>,
) -> [Slot; 3] {
  proved require own.number == tile, own.has(triangle), lent.size + 2 <= max_borrowed
  proved require are_loans(loans, lent, own), are_places(borrowed, lent), corners.are_in(own, lent)

  claim never panics
  claim are_loans(loans, lent, own) and are_places(borrowed, lent) and corners.are_in(own, lent)
  claim (old lent).is_prefix_of(lent)
    and lent.size <= old lent.size + 2
    and corners.has_all(old corners)
  claim are_slots(result, triangle, tile, lent, corners)

  var slots: [Slot; 3] = [0; 3]
  for k, vertex in triangle {
    invariant lent.size <= old lent.size + borrowed_by(triangle, k, tile)

    if vertex / tile_size == tile {
      slots[k] = u16(4 * (vertex % tile_size))
      corners.blocks = with_bit(corners.blocks, vertex % tile_size / block_size)
    } else {
      place = lend(vertex, edit loans, edit borrowed, edit lent, own)
      slots[k] = u16(4 * (tile_size + place))
      corners.loans = with_bit(corners.loans, place / loan_size)
    }
  }

  slots
}

// Returns a vertex's place in the loans, and adds it if it has none.
inline fn lend(
  vertex: u32,
  edit loans: List<[u32; loan_size]>,
  edit borrowed: Map<u32, Size>,
  edit lent: ProofOnly<List<u32>>,
  own: ProofOnly<Tile>,
) -> Size {
  proved require are_loans(loans, lent, own), are_places(borrowed, lent)
  proved require vertex < own.vertex_count, lent.size < max_borrowed

  claim never panics
  claim are_loans(loans, lent, own) and are_places(borrowed, lent)
  claim (old lent).is_prefix_of(lent) and lent.size <= old lent.size + 1
  claim result < lent.size and lent[result] == vertex

  place = borrowed.get_or_insert(vertex, borrowed.size)
  loans.grow_to(place / loan_size + 1, [vertex; loan_size])
  loans[place / loan_size][place % loan_size] = vertex
  lent = proof_only(if place == lent.size { lent + [vertex] } else { lent })
  place
}

// The normals of a whole mesh.
pub fn Surface.normals(self, positions: [Vec3<F32>]) -> List<Vec3<F32>> {
  proved require positions.size == @vertex_count

  claim never panics
  claim result.size == positions.size
  claim every i, normal in result { identical(normal, plain.normal(positions, @triangles, i)) }

  var normals = List.filled(positions.size, Vec3<F32>.zero())
  for tile in 0..@batches_by_tile.size {
    edit part = normals.chunk_up_to(tile, tile_size)
    @refresh(tile, every_block(part.size), positions, edit part)
  }

  normals
}

fn every_block(size: Size) -> Blocks {
  require 0 < size <= tile_size

  claim every k in 0..blocks_per_tile { has_bit(result, k) == (k * block_size < size) }

  u64.max_value() >> (blocks_per_tile - size.ceil_div(block_size))
}

// Works out the normals of some of a tile's blocks, and leaves the others alone. `positions` is the
// whole mesh's, and `normals` is just the tile's.
pub simd fn Surface.refresh(
  self,
  tile: Size,
  blocks: Blocks,
  positions: [Vec3<F32>],
  edit normals: [Vec3<F32>],
) {
  proved require positions.size == @vertex_count, tiles.is_tile(tile, normals.size, positions.size)
  proved require tiles.are_blocks_of(blocks, normals.size)

  claim never panics
  claim never allocates
  claim every i, normal in normals {
    identical(
      normal,
      if has_bit(blocks, i / block_size) {
        plain.normal(positions, @triangles, tile * tile_size + i)
      } else {
        (old normals)[i]
      },
    )
  }

  if blocks == 0 { return }
  own = positions.chunk_up_to(tile, tile_size)
  spec triangles = touching(@triangles, @triangles.size, tile)
  spec job = Job {
    tile: Tile { number: tile, vertex_count: positions.size, triangles },
    positions,
    blocks,
  }

  prove are_batches(@batches_by_tile[tile], job.tile, triangles.size.ceil_div(bundle_size))

  var points = [F32(0); table_size], sums = [F32(0); table_size], loaded: Blocks = 0
  for i, batch in @batches_by_tile[tile] {
    invariant job.is_summed(sums, bundle_size * bundles_before(@batches_by_tile[tile], i))
    invariant are_loaded(points, loaded, own)

    needed = batch.corners_around(blocks, proof_only(job.tile))
    missing = needed.blocks & ~loaded

    load(edit points, missing, own)
    loaded |= needed.blocks

    batch.borrow(needed.loans, positions, edit points, proof_only(job.tile))
    proof points_are_ready(job, batch, needed, loaded, points)
    batch.add_areas(blocks, points, edit sums, normals, proof_only(job))
  }

  prove every i in 0..normals.size {
    if has_bit(blocks, i / block_size) {
      identical(
        sum_in(sums, i),
        plain.area_sum(positions, @triangles, @triangles.size, tile * tile_size + i),
      )
    }
  } by {
    others_add_nothing(positions, @triangles, @triangles.size, tile * tile_size + i)
    padding_adds_nothing(
      positions,
      triangles,
      bundle_size * triangles.size.ceil_div(bundle_size),
      tile * tile_size + i,
    )
  }

  normalize(edit normals, blocks, sums)
}

// The corners of every bundle that touches one of the blocks.
inline fn Batch.corners_around(self, blocks: Blocks, tile: ProofOnly<Tile>) -> Corners {
  proved require @is_of(tile)

  claim result.are_in(tile, @lent)
  claim every corners in @corners { corners.blocks & blocks == 0 or result.has_all(corners) }

  var found = Corners {}
  for i, corners in @corners {
    invariant every j in 0..i {
      @corners[j].blocks & blocks == 0 or found.has_all(@corners[j])
    }

    keep = if (corners.blocks & blocks) != 0 { u64.max_value() } else { 0 }
    found.blocks |= corners.blocks & keep
    found.loans |= corners.loans & keep
  }

  found
}

// Copies the positions of some of a tile's blocks into the table.
inline fn load(edit points: Table, blocks: Blocks, own: [Vec3<F32>]) {
  proved require own.size <= tile_size, tiles.are_blocks_of(blocks, own.size)

  claim never panics
  claim every i, position in own {
    identical(
      point_in(points, i),
      if has_bit(blocks, i / block_size) { position } else { point_in(old points, i) },
    )
  }

  var left = blocks
  while left != 0 {
    invariant tiles.is_rest_of(left, blocks) and every i, position in own {
      identical(
        point_in(points, i),
        if tiles.is_done(i, left, blocks) { position } else { point_in(old points, i) },
      )
    }

    visit_first_block(left, own.size, (start, size) => {
      load_block(edit points[4 * start..][..4 * size], own[start..][..size])
    })

    left = masks.clear_first_set_bit(left)
  }
}

inline fn load_block(edit lanes: [F32], positions: [Vec3<F32>]) {
  require lanes.size == 4 * positions.size

  claim every i, position in positions {
    identical(position, vec3(lanes[4 * i], lanes[4 * i + 1], lanes[4 * i + 2]))
  }

  for i, position in positions {
    lanes[4 * i] = position.x
    lanes[4 * i + 1] = position.y
    lanes[4 * i + 2] = position.z
    lanes[4 * i + 3] = 0.0
  }
}

// Copies the positions of some loans' vertices into the table.
simd fn Batch.borrow(
  self,
  loans: u64,
  positions: [Vec3<F32>],
  edit points: Table,
  tile: ProofOnly<Tile>,
) {
  proved require are_loans(@loans, @lent, tile), positions.size == tile.vertex_count
  proved require every k in 0..64 {
    if has_bit(loans, k) { k < @loans.size }
  }

  claim never panics
  claim every i in 0..tile_size { identical(point_in(points, i), point_in(old points, i)) }
  claim every place, vertex in @lent {
    if has_bit(loans, place / loan_size) {
      identical(point_in(points, tile_size + place), plain.at(positions, vertex))
    }
  }

  var left = loans
  while left != 0 {
    invariant tiles.is_rest_of(left, loans)
    invariant every place, vertex in @lent {
      if has_bit(loans, place / loan_size) and not has_bit(left, place / loan_size) {
        identical(point_in(points, tile_size + place), plain.at(positions, vertex))
      }
    }

    loan = masks.first_set_bit(left)
    spec (before, first) = (points, tile_size + loan * loan_size)
    load_loan(
      edit points[4 * (tile_size + loan * loan_size)..][..4 * loan_size],
      @loans[loan],
      positions,
    )
    prove every i in 0..tile_size + max_borrowed {
      identical(
        point_in(points, i),
        if first <= i < first + loan_size {
          positions[@loans[loan][i - first]]
        } else {
          point_in(before, i)
        },
      )
    }

    left = masks.clear_first_set_bit(left)
  }
}

inline fn load_loan(edit lanes: [F32], vertices: [u32; loan_size], positions: [Vec3<F32>]) {
  require lanes.size == 4 * loan_size
  proved require every vertex in vertices { vertex < positions.size }

  claim never panics
  claim every i, vertex in vertices {
    identical(positions[vertex], vec3(lanes[4 * i], lanes[4 * i + 1], lanes[4 * i + 2]))
  }

  for i, vertex in vertices {
    position = positions[vertex]
    (lanes[4 * i], lanes[4 * i + 1], lanes[4 * i + 2]) = (position.x, position.y, position.z)
  }
}

// Adds each triangle's normal to its corners' sums, at a length of twice the triangle's area.
// Meanwhile it fetches the memory of `normals`, at a block for every two bundles.
simd fn Batch.add_areas(
  self,
  blocks: Blocks,
  points: Table,
  edit sums: Table,
  normals: [Vec3<F32>],
  job: ProofOnly<Job>,
) {
  proved require job.blocks == blocks, @is_of(job.tile), job.is_ready(self, points)
  proved require job.is_summed(sums, bundle_size * @first)

  claim never panics
  claim job.is_summed(sums, bundle_size * @end())

  var unfetched = blocks
  for i, bundle in @bundles {
    if (@corners[i].blocks & blocks) == 0 {
      proof skips_bundle(job, bundle, @corners[i], @first + i, @lent, sums, bundle_size)
      continue
    }

    @bundles.prefetch(i + 4)
    if i % 2 == 0 { unfetched = tiles.prefetch_first(unfetched, normals) }
    for pair in 0..bundle_size / 2 {
      invariant job.is_summed(sums, bundle_size * (@first + i) + 2 * pair)

      spec number = bundle_size * (@first + i) + 2 * pair
      (first, second) = (bundle[2 * pair], bundle[2 * pair + 1])
      prove job.stands_for(number, first, points) and job.stands_for(number + 1, second, points)
      (low, high) = areas_of(first, second, points)

      add_to_corners(edit sums, first, low)
      spec between = sums
      add_to_corners(edit sums, second, high)
      proof adds_triangle(job, number + 1, second, points, between, sums)
    }
  }
}

inline fn areas_of(first: [Slot; 3], second: [Slot; 3], points: Table) -> ([F32; 4], [F32; 4]) {
  proved require are_aligned(first), are_aligned(second)

  claim identical(vector_of(result.0), area_in(points, first))
  claim identical(vector_of(result.1), area_in(points, second))

  areas = area_normals(
    pair_at(points, first[0], second[0]),
    pair_at(points, first[1], second[1]),
    pair_at(points, first[2], second[2]),
  )

  var low = [F32(0); 4], high = [F32(0); 4]
  for k in 0..4 { low[k] = areas[k] }
  for k in 0..4 { high[k] = areas[4 + k] }
  (low, high)
}

inline fn add_to_corners(edit sums: Table, slots: [Slot; 3], area: [F32; 4]) {
  proved require are_aligned(slots)

  claim has_area(sums, old sums, slots, vector_of(area))

  add(edit sums, slots[0], area)
  add(edit sums, slots[1], area)
  add(edit sums, slots[2], area)
}

// The lanes of two vertices, so that two triangles are worked on at once.
type Pair = [F32; 8]

inline fn pair_at(points: Table, first: Slot, second: Slot) -> Pair {
  claim every k in 0..8 {
    identical(result[k], if k < 4 { points[first + k] } else { points[second + k - 4] })
  }

  var pair = [F32(0); 8]
  for k in 0..4 { pair[k] = points[Int(first) + k] }
  for k in 0..4 { pair[4 + k] = points[Int(second) + k] }
  pair
}

// Computes (b - a) x (c - a). The lanes are z, x and y, which takes the fewest shuffles.
inline fn area_normals(a: Pair, b: Pair, c: Pair) -> Pair {
  claim every half in 0..2 {
    (origin, k) = (half_of(a, half), 4 * half)
    identical(
      vec3(result[k + 1], result[k + 2], result[k]),
      (half_of(b, half) - origin).cross(half_of(c, half) - origin),
    )
  }

  var u = [F32(0); 8], v = [F32(0); 8], areas = [F32(0); 8]
  for k in 0..8 { u[k] = b[k] - a[k] }
  for k in 0..8 { v[k] = c[k] - a[k] }
  (u_next, v_next) = (rotated(u), rotated(v))
  for k in 0..8 { areas[k] = u[k] * v_next[k] - u_next[k] * v[k] }
  areas
}

inline fn rotated(pair: Pair) -> Pair {
  var turned = [F32(0); 8]
  for k in 0..8 { turned[k] = pair[[1, 2, 0, 3, 5, 6, 4, 7][k]] }
  turned
}

inline fn add(edit sums: Table, slot: Slot, area: [F32; 4]) {
  proved require slot % 4 == 0

  claim every i in 0..tile_size {
    identical(
      sum_in(sums, i),
      if slot == 4 * i { sum_in(old sums, i) + vector_of(area) } else { sum_in(old sums, i) },
    )
  }

  var total = [F32(0); 4]
  for k in 0..4 { total[k] = sums[Int(slot) + k] + area[k] }
  for k in 0..4 { sums[Int(slot) + k] = total[k] }
}

inline fn normalize(edit normals: [Vec3<F32>], blocks: Blocks, sums: Table) {
  proved require normals.size <= tile_size, tiles.are_blocks_of(blocks, normals.size)

  claim never panics
  claim every i, normal in normals {
    identical(
      normal,
      if has_bit(blocks, i / block_size) { plain.unit(sum_in(sums, i)) } else { (old normals)[i] },
    )
  }

  var left = blocks
  while left != 0 {
    invariant tiles.is_rest_of(left, blocks) and every i, normal in normals {
      identical(
        normal,
        if tiles.is_done(i, left, blocks) { plain.unit(sum_in(sums, i)) } else { (old normals)[i] },
      )
    }

    visit_first_block(left, normals.size, (start, size) => {
      normalize_block(edit normals[start..][..size], sums[4 * start..][..4 * size])
    })

    left = masks.clear_first_set_bit(left)
  }
}

inline fn normalize_block(edit normals: [Vec3<F32>], sums: [F32]) {
  require sums.size == 4 * normals.size

  claim every k, normal in normals {
    identical(normal, plain.unit(vec3(sums[4 * k + 1], sums[4 * k + 2], sums[4 * k])))
  }

  for k in 0..normals.size {
    normals[k] = direction(vec3(sums[4 * k + 1], sums[4 * k + 2], sums[4 * k]))
  }
}

// Unlike Vec3.normalize, this scales the vector before it squares it. An area's square would
// overflow or vanish on a mesh in very small or very large units.
pub inline fn direction(vector: Vec3<F32>) -> Vec3<F32> {
  claim identical(result, plain.unit(vector))

  size = vector.x.abs() + vector.y.abs() + vector.z.abs()
  scaled = vector.scale(1.0 / size)
  unit = scaled.scale(1.0 / scaled.length())
  if size >= F32.smallest_normal() { unit } else { Vec3.zero() }
}
