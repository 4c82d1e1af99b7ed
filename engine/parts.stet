// Stores what each shape does to each tile as runs of moved vertices, and adds those to a tile.
//
// A run's coordinates are cut into rows, which each fill a vector or a few. Padding its last row
// with zeros costs less than finishing it a number at a time.

import masks
import ./floats { is_alike }
import ./packing {
  Format, Packed, Row, Streams, is_packable, nonzero_count, packing_lost_bits, row_size,
}
import ./patches { Vertices, is_marked }
import ./tiles { Blocks, block_size, blocks_per_tile, tile_size }

part proofs/parts

// The x, y and z of each of a tile's vertices, with room for a row to hang over the end.
pub const coordinate_count = 3 * tile_size + row_size
pub type Coordinates = [F32; coordinate_count]

// Where a row begins among its tile's coordinates.
pub type Start = u16 where it < 3 * tile_size

pub data Header { start: Start, format: Format }

// What one shape does to one tile. Its headers and rows begin where those of the part before
// it end. `changed` has the blocks whose positions or normals it changes.
pub data Part { headers_end: Size = 0, rows_end: Size = 0, changed: Blocks = 0 }

// A shape, by the order in which it was stored, and how much of it to add.
pub data Term { shape: Size, weight: F32 }

pub type Parts {
  pub readonly tile_count: Size,
  // An empty part, and then each shape's part of each tile.
  pub readonly list: List<Part> = [Part {}],
  // Each row has its own start, so that one loop adds many runs without a branch between them.
  pub readonly headers: List<Header> = [],
  rows: Streams = Streams(),
  // The offsets that each part was given.
  pub readonly offsets: ProofOnly<List<Coordinates>> = proof_only([[0.0; coordinate_count]]),
  // For each of those, the number of the row that has it, or -1.
  owners: ProofOnly<List<List<Int>>> = proof_only([[]]),
}
  claim @list.size > 0 and @offsets.size == @list.size and @owners.size == @list.size
  claim are_paired(@headers, @rows.packed) and @list[@list.size - 1].headers_end == @headers.size
  claim every part in @list {
    part.headers_end <= @headers.size and part.rows_end == @rows.place(part.headers_end)
  }
  claim every i in 1..@list.size {
    is_stored(
      @offsets[i],
      @owners[i],
      @headers,
      @rows.packed,
      @list[i - 1].headers_end,
      @list[i].headers_end,
    )
  }

pub fn Parts.new(tile_count: Size) -> Parts {
  claim result.tile_count == tile_count and result.list.size == 1

  Parts { tile_count }
}

pub inline fn Parts.place_of(self, shape: Size, tile: Size) -> Int {
  proved require @place(shape, tile) < @list.size

  1 + shape * @tile_count + tile
}

// Stores the next part. `moved` has each vertex with an offset that isn't zero.
pub inline fn Parts.push(edit self, offsets: Coordinates, moved: [Vertices]) {
  proved require moved.size <= blocks_per_tile, offsets.all(is_packable)
  proved require marks_every_move(moved, offsets)

  claim never panics except [packing_lost_bits]
  claim @tile_count == old @tile_count and identical(@offsets, old @offsets + [offsets])
  claim @list.size == old @list.size + 1 and @list[..@list.size - 1] == old @list

  owners = push_runs(edit @headers, edit @rows, offsets, moved)

  @list.push(Part { headers_end: @headers.size, rows_end: @rows.end })
  @offsets = proof_only(@offsets + [offsets])
  @owners = proof_only(@owners + [owners])
}

// Says which blocks the last few parts change.
pub inline fn Parts.set_changed(edit self, patch: [Blocks]) {
  proved require patch.size <= @list.size

  claim @tile_count == old @tile_count and identical(@offsets, old @offsets)
  claim @list.size == old @list.size and every i, part in @list {
    first = @list.size - patch.size
    part.changed == if i < first { (old @list)[i].changed } else { patch[i - first] }
  }

  first = @list.size - patch.size
  for i, blocks in patch { @list[first + i].changed = blocks }
}

inline fn push_runs(
  edit headers: List<Header>,
  edit rows: Streams,
  offsets: Coordinates,
  moved: [Vertices],
) -> ProofOnly<List<Int>> {
  proved require are_paired(headers, rows.packed),
    moved.size <= blocks_per_tile,
    offsets.all(is_packable)
  proved require marks_every_move(moved, offsets)

  claim never panics except [packing_lost_bits]
  claim has_grown(headers, rows, old headers, old rows)
  claim is_stored(offsets, result, headers, rows.packed, old headers.size, headers.size)

  var covered: Size = 0
  var owners: ProofOnly<List<Int>> = proof_only(range_list(0, coordinate_count).map(_ => -1))
  for block, vertices in moved {
    invariant has_grown(headers, rows, old headers, old rows)
    invariant is_stored_up_to(covered, offsets, owners, headers, rows.packed, old headers.size)
    invariant every c in covered..3 * block_size * block { offsets[c] == 0.0 }

    var left: u64 = vertices
    spec var from = 0
    while left != 0 {
      invariant is_stored_up_to(covered, offsets, owners, headers, rows.packed, old headers.size)
      invariant 0 <= from <= block_size
        and every k in 0..64 { has_bit(left, k) == (k >= from and has_bit(vertices, k)) }
      invariant every c in covered..3 * (block_size * block + from) { offsets[c] == 0.0 }

      k = masks.first_set_bit(left)
      first = 3 * (block * block_size + k)
      prove every c in covered..first { offsets[c] == 0.0 }
      if first + 3 > covered {
        start = u16(max(covered, first))
        push_row(edit headers, edit rows, edit owners, offsets, start, proof_only(old headers.size))
        covered = Int(start) + row_size
      }

      left = masks.clear_first_set_bit(left)
      spec from = k + 1
    }
  }

  owners
}

inline fn push_row(
  edit headers: List<Header>,
  edit rows: Streams,
  edit owners: ProofOnly<List<Int>>,
  offsets: Coordinates,
  start: Start,
  first: ProofOnly<Int>,
) {
  proved require are_paired(headers, rows.packed), offsets.all(is_packable)
  proved require is_stored_up_to(start, offsets, owners, headers, rows.packed, first)

  claim never panics except [packing_lost_bits]
  claim has_grown(headers, rows, old headers, old rows)
  claim is_stored_up_to(start + row_size, offsets, owners, headers, rows.packed, first)

  var row = [F32(0); row_size]
  for k in 0..row_size { row[k] = offsets[Int(start) + k] }

  // Each call packs at least one number, and the first nearly always packs them all.
  for tries in 0..row_size {
    invariant is_left(row, start, offsets, owners) and nonzero_count(row) <= row_size - tries

    spec (whole, before, packed_before) = (row, headers, rows.packed)
    format = rows.pack(edit row) else break
    headers.push(Header { start, format })
    proof owns_next_row(
      offsets, owners, before, packed_before, headers, rows.packed, first, whole, row,
    )
    owners = proof_only(with_row(owners, start, rows.packed[before.size].numbers, before.size))
  }
}

const queue_size = 128

// Adds each term's offsets in a tile, times its weight, to the sums.
//
// Many shapes have no rows in a tile. Queuing the others first takes no branch, and lets each one's
// memory be fetched while the one before it is added.
pub inline fn Parts.add_terms(self, tile: Size, terms: [Term], edit sums: Coordinates) {
  proved require @has_terms(tile, terms)

  claim never panics
  claim @is_sum(sums, old sums, tile, terms, terms.size)

  spec start = sums
  var places = [Size(0); queue_size], weights = [F32(0); queue_size]
  for number in 0..terms.size.ceil_div(queue_size) {
    invariant @is_sum(sums, start, tile, terms, min(number * queue_size, terms.size))

    // Each place in the queue stands for the terms from one of these bounds to the next.
    spec var bounds: List<Int> = [number * queue_size]
    var count: Size = 0
    for i, term in terms.chunk_up_to(number, queue_size) {
      invariant count <= i and bounds.size == count + 1 and bounds[0] == number * queue_size
      invariant @are_empty(tile, terms, bounds[count], number * queue_size + i)
      invariant every j in 0..count {
        @is_queued(tile, terms, bounds[j], bounds[j + 1], places[j], weights[j])
      }

      prove identical(term, terms[number * queue_size + i])
      place = @place_of(term.shape, tile)
      (places[count], weights[count]) = (place, term.weight)
      has_rows = @list[place - 1].headers_end != @list[place].headers_end
      count += Int(has_rows)
      spec bounds = if has_rows { bounds + [number * queue_size + i + 1] } else { bounds }
    }

    for i, place in places[..count] {
      invariant @is_sum(sums, start, tile, terms, bounds[i])

      next = @list[places[min(i + 1, count - 1)] - 1]
      for k in 0..3 { @headers.prefetch(next.headers_end + k * headers_per_line) }
      for k in 0..head_start { @rows.prefetch(next.rows_end, u8(k)) }

      spec before = sums
      @add_part(place, next.rows_end, weights[i], edit sums)
      proof adds_next_term(
        self,
        before,
        sums,
        start,
        tile,
        terms,
        bounds[i],
        bounds[i + 1],
        place,
        weights[i],
      )
    }

    proof empty_terms_add_nothing(
      self,
      sums,
      start,
      tile,
      terms,
      bounds[count],
      min((number + 1) * queue_size, terms.size),
    )
  }
}

// These say how many cache lines ahead to ask for a part's own rows, and for the next part's.
const lookahead = 16
const head_start = 4
const headers_per_line = 10

// `next` is where the next call's rows are packed.
inline fn Parts.add_part(self, place: Size, next: Size, weight: F32, edit sums: Coordinates) {
  proved require 0 < place < @list.size, weight.is_finite(), next <= 1 << 48

  claim never panics
  claim is_added(sums, old sums, @offsets[place], weight)

  before = @list[place - 1]
  headers = @headers[before.headers_end..@list[place].headers_end]
  var at = before.rows_end
  for i, header in headers {
    invariant at == @rows.place(before.headers_end + i)
    invariant is_added_up_to(
      before.headers_end + i,
      sums,
      old sums,
      @offsets[place],
      @owners[place],
      weight,
    )

    headers.prefetch(i + 3 * headers_per_line)
    @rows.prefetch(at, lookahead)
    @rows.prefetch(at + (next - before.rows_end), head_start)
    offsets = @rows.unpack(at, header.format)
    at += header.format.step

    spec so_far = sums
    add_row(edit sums, header.start, offsets, weight)
    proof adds_own_row(
      before.headers_end + i,
      sums,
      so_far,
      old sums,
      @offsets[place],
      @owners[place],
      weight,
      header.start,
      offsets,
    )
  }
}

inline fn add_row(edit sums: Coordinates, start: Start, offsets: Row, weight: F32) {
  claim is_row_added(sums, old sums, start, offsets, weight)

  var total = [F32(0); row_size]
  for k in 0..row_size { total[k] = sums[Int(start) + k] + offsets[k] * weight }
  for k in 0..row_size { sums[Int(start) + k] = total[k] }
}

// Whether each of a tile's vertices is marked if it has an offset.
pub spec fn marks_every_move(moved: [Vertices], offsets: Coordinates) -> Bool {
  every c in 0..coordinate_count { offsets[c] == 0.0 or is_marked(moved, c / 3) }
}

pub spec fn Parts.place(self, shape: Int, tile: Int) -> Int { 1 + shape * @tile_count + tile }

pub spec fn Parts.has_terms(self, tile: Int, terms: [Term]) -> Bool {
  every term in terms {
    0 < @place(term.shape, tile) < @list.size and term.weight.is_finite()
  }
}

// One of a tile's coordinates, when the first `n` terms have been added to `start` in order.
pub spec fn Parts.sum(self, tile: Int, terms: [Term], n: Int, c: Int, start: F32) -> F32 {
  if not 0 < n <= terms.size { return start }
  (term, earlier) = (terms[n - 1], @sum(tile, terms, n - 1, c, start))
  earlier + @offset(@place(term.shape, tile), c) * term.weight
}

pub spec fn Parts.offset(self, place: Int, c: Int) -> F32 {
  if 0 <= place < @offsets.size and 0 <= c < coordinate_count { @offsets[place][c] } else { 0.0 }
}

pub spec fn Parts.is_sum(
  self,
  sums: Coordinates,
  start: Coordinates,
  tile: Int,
  terms: [Term],
  n: Int,
) -> Bool {
  every c in 0..coordinate_count { is_alike(sums[c], @sum(tile, terms, n, c, start[c])) }
}
