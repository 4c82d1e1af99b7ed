import /tests/helpers/meshes { strip_triangles }
import ./tiles { blocks_per_tile, tile_size, visit_first_block }

// The changed stretches of a strip of 2,050 vertices, when some of them move.
fn around(vertices: [Int], triangle_count: Size = 2048) -> List<(Int, Int)> {
  strip = strip_triangles(triangle_count + 2)
  var moved = List.filled(129, u16(0)), found = List<(Int, Int)>()
  for vertex in vertices { moved[vertex / 16] |= u16(1) << (vertex % 16) }

  for tile, blocks in Neighbors(2050, strip).patch_around(moved) {
    first = tile * tile_size
    for k in 0..blocks_per_tile {
      if (blocks >> k) & 1 == 0 { continue }
      visit_first_block(u64(1) << k, 2050 - first, (start, size) => {
        found.push((first + start, first + start + size))
      })
    }
  }

  found
}

test "a patch has a moved vertex and its neighbors" {
  expect around([]).is_empty()
  expect around([1030]) == [(1024, 1040)]
  expect around([1038]) == [(1024, 1040), (1040, 1056)]
  expect around([1025]) == [(1008, 1024), (1024, 1040)]
  expect around([0, 2049]) == [(0, 16), (2032, 2048), (2048, 2050)]
}

test "a moved vertex is in the patch even if it has no triangles" {
  expect around([1038], triangle_count: 0) == [(1024, 1040)]
}

test "a patch reaches a neighbor in any block of a large mesh" {
  count = 1_100_000
  far = each(1024, 8191, 8192, 65_536, 1_048_576, count - 1)
  (from, to) = each((0, far), (far, 0))
  var moved = List.filled(count / 16, u16(0))
  moved[from / 16] = u16(1) << (from % 16)

  patch = Neighbors(count, [[u32(from), u32(from), u32(to)]]).patch_around(moved)
  expect patch[to / tile_size] == u64(1) << (to % tile_size / 16)
  expect patch.sum(blocks => blocks.count_ones()) == 2
}
