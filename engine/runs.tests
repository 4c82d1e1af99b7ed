fn offsets_where(is_moved: [Bool]) -> List<Vec3<F32>> {
  List.filled_by(is_moved.size, i => if is_moved[i] {
    vec3(F32(i), -1.5, 0.25)
  } else {
    Vec3.zero()
  })
}

fn runs_of(offsets: [Vec3<F32>]) -> Runs {
  var runs = Runs(offsets.size)
  runs.store(offsets.map(_ => Vec3<F32>.zero()), offsets, [], Neighbors(offsets.size, []))
  runs
}

// In a picture, each x is a vertex that moves.
fn row_starts(picture: Str) -> List<Int> {
  runs_of(offsets_where(picture.bytes.map(mark => mark == 'x'))).parts.headers
    .map(header => Int(header.start))
}

test "only the moved stretches are kept, in rows of 16 coordinates" {
  expect row_starts("").is_empty() and row_starts("....").is_empty()
  expect row_starts("..xxx.......") == [6]
  expect row_starts("x...x") == [0]
  expect row_starts("x....x") == [0, 16]
  expect row_starts("x........x") == [0, 27]
}

test "a small shape on a large mesh takes little room" {
  var dense = List.filled(10_000, Vec3<F32>.zero())
  dense[17].x = 1e-40
  dense[9_999].z = -1e-30
  expect runs_of(dense).parts.headers.size == 2
  expect_same_as_dense(dense, 1.0, dense.map(_ => Vec3<F32>.zero()))
}

test "adding the runs is the same as adding every offset" (stretches: List<(Bool, u8)>, step: u8) {
  dense = offsets_where(stretches.flat_map(((is_moved, size)) => List.filled(size % 40, is_moved)))
  before = List.filled_by(dense.size, i => vec3(F32(0.1), F32(i), -7.0))
  expect_same_as_dense(dense, F32(step) / 255.0, before)
}

fn expect_same_as_dense(dense: [Vec3<F32>], weight: F32, before: [Vec3<F32>]) {
  runs = runs_of(dense)
  var after = copy before
  for tile in 0..runs.parts.tile_count {
    _ = runs.blend(
      tile,
      [Term { shape: 0, weight }],
      before,
      edit after.chunk_up_to(tile, tile_size),
    )
  }

  expect after == List.filled_by(dense.size, i => before[i] + dense[i].scale(weight))
}
