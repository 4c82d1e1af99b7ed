import vectors { vec3 }

fn offsets_where(is_moved: [Bool]) -> List<Vec3<F32>> {
  List.filled_by(is_moved.size, i => if is_moved[i] {
    vec3(F32(i), -1.5, 0.25)
  } else {
    Vec3.zero()
  })
}

// In a picture, each x is a vertex that moves.
fn spans(picture: Str) -> List<(Int, Int)> {
  runs = Runs.of(offsets_where(picture.bytes.map(mark => mark == 'x')))
  runs.runs.map(run => (Int(run.start), Int(run.end)))
}

test "only the moved stretches are kept, in groups of eight until the mesh ends" {
  expect spans("").is_empty() and spans("....").is_empty()
  expect spans("..xxx.......") == [(2, 10)]
  expect spans("x...x") == [(0, 5)]
  expect spans("x.......x.........") == [(0, 16)]
  expect spans("x........x") == [(0, 8), (9, 10)]
}

test "a small shape on a large mesh takes little room" {
  var dense = List.filled(10_000, Vec3<F32>.zero())
  dense[17].x = 1e-40
  dense[9_999].z = -1.0
  expect Runs.of(dense).offsets == dense[17..25] + dense[9_999..]
}

test "adding the runs is the same as adding every offset" (stretches: List<(Bool, u8)>, step: u8) {
  dense = offsets_where(stretches.flat_map(((is_moved, size)) => List.filled(size % 40, is_moved)))
  weight = F32(step) / 255.0
  before = List.filled_by(dense.size, i => vec3(F32(0.1), F32(i), -7.0))

  var after = copy before
  Runs.of(dense).add_to(edit after, weight)
  expect after == List.filled_by(dense.size, i => before[i] + dense[i].scale(weight))
}
