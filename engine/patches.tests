fn spans(blocks: Blocks) -> List<(Int, Int)> {
  var found = List<(Int, Int)>()
  blocks.each((start, end) => found.push((start, end)))
  found
}

// The patch around one vertex of a strip that has 2,050 of them.
fn around(vertex: Int) -> Patch {
  strip = List.filled_by(2048, i => [u32(i), u32(i + 1), u32(i + 2)])
  Patch.around(List.filled_by(2050, i => i == vertex), strip)
}

test "a patch has a moved vertex's neighbors, and all of their triangles" {
  expect spans(around(1030).vertices) == [(1024, 1040)]
  expect spans(around(1030).triangles) == [(1008, 1024), (1024, 1040)]
  expect spans(around(1030).corners) == [(1008, 1024), (1024, 1040), (1040, 1056)]
  expect spans(around(1038).vertices) == [(1024, 1040), (1040, 1056)]
}

test "patches can be joined and cleared" {
  var patch = around(0)
  patch.add_all(around(2049))
  expect spans(patch.vertices) == [(0, 16), (2032, 2048), (2048, 2050)]
  expect spans(patch.triangles) == [(0, 16), (2016, 2032), (2032, 2048)]
  expect spans(patch.corners) == [(0, 16), (16, 32), (2016, 2032), (2032, 2048), (2048, 2050)]

  patch.clear()
  expect patch == Patch.empty(2050, 2048)
}
