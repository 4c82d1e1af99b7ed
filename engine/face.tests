import random { Rng }
import vectors { vec3 }
import /tests/helpers/meshes { lifted, strip_triangles, strip_vertices }

const strip_size = 2500

// No blend gives this, so it shows which vertices have been written.
const unwritten: Vec3<F32> = vec3(-7.0, -7.0, -7.0)

// A strip of triangles, with a slider that lifts each of some vertices. It starts again from the
// same place after each `lap` vertices, and is given normals to join those if there are any.
fn strip_face(raised: [Int], lap: Size) -> Face {
  neutral = strip_vertices(strip_size, lap)
  triangles = strip_triangles(strip_size)
  var rig = if lap < strip_size {
    Rig.with_normals(neutral, triangles, List.filled(strip_size, vec3(F32(0), 0.0, 1.0)))
  } else {
    Rig(neutral, triangles)
  }

  for i, vertex in raised { _ = rig.add_slider("lift {i}", lifted(neutral, vertex)) }
  Face(Frozen.of(rig))
}

test "a blend only writes near the shapes that it or the blend before it added" (seed: u32) {
  expect_nearby_writes(seed, lap: strip_size)
}

test "with seams, a blend only writes near its shapes and the vertices joined to those" (
  seed: u32,
) {
  expect_nearby_writes(seed, lap: 1100)
}

fn expect_nearby_writes(seed: u32, lap: Size) {
  var rng = random.new(seed)
  raised = List.filled_by(rng.below(4), _ => rng.below(strip_size))
  var face = strip_face(raised, lap), moved_before = List<Int>()
  for _ in 0..4 {
    for edit value in face.values { value = [F32(0), 0.01, 1.0][rng.below(3)] }
    allowance = [F32(0), 0.1, 10.0][rng.below(3)]

    var marked = copy face
    marked.positions.fill(unwritten)
    marked.normals.fill(unwritten)
    if rng.chance(0.5) { marked.blend_in_parallel(allowance) } else { marked.blend(allowance) }

    face.blend(allowance)
    moved = raised.filter(vertex => face.positions[vertex].z != 0.0)
    for i in 0..strip_size {
      if marked.positions[i] == unwritten and marked.normals[i] == unwritten { continue }

      // A vertex shares triangles with two on each side, and blocks are written whole.
      expect (moved + moved_before).any(vertex => {
        apart = (i - vertex).abs()
        (if lap < strip_size { min(apart % lap, lap - apart % lap) } else { apart })
          < 2 + block_size
      })
    }

    moved_before = moved
  }
}

// A float from 0 to 1, which is either of any magnitude or one step from `near`.
fn any_magnitude(edit rng: Rng, near: F32) -> F32 {
  if rng.chance(0.5) { return near.nextafter(F32(rng.below(2))) }
  F32.from_bits(u32(rng.below(F32(1).bits())))
}

test "no pose gives a shape a weight that's slow to multiply by" (seed: u32) {
  var rng = random.new(seed), rig = Rig([], [])
  sliders = [rig.add_slider("smile", []), rig.add_slider("jaw", [])]
  rig.add_corrective(sliders[0], sliders[1], [])
  at = F32.from_bits(u32(1 + rng.below(F32(1).bits() - 1)))
  rig.add_in_between(sliders[0], at, [])

  var face = Face(Frozen.of(rig))
  for _ in 0..20 {
    for slider in sliders { face.set(slider, any_magnitude(edit rng, near: at)) }
    face.blend()
    for weight in face.weights { expect weight == 0.0 or weight >= 1e-19 }
  }
}
