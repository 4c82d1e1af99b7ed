// Tries given normals on skin whose triangles cancel out or have no real area.

import blendshapes { Face, Rig, Triangle }
import random { Rng }
import vectors { Vec3, vec3 }
import ./helpers/checks { blend_both_ways, expect_normals_near, posed }
import ./helpers/meshes { bits, with_vertex }
import ./helpers/samples { random_vector }
import ./helpers/sheets { up }
import ./models/f64_given_normals { Skin }

// The normals of a mesh that a slider has moved along x.
fn slid(
  neutral: [Vec3<F32>],
  triangles: [Triangle],
  given: [Vec3<F32>],
  value: F32,
) -> List<Vec3<F32>> {
  var rig = Rig.with_normals(neutral, triangles, given)
  slide = rig.add_slider("slide", neutral.map(vertex => vertex + vec3(F32(1), 0.0, 0.0)))
  var face = Face(Frozen.of(rig))
  face.set(slide, value)
  blend_both_ways(edit face)
  face.normals
}

const lash: List<Vec3<F32>> = [
  vec3(0.1, 0.2, 0.3),
  vec3(1.3, 0.1, 0.4),
  vec3(1.1, 1.2, 0.7),
  vec3(0.2, 1.4, 0.1),
]

test "a two-sided strip keeps its given normals as it slides" {
  triangles: List<Triangle> = [[0, 1, 2], [0, 2, 3], [2, 1, 0], [3, 2, 0]]
  given = List.filled(4, up)
  expect bits(slid(lash, triangles, given, each(0.5, 1.0))) == bits(given)
}

test "a triangle with no real area keeps its given normals as it slides" {
  line: List<Vec3<F32>> = [vec3(0.0, 0.0, 0.0), vec3(0.1, 0.2, 0.3), vec3(0.3, 0.6, 0.9)]
  given = List.filled(3, vec3(F32(1), 0.0, 0.0))
  expect bits(slid(line, [[0, 1, 2]], given, 1.0)) == bits(given)
}

// A triangle with a base of 1, after a quarter turn about that.
fn turned_sliver(height: F32) -> Face {
  sliver: List<Vec3<F32>> = [vec3(0.0, 0.0, 0.0), vec3(1.0, 0.0, 0.0), vec3(0.0, height, 0.0)]
  rig = Rig.with_normals(sliver, [[0, 1, 2]], List.filled(3, up))
  posed(rig, with_vertex(sliver, 2, up.scale(height)))
}

test "a sliver's normals only turn if its area is over 1e-5 of its longest side's square" {
  expect_normals_near(turned_sliver(each(1e-4, 2.01e-5)), [0, 1, 2], vec3(0.0, -1.0, 0.0))
  expect bits(turned_sliver(each(1e-5, 1.99e-5)).normals) == bits(List.filled(3, up))
}

test "on any thin or two-sided skin, a slide turns no normal far" (seed: u32) {
  var rng = random.new(seed)
  scraps = Scraps(edit rng)
  shift = random_vector(edit rng, scraps.size)
  face = posed(scraps.rig(), scraps.neutral.map(vertex => vertex + shift))
  for i, normal in face.normals {
    expect normal.dot(scraps.given[i]) >= F32(10).to_radians().cos()
  }
}

test "in any pose, thin or two-sided skin has the F64 model's normals" (seed: u32) {
  var rng = random.new(seed)
  scraps = Scraps(edit rng)
  sculpt = scraps.neutral.map(vertex => vertex + random_vector(edit rng, scraps.size))
  face = posed(scraps.rig(), sculpt)
  skin = Skin(scraps.neutral, scraps.triangles, scraps.given)
  expect skin.first_wrong(face.positions, face.normals) is none
}

// Some fans of triangles, whose sides are about `size` long.
data Scraps {
  size: F32,
  neutral: List<Vec3<F32>> = [],
  triangles: List<Triangle> = [],
  given: List<Vec3<F32>> = [],
}

fn Scraps.new(edit rng: Rng) -> Scraps {
  var scraps = Scraps { size: [F32(1e-12), 0.01, 1.0, 1e7][rng.below(4)] }
  for _ in 0..rng.between(1, 8) { scraps.add_fan(edit rng) }
  rng.shuffle(edit scraps.triangles)
  scraps
}

// A fan is anything from a line to as wide as it's long. Its back, if it has one, either shares its
// vertices or has copies that are joined to them.
fn Scraps.add_fan(edit self, edit rng: Rng) {
  along = random_vector(edit rng, 1.0).normalize_or_zero().scale(@size)
  width = @size * F32(0.1.pow(9.0 * rng.float()))
  points = List.filled_by(rng.between(3, 7), i => {
    along.scale(F32(i) / 3.0 - 1.0) + random_vector(edit rng, width)
  })

  normals = points.map(_ => random_vector(edit rng, 1.0).normalize_or_zero())
  front = @add_vertices(points, normals)
  back = if rng.chance(0.5) { front } else { @add_vertices(points, normals) }
  is_two_sided = rng.chance(0.5)
  for i in 2..u32(points.size) {
    @triangles.push([front, front + i - 1, front + i])
    if is_two_sided { @triangles.push([back + i, back + i - 1, back]) }
  }
}

// Returns the number of the first.
fn Scraps.add_vertices(edit self, points: [Vec3<F32>], normals: [Vec3<F32>]) -> u32 {
  @neutral.extend(points)
  @given.extend(normals)
  u32(@neutral.size - points.size)
}

fn Scraps.rig(self) -> Rig { Rig.with_normals(@neutral, @triangles, @given) }
