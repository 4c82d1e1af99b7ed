// The plain way to shade a face with given normals. It compares each vertex with all of the others,
// turns a normal by an axis and an angle in F64, and calls nothing of the package's.

import vectors { Vec3 }
import /tests/helpers/meshes { bits }
import ./f32_blend

pub type Skin {
  neutral: List<Vec3<F32>>,
  triangles: List<[u32; 3]>,
  given: List<Vec3<F32>>,
  // The first vertex that each is joined to, which may be itself.
  pub readonly firsts: List<Int>,
}

pub fn Skin.new(neutral: [Vec3<F32>], triangles: [[u32; 3]], given: [Vec3<F32>]) -> Skin {
  firsts = List.filled_by(neutral.size, vertex => {
    for other in 0..vertex {
      if neutral[other] == neutral[vertex] and given[other] == given[vertex] { return other }
    }

    vertex
  })

  Skin { neutral, triangles, given, firsts }
}

// The first vertex whose normal isn't the one that these positions call for.
pub fn Skin.first_wrong(self, positions: [Vec3<F32>], normals: [Vec3<F32>]) -> Int? {
  (rest, present) = (@directions(@neutral), @directions(positions))
  cancelled = @cancelled()
  for i, given in @given {
    if cancelled[i] {
      if bits([normals[i]]) != bits([given]) { return i }
    } else if not is_right(normals[i], given, rest[i], present[i]) {
      return i
    }
  }

  none
}

// Whether each vertex's triangles cancel out or have no real area at rest.
fn Skin.cancelled(self) -> List<Bool> {
  var areas = List.filled(@neutral.size, Vec3<F64>.zero()), sides = List.filled(@neutral.size, 0.0)
  for corners in @triangles {
    [a, b, c] = corners.map(corner => @neutral[corner].to_f64()) else panic("three corners")
    for first in Set.of(corners.map(corner => @firsts[corner])) {
      areas[first] += (b - a).cross(c - b) / 2.0
      for side in [b - a, c - b, a - c] { sides[first] = max(sides[first], side.length()) }
    }
  }

  @firsts.map(first => areas[first].length() <= 1e-5 * sides[first].powi(2))
}

fn Skin.directions(self, positions: [Vec3<F32>]) -> List<Vec3<F32>> {
  var sums = List.filled(positions.size, Vec3<F32>.zero())
  for corners in @triangles {
    origin = positions[corners[0]]
    area = (positions[corners[1]] - origin).cross(positions[corners[2]] - origin)
    for first in Set.of(corners.map(corner => @firsts[corner])) { sums[first] += area }
  }

  @firsts.map(first => f32_blend.unit(sums[first]))
}

fn is_right(normal: Vec3<F32>, given: Vec3<F32>, rest: Vec3<F32>, present: Vec3<F32>) -> Bool {
  if rest == present or rest == Vec3.zero() or present == Vec3.zero() {
    return bits([normal]) == bits([given])
  }

  axis = rest.to_f64().cross(present.to_f64())
  angle = axis.length().atan2(rest.to_f64().dot(present.to_f64()))
  if angle.to_degrees() > 178.9999 and normal == present { return true }
  if angle.to_degrees() > 179.0001 { return false }

  // As the directions come to oppose each other, their roundings tip the axis further.
  tolerance = 1e-6 / (angle / 2.0).cos()
  expected = rotated(given.to_f64(), axis.normalize_or_zero(), angle).normalize_or_zero()
  (normal.to_f64() - expected).length() <= tolerance and normal.to_f64().length().is_near(1.0, 1e-6)
}

fn rotated(vector: Vec3<F64>, axis: Vec3<F64>, angle: F64) -> Vec3<F64> {
  along = axis.scale(axis.dot(vector))
  along + (vector - along).scale(angle.cos()) + axis.cross(vector).scale(angle.sin())
}
