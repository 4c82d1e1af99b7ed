// Plain blending in F64, which the package should match apart from rounding. It keeps every sculpt
// whole, works on one vertex at a time, and calls nothing of the package's.

import vectors { Vec3 }
import ./inputs { Sculpts }

pub fn blend(sculpts: Sculpts, values: [F32]) -> List<Vec3<F64>> {
  settled = sculpts.readings(values)
  List.filled_by(sculpts.neutral.size, vertex => position(sculpts, vertex, settled))
}

fn position(sculpts: Sculpts, vertex: Int, values: [F32]) -> Vec3<F64> {
  rest = sculpts.neutral[vertex].to_f64()
  var sum = rest
  for slider, value in values { sum += position_alone(sculpts, vertex, slider, value) - rest }

  for fix in sculpts.correctives {
    unfixed = sculpts.full[fix.a][vertex].to_f64() + sculpts.full[fix.b][vertex].to_f64() - rest
    sum += (fix.sculpt[vertex].to_f64() - unfixed).scale(F64(values[fix.a]) * F64(values[fix.b]))
  }

  sum
}

// Where one slider puts a vertex, which is on the line between the poses on each side of `value`.
fn position_alone(sculpts: Sculpts, vertex: Int, slider: Int, value: F64) -> Vec3<F64> {
  var path: List<(F64, Vec3<F32>)> = [
    (0.0, sculpts.neutral[vertex]),
    (1.0, sculpts.full[slider][vertex]),
  ]
  for pose in sculpts.in_betweens {
    if pose.slider == slider { path.push((F64(pose.at), pose.sculpt[vertex])) }
  }

  path.sort_by(((at, _)) => at)
  leg = path[1..].find_where(((at, _)) => value <= at) else panic("a value is at most 1")
  (start, from) = path[leg]
  (end, to) = path[leg + 1]
  from.to_f64().mix(to.to_f64(), (value - start) / (end - start))
}

// The sum of the normals of a vertex's triangles, each weighted by its area. `span` is how long it
// would be if they all had right angles and faced one way.
pub data Facing { sum: Vec3<F64> = Vec3.zero(), span: F64 = 0.0 }

pub fn facings(positions: [Vec3<F32>], triangles: [[u32; 3]]) -> List<Facing> {
  var found = List.filled(positions.size, Facing {})
  for corners in triangles {
    [a, b, c] = corners.map(corner => positions[corner].to_f64()) else panic("three corners")
    for corner in corners {
      found[corner].sum += a.cross(b) + b.cross(c) + c.cross(a)
      found[corner].span += (b - a).length() * (c - a).length()
    }
  }

  found
}
