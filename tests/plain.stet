// Plain blending, for the package to be compared with. It keeps every sculpt whole, works on one
// vertex at a time in F64, and calls nothing of the package's.

import vectors { Vec3 }

pub data InBetween { slider: Int, at: F32, sculpt: List<Vec3<F32>> }
pub data Corrective { a: Int, b: Int, sculpt: List<Vec3<F32>> }

pub data Sculpts {
  neutral: List<Vec3<F32>>,
  triangles: List<[u32; 3]>,
  // The mesh with each slider at 1.
  full: List<List<Vec3<F32>>> = [],
  in_betweens: List<InBetween> = [],
  correctives: List<Corrective> = [],
  groups: List<List<Int>> = [],
}

// What the sliders read once they've been set to these values. A reading is an F32, and so is a
// group's total.
pub fn Sculpts.readings(self, values: [F32]) -> List<F32> {
  var found = values.map(value => if value < 1e-9 { F32(0) } else { value })
  for group in @groups {
    total = F32(group.sum(slider => F64(found[slider])))
    if total <= 1.0 { continue }
    for slider in group {
      found[slider] /= total
      if found[slider] < 1e-9 { found[slider] = 0.0 }
    }
  }

  found
}

pub fn Sculpts.blend(self, values: [F32]) -> List<Vec3<F64>> {
  settled = @readings(values)
  List.filled_by(@neutral.size, vertex => @position(vertex, settled))
}

fn Sculpts.position(self, vertex: Int, values: [F32]) -> Vec3<F64> {
  rest = @neutral[vertex].to_f64()
  var sum = rest
  for slider, value in values { sum += @position_alone(vertex, slider, value) - rest }

  for fix in @correctives {
    unfixed = @full[fix.a][vertex].to_f64() + @full[fix.b][vertex].to_f64() - rest
    sum += (fix.sculpt[vertex].to_f64() - unfixed).scale(F64(values[fix.a]) * F64(values[fix.b]))
  }

  sum
}

// Where one slider puts a vertex, which is on the line between the poses on each side of `value`.
fn Sculpts.position_alone(self, vertex: Int, slider: Int, value: F64) -> Vec3<F64> {
  var path: List<(F64, Vec3<F32>)> = [(0.0, @neutral[vertex]), (1.0, @full[slider][vertex])]
  for pose in @in_betweens {
    if pose.slider == slider { path.push((F64(pose.at), pose.sculpt[vertex])) }
  }

  path.sort_by(((at, _)) => at)
  leg = path[1..].find_where(((at, _)) => value <= at) else panic("a value is at most 1")
  (start, from) = path[leg]
  (end, to) = path[leg + 1]
  from.to_f64().mix(to.to_f64(), (value - start) / (end - start))
}

// The sum of the normals of a vertex's triangles, each weighted by its area. `span` is how long it
// would be if they all had right angles and faced one way.
pub data Facing { sum: Vec3<F64> = Vec3.zero(), span: F64 = 0.0 }

pub fn facings(positions: [Vec3<F32>], triangles: [[u32; 3]]) -> List<Facing> {
  var found = List.filled(positions.size, Facing {})
  for corners in triangles {
    [a, b, c] = corners.map(corner => positions[corner].to_f64()) else panic("three corners")
    for corner in corners {
      found[corner].sum += a.cross(b) + b.cross(c) + c.cross(a)
      found[corner].span += (b - a).length() * (c - a).length()
    }
  }

  found
}
