// What the models are given: a rig's sculpts, kept whole, and what its sliders read.

import vectors { Vec3 }

pub data InBetween { slider: Int, at: F32, sculpt: List<Vec3<F32>> }
pub data Corrective { a: Int, b: Int, sculpt: List<Vec3<F32>> }

pub data Sculpts {
  neutral: List<Vec3<F32>>,
  triangles: List<[u32; 3]>,
  // The mesh with each slider at 1.
  full: List<List<Vec3<F32>>> = [],
  in_betweens: List<InBetween> = [],
  correctives: List<Corrective> = [],
  groups: List<List<Int>> = [],
}

// What the sliders read once they've been set to these values. A reading is an F32, and so is a
// group's total.
pub fn Sculpts.readings(self, values: [F32]) -> List<F32> {
  var found = values.map(value => if value < 1e-9 { F32(0) } else { value })
  for group in @groups {
    total = F32(group.sum(slider => F64(found[slider])))
    if total <= 1.0 { continue }
    for slider in group {
      found[slider] /= total
      if found[slider] < 1e-9 { found[slider] = 0.0 }
    }
  }

  found
}
