// Plain blending, for the package to be compared with. It keeps every sculpt whole, works on one
// vertex at a time in F64, and calls nothing of the package's.

import vectors { Vec3 }

pub data Sculpts {
  neutral: List<Vec3<F32>>,
  // The mesh with each slider at 1.
  full: List<List<Vec3<F32>>> = [],
}

pub fn Sculpts.blend(self, values: [F32]) -> List<Vec3<F64>> {
  List.filled_by(@neutral.size, vertex => @position(vertex, values))
}

fn Sculpts.position(self, vertex: Int, values: [F32]) -> Vec3<F64> {
  rest = @neutral[vertex].to_f64()
  var sum = rest
  for slider, value in values {
    sum += (@full[slider][vertex].to_f64() - rest).scale(F64(value))
  }

  sum
}
