// Plain blending in F32, which rounds just as the package should. It keeps every shape whole, takes
// one vertex or triangle at a time, and calls nothing of the package's.

import vectors { Vec3 }
import ./inputs { Sculpts }

pub data Blend { positions: List<Vec3<F32>>, normals: List<Vec3<F32>>, added: Int, skipped: Int }

data Shape { offsets: List<Vec3<F32>>, weight: F32 }

// The shapes are added in the order of the sliders, then the in-betweens, then the correctives.
pub fn blend(sculpts: Sculpts, values: [F32], allowance: F32) -> Blend {
  in_use = shapes(sculpts, sculpts.readings(values)).filter(shape => shape.weight != 0.0)
  skipped = faintest(in_use, longest(sculpts.neutral), allowance)

  var positions = copy sculpts.neutral
  for i, shape in in_use {
    if skipped.has(i) { continue }
    for vertex, offset in shape.offsets { positions[vertex] += offset.scale(shape.weight) }
  }

  Blend {
    normals: normals(positions, sculpts.triangles),
    positions,
    added: in_use.size - skipped.size,
    skipped: skipped.size,
  }
}

fn shapes(sculpts: Sculpts, values: [F32]) -> List<Shape> {
  full = sculpts.full.map(sculpt => trimmed(minus(sculpt, sculpts.neutral)))
  var found = List<Shape>()
  for slider, offsets in full {
    found.push(Shape { offsets, weight: fade(sculpts, slider, 1.0, values[slider]) })
  }

  for pose in sculpts.in_betweens {
    weight = fade(sculpts, pose.slider, pose.at, values[pose.slider])
    found.push(Shape { offsets: trimmed(minus(pose.sculpt, sculpts.neutral)), weight })
  }

  for fix in sculpts.correctives {
    both = minus(fix.sculpt, sculpts.neutral)
    offsets = trimmed(minus(minus(both, full[min(fix.a, fix.b)]), full[max(fix.a, fix.b)]))
    found.push(Shape { offsets, weight: values[fix.a] * values[fix.b] })
  }

  found
}

// The weight of a slider's pose at `peak`.
fn fade(sculpts: Sculpts, slider: Int, peak: F32, value: F32) -> F32 {
  stops =
    sculpts.in_betweens.filter_map(pose => if pose.slider == slider { some(pose.at) } else { none })
  low = stops.filter(at => at < peak).max() else 0.0
  high = stops.filter(at => at > peak).min() else 1.0
  if value == peak { return 1.0 }
  max(0.0, if value < peak { (value - low) / (peak - low) } else { (high - value) / (high - peak) })
}

fn faintest(in_use: [Shape], extent: F64, allowance: F64) -> List<Int> {
  distances = in_use.map(shape => F64(shape.weight) * longest(shape.offsets))
  var farthest = extent
  for distance in distances { farthest += distance }
  one_rounding = F64(F32.epsilon()) * (farthest + F64(F32.smallest_normal()))
  budget = allowance - 2.0 * F64(in_use.size + 1) * one_rounding

  var skipped = List<Int>(), total = 0.0
  for i in distances.sorted_indexes((a, b) => a < b) {
    total += distances[i]
    if budget > 0.0 and total <= budget { skipped.push(i) }
  }

  skipped
}

fn normals(positions: [Vec3<F32>], triangles: [[u32; 3]]) -> List<Vec3<F32>> {
  var sums = List.filled(positions.size, Vec3<F32>.zero())
  for corners in triangles {
    origin = positions[corners[0]]
    area = (positions[corners[1]] - origin).cross(positions[corners[2]] - origin)
    for corner in corners { sums[corner] += area }
  }

  sums.map(unit)
}

pub fn unit(sum: Vec3<F32>) -> Vec3<F32> {
  size = sum.x.abs() + sum.y.abs() + sum.z.abs()
  scaled = sum.scale(1.0 / size)
  if size >= F32.smallest_normal() { scaled.scale(1.0 / scaled.length()) } else { Vec3.zero() }
}

fn minus(a: [Vec3<F32>], b: [Vec3<F32>]) -> List<Vec3<F32>> {
  List.filled_by(a.size, i => a[i] - b[i])
}

fn trimmed(offsets: [Vec3<F32>]) -> List<Vec3<F32>> {
  limit = 1e-12 * longest(offsets)
  offsets.map(offset => offset.map(x => if F64(x).abs() < limit { 0.0 } else { x }))
}

fn longest(vectors: [Vec3<F32>]) -> F64 {
  var squared = 0.0
  for vector in vectors { squared = max(squared, vector.to_f64().length_squared()) }
  squared.sqrt()
}
