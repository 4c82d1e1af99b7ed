// A cartoon head and its expressions, which stand in for an artist's files.

import blendshapes { Triangle }
import math { tau }
import vectors { Vec2, Vec3, vec2, vec3 }

// Each part is an ellipse as seen from the front, and they're listed from back to front. One that's
// off center has a mirror image.
pub table Part | x: F64 | y: F64 | width: F64 | height: F64 | rings: Int | color: [F64; 3] {
  skin         | 0.0    | 0.0    | 0.8        | 1.0         | 20         | [245.0, 190.0, 150.0]
  eye          | 0.3    | 0.2    | 0.16       | 0.12        | 1          | [255.0, 255.0, 255.0]
  pupil        | 0.29   | 0.2    | 0.07       | 0.08        | 1          | [50.0, 70.0, 90.0]
  brow         | 0.3    | 0.44   | 0.18       | 0.03        | 1          | [110.0, 65.0, 40.0]
  lips         | 0.0    | -0.45  | 0.27       | 0.07        | 3          | [215.0, 100.0, 95.0]
  mouth        | 0.0    | -0.45  | 0.23       | 0.012       | 3          | [80.0, 25.0, 35.0]
}

const spokes = 48

// How far the head is into each expression.
pub data Look { smile: F64 = 0.0, jaw: F64 = 0.0, blink: F64 = 0.0, scowl: F64 = 0.0 }

pub data Head { points: List<(Part, Vec2<F64>)> = [], triangles: List<Triangle> = [] }

pub fn Head.new() -> Head {
  var head = Head {}
  for part in Part.all {
    head.add_ellipse(part, vec2(part.x, part.y))
    if part.x != 0.0 { head.add_ellipse(part, vec2(-part.x, part.y)) }
  }

  head
}

fn Head.add_ellipse(edit self, part: Part, center: Vec2<F64>) {
  for ring in 0..=part.rings {
    first = @points.size
    for spoke in 0..spokes {
      angle = tau * F64(spoke) / F64(spokes)
      edge = vec2(part.width * angle.cos(), part.height * angle.sin())
      @points.push((part, center + edge.scale(F64(ring) / F64(part.rings))))

      (here, next) = (u32(first + spoke), u32(first + (spoke + 1) % spokes))
      if ring > 0 { @triangles.push([here - spokes, here, next]) }
      if ring > 1 { @triangles.push([here - spokes, next, next - spokes]) }
    }
  }
}

pub fn Head.sculpt(self, look: Look) -> List<Vec3<F32>> {
  @points.map(
    ((part, point)) => Vec3.of(point + pull(part, point, look), depth(point, look)).to_f32()
  )
}

// How far a look moves a point across the face.
fn pull(part: Part, point: Vec2<F64>, look: Look) -> Vec2<F64> {
  (x, y) = (point.x, point.y - part.y)
  match part {
    :skin => vec2(0.0, 0.25 * look.jaw * min(0.0, y + 0.3))
    :eye | :pupil => vec2(0.0, -look.blink * (0.9 * y + 0.03))
    :brow => vec2(0.0, 0.04 * look.smile + look.scowl * (0.4 * x.abs() - 0.2))
    :lips | :mouth => {
      grin = vec2(0.4 * x, 2.4 * x * x - 0.04)
      gape = vec2(-0.15 * x, 0.15 * y / part.height - 0.13)
      grin.scale(look.smile) + gape.scale(look.jaw)
    }
  }
}

// A dome with a nose, and cheeks that swell in a smile.
fn depth(point: Vec2<F64>, look: Look) -> F64 {
  dome = (1.05 - vec2(point.x / Part.skin.width, point.y).length_squared()).sqrt()
  nose = (-70.0 * (point - vec2(0.0, -0.1)).length_squared()).exp()
  cheek = (-30.0 * vec2(point.x.abs() - 0.42, point.y + 0.14).length_squared()).exp()
  0.6 * dome + 0.14 * nose + 0.09 * look.smile * cheek
}
