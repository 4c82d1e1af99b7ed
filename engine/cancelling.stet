// Finds the skin whose triangles cancel out at rest, or have no real area. Rounding would decide
// its direction, so it's given none, and then its given normals are never turned.

import vectors { Vec3 }
import ./patches { Triangle }
import ./seams { leaders_at, times_in }
import ./skin { Skin, have_no_area, longest_side_squared, net_area }

// What's left of a fan's area is negligible if it's at most this share of its longest side's
// square.
const negligible_area = 1e-5

// The sum of some triangles' areas as vectors, and the square of their longest side. These are in
// F64, so that their own rounding doesn't add up, however many triangles there are.
data Fan { area: Vec3<F64> = Vec3.zero(), squared_side: F64 = 0.0 }

// Zeroes the direction of each vertex that leads no triangles, or only some that cancel.
pub fn zero_cancelled(
  edit directions: [Vec3<F32>],
  neutral: [Vec3<F32>],
  triangles: [Triangle],
  leaders: [Size],
  skin: ProofOnly<Skin>,
) {
  proved require skin.is_valid(), skin.triangles == triangles, skin.leaders == leaders
  proved require identical(skin.neutral[..], neutral), directions.size == leaders.size

  claim never panics
  claim every leader, direction in directions {
    is_cancelled = have_no_area(neutral, skin.led_by(leader, triangles.size))
    identical(direction, if is_cancelled { Vec3.zero() } else { (old directions)[leader] })
  }

  var fans = List.filled(leaders.size, Fan {})
  for i, corners in triangles {
    invariant every leader, fan in fans { fan.is_of(neutral, skin.led_by(leader, i)) }

    origin = neutral[corners[0]].to_f64()
    (u, v) = (neutral[corners[1]].to_f64() - origin, neutral[corners[2]].to_f64() - origin)
    area = u.cross(v).scale(0.5)
    squared_side = max(max(u.length_squared(), v.length_squared()), (v - u).length_squared())
    found = leaders_at(corners, leaders)
    for k in 0..3 {
      invariant every leader, fan in fans {
        fan.is_of(neutral, skin.led_by(leader, i + times_in(found, k, leader)))
      }

      leader = found[k] else continue
      fans[leader].area += area
      fans[leader].squared_side = max(fans[leader].squared_side, squared_side)
    }
  }

  for leader, fan in fans {
    if fan.area.length() <= negligible_area * fan.squared_side { directions[leader] = Vec3.zero() }
  }
}

spec fn Fan.is_of(self, mesh: [Vec3<F32>], triangles: [Triangle]) -> Bool {
  identical(@area, net_area(mesh, triangles))
    and identical(@squared_side, longest_side_squared(mesh, triangles))
}
