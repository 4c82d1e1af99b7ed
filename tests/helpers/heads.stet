// Sculpts whole heads, for the tests at real size.

import random { Rng }
import vectors { Vec3 }
import /bench/scene/head { Head, Spot }
import /tests/models/inputs { Corrective, InBetween, Sculpts }

// Every third slider has an in-between, and each has correctives with the two before it.
pub fn sculpted(edit rng: Rng, model: Head, slider_count: Size) -> Sculpts {
  full = List.filled_by(slider_count, _ => pulled(edit rng, model, model.neutral))
  var sculpts = Sculpts { neutral: model.neutral, triangles: model.triangles, full }
  for slider in 0..slider_count by 3 {
    sculpt = pulled(edit rng, model, model.neutral)
    sculpts.in_betweens.push(InBetween { slider, at: 0.5, sculpt })
  }

  for a, first in sculpts.full {
    for b in max(a - 2, 0)..a {
      both = List.filled_by(first.size, i => first[i] + sculpts.full[b][i] - model.neutral[i])
      sculpts.correctives.push(Corrective { a, b, sculpt: pulled(edit rng, model, both) })
    }
  }

  sculpts
}

// Moves from a few of the vertices to a tenth of them, anywhere on the head.
fn pulled(edit rng: Rng, model: Head, mesh: [Vec3<F32>]) -> List<Vec3<F32>> {
  var sculpt = copy mesh
  (center, share) = (Spot { across: rng.float(), up: rng.float() }, 0.1 * rng.float().powi(3))
  model.pull(edit rng, edit sculpt, center, 0.0005 + share, 0.5)
  sculpt
}
