// Checks that a blend is no slower for skipping its only shape. It's run by test/optimized.sh.

import blendshapes { Face, Rig }
import random
import /bench/scene/head { Head, Spot }
import /tests/helpers/timing { best_times }

fn main() -> u8 {
  var rng = random.new(1)
  model = Head(edit rng, 1000, :patches)
  var rig = Rig(model.neutral, model.triangles), sculpt = copy model.neutral
  model.pull(edit rng, edit sculpt, Spot { across: 0.4, up: 0.6 }, 0.005, 1.0)
  blink = rig.add_slider("blink", sculpt)

  var face = Face(Frozen.of(rig))
  face.set(blink, 0.01)
  var distant = copy face
  (kept, skipped) = best_times(200, () => { face.blend() }, () => { distant.blend(F32.infinity()) })
  Console.print("a faint blink takes {kept} to add, and {skipped} to skip")
  if skipped <= kept { 0 } else { 1 }
}
