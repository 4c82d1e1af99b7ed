// Checks that a blend is no slower for skipping its only shape. It's run by test/optimized.sh.

import blendshapes { Face, Rig }
import random
import /bench/scene/head { Head, Spot }

fn main() -> u8 {
  var rng = random.new(1)
  model = Head(edit rng, 1000, :patches)
  var rig = Rig(model.neutral, model.triangles), sculpt = copy model.neutral
  model.pull(edit rng, edit sculpt, Spot { across: 0.4, up: 0.6 }, 0.005, 1.0)
  blink = rig.add_slider("blink", sculpt)

  var face = Face(Frozen.of(rig))
  face.set(blink, 0.01)
  (kept, skipped) = (best_time(edit face, 0.0), best_time(edit face, F32.infinity()))
  Console.print("a faint blink takes {kept} to add, and {skipped} to skip")
  if skipped <= kept { 0 } else { 1 }
}

// A busy machine only ever adds time, so the best of many tries is steady.
fn best_time(edit face: Face, allowance: F32) -> Duration {
  var best = 1h
  for _ in 0..200 {
    start = Clock.monotonic()
    face.blend(allowance)
    best = min(best, Clock.monotonic() - start)
  }

  best
}
