// Checks that one more shape doesn't make it far slower to choose which to skip. It's run by
// test/optimized.sh.

import blendshapes { Face, Rig }
import /tests/helpers/meshes { point }
import /tests/helpers/timing { best_times }

fn main() -> u8 {
  var smaller = faint_face(25_199), larger = faint_face(25_200)
  (fewer, more) = best_times(10, () => { smaller.blend(1000.0) }, () => { larger.blend(1000.0) })
  Console.print("a blend of 25,199 shapes takes {fewer}, and one of 25,200 takes {more}")
  if more <= fewer * 10 { 0 } else { 1 }
}

// Every third shape is a little fainter than the rest.
fn faint_face(shape_count: Size) -> Face {
  var rig = Rig(point(0.0, 0.0, 0.0), [])
  sliders = List.filled_by(shape_count, i => rig.add_slider("{i}", point(1.0, 0.0, 0.0)))
  var face = Face(Frozen.of(rig))
  for i, slider in sliders {
    face.set(slider, if i % 3 == 0 { 0.5 } else { 0.501 })
  }

  face
}
