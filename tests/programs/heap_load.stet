// Blends a face of three tiles many times, for test/heap.sh to watch. The arguments are how many
// times, and the size of a list to make after each.

import blendshapes { Face, Rig }
import vectors { vec3 }

fn main() -> u8 {
  [blends, waste] = Env.args().filter_map(arg => Size.of(try arg.to_int())) else return 2

  neutral = List.filled_by(2100, i => vec3(F32(i), F32(i % 2), 0.0))
  var rig = Rig(neutral, List.filled_by(2098, i => [u32(i), u32(i + 1), u32(i + 2)]))
  sliders = [5, 1500, 2090].map(vertex => {
    var sculpt = copy neutral
    sculpt[vertex].z = 1.0
    rig.add_slider("lift {vertex}", sculpt)
  })

  var face = Face(Frozen.of(rig)), total = 0
  for i in 0..blends {
    face.set(sliders[i % 3], F32(i % 4) / 4.0)
    face.blend_in_parallel(0.3)
    if waste > 0 { total += List.filled(waste, i % 2).sum() }
  }

  Console.print("{total}")
  0
}
