// Blends a face of three tiles many times, for test/heap.sh to watch. The arguments are how many
// times, and the size of a list to make after each.

import blendshapes { Face, Rig }
import /tests/helpers/meshes { lifted, strip_triangles, strip_vertices }

fn main() -> u8 {
  [blends, waste] = Env.args().filter_map(arg => Size.of(try arg.to_int())) else return 2

  neutral = strip_vertices(2100, lap: 2100)
  var rig = Rig(neutral, strip_triangles(neutral.size))
  sliders = [5, 1500, 2090].map(vertex => rig.add_slider("lift {vertex}", lifted(neutral, vertex)))

  var face = Face(Frozen.of(rig)), total = 0
  for i in 0..blends {
    face.set(sliders[i % 3], F32(i % 4) / 4.0)
    face.blend_in_parallel(0.3)
    if waste > 0 { total += List.filled(waste, i % 2).sum() }
  }

  Console.print("{total}")
  0
}
