# blendshapes

A Stet package that animates a face mesh by mixing sculpted expressions. Give it a neutral mesh, a
sculpt for each slider, any halfway poses, and fixes for sliders that look wrong together. It gives
back positions and normals, and can skip faint shapes on a distant face.

Add it to your program with `stet add DIR faces/blendshapes`, where DIR is this folder.

```stet
import faces/blendshapes { Face, Rig }
import vectors { Vec3, vec3 }

// A mouth of one triangle: two corners and a lower lip.
fn mouth(width: F32, drop: F32, pout: F32 = 0.0) -> List<Vec3<F32>> {
  [vec3(width, 0.0, 0.0), vec3(-width, 0.0, 0.0), vec3(0.0, -drop, pout)]
}

fn main() {
  // Build the rig once. Every sculpt is the whole mesh, as it should look.
  var rig = Rig(mouth(2.0, 1.0), [[0, 1, 2]])
  smile = rig.add_slider("smile", mouth(3.0, 1.0))
  jaw = rig.add_slider("jaw", mouth(2.0, 5.0))
  rig.add_in_between(jaw, 0.5, mouth(2.0, 3.0, pout: 1.0))
  rig.add_corrective(smile, jaw, mouth(3.0, 4.0))

  // Make a face for each character. They can all share one frozen rig.
  var face = Face(Frozen.of(rig))

  // On each frame, set the sliders and blend.
  face.set(smile, 1.0)
  face.set(jaw, 0.5)
  face.blend()
  Console.print("the lip is at {face.positions[2]}, facing {face.normals[2]}")

  // From far away, nobody will see an error of 0.05.
  face.set(smile, 0.01)
  Console.print("{face.blend(allowance: 0.05).skipped} shapes skipped")
}
```

| Call | What it does |
|-|-|
| `Rig(neutral, triangles)` | Starts a rig. Triangles go counterclockwise. Pass none if you don't need normals. |
| `rig.add_slider(name, sculpt)` | Adds a slider, given the mesh with it at 1. `rig.slider(name)` finds it again. |
| `rig.add_in_between(slider, at, sculpt)` | Adds a pose on the slider's way. Vertices go in straight lines from pose to pose. |
| `rig.add_corrective(a, b, sculpt)` | Adds a fix, given the mesh with both sliders at 1. It applies by the product of their values. |
| `face.set(slider, value)` | Moves a slider, from 0 to 1. `face.get(slider)` reads it. |
| `face.blend(allowance)` | Updates `face.positions` and `face.normals`, and counts the shapes added and skipped. |
| `face.blend_on_one_core(allowance)` | Does the same without threads, and never allocates. |

The allowance is a distance in the mesh's units, and is 0 unless you give one. Half of what a pixel
covers at the face's distance is a good choice. Bad input fails with a `RigError` or a `PoseError`.

## Demo
This rigs a cartoon head, and draws it in eight poses:

    stet build demo/main.stet -o tmp/demo && tmp/demo > tmp/faces.svg

## Speed
Each shape is stored as runs of moved vertices, packed without loss, which are added in SIMD loops.
Positions and normals are only reworked around the shapes in use. The mesh is taken in tiles of
1,024 vertices, which `blend` shares among idle cores. `STET_CORES` limits how many.

    stet build bench/scene/main.stet -o tmp/scene && tmp/scene

That plays 600 frames of 40 talking faces. They share four rigs of 25,000 vertices and 500 shapes,
and most have an allowance. These times are from a shared Xeon, where they vary by about a quarter.

| Cores | Building a rig | A blend, with normals | A frame, with every mesh read | Peak memory |
|-:|-:|-:|-:|-:|
| 4 | 60 ms | 0.17 ms | 9 ms | 65 MB |
| 1 | 60 ms | 0.39 ms | 17 ms | 65 MB |

A face takes little more memory than its positions and normals. Give neighboring vertices nearby
numbers if you can. Numbered at random, that scene takes two to four times as long, and 160 MB.

    stet build bench/main.stet -o tmp/bench && tmp/bench 160

That compares one face with plain blending, at any size. With 261 shapes in use on four cores, a
blend takes 6 µs for 4 vertices, 0.24 ms for 25,600, and 16 ms for a million.

## What's proved
These hold for every call that returns, and for both `blend` and `blend_on_one_core`.
- With all sliders at zero, a blend gives exactly the neutral positions, whatever the allowance and
  whatever the face did before.
- Setting two different sliders in either order leaves the face exactly the same. Setting one never
  moves another, and blending moves none.
- `set` accepts just the values from 0 to 1, and `blend` just the allowances of 0 or more.
- A call that's refused leaves the rig or the face as it was.
- A corrective's weight is zero if either of its sliders is. Tying it to the right two sliders is
  only tested.
- The step that counts how many shapes to skip never goes over its budget. Working out that budget
  and each shape's distance, sorting them, and skipping just those shapes, are only tested.

The compiler also checks that `blend_on_one_core` never allocates in a native build.

## What's only tested
On random rigs, against another blend, or a plain version in F32 (tests/exact.stet) or in F64
(tests/plain.stet):
- Positions, normals and counts equal those of plain blending in F32, with no tolerance.
- Positions match plain blending in F64, to a millionth of the mesh's width on rigs of up to six
  sliders. Rounding grows with the number of shapes in use, and with distance from the origin.
- No vertex is farther than the allowance from where a full blend puts it, rounding included.
- Earlier poses and blends never change a bit of the result.
- The normals are those of the blended positions, and come back exactly with the neutral mesh.
- Threads never change the result, even when faces that share a rig are blended at the same time.
- `blend` allocates nothing of its own, though the runtime may when it starts threads.

Which meshes and sculpts a rig accepts is tested by examples. Indexes are checked at run time where
the compiler can't prove them, and it isn't proved that no call panics.
