# blendshapes

This Stet package animates a face mesh by mixing sculpted expressions. You give it a neutral mesh, a
sculpt for each slider, any halfway poses, and fixes for sliders that look wrong together. On each
frame it gives back positions and normals, and it can skip faint shapes on a distant face.

## Rigging and blending a face
Add the package to your program with `stet add DIR faces/blendshapes`, where DIR is this folder.

```stet
import faces/blendshapes { Face, Rig }
import vectors { Vec3, vec3 }

// A mouth of one triangle: two corners and a lower lip.
fn mouth(width: F32, drop: F32, pout: F32 = 0.0) -> List<Vec3<F32>> {
  [vec3(width, 0.0, 0.0), vec3(-width, 0.0, 0.0), vec3(0.0, -drop, pout)]
}

fn main() {
  // Build the rig once. Every sculpt is the whole mesh, as it should look.
  var rig = Rig(mouth(2.0, 1.0), [[0, 1, 2]])
  smile = rig.add_slider("smile", mouth(3.0, 1.0))
  jaw = rig.add_slider("jaw", mouth(2.0, 5.0))
  rig.add_in_between(jaw, 0.5, mouth(2.0, 3.0, pout: 1.0))
  rig.add_corrective(smile, jaw, mouth(3.0, 4.0))

  // Make a face for each character. They can all share one frozen rig.
  var face = Face(Frozen.of(rig))

  // On each frame, set the sliders and blend.
  face.set(smile, 1.0)
  face.set(jaw, 0.5)
  face.blend()
  Console.print("the lip is at {face.positions[2]}, facing {face.normals[2]}")

  // From far away, nobody will see an error of 0.05.
  face.set(smile, 0.01)
  Console.print("{face.blend(allowance: 0.05).skipped} shapes skipped")
}
```

That prints:

```text
the lip is at Vec3 { x: 0, y: -2.5, z: 1 }, facing Vec3 { x: 0, y: 0.37139067, z: 0.92847663 }
2 shapes skipped
```

A *shape* is a slider's full sculpt, an in-between or a corrective. The *allowance* is how far
skipping shapes may move a vertex, in the mesh's units. It's 0 unless you give one, and half of what
a pixel covers at the face's distance is a good choice.

| Call | What it does |
|-|-|
| `Rig(neutral, triangles)` | Starts a rig. Triangles go counterclockwise. Pass none if you don't need normals. |
| `Rig.with_normals(neutral, triangles, normals)` | Starts a rig with the artist's normal for each vertex. |
| `rig.add_slider(name, sculpt)` | Adds a slider, given the mesh with it at 1. `rig.slider(name)` finds it again. |
| `rig.add_in_between(slider, at, sculpt)` | Adds a pose on the slider's way. Vertices go in straight lines from pose to pose. |
| `rig.add_corrective(a, b, sculpt)` | Adds a fix, given the mesh with both sliders at 1. It applies by the product of their values. |
| `rig.add_group(sliders)` | Puts sliders in a group, whose values never come to more than 1. |
| `face.set(slider, value)` | Moves a slider, from 0 to 1. A value below 1e-9 is taken as 0, so that easing comes to rest. |
| `face.get(slider)` | Reads the value that a blend would use. |
| `face.get_setting(slider)` | Gives what the slider was last set to, before any scaling by its group. |
| `face.is_grouped(slider)` | Says whether the slider is in a group. |
| `face.blend(allowance)` | Updates `face.positions` and `face.normals`, and counts the shapes added and skipped. |
| `face.blend_in_parallel(allowance)` | Gives the same result, with the help of idle cores. |

Bad input fails with a `RigError`, a `NormalError`, a `GroupError` or a `PoseError`.
[NOTES.md](NOTES.md) has the finer rules. For a larger example, this rigs a cartoon head and draws
it in eight poses:

    stet build demo/main.stet -o tmp/demo && tmp/demo > tmp/faces.svg

## Groups
Mouth shapes that were each sculpted as a whole mouth stretch the lips if they overlap, so group
them with `rig.add_group([ah, oo, ee])`. When a group's values come to more than 1, they're all
scaled down by one factor to come to 1. `get` reads the scaled value at once, and in-betweens and
correctives go by it too.

A face remembers what you set. With `ah` and `oo` at 1 both read 0.5, and once `oo` is set to 0,
`ah` reads 1 again. `get_setting` gives 1 for `ah` throughout. Use that in a control panel or to
fade a slider, since setting one to what `get` reads can lower it.

## Normals
A vertex's *direction* is the mean direction of its triangles, weighted by their areas. If you give
a rig no normals, each normal is just that direction, and every seam is shaded as a hard edge.

A seam is where one point of the skin is stored as several vertices. To hide those, and keep real
hard edges hard, give the artist's normals to `Rig.with_normals`. Sculpts carry no normals. Vertices
are then *joined* if their neutral positions are equal and their given normals are too. Joined
vertices take their direction from all of their triangles, and share a normal even if a sculpt pulls
them apart.

A new face shows the given normals. After a blend, each is the first of these that applies:

1. If the vertex's triangles cancel out or have no real area at rest, it's the given normal, bit for
   bit, in every pose. That's when their areas, added up as vectors, come to no more than 1e-5 times
   the square of the longest side among them.
2. If its directions at rest and now are equal, or either is zero, it's the given normal, bit for
   bit.
3. If they're more than 179 degrees apart, it's the present direction.
4. Otherwise it's the given normal, turned by the smallest rotation from the rest direction to the
   present one, and scaled to unit length.

## Speed
Each shape is stored as runs of moved vertices, which are added in SIMD loops, and a blend only
reworks the mesh around the shapes in use. You needn't trim a soft brush's sculpt that never quite
fades to zero, since each coordinate under 1e-12 of its shape's longest offset is taken as 0.

`set`, `get`, `get_setting`, `is_grouped` and `blend` start no threads and never touch the heap, so
your function for a frame can claim `never allocates`. Choose `blend_in_parallel` if you don't need
that claim, your meshes have thousands of vertices, and there are cores to spare. `STET_CORES`
limits how many it uses.

    stet build bench/scene/main.stet -o tmp/scene && tmp/scene

That plays 600 frames of 40 talking faces, which share four rigs of 25,000 vertices and 500 shapes.
Most have an allowance. These times are the medians of three runs, taken in turn on a shared AMD
EPYC, where they often vary by a quarter or more.

| Arguments | Cores | Building a rig | A blend | A frame, with every mesh read | Peak memory |
|-|-:|-:|-:|-:|-:|
| | 4 | 42 ms | 0.16 ms | 8 ms | 65 MB |
| `seams` | 4 | 59 ms | 0.21 ms | 10 ms | 72 MB |
| `one-core` | 1 | 40 ms | 0.42 ms | 18 ms | 65 MB |
| `one-core seams` | 1 | 56 ms | 0.58 ms | 25 ms | 72 MB |

With `seams`, the heads have given normals and 6% more vertices. The given normals take memory in a
rig, but none in a face, which needs little more than its positions and normals. To compare one face
of any size with plain blending, build bench/main.stet.

## Known limits
**Shapes**
- A corrective takes no account of in-betweens, so together they can carry a vertex past every
  sculpt.
- Grouping two sliders weakens their corrective, which only gets a quarter of its weight when both
  are set to 1.
- A corrective is measured against what's kept of its sliders' sculpts. So it brings back any tiny
  offsets that they lost and its own sculpt has, unless those are under its own 1e-12 limit too.

**The allowance**
- It limits how far vertices move, and not how far normals turn. Skipping a fold in a tiny triangle
  can leave its normals 90 degrees out.
- Some of it is held back for rounding: about 2.4e-7 of the farthest that a vertex could get from
  the origin, for each shape in use. So a mesh far from the origin loses its skipping. With 261
  faint shapes, an allowance of 0.05 skips them all at the origin, and none at x = 1,000.

**Normals**
- Where a vertex's triangles nearly cancel out or have almost no area, rounding can point its normal
  anywhere. A given normal is only safe from that if they do so at rest. So give each side of a
  two-sided surface its own vertices.
- Far from the origin, rounding can give a small sliver enough area to escape the 1e-5 rule. Of 100
  lone slivers 0.2 long at y = 170, 23 had their given normals spun by a slide.
- A normal pops when its triangles collapse, as a lid's may at the end of a blink. It becomes zero,
  or snaps back to the given one.
- Joining needs exact equality, so copies that differ by one rounding still show a seam.
- A given normal doesn't follow a twist of the skin about its own direction, and it may jump at 179
  degrees. Rounding decides right at that limit, and at the 1e-5 one.
- With no normals given, areas that add up to more than F32 can hold can give NaN. That has only
  been seen with millions of sliders and millions of triangles at one vertex.

**Time**
- Give neighboring vertices nearby numbers if you can. Numbered at random, the scene above takes two
  to four times as long, and 160 MB.
- Each in-between or corrective is compared with all earlier shapes as it's added, so a rig of
  80,000 takes seconds to build.
- Setting a slider in a group goes over that whole group. Setting all of them takes under a
  microsecond in a group of 15, a millisecond or two in one of 1,000, and seconds in one of 80,000.
- The first `stet add` of this package takes a minute or more, and a program's first `stet prove`
  takes some 20 seconds longer, as they go over part of its proofs.

## What's proved
These hold for meshes of any size, and for both ways of blending. The claims compare the package
with the plain versions in engine/plain.stet and engine/skin.stet, which round in F32 too. Limits on
lengths and totals are measured in F64, and -0 equals 0 except where a rule says "bit for bit".

Each rule ends with where its claims are. A name in lower case is a rule in
[engine/rules.stet](engine/rules.stet), and any other is a type or a call in engine/.

**Positions**
- A position is the neutral vertex plus each shape's offset times its weight, added in F32 in the
  order that the rig got the shapes (`Face.blend`). None is ever NaN or infinite (`Face`).
- A shape's offsets are its sculpt minus the neutral mesh, and for a corrective, minus its two
  sliders' offsets too. Then just the coordinates under 1e-12 of the longest offset become 0. Adding
  a shape never changes an earlier one's offsets (`Rig.add_slider` and the other two).
- A corrective's weight is the product of what its sliders read. A full sculpt or an in-between has
  a weight of 1 at its own value, which falls in a straight line to 0 at the next pose on each side
  (`Driver.weight`, `Drivers`, `a_pose_stands_alone`).
- With all sliders at zero, the neutral positions and normals come back bit for bit (`Face.blend`).

**The allowance**
- Each shape gets all of its weight or none, an allowance of 0 skips nothing, and the counts are
  right. The skipped shapes' weights times their longest offsets come to no more than the
  allowance (`Face.blend`).
- No vertex is farther than the allowance from where a full blend puts it, rounding included. That's
  for rigs of up to 500,000 shapes, and an allowance between 0 and 1e-12 is only held to 1e-12
  (`skipping_keeps_to_the_allowance`).

**Normals, if none were given**
- They're what you'd get by working them all out afresh from the face's positions (`Face`).
- Each has a length within 1e-6 of 1, or is zero if its triangles' areas cancel out or are too small
  for F32. Areas that are too large for F32 aren't covered (`a_normal_has_unit_length`).

**Given normals**
- Every normal follows the four rules under "Normals", by the formulas in engine/skin.stet (`Face`).
- Two vertices are joined just when their neutral positions and given normals are equal (`Seams`),
  and then their normals are always equal (`joined_vertices_have_equal_normals`).
- A vertex keeps its given normal bit for bit while none of the triangles that make its direction
  has moved (`unmoved_skin_keeps_its_given_normal`), and in every pose if those cancel out or have
  no real area at rest (`cancelled_skin_keeps_its_given_normal`).
- Every normal is the given one or has a length within 1e-6 of 1, so none is zero or NaN
  (`no_normal_goes_dark`).

**Order and history**
- Setting two different sliders gives the same pose in either order (`sets_can_be_swapped`), even
  with a blend between (`sets_can_be_swapped_around_a_blend`).
- Two faces with the same rig, sliders and allowance blend to the same positions, normals and
  counts, whatever they did before, and whichever call they use (`only_the_pose_matters`).
- Setting a slider never moves another outside its group, or changes the mesh before the next blend.
  Blending never moves a slider (`Face.set`, `Face.blend`).

**Sliders and groups**
- A slider keeps its name (`Rig`). A Slider only acts on the rig's slider with the same name and
  place, and if there's none, it reads as none or is refused (`Rig.has` and the calls that use it).
- A setting is 0 on a new face, and then what the slider was last set to, or 0 if that was below
  1e-9 (`Face.set`). Setting a slider to it changes nothing (`writing_back_changes_nothing`).
- `is_grouped` is true of just the sliders in groups, and any other reads its setting
  (`Face.is_grouped`). So does one in a group, unless the group's settings come to more than 1, and
  then each is divided by their total. Anything below 1e-9 reads 0 (`Face`), so a corrective's
  weight is 0 or at least 1e-19 (`Driver.weight`).
- No slider reads more than it was set to (`no_slider_reads_more_than_it_was_set_to`).
- A group's readings never come to more than 1.000001. If they were scaled, they come to at least
  0.999999, less 1.1e-9 for each slider. That's for groups of up to 100 million sliders
  (`a_group_never_piles_up`).

**Calls** (each has its own claims)
- Each call accepts just the input that this page and NOTES.md allow, and one that's refused changes
  nothing. `add_group` changes nothing of a rig but its groups.
- A call that's given an unknown Slider fails with `:unknown_slider`. `Rig.with_normals` reports a
  fault in the mesh first, then a wrong count, and then the first bad normal.
- No call panics, apart from the check below, and building a rig and blending always end. Running
  out of memory isn't covered.
- In a native build, `set`, `get`, `get_setting`, `is_grouped` and `blend` never allocate or free.
  The steps that `blend_in_parallel` runs don't allocate either, but it can't claim that itself.

The proofs take the passes of a parallel loop in order, and the compiler checks that each only
writes to its own part of the mesh. Your own claims can build on these, as
tests/callers/own_claims.stet shows. To claim that a slider reads what you set, make it a condition
that the slider is in no group.

One thing is checked on every call instead. As a shape is added, its packed offsets are read back
and compared, since the prover can't follow a float through its bits. The proofs about positions
rest on that check, and the call would panic if it failed.

## What's only tested
- The packing check never fails, on floats of all sizes.
- Faint shapes really do get skipped, and an allowance under 1e-12 is kept too.
- Positions match plain blending in F64. On rigs of up to six sliders at the origin, that's to a
  millionth of the mesh's width. On larger or farther ones, each shape in use may add 1.2e-7 of that
  width and of the vertex's distance from the origin.
- Normals point as they would in F64, where their triangles don't nearly cancel out. Given ones turn
  by the smallest rotation, to within 1e-6 for a small turn and about 1e-4 at 179 degrees, where
  they switch. On thin or two-sided skin near the origin, a slide turns none by over 10 degrees.
- Giving normals changes no bit of the positions or the counts, and earlier poses don't even change
  the sign of a zero.
- Every position, normal and count equals that of a plain model in F32, on heads of up to 160,000
  vertices and on sculpts that fade by up to 60 powers of ten.
- Real threads never change the result, even when faces that share a rig are blended at once.
  `blend_in_parallel` doesn't allocate on each call, though a rare allocation could be missed.
- A blend only writes near the shapes that it or the one before it added.
- No shape gets a weight between 0 and 1e-19, so weights stay far from where processors are slow.
- A cone with 50,000 joined vertices is rigged and blended in under a second, soft sculpts take at
  most three times as long as trimmed ones, and skipping a shape takes no longer than adding it.
- What each error says, and which of the other errors a refused call gives, is tested by examples.

## Where things are
| Path | What's there |
|-|-|
| engine/ | The code. Start at rig.stet and face.stet, which have the calls, and rules.stet. |
| engine/proofs/ | The lemmas, none of which is compiled. |
| tests/ | The tests of what callers see. Their helpers/ and plain models/ are in folders below. |
| tests/callers/ | Two programs whose own claims `stet prove` checks. |
| tests/programs/ | The checks that need an optimized build or real threads. |
| test/ | The scripts that `stet test --scripts` runs, which Stet looks for under this name. |
| slow/ | A script to run by hand, which proves a caller's claims after `stet add`. |
