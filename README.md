# blendshapes

A Stet package that animates a face mesh by mixing sculpted expressions. Give it a neutral mesh, a
sculpt for each slider, any halfway poses, and fixes for sliders that look wrong together. It gives
back positions and normals, and can skip faint shapes on a distant face.

Add it to your program with `stet add DIR faces/blendshapes`, where DIR is this folder.

```stet
import faces/blendshapes { Face, Rig }
import vectors { Vec3, vec3 }

// A mouth of one triangle: two corners and a lower lip.
fn mouth(width: F32, drop: F32, pout: F32 = 0.0) -> List<Vec3<F32>> {
  [vec3(width, 0.0, 0.0), vec3(-width, 0.0, 0.0), vec3(0.0, -drop, pout)]
}

fn main() {
  // Build the rig once. Every sculpt is the whole mesh, as it should look.
  var rig = Rig(mouth(2.0, 1.0), [[0, 1, 2]])
  smile = rig.add_slider("smile", mouth(3.0, 1.0))
  jaw = rig.add_slider("jaw", mouth(2.0, 5.0))
  rig.add_in_between(jaw, 0.5, mouth(2.0, 3.0, pout: 1.0))
  rig.add_corrective(smile, jaw, mouth(3.0, 4.0))

  // Make a face for each character. They can all share one frozen rig.
  var face = Face(Frozen.of(rig))

  // On each frame, set the sliders and blend.
  face.set(smile, 1.0)
  face.set(jaw, 0.5)
  face.blend()
  Console.print("the lip is at {face.positions[2]}, facing {face.normals[2]}")

  // From far away, nobody will see an error of 0.05.
  face.set(smile, 0.01)
  Console.print("{face.blend(allowance: 0.05).skipped} shapes skipped")
}
```

| Call | What it does |
|-|-|
| `Rig(neutral, triangles)` | Starts a rig. Triangles go counterclockwise. Pass none if you don't need normals. |
| `Rig.with_normals(neutral, triangles, normals)` | Starts a rig with the artist's normal for each vertex. |
| `rig.add_slider(name, sculpt)` | Adds a slider, given the mesh with it at 1. `rig.slider(name)` finds it again. |
| `rig.add_in_between(slider, at, sculpt)` | Adds a pose on the slider's way. Vertices go in straight lines from pose to pose. |
| `rig.add_corrective(a, b, sculpt)` | Adds a fix, given the mesh with both sliders at 1. It applies by the product of their values. |
| `rig.add_group(sliders)` | Puts sliders in a group, whose values never come to more than 1. |
| `face.set(slider, value)` | Moves a slider, from 0 to 1. `face.get(slider)` reads it. |
| `face.get_setting(slider)` | Gives what the slider was last set to, before any scaling by its group. |
| `face.is_grouped(slider)` | Says whether the slider is in a group. One that the rig doesn't know is in none. |
| `face.blend(allowance)` | Updates `face.positions` and `face.normals`, and counts the shapes added and skipped. |
| `face.blend_in_parallel(allowance)` | Gives the same result, with the help of idle cores. |

A corrective takes no account of in-betweens, so together they can carry a vertex past every sculpt.

The allowance is a distance in the mesh's units, and is 0 unless you give one. Half of what a pixel
covers at the face's distance is a good choice. Bad input fails with a `RigError`, a `NormalError`,
a `GroupError` or a `PoseError`.

`set`, `get`, `get_setting`, `is_grouped` and `blend` start no threads and never touch the heap, so
your function for a frame can claim `never allocates`. Choose `blend_in_parallel` if you don't need
that claim, your meshes have thousands of vertices, and there are cores to spare. With four, it
plays the scene below over twice as fast.

`set` takes a value above 0 and below 1e-9 as 0, so a slider that you ease toward 0 comes to rest.
It then reads 0, its setting is 0, and its shapes count as neither added nor skipped. A value from
1e-9 to 1 is kept exactly, unless its group scales it, and one below 0 is refused, however small.

A rig accepts a Slider only if it has a slider of the same name at the same place in its order, so
rigs that add the same names in the same order share their Sliders. Any other fails with
`:unknown_slider`, ahead of any other error, and `get` and `get_setting` give none for it. Copying a
Slider doesn't allocate, but dropping the last copy frees its name. So code that claims
`never frees` should be passed its Sliders, and not look them up or copy them.

Give each side of a two-sided surface its own vertices, since triangles that face both ways leave a
normal with no true direction.

## Groups
Mouth shapes that were each sculpted as a whole mouth stretch the lips if they overlap, so group
them with `rig.add_group([ah, oo, ee])`. When a group's values come to more than 1, they're all
scaled down by one factor to come to 1, and any that falls below 1e-9 is taken as 0. `get` reads the
scaled value at once, and in-betweens and correctives go by it too. So grouping two sliders weakens
their corrective, which only gets a quarter of its weight when both are set to 1.

A face remembers what you set. With `ah` and `oo` at 1 both read 0.5, and once `oo` is set to 0,
`ah` reads 1 again. `get_setting` gives 1 for `ah` throughout. Use that in a control panel or to
fade a slider, since setting one to what `get` reads can lower it.

If a claim of yours says that a slider reads what you set, make it a condition that the slider is in
no group. A claim about its setting needs no condition.

```stet
fn shut(edit face: Face, blink: Slider) {
  claim if succeeds and not face.is_grouped(blink) { face.get(blink) == some(F32(1)) }
  claim if succeeds { face.get_setting(blink) == some(F32(1)) }

  face.set(blink, 1.0)
}
```

A group has at least two sliders, and a slider is in at most one group, once. After
`:unknown_slider`, any other list fails with a `GroupError`: `:too_few_sliders(count)`,
`:repeated_slider(name)` or `:already_grouped(name)`.

## The artist's normals
A textured head has seams, where one point of the skin is stored as several vertices. Give the rig
the artist's normals to hide those, and to keep hard edges hard. Sculpts carry no normals.

```stet
import faces/blendshapes { Face, Rig }
import vectors { Vec3, vec3 }

// Two triangles that meet at a seam, where vertices 3 and 5 are copies of 0 and 1.
fn sheet(tip: Vec3<F32>) -> List<Vec3<F32>> {
  (bottom, top) = (vec3(F32(0), 0.0, 0.0), vec3(F32(0), 1.0, 0.0))
  [bottom, top, vec3(-1.0, 0.0, 0.0), bottom, tip, top]
}

fn main() {
  normals = List.filled(6, vec3(F32(0), 0.0, 1.0))
  var rig = Rig.with_normals(sheet(vec3(1.0, 0.0, 0.0)), [[0, 1, 2], [3, 4, 5]], normals)
  fold = rig.add_slider("fold", sheet(vec3(0.0, 0.0, 1.0)))

  var face = Face(Frozen.of(rig))
  face.set(fold, 1.0)
  face.blend()

  // Both sides of the seam face (-0.707, 0, 0.707).
  Console.print("{face.normals[0]} and {face.normals[3]}")
}
```

Faults in the mesh or its triangles are reported first. Then a wrong count fails with
`:wrong_normal_count(needed)`, and the first normal whose length isn't within 0.001 of 1 fails with
`:bad_normal(vertex)`. Those two are a `NormalError`.

Vertices are joined if their neutral positions are equal and their given normals are too, taking -0
for 0. That's settled when the rig is started, and only affects normals. If a sculpt pulls joined
vertices apart, each goes where it was sculpted, and they still share a normal.

A vertex's direction is the mean direction, weighted by area, of its own triangles and those of the
vertices joined to it. It has one at rest, and one on the positions that the blend gave. A new face
shows the given normals, and after a blend each is the first of these that applies:

1. If the vertex's triangles cancel out or have no real area at rest, it's the given normal, bit for
   bit, in every pose. Add up the areas of the triangles that make its direction, as vectors, so
   that opposite faces cancel. This applies if what's left is no more than 1e-5 times the square of
   the longest side among them. Rounding may decide right at that limit.
2. If the two directions are equal, or either is zero, it's the given normal, bit for bit.
3. If they're more than 179 degrees apart, it's the present direction.
4. Otherwise it's the given normal, turned by the smallest rotation from the rest direction to the
   present one, and scaled to unit length.

That has four limits:
- Triangles that only come to cancel in a pose aren't covered by the first rule, so rounding can
  point their normals anywhere.
- Joining needs exact equality. Copies that differ by one rounding still show a seam.
- A twist of the skin about its own direction isn't followed.
- A normal may jump at 179 degrees, and rounding decides right at that limit.

## Demo
This rigs a cartoon head, and draws it in eight poses:

    stet build demo/main.stet -o tmp/demo && tmp/demo > tmp/faces.svg

## Speed
Each shape is stored as runs of moved vertices, packed without loss, which are added in SIMD loops.
Positions and normals are only reworked around the shapes in use. The mesh is taken in tiles of
1,024 vertices, which `blend_in_parallel` shares among idle cores. `STET_CORES` limits how many.

You needn't trim a soft brush's sculpt that never quite fades to zero. As a shape is added, each
coordinate of an offset that's under 1e-12 of that shape's longest offset is taken as 0. Nothing
larger is lost.

    stet build bench/scene/main.stet -o tmp/scene && tmp/scene

That plays 600 frames of 40 talking faces. They share four rigs of 25,000 vertices and 500 shapes,
and most have an allowance. These times are from a shared Xeon, where they vary by about a quarter.
Those for four cores come from `blend_in_parallel`. `tmp/scene one-core` times `blend` instead.

| Cores | Building a rig | A blend, with normals | A frame, with every mesh read | Peak memory |
|-:|-:|-:|-:|-:|
| 4 | 60 ms | 0.17 ms | 9 ms | 65 MB |
| 1 | 60 ms | 0.39 ms | 17 ms | 65 MB |

A face takes little more memory than its positions and normals. Give neighboring vertices nearby
numbers if you can. Numbered at random, that scene takes two to four times as long, and 160 MB.

`tmp/scene seams` plays it with given normals, on heads whose seams add 6% more vertices. These
times were taken side by side, on a day when the machine was slower:

| Cores | Scene | Building a rig | A blend | A frame | Peak memory |
|-:|-|-:|-:|-:|-:|
| 4 | Plain | 90 ms | 0.21 ms | 11 ms | 65 MB |
| 4 | With seams and given normals | 120 ms | 0.28 ms | 14 ms | 72 MB |
| 1 | Plain | 90 ms | 0.73 ms | 33 ms | 65 MB |
| 1 | With seams and given normals | 120 ms | 0.94 ms | 42 ms | 72 MB |

On one and the same mesh, the normals add about a fifth to a blend. If every quad has its own four
vertices, they add about 60%. They take no memory in a face, only in its rig.

Each in-between or corrective is compared with all earlier shapes as it's added, which comes to 4
seconds for a rig of 80,000.

Setting a slider in a group goes over that whole group. So setting every one takes under a
microsecond in a group of 15, 1.5 ms in one of 1,000, and 10 seconds in one of 80,000.

    stet build bench/main.stet -o tmp/bench && tmp/bench 160

That compares one face with plain blending, at any size. With 261 shapes in use on four cores,
`blend_in_parallel` takes 6 µs for 4 vertices, 0.24 ms for 25,600, and 16 ms for a million.

## What's proved
These hold for meshes of any size, and for both `blend` and `blend_in_parallel`, with given normals
and groups or without. A shape is a slider's full sculpt, an in-between or a corrective.

The claims compare the package with the plain versions in engine/plain.stet and engine/skin.stet,
which round in F32 too. How close those come to exact arithmetic is only tested. That matters most
for normals: where a vertex's triangles nearly cancel out or have almost no area, rounding can point
its normal anywhere. A given normal is only safe from that if they do so at rest, by the first rule
under "The artist's normals".

**Positions**
- A position is the neutral vertex plus each shape's offset times its weight. The sum is in F32, in
  the order that you added the shapes to the rig. No position is ever NaN or infinite.
- A shape's offsets are its sculpt minus the neutral mesh. For a corrective, the offsets of its two
  sliders' full sculpts are taken away too. Then just the coordinates under 1e-12 of the longest
  offset, as measured in F64, become 0. Adding a shape never changes an earlier one's offsets.
- A corrective's weight is the product of what its two sliders read, so it's zero if either is.
- A full sculpt or an in-between has a weight of 1 when its slider reads that pose's value. The
  weight falls in a straight line to 0 at the next pose on each side, whichever was added first.
- With all sliders at zero, the neutral positions and normals come back bit for bit, whatever the
  allowance and whatever the face did before.

**The allowance**
- Each shape gets all of its weight or none. An allowance of 0 skips nothing, and the counts that a
  blend returns are right.
- No vertex is farther than the allowance from where a full blend puts it, rounding included, as
  measured in F64. That's for rigs of up to 500,000 shapes. With an allowance between 0 and 1e-12,
  the proved limit is 1e-12. Nothing limits how far skipping turns a normal.
- On any rig, the skipped shapes' distances, added up in F64, come to no more than the allowance. A
  shape's distance is its weight times a length that none of its offsets exceeds.
- It's only tested that faint shapes really do get skipped.

**Normals, if none were given**
- They're always what you'd get by working them all out afresh from the face's positions.
- Each has a length within 1e-6 of 1, or is zero if its triangles' areas cancel out exactly or are
  too small for F32. Areas that add up to more than F32 can hold aren't covered, and can give NaN.

**Given normals**
- Two vertices are joined just when their neutral positions and their given normals are equal, and
  joined vertices always have equal normals.
- A vertex keeps its given normal bit for bit while no triangle of its own, or of a vertex joined to
  it, has moved.
- A vertex whose triangles cancel out or have no real area at rest, as measured in F64, keeps its
  given normal bit for bit in every pose.
- Every normal follows the four rules under "The artist's normals", by the formulas in
  engine/skin.stet. It's only tested that those give the smallest rotation, and switch at 179
  degrees.
- Every normal is either the given one or has a length within 1e-6 of 1. So none is zero or NaN.

**Order and history**
- Two faces with the same rig, sliders and allowance blend to the same positions, normals and
  counts, whatever they did before, and whichever of the two calls they use.
- Setting two different sliders gives the same pose in either order, even with a blend between.
- Setting a slider never moves another outside its group, or changes the mesh before the next blend.
  Blending never moves a slider.

**Sliders**
- A slider keeps its name, whatever is added to the rig.
- A Slider only acts on the rig's slider with the same name and the same place in its order. If the
  rig has none, `get` and `get_setting` give none, and `set`, `add_in_between`, `add_corrective` and
  `add_group` fail with `:unknown_slider`.
- `get_setting` gives 0 on a new face, and then what the slider was last set to, or 0 if that was
  below 1e-9. Other sliders and blends never change it. Setting a slider to it changes nothing.
- `get` reads the value that a blend uses. Outside a group, that's just what was set, or 0 if it was
  above 0 and below 1e-9.
- No slider ever reads above 0 and below 1e-9, so a corrective's weight is 0 or at least 1e-19.

**Groups**
- A group's sliders read what they were last set to. If those settings come to more than 1, once
  their total is rounded to F32, each is divided by that total. Anything below 1e-9 reads 0. Nothing
  else that the face did before makes a difference.
- `is_grouped` is true of just the sliders in the face's groups. Any other reads its setting.
- No slider ever reads more than it was set to.
- A group's readings never come to more than 1.000001, as added up in F64. If they were scaled, they
  come to at least 0.999999, less 1.1e-9 for each slider. Both hold for up to 100 million sliders.
- `add_group` accepts any list of two or more of the rig's sliders, if none is repeated or already
  in a group, and refuses any other. It changes nothing of a rig but its groups.

**Calls**
- `set` accepts just the values from 0 to 1, and `blend` just the allowances of 0 or more. A rig
  accepts just the meshes and sculpts that follow NOTES.md.
- A call that's refused leaves the rig or the face as it was.
- `Rig.with_normals` accepts just a good mesh with a normal for each vertex, of a length within
  0.001 of 1. A fault in the mesh comes first, and then a wrong count. `:bad_normal` names the first
  bad one.
- No call panics, apart from the check below, and building a rig and blending always end. Running
  out of memory isn't covered.
- In a native build, `set`, `get`, `get_setting`, `is_grouped` and `blend` never allocate or free,
  and nor does the caller in tests/frame.stet. The steps that `blend_in_parallel` runs don't
  allocate either, but it can't claim that itself, because Stet counts any parallel loop as
  allocating.

In these rules -0 counts as equal to 0, except where one says "bit for bit". The proofs take the
passes of a parallel loop in order, and the compiler checks that each only writes to its own tile.
The lemmas are in engine/proofs/, engine/allowance.stet and engine/rounding.stet.

The first `stet add` of this package takes a minute or more, and a program's first `stet prove`
takes some 20 seconds longer, as they go over part of these proofs. tests/caller.stet has claims of
a caller's own, and slow/separate_caller.sh proves them in a separate program.

## What's checked at run time
As a shape is added, each packed row is read back and compared with its offsets, since the prover
can't follow a float through its bits. The proofs about positions rest on that check. If it failed,
the call would panic. That it never fails is only tested, on rows of floats of all sizes.

## What's only tested
On random rigs of up to 40 sliders, with groups and without, at the origin and far from it:
- An allowance under 1e-12 is kept too, down to meshes of the tiniest floats.
- Positions match plain blending in F64 (tests/plain.stet). On rigs of up to six sliders at the
  origin, that's to a millionth of the mesh's width. On the others, each shape in use may add 1.2e-7
  of that width and of the vertex's distance from the origin.
- Normals point as they would in F64, where their triangles don't nearly cancel out.
- Earlier poses and blends don't even change the sign of a zero.

On those rigs with seams and given normals added:
- Positions and counts are bit for bit those of the same rig without normals.
- Normals match a turn by axis and angle in F64 (tests/shaded.stet). That's to 1e-6 for a small
  turn, growing to about 1e-4 at 179 degrees.

On random thin and two-sided fans of triangles near the origin, a slide turns no given normal by
more than 10 degrees.

On sculpts that fade by up to 60 powers of ten, positions and normals equal those of
tests/exact.stet.

With sliders and an in-between at random magnitudes, no shape gets a weight between 0 and 1e-19.
That keeps weights well above 1e-38, near which many processors are slow.

On a strip of 2,500 vertices, a blend only writes near the shapes that it or the one before it
added, or near the vertices joined to those.

In scripts, on optimized code with real threads:
- Every position, normal and count equals that of a second plain version (tests/exact.stet), on
  heads of 25,000 vertices and about 500 shapes, and of 160,000 vertices.
- On heads of 28,000 vertices with seams, given normals match tests/shaded.stet.
- A cone with 50,000 vertices joined at its tip is rigged and blended in under a second.
- Threads never change the result, even when faces that share a rig are blended at the same time.
- The scene in bench/ gives the same counts and checksum by either call. With seams and given
  normals, its first 50 frames do too, and their counts are those of the plain scene.
- A hundred bumps that never fade to zero take no more than three times as long to blend as they do
  with offsets under 1e-6 cut to 0.
- Skipping a face's only shape takes no longer than adding it.
- `blend_in_parallel` doesn't allocate on each call. The heap is sampled, so a rare allocation could
  be missed, and the runtime may allocate when it starts threads.

Apart from `:unknown_slider` and a `NormalError`, which error a refused call gives is tested by
examples.
