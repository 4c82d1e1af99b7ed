# Notes

## Open questions
None.

## Rules that must always hold
1. What's at rest comes back bit for bit. When every slider reads 0, I get my neutral mesh and its
   normals, whatever the face did before. A vertex keeps its given normal while none of the
   triangles that make its direction has moved, and in every pose if those cancel out or have no
   real area at rest.
2. Skipping shapes never moves any vertex by more than my allowance, all of them taken together.
3. Neither the order in which I set the sliders nor the number of cores ever changes the result.
4. The result matches plain blending of the values that `get` reads, apart from rounding, and from
   coordinates of an offset that are under 1e-12 of their shape's longest offset.
5. A corrective does nothing unless both of its sliders are raised.
6. The normals that I get belong to the positions that I get, and joined vertices have equal ones,
   in every pose and at any allowance. Giving normals never changes a position, or which shapes are
   skipped.
7. No mesh, sculpt or pose makes a call panic, or makes a position NaN or infinite. A call that's
   refused changes nothing.
8. `set`, `get`, `get_setting`, `is_grouped` and `blend` never touch the heap.
9. A blend only writes near the shapes that it or the blend before it added. A vertex that's joined
   to one near a shape is near that shape too, whatever its number.
10. Time and memory stay in proportion to the mesh, however many vertices are joined at one place.
11. A Slider only ever reads, sets, groups or adds to a slider with its own name.
12. A group only ever lowers what its own sliders read, and those values never come to more than 1,
    apart from rounding. No slider reads more than I set it to.
13. A slider's setting is what I last set it to, whatever I do to the others, and setting it to that
    changes nothing.

## Other rules
**Meshes and shapes**
- A coordinate has to be a number within `max_coordinate` (1e9) of zero, so that F32 can't overflow.
- Triangles number their corners by u32, so only a mesh's first 2^32 vertices can be in one.
- Sliders' names are unique. A slider has at most one in-between at each value, which is above 0
  and below 1. A pair of different sliders has at most one corrective.
- An in-between below 1e-9 is accepted, though `set` can't put its slider exactly there.
- A mesh's coordinates are checked before its triangles. A shape's name or sliders are checked
  before its sculpt's size, and that before its coordinates.
- A face doesn't see shapes or groups that are added after its rig was frozen.

**Sliders and groups**
- Two Sliders are equal if they have the same name and place in their rigs' order, so rigs that add
  the same names in the same order share them. One that a rig doesn't know is in no group, and is
  refused ahead of any other fault.
- Copying a Slider doesn't allocate, but dropping the last copy frees its name. So code that claims
  `never frees` should be passed its Sliders, and not look them up or copy them.
- A value from 1e-9 to 1 is kept exactly, and one below 0 is refused, however small. The shapes of a
  slider that reads 0 count as neither added nor skipped.
- A group has at least two sliders, and a slider is in at most one group, once. After an unknown
  slider, a list fails with `:too_few_sliders`, and then with `:repeated_slider` or
  `:already_grouped` for the first slider that's either.
- A group's total is added up in F64 and then rounded to F32. So values such as 0.6 and 0.4, which
  only come to more than 1 because F32 can't hold them, aren't scaled.
- Values that are scaled to below 1e-9 still count toward the total, and come back when it falls.

**Blending**
- A new face shows the neutral mesh, and an allowance has to be 0 or more.
- A shape's share of the allowance is its weight times its longest offset, and the smallest shares
  are skipped first. Shares add up even if the shapes move different vertices.
- While a shape is in use, a coordinate of -0 that it doesn't move may come back as 0.

**Normals**
- A direction is zero if its triangles cancel out exactly in F32, have no area that F32 can hold, or
  don't exist. A triangle counts once toward it, even if two of its corners are joined.
- A triangle with no area still counts toward the longest side that areas are compared with.
- A rig needs one given normal for each vertex, or it fails with `:wrong_normal_count`. So an empty
  list is refused, unless the mesh is empty too.
- A given normal's length has to be within 0.001 of 1, in F64, or it fails with `:bad_normal`. So
  (0, 0, 1.001) is refused, since the nearest F32 is a little above 1.001.
- Which vertices are joined is settled when the rig is started, taking -0 for 0.
- Rest and present directions are compared as F32 gives them. So skin that has moved without turning
  may get its given normal scaled to unit length and rounded, and not bit for bit.
