# Reviews
Four of the gaps below have since been mended: 1 and 2 of the first review, and 3 and 5 of the
second.

## 2027-01-08, at bb999c0
**No bug was found.**

### What was tried
All of it ran in optimized native builds, mostly from a separate program after `stet add`.
- 1,717 random rigs and about 20,000 blends by both calls, against a new model in F64. They mixed
  groups, in-betweens, correctives, seams and allowances, added in any order, on meshes of 0 to
  2,500 vertices. Readings, positions, normals, the allowance and the return to neutral all held.
  Normals weren't compared with the model where triangles nearly cancel, or past about 172 degrees.
- Bad groups, NaN and negative values, another rig's Slider, odd names, a copied face, and a rig
  that's changed after it was frozen.
- 600,000 coordinates of random bits, which came back exactly, with no panic from the packing check.
- Allowances outside the proof: under 1e-12 on 600 tiny rigs, and on a rig of 600,000 shapes.
- A million vertices, in order and shuffled, a group of 20,000 sliders, and 79,800 correctives.
  The times fit README.md.
- README.md's examples, the demo, the benchmarks, and a release of a caller that claims
  `never allocates`.

### Known gaps, for the owner to decide
README.md or NOTES.md allows each of these, but a user could be hurt by one, and gets no warning.

1. **Writing a group's readings back changes the pose.** With ah and oo at 1, both read 0.5. Set ah
   to that 0.5, and they read 0.333 and 0.667. So a control panel that writes back what it shows
   makes the mouth jump, and dragging ah from 0.5 up to 0.6 lowers it to 0.375.
2. **Rounding can spin a given normal on skin that hasn't turned.** Take the vertices
   (0.1, 0.2, 0.3), (1.3, 0.1, 0.4), (1.1, 1.2, 0.7) and (0.2, 1.4, 0.1), the two-sided triangles
   0 1 2, 0 2 3, 2 1 0 and 3 2 0, and given normals of (0, 0, 1). A slider that only slides them by
   (1, 0, 0) gives vertex 0 the normal (0, 0.94, -0.35) at 0.5, and (0, -0.99, -0.12) at 1. A
   triangle with no real area does the same: (0, 0, 0), (0.1, 0.2, 0.3) and (0.3, 0.6, 0.9), with
   that slider at 1, turns (1, 0, 0) into (0.08, 0.94, -0.33). Should directions that nearly cancel
   count as zero, so that the given normal is kept?
3. **One rounding in an exported file opens a seam.** In README.md's folded sheet, make vertex 5's y
   1.0000001. Vertices 1 and 5 then face (0, 0, 1) and (-1, 0, 0), where they shared a normal.
4. **The allowance doesn't limit shading.** On a triangle with sides of 0.001, an allowance of 0.002
   skips a fold, and the normals are 90 degrees from a full blend's.
5. **A mesh far from the origin loses its skipping.** With 261 shapes that each move a vertex by
   1e-5, an allowance of 0.05 skips them all at the origin, and none at x = 1,000. It only costs
   time.
6. **A given normal misses a twist, and jumps at 179 degrees.** (0.6, 0, 0.8) stays as it is when
   its triangle spins a quarter turn about z. Folded about x, it's (0.6, -0.02, -0.8) at 178.9
   degrees, and (0, -0.02, -1) at 179.1.

The NaN normals that README.md warns of are real, but no real rig is near them. They were seen with
4 million sliders that each move a vertex by 2e9, and 2 million triangles at that vertex.

## 2027-01-08, at 0ee5633
**No bug was found.** This review looked where the one above didn't.

### What was tried
- 2,000 awkward rigs and 12,000 blends, against a new model in F64. They had fans, triangles with a
  repeated corner or with corners in three tiles, mirrored and collapsed sculpts, subnormal offsets,
  in-betweens one float apart, and infinite allowances. Meshes ended at the edges of blocks and
  tiles, and were from 1e-12 to 1e8 wide. Normals weren't compared where triangles nearly cancel, or
  past about 177 degrees.
- Those rigs gave the same bits in plain, `--dev`, `--min` and `--no-avx512` builds, with
  `STET_CORES` at 1, 2, 3 and 64, and with the package as it was before groups (54e2ca6). The first
  60 did in JavaScript and Wasm too, and under valgrind, which reported nothing.
- The project's own tests, with `--js` and with `--wasm`. arm64 couldn't be built here.
- 600 jobs that share a rig and look up its Sliders, by `parallel.map` and `cores.map`, while a
  third of them add a group to their copy. A used face matched a new one, down to the signs of zeros.
- A C host that flushes subnormals to zero, as game engines do. The packing check didn't panic.
- Times: the scene before and after groups, 200,000 tied or ordered shapes under an allowance, and a
  million triangles at one vertex. The scene's were the same within noise, and no step of the others
  took a second.

### More gaps, for the owner to decide
I saw each of these. None counts as a bug, since the documents allow it or the ticket implies it.

1. **Grouping two sliders spoils their corrective.** One vertex is at x = 0, and ah, oo and their
   corrective each put it at 8. With both at 1, it's at 8 with just the group or just the corrective,
   and at 6 with both. So a rig that cured a pile-up with a corrective gets a weaker mouth once it's
   grouped. The ticket's case 4 asks for this sum. Should README.md warn of it?
2. **An in-between can push past a corrective.** Blink, squint and their corrective each put a lid
   at 8. With squint at 1 and blink at 0.5, it's at 8. Give blink an in-between at 0.5 that puts it
   at 7, and it's at 11, past every sculpt. NOTES.md says that in-betweens don't change a corrective.
3. **A caller's claim that `get` reads what was set now stops its release,** even if it has no
   groups. A program with this function releases against 54e2ca6. Now it builds and runs as before,
   but `stet release` says that the claim isn't proved:

       fn shut(edit face: Face, blink: Slider) {
         claim if succeeds { face.get(blink) == some(F32(1)) }
         face.set(blink, 1.0)
       }

   That's right, since the face might have groups. But the ticket says that today's programs work
   unchanged, and the caller has no public way to require that a slider is in no group.
4. **A normal pops when its triangle collapses,** as a lid's may at the end of a blink. Take
   (0, 0, 0), (1, 0, 0) and (0, 1, 0), and a slider that puts the last at (0, 0, 1) at 0.5, and at
   (0, 0, 0) at 1. The normal is (0, -1, 0) at 0.999. At 1 it's zero, or if (0, 0, 1) was given, it
   snaps back to that.
5. **Sculpts that never quite fade to zero are slow.** On a flat grid of 160 by 160 vertices, 1 wide
   at z = 0, take 100 Gaussian bumps in z with a height and a sigma of 0.05, all at 0.5. A blend takes
   8 ms, against 0.5 ms once offsets under 1e-6 are cut to 0. It only costs time.
