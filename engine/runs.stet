// Stores a shape as runs of moved vertices, and adds it to a mesh.

import vectors { Vec3 }

// A run is made of groups of this many vertices, which fill three vectors of 32 bytes. Padding it
// with a few zeros costs less than finishing it one vertex at a time, which is only done where the
// mesh ends.
const group_size = 8

// The vertices from `start` up to, but not including, `end`.
data Run { start: u32, end: u32 }

pub type Runs {
  runs: List<Run>,
  // The offsets of every run's vertices, end to end.
  offsets: List<Vec3<F32>>,
}

// Takes an offset for each vertex of a mesh, and keeps the stretches that aren't zero.
pub fn Runs.of(dense: [Vec3<F32>]) -> Runs {
  require dense.size <= u32.max_value()

  var runs = List<Run>(), covered = 0
  for vertex, offset in dense {
    if vertex < covered or offset == Vec3.zero() { continue }
    covered = min(vertex + group_size, dense.size)
    if edit runs.last() is some(run) and run.end == vertex {
      run.end = u32(covered)
    } else {
      runs.push(Run { start: u32(vertex), end: u32(covered) })
    }
  }

  var offsets = List<Vec3<F32>>()
  offsets.reserve(runs.sum(run => Int(run.end - run.start)))
  for run in runs { offsets.extend(dense[run.start..run.end]) }
  Runs { runs, offsets }
}

// Moves each vertex by its offset times `weight`.
pub simd fn Runs.add_to(self, edit positions: [Vec3<F32>], weight: F32) {
  var done = 0
  for run in @runs {
    edit moved = positions[run.start..run.end]
    offsets = @offsets[done..done + moved.size]
    for i in 0..moved.size { moved[i] += offsets[i].scale(weight) }
    done += moved.size
  }
}
