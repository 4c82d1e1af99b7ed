// Times blending on a square sheet with 150 sliders, 50 in-betweens and 100 correctives.
//
// The first argument is how many vertices there are along a side. With `shuffled` after it, the
// vertices are numbered at random, which is the worst case for runs.

import blendshapes { Face, Rig, Slider, Triangle }
import random { Rng }
import vectors { Vec3, vec3 }

const slider_count = 150

fn main() -> u8 {
  (side, is_shuffled) = parse_arguments() else {
    Log.line("usage: bench SIDE [shuffled]")
    return 2
  }

  var rng = random.new(1), rig = sheet(edit rng, side, is_shuffled)
  sculpts = List.filled_by(slider_count, _ => with_bump(edit rng, rig.neutral))
  started = Clock.monotonic()
  sliders = add_shapes(edit rig, edit rng, sculpts)
  Console.print("{rig.neutral.size} vertices, rigged in {Clock.monotonic() - started}")

  var face = Face(Frozen.of(rig))
  for raised in [3, 40, slider_count] {
    values = List.filled_by(raised, _ => F32(rng.float().powi(3)))
    for i, value in values { face.set(sliders[i], value) }

    Console.print("{raised} sliders raised")
    report(() => "plain, with the sliders' own sculpts only ({plain_blend(rig, sculpts, values)})")
    for allowance in [F32(0), 0.01] {
      report(() => "allowance {allowance}: {face.blend_in_parallel(allowance)}")
    }
  }

  0
}

fn parse_arguments() -> (u16, Bool)? {
  match Env.args() {
    [side] => (try u16.of(try side.to_int()), false)
    [side, "shuffled"] => (try u16.of(try side.to_int()), true)
    else => none
  }
}

// Prints the median time of a job, and what the job says that it did.
fn report<E>(job: fn() -> Text fails E) fails E {
  var times = List<Duration>(), label = ""
  for _ in 0..51 {
    started = Clock.monotonic()
    label = job()
    times.push(Clock.monotonic() - started)
  }

  times.sort()
  Console.print("{times[times.size / 2].micros().with_commas().pad_start(9)} us  {label}")
}

// Blends every vertex of every sculpt in use, and then works out every normal. Returns a checksum,
// so that the work isn't optimized away.
fn plain_blend(rig: Rig, sculpts: [List<Vec3<F32>>], values: [F32]) -> F32 {
  var positions = copy rig.neutral, sums = List.filled(rig.neutral.size, Vec3<F32>.zero())
  for slider, value in values {
    for i, target in sculpts[slider] { positions[i] += (target - rig.neutral[i]).scale(value) }
  }

  for corners in rig.triangles {
    origin = positions[corners[0]]
    area = (positions[corners[1]] - origin).cross(positions[corners[2]] - origin)
    for corner in corners { sums[corner] += area }
  }

  var checksum = F32(0)
  for sum in sums { checksum += sum.normalize_or_zero().z }
  checksum
}

// A flat square, one unit wide.
fn sheet(edit rng: Rng, side: Size, is_shuffled: Bool) -> Rig {
  var numbers = List.filled_by(side * side, i => u32(i))
  if is_shuffled { rng.shuffle(edit numbers) }

  var vertices = List.filled(numbers.size, Vec3<F32>.zero()), triangles = List<Triangle>()
  for i, number in numbers {
    (x, y) = (i % side, i / side)
    vertices[number] = vec3(F32(x), F32(y), 0.0) / F32(side)
    if x + 1 == side or y + 1 == side { continue }
    triangles.push([number, numbers[i + 1], numbers[i + side]])
    triangles.push([numbers[i + 1], numbers[i + side + 1], numbers[i + side]])
  }

  Rig(vertices, triangles)
}

fn add_shapes(edit rig: Rig, edit rng: Rng, sculpts: [List<Vec3<F32>>]) -> List<Slider> {
  sliders = List.filled_by(sculpts.size, i => rig.add_slider("slider {i}", sculpts[i]))
  for i, sculpt in sculpts {
    if i % 3 == 0 {
      rig.add_in_between(sliders[i], 0.5, with_bump(edit rng, rig.neutral))
    } else {
      both = List.filled_by(sculpt.size, v => sculpt[v] + (sculpts[i - 1][v] - rig.neutral[v]))
      rig.add_corrective(sliders[i - 1], sliders[i], with_bump(edit rng, both))
    }
  }

  sliders
}

// Raises a round bump, which covers about a tenth of the sheet.
fn with_bump(edit rng: Rng, mesh: [Vec3<F32>]) -> List<Vec3<F32>> {
  (x, y) = rng.float32_pair()
  radius = F32(0.1 + 0.2 * rng.float())
  mesh.map(vertex => {
    closeness = max(0.0, 1.0 - (vertex - vec3(x, y, vertex.z)).length() / radius)
    Vec3 { ..vertex, z: vertex.z + 0.05 * closeness * closeness }
  })
}
