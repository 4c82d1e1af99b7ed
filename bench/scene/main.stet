// Times a scene of 40 talking characters, who share four rigs and are played from facial capture.
//
// The arguments are the number of frames, how many vertices there are along a side of a head's
// grid, and how they're numbered. With `one-core` before them, it calls `blend` in place of
// `blend_in_parallel`. With `seams`, the heads have seams and given normals. Times go to standard
// error, so that two builds print the same.

import blendshapes { Face, Rig, Slider }
import random { Rng }
import vectors { Vec3 }
import ./head { Head, Numbering, Spot }

const rig_count = 4
const face_count = 40
const close_count = 8
const slider_count = 150
const corrective_count = 300
const island_size = 32

// Half of the shapes are around the mouth, and a quarter around each eye.
const mouth = Spot { across: 0.5, up: 0.34 }
const features = [mouth, Spot { across: 0.38, up: 0.62 }, mouth, Spot { across: 0.62, up: 0.62 }]

// Where a slider is in its cycle at the first frame, and how far it goes in each.
data Channel { slider: Slider, phase: F64, speed: F64 }

data Character { face: Face, channels: List<Channel>, allowance: F32 }

fn main() -> u8 {
  is_on_one_core = Env.args().any(arg => arg == "one-core")
  has_seams = Env.args().any(arg => arg == "seams")
  (frames, side, numbering) = parse_arguments(from: Int(is_on_one_core) + Int(has_seams)) else {
    Log.line("usage: scene [one-core] [seams] [FRAMES [SIDE patches|rows|shuffled]]")
    return 2
  }

  started = Clock.monotonic()
  var rng = random.new(1)
  rigs = List.filled_by(rig_count, _ => {
    var model = Head(edit rng, side, numbering)
    if has_seams { model.cut_seams(island_size) }
    Frozen.of(rigged(edit rng, model, has_seams))
  })

  var cast = List.filled_by(face_count, i => Character(edit rng, rigs[i % rig_count], i))
  ready = Clock.monotonic()

  var checksum = 0.0, added = 0, skipped = 0, blending = 0s
  for frame in 0..frames {
    for edit character in cast {
      for channel in character.channels { character.face.set(channel.slider, channel.value(frame)) }
      before = Clock.monotonic()
      counts = if is_on_one_core {
        character.face.blend(character.allowance)
      } else {
        character.face.blend_in_parallel(character.allowance)
      }

      blending += Clock.monotonic() - before

      added += counts.added
      skipped += counts.skipped
      checksum += read_mesh(character.face)
    }
  }

  Log.line(
    "rigged in {ready - started}, played in {Clock.monotonic() - ready}, of which blends took {blending}"
  )
  Console.print("{added} shapes added, {skipped} skipped, checksum {checksum}")
  0
}

fn parse_arguments(from: Int) -> (Size, u16, Numbering)? {
  match Env.args()[from..] {
    [] => (600, 158, :patches)
    [frames] => (try Size.of(try frames.to_int()), 158, :patches)
    [frames, side, name] => (
      try Size.of(try frames.to_int()),
      try u16.of(try side.to_int()),
      try Numbering.all.first_where(numbering => name == numbering.name),
    )
    else => none
  }
}

fn rigged(edit rng: Rng, model: Head, has_normals: Bool) -> Rig {
  var rig = if has_normals {
    Rig.with_normals(model.neutral, model.triangles, model.normals())
  } else {
    Rig(model.neutral, model.triangles)
  }

  var sliders = List<Slider>()
  seeds = List.filled_by(slider_count, _ => rng.below(1 << 30))
  for i in 0..slider_count {
    var sculpt = copy model.neutral
    express(model, edit sculpt, i, seeds[i], 1.0)
    sliders.push(rig.add_slider("slider {i}", sculpt))
  }

  for i in 0..slider_count by 3 {
    var sculpt = copy model.neutral
    express(model, edit sculpt, i, seeds[i], 0.35 + 0.3 * rng.float())
    rig.add_in_between(sliders[i], 0.5, sculpt)
  }

  // A corrective is for two sliders of the same feature, and is sculpted on top of them both.
  var pairs = Set<(Int, Int)>()
  while pairs.size < corrective_count {
    (a, b) = (rng.below(slider_count), rng.below(slider_count))
    if a >= b or feature(a) != feature(b) or pairs.has((a, b)) { continue }
    pairs.add((a, b))

    var sculpt = copy model.neutral
    for i in [a, b] { express(model, edit sculpt, i, seeds[i], 1.0) }
    pull_near(edit rng, model, edit sculpt, feature(a), 0.3)
    rig.add_corrective(sliders[a], sliders[b], sculpt)
  }

  rig
}

fn feature(slider: Int) -> Spot { features[slider % features.size] }

// Adds a slider's expression to a sculpt. One slider in 30 moves the whole jaw.
fn express(model: Head, edit sculpt: [Vec3<F32>], slider: Int, seed: Int, strength: F64) {
  var rng = random.new(seed)
  if slider % 30 == 0 {
    model.pull(edit rng, edit sculpt, mouth, 1.0 / 3.0, 0.1 * head.width * strength)
  } else {
    pull_near(edit rng, model, edit sculpt, feature(slider), strength)
  }
}

// Moves 1% to 10% of the vertices, by up to 1% to 5% of the head's width at full strength.
fn pull_near(edit rng: Rng, model: Head, edit sculpt: [Vec3<F32>], spot: Spot, strength: F64) {
  across = spot.across + 0.2 * (rng.float() - 0.5)
  up = spot.up + 0.16 * (rng.float() - 0.5)
  share = 0.01 + 0.09 * rng.float()
  reach = (0.01 + 0.04 * rng.float()) * head.width * strength
  model.pull(edit rng, edit sculpt, Spot { across, up }, share, reach)
}

// The first characters are close, and the others allow from 0.1% to 2% of the head's width.
fn Character.new(edit rng: Rng, rig: Frozen<Rig>, number: Int) -> Character {
  channels = List.filled_by(slider_count, i => Channel {
    slider: rig.slider("slider {i}") else panic("every rig has these sliders"),
    phase: rng.float(),
    speed: 0.002 + 0.004 * rng.float(),
  })

  distance = F64(number - close_count) / F64(face_count - close_count - 1)
  allowance = if number < close_count { 0.0 } else { (0.001 + 0.019 * distance) * head.width }
  Character { face: Face(rig), channels, allowance: F32(allowance) }
}

// In each 150 parts of its cycle, a slider rests for 50, is faint for 80 and is well raised for 20.
fn Channel.value(self, frame: Int) -> F32 {
  turns = @phase + @speed * F64(frame)
  level = 300.0 * (turns - turns.floor() - 0.5).abs()
  faint = 0.05 * (level - 50.0) / 80.0
  raised = 0.05 + 0.95 * (level - 130.0) / 20.0
  F32(max(0.0, max(faint, raised)))
}

// Stands in for a renderer, which reads every position and normal.
fn read_mesh(face: Face) -> F64 {
  var sum = Vec3<F32>.zero()
  for i, position in face.positions { sum += position + face.normals[i] }
  sum.x + sum.y + sum.z
}
