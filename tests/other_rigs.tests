// Uses one rig's Sliders with another.

import blendshapes { Face, Rig, Slider }
import random { Rng }
import ./helpers/checks { blend_both_ways, blended }
import ./helpers/meshes { point }
import ./helpers/mouths { Mouth, mouth }

test "a face refuses a slider that its rig has at another place" {
  (a, b) = (Mouth.smile_first(), Mouth.jaw_first())
  var face = Face(Frozen.of(b.rig))
  expect face.set(a.smile, each(1.0, 2.0)) fails :unknown_slider
  expect face.get(a.smile) is none
  expect face.get(b.smile) == 0.0 and face.get(b.jaw) == 0.0
  expect blended(edit face) == mouth()
}

test "a rig refuses a shape for a slider that it has at another place" {
  (a, b) = (Mouth.smile_first(), Mouth.jaw_first())
  sculpt = mouth(7.0, 7.0)
  var rig = copy b.rig
  expect rig.add_in_between(a.smile, 0.5, sculpt) fails :unknown_slider
  expect rig.add_corrective(a.smile, b.smile, sculpt) fails :unknown_slider
  expect rig.add_corrective(b.smile, a.smile, sculpt) fails :unknown_slider
  expect rig.add_corrective(a.smile, b.jaw, sculpt) fails :unknown_slider

  // Any of those shapes would be in use in this pose.
  var face = Face(Frozen.of(rig))
  face.set(b.smile, 0.5)
  face.set(b.jaw, 0.5)
  expect blend_both_ways(edit face).added == 2
  expect face.positions == mouth(2.5, 3.0)
}

test "rigs share a slider that has the same name at the same place" {
  a = Mouth.smile_first()
  var rig = Rig(mouth(), [[0, 1, 2]])
  smile = rig.add_slider("smile", mouth(width: 4.0))
  _ = rig.add_slider("blink", mouth())

  var face = Face(Frozen.of(rig))
  face.set(a.smile, 0.5)
  expect face.get(smile) == 0.5
  expect blended(edit face) == mouth(width: 3.0)
  expect face.set(a.jaw, 0.5) fails :unknown_slider
}

test "a Slider only reads and moves one with its own name and place" (seed: u32) {
  var rng = random.new(seed)
  (ours, theirs) = (Named(edit rng), Named(edit rng))
  for place, slider in theirs.sliders {
    var face = Face(Frozen.of(ours.rig))
    is_shared = ours.shares(theirs, place)
    if is_shared {
      face.set(slider, 0.5)
      expect face.get(slider) == 0.5
    } else {
      expect face.set(slider, 0.5) fails :unknown_slider
      expect face.set(slider, F32.nan()) fails :unknown_slider
      expect face.get(slider) is none
    }

    for i, own in ours.sliders {
      expect face.get(own)
        == if is_shared and ours.names[i] == theirs.names[place] { 0.5 } else { 0.0 }
    }
  }
}

test "a Slider only adds shapes to one with its own name and place" (seed: u32) {
  var rng = random.new(seed)
  (ours, theirs) = (Named(edit rng), Named(edit rng))
  for place, slider in theirs.sliders {
    var rig = copy ours.rig
    if ours.shares(theirs, place) {
      rig.add_in_between(slider, 0.5, nudged)
      expect rig.add_in_between(ours.sliders[place], 0.5, nudged) fails :duplicate_in_between(_)
      for i, own in ours.sliders {
        if i == place { continue }
        rig.add_corrective(slider, own, nudged)
        expect rig.add_corrective(ours.sliders[place], own, nudged) fails :duplicate_corrective
      }
    } else {
      // The unknown slider is reported ahead of anything else that's wrong.
      expect rig.add_in_between(slider, 0.5, nudged) fails :unknown_slider
      expect rig.add_in_between(slider, 2.0, []) fails :unknown_slider
      for other in ours.sliders + [slider] {
        expect rig.add_corrective(slider, other, nudged) fails :unknown_slider
        expect rig.add_corrective(other, slider, []) fails :unknown_slider
      }
    }
  }
}

test "a Slider only groups one with its own name and place" (seed: u32) {
  var rng = random.new(seed)
  (ours, theirs) = (Named(edit rng), Named(edit rng))
  for place, slider in theirs.sliders {
    for i, own in ours.sliders {
      var rig = copy ours.rig
      if not ours.shares(theirs, place) {
        expect rig.add_group([own, slider]) fails :unknown_slider
      } else if i == place {
        expect rig.add_group([own, slider]) fails :repeated_slider(_)
      } else {
        rig.add_group([own, slider])
        var face = Face(Frozen.of(rig))
        for raised in ours.sliders { face.set(raised, 1.0) }
        for j, other in ours.sliders {
          expect face.get(other) == if j == i or j == place { 0.5 } else { 1.0 }
        }
      }
    }
  }
}

// Names that a loose comparison would mix up.
const alike_names: List<Text> = [
  "",
  "jaw",
  "Jaw",
  "jaw ",
  "corner of the mouth, pulled up, L",
  "corner of the mouth, pulled up, R",
]

const nudged = point(1.0, 0.0, 0.0)

// A rig with some of those names, in any order.
data Named { rig: Rig, names: List<Text>, sliders: List<Slider> }

fn Named.new(edit rng: Rng) -> Named {
  names = rng.sample(alike_names, rng.below(alike_names.size + 1))
  var rig = Rig(point(0.0, 0.0, 0.0), [])
  sliders = names.map(name => rig.add_slider(name, nudged))
  Named { rig, names, sliders }
}

fn Named.shares(self, other: Named, place: Int) -> Bool {
  place < @names.size and @names[place] == other.names[place]
}
