// Checks what a refused call says, and which fault it reports when there are several.

import blendshapes { Face, Rig, Slider }
import ./helpers/meshes { point }

const origin = point(0.0, 0.0, 0.0)

// What a call's failure says.
fn refusal<E: Shown>(call: fn() fails E) -> Text {
  call() catch e { return "{e}" }
  "it wasn't refused"
}

// One vertex, with two sliders, an in-between for the first, and their corrective.
fn full_rig() -> Rig {
  var rig = Rig(origin, [])
  (smile, jaw) = (rig.add_slider("smile", origin), rig.add_slider("jaw", origin))
  rig.add_in_between(smile, 0.5, origin)
  rig.add_corrective(smile, jaw, origin)
  rig
}

fn slider_of(rig: Rig, name: Str) -> Slider { rig.slider(name) else panic("it's the rig's") }

test "a fault in a shape's name or sliders is reported ahead of one in its sculpt" {
  var rig = full_rig()
  (smile, jaw) = (slider_of(rig, "smile"), slider_of(rig, "jaw"))
  expect refusal(() => { _ = rig.add_slider("smile", []) })
    == "there's already a slider named smile"
  expect refusal(() => rig.add_in_between(smile, 1.0, []))
    == "an in-between has to be above 0 and below 1, so it can't be at 1"
  expect refusal(() => rig.add_in_between(smile, 0.5, []))
    == "the slider already has an in-between at 0.5"
  expect refusal(() => rig.add_corrective(smile, smile, []))
    == "a corrective needs two different sliders"
  expect refusal(() => rig.add_corrective(jaw, smile, []))
    == "those two sliders already have a corrective"
}

test "a sculpt's size is reported ahead of its coordinates" {
  var rig = full_rig()
  lost = point(F32.nan(), F32.nan(), F32.nan())
  expect refusal(() => { _ = rig.add_slider("blink", lost + lost) })
    == "a sculpt needs 1 vertices, as the neutral mesh has"
}

test "a mesh's coordinates are reported ahead of its triangles" {
  expect refusal(() => { _ = Rig(point(F32.nan(), 0.0, 0.0), [[0, 1, 2]]) })
    == "vertex 0 has a coordinate that isn't a number within max_coordinate"
  expect refusal(() => { _ = Rig(origin, [[0, 1, 2]]) })
    == "triangle 0 has a corner that isn't one of the mesh's vertices"
}

test "a face says what's wrong with a value, an allowance or a slider" {
  var rig = full_rig(), face = Face(Frozen.of(rig))
  (smile, late) = (slider_of(rig, "smile"), rig.add_slider("late", origin))
  expect refusal(() => face.set(smile, 1.5))
    == "a slider goes from 0 to 1, so it can't be set to 1.5"
  expect refusal(() => face.set(late, 1.0)) == "the face's rig has no such slider"

  bad_allowance = "an allowance is 0 or more, so it can't be -0.5"
  expect refusal(() => { face.blend(-0.5) }) == bad_allowance
  expect refusal(() => { face.blend_in_parallel(-0.5) }) == bad_allowance
}
