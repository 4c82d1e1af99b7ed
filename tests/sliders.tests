// Checks plain sliders by examples, and the meshes and values that they accept.

import blendshapes { Face, Rig, max_coordinate }
import vectors { vec3 }
import ./helpers/checks { blend_both_ways, blended }
import ./helpers/meshes { bits, point }

test "sliders add their shares of their sculpts" {
  var rig = Rig(point(1.0, 1.0, 1.0), [])
  smile = rig.add_slider("smile", point(3.0, 1.0, 1.0))
  jaw = rig.add_slider("jaw", point(5.0, -3.0, 1.0))
  expect rig.slider("jaw") == jaw and rig.slider("frown") is none and rig.slider_count() == 2

  var face = Face(Frozen.of(rig))
  face.set(smile, 0.5)
  expect blended(edit face) == point(2.0, 1.0, 1.0)
  face.set(jaw, 0.25)
  expect blended(edit face) == point(3.0, 0.0, 1.0)
}

test "a neutral mesh keeps its negative zeros and its tiniest numbers" {
  neutral = point(-0.0, 1e-44, max_coordinate)
  var rig = Rig(neutral, [])
  smile = rig.add_slider("smile", point(1.0, 2.0, 3.0))

  var face = Face(Frozen.of(rig))
  face.set(smile, each(0.0, -0.0))
  expect bits(blended(edit face)) == bits(neutral)
}

test "faces that share a rig have their own sliders" {
  var rig = Rig(point(0.0, 0.0, 0.0), [])
  smile = rig.add_slider("smile", point(1.0, 0.0, 0.0))
  frozen = Frozen.of(rig)

  var happy = Face(frozen), calm = Face(frozen)
  happy.set(smile, 1.0)
  blend_both_ways(edit happy)
  expect blended(edit calm) == point(0.0, 0.0, 0.0)
  expect happy.positions == point(1.0, 0.0, 0.0)
}

test "a mesh may be empty" {
  var rig = Rig([], [])
  smile = rig.add_slider("smile", [])
  var face = Face(Frozen.of(rig))
  face.set(smile, 1.0)
  expect blended(edit face).is_empty()
}

test "a coordinate has to be a number within the limit" {
  bad = each(F32.nan(), F32.infinity(), -max_coordinate.nextafter(F32.infinity()))
  mesh = each(point(bad, 0.0, 0.0), point(0.0, bad, 0.0), point(0.0, 0.0, bad))
  expect Rig(point(0.0, 0.0, 0.0) + mesh, []) fails :bad_vertex(1)

  var rig = Rig(point(0.0, 0.0, 0.0), [])
  expect rig.add_slider("smile", mesh) fails :bad_vertex(0)
  expect rig.slider("smile") is none
}

test "a bad coordinate is found anywhere in a large mesh, by every call that takes one" {
  neutral = List.filled_by(25_003, i => vec3(F32(i), max_coordinate, -max_coordinate))
  var rig = Rig(neutral, [])
  (smile, jaw) = (rig.add_slider("smile", neutral), rig.add_slider("jaw", neutral))

  // These are at the edges of vectors and tiles, and past the last whole one.
  for i, at in [0, 7, 8, 1023, 1024, 8192, 24_575, 24_576, 25_002] {
    bad = [F32.nan(), -F32.infinity(), max_coordinate.nextafter(F32.infinity())][i % 3]
    var mesh = copy neutral
    mesh[at] = [vec3(bad, 0.0, 0.0), vec3(0.0, bad, 0.0), vec3(0.0, 0.0, bad)][i / 3]

    expect Rig(mesh, []) fails :bad_vertex(at)
    expect rig.add_slider("blink", mesh) fails :bad_vertex(at)
    expect rig.add_in_between(smile, 0.5, mesh) fails :bad_vertex(at)
    expect rig.add_corrective(smile, jaw, mesh) fails :bad_vertex(at)
  }
}

test "a slider needs a new name and a sculpt of the right size" {
  var rig = Rig(point(0.0, 0.0, 0.0), [])
  _ = rig.add_slider("smile", point(1.0, 0.0, 0.0))
  expect rig.add_slider("smile", point(2.0, 0.0, 0.0)) fails :duplicate_slider("smile")
  expect rig.add_slider("blink", []) fails :wrong_vertex_count(1)
  expect rig.slider_count() == 1
}

test "a slider only goes from 0 to 1" {
  var rig = Rig(point(0.0, 0.0, 0.0), [])
  smile = rig.add_slider("smile", point(1.0, 0.0, 0.0))
  var face = Face(Frozen.of(rig))
  face.set(smile, 0.5)
  expect face.set(smile, each(F32.nan(), F32.infinity(), -0.001, 1.001)) fails :bad_value(_)
  expect face.get(smile) == 0.5
}

test "a face doesn't know a slider that was added after its rig was frozen" {
  var rig = Rig(point(0.0, 0.0, 0.0), []), face = Face(Frozen.of(rig))
  late = rig.add_slider("late", point(1.0, 0.0, 0.0))
  expect face.set(late, 1.0) fails :unknown_slider
  expect face.get(late) is none
}
