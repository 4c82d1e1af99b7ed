// Checks what the artist sculpted, and turns it into shapes that are quick to blend.

import vectors { Vec3 }
import ./drivers { Driver, Drivers, has_pose }
import ./groups { Groups }
import ./normals { Surface }
import ./packing { packing_lost_bits }
import ./parts { Term }
import ./patches { Neighbors, Triangle }
import ./plain { Shape, blended, is_within, minus }
import ./runs { Runs, has_joins, is_patched }
import ./shading { Shading }
import ./skin { are_given }
import ./tiles { block_size }

// How far from 0 a coordinate may be. This leaves F32 enough room for sums of many offsets, and for
// the products of those that a normal needs.
pub const max_coordinate: F32 = 1e9

// How far from 1 the length of a given normal may be.
const length_tolerance = 0.001

// Stands for a slider of any rig that has one with this name at this place in its order. The name
// is frozen so that copying a Slider doesn't allocate.
pub type Slider { internal index: Size, internal name: Frozen<Text> }

Slider is Equal

// A neutral mesh, and the shapes that were sculpted from it.
pub type Rig {
  pub readonly neutral: List<Vec3<F32>>,
  pub readonly triangles: List<Triangle>,
  internal readonly neutral_normals: List<Vec3<F32>>,
  internal readonly surface: Surface,
  neighbors: Neighbors,
  // A rig only has this if its neutral normals were given.
  internal readonly shading: Shading? = none,
  // How far the neutral mesh's farthest vertex is from the origin.
  internal readonly extent: F64,
  sliders: Map<Text, Slider> = Map(),
  internal readonly groups: Groups = Groups(),
  // Each shape has a driver, and its runs of offsets.
  internal readonly drivers: Drivers = Drivers(),
  internal readonly runs: Runs,
}
  claim @sliders.size == @drivers.slider_count and @runs.shapes.size == @drivers.list.size
  claim @groups.group_of.size <= @sliders.size
  claim every name, slider in @sliders {
    slider.name.value == name and @sliders.position(name) == slider.index
  }
  claim are_in_range(@neutral) and @runs.vertex_count == @neutral.size
  claim @neutral_normals.size == @neutral.size
  claim 0.0 <= @extent <= 2e9 and every vertex in @neutral { vertex.to_f64().length() <= @extent }
  claim @neighbors.links.size == @neutral.size.ceil_div(block_size)
  claim if @shading is some(shading) {
    shading.seams.skin.is_of(@neutral, @triangles, @neutral_normals)
      and every shape in @runs.shapes { has_joins(shape, shading.seams.skin) }
  } else {
    every i, normal in @neutral_normals { identical(normal, plain.normal(@neutral, @triangles, i)) }
  }
  claim @surface.vertex_count == @neutral.size and @surface.triangles == @triangles
  claim @neighbors.triangles == @triangles and patches.are_within(@triangles, @neutral.size)
  claim every i, shape in @runs.shapes {
    is_patched(shape, @triangles)
      and (@drivers.list[i] is :pair(_, _) or is_within(shape.offsets, 2e9))
  }
  claim every method {
    identical(@neutral, old @neutral) and @triangles == old @triangles
  }
  claim every method {
    identical(@neutral_normals, old @neutral_normals) and identical(@shading, old @shading)
  }
  claim every method except [add_group] { identical(@groups, old @groups) }
  // A name stays with its slider.
  claim every method {
    every name, slider in old @sliders { @sliders.get(name) == slider }
  }

pub type RigError =
  | bad_vertex(Int)
  | bad_triangle(Int)
  | wrong_vertex_count(Int)
  | duplicate_slider(Text)
  | unknown_slider
  | not_between(F32)
  | duplicate_in_between(F32)
  | same_slider
  | duplicate_corrective

RigError is Shown {
  fn text(self) -> Text {
    match self {
      :bad_vertex(i) => "vertex {i} has a coordinate that isn't a number within max_coordinate"
      :bad_triangle(i) => "triangle {i} has a corner that isn't one of the mesh's vertices"
      :wrong_vertex_count(needed) => "a sculpt needs {needed} vertices, as the neutral mesh has"
      :duplicate_slider(name) => "there's already a slider named {name}"
      :unknown_slider => "the rig has no such slider"
      :not_between(at) => "an in-between has to be above 0 and below 1, so it can't be at {at}"
      :duplicate_in_between(at) => "the slider already has an in-between at {at}"
      :same_slider => "a corrective needs two different sliders"
      :duplicate_corrective => "those two sliders already have a corrective"
    }
  }
}

// These aren't cases of RigError, so that a `match` on one needn't know about normals.
pub type NormalError = wrong_normal_count(Int) | bad_normal(Int)

NormalError is Shown {
  fn text(self) -> Text {
    match self {
      :wrong_normal_count(needed) => "the mesh needs {needed} normals, one for each vertex"
      :bad_normal(i) => "vertex {i} has a normal whose length isn't within 0.001 of 1"
    }
  }
}

// Nor are these, for the same reason.
pub type GroupError = too_few_sliders(Int) | repeated_slider(Text) | already_grouped(Text)

GroupError is Shown {
  fn text(self) -> Text {
    match self {
      :too_few_sliders(count) => "a group needs at least two sliders, so it can't have {count}"
      :repeated_slider(name) => "the slider named {name} is listed more than once"
      :already_grouped(name) => "the slider named {name} is already in a group"
    }
  }
}

// The triangles are only used for normals, so pass none if you only want positions.
pub fn Rig.new(neutral: [Vec3<F32>], triangles: [Triangle]) -> Rig fails RigError {
  claim never panics
  claim terminates
  claim succeeds
    == (are_in_range(neutral) and every corners in triangles {
      every corner in corners { corner < neutral.size }
    })

  claim if succeeds {
    identical(result.neutral[..], neutral) and result.triangles == triangles
  }

  claim if succeeds { result.drivers.list.size == 0 and result.shading is none }
  claim if succeeds { result.groups.members.size == 0 }

  check_vertices(neutral)
  for i, corners in triangles {
    if corners.any(corner => corner >= neutral.size) { fail :bad_triangle(i) }
  }

  surface = Surface(neutral.size, triangles)
  Rig {
    neutral,
    triangles,
    neutral_normals: surface.normals(neutral),
    surface,
    neighbors: Neighbors(neutral.size, triangles),
    extent: longest(neutral),
    runs: Runs(neutral.size),
  }
}

// Starts a rig with the artist's normal for each neutral vertex. A face shows those at rest, and
// turns them as its skin turns. Vertices with equal positions and equal normals are joined, and
// always share a normal.
pub fn Rig.with_normals(neutral: [Vec3<F32>], triangles: [Triangle], normals: [Vec3<F32>]) -> Rig
    fails RigError | NormalError {
  spec is_mesh = are_in_range(neutral) and patches.are_within(triangles, neutral.size)

  claim never panics
  claim terminates
  claim succeeds == (is_mesh and normals.size == neutral.size and are_given(normals))
  claim if not is_mesh { fails RigError(_) }
  claim if is_mesh and normals.size != neutral.size { fails :wrong_normal_count(neutral.size) }
  claim if is_mesh and normals.size == neutral.size { succeeds or fails :bad_normal(_) }
  claim if fails :bad_normal(i) {
    0 <= i < normals.size and are_given(normals[..i]) and not skin.is_unit(normals[i], 0.001)
  }

  claim if succeeds {
    identical(result.neutral[..], neutral)
      and result.triangles == triangles
      and identical(result.neutral_normals[..], normals)
  }

  claim if succeeds { result.drivers.list.size == 0 and result.shading is not none }
  claim if succeeds { result.groups.members.size == 0 }

  rig = Rig(neutral, triangles)
  if normals.size != neutral.size { fail :wrong_normal_count(neutral.size) }
  if normals.find_where(normal => not is_unit(normal)) is some(i) { fail :bad_normal(i) }

  shading = Shading(neutral, triangles, normals, rig.neutral_normals)
  Rig { ..rig, neutral_normals: normals, shading }
}

// Adds a slider. `sculpt` is the whole mesh as it looks with that slider at 1.
pub fn Rig.add_slider(edit self, name: Str, sculpt: [Vec3<F32>]) -> Slider fails RigError {
  claim never panics except [packing_lost_bits]
  claim terminates
  claim succeeds == ((old self).slider(name) is none and (old self).accepts(sculpt))
  claim if fails { identical(self, old self) }
  claim if succeeds {
    @slider(name) == result and result.index == (old self).slider_count()
  }

  claim every other: Text { other == name or @slider(other) == (old self).slider(other) }
  claim if succeeds {
    @has_one_more(old self)
      and @newest().is_pose(result.index, 1.0)
      and @runs.ends_with(minus(sculpt, @neutral))
  }

  if @sliders.has(name) { fail :duplicate_slider(name) }
  @check_sculpt(sculpt)

  slider = Slider { index: @sliders.size, name: Frozen.of(name) }
  @sliders[name] = slider
  @drivers.add_slider()
  proof offsets_are_small(sculpt, @neutral)
  @runs.store(@neutral, sculpt, [], @neighbors, @shading)
  slider
}

// Adds a pose that a slider passes through on its way, such as an eyelid that's half shut. `sculpt`
// is the whole mesh as it looks with the slider at `at`.
pub fn Rig.add_in_between(edit self, slider: Slider, at: F32, sculpt: [Vec3<F32>]) fails RigError {
  spec is_free = 0.0 < at < 1.0 and not has_pose((old @drivers).list, slider.index, at)

  claim never panics except [packing_lost_bits]
  claim terminates
  claim succeeds == ((old self).has(slider) and is_free and @accepts(sculpt))
  claim if not (old self).has(slider) { fails :unknown_slider }
  claim if fails { identical(self, old self) }
  claim if succeeds {
    @has_one_more(old self)
      and @newest().is_pose(slider.index, at)
      and @runs.ends_with(minus(sculpt, @neutral))
  }

  if not @has(slider) { fail :unknown_slider }
  if not 0.0 < at < 1.0 { fail :not_between(at) }
  if @drivers.shape_at(slider.index, at) is not none { fail :duplicate_in_between(at) }
  @check_sculpt(sculpt)

  @drivers.add_in_between(slider.index, at)
  proof offsets_are_small(sculpt, @neutral)
  @runs.store(@neutral, sculpt, [], @neighbors, @shading)
}

// Adds a fix for two sliders that look wrong together. `sculpt` is the whole mesh as it should look
// with both at 1. The fix applies in proportion to the product of their values.
pub fn Rig.add_corrective(edit self, a: Slider, b: Slider, sculpt: [Vec3<F32>]) fails RigError {
  spec pair = Driver.pair(min(a.index, b.index), max(a.index, b.index))
  spec is_free = a != b and not (old @drivers).list.has(pair)

  claim never panics except [packing_lost_bits]
  claim terminates
  claim succeeds == ((old self).has(a) and (old self).has(b) and is_free and @accepts(sculpt))
  claim if not ((old self).has(a) and (old self).has(b)) { fails :unknown_slider }
  claim if fails { identical(self, old self) }
  claim if succeeds { @has_one_more(old self) and @newest() == pair }
  claim if succeeds {
    undone = [(old self).undoing(min(a.index, b.index)), (old self).undoing(max(a.index, b.index))]
    @runs.ends_with(blended(minus(sculpt, @neutral), (old @runs).shapes, undone))
  }

  if not (@has(a) and @has(b)) { fail :unknown_slider }
  (first, second) = (min(a.index, b.index), max(a.index, b.index))
  if first == second { fail :same_slider }
  if @drivers.list.has(:pair(first, second)) { fail :duplicate_corrective }
  @check_sculpt(sculpt)

  // Only what the two sliders don't already do is stored.
  undone = [@undoing(first), @undoing(second)]
  proof offsets_are_small(sculpt, @neutral)
  proof a_fix_is_small(minus(sculpt, @neutral), @runs.shapes, undone)
  @drivers.add_corrective(first, second)
  @runs.store(@neutral, sculpt, undone, @neighbors, @shading)
}

// Puts two or more sliders in a group, such as mouth shapes that were each sculpted as a whole
// mouth. When a face's values for them come to more than 1, it scales them down to come to 1.
pub fn Rig.add_group(edit self, sliders: [Slider]) fails RigError | GroupError {
  spec are_known = every slider in sliders { (old self).has(slider) }
  spec are_free = every i, slider in sliders {
    not (old @groups).has(slider.index) and every j in 0..i { sliders[j].index != slider.index }
  }

  claim never panics
  claim terminates
  claim succeeds == (are_known and sliders.size >= 2 and are_free)
  claim if not are_known { fails :unknown_slider }
  claim if fails { identical(self, old self) }
  claim if succeeds {
    @groups.members == old @groups.members + [sliders.map(slider => slider.index)]
  }

  claim identical(self, Rig { ..old self, groups: @groups })

  if sliders.any(slider => not @has(slider)) { fail RigError.unknown_slider }
  if sliders.size < 2 { fail :too_few_sliders(sliders.size) }

  var listed = Set<Size>()
  for i, slider in sliders {
    invariant every j in 0..i {
      listed.has(sliders[j].index)
        and not @groups.has(sliders[j].index)
        and every k in 0..j { sliders[k].index != sliders[j].index }
    }

    invariant every index in listed {
      any j in 0..i { sliders[j].index == index }
    }

    if @groups.has(slider.index) { fail :already_grouped(slider.name.value) }
    if listed.has(slider.index) { fail :repeated_slider(slider.name.value) }
    listed.add(slider.index)
  }

  @groups.add(sliders.map(slider => slider.index))
}

pub fn Rig.slider(self, name: Str) -> Slider? {
  claim never panics

  @sliders.get(name)
}

pub fn Rig.slider_count(self) -> Size { @sliders.size }

// Whether this rig has a slider of the same name, at the same place in its order.
internal fn Rig.has(self, slider: Slider) -> Bool {
  claim never panics
  claim result == (@slider(slider.name.value) is some(own) and own.index == slider.index)
  claim if result {
    slider.index < @slider_count() and @slider(slider.name.value) == slider
  }

  slider.index < @sliders.size and @sliders.value_at(slider.index).name == slider.name
}

// The term that takes a slider's full sculpt away.
fn Rig.undoing(self, slider: Size) -> Term {
  proved require slider < @drivers.slider_count

  claim never panics
  claim result.shape < @drivers.list.size and @drivers.list[result.shape].is_pose(slider, 1.0)
  claim result.weight == -1.0

  Term { shape: @drivers.shape_at(slider, 1.0) else never, weight: -1.0 }
}

fn Rig.check_sculpt(self, sculpt: [Vec3<F32>]) fails RigError {
  if sculpt.size != @neutral.size { fail :wrong_vertex_count(@neutral.size) }
  check_vertices(sculpt)
}

fn check_vertices(vertices: [Vec3<F32>]) fails RigError {
  claim succeeds == are_in_range(vertices)

  if are_all_in_range(vertices) { return }
  if vertices.find_where(vertex => not is_in_range(vertex)) is some(i) { fail :bad_vertex(i) }
}

// This has no early exit, so that it's vectorized. Each coordinate of a block has its own lane, so
// that x, y and z needn't be shuffled apart.
simd fn are_all_in_range(vertices: [Vec3<F32>]) -> Bool {
  claim result == are_in_range(vertices)

  var faults = [u32(0); 3 * block_size]
  blocks = vertices.size / block_size
  for block in 0..blocks {
    invariant faults.all(fault => fault == 0) == are_in_range(vertices[..block * block_size])

    for i, vertex in vertices.chunk(block, block_size) {
      invariant faults.all(fault => fault == 0) == are_in_range(vertices[..block * block_size + i])

      faults[3 * i] |= u32(not vertex.x.abs() <= max_coordinate)
      faults[3 * i + 1] |= u32(not vertex.y.abs() <= max_coordinate)
      faults[3 * i + 2] |= u32(not vertex.z.abs() <= max_coordinate)
    }
  }

  faults.all(fault => fault == 0) and vertices[blocks * block_size..].all(is_in_range)
}

inline fn is_in_range(vertex: Vec3<F32>) -> Bool {
  (vertex.x.abs() <= max_coordinate)
    & (vertex.y.abs() <= max_coordinate)
    & (vertex.z.abs() <= max_coordinate)
}

fn is_unit(normal: Vec3<F32>) -> Bool { (normal.to_f64().length() - 1.0).abs() <= length_tolerance }

fn longest(vectors: [Vec3<F32>]) -> F64 {
  proved require are_in_range(vectors)

  claim 0.0 <= result <= 2e9 and every vector in vectors { vector.to_f64().length() <= result }

  var squared = 0.0
  for i, vector in vectors {
    invariant 0.0 <= squared <= 3.1e18
      and every j in 0..i { vectors[j].to_f64().length_squared() <= squared }

    squared = max(squared, vector.to_f64().length_squared())
  }

  squared.sqrt()
}

pub spec fn are_in_range(vertices: [Vec3<F32>]) -> Bool {
  every v in vertices {
    -1e9 <= v.x <= 1e9 and -1e9 <= v.y <= 1e9 and -1e9 <= v.z <= 1e9
  }
}

// Whether this is the normal that a vertex should have when the mesh is at these positions.
pub spec fn Rig.is_normal(self, normal: Vec3<F32>, positions: [Vec3<F32>], vertex: Int) -> Bool {
  if @shading is some(shading) {
    shading.seams.skin.is_normal(normal, positions, vertex)
  } else {
    plain.are_alike(normal, plain.normal(positions, @triangles, vertex))
  }
}

// The weight of each shape, if none is skipped.
pub spec fn Rig.full_weights(self, values: [F32]) -> [F32] {
  @drivers.list.map(driver => driver.share(values))
}

pub spec fn Rig.accepts(self, sculpt: [Vec3<F32>]) -> Bool {
  sculpt.size == @neutral.size and are_in_range(sculpt)
}

// Whether this has all of another rig's shapes as they were, and one more.
pub spec fn Rig.has_one_more(self, before: Rig) -> Bool {
  @drivers.list.size == before.drivers.list.size + 1
    and every i, driver in before.drivers.list { @drivers.list[i].has_role_of(driver) }
    and identical(@runs.shapes[..before.runs.shapes.size], before.runs.shapes)
}

// The driver of the shape that was added last.
spec fn Rig.newest(self) -> Driver {
  require @drivers.list.size > 0

  @drivers.list[@drivers.list.size - 1]
}

proof fn offsets_are_small(sculpt: [Vec3<F32>], neutral: [Vec3<F32>]) {
  require are_in_range(sculpt), are_in_range(neutral)

  claim is_within(minus(sculpt, neutral), 2e9)
}

proof fn a_fix_is_small(both: [Vec3<F32>], shapes: [Shape], undone: [Term]) {
  require is_within(both, 2e9), undone.size == 2
  require every term in undone {
    term.weight == -1.0 and term.shape < shapes.size and is_within(shapes[term.shape].offsets, 2e9)
  }

  claim is_within(blended(both, shapes, undone), 1e10)

  prove identical(blended(both, shapes, undone[..1][..0]), both)
  prove is_within(blended(both, shapes, undone[..1]), 5e9)
}
