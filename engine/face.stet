// Holds one character's sliders, and blends its mesh from them.

import vectors { Vec3 }
import ./deforming { deform, deform_in_parallel, is_at_rest_outside }
import ./drivers { zero_if_faint }
import ./groups { is_value, one_group_is_enough }
import ./parts { Term }
import ./plain { are_alike, blended, terms_of }
import ./rig { Rig, Slider }
import ./skipping { Skipper }
import ./tiles { Blocks, block_size, tile_count }

// One character's sliders, and all the memory that blending needs. Many faces can share a rig.
pub type Face {
  internal readonly rig: Frozen<Rig>,
  // Where each slider stands, after any scaling by its group.
  internal readonly values: List<F32>,
  // What each slider that's in a group was last set to. The others' places aren't used.
  internal readonly settings: List<F32>,
  // The vertices as of the last blend, in the neutral mesh's order.
  pub readonly positions: List<Vec3<F32>>,
  // A unit vector for each position, which is the mean direction of its triangles, weighted by
  // their areas. It's zero where those add up to exactly zero. Where they nearly do, as when they
  // face both ways or have collapsed, rounding decides its direction.
  //
  // If the rig was given normals, these are those, each turned as that direction has turned. One
  // whose triangles cancel out or have no real area at rest is never turned.
  pub readonly normals: List<Vec3<F32>>,
  // The blocks of each tile whose positions or normals may differ from the neutral mesh's.
  changed: List<Blocks>,
  // The rest is scratch space for `blend`.
  internal readonly weights: List<F32>,
  skipper: Skipper,
  terms: List<Term>,
}
  claim @values.size == @rig.drivers.slider_count and @values.all(value => 0.0 <= value <= 1.0)
  // No slider stands near the bottom of F32's range, where arithmetic is slow.
  claim @values.all(value => value == 0.0 or value >= 1e-9)
  // Where a group's sliders stand depends only on what each of them was last set to.
  claim @settings.all(is_value) and @rig.groups.are_scaled(@values, @settings)
  claim @weights.size == @rig.drivers.list.size and @terms.size == @weights.size
  claim @skipper.distances.size == @weights.size
  claim @normals.size == @positions.size
    and tiles.is_patch(@changed, @positions.size.ceil_div(block_size))
  claim is_at_rest_outside(@changed, @positions, @rig.neutral)
  claim is_at_rest_outside(@changed, @normals, @rig.neutral_normals)
  // No pose makes a position NaN or infinite.
  claim plain.is_within(@positions, plain.farthest)
  // The normals always belong to the positions.
  claim every i, normal in @normals { @rig.is_normal(normal, @positions, i) }

// What a blend did with the shapes that the sliders called for.
pub data BlendCounts { added: Size, skipped: Size }

pub type PoseError = unknown_slider | bad_value(F32) | bad_allowance(F32)

PoseError is Shown {
  fn text(self) -> Text {
    match self {
      :unknown_slider => "the face's rig has no such slider"
      :bad_value(value) => "a slider goes from 0 to 1, so it can't be set to {value}"
      :bad_allowance(allowance) => "an allowance is 0 or more, so it can't be {allowance}"
    }
  }
}

// Makes a face with every slider at zero.
pub fn Face.new(rig: Frozen<Rig>) -> Face {
  claim never panics
  claim identical(result.rig, rig) and result.values.all(value => value == 0.0)
  claim result.settings.all(setting => setting == 0.0)
  claim every slider: Slider {
    result.get_setting(slider) is none or result.get_setting(slider) == 0.0
  }

  claim result.looks_new()

  Face {
    rig,
    values: List.filled(rig.slider_count(), F32(0)),
    settings: List.filled(rig.groups.group_of.size, F32(0)),
    positions: rig.neutral,
    normals: rig.neutral_normals,
    weights: List.filled(rig.drivers.list.size, F32(0)),
    terms: List.filled(rig.drivers.list.size, Term { shape: 0, weight: 0.0 }),
    skipper: Skipper(rig.drivers.list.size),
    changed: List.filled(tile_count(rig.neutral.size), u64(0)),
  }
}

// Where a slider stands after any scaling by its group, or none if the rig has no such slider.
pub fn Face.get(self, slider: Slider) -> F32? {
  claim never panics
  claim never allocates
  claim never frees
  claim identical(result, if @rig.has(slider) { some(@values[slider.index]) } else { none })

  if not @rig.has(slider) { return none }
  @values[slider.index]
}

// What a slider was last set to, before any scaling by its group, or none if the rig has no such
// slider. Setting it to that changes nothing.
pub fn Face.get_setting(self, slider: Slider) -> F32? {
  claim never panics
  claim never allocates
  claim never frees
  claim identical(result, if @rig.has(slider) { some(@setting(slider.index)) } else { none })

  if not @rig.has(slider) { return none }
  if @rig.groups.has(slider.index) { @settings[slider.index] } else { @values[slider.index] }
}

// Whether a slider is in a group. One that isn't always reads its setting, and one that the rig
// doesn't have is in none.
pub fn Face.is_grouped(self, slider: Slider) -> Bool {
  claim never panics
  claim never allocates
  claim never frees
  claim result == (@rig.has(slider) and @rig.groups.members.any(group => group.has(slider.index)))
  claim result or identical(@get(slider), @get_setting(slider))

  @rig.has(slider) and @rig.groups.has(slider.index)
}

// Sets a slider to a value from 0 to 1, taking one above 0 and below 1e-9 as 0. If it's in a group,
// that's scaled again at once, from what its sliders were set to. The mesh follows at the next
// `blend`.
pub fn Face.set(edit self, slider: Slider, value: F32) fails PoseError {
  spec kept = if 0.0 < value < 1e-9 { F32(0) } else { value }

  claim never panics
  claim never allocates
  claim never frees
  claim succeeds == ((old self).get(slider) is not none and 0.0 <= value <= 1.0)
  claim if not @rig.has(slider) { fails :unknown_slider }
  claim if succeeds { identical(@setting(slider.index), kept) } else { identical(self, old self) }
  claim every i in 0..@values.size {
    i == slider.index or identical(@setting(i), (old self).setting(i))
  }

  claim if succeeds { identical(@get_setting(slider), some(kept)) }
  claim every other: Slider {
    other == slider or identical(@get_setting(other), (old self).get_setting(other))
  }

  claim if succeeds and not @is_grouped(slider) { identical(@get(slider), some(kept)) }
  claim every other: Slider {
    other == slider
      or @rig.groups.group_with(slider.index).has(other.index)
      or identical(@get(other), (old self).get(other))
  }

  claim identical(@rig, old @rig)
  claim identical(@positions, old @positions) and identical(@normals, old @normals)

  if not @rig.has(slider) { fail :unknown_slider }
  if not 0.0 <= value <= 1.0 { fail :bad_value(value) }
  if @rig.groups.has(slider.index) {
    @settings[slider.index] = zero_if_faint(value)
    @rig.groups.scale(slider.index, @settings, edit @values)
    proof one_group_is_enough(
      @rig.groups,
      slider.index,
      @values,
      @settings,
      old @values,
      old @settings,
    )
  } else {
    @values[slider.index] = zero_if_faint(value)
  }
}

// Works out `positions` and `normals` for the sliders as they stand.
//
// To save time on a distant face, pass an allowance, which is a distance in the mesh's units. Faint
// shapes are then skipped, but no vertex ends up farther than that from where it would have been.
pub fn Face.blend(edit self, allowance: F32 = 0.0) -> ignorable BlendCounts fails PoseError {
  claim never panics
  claim terminates
  claim if succeeds {
    @matches_plain_blending() and @skipped_within(allowance, result)
  }

  claim if succeeds and @values.all(value => value == 0.0) { @looks_new() }
  claim succeeds == (allowance >= 0.0)
  claim if fails { identical(self, old self) }
  claim identical(@values, old @values) and identical(@rig, old @rig)
  claim identical(@settings, old @settings)
  claim never allocates
  claim never frees

  if not allowance >= 0.0 { fail :bad_allowance(allowance) }
  counts = @choose_terms(allowance)
  deform(@rig, @terms[..counts.added], edit @changed, edit @positions, edit @normals)
  counts
}

// Gives the same result as `blend`, but shares a large mesh among the cores that are idle. Starting
// threads may allocate, so a caller can't claim `never allocates`.
pub fn Face.blend_in_parallel(edit self, allowance: F32 = 0.0) -> ignorable BlendCounts
    fails PoseError {
  claim never panics
  claim terminates
  claim if succeeds {
    @matches_plain_blending() and @skipped_within(allowance, result)
  }

  claim if succeeds and @values.all(value => value == 0.0) { @looks_new() }
  claim succeeds == (allowance >= 0.0)
  claim if fails { identical(self, old self) }
  claim identical(@values, old @values) and identical(@rig, old @rig)
  claim identical(@settings, old @settings)

  if not allowance >= 0.0 { fail :bad_allowance(allowance) }
  counts = @choose_terms(allowance)
  terms = @terms[..counts.added]

  // With no shapes to add, there's too little work to share out.
  if terms.is_empty() {
    deform(@rig, terms, edit @changed, edit @positions, edit @normals)
  } else {
    deform_in_parallel(@rig, terms, edit @changed, edit @positions, edit @normals)
  }

  counts
}

// Puts the shapes to add at the start of `terms`. Float sums depend on their order, so the shapes
// are always in the rig's.
fn Face.choose_terms(edit self, allowance: F32) -> BlendCounts {
  claim never panics
  claim never allocates
  claim @skipped_within(allowance, result)
  claim if @values.all(value => value == 0.0) { result.added == 0 }
  claim result.added <= @terms.size and @rig.runs.has_terms(@terms[..result.added])
  claim identical(@terms[..result.added], terms_of(@weights, @weights.size))

  spec full = @rig.full_weights(@values)
  for i in 0..@weights.size {
    invariant every j in 0..i {
      identical(@weights[j], full[j]) and 0.0 <= @weights[j] <= 1.0
    }

    invariant if @values.all(value => value == 0.0) {
      every j in 0..i { @weights[j] == 0.0 }
    }

    @weights[i] = @rig.drivers.list[i].weight(@values)
  }

  skipped = @skipper.skip(edit @weights, @rig.runs.reaches, @rig.extent, allowance)

  var added: Size = 0
  for shape, weight in @weights {
    invariant added <= shape and identical(@terms[..added], terms_of(@weights, shape))

    @terms[added] = Term { shape, weight }
    added += Int(weight != 0.0)
  }

  BlendCounts { added, skipped }
}

// The rest are words for claims, which callers' claims can use too.

// Whether it has the neutral mesh and its normals, bit for bit.
pub spec fn Face.looks_new(self) -> Bool {
  identical(@positions, @rig.neutral) and identical(@normals, @rig.neutral_normals)
}

// Whether two faces have the same rig, with the sliders at the same values.
pub spec fn Face.is_posed_like(self, other: Face) -> Bool {
  identical(@rig, other.rig) and identical(@values, other.values)
}

// What the slider at this place was last set to.
pub spec fn Face.setting(self, slider: Int) -> F32 {
  if not 0 <= slider < @values.size { return 0.0 }
  if @rig.groups.has(slider) { @settings[slider] } else { @values[slider] }
}

// Whether two faces have the same rig, and each slider was last set to the same value on both.
pub spec fn Face.is_set_like(self, other: Face) -> Bool {
  identical(@rig, other.rig)
    and every i in 0..@values.size { identical(@setting(i), other.setting(i)) }
}

// Whether two faces have equal positions and normals. A zero may differ in its sign.
pub spec fn Face.looks_like(self, other: Face) -> Bool {
  @positions.size == other.positions.size and every i, position in @positions {
    position == other.positions[i] and are_alike(@normals[i], other.normals[i])
  }
}

pub spec fn Face.has_given_normals(self) -> Bool { @rig.shading is not none }

// Whether two of the mesh's vertices have equal neutral positions and equal given normals.
pub spec fn Face.joins(self, a: Int, b: Int) -> Bool {
  0 <= a < @positions.size
    and 0 <= b < @positions.size
    and plain.at(@rig.neutral, a) == plain.at(@rig.neutral, b)
    and plain.at(@rig.neutral_normals, a) == plain.at(@rig.neutral_normals, b)
}

pub spec fn Face.shape_count(self) -> Int { @weights.size }

// Whether each position is the neutral one plus every shape's offset, times the weight that the
// last blend gave that shape.
pub spec fn Face.matches_plain_blending(self) -> Bool {
  wanted = blended(@rig.neutral, @rig.runs.shapes, terms_of(@weights, @weights.size))
  @positions.size == wanted.size and every i, position in @positions { position == wanted[i] }
}

// Whether the last blend gave each shape either no weight or all that its sliders call for, and
// those that it left out could together move no vertex by more than the allowance.
pub spec fn Face.skipped_within(self, allowance: F32, counts: BlendCounts) -> Bool {
  (full, reaches) = (@rig.full_weights(@values), @rig.runs.reaches)
  if not @weights.size == full.size == reaches.size { return false }

  distances = skipping.left_out(full, @weights, reaches, full.size)
  (every i, weight in @weights { weight == 0.0 or identical(weight, full[i]) })
    and (if allowance > 0.0 {
      skipping.fit_within(distances, allowance)
    } else {
      identical(@weights, full)
    })
    and skipping.are_valid(full, reaches)
    and skipping.leaves_room(full, @weights, reaches, @rig.extent, allowance)
    and counts.skipped == distances.size
    and counts.added == terms_of(@weights, @weights.size).size
    and identical(@weights, skipping.after_skipping(full, reaches, @rig.extent, allowance))
}
