// Holds one character's sliders, and blends its mesh from them.

import vectors { Vec3 }
import ./rig { Rig, Slider }
import ./skipping { Skipper }
import ./tiles { Blocks, tile_count, tile_size }

// One character's sliders, and all the memory that blending needs. Many faces can share a rig.
pub type Face {
  rig: Frozen<Rig>,
  // Where each slider stands. This is all that one blend passes on to the next.
  values: List<F32>,
  // The vertices as of the last blend, in the neutral mesh's order.
  pub readonly positions: List<Vec3<F32>>,
  // A unit vector for each position, which is the mean direction of its triangles, weighted by
  // their areas. It's zero where they have no direction, as when they've all collapsed.
  pub readonly normals: List<Vec3<F32>>,
  // The rest is scratch space for `blend`.
  weights: List<F32>,
  skipper: Skipper,
  changed: List<Blocks>,
}

// What a blend did with the shapes that the sliders called for.
pub data BlendCounts { added: Size, skipped: Size }

pub type PoseError = unknown_slider | bad_value(F32) | bad_allowance(F32)

PoseError is Shown {
  fn text(self) -> Text {
    match self {
      :unknown_slider => "the face's rig has no such slider"
      :bad_value(value) => "a slider goes from 0 to 1, so it can't be set to {value}"
      :bad_allowance(allowance) => "an allowance is 0 or more, so it can't be {allowance}"
    }
  }
}

// Makes a face with every slider at zero.
pub fn Face.new(rig: Frozen<Rig>) -> Face {
  Face {
    rig,
    values: List.filled(rig.slider_count(), F32(0)),
    positions: rig.neutral,
    normals: rig.neutral_normals,
    weights: List.filled(rig.shapes.size, F32(0)),
    skipper: Skipper(rig.extent, rig.shapes.map(shape => shape.reach)),
    changed: List.filled(tile_count(rig.neutral.size), u64(0)),
  }
}

// Where a slider stands, or none if the rig has no such slider.
pub fn Face.get(self, slider: Slider) -> F32? { @values.get(slider.index) }

// Moves a slider to a value from 0 to 1. The mesh follows at the next `blend`.
pub fn Face.set(edit self, slider: Slider, value: F32) fails PoseError {
  claim succeeds == ((old self).get(slider) is not none and 0.0 <= value <= 1.0)
  claim if succeeds { identical(@get(slider), some(value)) } else { identical(self, old self) }
  claim every other: Slider {
    other == slider or identical(@get(other), (old self).get(other))
  }

  if slider.index >= @values.size { fail :unknown_slider }
  if not 0.0 <= value <= 1.0 { fail :bad_value(value) }
  @values[slider.index] = value
}

// Works out `positions` and `normals` for the sliders as they stand.
//
// To save time on a distant face, pass an allowance, which is a distance in the mesh's units. Faint
// shapes are then skipped, but no vertex ends up farther than that from where it would have been.
pub fn Face.blend(edit self, allowance: F32 = 0.0) -> ignorable BlendCounts fails PoseError {
  claim if succeeds and @values.all(value => value == 0.0) { identical(@positions, @rig.neutral) }
  claim succeeds == (allowance >= 0.0)
  claim if fails { identical(self, old self) }
  claim identical(@values, old @values) and identical(@rig, old @rig)
  claim never allocates

  if not allowance >= 0.0 { fail :bad_allowance(allowance) }
  for i, shape in @rig.shapes { @weights[i] = shape.driver.weight(@values) }
  skipped = @skipper.skip(edit @weights, allowance)

  // Float sums depend on their order. So every blend starts again from the neutral mesh, and adds
  // the shapes in the rig's order.
  @positions.copy_from(@rig.neutral)
  @changed.fill(0)
  for i, shape in @rig.shapes {
    if @weights[i] == 0.0 { continue }
    shape.offsets.add_to(edit @positions, @weights[i])
    for tile, blocks in shape.patch { @changed[tile] |= blocks }
  }

  @normals.copy_from(@rig.neutral_normals)
  for tile, blocks in @changed {
    if blocks == 0 { continue }
    @rig.surface.refresh(tile, blocks, @positions, edit @normals.chunk_up_to(tile, tile_size))
  }

  BlendCounts { added: @weights.count(weight => weight != 0.0), skipped }
}
