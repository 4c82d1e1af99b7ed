// Models a curved head, and sculpts expressions on it.

import blendshapes { Triangle }
import math { pi, tau }
import random { Rng }
import vectors { Vec3, vec3 }

// The order of a mesh's vertices and triangles. A modeling tool leaves them in patches.
pub type Numbering = patches | rows | shuffled

// A place on the head's skin, where both numbers go from 0 to 1.
pub data Spot { across: F64, up: F64 }

// A grid of `side` by `side` vertices, wrapped around an egg with a nose.
pub type Head {
  side: Size,
  // The number of each vertex of the grid, row by row.
  numbers: List<u32>,
  pub readonly neutral: List<Vec3<F32>>,
  pub readonly triangles: List<Triangle>,
  // The copies that seams need come after the grid's vertices. This has what each is a copy of.
  originals: List<u32> = [],
}

pub const width = 16.0

pub fn Head.new(edit rng: Rng, side: Size, numbering: Numbering) -> Head {
  var order = if numbering is :patches {
    in_patches(edit rng, side)
  } else {
    List.filled_by(side * side, i => (i % side, i / side))
  }

  if numbering is :shuffled { rng.shuffle(edit order) }
  var numbers = List.filled(order.size, u32(0))
  for i, (x, y) in order { numbers[y * side + x] = u32(i) }

  var triangles = List<Triangle>()
  for (x, y) in order {
    if y + 1 == side { continue }
    (left, right) = (y * side + x, y * side + (x + 1) % side)
    triangles.push([numbers[left], numbers[right], numbers[right + side]])
    triangles.push([numbers[left], numbers[right + side], numbers[left + side]])
  }

  height = width * (1.3 + 0.2 * rng.float())
  neutral = order.map(((x, y)) => skin(spot_at(x, y, side), height))
  Head { side, numbers, neutral, triangles }
}

// Cuts the skin into square islands of `size` cells a side, as a texture does. Each island has its
// own copy of the vertices on its border.
pub fn Head.cut_seams(edit self, size: Size) {
  var cells = List.filled(@numbers.size, 0)
  for cell, number in @numbers { cells[number] = cell }
  islands = cells.map(cell => (cell % @side / size, cell / @side / size))

  var copies = Map<(u32, (Int, Int)), u32>()
  for edit corners in @triangles {
    island = islands[corners[0]]
    for edit corner in corners {
      if islands[corner] == island { continue }
      corner = copies.get_or_insert((corner, island), u32(@numbers.size + copies.size))
    }
  }

  @originals = copies.keys().map(((original, _)) => original)
  for original in @originals { @neutral.push(@neutral[original]) }
}

// What an artist might give: normals that shade the head as a ball, whatever its triangles do.
pub fn Head.normals(self) -> List<Vec3<F32>> { @neutral.map(vertex => vertex.normalize_or_zero()) }

fn spot_at(x: Int, y: Int, side: Size) -> Spot {
  Spot { across: (F64(x) + 0.5) / F64(side), up: (F64(y) + 0.5) / F64(side) }
}

fn skin(spot: Spot, height: F64) -> Vec3<F32> {
  (turn, tilt) = (tau * (spot.across - 0.5), 0.9 * pi * (spot.up - 0.5))
  radius = 0.5 * width * tilt.cos() + 2.0 * (-40.0 * (turn * turn + tilt * tilt)).exp()
  vec3(radius * turn.sin(), 0.5 * height * tilt.sin(), 1.2 * radius * turn.cos()).to_f32()
}

// Cuts the grid into rectangles of 6 to 24 vertices a side, which come in any order. Some are
// numbered along their rows, and some along their columns.
fn in_patches(edit rng: Rng, side: Size) -> List<(Int, Int)> {
  var patches = List<List<(Int, Int)>>(), bottom = 0
  while bottom < side {
    tall = min(rng.between(6, 24), side - bottom)
    var left = 0
    while left < side {
      wide = min(rng.between(6, 24), side - left)
      is_in_rows = rng.chance(0.5)
      patches.push(List.filled_by(wide * tall, i => if is_in_rows {
        (left + i % wide, bottom + i / wide)
      } else {
        (left + i / tall, bottom + i % tall)
      }))

      left += wide
    }

    bottom += tall
  }

  rng.shuffle(edit patches)
  patches.flatten()
}

// Pulls and swells a round part of the skin, which has `share` of the vertices.
pub fn Head.pull(
  self,
  edit rng: Rng,
  edit sculpt: [Vec3<F32>],
  center: Spot,
  share: F64,
  reach: F64,
) {
  direction = vec3(rng.float(), rng.float(), rng.float()).map(x => x - 0.5).normalize_or_zero()
  radius = (share / pi).sqrt()
  for y in @line_at(center.up - radius)..@line_at(center.up + radius) {
    for x in @line_at(center.across - radius)..@line_at(center.across + radius) {
      spot = spot_at(x, y, @side)
      (across, up) = (spot.across - center.across, spot.up - center.up)
      closeness = 1.0 - (across * across + up * up) / (radius * radius)
      if closeness <= 0.0 { continue }

      vertex = @numbers[y * @side + x]
      offset = direction + @neutral[vertex].to_f64().scale(0.5 / width)
      sculpt[vertex] += offset.scale(reach * closeness * closeness).to_f32()
    }
  }

  for i, original in @originals { sculpt[@numbers.size + i] = sculpt[original] }
}

fn Head.line_at(self, fraction: F64) -> Int {
  (fraction * F64(@side)).round().to_int_clamped(0, @side)
}
