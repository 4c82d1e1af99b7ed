// Chooses the faint shapes that a blend can leave out.

import sorted

// A shape that the sliders call for, and the farthest that it moves any vertex at its weight.
data Move { shape: Size, distance: F64 }

pub type Skipper {
  // How far the neutral mesh's farthest vertex is from the origin.
  extent: F64,
  // The farthest that each shape moves any vertex, at full weight.
  reaches: List<F64>,
  scratch: List<Move>,
}

pub fn Skipper.new(extent: F64, take reaches: List<F64>) -> Skipper {
  scratch = List.filled(reaches.size, Move { shape: 0, distance: 0.0 })
  Skipper { extent, reaches, scratch }
}

// Zeroes the weights of the faintest shapes, as long as their distances add up to no more than
// `allowance`. Returns how many that was.
pub fn Skipper.skip(edit self, edit weights: [F32], allowance: F64) -> Size {
  require weights.size == @reaches.size

  claim every i, weight in weights { weight == 0.0 or identical(weight, (old weights)[i]) }

  var count: Size = 0, farthest = @extent
  for shape, weight in weights {
    if weight == 0.0 { continue }
    distance = F64(weight) * @reaches[shape]
    @scratch[count] = Move { shape, distance }
    count += 1
    farthest += distance
  }

  budget = allowance - rounding_margin(count, farthest)
  if budget <= 0.0 { return 0 }

  edit moves = @scratch[..count]
  sorted.sort_unstable(edit moves, (a, b) => (a.distance, a.shape) < (b.distance, b.shape))
  skipped = count_within(moves, budget)
  for move in moves[..skipped] { weights[move.shape] = 0.0 }
  skipped
}

// Two blends round differently when one of them leaves shapes out, and that has to come out of the
// allowance too. In each blend, every addition is off by less than epsilon times the farthest that
// a vertex can get from the origin, and so are all of the products together. The smallest normal
// number covers products that underflow.
fn rounding_margin(shape_count: Size, farthest: F64) -> F64 {
  one_rounding = F64(F32.epsilon()) * (farthest + F64(F32.smallest_normal()))
  2.0 * F64(shape_count + 1) * one_rounding
}

// How many of the first moves fit in the budget together.
fn count_within(moves: [Move], budget: F64) -> Size {
  require budget >= 0.0

  claim result <= moves.size and total_distance(moves[..result]) <= budget
  claim result == moves.size or not total_distance(moves[..result + 1]) <= budget

  var total = 0.0
  for i, move in moves {
    invariant identical(total, total_distance(moves[..i])) and total <= budget

    total += move.distance
    if not total <= budget { return i }
  }

  moves.size
}

spec fn total_distance(moves: [Move]) -> F64 {
  last = moves.last() else return 0.0
  total_distance(moves[..moves.size - 1]) + last.distance
}
