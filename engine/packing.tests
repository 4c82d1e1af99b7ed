import random

// Packs the rows one after another, and unpacks them again. Returns how many bits a lane took.
fn expect_round_trip(rows: [Row]) -> Int {
  var streams = Streams(), pieces = List<(Int, Size, Format)>()
  for i, row in rows {
    var left = row, at = streams.end
    while streams.pack(edit left) is some(format) {
      pieces.push((i, at, format))
      at += format.step
    }
  }

  var found = List.filled(rows.size, [F32(0); row_size])
  for (i, at, format) in pieces {
    for k, number in streams.unpack(at, format) {
      // A number that came in two pieces would be rounded twice in a blend.
      expect number == 0.0 or found[i][k] == 0.0
      found[i][k] += number
    }
  }

  expect found == rows
  streams.end / row_size * 32 + streams.used
}

fn row_of(numbers: [F32]) -> Row {
  var row = [F32(0); row_size]
  row[..numbers.size].copy_from(numbers)
  row
}

test "a row takes only the bits that its numbers need" {
  expect expect_round_trip([row_of([0.0, -0.0])]) == 0
  expect expect_round_trip([row_of([0.25, -0.25])]) == 2
  expect expect_round_trip([row_of([1000.0, -8.0]), row_of([3.0])]) == 8 + 3
}

test "the largest and the tiniest numbers can share a row" {
  tiniest = F32(0).nextafter(1.0)
  edges = [
    F32(4e9),
    F32(2).nextafter(0.0),
    1.0,
    1e-9,
    F32.smallest_normal(),
    3.0 * tiniest,
    tiniest,
  ]
  _ = expect_round_trip([row_of([edges[each(0..7)], -edges[each(0..7)]]), row_of(edges)])
}

test "rows of any finite floats come back exactly" (seed: u32) {
  var rng = random.new(seed)
  _ = expect_round_trip(List.filled_by(20, _ => {
    (lowest, spread, zeros) = (rng.below(3) * rng.below(100), rng.between(1, 40), rng.below(24))
    row_of(List.filled_by(row_size, _ => {
      digits = (rng.below(1 << 23) >> zeros) << zeros
      F32.from_bits(u32((rng.below(2) << 31) | ((lowest + rng.below(spread)) << 23) | digits))
    }))
  }))
}
