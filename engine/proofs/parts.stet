part of parts

spec fn are_paired(headers: [Header], rows: [Packed]) -> Bool {
  headers.size == rows.size and every i, header in headers { header.format == rows[i].format }
}

// Whether rows were only added at the end.
spec fn has_grown(
  headers: [Header],
  rows: Streams,
  old_headers: [Header],
  old_rows: Streams,
) -> Bool {
  are_paired(headers, rows.packed)
    and is_longer(headers, rows.packed, old_headers, old_rows.packed)
    and rows.place(old_headers.size) == old_rows.end
}

spec fn is_longer(
  headers: [Header],
  rows: [Packed],
  old_headers: [Header],
  old_rows: [Packed],
) -> Bool {
  old_rows.size == old_headers.size <= headers.size == rows.size
    and every i in 0..old_headers.size {
      headers[i] == old_headers[i] and identical(rows[i], old_rows[i])
    }
}

// Whether a row has just the offsets that it owns, and zeros in its other places.
spec fn has_own(number: Int, start: Start, row: Row, offsets: Coordinates, owners: [Int]) -> Bool {
  owners.size == coordinate_count and every c in 0..coordinate_count {
    if start <= c < start + row_size {
      is_alike(row[c - start], if owners[c] == number { offsets[c] } else { 0.0 })
    } else {
      owners[c] != number
    }
  }
}

// Whether every owner is one of the rows from `first` to `end`, and those have what they own.
spec fn are_owned(
  offsets: Coordinates,
  owners: [Int],
  headers: [Header],
  rows: [Packed],
  first: Int,
  end: Int,
) -> Bool {
  0 <= first <= end <= headers.size == rows.size
    and owners.size == coordinate_count
    and (every owner in owners { owner == -1 or first <= owner < end })
    and every i in first..end {
      has_own(i, headers[i].start, rows[i].numbers, offsets, owners)
    }
}

spec fn is_stored(
  offsets: Coordinates,
  owners: [Int],
  headers: [Header],
  rows: [Packed],
  first: Int,
  end: Int,
) -> Bool {
  are_owned(offsets, owners, headers, rows, first, end)
    and every c in 0..coordinate_count { offsets[c] == 0.0 or owners[c] >= 0 }
}

spec fn is_stored_up_to(
  covered: Int,
  offsets: Coordinates,
  owners: [Int],
  headers: [Header],
  rows: [Packed],
  first: Int,
) -> Bool {
  are_owned(offsets, owners, headers, rows, first, headers.size)
    and every c in 0..coordinate_count {
      if c < covered { offsets[c] == 0.0 or owners[c] >= 0 } else { owners[c] == -1 }
    }
}

// Whether `row` has just the offsets that are still to be stored, up to its end.
spec fn is_left(row: Row, start: Start, offsets: Coordinates, owners: [Int]) -> Bool {
  owners.size == coordinate_count and every c in 0..coordinate_count {
    if c < start {
      offsets[c] == 0.0 or owners[c] >= 0
    } else if c < start + row_size {
      is_alike(row[c - start], if owners[c] == -1 { offsets[c] } else { 0.0 })
    } else {
      owners[c] == -1
    }
  }
}

// The owners once a new row has taken its numbers.
spec fn with_row(owners: [Int], start: Start, row: Row, number: Int) -> [Int] {
  range_list(0, owners.size).map(c => {
    if start <= c < start + row_size and row[c - start] != 0.0 {
      number
    } else {
      owners.get(c) else -1
    }
  })
}

proof fn owns_next_row(
  offsets: Coordinates,
  owners: [Int],
  old_headers: [Header],
  old_rows: [Packed],
  headers: [Header],
  rows: [Packed],
  first: Int,
  whole: Row,
  left: Row,
) {
  spec n = old_headers.size

  require is_longer(headers, rows, old_headers, old_rows), headers.size == n + 1
  require are_owned(offsets, owners, old_headers, old_rows, first, n)
  require is_left(whole, headers[n].start, offsets, owners),
    packing.is_split(whole, rows[n].numbers, left)

  spec after = with_row(owners, headers[n].start, rows[n].numbers, n)
  claim are_owned(offsets, after, headers, rows, first, n + 1)
  claim is_left(left, headers[n].start, offsets, after)
}

spec fn is_row_added(
  sums: Coordinates,
  before: Coordinates,
  start: Start,
  row: Row,
  weight: F32,
) -> Bool {
  every c in 0..coordinate_count {
    identical(
      sums[c],
      if start <= c < start + row_size { before[c] + row[c - start] * weight } else { before[c] },
    )
  }
}

spec fn is_added(
  sums: Coordinates,
  before: Coordinates,
  offsets: Coordinates,
  weight: F32,
) -> Bool {
  every c in 0..coordinate_count { is_alike(sums[c], before[c] + offsets[c] * weight) }
}

// The same, for just the offsets of the rows before `end`.
spec fn is_added_up_to(
  end: Int,
  sums: Coordinates,
  before: Coordinates,
  offsets: Coordinates,
  owners: [Int],
  weight: F32,
) -> Bool {
  owners.size == coordinate_count and every c in 0..coordinate_count {
    is_alike(
      sums[c],
      if 0 <= owners[c] < end { before[c] + offsets[c] * weight } else { before[c] },
    )
  }
}

proof fn adds_own_row(
  number: Int,
  sums: Coordinates,
  so_far: Coordinates,
  before: Coordinates,
  offsets: Coordinates,
  owners: [Int],
  weight: F32,
  start: Start,
  row: Row,
) {
  require number >= 0, weight.is_finite(), has_own(number, start, row, offsets, owners)
  require is_added_up_to(number, so_far, before, offsets, owners, weight)
  require is_row_added(sums, so_far, start, row, weight)

  claim is_added_up_to(number + 1, sums, before, offsets, owners, weight)

  prove every c in 0..coordinate_count {
    is_alike(
      sums[c],
      if 0 <= owners[c] <= number { before[c] + offsets[c] * weight } else { before[c] },
    )
  } by {
    if start <= c < start + row_size {
      floats.zero_adds_nothing(so_far[c], row[c - start], weight)
      floats.alike_steps(so_far[c], before[c], row[c - start], offsets[c], weight)
    }
  }
}

// Whether the terms from `first` to `end` have no rows in a tile.
spec fn Parts.are_empty(self, tile: Int, terms: [Term], first: Int, end: Int) -> Bool {
  0 <= first <= end <= terms.size and every i in first..end {
    place = @place(terms[i].shape, tile)
    0 < place < @list.size and @list[place - 1].headers_end == @list[place].headers_end
  }
}

// Whether just the last of them has any, and that has this place and weight.
spec fn Parts.is_queued(
  self,
  tile: Int,
  terms: [Term],
  first: Int,
  end: Int,
  place: Int,
  weight: F32,
) -> Bool {
  @are_empty(tile, terms, first, end - 1)
    and end <= terms.size
    and place == @place(terms[end - 1].shape, tile)
    and identical(weight, terms[end - 1].weight)
}

proof fn empty_terms_add_nothing(
  parts: Parts,
  sums: Coordinates,
  start: Coordinates,
  tile: Int,
  terms: [Term],
  first: Int,
  end: Int,
) {
  require parts.has_terms(tile, terms), parts.are_empty(tile, terms, first, end)
  require parts.is_sum(sums, start, tile, terms, first)
  decreases end - first

  claim parts.is_sum(sums, start, tile, terms, end)

  if first == end { return }
  empty_terms_add_nothing(parts, sums, start, tile, terms, first, end - 1)
  (place, weight) = (parts.place(terms[end - 1].shape, tile), terms[end - 1].weight)
  prove every c in 0..coordinate_count {
    is_alike(sums[c], parts.sum(tile, terms, end, c, start[c]))
  } by {
    floats.zero_adds_nothing(
      parts.sum(tile, terms, end - 1, c, start[c]),
      parts.offset(place, c),
      weight,
    )
  }
}

proof fn adds_next_term(
  parts: Parts,
  before: Coordinates,
  sums: Coordinates,
  start: Coordinates,
  tile: Int,
  terms: [Term],
  first: Int,
  end: Int,
  place: Int,
  weight: F32,
) {
  require parts.has_terms(tile, terms), parts.is_queued(tile, terms, first, end, place, weight)
  require parts.is_sum(before, start, tile, terms, first)
  require is_added(sums, before, parts.offsets[place], weight)

  claim parts.is_sum(sums, start, tile, terms, end)

  empty_terms_add_nothing(parts, before, start, tile, terms, first, end - 1)
  prove every c in 0..coordinate_count {
    is_alike(sums[c], parts.sum(tile, terms, end, c, start[c]))
  } by {
    offset = parts.offset(place, c)
    floats.alike_steps(
      before[c],
      parts.sum(tile, terms, end - 1, c, start[c]),
      offset,
      offset,
      weight,
    )
  }
}
