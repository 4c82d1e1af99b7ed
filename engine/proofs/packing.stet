part of packing

// The whole number that a lane holds, given the word that it begins in and the next.
spec fn multiple(first: u32, second: u32, skip: Shift, spare: Shift) -> i32 {
  i32.wrap((first <<% skip) | (second >> min(32 - skip, 31))) >> spare
}

spec fn number_at(words: [u32], at: Int, format: Format) -> F32 {
  require 0 <= at, at + row_size < words.size

  F32(multiple(words[at], words[at + row_size], format.skip, format.spare))
    * lookup.units[format.unit]
}

// Whether a row unpacks to its numbers, and ends before the bits that are still free.
spec fn is_kept(row: Packed, words: [u32], end: Int, used: Int) -> Bool {
  0 <= row.at <= words.size - 2 * row_size
    and row.at % row_size == 0
    and row.format.spare >= 1
    and 2 * row.at + row.format.skip + 32 - row.format.spare <= 2 * end + used
    and every k in 0..row_size {
      identical(row.numbers[k], number_at(words, row.at + k, row.format))
    }
}

spec fn is_written(
  before: [u32],
  after: [u32],
  at: Int,
  used: Shift,
  words: [u32; row_size],
) -> Bool {
  at >= 0
    and after.size == max(before.size, at + 2 * row_size)
    and (every i in 0..min(at, before.size) { after[i] == before[i] })
    and every i in at..min(at + row_size, before.size) {
      after[i] == before[i] | (words[i - at] >> used)
    }
}

// Whether the lowest bit is spare, and all that are below the smallest float's.
spec fn is_aligned(word: u32, top: u32) -> Bool {
  word & 1 == 0 and (top >= 8 or word & (u32(0xff) >> top) == 0)
}

proof fn free_bits_are_ignored(
  first: u32,
  second: u32,
  skip: Shift,
  spare: Shift,
  used: Shift,
  word: u32,
  other: u32,
) {
  require spare >= 1

  claim if skip + 32 - spare <= used {
    multiple(first | (word >> used), other, skip, spare) == multiple(first, second, skip, spare)
  } by bits

  claim if skip <= spare + used {
    multiple(first, second | (word >> used), skip, spare) == multiple(first, second, skip, spare)
  } by bits
}

proof fn stays_kept(
  row: Packed,
  before: [u32],
  after: [u32],
  at: Int,
  used: Shift,
  words: [u32; row_size],
  end: Int,
  now_used: Int,
) {
  require is_kept(row, before, at, used), is_written(before, after, at, used, words)
  require at % row_size == 0, 2 * at + used <= 2 * end + now_used

  claim is_kept(row, after, end, now_used)

  prove every k in 0..row_size {
    multiple(after[row.at + k], after[row.at + k + row_size], row.format.skip, row.format.spare)
      == multiple(
        before[row.at + k],
        before[row.at + k + row_size],
        row.format.skip,
        row.format.spare,
      )
  } by {
    free_bits_are_ignored(
      before[row.at + k],
      before[row.at + k + row_size],
      row.format.skip,
      row.format.spare,
      used,
      words[k],
      after[row.at + k + row_size],
    )
  }
}

proof fn fewer_are_left(whole: Row, taken: Row, left: Row, gone: Int) {
  require is_split(whole, taken, left), 0 <= gone < row_size, whole[gone] != 0.0, left[gone] == 0.0

  claim nonzero_count(left) < nonzero_count(whole)
}
