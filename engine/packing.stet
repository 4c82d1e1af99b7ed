// Packs rows of floats into fewer bits, and gets the very same numbers back.
//
// An offset is the difference of two nearby floats, so it seldom needs all of an F32. A row's
// numbers are stored as whole multiples of one power of two, in as many bits as the largest needs.
// Each lane has its own stream of bits, so that a few vector shifts unpack a whole row.

import masks
import ./floats { is_alike }

part proofs/packing

pub const row_size = 16
pub type Row = [F32; row_size]

type Shift = u32 where it < 32

// A row begins `skip` bits into a word, and leaves `spare` of 32 bits unused. Its numbers are
// multiples of a power of two that `unit` picks. The next row begins `step` words further on.
pub type Format { skip: u8 where it < 32, spare: u8 where it < 32, unit: u8, pub readonly step: u8 }

// The unpacking loop looks its shifts up, since a vector can load one for less than it can take one
// from a register.
data Lookup { units: [F32; 256], same: [Shift; 32], rest: [Shift; 32] }

const lookup = make_lookup()

fn make_lookup() -> Lookup {
  var made = Lookup { units: [0.0; 256], same: [0; 32], rest: [0; 32] }
  for i in 0..256 { made.units[i] = F32(1).ldexp(i - 149) }

  // A shift can't be 32. With 31, one stray bit gets in, but it's always a spare one.
  for i in 0..32 {
    (made.same[i], made.rest[i]) = (u32(i), u32(min(32 - i, 31)))
  }

  made
}

pub type Streams {
  // The first word of each lane's stream, then the second of each, and so on. Bits are used from
  // the top. There's always a word after the one that a row begins in.
  pub readonly words: List<u32> = [],
  // Where the next row will begin, and how many bits of the words there are taken.
  pub readonly end: Size = 0,
  used: Shift = 0,
  // Every row so far, for proofs to name.
  pub readonly packed: ProofOnly<List<Packed>> = proof_only([]),
}
  claim @end % row_size == 0 and @end <= @words.size
  // Packing more rows never disturbs an earlier one.
  claim every row in @packed { is_kept(row, @words, @end, @used) }
  claim every i, row in @packed { row.at + row.format.step == @place(i + 1) }

pub spec data Packed { at: Int, format: Format, numbers: Row }

// Where the row with this number begins, or will.
pub spec fn Streams.place(self, number: Int) -> Int {
  if 0 <= number < @packed.size { @packed[number].at } else { @end }
}

// Whether a number is small enough to pack, as any sum of a few coordinates is.
pub spec fn is_packable(number: F32) -> Bool { -1e10 <= number <= 1e10 }

pub fn Streams.new() -> Streams {
  claim result.packed.size == 0 and result.end == 0

  Streams {}
}

// Moves a row's numbers to the streams, and leaves zeros. Any that are too fine to share a format
// with the largest stay in the row, for another call. Returns none if the row was all zeros.
pub inline fn Streams.pack(edit self, edit row: Row) -> Format? {
  proved require row.all(is_packable)

  claim never panics except [packing_lost_bits]
  claim if result is some(format) {
    @packed.size == old @packed.size + 1
      and identical(@packed[..@packed.size - 1], old @packed)
      and @packed[@packed.size - 1].at == old @end
      and @packed[@packed.size - 1].format == format
      and is_split(old row, @packed[@packed.size - 1].numbers, row)
      and nonzero_count(row) < nonzero_count(old row)
  } else {
    identical(self, old self) and identical(row, old row) and row.all(number => number == 0.0)
  }

  var bits = [u32(0); row_size], largest: u32 = 0
  for k in 0..row_size { bits[k] = row[k].bits() }
  spec var widest = 0
  for k in 0..row_size {
    invariant 0 <= widest < row_size and (largest == 0 or largest == bits[widest] & 0x7fff_ffff)

    spec widest = if bits[k] & 0x7fff_ffff > largest { k } else { widest }
    largest = max(largest, bits[k] & 0x7fff_ffff)
  }

  if largest == 0 { return none }

  // The largest number's 24 bits go just below the sign, and the others are lined up with it.
  top = exponent_of(largest)
  prove top <= 161
  spec whole = row
  var words = [u32(0); row_size], taken = [F32(0); row_size], in_use: u32 = 0
  for k in 0..row_size {
    invariant is_aligned(in_use, top) and (k <= widest or in_use != 0 and row[widest] == 0.0)

    kept = lined_up(bits[k], largest)
    words[k] = if row[k] < 0.0 { 0 -% kept } else { kept }
    taken[k] = if kept != 0 { row[k] } else { 0.0 }
    row[k] = if kept != 0 { 0.0 } else { row[k] }
    in_use |= kept
  }

  proof fewer_are_left(whole, taken, row, widest)
  spare = in_use.trailing_zeros()
  @push(words, u8(spare), u8(Int(top) + spare - 8), taken)
}

// A number's digits, shifted to line up with the largest's. It's 0 if that would lose some.
inline fn lined_up(bits: u32, largest: u32) -> u32 {
  proved require bits & 0x7fff_ffff <= largest <= 0x7fff_ffff

  claim is_aligned(result, exponent_of(largest))
  claim if bits & 0x7fff_ffff == largest and largest != 0 { result != 0 }

  digits = digits_of(bits) << 7
  shift = min(exponent_of(largest) -% exponent_of(bits), 31)
  shifted = (digits >> shift) & ~u32(1)
  if (shifted <<% shift) == digits { shifted } else { 0 }
}

inline fn exponent_of(bits: u32) -> u32 { max((bits >> 23) & 0xff, 1) }

inline fn digits_of(bits: u32) -> u32 {
  (bits & 0x7f_ffff) | (if (bits & 0x7f80_0000) == 0 { 0 } else { 0x80_0000 })
}

// Adds each word to its lane's stream, apart from its `spare` lowest bits, which have to be zeros.
// The words stand for `numbers`, in multiples of `unit`.
inline fn Streams.push(
  edit self,
  words: [u32; row_size],
  spare: u8,
  unit: u8,
  numbers: Row,
) -> Format {
  proved require 1 <= spare < 32

  claim never panics except [packing_lost_bits]
  claim @packed.size == old @packed.size + 1 and identical(@packed[..@packed.size - 1], old @packed)
  claim @packed[@packed.size - 1].at == old @end and @packed[@packed.size - 1].format == result
  claim every k in 0..row_size { @packed[@packed.size - 1].numbers[k] == numbers[k] }

  (at, used) = (@end, @used)
  spec before = @words
  write(edit @words, at, used, words)

  filled = Int(used) + 32 - spare
  format = Format { skip: u8(used), spare, unit, step: u8(filled / 32 * row_size) }
  (@end, @used) = (at + format.step, u32(filled % 32))

  // The prover can't follow a float through its bits, so each row is read back once.
  found = unpack(@words, at, format)
  if masks.bitmask_x16(k => found[k] != numbers[k]) != 0 { packing_lost_bits() }

  prove every row in @packed { is_kept(row, @words, @end, @used) } by {
    stays_kept(row, before, @words, at, used, words, @end, @used)
  }

  @packed = proof_only(@packed + [Packed { at, format, numbers: found }])
  format
}

pub fn packing_lost_bits() -> never { panic("a row unpacks to the numbers that were packed") }

// Puts a word in each lane's stream, `used` bits into the word at `at`.
inline fn write(edit streams: List<u32>, at: Size, used: Shift, words: [u32; row_size]) {
  proved require at <= streams.size

  claim is_written(old streams, streams, at, used, words)

  streams.grow_to(at + 2 * row_size, 0)
  edit pair = streams[at..][..2 * row_size]
  for k in 0..row_size { pair[k] |= words[k] >> used }
  for k in 0..row_size { pair[row_size + k] = (words[k] <<% 1) <<% (31 - used) }
}

// The row that was packed when `end` was `at`.
pub inline fn Streams.unpack(self, at: Size, format: Format) -> Row {
  proved require any row in @packed { row.at == at }

  claim every row in @packed {
    if row.at == at and row.format == format { identical(result, row.numbers) }
  }

  unpack(@words, at, format)
}

inline fn unpack(words: [u32], at: Size, format: Format) -> Row {
  require at <= words.size - 2 * row_size

  claim every k in 0..row_size { identical(result[k], number_at(words, at + k, format)) }

  (up, down) = (lookup.same[format.skip], lookup.rest[format.skip])
  (spare, unit) = (lookup.same[format.spare], lookup.units[format.unit])
  var row = [F32(0); row_size]
  for k in 0..row_size {
    word = (words[at + k] <<% up) | (words[at + row_size + k] >> down)
    row[k] = F32(i32.wrap(word) >> spare) * unit
  }

  row
}

// Asks for the memory that's `ahead` words further along each stream than `at`.
pub inline fn Streams.prefetch(self, at: Int, ahead: u8) {
  proved require at <= 1 << 60

  @words.prefetch(at + Int(ahead) * row_size)
}

// Whether each of a row's numbers went whole to one of two rows, leaving 0 in the other.
pub spec fn is_split(whole: Row, taken: Row, left: Row) -> Bool {
  every k in 0..row_size { is_one_of(whole[k], taken[k], left[k]) }
}

pub spec fn is_one_of(whole: F32, taken: F32, left: F32) -> Bool {
  is_alike(taken, whole) and left == 0.0 or taken == 0.0 and identical(left, whole)
}

pub spec fn nonzero_count(row: [F32]) -> Int { row.count(number => number != 0.0) }
