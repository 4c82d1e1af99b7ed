// Packs rows of floats into fewer bits, and gets the very same numbers back.
//
// An offset is the difference of two nearby floats, so it seldom needs all of an F32. A row's
// numbers are stored as whole multiples of one power of two, in as many bits as the largest needs.
// Each lane has its own stream of bits, so that a few vector shifts unpack a whole row.

pub const row_size = 16
pub type Row = [F32; row_size]

type Shift = u32 where it < 32

// A row begins `skip` bits into a word, and leaves `spare` of 32 bits unused. Its numbers are
// multiples of a power of two that `unit` picks. The next row begins `step` words further on.
pub type Format { skip: u8 where it < 32, spare: u8 where it < 32, unit: u8, pub readonly step: u8 }

// The unpacking loop looks its shifts up, since a vector can load one for less than it can take one
// from a register.
data Lookup { units: [F32; 256], same: [Shift; 32], rest: [Shift; 32] }

const lookup = make_lookup()

fn make_lookup() -> Lookup {
  var made = Lookup { units: [0.0; 256], same: [0; 32], rest: [0; 32] }
  for i in 0..256 { made.units[i] = F32(1).ldexp(i - 149) }

  // A shift can't be 32. With 31, one stray bit gets in, but it's always a spare one.
  for i in 0..32 {
    (made.same[i], made.rest[i]) = (u32(i), u32(min(32 - i, 31)))
  }

  made
}

pub type Streams {
  // The first word of each lane's stream, then the second of each, and so on. Bits are used from
  // the top. There's always a word after the one that a row begins in.
  pub readonly words: List<u32> = [],
  // Where the next row will begin, and how many bits of the words there are taken.
  pub readonly end: Size = 0,
  used: Shift = 0,
}

pub fn Streams.new() -> Streams { Streams {} }

// Moves a row's numbers to the streams, and leaves zeros. Any that are too fine to share a format
// with the largest stay in the row, for another call. Returns none if the row was all zeros.
pub inline fn Streams.pack(edit self, edit row: Row) -> Format? {
  var bits = [u32(0); row_size], largest: u32 = 0
  for k in 0..row_size { bits[k] = row[k].bits() }
  for k in 0..row_size { largest = max(largest, bits[k] & 0x7fff_ffff) }
  if largest == 0 { return none }

  // The largest number's 24 bits go just below the sign, and the others are lined up with it.
  top = exponent_of(largest)
  var words = [u32(0); row_size], in_use: u32 = 0
  for k in 0..row_size {
    digits = digits_of(bits[k]) << 7
    shift = min(top -% exponent_of(bits[k]), 31)
    lined_up = (digits >> shift) & ~u32(1)
    kept = if (lined_up <<% shift) == digits { lined_up } else { 0 }
    words[k] = if row[k] < 0.0 { 0 -% kept } else { kept }
    row[k] = if kept != 0 { 0.0 } else { row[k] }
    in_use |= kept
  }

  (skip, spare) = (@used, in_use.trailing_zeros())
  step = @push(words, 32 - spare)
  Format { skip: u8(skip), spare: u8(spare), unit: u8(Int(top) + spare - 8), step: u8(step) }
}

inline fn exponent_of(bits: u32) -> u32 { max((bits >> 23) & 0xff, 1) }

inline fn digits_of(bits: u32) -> u32 {
  (bits & 0x7f_ffff) | (if (bits & 0x7f80_0000) == 0 { 0 } else { 0x80_0000 })
}

// Adds the top `width` bits of each word to its lane's stream, and returns how far that moved
// `end`. The other bits have to be zeros.
inline fn Streams.push(edit self, words: [u32; row_size], width: Size) -> Size {
  used = @used
  @words.grow_to(@end + 2 * row_size, 0)
  edit pair = @words[@end..][..2 * row_size]
  for k in 0..row_size { pair[k] |= words[k] >> used }
  for k in 0..row_size { pair[row_size + k] = (words[k] <<% 1) <<% (31 - used) }

  step = (used + width) / 32 * row_size
  (@end, @used) = (@end + step, u32((used + width) % 32))
  step
}

// The row that was packed when `end` was `at`.
pub inline fn Streams.unpack(self, at: Size, format: Format) -> Row {
  require at <= @words.size - 2 * row_size

  (up, down) = (lookup.same[format.skip], lookup.rest[format.skip])
  (spare, unit) = (lookup.same[format.spare], lookup.units[format.unit])
  var row = [F32(0); row_size]
  for k in 0..row_size {
    word = (@words[at + k] <<% up) | (@words[at + row_size + k] >> down)
    row[k] = F32(i32.wrap(word) >> spare) * unit
  }

  row
}

// Asks for the memory that's `ahead` words further along each stream than `at`.
pub inline fn Streams.prefetch(self, at: Int, ahead: u8) {
  @words.prefetch(at + Int(ahead) * row_size)
}
