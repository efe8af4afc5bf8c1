// DNA letters at two bits each, with all the high bits in one plane and the low bits in another.
//
// A, C, G and T have the codes 0 to 3, so flipping both bits gives the complement. A vector turns
// text into planes, or back, in a few instructions, and one load from each plane gets the letters
// at any position.
import cursor/low_bits { bit_at }

// How many letters are read at once. A load has 64 bits, and up to 7 come before the position.
pub const window_size = 56

// Spelling stores whole rows, so it needs this much room after the letters.
pub const row_size = 64

// Letters can be mirrored only in multiples of this.
pub const mirror_step = 8 * row_size

const padding = 8

pub spec fn is_letter(byte: u8) -> Bool { byte is 'A' | 'C' | 'G' | 'T' }

pub spec fn letter_for(code: Int) -> u8 {
  match code {
    0 => 'A'
    1 => 'C'
    2 => 'G'
    else => 'T'
  }
}

// The first letter is in the lowest bits. The bits above `window_size` mean nothing.
pub data Window { high: u64, low: u64 }

// Returns a bit for each of a window's first `count` letters, or for all of them if it has fewer.
pub inline fn first_letters(count: Size) -> u64 { (u64(1) << min(count, window_size)) - 1 }

pub inline fn Window.code_at(self, index: Int) -> u8 {
  require 0 <= index < 64

  u8(2 * ((@high >> index) & 1) + ((@low >> index) & 1))
}

// The XOR of each pair of codes, which is 0 where they agree and is the same on both strands.
pub inline fn Window.changes(self, other: Window) -> Window {
  Window { high: @high ^ other.high, low: @low ^ other.low }
}

// Sets a bit for each letter in which two windows differ.
pub inline fn Window.differing(self, other: Window) -> u64 {
  claim every i in 0..56 { (result >> i) & 1 == u64(@code_at(i) != other.code_at(i)) } by bits

  (@high ^ other.high) | (@low ^ other.low)
}

// Returns the same letters as they read on the other strand.
pub inline fn Window.other_strand(self) -> Window {
  claim every i in 0..56 { result.code_at(i) == 3 - @code_at(55 - i) } by bits

  Window { high: (~@high).reverse_bits() >> 8, low: (~@low).reverse_bits() >> 8 }
}

// Writes a window's letters at the start of a row, as they read on either strand.
inline fn Window.spell(self, is_reversed: Bool, edit row: [u8]) {
  claim every i in 0..56 {
    row[i] == letter_for(if is_reversed { 3 - @code_at(55 - i) } else { @code_at(i) })
  }

  // The strand is a coin toss, so this chooses between values and doesn't branch.
  flip = u64(0) -% u64(is_reversed)
  high = (@high ^ flip) <<% (8 * Int(is_reversed))
  low = (@low ^ flip) <<% (8 * Int(is_reversed))

  var forward = [u8(0); row_size], backward = [u8(0); row_size]
  for k in 0..row_size {
    is_low = (low >> k) & 1 != 0
    early: u8 = if is_low { 'C' } else { 'A' }
    late: u8 = if is_low { 'T' } else { 'G' }
    forward[k] = if (high >> k) & 1 != 0 { late } else { early }
  }

  for k in 0..row_size { backward[k] = forward[row_size - 1 - k] }
  for k in 0..row_size {
    row[k] = if (flip >> k) & 1 != 0 { backward[k] } else { forward[k] }
  }
}

// Returns at least `window_size` bits of a plane, from `position` on.
pub inline fn bits_at(plane: [u8], position: Int) -> u64 {
  claim every i in 0..56 { (result >> i) & 1 == bit_at(plane, position + i) } by {
    low_bits.shifted_load_matches(plane, position)
  }

  plane.load_le64(position >> 3) >> (position & 7)
}

// Calls `visit` with the index of each bit that's set, in order.
pub inline fn each_bit(bits: u64, visit: fn(Size)) {
  var rest = bits
  while rest != 0 {
    visit(rest.trailing_zeros())
    rest &= rest - 1
  }
}

// The bytes are the high plane and then the low one, with padding before and after the two. So a
// window may start anywhere that overlaps the letters, though what lies outside them means nothing.
pub type Planes { bytes: List<u8> }

pub inline fn bytes_for(capacity: Size) -> Size { 2 * capacity.ceil_div(8) + 2 * padding }

pub fn Planes.new(capacity: Size) -> Planes {
  Planes { bytes: List.filled(bytes_for(capacity), 0) }
}

pub inline fn Planes.size_in_bytes(self) -> Size { @bytes.size }

// This takes no memory, and can't be read.
pub fn Planes.empty() -> Planes { Planes { bytes: [] } }

inline fn Planes.low_start(self) -> Size { @bytes.size / 2 }

// The code of the letter at a position.
pub spec fn Planes.code(self, position: Int) -> Int {
  claim 0 <= result <= 3

  2 * bit_at(@bytes, 8 * padding + position) + bit_at(@bytes, 8 * (@bytes.size / 2) + position)
}

pub inline fn Planes.window(self, position: Int) -> Window {
  claim every i in 0..56 { result.code_at(i) == @code(position + i) } by {
    low_bits.shifted_load_matches(@bytes, 8 * padding + position)
    low_bits.shifted_load_matches(@bytes, 8 * (@bytes.size / 2) + position)
  }

  byte = position >> 3
  Window {
    high: @bytes.load_le64(padding + byte) >> (position & 7),
    low: @bytes.load_le64(@low_start() + byte) >> (position & 7),
  }
}

// Returns the letters at `offset` in a stretch, as it reads on either strand.
pub inline fn Planes.strand_window(
  self,
  start: Int,
  length: Int,
  is_reversed: Bool,
  offset: Int,
) -> Window {
  if not is_reversed { return @window(start + offset) }
  @window(start + length - offset - window_size).other_strand()
}

pub simd fn Planes.part(self, start: Size, length: Size) -> Planes {
  var made = Planes(length)
  made.fill(0, length, offset => @window(start + offset))
  made
}

// Fetches both ends of a stretch, which is all of a short one.
pub inline fn Planes.prefetch(self, start: Int, end: Int) {
  for position in [start, end + window_size] {
    @bytes.prefetch(padding + (position >> 3))
    @bytes.prefetch(@low_start() + (position >> 3))
  }
}

// Fetches the first kilobyte, after which the processor sees for itself what's being read.
pub inline fn Planes.prefetch_start(self) {
  for at in 0..min(@bytes.size, 1024) by 64 { @bytes.prefetch(at) }
}

// Sets the 64 letters from `position` on, to every bit of `letters`.
pub inline fn Planes.store(edit self, position: Size, letters: Window) {
  require position % 8 == 0

  @bytes.store_le64(padding + position / 8, letters.high)
  @bytes.store_le64(@low_start() + position / 8, letters.low)
}

// Makes the second half of the letters the other strand of the first.
pub fn Planes.mirror(edit self) {
  (middle, end) = (@low_start(), @bytes.size - padding)
  mirror_plane(edit @bytes[padding..middle], u64.max_value())
  mirror_plane(edit @bytes[middle..end], u64.max_value())
}

// Sets the second half of the bits to the first half backward, XORed with `flip`.
pub simd fn mirror_plane(edit plane: [u8], flip: u64) {
  require 4 * plane.size % mirror_step == 0

  for start in 0..plane.size / 2 by row_size {
    var words = [u64(0); 8]
    source = plane[start..start + row_size]
    for k in 0..8 { words[k] = source.load_le64(8 * k).reverse_bits() ^ flip }
    edit target = plane[plane.size - start - row_size..][..row_size]
    for k in 0..8 { target.store_le64(8 * k, words[7 - k]) }
  }
}

// Sets the letters from `start` to `end`, given a function for those at each position.
pub inline fn Planes.fill(edit self, start: Size, end: Size, window_at: fn(Int) -> Window) {
  for position in start..end by window_size {
    letters = window_at(position)
    mask = first_letters(end - position) << (position & 7)
    for (plane, bits) in [(padding, letters.high), (@low_start(), letters.low)] {
      at = plane + (position >> 3)
      @bytes.store_le64(at, (@bytes.load_le64(at) & ~mask) | ((bits <<% (position & 7)) & mask))
    }
  }
}

// XORs one letter's code with `bits`.
pub inline fn Planes.change(edit self, position: Size, bits: u8) {
  require bits <= 3

  @bytes[padding + position / 8] ^= (bits >> 1) << (position % 8)
  @bytes[@low_start() + position / 8] ^= (bits & 1) << (position % 8)
}

// Overwrites the letters from `position` on with all that `source` has room for.
pub fn Planes.copy_from(edit self, position: Size, source: Planes) {
  require position % 8 == 0

  size = source.low_start() - padding
  for (to, from) in [(padding, padding), (@low_start(), source.low_start())] {
    @bytes[to + position / 8..][..size].copy_from(source.bytes[from..from + size])
  }
}

// The letter at an offset in a stretch, as it reads on either strand.
pub spec fn Planes.letter(self, start: Int, length: Int, is_reversed: Bool, offset: Int) -> u8 {
  letter_for(
    if is_reversed { 3 - @code(start + length - 1 - offset) } else { @code(start + offset) }
  )
}

// Writes a stretch of the letters at the start of `text`, as it reads on either strand.
pub inline fn Planes.spell(self, start: Size, length: Size, is_reversed: Bool, edit text: [u8]) {
  claim length <= text.size
    and every i in 0..length { text[i] == @letter(start, length, is_reversed, i) }

  for done in 0..length by window_size {
    letters = @window(start + if is_reversed { length - done - window_size } else { done })
    letters.spell(is_reversed, edit text[done..done + row_size])
  }
}

// An archive has four letters in each byte, with the first in the lowest two bits.
pub spec fn packed_code(packed: [u8], index: Int) -> Int {
  bit_at(packed, 2 * index) + 2 * bit_at(packed, 2 * index + 1)
}

pub simd fn Planes.from_packed(packed: [u8]) -> Planes {
  claim every i in 0..4 * packed.size { result.code(i) == packed_code(packed, i) }

  words = packed.size.ceil_div(8)
  var planes = Planes(32 * words)
  for i in 0..words {
    invariant every done in 0..32 * i { planes.code(done) == packed_code(packed, done) }

    word = packed.le64(8 * i) else packed[8 * i..].load_le64_padded()
    proof loads_word(packed, 8 * i, word)
    store_bits(edit planes.bytes, padding + 4 * i, even_bits(word >> 1))
    store_bits(edit planes.bytes, planes.low_start() + 4 * i, even_bits(word))
  }

  planes
}

proof fn loads_word(bytes: [u8], at: Int, word: u64) {
  require 0 <= at <= bytes.size
  require word
    == if at + 8 <= bytes.size { Int(bytes.load_le64(at)) } else { little_endian(bytes[at..]) }
  claim low_bits.word_matches(word, bytes, 8 * at, 0, 64)

  if at + 8 <= bytes.size { low_bits.load_matches(bytes, at) }
}

inline fn store_bits(edit bytes: [u8], at: Size, bits: u32) {
  claim every i: Int {
    bit_at(bytes, i)
      == if 8 * at <= i < 8 * at + 32 {
        Int(has_bit(u64(bits), i - 8 * at))
      } else {
        bit_at(old bytes, i)
      }
  } by {
    if 8 * at <= i < 8 * at + 32 { bit_of_byte(bits, i / 8 - at, i % 8) }
  }

  bytes.store_le32(at, bits)
}

proof fn bit_of_byte(bits: u32, byte: Int, bit: Int) {
  require 0 <= byte < 4, 0 <= bit < 8
  claim Int(u8.wrap(bits >> (8 * byte)) >> bit) % 2
    == Int(has_bit(u64(bits), 8 * byte + bit)) by bits
}

// Appends a stretch of the letters as an archive has them.
pub inline fn Planes.put_packed(self, start: Size, length: Size, edit packed: List<u8>) {
  claim packed.starts_with(old packed) and packed.size == old packed.size + length.ceil_div(4)
  claim every i in 0..length {
    packed_code(packed, 4 * old packed.size + i) == @code(start + i)
  }

  end = packed.size + length.ceil_div(4)
  for done in 0..length by 32 {
    invariant packed.starts_with(old packed)
      and packed.size == old packed.size + 8 * min(done, length).ceil_div(32)
    invariant every i in 0..min(done, length) {
      packed_code(packed, 4 * old packed.size + i) == @code(start + i)
    }

    letters = @window(start + done)
    word = letters.interleaved(length - done)
    spec before = packed
    packed.put_le64(word)
    proof low_bits.load_matches(packed, before.size)
    prove every i in 0..done {
      packed_code(packed, 4 * old packed.size + i) == packed_code(before, 4 * old packed.size + i)
    }

    prove every i in done..min(done + 32, length) {
      packed_code(packed, 4 * old packed.size + i) == @code(start + i)
    } by {
      prove Int(has_bit(word, 2 * (i - done))) == bit_at(packed, 2 * (4 * old packed.size + i))
      prove Int(has_bit(word, 2 * (i - done) + 1))
        == bit_at(packed, 2 * (4 * old packed.size + i) + 1)
      prove letters.code_at(i - done) == @code(start + i)
    }
  }

  spec whole = packed
  packed.truncate(end)
  prove every i in 0..length {
    packed_code(packed, 4 * old packed.size + i) == packed_code(whole, 4 * old packed.size + i)
  }
}

// The codes of the first `count` letters, up to 32 of them, side by side.
inline fn Window.interleaved(self, count: Size) -> u64 {
  claim every i in 0..32 {
    i >= count or Int(has_bit(result, 2 * i)) + 2 * Int(has_bit(result, 2 * i + 1)) == @code_at(i)
  } by bits

  mask = first_letters(count)
  (spread(u32.wrap(@high & mask)) << 1) | spread(u32.wrap(@low & mask))
}

// Letters that were packed into a block are spelled as they were, on either strand.
pub fn spells_back(letters: Planes, start: Size, length: Size, is_reversed: Bool) -> Bool {
  claim result

  var packed = List<u8>(), before = List.filled(length + row_size, u8(0)), after = copy before
  letters.put_packed(start, length, edit packed)
  letters.spell(start, length, is_reversed, edit before)
  Planes.from_packed(packed).spell(0, length, is_reversed, edit after)
  after[..length] == before[..length]
}

fn even_bits(word: u64) -> u32 {
  claim every i in 0..32 { has_bit(u64(result), i) == has_bit(word, 2 * i) } by bits

  var bits = word & 0x5555_5555_5555_5555
  bits = (bits | (bits >> 1)) & 0x3333_3333_3333_3333
  bits = (bits | (bits >> 2)) & 0x0f0f_0f0f_0f0f_0f0f
  bits = (bits | (bits >> 4)) & 0x00ff_00ff_00ff_00ff
  bits = (bits | (bits >> 8)) & 0x0000_ffff_0000_ffff
  u32.wrap(bits | (bits >> 16))
}

// Puts a zero above each bit.
fn spread(bits: u32) -> u64 {
  var word = u64(bits)
  word = (word | (word << 16)) & 0x0000_ffff_0000_ffff
  word = (word | (word << 8)) & 0x00ff_00ff_00ff_00ff
  word = (word | (word << 4)) & 0x0f0f_0f0f_0f0f_0f0f
  word = (word | (word << 2)) & 0x3333_3333_3333_3333
  (word | (word << 1)) & 0x5555_5555_5555_5555
}
