// DNA letters, packed 32 to a word with the first in the lowest two bits.
//
// A, C, G and T have the codes 0 to 3, so flipping both bits of a code gives its complement. A set
// of a word's letters is a word of *marks*, in which the lower bit of each of those letters is set.

pub const per_word = 32
pub const alphabet: [u8; 4] = ['A', 'C', 'G', 'T']

const all_marks: u64 = 0x5555_5555_5555_5555
const each_byte: u64 = 0x0101_0101_0101_0101

// The four letters that each packed byte stands for.
const spellings: List<u32> = List.filled_by(256, byte => {
  [0, 1, 2, 3].map(k => alphabet[(byte >> (2 * k)) & 3]).load_le32(0)
})

pub fn words_for(length: Size) -> Size { length.ceil_div(per_word) }

pub fn code_of(letter: u8) -> u8 {
  claim every code in 0..4 {
    if letter == alphabet[code] { result == code }
  }

  ((letter >> 1) ^ (letter >> 2)) & 3
}

pub fn code_at(word: u64, index: Int) -> u8 {
  require 0 <= index < per_word

  u8((word >> (2 * index)) & 3)
}

// Returns the same 32 letters as they read on the other strand.
pub fn reverse_complement(word: u64) -> u64 {
  claim every i in 0..32 { code_at(result, i) == 3 - code_at(word, 31 - i) } by bits

  var swapped = (~word).swap_bytes()
  swapped = ((swapped >> 4) & 0x0f0f_0f0f_0f0f_0f0f) | ((swapped & 0x0f0f_0f0f_0f0f_0f0f) <<% 4)
  ((swapped >> 2) & 0x3333_3333_3333_3333) | ((swapped & 0x3333_3333_3333_3333) <<% 2)
}

// Marks the letters in which two words differ.
pub fn differing(a: u64, b: u64) -> u64 {
  claim every i in 0..32 { code_at(result, i) == u8(code_at(a, i) != code_at(b, i)) } by bits

  changed = a ^ b
  (changed | (changed >> 1)) & all_marks
}

// Returns a mask of a word's first `count` letters, or of all of them if it has no more than that.
pub fn first_letters(count: Int) -> u64 {
  require count >= 0

  if count >= per_word { u64.max_value() } else { (u64(1) << (2 * count)) - 1 }
}

// Returns the 32 letters that start at `position`. Any that lie outside the words read as A.
pub inline fn window(words: [u64], position: Int) -> u64 {
  index = position >> 5
  shift = 2 * (position & 31)
  low = words.get(index) else 0
  high = words.get(index + 1) else 0
  (low >> shift) | ((high <<% 1) <<% (63 - shift))
}

// Returns the 32 letters at `offset` in a stretch of the words, as it reads on either strand.
pub inline fn strand_window(
  words: [u64],
  start: Int,
  length: Int,
  is_reversed: Bool,
  offset: Int,
) -> u64 {
  // The strand is a coin toss, so this chooses between values and doesn't branch.
  letters = window(words, start + if is_reversed { length - offset - per_word } else { offset })
  reversed = reverse_complement(letters)
  if is_reversed { reversed } else { letters }
}

// Appends the codes of a text of A, C, G, T and N. An N, and the padding of the last word, become
// A.
pub fn pack(text: [u8], edit words: List<u64>) {
  pack_by(text, edit words, eight => ((eight >> 1) ^ (eight >> 2)) & (3 * each_byte))
}

// Appends the marks of the Ns in such a text. N is the only one of the five that has bit 3 set.
pub fn pack_unknowns(text: [u8], edit words: List<u64>) {
  pack_by(text, edit words, eight => (eight >> 3) & each_byte)
}

// `codes_of` turns each of eight bytes into two bits, and has to turn a zero into a zero.
inline fn pack_by(text: [u8], edit words: List<u64>, codes_of: fn(u64) -> u64) {
  for start in 0..text.size by per_word {
    var word = u64(0)
    for part in 0..4 {
      at = start + 8 * part
      if at >= text.size { break }
      eight = if at + 8 <= text.size { text.load_le64(at) } else { text[at..].load_le64_padded() }
      word |= gather(codes_of(eight)) <<% (16 * part)
    }

    words.push(word)
  }
}

// Moves the lowest two bits of each byte together.
fn gather(codes: u64) -> u64 {
  pairs = (codes | (codes >> 6)) & 0x000f_000f_000f_000f
  fours = (pairs | (pairs >> 12)) & 0x0000_00ff_0000_00ff
  (fours | (fours >> 24)) & 0xffff
}

// Replaces `text` with the first `length` letters of a sequence, given a function for its bytes.
pub inline fn spell(length: Size, edit text: List<u8>, packed_byte: fn(Int) -> u8) {
  size = length.ceil_div(4)
  text.grow_to(4 * size, 0)
  for i in 0..size { text.store_le32(4 * i, spellings[packed_byte(i)]) }
  text.truncate(length)
}

// Returns one of the bytes of the words, which holds four letters.
pub fn byte_at(words: [u64], index: Size) -> u8 { u8.wrap(words[index / 8] >> (8 * (index % 8))) }

// Calls `visit` with the index of each marked letter, in order.
pub inline fn each_mark(marks: u64, visit: fn(Int)) {
  var rest = marks
  while rest != 0 {
    visit(rest.trailing_zeros() / 2)
    rest &= rest - 1
  }
}
