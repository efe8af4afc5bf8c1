import random
import ./samples { other_strand, random_letters }

fn packed(text: [u8]) -> List<u64> {
  var words = List<u64>()
  pack(text, edit words)
  words
}

fn spelled(words: [u64], length: Size) -> List<u8> {
  var text = copy "left over".bytes
  spell(length, edit text, i => byte_at(words, i))
  text
}

test "the codes, worked by hand" {
  expect packed("") == []
  expect packed("ACGTN") == [0b00_11_10_01_00]
  expect packed("T".repeat(33)) == [u64.max_value(), 3]

  var marks = List<u64>()
  pack_unknowns("NACGTN", edit marks)
  expect marks == [0b01_00_00_00_00_01]
}

test "spelling undoes packing" (seed: u32, length: u8) {
  var rng = random.new(seed)
  text = random_letters(edit rng, length)
  expect spelled(packed(text), length) == text
}

test "a window shows the same letters as the text, on either strand" {
  var rng = random.new(1)
  text = random_letters(edit rng, 100)
  words = packed(text)
  for start in 0..50 {
    stretch = text[start..start + 50]
    for offset in [0, 1, 18, 32, 49] {
      size = min(32, 50 - offset)
      expect spelled([strand_window(words, start, 50, false, offset)], size)
        == stretch[offset..offset + size]
      expect spelled([strand_window(words, start, 50, true, offset)], size)
        == other_strand(stretch)[offset..offset + size]
    }
  }
}

test first_letters {
  0   => 0
  2   => 0b1111
  31  => 0x3fff_ffff_ffff_ffff
  32  => 0xffff_ffff_ffff_ffff
  100 => 0xffff_ffff_ffff_ffff
}
