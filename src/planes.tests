import random
import ./helpers { planes_of, spelled }
import ./samples { other_strand, plain_packed, random_letters }

test "the codes, worked by hand" {
  letters = Planes.from_packed([0b11_10_01_00]).window(0)
  expect (letters.high & 15, letters.low & 15) == (0b1100, 0b1010)
  expect spelled(Planes.from_packed([0b11_10_01_00, 1]), 0, 5) == "ACGTC".bytes
}

test "any stretch can be spelled on either strand, and packed" (seed: u32, start: u8, length: u8) {
  var rng = random.new(seed), packed: List<u8> = [7]
  text = random_letters(edit rng, Int(start) + length)
  letters = planes_of(text)
  expect spelled(letters, start, length) == text[start..]
  expect spelled(letters, start, length, is_reversed: true) == other_strand(text[start..])

  letters.put_packed(start, length, edit packed)
  expect packed == [7] + plain_packed(text[start..])
  expect spells_back(letters, start, length, each(false, true))
}

test "filling and copying change only their own letters" (seed: u32, start: u8, length: u8) {
  var rng = random.new(seed)
  var text = random_letters(edit rng, 512), letters = planes_of(text)
  patch = random_letters(edit rng, 256)
  source = planes_of(patch)

  end = Int(start) + length
  letters.fill(start, end, position => source.window(end - position - window_size).other_strand())
  text[start..end].copy_from(other_strand(patch[..length]))
  expect spelled(letters, 0, 512) == text

  letters.copy_from(start / 8 * 8, source)
  text[start / 8 * 8..][..256].copy_from(patch)
  expect spelled(letters, 0, 512) == text
}

test first_letters {
  0   => 0
  2   => 0b11
  56  => 0xff_ffff_ffff_ffff
  100 => 0xff_ffff_ffff_ffff
}
