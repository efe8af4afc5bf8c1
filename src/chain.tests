import random
import ./fragments { Store }
import ./samples { misread, plain_mismatches, random_letters }

// Returns the mismatches, and their count as `count_mismatches` gives it.
fn compare(
  text: [u8],
  consensus: [u8],
  position: Int,
  is_reversed: Bool,
) -> (List<(Int, Change)>, Int) {
  var store = Store.new(), words = List<u64>(), found = List<(Int, Change)>()
  handle = store.add(text, 0)
  fragment = store.get(handle)
  bases.pack(consensus, edit words)
  each_mismatch(
    fragment,
    words,
    position,
    is_reversed,
    (offset, change) => found.push((offset, change)),
  )
  (found, count_mismatches(fragment, words, position, is_reversed))
}

test "mismatches, worked by hand" {
  expect compare("ACGG", "TTACGGTT", 2, false) == ([], 0)
  expect compare("CCGT", "TTACGGTT", 2, true) == ([], 0)
  expect compare("NCGA", "TTACGGTT", 2, false) == ([(0, 0), (3, 2)], 2)
  expect compare("GCGN", "TTACGGTT", 2, true) == ([(0, 3), (3, 0)], 2)
}

test "mismatches agree with a plain version" (
  seed: u32,
  position: u8,
  length: u8,
  is_reversed: Bool,
  errors: u8,
) {
  var rng = random.new(seed)
  end = Int(position) + length
  consensus = random_letters(edit rng, end + rng.below(3))
  text = misread(edit rng, consensus[position..end], is_reversed, errors)
  expected = plain_mismatches(text, consensus, position, is_reversed)
  (found, count) = compare(text, consensus, position, is_reversed)
  expect found.map(((offset, _)) => offset) == expected
  expect count == expected.size
}
