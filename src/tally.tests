import random
import ./helpers { hash_of }
import ./samples { random_letters }

test "what follows a line doesn't change its hash" (text: List<u8>, padding: u8) {
  expect hash_of(text, padding) == hash_of(text)
}

test "each wrong letter and each wrong length gives another hash" {
  var rng = random.new(1), seen = Set<u64>()
  text = random_letters(edit rng, 200, each("A", "ACGT"))
  for length in 0..=text.size { expect seen.add(hash_of(text[..length])) }
  for at in 0..text.size {
    for letter in "ACGTN".bytes {
      var changed = copy text
      changed[at] = letter
      expect seen.add(hash_of(changed)) == (letter != text[at])
    }
  }
}

test "renumbering a tally is like numbering from there" (hashes: List<u64>, start: u32) {
  var unnumbered = Tally {}, from_zero = Tally {}, from_start = Tally {}
  for i, hash in hashes {
    unnumbered.add(hash)
    from_zero.add(numbered(hash, i))
    from_start.add(numbered(hash, i + start))
  }

  expect from_zero.renumbered(start, unnumbered) == from_start
}
