import random
import ./helpers { planes_of }
import ./samples { other_strand, random_letters }

fn seeds_of(text: [u8], rarity: Rarity) -> List<Int> {
  var found = List<Int>()
  each_seed(planes_of(text), 0, text.size - length + 1, rarity, position => found.push(position))
  found
}

test "both strands have the same seeds, with the same hashes" (
  seed: u32,
  size: u8,
  rarity: Rarity,
) {
  var rng = random.new(seed)
  text = random_letters(edit rng, size)
  (forward, backward) = (planes_of(text), planes_of(other_strand(text)))
  last = text.size - length
  found = seeds_of(text, rarity)
  expect seeds_of(other_strand(text), rarity).reversed().map(position => last - position) == found
  if last >= 0 {
    expect seed_near(forward, 0, last, rarity)
      == (found.first_where(position => position < group) else 0)
  }

  for position in found {
    key = key_at(forward, position)
    expect key_at(backward, last - position) == Key { ..key, is_reversed: not key.is_reversed }
    if flank <= position <= last - flank {
      expect long_hash_at(forward, position, key.is_reversed)
        == long_hash_at(backward, last - position, not key.is_reversed)
    }
  }
}

test "each step of rarity halves the sample" {
  var rng = random.new(1)
  text = random_letters(edit rng, 1 << 16)
  for rarity in 0..=8 {
    expect 55_000 < seeds_of(text, rarity).size << rarity < 75_000
  }
}
