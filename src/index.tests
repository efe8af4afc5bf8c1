import random
import ./helpers { batch_of, draft_of, planes_of }
import ./samples { other_strand, random_letters }

test "each seed finds its chain's place and strand" (
  seed: u32,
  size: u8,
  rarity: Rarity,
  is_reversed: Bool,
) {
  var rng = random.new(seed)
  text = random_letters(edit rng, size)
  made =
    Index(draft_of([['A'], if is_reversed { other_strand(text) } else { text }]), rarity, 1 << 16)
  letters = planes_of(text)
  sampling.each_seed(letters, 0, text.size - sampling.length + 1, rarity, at => {
    key = sampling.key_at(letters, at)
    expect Place.unpack(made.find(key.hash)).of_whole(key.offset(at), key.is_reversed)
      == Place { chain: 1, offset: if is_reversed { size } else { 0 }, is_reversed }
  })
}

test "a repeated seed is marked, and its flanks find each copy" {
  var rng = random.new(1)
  repeat = random_letters(edit rng, 21)
  texts =
    List.filled_by(3, _ => random_letters(edit rng, 17) + repeat + random_letters(edit rng, 17))
  made = Index(draft_of(texts), 0, 1024)
  key = sampling.key_at(planes_of(repeat), 0)
  expect is_repeated(made.find(key.hash))
  for id, text in texts {
    slot = made.find(long_hash(planes_of(text), 17, key))
    expect slot != 0 and Place.unpack(slot).chain == id
  }

  expect made.find(sampling.key_at(planes_of("A".repeat(21)), 0).hash) == 0
}

test "a table that's too small keeps the seeds that came first" {
  var rng = random.new(1)
  text = random_letters(edit rng, 2000)
  made = Index(draft_of([text]), 0, 1)
  expect made.find(sampling.key_at(planes_of(text), 0).hash) != 0
  expect made.find(sampling.key_at(planes_of(text), 1970).hash) == 0
}

test "a long chain is indexed across the cuts between its stretches" {
  var rng = random.new(1)
  text = random_letters(edit rng, 2 * seeds_per_stretch + 100)
  made = Index(draft_of([text]), 0, 1 << 20)
  letters = planes_of(text)
  for at in 0..text.size - sampling.length + 1 {
    key = sampling.key_at(letters, at)
    expect Place.unpack(made.find(key.hash)).offset == key.offset(at)
  }
}

test "a sequence that's all seeds gets little more than its share of them" {
  source = batch_of([copy "AAGG".repeat(10_000).bytes])
  growth = draft.start_chain(0, source, source.fragments[0])
  most = most_seeds(40_000, 1)
  expect Seeds.of_growths([growth], 1, most).sorted.size == most + spare_seeds
}
