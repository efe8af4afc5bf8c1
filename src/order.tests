import random
import ./helpers { planes_of, spelled }
import ./samples { random_letters }

test "the longest fragment is whole in one source, wherever it and its block start" {
  var rng = random.new(1), letters = Letters.new()
  text = random_letters(edit rng, 2 * records.max_length)
  before = source_step + each(-70_000, -1, 0, 1, records.max_length - 1, records.max_length)
  for count in [before / 2, before - before / 2] { letters.add(Planes(count), count) }
  letters.add(planes_of(text[..1000]), 1000)
  letters.add(planes_of(text[1000..]), text.size - 1000)

  for position in [0, 1, 1000, records.max_length] {
    spot = letters.locate(Spot { source: 2, position, is_reversed: false })
    expect spelled(letters.sources[spot.source], spot.position, records.max_length)
      == text[position..][..records.max_length]
  }
}

test "a block is whole in its sources, though the letters before it were forgotten" {
  var rng = random.new(1), letters = Letters.new()
  text = random_letters(edit rng, 1000)
  before = source_step + each(-1, 0, records.max_length - 1, records.max_length)
  letters.add(Planes(before), before)
  letters.forget()
  expect (letters.sources[0].size_in_bytes() == 0) == (before >= source_letters)

  letters.add(planes_of(text), text.size)
  spot = letters.locate(Spot { source: 1, position: 0, is_reversed: false })
  expect spelled(letters.sources[spot.source], spot.position, text.size) == text
}
