import random
import ./helpers { adopt, batch_of, draft_of, spelled }
import ./samples { misread, other_strand, plain_mismatches, random_letters }

fn Chain.text(self) -> List<u8> { spelled(@letters, @start - @origin(), @span()) }

fn place_at(chain: Size, start: Int, length: Int, is_reversed: Bool) -> Place {
  Place { chain, offset: if is_reversed { start + length } else { start }, is_reversed }
}

fn edits_of(text: [u8], letters: [u8], start: Int, is_reversed: Bool, limit: Int) -> List<Edit>? {
  source = batch_of([text.list()])
  place = place_at(0, start, text.size, is_reversed)
  var edits = Edits.new()
  is_within = draft_of([letters.list()]).chains
    .at(0)
    .find_edits(source, source.fragments[0], place, limit, edit edits)
  if is_within { edits.all().list() } else { none }
}

test "edits, worked by hand" {
  expect edits_of("ACGG", "TTACGGTT", 2, false, 0) == []
  expect edits_of("CCGT", "TTACGGTT", 2, true, 0) == []
  expect edits_of("NCGA", "TTACGGTT", 2, false, 2) == [Edit(0, 0), Edit(3, 2)]
  expect edits_of("GCGN", "TTACGGTT", 2, true, 2) == [Edit(0, 0), Edit(3, 3)]
  expect edits_of("GCGN", "TTACGGTT", 2, true, 1) is none
}

test "mismatches agree with a plain version" (
  seed: u32,
  start: u8,
  length: u8,
  is_reversed: Bool,
  errors: u8,
) {
  var rng = random.new(seed)
  end = Int(start) + length
  letters = random_letters(edit rng, end + rng.below(3))
  text = misread(edit rng, letters[start..end], is_reversed, errors)
  forward = if is_reversed { other_strand(text) } else { text }
  expected = plain_mismatches(forward, letters, start, false)
  expect (try edits_of(text, letters, start, is_reversed, expected.size)).map(item => item.offset())
    == expected

  source = batch_of([text])
  place = place_at(0, start, length, is_reversed)
  expect draft_of([letters]).chains.at(0).count_wrong(source, source.fragments[0], place)
    == expected.size - text.count(letter => letter == 'N')
}

test "a draft grows both ways, from either strand, and keeps the letters that it has" {
  var made = draft_of([copy "ACGTAC".bytes])
  source = batch_of([copy "CCGTAC".bytes, copy "TTAA".bytes])
  adopt(edit made, try made.extend(source, source.fragments[0], place_at(0, 2, 6, true)))
  adopt(edit made, try made.extend(source, source.fragments[1], place_at(0, -2, 4, false)))
  expect made.chains.at(0).text() == "TTACGTACGG".bytes and made.letter_count == 10
}

test "a draft stops at both ends of its reach" {
  source = batch_of([copy "A".repeat(65_535).bytes])
  fragment = source.fragments[0]
  var made = draft_of([['A']])
  for start in [reach - 65_535, -reach - 1] {
    expect made.extend(source, fragment, place_at(0, start, 65_535, true)) is none
  }

  for start in [reach - 65_536, -reach] {
    place = place_at(0, start, 65_535, start > 0)
    adopt(edit made, try made.extend(source, fragment, place))
    expect Place.unpack(place.packed()) == place
  }
}

test "a bridge merges two chains on any strands, and notes the letters that it changes" (
  seed: u32,
  is_flipped: Bool,
  is_reversed: Bool,
) {
  var rng = random.new(seed)
  genome = random_letters(edit rng, 300)
  cut = 180 + rng.below(40)
  var right = genome[cut..].list()
  if cut < 200 { right[0] = other_strand(right[..1])[0] }
  var made = draft_of([genome[..200].list(), if is_flipped { other_strand(right) } else { right }])

  source = batch_of([misread(edit rng, genome[160..260], is_reversed, 0)])
  first = place_at(1, if is_flipped { 40 } else { 160 - cut }, 100, is_reversed != is_flipped)
  second = place_at(0, 160, 100, is_reversed)
  expect (made.bridge(source, source.fragments[0], first, second, 0) is none) == (cut < 200)

  growth = try made.bridge(source, source.fragments[0], first, second, 1)
  expect (growth.new_start, growth.new_end) == (200, cut)
  adopt(edit made, growth)
  expect made.chains.at(0).text() == genome and made.live_count() == 1 and made.letter_count == 300
  expect made.follow(first) == second
  expect List.filled_by(made.patches.size, i => made.patches.at(i))
    == if cut < 200 { [Patch(cut, 3)] } else { [] }
}

test "two chains aren't merged beyond half of the reach" {
  source = batch_of([copy "A".repeat(65_535).bytes])
  fragment = source.fragments[0]
  var made = draft_of([['A'], ['A']])
  for start in [0, 65_000] {
    adopt(edit made, try made.extend(source, fragment, place_at(0, start, 65_535, false)))
  }

  start = merge_reach - 65_535 + each(0, 1)
  merged = made.bridge(
    source,
    fragment,
    place_at(0, start, 65_535, false),
    place_at(1, -65_534, 65_535, false),
    0,
  )
  expect (merged is none) == (start + 65_535 > merge_reach)
}
