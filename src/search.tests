import random
import ./helpers { batch_of, draft_of }
import ./samples { other_strand, random_letters }

fn sample_genome() -> List<u8> {
  var rng = random.new(1)
  random_letters(edit rng, 1000)
}

fn findings_for(text: [u8], chain_texts: [List<u8>], mismatch_limit: u8 = 8) -> Findings {
  chains = draft_of(chain_texts)
  search(batch_of([text.list()]), chains, Index(chains, 2, 4096), Settings {
    mismatch_limit,
    is_ordered: false,
  })
}

fn Findings.places(self) -> List<Place> {
  var places = List<Place>()
  @members.each((_, record) => places.push(Place.unpack(record.head.place)))
  places
}

fn Findings.wishes(self) -> List<Wish> { @requests.map(request => request.wish) }

fn with_errors(text: [u8], offsets: [Int]) -> List<u8> {
  List.filled_by(text.size, i => if offsets.has(i) {
    other_strand(text[i..i + 1])[0]
  } else {
    text[i]
  })
}

test "a fragment lies within a chain, sticks out of one, bridges two or overlaps none" {
  genome = sample_genome()
  chains = [genome[..300].list(), genome[320..600].list()]
  expect findings_for(other_strand(genome[400..500]), chains).places()
    == [Place { chain: 1, offset: 180, is_reversed: true }]
  expect findings_for(genome[550..650], chains).wishes()
    == [:extend(Place { chain: 1, offset: 230, is_reversed: false })]
  expect findings_for(genome[260..360], chains).wishes() == [
    :bridge(
      Place { chain: 0, offset: 260, is_reversed: false },
      Place { chain: 1, offset: -60, is_reversed: false },
    ),
  ]
  expect findings_for(genome[700..800], chains).wishes() == [:start]
  expect findings_for(genome[700..720], chains).misfits.size == 1
}

test "a fragment joins at the limit and not above it, and an N counts" {
  genome = sample_genome()
  var text = with_errors(genome[100..250], [10, 20, 30, 100, 110, 120, 130, 140])
  expect findings_for(text, [genome]).places().size == 1
  text[0] = 'N'
  expect findings_for(text, [genome]).places().is_empty()
  expect findings_for(text, [genome], 9).places().size == 1
}

test "a fragment finds its own copy of a repeat, though others own all its seeds" {
  repeat = sample_genome()[..150].list()
  copies = [
    with_errors(repeat, [0, 1, 2, 3, 4, 5, 6, 30, 90]),
    with_errors(repeat, [60, 120, 143, 144, 145, 146, 147, 148, 149]),
    repeat,
  ]
  expect findings_for(repeat, copies).places()
    == [Place { chain: 2, offset: 0, is_reversed: false }]
}

test "a fragment that's shorter than a seed is a misfit, whatever comes after it" (seed: u32) {
  var rng = random.new(seed)
  genome = sample_genome()
  chains = draft_of([genome])

  // Each line is a stretch of the genome, and one letter between them makes way for the line's end.
  var texts = List<List<u8>>(), at = 0
  while at < 900 {
    texts.push(genome[at..at + rng.below(30)].list())
    at += texts[texts.size - 1].size + 1
  }

  settings = Settings { mismatch_limit: 8, is_ordered: true }
  found = search(batch_of(texts), chains, Index(chains, 0, 4096), settings)
  expect found.misfits.count(fragment => fragment.length < 21)
    == texts.count(text => text.size < 21)
}
