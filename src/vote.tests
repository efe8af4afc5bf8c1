import random
import ./block { Settings }
import ./helpers { fragments_in, linked, spelled }
import ./samples { awkward_run, other_strand, plain_mismatches, random_letters, sequence }

fn blocks_of(texts: [List<u8>], settings: Settings) -> List<Columns> {
  found = linked(texts, settings)
  placed = Layout(found.chains, found.members, settings.is_ordered, 0)
  var blocks = List<Columns>()
  for region in 0..placed.region_starts.size {
    (made, rest) = block_of(placed, region, 0, Writer(settings, texts.size))
    expect rest is none
    if made is some(columns) { blocks.push(columns) }
  }

  blocks
}

fn consensus_of(made: Columns, chain: Size) -> List<u8> {
  start = List.filled_by(chain, i => Int(made.layout[2 + 2 * i]).round_up(4)).sum()
  spelled(Planes.from_packed(made.letters), start, made.layout[2 + 2 * chain])
}

test "each member is within the mismatch limit of its consensus, by a plain count" (
  seed: u32,
  count: u8,
  limit: u8,
) {
  texts = awkward_run(seed, count)
  settings = Settings { mismatch_limit: limit % 16, is_ordered: true }
  for made in blocks_of(texts, settings) {
    decoded = fragments_in(made.encode(), settings, texts.size)
    expect decoded.all(((text, number)) => text == texts[number])

    var index = 0
    for chain in 0..Int(made.layout[0]) {
      consensus = consensus_of(made, chain)
      var position = 0
      for _ in 0..made.layout[3 + 2 * chain] {
        position += made.shifts[index]
        expect plain_mismatches(
          texts[decoded[index].1],
          consensus,
          position,
          made.strands[index] == 1,
        ).size <= limit % 16
        index += 1
      }
    }
  }
}

test "voting agrees with a plain count of every vote" (seed: u32, count: u8) {
  var rng = random.new(seed), ballots = Ballots { span: 40 }, votes = List.filled(40, [0; 4])
  for _ in 0..count % 16 {
    start = rng.below(20)
    end = start + 1 + rng.below(20)
    ballots.members.push(Member {
      start: u32(start),
      length: u16(end - start),
      number: 0,
      first_edit: 0,
      edit_count: 0,
      is_reversed: false,
    })

    for position in start..end {
      // 0 agrees with the draft, and 4 is an N.
      choice = rng.below(5)
      if choice < 4 { votes[position][choice] += 1 }
      if choice > 0 { ballots.edits.push(Edit(position, u8(choice % 4))) }
    }
  }

  var changes = List.filled(40, 0)
  for winner in count_votes(ballots).winners { changes[winner.offset()] = winner.change() }
  for position, cast in votes { expect changes[position] == cast.find(try cast.max()) }
}

test "the vote recovers a genome from fragments that have errors" {
  var rng = random.new(1)
  genome = random_letters(edit rng, 2000)
  blocks = blocks_of(sequence(edit rng, genome, 600, 100, 100, 3), Settings {
    mismatch_limit: 8,
    is_ordered: false,
  })

  expect blocks.size == 1 and blocks[0].layout[0] == 1 and blocks[0].layout[3] == 600

  // Too few fragments cover the very ends to outvote an error.
  consensus = consensus_of(blocks[0], 0)
  expect consensus.contains(genome[50..1950]) or other_strand(consensus).contains(genome[50..1950])
}

const shared_end = "AAGCTTCAGGATCCGTTACGATCGGA"

test "a member that the vote puts over the limit is dropped" {
  texts = ["AA", "CA", "CA", "CA", "CA", "AC"].map(start => concat([start, shared_end]))
  settings = Settings { mismatch_limit: 1, is_ordered: true }
  made = blocks_of(texts, settings)[0]
  expect consensus_of(made, 0) == texts[1] and made.layout == [1, 1, 28, 5]
  expect fragments_in(made.encode(), settings, 6).last() == (texts[5], 5)
}

test "one fragment isn't a chain" {
  blocks = blocks_of([copy shared_end.bytes], Settings { mismatch_limit: 0, is_ordered: false })
  expect blocks[0].layout == [0, 1]
}

test "the limit is on mismatches with the consensus, and not with the first fragment" {
  texts = ["AA", "CC", "CA", "CA"].map(start => concat([start, shared_end]))
  expect blocks_of(texts, Settings { mismatch_limit: 1, is_ordered: false })[0].layout
    == [1, 0, 28, 4]
}
