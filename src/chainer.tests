import random
import ./bases
import ./chain { Chain }
import ./samples { awkward_run, other_strand, plain_mismatches, random_letters, sequence }

fn store_of(texts: [List<u8>]) -> Store {
  var store = Store.new()
  for number, text in texts { store.add(text, number) }
  store
}

fn blocks_of(
  store: Store,
  mismatch_limit: u8,
  per_end: seeds.PerEnd,
  room: Room = Room {},
) -> List<Block> {
  var chainer = Chainer(store, mismatch_limit, per_end), blocks = List<Block>()
  while chainer.next_block(store, room) is some(made) { blocks.push(made) }
  blocks
}

fn consensus_of(linked: Chain) -> List<u8> {
  var text = List<u8>()
  bases.spell(linked.span, edit text, i => bases.byte_at(linked.consensus, i))
  text
}

test "each fragment is placed once, within the mismatch limit and its block's room" (
  seed: u32,
  count: u8,
  limit: u8,
  per_end: seeds.PerEnd,
  room_fragments: u8,
  room_letters: u16,
) {
  texts = awkward_run(seed, count)
  store = store_of(texts)
  room = Room { fragments: 1 + Int(room_fragments), letters: 120 + Int(room_letters) }

  var placed = List<Int>()
  for made in blocks_of(store, limit % 16, per_end, room) {
    var numbers = made.loners.map(handle => Int(store.get(handle).number))
    for linked in made.chains {
      consensus = consensus_of(linked)
      for member in linked.members {
        number = store.get(member.handle).number
        numbers.push(number)
        expect plain_mismatches(texts[number], consensus, member.position, member.is_reversed).size
          <= limit % 16
      }
    }

    expect 1 <= numbers.size <= room.fragments
    expect numbers.sum(number => texts[number].size) <= room.letters
    placed.append(numbers)
  }

  expect placed.sorted() == List.filled_by(texts.size, i => i)
}

test "fragments that tile a genome make one chain, whichever comes first" (seed: u32) {
  var rng = random.new(seed)
  genome = random_letters(edit rng, 50 + 29 * 20)
  var texts = List.filled_by(21, i => {
    covered = genome[29 * i..29 * i + 50]
    if rng.chance(0.5) { other_strand(covered) } else { covered.list() }
  })

  rng.shuffle(edit texts)
  blocks = blocks_of(store_of(texts), 0, 1)
  expect blocks.size == 1 and blocks[0].chains.size == 1 and blocks[0].loners == []
  expect [genome, other_strand(genome)].has(consensus_of(blocks[0].chains[0]))
}

test "the vote recovers a genome from fragments that have errors" {
  var rng = random.new(1)
  genome = random_letters(edit rng, 2000)
  blocks = blocks_of(store_of(sequence(edit rng, genome, 600, 100, 100, 3)), 8, 2)
  expect blocks.size == 1 and blocks[0].chains.size == 1 and blocks[0].loners == []

  // Too few fragments cover the very ends to outvote an error.
  consensus = consensus_of(blocks[0].chains[0])
  expect consensus.contains(genome[50..1950]) or other_strand(consensus).contains(genome[50..1950])
}
