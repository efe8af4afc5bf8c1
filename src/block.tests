import random
import ./chain { Member }
import ./helpers { fragments_in }
import ./samples { misread, random_letters }

// A block and its store, with the texts that decoding should give.
data Sample { block: Block = Block {}, store: Store = Store.new(), texts: List<List<u8>> = [] }

fn Sample.add(edit self, text: [u8]) -> Handle {
  @texts.push(text)
  @store.add(text, @store.count)
}

// Each member has at most five mismatches.
fn sample(seed: Int, chain_count: Int, loner_count: Int) -> Sample {
  var rng = random.new(seed), made = Sample {}
  for _ in 0..chain_count {
    genome = random_letters(edit rng, 1 + rng.below(400))
    var linked = Chain { consensus: [], span: genome.size, members: [] }, position = 0
    bases.pack(genome, edit linked.consensus)
    for _ in 0..rng.below(6) {
      position += rng.below(genome.size - position)
      end = position + rng.below(genome.size - position + 1)
      is_reversed = rng.chance(0.5)
      errors = rng.below(6)
      handle = made.add(misread(edit rng, genome[position..end], is_reversed, errors))
      linked.members.push(Member { handle, position: u32(position), is_reversed })
    }

    made.block.chains.push(linked)
  }

  for _ in 0..loner_count {
    length = rng.below(70)
    handle = made.add(random_letters(edit rng, length, "AACCGGTTN"))
    made.block.loners.push(handle)
  }

  made
}

fn decoded(bytes: [u8], mismatch_limit: u8) -> List<List<u8>> {
  fragments_in(bytes, Settings { mismatch_limit, is_ordered: false }, 100).map(((text, _)) => text)
}

fn Sample.encoded(self) -> List<u8> {
  encode(@block, @store, Settings { mismatch_limit: 5, is_ordered: false })
}

test "decoding undoes encoding" (seed: u32, chain_count: u8, loner_count: u8) {
  made = sample(seed, chain_count % 5, loner_count % 10)
  expect decoded(made.encoded(), 5) == made.texts
}

test "each fragment's number comes back if the order is kept" (seed: u32) {
  var made = sample(seed, 2, 5), rng = random.new(seed), seen = Set<Size>()
  rng.shuffle(edit made.block.loners)
  made.block.chains.reverse()
  settings = Settings { mismatch_limit: 5, is_ordered: true }
  for (text, number) in fragments_in(
    encode(made.block, made.store, settings),
    settings,
    made.texts.size,
  ) {
    expect text == made.texts[number] and seen.add(number)
  }

  expect seen.size == made.texts.size
}

test "a member that's over the mismatch limit is refused" {
  var made = Sample {}
  members = [Member { handle: made.add("ACANA"), position: 0, is_reversed: false }]
  made.block.chains.push(Chain { consensus: [0], span: 5, members })
  expect decoded(made.encoded(), 2) == made.texts
  expect decoded(made.encoded(), 1) fails Damage.malformed
}

test "a block that's cut short or too long is refused, and a changed one doesn't panic" {
  bytes = sample(3, 2, 3).encoded()
  expect decoded(bytes + [0], 5) fails Damage.malformed
  for at in 0..bytes.size {
    expect decoded(bytes[..at], 5) fails Damage.malformed
    for value in [u8(0), 1, 2, 0x7f, 0x80, 0xff] {
      var altered = copy bytes
      altered[at] = value
      _ = decoded(altered, 5) catch _ { [] }
    }
  }
}
