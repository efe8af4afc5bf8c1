import random
import ./layout
import ./draft { Place }
import ./helpers { linked, loner_count, spelled }
import ./samples { other_strand, random_letters, sequence }

const exact = Settings { mismatch_limit: 0, is_ordered: false }

test "fragments that tile a genome make one chain, whichever comes first" (seed: u32) {
  var rng = random.new(seed)
  genome = random_letters(edit rng, 50 + 29 * 20)
  var texts = List.filled_by(21, i => {
    covered = genome[29 * i..29 * i + 50]
    if rng.chance(0.5) { other_strand(covered) } else { covered.list() }
  })

  rng.shuffle(edit texts)
  made = linked(texts, exact)
  expect made.chains.live_count() == 1 and loner_count(made) == 0
  chain = made.chains.chains.at(made.chains.follow(Place.unpack(0)).chain)
  expect [genome, other_strand(genome)].has(
    spelled(chain.letters, chain.start - chain.origin(), chain.span())
  )
}

test "duplicates start just one chain" {
  var rng = random.new(1)
  made = linked(List.filled(30, random_letters(edit rng, 40, each("A", "ACGT"))), exact)
  expect made.chains.chains.size == 1 and loner_count(made) == 0
}

test "with no memory for chains, every fragment is a loner" {
  var rng = random.new(1)
  genome = random_letters(edit rng, 200)
  made = linked(sequence(edit rng, genome, 20, 60, 60, 0), exact, allowed: 0)
  expect made.chains.chains.size == 0 and loner_count(made) == 20
}

test "however little memory there is, all that's kept fits it or there are no chains" (
  seed: u32,
  spare: u8,
) {
  var rng = random.new(seed)
  genome = random_letters(edit rng, 20_000)
  usable = 150_000 + 500 * Int(spare)
  texts = sequence(edit rng, genome, 700, 21, 200, rng.below(30))
  made = linked(texts, Settings { mismatch_limit: 30, is_ordered: true }, usable)
  expect made.chains.chains.size == 0
    or made.chains.size_in_bytes()
        + made.members.size_in_bytes()
        + made.loners.size_in_bytes()
        + layout.bytes_for(made.chains, made.members)
      <= usable
}

test "two misfits that overlap make a chain of their own" {
  var rng = random.new(1)
  genome = random_letters(edit rng, 300)
  misfit = genome[100..190].list() + random_letters(edit rng, 20)
  made = linked([genome, misfit, misfit], exact)
  expect made.chains.live_count() == 2 and loner_count(made) == 0
}

test "a chain that took a bad end is mended" {
  var rng = random.new(1)
  genome = random_letters(edit rng, 500)
  spoiled = genome[..260].list() + random_letters(edit rng, 30)
  made = linked([spoiled, genome[300..].list(), genome[230..330].list()], exact)
  expect made.chains.live_count() == 1 and loner_count(made) == 0
  chain = made.chains.chains.at(1)
  expect spelled(chain.letters, chain.start - chain.origin(), chain.span()) == genome
}
