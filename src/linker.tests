import random
import ./layout
import ./draft { Place }
import ./helpers { batch_of, linked, loner_count, numbered_texts, spelled }
import ./samples { awkward_run, other_strand, random_letters, sequence }

const exact = Settings { mismatch_limit: 0, is_ordered: false }

test "fragments that tile a genome make one chain, whichever comes first" (seed: u32) {
  var rng = random.new(seed)
  genome = random_letters(edit rng, 50 + 29 * 20)
  var texts = List.filled_by(21, i => {
    covered = genome[29 * i..29 * i + 50]
    if rng.chance(0.5) { other_strand(covered) } else { covered.list() }
  })

  rng.shuffle(edit texts)
  made = linked(texts, exact)
  expect made.chains.live_count() == 1 and loner_count(made) == 0
  chain = made.chains.chains.at(made.chains.follow(Place.unpack(0)).chain)
  expect [genome, other_strand(genome)].has(
    spelled(chain.letters, chain.start - chain.origin(), chain.span())
  )
}

test "duplicates start just one chain" {
  var rng = random.new(1)
  made = linked(List.filled(30, random_letters(edit rng, 40, each("A", "ACGT"))), exact)
  expect made.chains.chains.size == 1 and loner_count(made) == 0
}

test "with no memory for chains, every fragment is a loner" {
  var rng = random.new(1)
  genome = random_letters(edit rng, 200)
  made = linked(sequence(edit rng, genome, 20, 60, 60, 0), exact, allowed: 0)
  expect made.chains.chains.size == 0 and loner_count(made) == 20
}

test "however little memory there is, all that's kept fits it or there are no chains" (
  seed: u32,
  spare: u8,
) {
  var rng = random.new(seed)
  genome = random_letters(edit rng, 20_000)
  usable = 150_000 + 500 * Int(spare)
  texts = sequence(edit rng, genome, 700, 21, 200, rng.below(30))
  made = linked(texts, Settings { mismatch_limit: 30, is_ordered: true }, usable)
  expect made.chains.chains.size == 0
    or made.chains.size_in_bytes()
        + made.members.size_in_bytes()
        + made.loners.size_in_bytes()
        + layout.bytes_for(made.chains, made.members)
      <= usable
}

test "two misfits that overlap make a chain of their own" {
  var rng = random.new(1)
  genome = random_letters(edit rng, 300)
  misfit = genome[100..190].list() + random_letters(edit rng, 20)
  made = linked([genome, misfit, misfit], exact)
  expect made.chains.live_count() == 2 and loner_count(made) == 0
}

test "a chain that took a bad end is mended" {
  var rng = random.new(1)
  genome = random_letters(edit rng, 500)
  spoiled = genome[..260].list() + random_letters(edit rng, 30)
  made = linked([spoiled, genome[300..].list(), genome[230..330].list()], exact)
  expect made.chains.live_count() == 1 and loner_count(made) == 0
  chain = made.chains.chains.at(1)
  expect spelled(chain.letters, chain.start - chain.origin(), chain.span()) == genome
}

// How much memory a round has. With plenty, it searches the chains that earlier rounds made.
table Plenty  | usable: Size {
  none_at_all | 0
  little      | 100_000
  plenty      | 1 << 28
  most        | 1 << 56
}

test "every fragment comes back from rounds whose memory comes and goes" (
  seed: u32,
  rounds: [Plenty; 5],
  mismatch_limit: u8,
) {
  var rng = random.new(seed)
  genome = random_letters(edit rng, 2000)
  var texts = awkward_run(seed, 40) + sequence(edit rng, genome, 60, 0, 600, rng.below(12))
  texts.append(List.filled(10, []))
  rng.shuffle(edit texts)

  settings = Settings { mismatch_limit: mismatch_limit % 32, is_ordered: true }
  var made = Linker { settings, new_letters: 400 }, count = 0
  for i, round_texts in texts.chunks(texts.size.ceil_div(rounds.size)).list() {
    for some_texts in round_texts.chunks(7) {
      made.add(made.prepare(batch_of(some_texts)), count)
      count += some_texts.size
    }

    if i + 1 < rounds.size {
      made.end_round(Limits { usable: rounds[i].usable, lasting: rounds[i].usable })
    }
  }

  expect numbered_texts(made.finish(rounds[4].usable), settings, count)
    == List.filled_by(count, i => (texts[i], u32(i)))
}

test "a round with memory searches, and takes up what was put off before it" {
  var rng = random.new(1), made = Linker { settings: exact, new_letters: 400 }
  made.add(made.prepare(batch_of([random_letters(edit rng, 200)])), 0)
  made.end_round(Limits { usable: Plenty.plenty.usable })
  expect made.is_searching and made.postponed.count() == 1

  made.end_round(Limits { usable: Plenty.plenty.usable })
  expect made.postponed.count() == 0 and made.chains.live_count() == 1

  made.end_round(Limits { usable: Plenty.little.usable })
  expect not made.is_searching and made.seeds.slot_count() == 0
}
