import random
import ./helpers { batch_of, draft_of }
import ./samples { random_letters }

test "a request of any kind and length keeps no more than it was charged" {
  var rng = random.new(1)
  length = each(150, 20_000)
  genome = random_letters(edit rng, 3 * length)
  bad_end = random_letters(edit rng, each(0, length / 8))
  var chains = draft_of([genome[..length].list() + bad_end, genome[length + 10..2 * length].list()])
  source = batch_of([genome[length * each(0..9) / 4..][..length].list()])

  settings = Settings { mismatch_limit: 8, is_ordered: true }
  var jobs = [Job(source, chains, Index(chains, 0, 8 * length), settings)]
  _ = grant(edit jobs, 2, 1 << 30, 1 << 30, false)
  var grown = jobs[0].grow(chains, settings, 0)
  before = chains.size_in_bytes()
  _ = chains.apply(edit grown.growths)
  expect chains.size_in_bytes() - before + grown.outcome.members.size_in_bytes()
    <= jobs[0].costs.sum(cost => Int(cost.lasting))
}
