import sim
import tasks

test "packing stops if the archive wouldn't give back what was read" {
  var packer = Packer(Settings { mismatch_limit: 8, is_ordered: false }, 128)
  packer.add("ACGT")
  expect tasks.isolated(() => packer.finish(_ => {})) succeeds

  // This stands for a bug anywhere between reading a line and coding it.
  sim.allow_panics(1)
  packer.tally.digest ^= 1
  expect tasks.isolated(() => packer.finish(_ => {})) fails tasks.StopReport { .. }
}
