import random
import ./samples { misread, other_strand, plain_mismatches, random_letters }

// A pileup with a store for its fragments. Its positions count from the origin.
type Bench { pileup: Pileup, store: Store = Store.new() }

fn Bench.new(mismatch_limit: u8) -> Bench { Bench { pileup: Pileup(mismatch_limit) } }

fn Bench.join(edit self, text: [u8], position: Int, is_reversed: Bool = false) -> Bool {
  handle = @store.add(text, @store.count)
  @pileup.join(handle, @store.get(handle), origin + position, is_reversed)
}

fn Bench.consensus(self) -> List<u8> {
  List.filled_by(@pileup.end - @pileup.start, i => {
    bases.alphabet[bases.code_at(bases.window(@pileup.letters, @pileup.start + i), 0)]
  })
}

// Returns the numbers of the chain's members, and those of the loners.
fn Bench.finish(edit self) -> (List<u32>, List<u32>) {
  var loners = List<Handle>(), members = List<Handle>()
  if @pileup.finish(@store, edit loners) is some(made) {
    members = made.members.map(member => member.handle)
  }

  (
    members.map(handle => @store.get(handle).number),
    loners.map(handle => @store.get(handle).number),
  )
}

test "the consensus grows both ways, from either strand" {
  var bench = Bench(0)
  expect bench.join("ACGTAC", 0)
  expect bench.join("CCGTAC", 2, is_reversed: true)
  expect bench.join("TTAC", -2)
  expect bench.consensus() == "TTACGTACGG".bytes
  expect bench.finish() == ([2, 0, 1], [])
  expect bench.consensus() == []
}

test "a fragment joins at the limit and not above it, and an N counts" {
  var bench = Bench(2)
  expect bench.join("AAAAAAAA", 0)
  expect not bench.join("CCCAAAAAGG", 0)
  expect not bench.join("CCAAAAAAGN", 0)
  expect bench.consensus() == "AAAAAAAA".bytes
  expect bench.join("CNAAAAAATT", 0)
  expect bench.consensus() == "AAAAAAAATT".bytes
}

test "a member that later votes put over the limit is dropped" {
  var bench = Bench(1)
  for text in ["AAAA", "CAAA", "CAAA", "CCAA", "CCAA", "CCAA", "CCAA"] {
    expect bench.join(text, 0)
  }

  expect bench.consensus() == "CCAA".bytes
  expect bench.finish() == ([1, 2, 3, 4, 5, 6], [0])
}

test "one fragment isn't a chain" {
  var bench = Bench(0)
  expect bench.join("ACGT", 0)
  expect bench.finish() == ([], [0])
}

test "the consensus stops at both ends of the buffer" {
  var bench = Bench(0)
  text = "A".repeat(65_535)
  for position in [0, 65_535, -65_535, -131_070] { expect bench.join(text, position) }
  expect not bench.join("AAA", 131_070) and not bench.join("AAA", -131_073)
  expect bench.join("AA", 131_070) and bench.join("AA", -131_072)
  expect bench.finish().0.size == 6
}

test "joining and voting agree with a plain count of every vote" (seed: u32, limit: u8) {
  var rng = random.new(seed), bench = Bench(limit % 12)
  genome = random_letters(edit rng, 120)

  // The second round shows that nothing is left over from the first.
  for _ in 0..2 {
    var votes = List.filled(genome.size, [0; 4]), low = 50, high = 50
    for _ in 0..25 {
      // Each of these covers the genome's letter 50, which is at the origin.
      start = if low == high { 50 } else { rng.below(51) }
      end = 51 + rng.below(70)
      is_reversed = rng.chance(0.5)
      errors = rng.below(10)
      text = misread(edit rng, genome[start..end], is_reversed, errors)
      forward = if is_reversed { other_strand(text) } else { text }

      var expected = List.filled(genome.size, u8('A'))
      expected[start..end].copy_from(forward.replace("N", "A"))
      expected[low..high].copy_from(bench.consensus())
      is_within = plain_mismatches(text, expected, start, is_reversed).size <= limit % 12
      expect bench.join(text, start - 50, is_reversed) == is_within
      if not is_within { continue }

      (low, high) = (min(low, start), max(high, end))
      for i, letter in forward {
        if "ACGT".find(letter) is some(code) { votes[start + i][code] += 1 }
      }

      for i, letter in bench.consensus() {
        expect votes[low + i][try "ACGT".find(letter)] == votes[low + i].max()
      }
    }

    _ = bench.finish()
  }
}
