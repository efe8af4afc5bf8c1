// Keeps a run within a number of bytes for each fragment, plus a fixed allowance.
//
// The store, the index and the chainer's bit for each word of the store grow with the input. All
// else is bounded by the size of a block or a chain. Unpacking needs at most the store and four
// bytes for each fragment, so it fits wherever packing did.
import ./seeds { PerEnd }

// The allowance is 48 MiB. This is the part of it that's left for what grows, so that a few long
// fragments aren't refused. The rest is for the blocks, the pileup and the program itself.
const spare = 4 << 20

// A bucket's bounds are u32s.
const max_entries = 0xffff_ffff

// Bytes for each fragment.
pub type Budget = u32

// What the store holds.
pub data Load { count: u32, words: u32 }

// What even the smallest budget that's accepted has for a fragment of this length.
pub fn least_bytes_for(length: Size) -> Size { 24 + 8 * length.ceil_div(32) }

// The bytes for all that grows with the input.
pub fn Load.bytes(self, per_end: PerEnd) -> Int {
  8 * Int(@words) + Int(@words).ceil_div(8) + seeds.bytes_per_entry * @max_seeds(per_end)
}

fn Load.max_seeds(self, per_end: PerEnd) -> Int { 2 * per_end * Int(@count) }

pub fn Load.fits(self, per_end: PerEnd, budget: Budget) -> Bool {
  i128(@bytes(per_end)) <= i128(budget) * i128(@count) + spare
}

// Returns how many seeds to index at each end of a fragment, or none if there's no room even for
// one.
pub fn plan(load: Load, budget: Budget) -> PerEnd? {
  // What's planned is within the budget, counting a word as 8 bytes and a bit, and a seed as 8.
  claim if result is some(per_end) {
    65 * load.words + 128 * per_end * load.count <= 8 * (budget * load.count + (4 << 20))
  }

  // Nothing is refused that the smallest index would fit.
  claim (result is none)
    == (65 * load.words + 128 * load.count > 8 * (budget * load.count + (4 << 20)))

  if load.fits(2, budget) and load.max_seeds(2) <= max_entries { return 2 }

  // This never makes too many entries, as a fragment that has seeds takes at least two words.
  if load.fits(1, budget) { 1 } else { none }
}
