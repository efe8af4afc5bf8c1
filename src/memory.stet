// Keeps a run within a number of bytes for each fragment, plus a fixed allowance.
//
// Input is accepted only if the budget would hold it with no chains at all: each fragment's
// letters, in *words* of 32, and 24 bytes more. A member of a chain takes much less. The linker
// spends what's left on drafts and their index, and all else is bounded by the size of a round or a
// block. Unpacking needs at most the letters and a record for each fragment, so it fits wherever
// packing did.

// The allowance is 48 MiB. This is the part of it that's left for what grows, so that a few long
// fragments aren't refused. The rest is for a round, some blocks and the program itself.
const spare = 4 << 20

// The allowance also has this much for the work in hand, however little else is free.
const least_for_work = 24 << 20

// The memory for a round or for some blocks, when `used` of what's `usable` is taken.
pub fn for_work(usable: Size, used: Size) -> Int { least_for_work + max(usable - used, 0) }

// Every fragment has a word, so a fragment's number fits in a u32.
pub const max_words = 0xffff_ffff

// Bytes for each fragment.
pub type Budget = u32

// A word for the fragment itself, its letters, and as many again to mark its Ns if it has any.
pub inline fn words_for(length: Size, has_unknowns: Bool) -> Size {
  1 + length.ceil_div(32) * (1 + Int(has_unknowns))
}

// What even the smallest budget that's accepted has for a fragment of this length.
pub inline fn least_bytes_for(length: Size) -> Size { 16 + 8 * words_for(length, false) }

pub data Load { count: Size = 0, words: Size = 0 }

// What the fragments are sure to fit in.
pub fn Load.bytes(self) -> Int { 8 * @words + @words.ceil_div(8) + 16 * @count }

// The memory for all that grows with the input. No machine has more than a Size can count.
pub fn Load.allowed(self, budget: Budget) -> Size {
  claim result <= budget * @count + (4 << 20)

  Int(min(i128(budget) * i128(@count) + spare, 1 << 56))
}

pub fn Load.fits(self, budget: Budget) -> Bool {
  require @count <= @words <= max_words

  // Input is refused just if it's over the budget, counting a word as 8 bytes and a bit.
  claim result == (65 * @words + 128 * @count <= 8 * (budget * @count + (4 << 20)))

  @bytes() <= @allowed(budget)
}

// What the linker may count on. The rest is for the gaps that the allocator leaves.
pub fn Load.usable(self, budget: Budget) -> Size {
  claim result <= budget * @count + (4 << 20)

  max(@allowed(budget) - @bytes() / 10, 0)
}
