// Keeps a run within a number of bytes for each fragment, plus a fixed allowance.
//
// Input is accepted only if the budget would hold it with no chains at all: each fragment's
// letters, in *words* of 32, and 24 bytes more. A member of a chain never takes more, and mostly
// much less. The linker spends what's left on drafts, their index and larger rounds. Unpacking
// needs at most the letters and a record for each fragment, so it fits wherever packing did.
//
// FASTQ's annotations are coded as they're read, and come off the budget before the fragments get
// any. Unpacking holds only a few blocks of them at a time.

// The allowance is 48 MiB. Four parts of it follow, and the rest is for the program itself and for
// the allocator. This one is so that a few long fragments aren't refused.
const spare = 4 << 20

// For drafts that the fragments so far haven't paid for.
const for_first_chains = 4 << 20

// For the work in hand, which is a round or some blocks.
pub const usual_for_work = 16 << 20

// For either the work or what's kept, so it's added to what's usable.
const for_any = 5 << 20

// One block always has to fit.
pub const least_for_work = 12 << 20

// The memory for the work in hand, when so much of what's usable is free. It does with less if the
// fragments alone are over that.
pub fn for_work(free: Int) -> Size {
  claim least_for_work <= result <= usual_for_work + max(free, 0)

  max(usual_for_work + min(free, 1 << 48), least_for_work)
}

// Every fragment has a word, so a fragment's number fits in a u32.
pub const max_words = 0xffff_ffff

// Bytes for each fragment.
pub type Budget = u32

// A word for the fragment itself, its letters, and as many again to mark its Ns if it has any.
pub inline fn words_for(length: Size, has_unknowns: Bool) -> Size {
  1 + length.ceil_div(32) * (1 + Int(has_unknowns))
}

// What even the smallest budget that's accepted has for a fragment of this length.
pub inline fn least_bytes_for(length: Size) -> Size { 16 + 8 * words_for(length, false) }

// Each record's share of what a block of annotations takes in a spool's queue.
pub fn annotation_share(block_size: Size, record_count: Size) -> Size {
  require record_count > 0
  claim result * record_count >= block_size + 128

  (block_size + block_size.ceil_div(256) + 128).ceil_div(record_count)
}

pub data Load { count: Size = 0, words: Size = 0, annotation_bytes: Size = 0 }

pub fn Load.with_more(self, count: Size, words: Size, annotation_share: Size) -> Load {
  Load {
    count: @count + count,
    words: @words + words,
    annotation_bytes: @annotation_bytes + count * annotation_share,
  }
}

// What the fragments are sure to fit in.
fn Load.fragment_bytes(self) -> Int { 8 * @words + @words.ceil_div(8) + 16 * @count }

pub fn Load.bytes(self) -> Int { @fragment_bytes() + @annotation_bytes }

// The memory for all that grows with the input. No machine has more than a Size can count.
pub fn Load.allowed(self, budget: Budget) -> Size {
  claim result <= budget * @count + (4 << 20)

  Int(min(i128(budget) * i128(@count) + spare, 1 << 56))
}

pub fn Load.fits(self, budget: Budget) -> Bool {
  require @count <= @words <= max_words, @annotation_bytes < 1 << 55

  // Input is refused just if it's over the budget, counting a word as 8 bytes and a bit.
  claim result
    == (65 * @words + 128 * @count + 8 * @annotation_bytes <= 8 * (budget * @count + (4 << 20)))

  @bytes() <= @allowed(budget)
}

// The cores keep some 20 MiB that they took to code FASTQ's annotations. Until the fragments are
// many, the fixed allowance has room for that, and they need all that's left to be chained at all.
fn Load.left_for_fragments(self, budget: Budget) -> Size {
  if @annotation_bytes == 0 { return @allowed(budget) }
  left = max(@allowed(budget) - @annotation_bytes, 0)
  left - min(left / 6, 24 << 20)
}

// The memory that the fragments and their chains may take. The allocator holds on to more, which
// has been freed. As it was measured, that's up to a third more until it's some 80 MiB, and in a
// large heap an eighth.
pub fn Load.usable(self, budget: Budget) -> Size {
  spec left = max(budget * @count + (4 << 20) - @annotation_bytes, 0)
  claim 8 * (result - (5 << 20)) <= 7 * left

  // Together with the work in hand, that leaves the program and the allocator 23 of the 48 MiB.
  claim result + usual_for_work <= left + (21 << 20)
  claim if @annotation_bytes == 0 { 4 * result >= 3 * @allowed(budget) }
  claim 8 * result >= 5 * (@allowed(budget) - @annotation_bytes)

  allowed = @left_for_fragments(budget)
  allowed - max(min(allowed / 4, 84 << 20), allowed.ceil_div(8)) + for_any
}

// `lasting` is for what can't be given up again, which is all but the index and the work in hand.
// It's none once the input has ended.
pub data Limits { usable: Size, lasting: Size? = none }

// The fragments that are still to come may need all that the budget has left, and be accepted. So
// what lasts may take only what the fragments so far were counted for.
pub fn Load.limits_so_far(self, budget: Budget) -> Limits {
  Limits { usable: @usable(budget), lasting: @fragment_bytes() + for_first_chains }
}

// Each core keeps some of what it has freed. The allowance has room for a few, and a large input
// always has a little to spare for more.
pub fn cores_for(input_size: Size) -> Size { 8 + (input_size >> 30) }
