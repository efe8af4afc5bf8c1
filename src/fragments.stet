// The store that holds every fragment in memory, in one list of words.
//
// A fragment takes a header word, then its letters, and then, only if it has an N, as many words
// again that mark its Ns. The header has the length in its lowest 16 bits, a bit that says whether
// there are marks, and in its upper half the fragment's number, which is its place in the input.
import ./bases

pub const max_length = 65_535
pub const max_words = 0xffff_ffff

const has_unknowns_bit: u64 = 1 << 16
const known_letters = ascii_set("ACGT")
const all_letters = ascii_set("ACGTN")

// Where a fragment's header is in the store.
pub type Handle = u32

pub data Fragment { number: u32, length: u16, letters: [u64], unknowns: [u64] }

pub type Store { words: List<u64> = [], pub readonly count: Size = 0 }

// Columns count from 1.
pub type Refusal = bad_letter(column: Int) | too_long | store_full | over_budget(bytes_each: Int)

Refusal is Shown {
  fn text(self) -> LogLine {
    match self {
      :bad_letter(column) => "column {column} isn't A, C, G, T or N"
      :too_long => "a fragment can have at most {max_length} letters"
      :store_full => "the fragments take more than 32 GiB when packed, so split the input"
      :over_budget(bytes_each) =>
        "the fragments so far need {bytes_each} bytes each, so raise --memory"
    }
  }
}

pub fn Store.new() -> Store { Store {} }

pub fn Store.size_in_words(self) -> Size { @words.size }

pub fn Store.add(edit self, text: [u8], number: Size) -> ignorable Handle {
  length = u16.of(text.size) else fail Refusal.too_long
  first_unknown = text.skip(0, known_letters)
  end = text.skip(first_unknown, all_letters)
  if end < text.size { fail Refusal.bad_letter(end + 1) }

  has_unknowns = first_unknown < text.size
  handle = @words.size
  size = 1 + bases.words_for(length) * if has_unknowns { 2 } else { 1 }
  if handle + size > max_words { fail Refusal.store_full }

  flag = if has_unknowns { has_unknowns_bit } else { 0 }
  @words.push((u64(u32(number)) << 32) | flag | u64(length))
  bases.pack(text, edit @words)
  if has_unknowns { bases.pack_unknowns(text, edit @words) }
  @count += 1
  u32(handle)
}

pub inline fn Store.get(self, handle: Handle) -> Fragment {
  header = @words[handle]
  length = u16.wrap(header)
  start = Int(handle) + 1
  middle = start + bases.words_for(length)
  end = if header & has_unknowns_bit == 0 { middle } else { middle + bases.words_for(length) }
  Fragment {
    number: u32(header >> 32),
    length,
    letters: @words[start..middle],
    unknowns: @words[middle..end],
  }
}

// A fragment usually lies across two cache lines.
pub inline fn Store.prefetch(self, handle: Handle) {
  @words.prefetch(handle)
  @words.prefetch(Int(handle) + 5)
}

pub fn Store.first(self) -> Handle? {
  if @words.is_empty() { none } else { 0 }
}

// Returns the fragment that was added next.
pub inline fn Store.after(self, handle: Handle) -> Handle? {
  fragment = @get(handle)
  next = Int(handle) + 1 + fragment.letters.size + fragment.unknowns.size
  if next < @words.size { u32(next) } else { none }
}

pub inline fn Store.each(self, visit: fn(Handle, Fragment)) {
  var next = @first()
  while next is some(handle) {
    visit(handle, @get(handle))
    next = @after(handle)
  }
}

// Calls `visit` with the offset of each N, in order.
pub inline fn Fragment.each_unknown(self, visit: fn(Int)) {
  for i, marks in @unknowns {
    bases.each_mark(marks, index => visit(i * bases.per_word + index))
  }
}

// Replaces `text` with the fragment's letters.
pub fn Fragment.spell(self, edit text: List<u8>) {
  bases.spell(@length, edit text, i => bases.byte_at(@letters, i))
  @each_unknown(offset => { text[offset] = 'N' })
}
