// A chain of overlapping fragments, and how each differs from the chain's consensus.
import ./bases
import ./fragments { Fragment, Handle, Store }

pub const max_span = 1 << 18

// A fragment covers the consensus from `position` on. If it's reversed, it reads as the reverse
// complement of those letters.
pub data Member { handle: Handle, position: u32, is_reversed: Bool }

// The consensus has `span` letters. The members are in order of position.
pub data Chain { consensus: List<u64>, span: Size, members: List<Member> }

// How a fragment's letter differs from the consensus: the XOR of their codes, which is the same on
// both strands. That's never 0 for a mismatch, so 0 stands for an N.
pub type Change = u8 where it <= 3

pub const to_unknown: Change = 0

pub fn fits(member: Member, consensus: [u64], store: Store, mismatch_limit: u8) -> Bool {
  fragment = store.get(member.handle)
  count_mismatches(fragment, consensus, member.position, member.is_reversed) <= mismatch_limit
}

pub spec fn is_within_limit(made: Chain, store: Store, mismatch_limit: u8) -> Bool {
  every member in made.members { fits(member, made.consensus, store, mismatch_limit) }
}

// Counts the fragment's letters that aren't those of the consensus. An N is never one of those.
pub inline fn count_mismatches(
  fragment: Fragment,
  consensus: [u64],
  position: Int,
  is_reversed: Bool,
) -> Int {
  var count = 0
  for i in 0..fragment.letters.size {
    expected = expected_word(fragment, i, consensus, position, is_reversed)
    count += mismatch_marks(fragment, i, expected).count_ones()
  }

  count
}

// Calls `visit` with each mismatch and its offset in the fragment, in order.
pub inline fn each_mismatch(
  fragment: Fragment,
  consensus: [u64],
  position: Int,
  is_reversed: Bool,
  visit: fn(Int, Change),
) {
  for i, word in fragment.letters {
    expected = expected_word(fragment, i, consensus, position, is_reversed)
    bases.each_mark(mismatch_marks(fragment, i, expected), index => {
      is_unknown = bases.code_at(unknown_marks(fragment, i), index) != 0
      change = if is_unknown { to_unknown } else { bases.code_at(word ^ expected, index) }
      visit(i * bases.per_word + index, change)
    })
  }
}

// What one of the fragment's words would be if it had no mismatch.
inline fn expected_word(
  fragment: Fragment,
  index: Int,
  consensus: [u64],
  position: Int,
  is_reversed: Bool,
) -> u64 {
  bases.strand_window(consensus, position, fragment.length, is_reversed, index * bases.per_word)
}

inline fn mismatch_marks(fragment: Fragment, index: Int, expected: u64) -> u64 {
  marks = bases.differing(fragment.letters[index], expected) | unknown_marks(fragment, index)
  marks & bases.first_letters(fragment.length - index * bases.per_word)
}

inline fn unknown_marks(fragment: Fragment, index: Int) -> u64 {
  if fragment.unknowns.is_empty() { 0 } else { fragment.unknowns[index] }
}
