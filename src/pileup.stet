// A chain while it's being built: the fragments that have joined, and their vote on each letter.
//
// The consensus starts in the middle of a buffer and grows both ways. Positions are in that buffer.
import ./bases
import ./chain { Chain, Change, Member, max_span }
import ./fragments { Fragment, Handle, Store }

pub const origin = max_span / 2

pub type Pileup {
  mismatch_limit: u8,
  // The consensus is from `start` to `end`. The letters outside that mean nothing.
  pub readonly letters: List<u64>,
  pub readonly start: Int = origin,
  pub readonly end: Int = origin,
  // Most votes agree with the consensus, so those aren't counted one by one. They're what is left
  // of a position's `depth`, which is all its votes, after the `dissent` for each other letter.
  depth: List<u16>,
  dissent: List<[u16; 4]>,
  members: List<Member> = [],
  // Scratch space for `vote`.
  mismatches: List<(Int, Change)> = [],
}

pub fn Pileup.new(mismatch_limit: u8) -> Pileup {
  Pileup {
    mismatch_limit,
    letters: List.filled(bases.words_for(max_span), 0),
    depth: List.filled(max_span, 0),
    dissent: List.filled(max_span, [0; 4]),
  }
}

// Adds the fragment if it's within the mismatch limit there, and returns whether it did. The first
// fragment goes at `origin`, and each later one has to overlap the consensus.
pub fn Pileup.join(
  edit self,
  handle: Handle,
  fragment: Fragment,
  position: Int,
  is_reversed: Bool,
) -> Bool {
  require position <= @end, position + fragment.length >= @start

  end = position + fragment.length
  if position < 0 or end > max_span { return false }

  // Where it sticks out, the fragment is the only witness.
  if position < @start {
    @copy_letters(fragment, position, is_reversed, position, @start)
  }

  if end > @end { @copy_letters(fragment, position, is_reversed, @end, end) }
  count = chain.count_mismatches(fragment, @letters, position, is_reversed)
  if count > @mismatch_limit { return false }

  @start = min(@start, position)
  @end = max(@end, end)
  @members.push(Member { handle, position: u32(position), is_reversed })
  deepen(edit @depth[position..end])
  if count > 0 { @vote(fragment, position, is_reversed) }
  true
}

// Sets the letters from `low` to `high` to those of a fragment that starts at `position`.
fn Pileup.copy_letters(
  edit self,
  fragment: Fragment,
  position: Int,
  is_reversed: Bool,
  low: Int,
  high: Int,
) {
  for index in low / bases.per_word..high.ceil_div(bases.per_word) {
    first = index * bases.per_word
    mask = bases.first_letters(high - first) & ~bases.first_letters(max(low - first, 0))
    word = bases.strand_window(fragment.letters, 0, fragment.length, is_reversed, first - position)
    @letters[index] = (@letters[index] & ~mask) | (word & mask)
  }
}

// A chain is part of one block, which has no more fragments than a u16 can count. The sum wraps
// only so that the loop is vectorized.
fn deepen(edit depth: [u16]) {
  for edit votes in depth { votes = votes +% 1 }
}

// Moves the fragment's votes away from the consensus wherever it disagrees.
fn Pileup.vote(edit self, fragment: Fragment, position: Int, is_reversed: Bool) {
  @mismatches.clear()
  chain.each_mismatch(fragment, @letters, position, is_reversed, (offset, change) => {
    at = position + if is_reversed { fragment.length - 1 - offset } else { offset }
    @mismatches.push((at, change))
  })

  for (at, change) in @mismatches {
    if change == chain.to_unknown {
      @depth[at] -= 1  // An N abstains.
      continue
    }

    edit word = @letters[at / bases.per_word]
    edit dissent = @dissent[at]
    leader = bases.code_at(word, at % bases.per_word)
    rival = leader ^ change
    dissent[rival] += 1
    leader_votes = @depth[at] - (dissent[0] + dissent[1] + dissent[2] + dissent[3])
    if dissent[rival] > leader_votes {
      dissent[leader] = leader_votes
      dissent[rival] = 0
      word ^= u64(change) << (2 * (at % bases.per_word))
    }
  }
}

// Returns the chain, unless it has fewer than two members, and leaves the pileup empty. Later votes
// can put an early member over the limit. Any fragment that isn't in the result goes to `loners`.
pub fn Pileup.finish(edit self, store: Store, edit loners: List<Handle>) -> Chain? {
  claim if result is some(made) { chain.is_within_limit(made, store, old @mismatch_limit) }

  span = @end - @start
  var consensus = List.filled_by(bases.words_for(span), i => {
    done = i * bases.per_word
    bases.window(@letters, @start + done) & bases.first_letters(span - done)
  })

  @members.sort_by_int(member => member.position)
  var members = List<Member>()
  for i, joined in @members {
    if @members.get(i + 16) is some(later) { store.prefetch(later.handle) }
    member = Member { ..joined, position: u32(joined.position - @start) }
    if chain.fits(member, consensus, store, @mismatch_limit) {
      members.push(member)
    } else {
      loners.push(member.handle)
    }
  }

  @clear()
  if members.size >= 2 { return Chain { consensus, span, members } }
  for member in members { loners.push(member.handle) }
  none
}

fn Pileup.clear(edit self) {
  @depth[@start..@end].fill(0)
  @dissent[@start..@end].fill([0; 4])
  @members.clear()
  @start = origin
  @end = origin
}
