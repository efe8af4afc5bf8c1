// Votes a consensus along each chain, and writes the members as their differences from that.
//
// Most votes agree with the draft, so those aren't counted one by one. A letter can only change
// where most of the members don't agree with it. Those positions are *contested*, and only there is
// each change counted.
part proofs/vote

import ./block { Columns, Writer }
import ./layout { Layout }
import ./planes { Planes }
import ./records { Change, Edit, Edits, Head, Records, mirrored_if }

// Positions count from the start of the region. A member's edits are at positions too, but they're
// in the order in which the fragment is read.
data Member {
  start: u32,
  number: u32,
  first_edit: u32,
  edit_count: u16,
  length: u16,
  is_reversed: Bool,
}

inline fn Member.end(self) -> Size { Int(@start) + @length }

inline fn Member.edits_in(self, edits: [Edit]) -> [Edit] {
  edits[@first_edit..Int(@first_edit) + @edit_count]
}

// How far along the fragment a position is.
inline fn Member.offset_of(self, position: Size) -> Int {
  mirrored_if(@is_reversed, position - @start, @length)
}

spec fn copies_among(members: [Member], number: u32) -> Int {
  members.count(member => member.number == number)
}

// The members of one block, and all their edits.
data Ballots { members: List<Member> = [], edits: List<Edit> = [], span: Size = 0 }

// Returns a block of a region's members, after the first `skipped` bytes of them, unless there are
// none. If some are left over, it also returns what to skip for the next block.
pub fn block_of(
  placed: Layout,
  region: Size,
  skipped: Size,
  take writer: Writer,
) -> (Columns?, Size?) {
  claim if result.0 is some(made) { made.keeps_mismatch_limit(writer.settings) }

  (members, total) = placed.members_of(region, skipped)
  if total == 0 { return (none, none) }
  origin = placed.region_starts[region]
  (ballots, size) = collect(members, placed, origin)
  _ = take members
  made = make_block(ballots, placed, origin, writer)
  (made, if skipped + size < total { skipped + size } else { none })
}

fn make_block(take ballots: Ballots, placed: Layout, origin: Size, take writer: Writer) -> Columns {
  // Each member is written just once, in a chain or as a loner.
  claim before Writer.finish(full) {
    every number: u32 {
      full.numbers.count_of(number)
        == (old writer).numbers.count_of(number) + copies_among((old ballots).members, number)
    }
  }

  winners = vote(edit ballots)
  var consensus = placed.letters(origin, ballots.span)
  for winner in winners { consensus.change(winner.offset(), winner.change()) }

  ballots.members = sorted_members(ballots)
  loners = write_members(edit writer, consensus, ballots)
  for i, loner in loners {
    invariant every number: u32 {
      writer.numbers.count_of(number) + copies_among(loners[i..], number)
        == (old writer).numbers.count_of(number) + copies_among((old ballots).members, number)
    }

    write_loner(edit writer, consensus, loner, loner.edits_in(ballots.edits))
  }

  writer.finish()
}

// Takes as many members as a block can hold, and returns the size of their records too. The vote
// never adds to their edits in all.
simd fn collect(source: Records, placed: Layout, origin: Size) -> (Ballots, Size) {
  var members = List<Member>()
  var edits = List<Edit>()
  var span: Size = 0
  var load = block.Load {}
  var patched = Edits.new()
  var at: Size = 0
  members.reserve(min(source.size_in_bytes() / 8, block.max_fragments))
  edits.reserve(block.max_fragments)
  while at < source.size_in_bytes() {
    (record, next) = source.read(at)
    spot = placed.spot_of(record.head)
    var is_patched = false
    placed.each_patch(record.head, spot, (offset, change) => {
      if not replace(edit is_patched, true) { patched.load(record) }
      patched.rebase(offset, change)
    })

    edit_count = if is_patched { u16(patched.count) } else { record.edit_count }
    (length, first_edit) = (record.head.length, load.edits)
    if not load.add(length, edit_count) { break }

    start = u32(spot.start - origin)
    members.push(Member {
      start,
      number: record.head.number,
      first_edit: u32(first_edit),
      edit_count,
      length,
      is_reversed: spot.is_reversed(),
    })

    span = max(span, Int(start) + length)
    for i in 0..Int(edit_count) {
      index = mirrored_if(spot.was_reversed, i, edit_count)
      item = if is_patched { patched.all()[index] } else { record.edit_at(index) }
      edits.push(Edit(start + mirrored_if(spot.is_turned, item.offset(), length), item.change()))
    }

    at = next
  }

  (Ballots { members, edits, span }, at)
}

// `winners` has the change at each contested position, which is 0 if the draft's letter stays.
// `ranks` says how many of those lie before each position.
data Outcome { ranks: List<i32>, winners: List<Edit> }

// `lead` is the votes for the draft's letter, less all the others. An N's is among those others.
data Contest { position: u32, lead: i32, votes: [u16; 4] = [0; 4] }

simd fn count_votes(ballots: Ballots) -> Outcome {
  // At first this has how much the lead rises at each position.
  var ranks = List.filled(ballots.span + 1, i32(0))
  for member in ballots.members {
    ranks[member.start] += 1
    ranks[member.end()] -= 1
  }

  for item in ballots.edits {
    ranks[item.offset()] -= 2
    ranks[item.offset() + 1] += 2
  }

  var contests = List<Contest>(), lead = i32(0)
  for position, edit rank in ranks {
    lead += replace(edit rank, i32(contests.size))
    if lead < 0 { contests.push(Contest { position: u32(position), lead }) }
  }

  // Whether an edit is in a contest is a coin toss, so the others add 0 to the next contest.
  contests.push(Contest { position: u32(ballots.span), lead: 0 })
  for item in ballots.edits {
    rank = ranks[item.offset()]
    contests[rank].votes[item.change()] += u16(ranks[item.offset() + 1] - rank)
  }

  contests.pop()
  Outcome { ranks, winners: contests.map(contest => Edit(contest.position, contest.winner())) }
}

// An N abstains, and the draft's letter wins a tie.
fn Contest.winner(self) -> Change {
  var winner: Change = 0, most = @lead + @votes.sum(votes => Int(votes))
  for change in 1..4 {
    if @votes[change] > most { (winner, most) = (u8(change), @votes[change]) }
  }

  winner
}

// Makes the members' edits those to the consensus, and returns how that differs from the draft.
simd fn vote(edit ballots: Ballots) -> List<Edit> {
  claim ballots.members.map(member => member.number)
    == (old ballots).members.map(member => member.number)
  claim every number: u32 {
    copies_among(ballots.members, number) == copies_among((old ballots).members, number)
  }

  Outcome { ranks, winners } = count_votes(ballots)

  // Each of `before` counts the earlier edits that were kept, and those that were in a contest.
  var kept = copy ballots.edits, before = List.filled(kept.size + 1, (u32(0), u32(0)))
  var kept_count = u32(0), contested_count = u32(0)
  for i, item in ballots.edits {
    rank = ranks[item.offset()]
    is_contested = ranks[item.offset() + 1] != rank
    is_unknown = item.change() == records.to_unknown
    won = winners.get(rank)?.change() else 0
    change = item.change() ^ (won * u8(is_contested & (not is_unknown)))
    kept[kept_count] = Edit(item.offset(), change)
    kept_count += u32((change != 0) | is_unknown)
    contested_count += u32(is_contested)
    before[i + 1] = (kept_count, contested_count)
  }

  kept.truncate(kept_count)
  for edit member in ballots.members {
    (first, last) = (before[member.first_edit], before[Int(member.first_edit) + member.edit_count])
    (low, high) = (ranks[member.start], ranks[member.end()])
    if Int(last.1) - first.1 == Int(high) - low {
      (member.first_edit, member.edit_count) = (first.0, u16(last.0 - first.0))
    } else {
      // It agreed with the draft in some contest, which is rare.
      rebased = rebase(member, ballots.edits, winners[low..high])
      (member.first_edit, member.edit_count) = (u32(kept.size), u16(rebased.size))
      kept.append(rebased)
    }
  }

  ballots.edits = kept
  winners
}

fn rebase(member: Member, all_edits: [Edit], winners: [Edit]) -> List<Edit> {
  var edits = Edits.new()
  edits.clear_for(member.edit_count + winners.size)
  own = member.edits_in(all_edits)
  for i in 0..own.size { edits.add(own[mirrored_if(member.is_reversed, i, own.size)]) }
  for winner in winners {
    if winner.change() != 0 { edits.rebase(winner.offset(), winner.change()) }
  }

  if member.is_reversed { edits.all().reversed() } else { edits.all().list() }
}

// This is a counting sort by start. A block has no more members than a u16 can count.
simd fn sorted_members(ballots: Ballots) -> List<Member> {
  claim every number: u32 {
    copies_among(result, number) == copies_among(ballots.members, number)
  }

  members = ballots.members[..]
  var slots = List.filled(ballots.span, u16(0)), total = u16(0)
  for i, member in members {
    invariant slots.size == ballots.span
      and every done in members[..i] { done.start < ballots.span }
    invariant every start, slot in slots { slot == starting_at(members[..i], start).size }

    slots[member.start] += 1
  }

  for start, edit slot in slots {
    invariant slots.size == ballots.span and total == count_before(members, start)
    invariant every other in 0..slots.size {
      slots[other]
        == if other < start {
          count_before(members, other)
        } else {
          starting_at(members, other).size
        }
    }

    proof counts_step(members, start)
    total += replace(edit slot, total)
  }

  var sorted = members.list()
  for i, member in members {
    invariant every start, slot in slots { is_placed(sorted, members, i, start, slot) }

    prove every start, slot in slots {
      is_placed(
        sorted.with_item_at(slots[member.start], member),
        members,
        i + 1,
        start,
        slot + Int(start == member.start),
      )
    } by {
      places_one_more(sorted, members, i, start, slot, slots[member.start])
    }

    sorted[slots[member.start]] = member
    slots[member.start] += 1
  }

  prove every number: u32 {
    copies_among(sorted, number) == copies_among(members, number)
  } by {
    all_are_placed(sorted, members, slots, slots.size, number)
  }

  sorted
}

// Returns the loners. One fragment isn't a chain, and the vote can put a member over the limit.
simd fn write_members(edit writer: Writer, consensus: Planes, ballots: Ballots) -> List<Member> {
  claim writer.settings == (old writer).settings and every number: u32 {
    writer.numbers.count_of(number) + copies_among(result, number)
      == (old writer).numbers.count_of(number) + copies_among(ballots.members, number)
  }

  var loners = List<Member>()
  writer.reserve(ballots.members.size, ballots.edits.size)
  for i, member in ballots.members {
    invariant writer.settings == (old writer).settings and every number: u32 {
      writer.numbers.count_of(number) + copies_among(loners, number)
        == (old writer).numbers.count_of(number) + copies_among(ballots.members[..i], number)
    }

    is_alone = member.start >= writer.chain_end
      and (i + 1 == ballots.members.size or ballots.members[i + 1].start >= member.end())
    head = Head { place: member.start, length: member.length, number: member.number }
    edits = member.edits_in(ballots.edits)
    if is_alone or not writer.add_member(consensus, head, member.is_reversed, edits) {
      loners.push(member)
    }
  }

  writer.end_chain(consensus)
  loners
}

simd fn write_loner(edit writer: Writer, consensus: Planes, member: Member, edits: [Edit]) {
  var letters = Planes(member.length), unknowns = List<Size>()
  letters.fill(0, member.length, offset => {
    consensus.strand_window(member.start, member.length, member.is_reversed, offset)
  })

  for item in edits {
    offset = member.offset_of(item.offset())
    letters.change(offset, item.change())
    if item.change() == records.to_unknown { unknowns.push(offset) }
  }

  writer.add_loner(letters, 0, member.length, member.number, unknowns)
}
