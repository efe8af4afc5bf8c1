// Votes a consensus along each chain, and writes the members as their differences from that.
//
// Most votes agree with the draft, so those aren't counted one by one. A letter can only change
// where most of the members don't agree with it. Those positions are *contested*, and only there is
// each change counted.
import ./block { Columns, Settings, Writer }
import ./layout { Layout, Spot, mirrored_if }
import ./planes { Planes }
import ./records { Change, Edit, Edits, Record, Records }

// Positions count from the start of the region.
data Member { address: u32, start: u32, end: u32 }

// The members of one block, and all their edits, at their positions.
data Ballots {
  members: List<Member> = [],
  edits: List<Edit> = [],
  load: block.Load = block.Load {},
  span: Size = 0,
}

// Passes `emit` the blocks for one region. `total` is the number of fragments in the archive.
pub inline fn each_block(
  placed: Layout,
  region: Size,
  settings: Settings,
  total: Size,
  emit: fn(Columns),
) {
  members = placed.members_of(region)
  origin = placed.region_starts[region]
  var address: Size = 0
  while address < members.size_in_bytes() {
    emit(next_block(members, edit address, placed.letters, origin, Writer(settings, total)))
  }
}

simd fn next_block(
  members: Records,
  edit address: Size,
  letters: Planes,
  origin: Size,
  take writer: Writer,
) -> Columns {
  first = address
  ballots = collect(members, edit address, origin)
  outcome = count_votes(ballots)

  var consensus = Planes(ballots.span)
  consensus.fill(0, ballots.span, position => letters.window(origin + position))
  for winner in outcome.winners { consensus.change(winner.offset(), winner.change()) }

  sorted = sort_members(ballots)
  var edits = Edits.new(), loners = List<Member>()
  for i, member in sorted {
    record = members.at(first + member.address)
    outcome.find_edits(record, member, edit edits)

    // One fragment isn't a chain, and the vote can put a member over the limit.
    is_alone =
      member.start >= writer.chain_end and (sorted.get(i + 1)?.start else member.end) >= member.end
    if is_alone
        or not writer.add_member(
          consensus,
          member.start,
          Spot.unpack(record.head.place).is_reversed(),
          record.head,
          edits,
        ) {
      loners.push(member)
    }
  }

  writer.end_chain(consensus)
  for member in loners {
    record = members.at(first + member.address)
    outcome.find_edits(record, member, edit edits)
    write_loner(edit writer, consensus, member, record, edits)
  }

  writer.finish()
}

// Takes as many members as a block can hold. The vote never adds to their edits in all.
simd fn collect(members: Records, edit address: Size, origin: Size) -> Ballots {
  var ballots = Ballots {}, at = address
  while at < members.size_in_bytes() {
    (record, next) = members.read(at)
    length = record.head.length
    if not ballots.load.add(length, record.edit_count) { break }

    spot = Spot.unpack(record.head.place)
    start = spot.start - origin
    ballots.members.push(Member {
      address: u32(at - address),
      start: u32(start),
      end: u32(start + length),
    })

    ballots.span = max(ballots.span, start + length)
    for i in 0..Int(record.edit_count) {
      item = record.edit_at(i)
      ballots.edits.push(
        Edit(start + mirrored_if(spot.is_turned, item.offset(), length), item.change())
      )
    }

    at = next
  }

  address = at
  ballots
}

// This is a counting sort by start. A block has no more members than a u16 can count.
simd fn sort_members(ballots: Ballots) -> List<Member> {
  var slots = List.filled(ballots.span, u16(0)), total = u16(0)
  for member in ballots.members { slots[member.start] += 1 }
  for edit slot in slots { total += replace(edit slot, total) }

  var sorted = copy ballots.members
  for member in ballots.members {
    sorted[slots[member.start]] = member
    slots[member.start] += 1
  }

  sorted
}

// `winners` has the change at each contested position, which is 0 if the draft's letter stays.
// `ranks` says how many of those lie before each position.
data Outcome { ranks: List<i32>, winners: List<Edit> }

// `lead` is the votes for the draft's letter, less all the others. An N's is among those others.
data Contest { position: u32, lead: i32, votes: [u16; 4] = [0; 4] }

simd fn count_votes(ballots: Ballots) -> Outcome {
  // At first this has how much the lead rises at each position.
  var ranks = List.filled(ballots.span + 1, i32(0))
  for member in ballots.members {
    ranks[member.start] += 1
    ranks[member.end] -= 1
  }

  for item in ballots.edits {
    ranks[item.offset()] -= 2
    ranks[item.offset() + 1] += 2
  }

  var contests = List<Contest>(), lead = i32(0)
  for position, edit rank in ranks {
    lead += replace(edit rank, i32(contests.size))
    if lead < 0 { contests.push(Contest { position: u32(position), lead }) }
  }

  // Whether an edit is in a contest is a coin toss, so the others add 0 to the next contest.
  contests.push(Contest { position: u32(ballots.span), lead: 0 })
  for item in ballots.edits {
    rank = ranks[item.offset()]
    contests[rank].votes[item.change()] += u16(ranks[item.offset() + 1] - rank)
  }

  contests.pop()
  Outcome { ranks, winners: contests.map(contest => Edit(contest.position, contest.winner())) }
}

// An N abstains, and the draft's letter wins a tie.
fn Contest.winner(self) -> Change {
  var winner: Change = 0, most = @lead + @votes.sum(votes => Int(votes))
  for change in 1..4 {
    if @votes[change] > most { (winner, most) = (u8(change), @votes[change]) }
  }

  winner
}

// Lists how a member differs from the consensus, counting along the fragment as it's read.
inline fn Outcome.find_edits(self, record: Record, member: Member, edit edits: Edits) {
  spot = Spot.unpack(record.head.place)
  length = record.head.length
  edits.clear_for(length)

  var contests_met = 0
  for i in 0..Int(record.edit_count) {
    item = record.edit_at(mirrored_if(spot.was_reversed, i, record.edit_count))
    position = member.start + mirrored_if(spot.is_turned, item.offset(), length)
    rank = @ranks[position]
    is_contested = @ranks[position + 1] != rank
    change =
      item.change() ^ (@change_at(rank) * u8(is_contested & (item.change() != records.to_unknown)))
    edits.add_if(
      (change != 0) | (item.change() == records.to_unknown),
      Edit(mirrored_if(spot.was_reversed, item.offset(), length), change),
    )
    contests_met += Int(is_contested)
  }

  // That's all, unless it agreed with the draft in some contest.
  if contests_met < @ranks[member.end] - @ranks[member.start] {
    @find_edits_slowly(record, member, edit edits)
  }
}

inline fn Outcome.change_at(self, rank: Int) -> Change { @winners.get(rank)?.change() else 0 }

fn Outcome.find_edits_slowly(self, record: Record, member: Member, edit edits: Edits) {
  spot = Spot.unpack(record.head.place)
  length = record.head.length
  edits.clear_for(length)
  for i in 0..Int(record.edit_count) {
    item = record.edit_at(mirrored_if(spot.was_reversed, i, record.edit_count))
    edits.add(Edit(mirrored_if(spot.was_reversed, item.offset(), length), item.change()))
  }

  for winner in @winners[@ranks[member.start]..@ranks[member.end]] {
    if winner.change() == 0 { continue }
    edits.rebase(
      mirrored_if(spot.is_reversed(), winner.offset() - member.start, length),
      winner.change(),
    )
  }
}

simd fn write_loner(
  edit writer: Writer,
  consensus: Planes,
  member: Member,
  record: Record,
  edits: Edits,
) {
  is_reversed = Spot.unpack(record.head.place).is_reversed()
  var letters = Planes(record.head.length), unknowns = List<Size>()
  letters.fill(0, record.head.length, offset => {
    if not is_reversed { return consensus.window(member.start + offset) }
    consensus.window(member.end - offset - planes.window_size).other_strand()
  })

  for item in edits.all() {
    letters.change(item.offset(), item.change())
    if item.change() == records.to_unknown { unknowns.push(item.offset()) }
  }

  writer.add_loner(letters, 0, record.head.length, record.head.number, unknowns)
}
