// Reads an archive back as `pack` writes it, with the code that `unpack` runs.
//
// `unpack` holds all the fragments of an ordered archive until the last has come, and there's no
// room for that beside the chains. So here a few blocks at a time are put away, at the very
// positions that they'll have there, and gathered and spelled again. That leaves out only the
// sorting of each group, which is proved to work if each number is there once. A `Roll` checks
// that.
//
// FASTQ's annotations are spelled as `unpack` spells them too, but the letters aren't put back in.
import bitset { BitSet }
import parallel
import ./annotations { Sheet, Totals }
import ./archive { Header }
import ./damage { Damage }
import ./memory
import ./order { Entry, Gathered, Letters, Part }
import ./pages { Lines }
import ./records { Groups }
import ./tally { Tally }

// Which of the numbers from `first` to `end` have come. The digest can't tell that: it's the same
// if two equal fragments are numbered 1 and 1 as if they're 0 and 2.
type Roll {
  first: u32,
  end: u32,
  seen: BitSet = BitSet(),
  called: ProofOnly<List<u32>> = proof_only([]),
}
  claim every number: u32 {
    @called.count_of(number) == Int(@first <= number < @end and @seen.has(number - @first))
  }

// Fails if a number isn't one of the roll's, or has come before.
inline fn Roll.call(edit self, entries: [Entry]) {
  claim if succeeds { @called == old @called + entries.map(entry => entry.number) }

  for entry in entries {
    if not (@first <= entry.number < @end and @seen.add(entry.number - @first)) {
      fail Damage.malformed
    }

    @called = proof_only(@called + [entry.number])
  }
}

spec fn Roll.has_each_once(self) -> Bool {
  every number in @first..@end { @called.count_of(u32.wrap(number)) == 1 }
}

fn Roll.is_complete(self) -> Bool {
  claim result == @has_each_once()

  for number in @first..@end {
    if not @seen.has(number - @first) { return false }
  }

  true
}

// Some neighboring groups, which one core checks. Its first roll is for the group `first`.
data Share { first: Size, rolls: List<Roll>, spelled: Tally = Tally {} }

const share_count = 32

// An archive whose order isn't kept has none.
fn shares_for(header: Header) -> List<Share> {
  total = header.tally.count
  count = if header.settings.is_ordered { order.group_count(total) } else { 0 }
  step = count / share_count + 1
  List.filled_by(count.ceil_div(step), i => Share {
    first: i * step,
    rolls: List.filled_by(min(step, count - i * step), k => Roll {
      first: u32(order.group_start(i * step + k, total)),
      end: u32(order.group_start(i * step + k + 1, total)),
    }),
  })
}

simd fn Share.spell(edit self, parts: Groups, letters: Letters, header: Header) {
  var lines = Lines.new()
  for i, edit roll in @rolls {
    gathered = Gathered(parts, @first + i, header.tally.count)
    roll.call(gathered.entries)

    var group = gathered.as_they_came()
    while not group.is_empty() {
      lines.spell(group.next_listing(letters, 1), 0, letters.sources, header)
      @spelled.add_all(lines.tally)
    }
  }
}

pub type Audit {
  pub readonly header: Header,
  pub readonly spelled: Tally = Tally {},
  block_count: Size = 0,
  letters: Letters = Letters.new(),
  shares: List<Share>,
  // This is none unless the archive is of FASTQ.
  pub readonly annotated: Totals?,
}

// What the rolls take.
pub fn bytes_for(header: Header) -> Size {
  if header.settings.is_ordered { header.tally.count / 6 } else { 0 }
}

pub fn Audit.new(header_bytes: [u8]) -> Audit {
  var at: Size = 0
  header = archive.read_header(size => next_bytes(header_bytes, edit at, size))
  if at < header_bytes.size { fail Damage.trailing_bytes }
  Audit { header, shares: shares_for(header), annotated: header.annotations.map(_ => Totals {}) }
}

fn next_bytes(bytes: [u8], edit at: Size, size: Size) -> List<u8> {
  next = bytes[at..].first_items(size).list()
  at += next.size
  next
}

fn block_in(frame: [u8]) -> List<u8> {
  var at: Size = 0
  bytes = archive.read_block(size => next_bytes(frame, edit at, size))
  if at < frame.size { fail Damage.trailing_bytes }
  bytes
}

// Reads the next blocks, each with its prefix, and with `for_work` bytes of memory. None may be
// empty, since `unpack` reads no more once it has all the fragments.
pub fn Audit.add(edit self, frames: [List<u8>], for_work: Size) {
  claim @header == old @header

  header = @header
  if @spelled.count >= header.tally.count and edit @annotated is some(totals) {
    for some_frames in frames.chunks(blocks_at_once(for_work)) {
      for spelled in parallel.map(some_frames, frame => Sheet.decode(block_in(frame)).tally) {
        totals.add_block(spelled)
      }
    }

    return
  }

  if header.settings.is_ordered {
    for some_frames in frames.chunks((for_work / memory.least_for_work).clamp(1, 32)) {
      @add_ordered(some_frames)
    }

    return
  }

  for some_frames in frames.chunks(blocks_at_once(for_work)) {
    for spelled in parallel.map(some_frames, frame => pages.tally_block(block_in(frame), header)) {
      if spelled.count == 0 { fail Damage.malformed }
      @spelled.add_all(spelled)
    }
  }
}

// How many blocks can be decoded and spelled within some memory.
pub fn blocks_at_once(for_work: Size) -> Size { max(for_work / (memory.least_for_work / 2), 1) }

fn Audit.add_ordered(edit self, frames: [List<u8>]) {
  (header, first) = (@header, @block_count)
  var parts = Groups(true)
  for part in take parallel.filled_by(
    frames.size,
    i => Part.decode(block_in(frames[i]), header, first + i),
  ) {
    if part.count == 0 { fail Damage.malformed }
    part.put_away(edit @letters, edit parts)
  }

  @shares.parallel_each((_, edit share) => share.spell(parts, @letters, header))
  for edit share in @shares { @spelled.add_all(replace(edit share.spelled, Tally {})) }
  @block_count += frames.size
  @letters.forget()
}

// Whether `unpack` would accept an archive that ended here, and give back fragments with this
// tally and, for FASTQ, annotations with these totals.
pub fn Audit.gives_back(self, packed: Tally, annotations: Totals? = none) -> Bool {
  claim result
    == (@spelled == packed
      and @header.tally == packed
      and @annotated == annotations
      and @header.annotations == annotations
      and every share in @shares {
        every roll in share.rolls { roll.has_each_once() }
      })

  @spelled == packed
    and @header.tally == packed
    and @annotated == annotations
    and @header.annotations == annotations
    and @shares.all(share => share.rolls.all(roll => roll.is_complete()))
}
