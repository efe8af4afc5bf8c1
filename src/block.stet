// A block is some chains and some loners, which are fragments that joined no chain. It's coded as
// one entropy-coded string of packed letters, and then the rest of `Columns`, in order.
//
// The letters are each chain's consensus and then each loner, all starting on a whole byte.
import cursor
import ./column
import ./column_format
import ./damage { Damage }
import ./entropy
import ./entropy_format
import ./planes { Planes }
import ./records { Edit, Head }

// These keep the memory for one block fixed, both in packing and in unpacking.
pub const max_fragments = 65_535
pub const max_letters = 1 << 22
const max_span = 1 << 18

// A loner's letters can also be in the consensus of a chain that it was dropped from.
const max_letter_bytes = 2 * (max_letters / 4 + max_fragments)

// What applies to all the blocks of an archive.
pub data Settings { mismatch_limit: u8, is_ordered: Bool }

// Each column has the chains' members first, and then the loners.
pub data Columns {
  letters: List<u8> = [],
  // The numbers of chains and of loners, and then each chain's span and number of members.
  layout: List<u32> = [],
  lengths: List<u16> = [],
  // How far a member starts after the one before it.
  shifts: List<u32> = [],
  strands: List<u8> = [],
  mismatch_counts: List<u8> = [],
  // How many Ns a loner has.
  unknown_counts: List<u16> = [],
  // How many letters lie between a mismatch, or a loner's N, and the one before it.
  gaps: List<u16> = [],
  changes: List<u8> = [],
  // If the order is kept, how far a fragment's number is past the one before it, going around from
  // the archive's last to its first. That costs nothing for input that's already in chain order,
  // and no more than the number itself for input that's shuffled.
  steps: List<u32> = [],
}

// What the decoder accepts of each column by itself.
pub spec fn Columns.is_within_limits(self, settings: Settings) -> Bool {
  @letters.size <= max_letter_bytes
    and @layout.size <= 2 + 2 * max_fragments
    and @lengths.size <= max_fragments
    and @shifts.size <= max_fragments
    and @strands.size <= max_fragments
    and @mismatch_counts.size <= max_fragments
    and @unknown_counts.size <= max_fragments
    and @gaps.size <= max_letters
    and @changes.size <= max_letters
    and @steps.size <= max_fragments
    and (every number in @layout { number <= max_span })
    and (every shift in @shifts { shift <= max_span })
    and (every strand in @strands { strand <= 1 })
    and (every count in @mismatch_counts { count <= settings.mismatch_limit })
    and (every change in @changes { change <= 3 })
}

// A member is stored as its consensus and a change for each mismatch, and has no other letters.
// Each has a count that's within the limit, and the block has no change beyond those counts.
pub spec fn Columns.keeps_mismatch_limit(self, settings: Settings) -> Bool {
  @mismatch_counts.size == @shifts.size
    and (every count in @mismatch_counts { count <= settings.mismatch_limit })
    and @changes.size == @mismatch_counts.sum()
}

// What's left of some bytes after a column of these numbers, if that's how they start.
spec fn after_column(bytes: List<u8>?, numbers: [Int]) -> List<u8>? {
  found = try column_format.read(try bytes, 0)
  if found.numbers == numbers { found.rest } else { none }
}

// The bytes stand for these columns, and for nothing more.
pub spec fn Columns.is_coded_as(self, bytes: [u8]) -> Bool {
  opaque

  letters = entropy_format.read(bytes) else return false
  var rest = after_column(letters.rest, @layout.map(number => Int(number)))
  rest = after_column(rest, @lengths.map(length => Int(length)))
  rest = after_column(rest, @shifts.map(shift => Int(shift)))
  rest = after_column(rest, @strands.map(strand => Int(strand)))
  rest = after_column(rest, @mismatch_counts.map(count => Int(count)))
  rest = after_column(rest, @unknown_counts.map(count => Int(count)))
  rest = after_column(rest, @gaps.map(gap => Int(gap)))
  rest = after_column(rest, @changes.map(change => Int(change)))
  rest = after_column(rest, @steps.map(step => Int(step)))
  letters.symbols == @letters and rest is some(left) and left.is_empty()
}

// Decoding a block undoes encoding it.
pub fn reads_back(made: Columns, settings: Settings) -> Bool {
  claim if made.is_within_limits(settings) { succeeds and result }

  Columns.decode(made.encode(), settings) == made
}

pub simd fn Columns.encode(self) -> List<u8> {
  claim @is_coded_as(result)

  var out = List<u8>()
  entropy.encode(@letters, edit out)
  spec letters_code = out
  column.encode(@layout, edit out, number => number)
  column.encode(@lengths, edit out, length => length)
  column.encode(@shifts, edit out, shift => shift)
  column.encode(@strands, edit out, strand => strand)
  column.encode(@mismatch_counts, edit out, count => count)
  column.encode(@unknown_counts, edit out, count => count)
  column.encode(@gaps, edit out, gap => gap)
  column.encode(@changes, edit out, change => change)
  column.encode(@steps, edit out, step => step)

  spec whole = entropy_format.Later { bytes: out }
  proof entropy_format.code_is_read(letters_code, @letters, whole.bytes[letters_code.size..])
  out
}

// This checks each column by itself. That they agree is checked in pages.stet.
pub simd fn Columns.decode(bytes: [u8], settings: Settings) -> Columns {
  claim never panics except ["deep recursion"]
  claim if succeeds { result.is_within_limits(settings) }
  claim every made: Columns {
    if made.is_coded_as(bytes) and made.is_within_limits(settings) { succeeds and result == made }
  }

  var input = cursor.new(bytes)
  columns = (Columns {
    letters: entropy.decode(edit input, max_letter_bytes),
    layout: column.decode(edit input, 2 + 2 * max_fragments, max_span, number => number),
    lengths: column.decode(edit input, max_fragments, records.max_length, number => u16(number)),
    shifts: column.decode(edit input, max_fragments, max_span, number => number),
    strands: column.decode(edit input, max_fragments, 1, number => u8(number)),
    mismatch_counts: column.decode(
      edit input,
      max_fragments,
      settings.mismatch_limit,
      number => u8(number),
    ),
    unknown_counts: column.decode(
      edit input,
      max_fragments,
      records.max_length,
      number => u16(number),
    ),
    gaps: column.decode(edit input, max_letters, records.max_length, number => u16(number)),
    changes: column.decode(edit input, max_letters, 3, number => u8(number)),
    steps: column.decode(edit input, max_fragments, u32.max_value(), number => number),
  }) catch cursor.Error(_) {
    fail Damage.malformed
  }

  if not input.is_at_end() { fail Damage.malformed }
  columns
}

// Version 1 had no such limit, so the decoder accepts an edit for every letter.
const max_edits = 1 << 18

// What has been chosen for a block so far.
pub data Load { fragments: Size = 0, letters: Size = 0, edits: Size = 0 }
  where fragments <= max_fragments and letters <= max_letters and edits <= max_edits

// Returns false, and changes nothing, if the block has no room for this fragment.
pub inline fn Load.add(edit self, length: u16, edit_count: u16) -> Bool {
  claim never panics
  claim if result {
    @fragments == old @fragments + 1
      and @letters == old @letters + length
      and @edits == old @edits + edit_count
  } else {
    self == old self
  }

  claim result
    == (old @fragments < max_fragments
      and old @letters + length <= max_letters
      and old @edits + edit_count <= max_edits)

  // Any fragment fits an empty block, so none is left waiting for ever.
  claim if old self == Load {} { result }

  if @fragments == max_fragments
      or @letters + length > max_letters
      or @edits + edit_count > max_edits {
    return false
  }

  self = Load { fragments: @fragments + 1, letters: @letters + length, edits: @edits + edit_count }
  true
}

// Makes a block from members, in order of position, and then loners. Members that overlap make a
// chain.
pub type Writer {
  pub readonly settings: Settings,
  // The number of fragments in the whole archive.
  total: Size,
  columns: Columns = Columns { layout: [0, 0] },
  last_number: u32 = 0,
  // These are about the chain that's being written.
  chain_start: Size = 0,
  pub readonly chain_end: Size = 0,
  last_start: Size = 0,
  member_count: u32 = 0,
  // The number of each fragment so far, even if the order isn't kept.
  pub readonly numbers: ProofOnly<List<u32>> = proof_only([]),
}
  claim @numbers.size == @columns.lengths.size
  claim @columns.keeps_mismatch_limit(@settings)
  claim every method { @settings == old @settings }

pub fn Writer.new(settings: Settings, total: Size) -> Writer { Writer { settings, total } }

pub fn Writer.reserve(edit self, members: Size, edits: Size) {
  @columns.lengths.reserve(members)
  @columns.shifts.reserve(members)
  @columns.strands.reserve(members)
  @columns.mismatch_counts.reserve(members)
  @columns.gaps.reserve(edits)
  @columns.changes.reserve(edits)
}

// Returns false, and changes nothing, if the fragment is over the mismatch limit. Its place and its
// edits are at positions of the consensus, and the edits are in the order in which it's read.
pub inline fn Writer.add_member(
  edit self,
  consensus: Planes,
  head: Head,
  is_reversed: Bool,
  edits: [Edit],
) -> Bool {
  claim result == (edits.size <= @settings.mismatch_limit)
  claim if result {
    @columns.changes == old @columns.changes + edits.map(item => item.change())
      and @numbers == old @numbers + [head.number]
  } else {
    self == old self
  }

  if edits.size > @settings.mismatch_limit { return false }
  start = Int(head.place)
  if start >= @chain_end {
    @end_chain(consensus)
    (@chain_start, @last_start) = (start, start)
  }

  @put_length_and_number(head.length, head.number)
  @columns.shifts.push(u32(start - @last_start))
  @columns.strands.push(u8(is_reversed))
  @columns.mismatch_counts.push(u8(edits.size))
  @last_start = start
  @chain_end = max(@chain_end, start + head.length)
  @member_count += 1

  var done: Size = 0
  for item in edits {
    offset = records.mirrored_if(is_reversed, item.offset() - start, head.length)
    @columns.gaps.push(u16(offset - done))
    @columns.changes.push(item.change())
    done = offset + 1
  }

  true
}

// This has to be called after the last member.
pub simd fn Writer.end_chain(edit self, consensus: Planes) {
  if @member_count == 0 { return }
  (start, span) = (@chain_start, @chain_end - @chain_start)
  @columns.layout[0] += 1
  @columns.layout.extend([u32(span), replace(edit @member_count, 0)])
  consensus.put_packed(start, span, edit @columns.letters)
}

// `unknowns` has the offset of each N, in order.
pub inline fn Writer.add_loner(
  edit self,
  letters: Planes,
  start: Size,
  length: u16,
  number: u32,
  unknowns: [Size],
) {
  require @member_count == 0
  claim @numbers == old @numbers + [number]

  @columns.layout[1] += 1
  @columns.unknown_counts.push(u16(unknowns.size))
  @put_length_and_number(length, number)
  letters.put_packed(start, length, edit @columns.letters)

  var done: Size = 0
  for offset in unknowns {
    @columns.gaps.push(u16(offset - done))
    done = offset + 1
  }
}

inline fn Writer.put_length_and_number(edit self, length: u16, number: u32) {
  @columns.lengths.push(length)
  @numbers = proof_only(@numbers + [number])
  if @settings.is_ordered {
    @columns.steps.push(step_between(@last_number, number, @total))
    @last_number = number
  }
}

inline fn step_between(last: u32, number: u32, total: Size) -> u32 {
  claim if last < total and number < total {
    result < total and number_after(last, result, total) == number
  }

  u32(Int(number) - last + total * Int(number < last))
}

pub inline fn number_after(last: Size, step: u32, total: Size) -> Size {
  sum = last + step
  sum - total * Int(sum >= total)
}

pub fn Writer.finish(take self) -> Columns {
  require @member_count == 0
  claim result.keeps_mismatch_limit(@settings) and result.lengths.size == @numbers.size

  take @columns
}
