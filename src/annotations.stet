// A FASTQ record's *annotations* are all of it but its letters. Those of one chunk make a block:
// - a column with each record's number of letters
// - a column with 1 for each record whose third line repeats its name, and else 0
// - the names (see names.stet)
// - the qualities (see qualities.stet)
import cursor
import xxh
import ./column
import ./damage { Damage }
import ./fastq { Record }
import ./input { Refusal }
import ./names { Names }
import ./qualities
import ./records { max_length }
import ./tally { Tally }

pub fn encode(chunk: [Record]) -> List<u8> {
  var out = List<u8>()
  column.encode(chunk.map(record => u16(record.letters.size)), edit out, length => length)
  column.encode(chunk.map(record => record.third_line.size > 1), edit out, repeats => u32(repeats))
  names.encode(chunk.map(record => record.name()), edit out)
  qualities.encode(chunk.map(record => record.qualities), edit out)
  out
}

// Adds a block's next record. The digest covers their order, and how many letters each has.
pub fn add_to(edit block_tally: Tally, record: Record) {
  block_tally.count += 1
  for line in [record.title, record.third_line, record.qualities] {
    block_tally.digest = xxh.xxh64(line, block_tally.digest +% u64(record.letters.size))
  }
}

// What an archive's header says of the annotations.
pub data Totals { block_count: Size = 0, tally: Tally = Tally {} }

pub fn Totals.add_block(edit self, block_tally: Tally) {
  @tally.add_all(Tally { ..block_tally, digest: tally.numbered(block_tally.digest, @block_count) })
  @block_count += 1
}

// Where a record's letters go.
data Gap { start: u32, length: u16 }

// The text of a block's records, with Ns for their letters. The tally is taken from that text.
pub type Sheet { text: List<u8>, gaps: List<Gap>, pub readonly tally: Tally }

pub fn Sheet.decode(bytes: [u8]) -> Sheet {
  var sheet = spell(bytes) catch cursor.Error(_) { fail Damage.malformed }
  var at: Size = 0, spelled = Tally {}
  while at < sheet.text.size {
    add_to(edit spelled, fastq.read_record(sheet.text, edit at) catch Refusal(_) {
      fail Damage.malformed
    })
  }

  if spelled.count != sheet.gaps.size { fail Damage.malformed }
  sheet.tally = spelled
  sheet
}

fn spell(bytes: [u8]) -> Sheet {
  var input = cursor.new(bytes)
  lengths = column.decode(edit input, fastq.max_records, max_length, length => u16(length))
  repeats = column.decode(edit input, fastq.max_records, 1, repeat => repeat == 1)
  if lengths.is_empty() or repeats.size != lengths.size { fail Damage.malformed }
  named = names.decode(edit input, u16(lengths.size), fastq.max_name_bytes)

  // A chunk may have lacked its last LF.
  size = text_size(lengths, repeats, named)
  if size > fastq.max_chunk_size + 1 { fail Damage.malformed }
  all_qualities = qualities.decode(edit input, lengths)
  if not input.is_at_end() { fail Damage.malformed }

  var text = List<u8>(), gaps = List<Gap>(), done = 0
  text.reserve_exact(size)
  for i, length in lengths {
    text.push('@')
    text.extend(named.at(i))
    text.push('\n')
    gaps.push(Gap { start: u32(text.size), length })
    text.grow_by(length, 'N')
    text.extend("\n+")
    if repeats[i] { text.extend(named.at(i)) }
    text.push('\n')
    text.extend(all_qualities[done..done + length])
    text.push('\n')
    done += length
  }

  Sheet { text, gaps, tally: Tally {} }
}

fn text_size(lengths: [u16], repeats: [Bool], named: Names) -> Size {
  var size: Size = 0
  for i, length in lengths {
    size += 6 + 2 * Int(length) + (1 + Int(repeats[i])) * named.at(i).size
  }

  size
}

// Returns the finished text. `put_letters` has to fill in each record's, in turn.
pub inline fn Sheet.fill<E>(take self, put_letters: fn(edit [u8]) fails E) -> List<u8> {
  for gap in @gaps { put_letters(edit @text[gap.start..gap.start + gap.length]) }
  take @text
}
