// Reads lines of letters, in pieces that different cores can work on.
//
// A piece has the lines that start within its bytes. So the pieces, and with them the archive, are
// the same whether the input is a file or a stream.
import masks
import ./batch { Batch, Fragment }
import ./memory
import ./names
import ./planes { Window, is_letter, letter_for, row_size }
import ./records { max_length }
import ./tally { Tally }

pub const piece_size = 1 << 18

// How far past a piece's end its last line is looked for: first a little, and then far enough for
// the longest line, a byte-order mark and a CR LF.
const usual_overrun = 1024
pub const max_overrun = max_length + 6

pub const byte_order_mark: [u8; 3] = [0xef, 0xbb, 0xbf]

// Columns count from 1, and so do the lines of a record.
pub type Refusal =
  | bad_letter(column: Int)
  | too_long
  | too_many
  | over_budget(bytes_each: Int)
  // The rest are only for FASTQ.
  | no_at_sign
  | long_name
  | return_in_name(column: Int)
  | no_plus_sign
  | other_name
  | bad_quality(column: Int)
  | quality_count(letter_count: Int)
  | incomplete(line: Int)

// Which line of a FASTQ record it's about.
pub fn Refusal.line_in_record(self) -> Int {
  match self {
    :no_at_sign | :long_name | :return_in_name(_) | :too_many | :over_budget(_) => 1
    :bad_letter(_) | :too_long => 2
    :no_plus_sign | :other_name => 3
    :bad_quality(_) | :quality_count(_) => 4
    :incomplete(line) => line
  }
}

Refusal is Shown {
  fn text(self) -> LogLine {
    match self {
      :bad_letter(column) => "column {column} isn't A, C, G, T or N"
      :too_long => "a fragment can have at most {max_length} letters"
      :too_many => "the fragments take more than 32 GiB when packed, so split the input"
      :over_budget(bytes_each) =>
        "the fragments so far need {bytes_each} bytes each, so raise --memory"
      :no_at_sign => "a record's first line has to start with @"
      :long_name => "a name can have at most {names.max_size} bytes"
      :return_in_name(column) => "column {column} is a CR, which a name can't have"
      :no_plus_sign => "a record's third line has to start with +"
      :other_name => "the + has to be alone, or followed by the record's name"
      :bad_quality(column) => "column {column} isn't a quality from ! to ~"
      :quality_count(letter_count) =>
        "there has to be one quality for each letter, and the fragment has {letter_count}"
      :incomplete(_) => "the input ends before this line, so the last record is incomplete"
    }
  }
}

// If a line was refused, the rest is about the lines before it. Numbers count from 0.
// `words` has what each fragment counts for in the memory budget, and in FASTQ each one counts for
// `annotation_share` bytes more.
pub data Summary {
  words: List<u16>,
  total_words: Size,
  unnumbered: Tally,
  numbered: Tally,
  refusal: Refusal?,
  annotation_share: Size = 0,
}

pub spec fn Summary.counts_each_line(self) -> Bool {
  @unnumbered.count == @words.size and @numbered.count == @words.size
}

pub type Piece { pub readonly batch: Batch, pub readonly summary: Summary }
  claim @summary.counts_each_line() and @summary.words.size == @batch.fragments.size
  claim every i, fragment in @batch.fragments { fragment.number == i }

// `read_at` fills a buffer from an offset in the input, and returns how many bytes there were.
pub inline fn read_piece<E>(
  start: Size,
  size: Size,
  read_at: fn(Size, edit [u8]) -> Int fails E,
) -> Piece {
  // A line starts after an LF, so this begins a byte early.
  from = max(start - 1, 0)
  last = start + size - 1 - from
  var text = List<u8>(), end = 0
  for overrun in [usual_overrun, max_overrun] {
    text.grow_to(last + overrun + row_size, 0)
    end = read_at(from, edit text[..last + overrun])
    if end <= last { break }
    if text[last..end].find('\n') is some(found) {
      end = last + found + 1
      break
    }
  }

  if start > 0 {
    skipped = min(text[..end].find_or_end('\n') + 1, end)
    return parse(text[skipped..], end - skipped)
  }

  if not text.starts_with(byte_order_mark) { return parse(text, end) }
  parse(text[byte_order_mark.size..], end - byte_order_mark.size)
}

// Makes a piece of some FASTQ records' second lines.
pub fn piece_of_letters(take lines: List<u8>, annotation_share: Size) -> Piece {
  size = lines.size
  lines.grow_by(row_size, 0)
  var piece = parse(lines, size)
  piece.summary.annotation_share = annotation_share
  piece
}

// Does the work of `read_at` for input that's in memory.
pub fn copy_into(edit buffer: [u8], rest: [u8]) -> Size {
  size = min(buffer.size, rest.size)
  buffer[..size].copy_from(rest[..size])
  size
}

// The text has a row of padding after its `size`.
simd fn parse(text: [u8], size: Size) -> Piece {
  var made = Batch(size)
  pack_letters(text, size, edit made)
  var words = List<u16>()
  refusal = find_fragments(text[..size], edit made, edit words)

  var unnumbered = Tally {}, numbered = Tally {}
  for fragment in made.fragments {
    hash = tally.hash_line(text[fragment.start..], fragment.length)
    unnumbered.add(hash)
    numbered.add(tally.numbered(hash, fragment.number))
  }

  made.add_other_strand()
  total_words = words.sum(count => Int(count))
  Piece { batch: made, summary: Summary { words, total_words, unnumbered, numbered, refusal } }
}

// Packs the text with no regard for lines. All that isn't A, C, G or T is marked as unknown.
inline fn pack_letters(text: [u8], size: Size, edit made: Batch) {
  for start in 0..size by row_size {
    source = text[start..start + row_size]
    var row = [u8(0); row_size]
    for k in 0..row_size { row[k] = source[k] }
    made.letters.store(start, codes_of(row))
    made.unknowns.store_le64(start / 8, unknowns_of(row))
  }
}

inline fn codes_of(row: [u8; row_size]) -> Window {
  claim every k in 0..64 {
    if is_letter(row[k]) { letter_for(result.code_at(k)) == row[k] }
  }

  high = masks.bitmask_x64(k => row[k] & 4 != 0)
  Window { high, low: high ^ masks.bitmask_x64(k => row[k] & 2 != 0) }
}

inline fn unknowns_of(row: [u8; row_size]) -> u64 {
  claim every k in 0..64 { ((result >> k) & 1 == 0) == is_letter(row[k]) }

  // Each of the four is at the index of its low four bits, and no other byte is.
  known: [u8; 16] = [1, 'A', 0, 'C', 'T', 0, 0, 'G', 0, 0, 0, 0, 0, 0, 0, 0]
  masks.bitmask_x64(k => known[row[k] & 15] != row[k])
}

// Only the bytes that are marked as unknown have to be looked at.
inline fn find_fragments(text: [u8], edit made: Batch, edit words: List<u16>) -> Refusal? {
  proved require made.fragments.is_empty() and words.is_empty()
  claim words.size == made.fragments.size
    and every i, fragment in made.fragments { fragment.number == i }

  var start = 0
  while start < text.size {
    var end = next_mark(made.unknowns, start, text.size)
    has_unknowns = text.get(end) == 'N'
    while text.get(end) == 'N' { end = next_mark(made.unknowns, end + 1, text.size) }

    var next = end + 1
    if end < text.size and text[end] != '\n' {
      if not text[end..].starts_with("\r\n") { return refusal_of(text[start..], end - start) }
      next += 1
    }

    length = u16.of(end - start) else return :too_long
    made.fragments.push(Fragment { start: u32(start), length, number: u32(made.fragments.size) })
    words.push(u16(memory.words_for(length, has_unknowns)))
    start = next
  }

  none
}

inline fn next_mark(plane: [u8], start: Int, end: Int) -> Int {
  for at in start..end by planes.window_size {
    marks = planes.bits_at(plane, at)
    if marks & planes.first_letters(planes.window_size) != 0 {
      return min(at + marks.trailing_zeros(), end)
    }
  }

  end
}

// A line that's too long is reported as that, whatever is in it.
fn refusal_of(rest: [u8], bad_offset: Size) -> Refusal {
  (line, after) = rest.cut('\n')
  length = line.size - Int(after is not none and line.ends_with("\r"))
  if length > max_length { :too_long } else { :bad_letter(bad_offset + 1) }
}
