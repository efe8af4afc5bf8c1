// Reads FASTQ records, and cuts the input into *chunks* of them that different cores can work on.
//
// Any line of qualities may look like a name, so only counting the lines from the start tells where
// a record begins. A chunk depends on nothing but the text, so a file and a stream give the same.
import ./fastq_format as format
import ./input { Refusal, byte_order_mark }
import ./names
import ./records { max_length }

// How many of the input's first bytes `start_of` needs.
pub const telling_size = byte_order_mark.size + 1

// Returns where the first record starts, or none if the input isn't FASTQ.
pub fn start_of(text: [u8]) -> Size? {
  start = if text.starts_with(byte_order_mark) { byte_order_mark.size } else { 0 }
  if text.get(start) == '@' { start } else { none }
}

// The lines come without their endings.
pub data Record { title: [u8], letters: [u8], third_line: [u8], qualities: [u8] }

pub fn Record.name(self) -> [u8] { @title[1..] }

const letter_set = ascii_set("ACGTN")
const quality_set = ascii_set_where(c => c is '!'..='~')

// Returns the record at `at`, and moves past it. A line that's too long is reported as that,
// whatever is in it, so the text may stop anywhere after `max_record_size` bytes.
pub simd fn read_record(text: [u8], edit at: Size) -> Record {
  require at <= text.size

  // A record is refused just if it's bad or cut off, and then at its first bad line.
  claim succeeds == (format.first_bad_line(text, old at) is none)
  claim if fails Refusal(reason) {
    format.first_bad_line(text, old at) == reason.line_in_record()
  }

  claim if succeeds {
    format.line_of(text, old at, 1) == result.title
      and format.line_of(text, old at, 2) == result.letters
      and format.line_of(text, old at, 3) == result.third_line
      and format.line_of(text, old at, 4) == result.qualities
      and at == format.line_start(text, old at, 5)
  }

  title = next_line(text, edit at) else fail Refusal.incomplete(1)
  if title.first() != '@' { fail Refusal.no_at_sign }
  if title.size > 1 + names.max_size { fail Refusal.long_name }
  if title.find('\r') is some(offset) { fail Refusal.return_in_name(offset + 1) }

  letters = next_line(text, edit at) else fail Refusal.incomplete(2)
  if letters.size > max_length { fail Refusal.too_long }
  good_letters = letters.skip(0, letter_set)
  if good_letters < letters.size { fail Refusal.bad_letter(good_letters + 1) }

  third_line = next_line(text, edit at) else fail Refusal.incomplete(3)
  if third_line.first() != '+' { fail Refusal.no_plus_sign }
  if third_line.size > 1 and third_line[1..] != title[1..] { fail Refusal.other_name }

  qualities = next_line(text, edit at) else fail Refusal.incomplete(4)
  if qualities.size != letters.size { fail Refusal.quality_count(letters.size) }
  good_qualities = qualities.skip(0, quality_set)
  if good_qualities < qualities.size { fail Refusal.bad_quality(good_qualities + 1) }

  Record { title, letters, third_line, qualities }
}

inline fn next_line(text: [u8], edit at: Size) -> [u8]? {
  rest = text[at..]
  if rest.is_empty() { return none }
  end = rest.find_or_end('\n')
  at += min(end + 1, rest.size)
  if 0 < end < rest.size and rest[end - 1] == '\r' { rest[..end - 1] } else { rest[..end] }
}

// Each line may end in CR LF.
const max_record_size = 2 * (names.max_size + 3) + 2 * (max_length + 2)

// A chunk ends with the record that reaches any of these. They keep the memory for it fixed, and
// smaller chunks would spend more on the entropy coder's tables.
const chunk_size = 1 << 20
const chunk_title_size = 1 << 18
pub const max_records = 1 << 13

pub const max_chunk_size = chunk_size + max_record_size

// The most bytes that a chunk's names can have.
pub const max_name_bytes = chunk_title_size + names.max_size

// Returns the first chunk of a text, which has at least `max_chunk_size` bytes unless the input
// ends with it. If the chunk stops within a record, either the input does, or that record is too
// long.
pub fn first_chunk(text: [u8]) -> [u8] {
  most = text.first_items(max_chunk_size)
  var at: Size = 0, title_size = 0
  for _ in 0..max_records {
    if at >= chunk_size or title_size >= chunk_title_size { break }
    title = next_line(most, edit at) else break
    title_size += title.size
    for _ in 1..4 { _ = next_line(most, edit at) }
  }

  most[..at]
}
