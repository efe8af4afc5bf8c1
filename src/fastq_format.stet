// Which texts are FASTQ. This is only for claims.

// Where the line at `start` has its LF, or the text's size if it has none.
pub spec fn line_end(text: [u8], start: Int) -> Int {
  if 0 <= start < text.size { start + text[start..].find_or_end('\n') } else { text.size }
}

pub spec fn next_start(text: [u8], start: Int) -> Int { min(line_end(text, start) + 1, text.size) }

// The line without its LF or CR LF, or none if the text has ended.
pub spec fn line_at(text: [u8], start: Int) -> List<u8>? {
  if not (0 <= start < text.size) { return none }
  end = line_end(text, start)
  if start < end < text.size and text[end - 1] == '\r' {
    text[start..end - 1]
  } else {
    text[start..end]
  }
}

// Where a record's line starts, counting from 1. Its "fifth" is the next record's first.
pub spec fn line_start(text: [u8], record_start: Int, line: Int) -> Int {
  second = next_start(text, record_start)
  third = next_start(text, second)
  fourth = next_start(text, third)
  match line {
    1 => record_start
    2 => second
    3 => third
    4 => fourth
    else => next_start(text, fourth)
  }
}

pub spec fn line_of(text: [u8], record_start: Int, line: Int) -> List<u8>? {
  line_at(text, line_start(text, record_start, line))
}

pub spec fn is_title(line: [u8]) -> Bool {
  1 <= line.size <= 65_536 and line[0] == '@' and every byte in line { byte != '\r' }
}

pub spec fn is_fragment(line: [u8]) -> Bool {
  line.size <= 65_535 and every byte in line { byte is 'A' | 'C' | 'G' | 'T' | 'N' }
}

pub spec fn is_third_line(line: [u8], title: [u8]) -> Bool {
  line.size >= 1
    and title.size >= 1
    and line[0] == '+'
    and (line.size == 1 or line[1..] == title[1..])
}

pub spec fn are_qualities(line: [u8], letters: [u8]) -> Bool {
  line.size == letters.size and every byte in line { 33 <= byte <= 126 }
}

// The first of a record's four lines that's wrong or missing.
pub spec fn first_bad_line(text: [u8], start: Int) -> Int? {
  title = line_of(text, start, 1) else return 1
  if not is_title(title) { return 1 }
  letters = line_of(text, start, 2) else return 2
  if not is_fragment(letters) { return 2 }
  third_line = line_of(text, start, 3) else return 3
  if not is_third_line(third_line, title) { return 3 }
  qualities = line_of(text, start, 4) else return 4
  if not are_qualities(qualities, letters) { return 4 }
  none
}

// From `start` on, the text is whole, good records and nothing else.
pub spec fn has_only_records(text: [u8], start: Int) -> Bool {
  decreases text.size - start

  if start >= text.size { return true }
  start >= 0
    and first_bad_line(text, start) is none
    and has_only_records(text, line_start(text, start, 5))
}
