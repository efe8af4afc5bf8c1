import random
import ./samples { awkward_run, fastq_lines }

// The lines of the good records, and the number of the first bad line.
type Outcome = (List<List<u8>>, Int?)

fn plain_read(text: [u8]) -> Outcome {
  lines = text.split_inclusive('\n')
    .map(whole => (whole.strip_suffix("\r\n") else whole.strip_suffix("\n") else whole).list())
  for i, line in lines {
    is_good = match i % 4 {
      0 => line.starts_with("@") and line.size <= 65_536 and not line.has('\r')
      1 => line.size <= 65_535 and line.all(letter => "ACGTN".has(letter))
      2 => line == "+".bytes or line == concat(["+", lines[i - 2][1..]])
      else => line.size == lines[i - 2].size and line.all(quality => 33 <= quality <= 126)
    }

    if not is_good { return (lines[..i - i % 4], i + 1) }
  }

  if lines.size % 4 == 0 { return (lines, none) }
  (lines[..lines.size - lines.size % 4], lines.size + 1)
}

fn read_in_chunks(text: [u8]) -> Outcome {
  var lines = List<List<u8>>(), rest = text
  while not rest.is_empty() {
    chunk = first_chunk(rest)
    rest = rest[chunk.size..]
    var at: Size = 0
    while at < chunk.size {
      record = read_record(chunk, edit at) catch refusal {
        return (lines, lines.size + refusal.line_in_record())
      }

      for line in [record.title, record.letters, record.third_line, record.qualities] {
        lines.push(line)
      }
    }
  }

  (lines, none)
}

fn refusal_of(text: [u8]) -> Refusal? {
  var at: Size = 0
  _ = read_record(text, edit at) catch refusal { return refusal }
  none
}

test start_of {
  "@"                 => 0
  "\u{feff}@a"        => 3
  ""                  => none
  "\u{feff}"          => none
  "\n@"               => none
  ">a"                => none
  "\u{feff}\u{feff}@" => none
}

test refusal_of {
  "@\n\n+\n\n"            => none
  "@a\r\nAN\r\n+a\r\n@+"  => none
  "\n"                    => :no_at_sign
  "@a\rb\nA\n+\nI\n"      => :return_in_name(3)
  "@a\nAc\n+\nII\n"       => :bad_letter(2)
  "@a\nAC\nGT\n+\nIIII\n" => :no_plus_sign
  "@ab\nA\n+a\nI\n"       => :other_name
  "@a\nAC\n+\nI \n"       => :bad_quality(2)
  "@a\nAC\n+\nI\nI\n"     => :quality_count(2)
  "@a\nAC\n+\nII\r"       => :quality_count(2)
  "@a"                    => :incomplete(2)
  "@a\nAC\n"              => :incomplete(3)
  "@a\n\n+\n"             => :incomplete(4)
}

test "records agree with a plain reading, whatever is changed in them" (
  seed: u32,
  count: u8,
  stray: u8,
) {
  var rng = random.new(seed), text = List<u8>()
  for line in fastq_lines(seed, awkward_run(seed, count % 6)) {
    text.extend(line)
    text.extend(if rng.chance(0.2) { "\r\n" } else { "\n" })
  }

  expect read_in_chunks(text).1 is none
  at = rng.below(text.size + 1)
  match rng.below(4) {
    0 => text.insert(at, stray)
    1 => text.insert(at, "\r\n@+"[stray % 4])
    2 => text.remove_range(at, min(at + Int(stray) % 4, text.size))
    else => if at < text.size { text[at] = stray }
  }

  expect read_in_chunks(text) == plain_read(text)
}

test "a text that's cut is accepted only at the end of a record" {
  text = "@a\r\nAC\r\n+a\r\n@+\r\n@\n\n+\n\n@b\nN\n+\n!\n".bytes
  for size in 0..=text.size {
    expect read_in_chunks(text[..size]) == plain_read(text[..size])
    expect (read_in_chunks(text[..size]).1 is none) == [0, 14, 16, 22, 30, 31].has(size)
  }
}

test "the longest lines are accepted and longer ones aren't, even at the end of a chunk" {
  set_time_limit(120s)
  (longer, excess) = (each(0..4), each(0, 1, 300_000))
  sizes = List.filled_by(4, i => 65_535 + (if i == longer { excess } else { 0 }))
  longest = "@{"x".repeat(sizes[0])}\r\n{"A".repeat(sizes[1])}\r\n+{"x".repeat(sizes[2])}\r\n{"I".repeat(sizes[3])}\r\n"

  // These end just a byte before the chunk would.
  before = "@\n{"A".repeat(65_533)}\n+\n{"I".repeat(65_533)}\n".repeat(7)
    + "@x\n{"A".repeat(65_532)}\n+\n{"I".repeat(65_532)}\n"
  expect before.size == chunk_size - 1

  text = "{before}{longest}@\n\n+\n\n"
  expect read_in_chunks(text) == plain_read(text)
  expect read_in_chunks(text).1 == if excess == 0 { none } else { 33 + longer }
}

test "a chunk has a limited count of records, and of bytes in their names" {
  expect first_chunk("@\n\n+\n\n".repeat(9000)).size == 6 * max_records
  expect first_chunk("@{"x".repeat(65_535)}\n\n+\n\n".repeat(9)).size == 4 * 65_541
}
