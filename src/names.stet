// Codes the names of some records.
//
// Neighboring names mostly differ in a few numbers. So a name is taken apart into its first
// numbers, and a *pattern*, which is the rest of it with a CR in each one's place. No name has a
// CR. Zeros at the start of a number stay in the pattern, and a long run of digits makes several
// numbers.
//
// The code is:
// - a column with each name's pattern: 0 for a new one, and else which of the earlier, from 1
// - two columns with each new pattern's size: what it shares with the start of the last, and the
//   rest
// - those rests, as one entropy-coded string
// - for the first numbers of all the names, then the second, and so on while any name has that
//   many: the first of them as a varint, and a column with the step to each of the others, modulo
//   2^32
import cursor
import leb128
import ./column
import ./damage { Damage }
import ./entropy

pub const max_size = 65_535

const max_numbers = 16
const max_digits = 9
const number_mark = '\r'

pub fn encode(names: [[u8]], edit out: List<u8>) {
  var patterns = List<u8>(), ends = List<Size>(), numbers = List.filled(max_numbers, List<u32>())
  patterns.reserve_exact(names.sum(name => name.size))
  for name in names {
    take_apart(name, edit patterns, edit numbers)
    ends.push(patterns.size)
  }

  encode_patterns(patterns, ends, edit out)
  for series in numbers {
    first = series.first() else break
    leb128.put(edit out, first)
    steps = List.filled_by(series.size - 1, i => series[i + 1] -% series[i])
    column.encode(steps, edit out, step => step)
  }
}

// Appends a name's pattern, and adds each of its numbers to that one's series.
fn take_apart(name: [u8], edit pattern: List<u8>, edit numbers: [List<u32>]) {
  var at = 0, copied = 0, count = 0
  while at < name.size and count < max_numbers {
    if not name[at].is_digit() or (name[at] == '0' and (name.get(at + 1) else 0).is_digit()) {
      at += 1
      continue
    }

    pattern.extend(name[copied..at])
    pattern.push(number_mark)
    var number = u32(0)
    end = min(at + max_digits, name.size)
    while at < end and name[at].is_digit() {
      number = 10 * number + (name[at] - '0')
      at += 1
    }

    numbers[count].push(number)
    (copied, count) = (at, count + 1)
  }

  pattern.extend(name[copied..])
}

fn encode_patterns(patterns: [u8], ends: [Size], edit out: List<u8>) {
  var known = Map<[u8], u32>(), choices = List<u32>(), start: Size = 0
  var shared_sizes = List<u16>(), rest_sizes = List<u16>(), rests = List<u8>(), last = patterns[..0]
  for end in ends {
    pattern = patterns[replace(edit start, end)..end]
    choice = known.get(pattern) else 0
    choices.push(choice)
    if choice > 0 { continue }

    known[pattern] = u32(known.size + 1)
    shared = pattern.common_prefix(last).size
    shared_sizes.push(u16(shared))
    rest_sizes.push(u16(pattern.size - shared))
    rests.extend(pattern[shared..])
    last = pattern
  }

  column.encode(choices, edit out, choice => choice)
  column.encode(shared_sizes, edit out, size => size)
  column.encode(rest_sizes, edit out, size => size)
  entropy.encode(rests, edit out)
}

// Names, or patterns, end to end.
pub type Names { bytes: List<u8> = [], starts: List<Size> = [0] }

pub fn Names.count(self) -> Size { @starts.size - 1 }
pub fn Names.at(self, index: Size) -> [u8] { @bytes[@starts[index]..@starts[index + 1]] }

// A few bytes can stand for any amount, so the caller says how much it will accept in all.
fn Names.end_one(edit self, max_total: Size) {
  if @bytes.size > min(@starts[@count()] + max_size, max_total) { fail Damage.malformed }
  @starts.push(@bytes.size)
}

// Reads `count` names, which may have `max_total` bytes in all.
pub fn decode(edit input: cursor.Cursor, count: u16, max_total: u32) -> Names {
  choices = column.decode(edit input, count, count, choice => choice)
  if choices.size != count { fail Damage.malformed }
  patterns = decode_patterns(edit input, choices.count(choice => choice == 0), max_total)

  mark_counts =
    List.filled_by(patterns.count(), i => patterns.at(i).count(byte => byte == number_mark))
  series_count = mark_counts.max() else 0
  if series_count > max_numbers { fail Damage.malformed }
  numbers = List.filled_by(series_count, _ => decode_series(edit input, count))

  var names = Names {}, new_count = 0, used = [0; max_numbers]
  for choice in choices {
    if choice > new_count { fail Damage.malformed }
    new_count += Int(choice == 0)
    var rest = patterns.at((if choice == 0 { new_count } else { Int(choice) }) - 1)
    for i, series in numbers {
      mark = rest.find(number_mark) else break
      names.bytes.extend(rest[..mark])
      names.bytes.extend_number(series.get(used[i]) else fail Damage.malformed, 10)
      used[i] += 1
      rest = rest[mark + 1..]
    }

    names.bytes.extend(rest)
    names.end_one(max_total)
  }

  for i, series in numbers {
    if used[i] != series.size { fail Damage.malformed }
  }

  names
}

fn decode_patterns(edit input: cursor.Cursor, count: Size, max_total: u32) -> Names {
  shared_sizes = column.decode(edit input, count, max_size, size => u16(size))
  rest_sizes = column.decode(edit input, count, max_size, size => u16(size))
  rests = entropy.decode(edit input, max_total)
  if shared_sizes.size != count
      or rest_sizes.size != count
      or rests.size != rest_sizes.sum(size => Int(size)) {
    fail Damage.malformed
  }

  var patterns = Names {}, pattern = List<u8>(), done = 0
  for i, shared in shared_sizes {
    if shared > pattern.size { fail Damage.malformed }
    pattern.truncate(shared)
    pattern.extend(rests[done..done + rest_sizes[i]])
    done += rest_sizes[i]
    patterns.bytes.extend(pattern)
    patterns.end_one(max_total)
  }

  patterns
}

fn decode_series(edit input: cursor.Cursor, max_count: u16) -> List<u32> {
  var number = u32.of(input.varint()) else fail Damage.malformed
  var series: List<u32> = [number]
  for step in column.decode(edit input, max_count, u32.max_value(), step => step) {
    number = number +% step
    series.push(number)
  }

  series
}
