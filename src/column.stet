// A series of numbers of one kind, such as shifts or lengths.
//
// Each number is written as a varint, but first bytes go in one plane, second bytes in the next,
// and so on, and each plane is entropy-coded by itself. So a number that never changes costs
// nothing, however large it is. The planes are written in order, up to and including the first
// empty one.
part proofs/column

import cursor
import ./column_format as format
import ./damage { Damage }
import ./entropy
import ./entropy_format { Later }

const plane_count = 5

pub inline fn encode<T: Plain>(items: [T], edit out: List<u8>, number_of: fn(T) -> u32) {
  spec numbers = items.map(item => Int(number_of(item)))
  claim out.starts_with(old out) and format.is_code(out[old out.size..], numbers, 0)

  // So it's read from there, whatever else is written.
  claim every whole: Later {
    if whole.bytes.starts_with(out) {
      format.read(whole.bytes[old out.size..], 0)
        == format.Reading { numbers, rest: whole.bytes[out.size..] }
    }
  } by {
    format.code_is_read(out[old out.size..], numbers, 0, whole.bytes[out.size..])
  }

  rest = encode_plane(items, edit out, number_of)
  spec start = out.size - old out.size
  proof highs_fit(numbers, 0)
  if not items.is_empty() { encode_rest(rest, edit out, 1) }
  proof code_has_planes(out[old out.size..], start, numbers, 0)
}

// Writes the planes from `depth` on.
simd fn encode_rest(items: [u32], edit out: List<u8>, depth: Size) {
  spec numbers = widened(items)
  proved require fit(numbers, depth)
  claim out.starts_with(old out) and format.is_code(out[old out.size..], numbers, depth)

  if depth >= plane_count { return }
  rest = encode_plane(items, edit out, number => number)
  spec start = out.size - old out.size
  proof highs_fit(numbers, depth)
  if not items.is_empty() { encode_rest(rest, edit out, depth + 1) }
  proof code_has_planes(out[old out.size..], start, numbers, depth)
}

spec fn widened(numbers: [u32]) -> List<Int> { numbers.map(number => Int(number)) }

// Writes each number's first byte, and returns what's left of those that have more.
inline fn encode_plane<T: Plain>(
  items: [T],
  edit out: List<u8>,
  number_of: fn(T) -> u32,
) -> List<u32> {
  spec numbers = items.map(item => Int(number_of(item)))
  claim out.starts_with(old out)
    and entropy_format.is_code(out[old out.size..], first_bytes(numbers))
  claim widened(result) == highs_of(numbers)

  plane = items.map(item => u8.wrap(number_of(item)) | (u8(number_of(item) >= 0x80) << 7))
  prove plane == first_bytes(numbers)
  entropy.encode(plane, edit out)
  count = count_continued(plane)
  if count == 0 { return [] }
  proof highs_of_none_or_all(numbers)
  if count == items.size { return items.map(item => number_of(item) >> 7) }

  var rest = List.filled(count + 1, u32(0)), kept = 0
  for i, item in items {
    invariant rest.size == count + 1
      and 0 <= kept <= rest.size
      and widened(rest[..kept]) == highs_of(numbers[..i])

    prove numbers[..i + 1][..i] == numbers[..i]
    rest[kept] = number_of(item) >> 7
    kept += Int(number_of(item) >= 0x80)
  }

  rest.truncate(count)
  rest
}

simd fn count_continued(plane: [u8]) -> Size { plane.count(byte => byte >= 0x80) }

// Reads a column of at most `max_count` numbers, none of which is above `max_number`.
pub inline fn decode<T: Plain>(
  edit input: cursor.Cursor,
  max_count: Size,
  max_number: u32,
  item_of: fn(u32) -> T,
) -> List<T> {
  require max_count <= u32.max_value()

  // This says only that `item_of` doesn't panic, so that the item's type holds any such number.
  proved require every number: u32 {
    if number <= max_number { identical(item_of(number), item_of(number)) }
  }

  claim if succeeds {
    result.size <= max_count and every item in result {
      any number: u32 { number <= max_number and item == item_of(number) }
    }
  }

  claim if format.read(old input.rest, 0) is some(found)
      and found.numbers.size <= max_count
      and every number in found.numbers { number <= max_number } {
    succeeds
      and input.rest == found.rest
      and result.size == found.numbers.size
      and every i, number in found.numbers { result[i] == item_of(u32.wrap(number)) }
  }

  first = entropy.decode(edit input, max_count)
  if first.is_empty() { return [] }
  join(first, decode_rest(edit input, count_continued(first), 1), max_number, item_of)
}

// Reads the planes from `depth` on, which have what's left of `count` numbers.
simd fn decode_rest(edit input: cursor.Cursor, count: Size, depth: Size) -> List<u32>
    fails Damage | cursor.Error {
  require count <= u32.max_value()
  claim never panics except ["deep recursion"]
  claim if succeeds { result.size == count }
  claim if format.read(old input.rest, depth) is some(found) and found.numbers.size == count {
    succeeds and widened(result) == found.numbers and input.rest == found.rest
  }

  plane = if depth < plane_count { entropy.decode(edit input, count) } else { [] }
  if plane.size != count { fail Damage.malformed }
  if count == 0 { return [] }
  join(
    plane,
    decode_rest(edit input, count_continued(plane), depth + 1),
    u32.max_value(),
    number => number,
  )
}

// Undoes `encode_plane`.
inline fn join<T: Plain>(
  plane: [u8],
  rest: [u32],
  max_number: u32,
  item_of: fn(u32) -> T,
) -> List<T> {
  proved require every number: u32 {
    if number <= max_number { identical(item_of(number), item_of(number)) }
  }

  claim if succeeds {
    result.size == plane.size and every item in result {
      any number: u32 { number <= max_number and item == item_of(number) }
    }
  }

  proved require rest.size == format.count_continued(plane)
  claim if every i in 0..plane.size { format.number_at(plane, widened(rest), i) <= max_number } {
    succeeds and every i in 0..plane.size {
      result[i] == item_of(u32.wrap(format.number_at(plane, widened(rest), i)))
    }
  }

  if rest.is_empty() {
    prove every i in 0..plane.size { format.number_at(plane, widened(rest), i) == plane[i] }
    if plane.any(byte => byte > max_number) { fail Damage.malformed }
    return plane.map(byte => item_of(byte))
  }

  var items = List.filled(plane.size, item_of(0)), used: Size = 0
  for i, byte in plane {
    invariant used == format.count_continued(plane[..i]) and items.size == plane.size
    invariant every item in items {
      any number: u32 { number <= max_number and item == item_of(number) }
    }

    invariant every done in 0..i {
      format.number_at(plane, widened(rest), done) <= max_number
        and items[done] == item_of(u32.wrap(format.number_at(plane, widened(rest), done)))
    }

    number = u64(byte & 0x7f) + u64(byte & 0x80) * rest[min(used, rest.size - 1)]
    prove number == format.number_at(plane, widened(rest), i)
    if number > max_number { fail Damage.malformed }
    items[i] = item_of(u32(number))
    used += byte >> 7
  }

  items
}
