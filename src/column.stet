// A series of numbers of one kind, such as shifts or lengths.
//
// Each number is written as a varint, but first bytes go in one plane, second bytes in the next,
// and so on, and each plane is entropy-coded by itself. So a number that never changes costs
// nothing, however large it is. The planes are written in order, up to and including the first
// empty one.
import cursor
import ./damage { Damage }
import ./entropy

const plane_count = 5

pub inline fn encode<T: Plain>(items: [T], edit out: List<u8>, number_of: fn(T) -> u32) {
  var rest = encode_plane(items, edit out, number_of), was_empty = items.is_empty()
  for _ in 1..plane_count {
    if was_empty { break }
    was_empty = rest.is_empty()
    rest = encode_plane(rest, edit out, number => number)
  }
}

// Writes each number's first byte, and returns what's left of those that have more.
inline fn encode_plane<T: Plain>(
  items: [T],
  edit out: List<u8>,
  number_of: fn(T) -> u32,
) -> List<u32> {
  plane = items.map(item => u8.wrap(number_of(item)) | (u8(number_of(item) >= 0x80) << 7))
  entropy.encode(plane, edit out)
  count = count_continued(plane)
  if count == 0 { return [] }
  if count == items.size { return items.map(item => number_of(item) >> 7) }

  var rest = List.filled(count + 1, u32(0)), kept = 0
  for item in items {
    rest[kept] = number_of(item) >> 7
    kept += Int(number_of(item) >= 0x80)
  }

  rest.truncate(count)
  rest
}

simd fn count_continued(plane: [u8]) -> Size { plane.count(byte => byte >= 0x80) }

// Reads a column of at most `max_count` numbers, none of which is above `max_number`.
pub inline fn decode<T: Plain>(
  edit input: cursor.Cursor,
  max_count: Size,
  max_number: u32,
  item_of: fn(u32) -> T,
) -> List<T> {
  // This says only that `item_of` doesn't panic, so that the item's type holds any such number.
  proved require every number: u32 {
    if number <= max_number { identical(item_of(number), item_of(number)) }
  }

  claim if succeeds {
    result.size <= max_count and every item in result {
      any number: u32 { number <= max_number and item == item_of(number) }
    }
  }

  first = entropy.decode(edit input, max_count)
  if first.is_empty() { return [] }
  join(first, decode_rest(edit input, count_continued(first), 1), max_number, item_of)
}

// Reads the planes from `depth` on, which have what's left of `count` numbers.
simd fn decode_rest(edit input: cursor.Cursor, count: Size, depth: Size) -> List<u32>
    fails Damage | cursor.Error {
  plane = if depth < plane_count { entropy.decode(edit input, count) } else { [] }
  if plane.size != count { fail Damage.malformed }
  if count == 0 { return [] }
  join(
    plane,
    decode_rest(edit input, count_continued(plane), depth + 1),
    u32.max_value(),
    number => number,
  )
}

// Undoes `encode_plane`.
inline fn join<T: Plain>(
  plane: [u8],
  rest: [u32],
  max_number: u32,
  item_of: fn(u32) -> T,
) -> List<T> {
  proved require every number: u32 {
    if number <= max_number { identical(item_of(number), item_of(number)) }
  }

  claim if succeeds {
    result.size == plane.size and every item in result {
      any number: u32 { number <= max_number and item == item_of(number) }
    }
  }

  if rest.is_empty() {
    if plane.any(byte => byte > max_number) { fail Damage.malformed }
    return plane.map(byte => item_of(byte))
  }

  var items = List.filled(plane.size, item_of(0)), used: Size = 0
  for i, byte in plane {
    number = u64(byte & 0x7f) + u64(byte & 0x80) * rest[min(used, rest.size - 1)]
    if number > max_number { fail Damage.malformed }
    items[i] = item_of(u32(number))
    used += byte >> 7
  }

  items
}
