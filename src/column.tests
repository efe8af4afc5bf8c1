fn encoded(numbers: [u32]) -> List<u8> {
  var out = List<u8>()
  encode(numbers, edit out, number => number)
  out
}

fn decoded(bytes: [u8], max_count: Size, max_number: u32 = u32.max_value()) -> List<u32> {
  var input = cursor.new(bytes)
  numbers = decode(edit input, max_count, max_number, number => number)
  if not input.is_at_end() { fail Damage.trailing_bytes }
  numbers
}

// Works a number at a time, as version 1 did.
fn plain_encoded(numbers: [u32]) -> List<u8> {
  var planes = List.filled(plane_count, List<u8>()), out = List<u8>()
  for number in numbers {
    var rest = number, plane = 0
    while rest >= 0x80 {
      planes[plane].push(u8.wrap(rest) | 0x80)
      rest >>= 7
      plane += 1
    }

    planes[plane].push(u8(rest))
  }

  for plane in planes {
    entropy.encode(plane, edit out)
    if plane.is_empty() { break }
  }

  out
}

test "reading undoes writing, which agrees with a plain version" (numbers: List<u32>) {
  expect encoded(numbers) == plain_encoded(numbers)
  expect decoded(encoded(numbers), numbers.size, numbers.max() else 0) == numbers
}

test "a number that never changes takes two constant planes and an empty one" {
  expect encoded(List.filled(100, 150)) == [100, 1, 0x96, 100, 1, 0x01, 0]
}

test "a number or a column that's too large is refused" {
  expect decoded(encoded([300]), 1, 299) fails Damage.malformed
  expect decoded(encoded([2]), 1, 1) fails Damage.malformed
  expect decoded(encoded([1, 2]), 1) fails Damage.malformed
  expect decoded(encoded([128]), 1, 127) fails Damage.malformed
}

test "a plane that has too few bytes or too many is refused" {
  expect decoded([2, 1, 0x80, 1, 1, 1, 0], 2) fails Damage.malformed
  expect decoded([1, 1, 0x80, 2, 1, 1, 0], 2) fails Damage.malformed
}
