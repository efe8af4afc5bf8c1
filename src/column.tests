fn encoded(numbers: [u32]) -> List<u8> {
  var writer = Writer.new(), out = List<u8>()
  for number in numbers { writer.put(number) }
  writer.encode(edit out)
  out
}

fn reader_of(bytes: [u8], max_count: Size, max_number: u32 = u32.max_value()) -> Reader {
  var input = cursor.new(bytes)
  Reader.decode(edit input, max_count, max_number)
}

test "reading undoes writing" (numbers: List<u32>) {
  var reader = reader_of(encoded(numbers), numbers.size)
  for number in numbers {
    expect not reader.is_finished()
    expect reader.next(number) == number
  }

  expect reader.is_finished()
  expect reader.next(u32.max_value()) fails Damage.malformed
}

test "a number that never changes takes two constant planes and an empty one" {
  expect encoded(List.filled(100, 150)) == [100, 1, 0x96, 100, 1, 0x01, 0]
}

test "a number or a column that's too large is refused" {
  var reader = reader_of(encoded([300]), 1)
  expect reader.next(299) fails Damage.malformed
  expect reader_of(encoded([1, 2]), 1) fails Damage.malformed
  expect reader_of(encoded([128]), 1, 127) fails Damage.malformed
}
