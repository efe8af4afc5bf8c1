// A plain reader of the numbers on a shelf.
part of batch

// The numbers of a shelf's first fragments, the last one's length, and where it ends.
spec data Shelved { numbers: List<Int>, length: Int, end: Int }

spec fn number_in(bytes: [u8], at: Int, size: Int) -> Int {
  claim result >= 0

  if 0 <= at <= at + size <= bytes.size { little_endian(bytes[at..at + size]) } else { 0 }
}

spec fn with_next(bytes: [u8], before: Shelved) -> Shelved {
  flags = number_in(bytes, before.end, 1)
  (step, length_size) = (flags / 4, 2 * (flags / 2 % 2))
  length = if length_size > 0 { number_in(bytes, before.end + 1, 2) } else { before.length }
  at = before.end + 1 + length_size
  number = if step == 0 { number_in(bytes, at, 4) } else { (before.numbers.last() else 0) + step }
  Shelved {
    numbers: before.numbers + [number],
    length,
    end: at + (if step == 0 { 4 } else { 0 }) + letter_bytes(length, flags % 2 == 1),
  }
}

spec fn letter_bytes(length: Int, has_unknowns: Bool) -> Int {
  if has_unknowns { 3 * length.ceil_div(8) } else { 2 * length.ceil_div(8) }
}

spec fn shelved(bytes: [u8], count: Int) -> Shelved {
  claim result.length >= 0 and result.end >= 0 and result.numbers.size == max(count, 0)

  if count <= 0 {
    Shelved { numbers: [], length: 0, end: 0 }
  } else {
    with_next(bytes, shelved(bytes, count - 1))
  }
}

proof fn later_bytes_are_ignored(bytes: [u8], other: [u8], count: Int) {
  spec end = shelved(bytes, count).end

  require end <= bytes.size, end <= other.size, bytes[..end] == other[..end]
  decreases count

  claim shelved(other, count) == shelved(bytes, count)

  if count > 0 { later_bytes_are_ignored(bytes, other, count - 1) }
}
