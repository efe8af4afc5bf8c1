// Each step adds a parcel of about that many eighths of a page, and then discards some.
test "a queue agrees with a plain list, and keeps only the pages that it needs" (
  steps: List<(u8, u8)>,
) {
  var queue = Queue<Size>.new(), plain = List<(Size, List<u8>)>()
  pattern = List.filled(3 * page_size / 251, List.filled_by(251, i => u8(i))).flatten()
  for label, (eighths, discarded) in steps.first_items(6) {
    size = max(Int(eighths % 18) * page_size / 8 + eighths % 3 - 1, 0)
    bytes = pattern[label..][..size].list()
    queue.push(label, bytes)
    plain.push((label, bytes))

    count = min(Int(discarded % 3), plain.size)
    queue.discard_first(count)
    plain.remove_range(0, count)
    expect List.filled_by(queue.count(), i => (queue.label(i), queue.bytes_of(i))) == plain

    held = plain.sum(parcel => parcel.1.size)
    expect held <= queue.size_in_bytes() <= held + page_size + (64 << 10)
  }
}

test "a queue that's appended comes after what was there" {
  var first = Queue<Size>.new(), second = Queue<Size>.new()
  first.push(1, "a")
  second.push(2, "")
  second.push(3, "bc")
  first.append(second)
  expect List.filled_by(first.count(), i => (first.label(i), first.bytes_of(i).utf8_lossy()))
    == [(1, "a"), (2, ""), (3, "bc")]
}
