part of records

// The layout of a record, for the proof that it's read back.

spec fn can_keep(head: Head, edits: [Edit]) -> Bool {
  head.place < 1 << place_bits
    and edits.size <= head.length
    and every item in edits { item.offset() < head.length }
}

spec fn edit_size_for(head: Head) -> Int {
  if head.length >= long_length { 3 } else { 2 }
}

spec fn number_start(head: Head) -> Int {
  if head.length >= long_length { 12 } else { 8 }
}

spec fn head_size(head: Head, has_numbers: Bool) -> Int {
  number_start(head) + 4 * Int(has_numbers)
}

spec fn is_first_word(word: u64, head: Head, edit_count: Int) -> Bool {
  word >> 16 == head.place
    and word & 0xff == min(Int(head.length), long_length)
    and (head.length >= long_length or (word >> 8) & 0xff == edit_count)
}

spec fn is_edit_at(bytes: [u8], index: Int, edit_size: Int, item: Edit) -> Bool {
  at = if edit_size == 2 { 2 * index } else { 3 * index }
  0 <= at <= bytes.size - 2
    and bytes[at] == u8.wrap(item.bits)
    and bytes[at + 1] == u8.wrap(item.bits >> 8)
    and (edit_size == 2 or at + 2 < bytes.size and bytes[at + 2] == u8.wrap(item.bits >> 16))
}

spec fn has_edits(bytes: [u8], edits: [Edit], edit_size: Int) -> Bool {
  every i, item in edits { is_edit_at(bytes, i, edit_size, item) }
}

spec fn has_record(bytes: [u8], head: Head, edits: [Edit], has_numbers: Bool) -> Bool {
  head_size(head, has_numbers) <= bytes.size
    and is_first_word(bytes.load_le64(0), head, edits.size)
    and (head.length < long_length
      or bytes.load_le16(8) == head.length and bytes.load_le16(10) == edits.size)
    and (not has_numbers or bytes.load_le32(number_start(head)) == head.number)
    and has_edits(bytes[head_size(head, has_numbers)..], edits, edit_size_for(head))
}
