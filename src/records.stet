// Fragments in memory as a place and a few edits, which takes about ten bytes each.
//
// A record has 6 bytes for its place, and 1 each for its length and its number of edits. Then come
// 4 for its number, if the order is kept, and 2 for each edit. A *long* record, for a fragment of
// 255 letters or more, has 255 as that length. Its real length and count follow at 2 bytes each,
// and its edits take 3.
part proofs/records

import ./spool { Spool }

pub const max_length = 65_535
pub const place_bits = 48

// How a fragment's letter differs from the one at its place: the XOR of their codes, which is the
// same on both strands. That's never 0 for a mismatch, so 0 stands for an N.
pub type Change = u8 where it <= 3

pub const to_unknown: Change = 0

pub type Edit { bits: u32 }

pub inline fn Edit.new(offset: Size, change: Change) -> Edit {
  Edit { bits: u32(4 * offset + change) }
}

pub inline fn Edit.offset(self) -> Size { @bits >> 2 }
pub inline fn Edit.change(self) -> Change { u8(@bits & 3) }

pub inline fn Edit.moved(self, distance: Size) -> Edit { Edit { bits: u32(@bits + 4 * distance) } }

// Counts an offset from the other end of a sequence, if it should be.
pub inline fn mirrored_if(should: Bool, offset: Int, length: Int) -> Int {
  mirrored = length - 1 - offset
  if should { mirrored } else { offset }
}

const long_length = 255

// Records and edits are copied in whole strides, since a loop that depends on their number is
// mispredicted. So there's always this much room after them.
const stride = 16
const edits_per_stride = stride / 2

// Scratch space for the edits of one fragment, in order.
pub type Edits { items: List<Edit> = [], pub readonly count: Size = 0 }

pub fn Edits.new() -> Edits { Edits { items: List.filled(edits_per_stride, Edit(0, 0)) } }

pub inline fn Edits.clear_for(edit self, length: Size) {
  if @items.size < length + edits_per_stride {
    @items.grow_to(length + edits_per_stride, Edit(0, 0))
  }

  @count = 0
}

pub inline fn Edits.add_if(edit self, is_kept: Bool, item: Edit) {
  @items[@count] = item
  @count += Int(is_kept)
}

pub inline fn Edits.add(edit self, item: Edit) { @add_if(true, item) }

// Adds an edit for each bit that's set. There are seldom more than two, so that many are always
// made.
pub inline fn Edits.add_marked(edit self, marks: u64, edit_at: fn(Size) -> Edit) {
  count = marks.count_ones()
  var rest = marks
  for i in 0..2 {
    @items[@count + i] = edit_at(rest.trailing_zeros() % 64)
    rest &= rest -% 1
  }

  for i in 2..count {
    @items[@count + i] = edit_at(rest.trailing_zeros() % 64)
    rest &= rest -% 1
  }

  @count += count
}

pub inline fn Edits.all(self) -> [Edit] { @items[..@count] }

pub fn Edits.load(edit self, record: Record) {
  @clear_for(record.head.length)
  for i in 0..Int(record.edit_count) { @add(record.edit_at(i)) }
}

// Keeps the fragment the same when one of the letters that it's compared with changes.
pub fn Edits.rebase(edit self, offset: Size, change: Change) {
  require change != 0

  at = @all().partition_point(item => item.offset() < offset)
  if at == @count or @items[at].offset() != offset {
    @items.copy_items(at, at + 1, @count - at)
    @items[at] = Edit(offset, change)
    @count += 1
  } else if @items[at].change() == change {
    @count -= 1
    @items.copy_items(at + 1, at, @count - at)
  } else if @items[at].change() != to_unknown {
    @items[at] = Edit(offset, @items[at].change() ^ change)
  }
}

// What the place means is up to the caller. The number is 0 unless the order is kept.
pub data Head { place: u64, length: u16, number: u32 }

pub type Record { pub head: Head, pub edit_count: u16, edit_size: u8, edit_bytes: [u8] }

pub inline fn Record.edit_at(self, index: Size) -> Edit {
  claim every item: Edit {
    if @edit_size is 2 | 3
        and item.bits < (if @edit_size == 2 { 1 << 16 } else { 1 << 24 })
        and is_edit_at(@edit_bytes, index, @edit_size, item) {
      result == item
    }
  }

  mask: u32 = if @edit_size == 2 { 0xffff } else { 0xff_ffff }
  Edit { bits: @edit_bytes.load_le32(index * @edit_size) & mask }
}

// Returns the record that starts there, and where it ends.
inline fn record_at(bytes: [u8], start: Size, has_numbers: Bool) -> (Record, Size) {
  word = bytes.load_le64(start)
  var length = u16(word & 0xff)
  var edit_count = u16((word >> 8) & 0xff)
  var edit_size = u8(2)
  var at = start + 8
  if length == long_length {
    (length, edit_count, edit_size) = (bytes.load_le16(at), bytes.load_le16(at + 2), 3)
    at += 4
  }

  var number = u32(0)
  if has_numbers {
    number = bytes.load_le32(at)
    at += 4
  }

  head = Head { place: word >> 16, length, number }
  (
    Record { head, edit_count, edit_size, edit_bytes: bytes[at..] },
    at + Int(edit_count) * edit_size,
  )
}

pub inline fn most_bytes(edit_count: Size) -> Size { 16 + 3 * edit_count }

// The most edits that a record of at most `size` bytes is sure to have room for.
pub fn edits_within(size: Size, length: Size) -> Int {
  if length < long_length { (size - 12) / 2 } else { (size - 16) / 3 }
}

pub type Records {
  has_numbers: Bool,
  bytes: List<u8> = [],
  size: Size = 0,
  // The number of each fragment that `add` was given, even where the records don't keep it.
  pub readonly added: ProofOnly<List<u32>> = proof_only([]),
}
  claim @added.size <= @size

pub fn Records.new(has_numbers: Bool) -> Records { Records { has_numbers } }

pub spec fn Records.copies(self, number: Int) -> Int { @added.count(each => each == number) }

// What `Records.stored` needs to make these again.
pub fn Records.to_store(self) -> [u8] { @bytes[..@size + stride] }

pub fn Records.stored(take bytes: List<u8>, has_numbers: Bool) -> Records {
  Records { has_numbers, size: bytes.size - stride, bytes }
}

pub fn Records.size_in_bytes(self) -> Size { @size }

// Makes room for this many typical records.
pub fn Records.expect_about(edit self, count: Size) { @make_room(16 * count) }

inline fn Records.make_room(edit self, size: Size) {
  if @bytes.size < @size + size + stride { @bytes.grow_to(@size + size + 4096, 0) }
}

pub inline fn Records.add(edit self, head: Head, edits: Edits) {
  claim @added == old @added + [head.number]

  // The earlier records stay, and this one comes after them.
  claim @bytes[..old @size].starts_with((old @bytes).first_items(old @size))
  claim if can_keep(head, edits.all()) {
    has_record(@bytes[old @size..], head, edits.all(), @has_numbers)
  }

  claim @size == old @size + head_size(head, @has_numbers) + edit_size_for(head) * edits.count

  @make_room(most_bytes(edits.count))
  @size += put_record(edit @bytes[@size..], head, edits, @has_numbers)
  @added = proof_only(@added + [head.number])
}

// Returns the record's size.
inline fn put_record(edit bytes: [u8], head: Head, edits: Edits, has_numbers: Bool) -> Size {
  claim result == head_size(head, has_numbers) + edit_size_for(head) * edits.count
  claim if can_keep(head, edits.all()) { has_record(bytes, head, edits.all(), has_numbers) }

  is_long = head.length >= long_length
  bytes.store_le64(0, first_word(head, edits.count))

  var at = 8
  if is_long {
    bytes.store_le16(at, head.length)
    bytes.store_le16(at + 2, u16(edits.count))
    at += 4
  }

  bytes.store_le32(at, head.number)
  at += 4 * Int(has_numbers)

  spec with_head = bytes.list()
  edit_size = if is_long { 3 } else { 2 }
  put_edits(edit bytes[at..], edits, edit_size)
  prove bytes[..at] == with_head[..at]
  prove bytes.load_le64(0) == with_head.load_le64(0)
  at + edit_size * edits.count
}

inline fn first_word(head: Head, edit_count: Size) -> u64 {
  claim if head.place < 1 << place_bits and edit_count <= head.length {
    is_first_word(result, head, edit_count)
  } by bits

  sizes = if head.length >= long_length {
    u64(long_length)
  } else {
    u64(head.length) | u64(edit_count << 8)
  }

  (head.place << 16) | sizes
}

inline fn put_edits(edit bytes: [u8], edits: Edits, edit_size: Size) {
  require edit_size is 2 | 3
  claim has_edits(bytes, edits.all(), edit_size)

  if edit_size == 3 or edits.count > edits_per_stride {
    for i, item in edits.all() { bytes.store_le32(edit_size * i, item.bits) }
  } else {
    items = edits.items[..edits_per_stride]
    edit row = bytes[..stride]
    for k in 0..edits_per_stride { row.store_le16(2 * k, u16.wrap(items[k].bits)) }
  }
}

// A record that's added is read back as it was given.
pub fn reads_back(take kept: Records, head: Head, edits: Edits) -> Bool {
  claim if can_keep(head, edits.all()) { result }

  address = kept.size
  kept.add(head, edits)
  (record, end) = kept.read(address)

  end == kept.size
    and record.head == Head { ..head, number: if kept.has_numbers { head.number } else { 0 } }
    and List.filled_by(record.edit_count, i => record.edit_at(i)) == edits.all()
}

inline fn copy_strides(edit to: [u8], from: [u8], size: Size) {
  for done in 0..size by stride { to[done..done + stride].copy_from(from[done..done + stride]) }
}

// Frees the spare room.
pub fn Records.trim(edit self) { @bytes = @bytes.first_items(@size + stride).list() }

// Calls `visit` with each record, and the address that `at` finds it by.
pub inline fn Records.each(self, visit: fn(Size, Record)) {
  var start: Size = 0
  while start < @size {
    (record, end) = record_at(@bytes, start, @has_numbers)
    visit(start, record)
    start = end
  }
}

// Returns a record, and the address of the next.
pub inline fn Records.read(self, address: Size) -> (Record, Size) {
  record_at(@bytes, address, @has_numbers)
}

pub inline fn Records.at(self, address: Size) -> Record {
  record_at(@bytes, address, @has_numbers).0
}

// Adds to each record's number.
pub fn Records.renumber(edit self, added: u32) {
  if not @has_numbers { return }
  var start: Size = 0
  while start < @size {
    (record, end) = record_at(@bytes, start, true)
    @bytes.store_le32(
      end - Int(record.edit_count) * record.edit_size - 4,
      record.head.number + added,
    )
    start = end
  }
}

// Records that have been sorted into numbered groups. A group that has any is followed by a stride.
pub type Grouped { bytes: List<u8>, starts: List<u32>, ends: List<u32> }

pub inline fn Grouped.new(sources: [Records], count: Size, group_of: fn(Head) -> Size) -> Grouped {
  var ends = List.filled(count, u32(0)), moves = List<(u32, u32)>()
  for source in sources {
    var start: Size = 0
    while start < source.size {
      (record, end) = record_at(source.bytes, start, source.has_numbers)
      group = group_of(record.head)
      ends[group] += u32(end - start)
      moves.push((u32(group), u32(end - start)))
      start = end
    }
  }

  var total = u32(0)
  for edit end in ends {
    size = replace(edit end, total)
    if size > 0 { total += size + stride }
  }

  starts = copy ends
  var bytes = List.filled(total, u8(0)), moved = 0
  for source in sources {
    var from = 0
    while from < source.size {
      (group, size) = moves[moved]
      copy_strides(edit bytes[ends[group]..], source.bytes[from..], size)

      ends[group] += size
      from += size
      moved += 1
    }
  }

  Grouped { bytes, starts, ends }
}

// Where a part's groups start, counting from `address`. It leaves out the empty groups before
// `first_group`, and those after the last that has any.
data Part { address: Size, first_group: Size = 0, starts: List<u32> = [0] }

// Keeps many parts that were each sorted into the same groups.
pub type Groups { has_numbers: Bool, bytes: Spool = Spool.new(), parts: List<Part> = [] }

pub fn Groups.new(has_numbers: Bool) -> Groups { Groups { has_numbers } }

pub fn Groups.size_in_bytes(self) -> Size {
  @bytes.size_in_bytes() + @parts.sum(part => 5 * part.starts.size)
}

pub fn Groups.add(edit self, sorted: Grouped) {
  var part = Part { address: @bytes.end }
  for group, start in sorted.starts {
    if sorted.ends[group] == start { continue }
    if @bytes.end == part.address { part.first_group = group }
    part.starts.grow_to(group - part.first_group + 1, u32(@bytes.end - part.address))
    @bytes.add(sorted.bytes[start..sorted.ends[group]])
    part.starts.push(u32(@bytes.end - part.address))
  }

  part.starts.shrink_to_fit()
  @parts.push(part)
}

inline fn Part.range_of(self, group: Size) -> (Size, Size) {
  index = group - @first_group
  if not (0 <= index < @starts.size - 1) { return (@address, @address) }
  (@address + @starts[index], @address + @starts[index + 1])
}

// Returns one group's records from all of the parts, in order, and the size of them all. It leaves
// out the first `skipped` bytes, and the records that start `most` bytes or more after those.
pub fn Groups.gather(
  self,
  group: Size,
  skipped: Size = 0,
  most: Size = 1 << 48,
) -> (Records, Size) {
  var total: Size = 0
  for part in @parts {
    (start, end) = part.range_of(group)
    @bytes.prefetch(start)
    total += end - start
  }

  wanted = min(total - skipped, most + most_bytes(max_length))
  var bytes = List<u8>(), passed: Size = 0
  bytes.reserve_exact(wanted + stride)
  for part in @parts {
    (start, end) = part.range_of(group)
    from = start + max(skipped - passed, 0)
    @bytes.read(from, min(end, from + wanted - bytes.size), edit bytes)
    passed += end - start
  }

  bytes.grow_by(stride, 0)
  (Records { has_numbers: @has_numbers, bytes, size: min(wanted, most) }, total)
}
