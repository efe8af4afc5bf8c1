// Some fragments that are being chained, on both strands, and a shelf for those that have to wait.
part proofs/batch

import ./planes { Planes, Window, window_size }
import ./spool { Item, Queue }

pub data Fragment { start: u32, length: u16, number: u32 }

// How many of some fragments have this number.
pub spec fn copies_in(fragments: [Fragment], number: Int) -> Int {
  fragments.count(fragment => fragment.number == number)
}

// The letters from `span` on are the other strand of those before it. `unknowns` is a third plane,
// which marks the Ns.
pub data Batch { span: Size, letters: Planes, unknowns: List<u8>, fragments: List<Fragment> = [] }

// Once the first strand has been filled in, call `add_other_strand`.
pub fn Batch.new(capacity: Size) -> Batch {
  span = (capacity + planes.row_size).round_up(planes.mirror_step)
  Batch { span, letters: Planes(2 * span), unknowns: List.filled(span / 4 + 8, 0) }
}

pub fn Batch.add_other_strand(edit self) {
  @letters.mirror()
  planes.mirror_plane(edit @unknowns[..@span / 4], 0)
}

pub inline fn Batch.start_of(self, fragment: Fragment, is_reversed: Bool) -> Int {
  (forward, backward) = (Int(fragment.start), 2 * @span - fragment.start - fragment.length)
  if is_reversed { backward } else { forward }
}

pub inline fn Batch.count_unknowns(self, start: Int, end: Int) -> Int {
  var count = 0
  for at in start..end by window_size {
    count += (planes.bits_at(@unknowns, at) & planes.first_letters(end - at)).count_ones()
  }

  count
}

// Replaces `offsets` with those of the fragment's Ns.
pub inline fn Batch.list_unknowns(self, fragment: Fragment, edit offsets: List<Size>) {
  offsets.clear()
  for done in 0..Int(fragment.length) by window_size {
    marks = planes.bits_at(@unknowns, fragment.start + done)
      & planes.first_letters(fragment.length - done)
    planes.each_bit(marks, index => offsets.push(done + index))
  }
}

// `first_number` is added to each fragment's number. `tries` is how many rounds they've lost.
pub data Label { count: u32 = 0, letter_count: u32 = 0, first_number: u32 = 0, tries: u8 = 0 }

// Keeps fragments in little more than two bits a letter. Each starts with a byte that has a bit for
// whether it has an N, a bit for whether its length follows, and how far its number is past the
// last. If that's 0, its number follows too. Then each of its windows has its high bits, its low
// bits and, if there's an N, its marks for those, all in whole bytes.
pub data Shelf { label: Label = Label {}, bytes: List<u8> = [] }

pub type Shelves = Queue<Label>

pub spec fn copies_labeled(label: Label, bytes: [u8], number: Int) -> Int {
  copies_shelved(bytes, label.count, number - label.first_number)
}

pub spec fn copies_on(shelves: [Item<Label>], number: Int) -> Int {
  shelves.sum(shelf => copies_labeled(shelf.label, shelf.bytes, number))
}

pub fn shelf_at(shelves: Shelves, index: Size) -> Shelf {
  claim index < shelves.items().size
  claim result.label == shelves.items()[index].label
    and result.bytes == shelves.items()[index].bytes

  Shelf { label: shelves.label(index), bytes: shelves.bytes_of(index) }
}

// How many of the fragments on a shelf have this number, before `first_number` is added.
pub spec fn copies_shelved(bytes: [u8], count: Int, number: Int) -> Int {
  opaque

  claim if count == 0 { result == 0 }

  shelved(bytes, count).numbers.count(each => each == number)
}

pub spec fn Shelf.copies(self, number: Int) -> Int { copies_shelved(@bytes, @label.count, number) }

const max_head_size = 7
const max_step = 63

pub simd fn Shelf.new(source: Batch, chosen: [Fragment]) -> Shelf {
  claim result.label.count == chosen.size and result.label.first_number == 0
  claim shelved(result.bytes, chosen.size).numbers == chosen.map(fragment => Int(fragment.number))
  claim every number: Int { result.copies(number) == copies_in(chosen, number) }

  if chosen.is_empty() { return Shelf {} }
  letter_count = chosen.sum(fragment => Int(fragment.length))
  var bytes = List.filled((max_head_size + 3) * chosen.size + 3 * letter_count / 8 + 8, u8(0))
  var at = 0
  var last = Fragment { start: 0, length: 0, number: 0 }
  for i, fragment in chosen {
    // A reader of the first `i` fragments ends up just where the writer is.
    invariant shelved(bytes, i) == Shelved {
      numbers: chosen[..i].map(done => Int(done.number)),
      length: last.length,
      end: at,
    }

    spec earlier = bytes
    put_fragment(source, fragment, last, edit bytes, edit at, proof_only(shelved(bytes, i)))
    proof later_bytes_are_ignored(earlier, bytes, i)
    last = fragment
  }

  spec whole = bytes
  bytes.truncate(at + 8)
  proof later_bytes_are_ignored(whole, bytes, chosen.size)
  Shelf { label: Label { count: u32(chosen.size), letter_count: u32(letter_count) }, bytes }
}

// `before` is what's on the shelf so far, which ends with `last`.
inline fn put_fragment(
  source: Batch,
  fragment: Fragment,
  last: Fragment,
  edit bytes: [u8],
  edit at: Int,
  before: ProofOnly<Shelved>,
) {
  proved require before.end == at,
    before.length == last.length,
    (before.numbers.last() else 0) == last.number
  claim 0 <= old at < at <= bytes.size and bytes[..old at] == (old bytes)[..old at]
  claim with_next(bytes, before) == Shelved {
    numbers: before.numbers + [Int(fragment.number)],
    length: fragment.length,
    end: at,
  }

  (start, end) = (Int(fragment.start), Int(fragment.start) + fragment.length)
  has_unknowns = source.count_unknowns(start, end) > 0
  has_length = fragment.length != last.length
  distance = Int(fragment.number) - last.number
  step = if 0 <= distance <= max_step { distance } else { 0 }
  bytes[at] = u8(4 * step + 2 * Int(has_length) + Int(has_unknowns))
  bytes.store_le16(at + 1, fragment.length)
  at += 1 + 2 * Int(has_length)
  bytes.store_le32(at, fragment.number)
  at += 4 * Int(step == 0)

  spec (with_head, head_end) = (bytes, at)
  prove if has_length { number_in(bytes, old at + 1, 2) == fragment.length }

  prove if step == 0 { number_in(bytes, at - 4, 4) == fragment.number } by {
    loads_32(bytes, at - 4)
  }

  prove number_in(bytes, old at, 1) == 4 * step + 2 * Int(has_length) + Int(has_unknowns)
  for position in start..end by window_size {
    invariant at == head_end + letter_bytes(min(position, end) - start, has_unknowns)
    invariant at <= bytes.size and bytes[..head_end] == with_head[..head_end]

    size = min(end - position, window_size).ceil_div(8)
    prove (position - start) % 8 == 0
    prove (position - start).ceil_div(8) + size
      == (min(position + window_size, end) - start).ceil_div(8)
    window = source.letters.window(position)
    bytes.store_le64(at, window.high)
    bytes.store_le64(at + size, window.low)
    bytes.store_le64(at + 2 * size, planes.bits_at(source.unknowns, position))
    at += size * (2 + Int(has_unknowns))
  }

  prove at == head_end + letter_bytes(fragment.length, has_unknowns)
  prove number_in(bytes, old at, 1) == number_in(with_head, old at, 1)
  prove if has_length {
    number_in(bytes, old at + 1, 2) == number_in(with_head, old at + 1, 2)
  }

  prove if step == 0 {
    number_in(bytes, head_end - 4, 4) == number_in(with_head, head_end - 4, 4)
  }
}

pub simd fn Shelf.batch(self) -> Batch {
  claim result.fragments.map(fragment => fragment.number - Int(@label.first_number))
    == shelved(@bytes, @label.count).numbers
  claim every number: Int {
    copies_in(result.fragments, number) == @copies(number - @label.first_number)
  }

  Shelf { label, bytes } = self
  var made = Batch(label.letter_count + 7 * Int(label.count)), at = 0, start = 0
  made.fragments.reserve_exact(label.count)
  var length = u16(0), number = u32(0)
  for i in 0..label.count {
    invariant shelved(bytes, i) == Shelved {
      numbers: made.fragments.map(done => done.number - Int(label.first_number)),
      length,
      end: at,
    }

    invariant number == (shelved(bytes, i).numbers.last() else 0)

    (step, has_length, has_unknowns) = (bytes[at] >> 2, bytes[at] & 2 != 0, bytes[at] & 1 != 0)
    spec flags = number_in(bytes, at, 1)
    prove flags == bytes[at]
      and step == flags / 4
      and has_length == (flags / 2 % 2 == 1)
      and has_unknowns == (flags % 2 == 1)
    if has_length { length = bytes.load_le16(at + 1) }
    at += 1 + 2 * Int(has_length)
    number = if step == 0 { bytes.load_le32(at) } else { number + step }
    at += 4 * Int(step == 0)
    made.fragments.push(Fragment { start: u32(start), length, number: label.first_number + number })

    spec head_end = at
    for done in 0..Int(length) by window_size {
      invariant at == head_end + letter_bytes(min(done, length), has_unknowns)

      size = min(length - done, window_size).ceil_div(8)
      made.letters.store(start, Window {
        high: bytes.load_le64(at),
        low: bytes.load_le64(at + size),
      })

      made.unknowns.store_le64(
        start / 8,
        if has_unknowns { bytes.load_le64(at + 2 * size) } else { 0 },
      )
      at += size * (2 + Int(has_unknowns))
      start += 8 * size
    }

    prove at == head_end + letter_bytes(length, has_unknowns)
  }

  made.add_other_strand()
  made
}
