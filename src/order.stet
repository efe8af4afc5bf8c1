// Puts an archive's fragments back in their original order.
//
// They wait as records until they've all arrived, in groups of neighboring numbers. Then one group
// at a time is gathered from all the blocks, and sorted.
import ./archive { Header }
import ./block { Columns }
import ./damage { Damage }
import ./pages { Listing, Page, Spot }
import ./planes { Planes, window_size }
import ./records { Edit, Edits, Grouped, Groups, Head, Records }

// Each block has a table of the groups, so there are at most 2,048 of them.
fn group_bits(total: Size) -> Size { max(u64(total).bit_width() - 11, 14) }

pub fn group_count(total: Size) -> Size { total.ceil_div(1 << group_bits(total)) }

pub fn group_start(group: Size, total: Size) -> Size { min(group << group_bits(total), total) }

// A place with this bit is followed by as many letters again, in which each C marks an N.
const has_marks: u64 = 1 << (records.place_bits - 1)

// The letters of all the blocks, end to end. Like a spool's pages, each source fills what the
// allocator maps for it. They overlap, so that any fragment is whole in the one where it starts.
pub type Letters {
  pub readonly sources: List<Planes> = [],
  block_starts: List<Size> = [],
  end: Size = 0,
}

const source_letters = 4 * ((57 << 16) - 4096 - 16)
const source_step = source_letters - records.max_length

pub fn Letters.new() -> Letters { Letters {} }

pub simd fn Letters.add(edit self, letters: Planes, count: Size) {
  start = @end
  @block_starts.push(start)
  @end += count
  while @sources.size <= @end / source_step { @sources.push(Planes(source_letters)) }

  for index in max(start - records.max_length, 0) / source_step..@sources.size {
    shift = index * source_step - start
    @sources[index].fill(
      max(-shift, 0),
      min(count - shift, source_letters),
      position => letters.window(position + shift),
    )
  }
}

// Frees the sources that no later block will be in. The letters so far can't be read after that.
pub fn Letters.forget(edit self) {
  for edit source in @sources[..max(@end - records.max_length, 0) / source_step] {
    source = Planes.empty()
  }
}

// Given a spot in a block, returns the spot in the sources that's `offset` letters after it.
inline fn Letters.locate(self, spot: Spot, offset: Size = 0) -> Spot {
  // The longest fragment is whole in that source, and a place has room for the position.
  claim result.position + records.max_length <= source_letters
  claim result.fits() or result.source >= pages.max_sources

  position = @block_starts[spot.source] + spot.position + offset
  Spot { ..spot, source: position / source_step, position: position % source_step }
}

// One block's fragments, while they wait.
pub data Part { letters: Planes, letter_count: Size, grouped: Grouped, count: Size }

pub fn Part.put_away(self, edit letters: Letters, edit parts: Groups) {
  letters.add(@letters, @letter_count)
  parts.add(@grouped)
}

// `source` is the block's index.
pub simd fn Part.decode(bytes: [u8], header: Header, source: Size) -> Part {
  columns = Columns.decode(bytes, header.settings)
  count = columns.lengths.size
  var letters = Planes.from_packed(columns.letters), found = Records(true), edits = Edits.new()
  var letter_count = 4 * columns.letters.size
  found.expect_about(count)

  // The budget has room for each fragment's letters and a few bytes more, so edits mustn't take
  // more.
  if 3 * columns.gaps.size + columns.letters.size
      > 9 * count + columns.lengths.sum(length => Int(length)) / 4 {
    (letters, letter_count) = write_out(columns, header, source, letters, edit found)
  } else {
    pages.each_fragment(columns, header, source, (head, start, end) => {
      edits.clear_for(head.length)
      pages.each_edit(
        columns,
        start,
        end,
        head.length,
        (offset, change) => edits.add(Edit(offset, change)),
      )
      found.add(head, edits)
    })
  }

  bits = group_bits(header.tally.count)
  Part {
    letters,
    letter_count,
    grouped: Grouped([found], group_count(header.tally.count), head => head.number >> bits),
    count,
  }
}

// Gives each fragment letters of its own and no edits, and returns those and their count.
simd fn write_out(
  columns: Columns,
  header: Header,
  source: Size,
  stored: Planes,
  edit found: Records,
) -> (Planes, Size) {
  var letters = Planes(2 * block.max_letters), at: Size = 0
  no_edits = Edits.new()
  pages.each_fragment(columns, header, source, (head, start, end) => {
    (spot, length) = (Spot.at(head.place), Int(head.length))
    letters.fill(
      at,
      at + length,
      position => stored.strand_window(spot.position, length, spot.is_reversed, position - at),
    )

    var mark = u64(0)
    pages.each_edit(columns, start, end, length, (offset, change) => {
      letters.change(at + offset, change)
      if change == records.to_unknown {
        letters.change(at + length + offset, 1)
        mark = has_marks
      }
    })

    found.add(
      Head { ..head, place: Spot { source, position: at, is_reversed: false }.place() | mark },
      no_edits,
    )
    at += if mark == 0 { length } else { 2 * length }
  })

  (letters.part(0, at), at)
}

// One group's records, and the addresses of those that are still to be listed, with the last first.
pub type Group { found: Records = Records(true), addresses: List<u32> = [] }

pub fn Group.empty() -> Group { Group {} }
pub fn Group.is_empty(self) -> Bool { @addresses.is_empty() }

// A fragment's number, and the address of its record.
pub data Entry { number: u32, address: u32 } where address < missing

const missing = 0xffff_ffff

// A group's records in the order in which they came. Its numbers should be from `first` to `end`.
pub type Gathered {
  found: Records,
  pub readonly entries: List<Entry>,
  pub readonly first: Size,
  pub readonly end: Size,
}

pub simd fn Gathered.new(parts: Groups, group: Size, total: Size) -> Gathered {
  claim result.first == group_start(group, total) and result.end == group_start(group + 1, total)

  (found, size) = parts.gather(group)
  (first, end) = (group_start(group, total), group_start(group + 1, total))
  var entries = List<Entry>()
  entries.reserve_exact(min(end - first, size / 12))
  found.each((address, record) => {
    entries.push(Entry { number: record.head.number, address: u32(address) })
  })

  Gathered { found, entries, first, end }
}

// Fails unless each of the group's numbers is there just once.
pub simd fn Gathered.in_order(take self) -> Group {
  Group { addresses: addresses_in_order(@entries, @first, @end), found: take @found }
}

pub fn Gathered.as_they_came(take self) -> Group {
  Group { addresses: @entries.map(entry => entry.address), found: take @found }
}

// There's an entry for each number, and no other.
spec fn has_each_once(entries: [Entry], first: Int, end: Int) -> Bool {
  entries.size == end - first and every number in first..end {
    any entry in entries { entry.number == number }
  }
}

// The last number's address comes first.
inline fn addresses_in_order(entries: [Entry], first: Size, end: Size) -> List<u32> {
  require first <= end <= u32.max_value()
  claim never panics
  claim succeeds == has_each_once(entries, first, end)
  claim if succeeds {
    result.size == entries.size and every number in first..end {
      any entry in entries {
        entry.number == number and entry.address == result[end - 1 - number]
      }
    }
  }

  if entries.size > end - first { fail Damage.wrong_fragments }
  var addresses = List.filled(end - first, u32(missing))
  for i, entry in entries {
    invariant addresses.size == end - first
    invariant addresses.count(address => address != missing) <= i
    invariant every earlier in entries[..i] {
      if first <= earlier.number < end { addresses[end - 1 - earlier.number] != missing }
    }

    invariant every at, address in addresses {
      address == missing or any earlier in entries {
        earlier.number == end - 1 - at and earlier.address == address
      }
    }

    if first <= entry.number < end { addresses[end - 1 - entry.number] = entry.address }
  }

  prove if has_each_once(entries, first, end) {
    every at in 0..addresses.size {
      (any entry in entries { entry.number == end - 1 - at }) and addresses[at] != missing
    }
  }

  if addresses.has(missing) { fail Damage.malformed }
  prove every number in first..end { addresses[end - 1 - number] != missing }
  addresses
}

// Lists the group's next fragments, in at most so many pages, and in fewer if they're large.
pub simd fn Group.next_listing(edit self, letters: Letters, page_count: Size) -> Listing {
  var listing = Listing.empty(), open = Page {}
  while not listing.fills(page_count) and @addresses.pop() is some(address) {
    record = @found.at(address)
    spot = Spot.at(record.head.place & ~has_marks)
    for i in 0..Int(record.edit_count) { open.edits.push(record.edit_at(i).moved(open.text_size)) }
    if record.head.place & has_marks != 0 {
      add_unknowns(edit open, letters, spot, record.head.length)
    }

    listing.add(edit open, Head { ..record.head, place: letters.locate(spot).place() })
  }

  listing.close(edit open)
  listing
}

fn add_unknowns(edit page: Page, letters: Letters, spot: Spot, length: Size) {
  marked = letters.locate(spot, length)
  for done in 0..length by window_size {
    marks = letters.sources[marked.source].window(marked.position + done).low
    planes.each_bit(marks & planes.first_letters(length - done), index => {
      page.edits.push(Edit(page.text_size + done + index, records.to_unknown))
    })
  }
}
