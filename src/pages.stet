// Decodes a block into *pages* of records, and spells a page as lines of text.
//
// A record's place has the index of its block's letters, its position in those, and its strand. Its
// edits count from the start of the fragment as it's read.
import ./archive { Header }
import ./block { Columns }
import ./damage { Damage }
import ./planes { Planes }
import ./records { Change, Edit, Edits, Head, Records }
import ./tally { Tally }

// A page ends once it has this much text, so that the text stays in a core's cache.
const page_size = 1 << 18

const position_bits = 24
pub const max_sources = 1 << (records.place_bits - position_bits - 1)

data Spot { source: Size, position: Size, is_reversed: Bool }

inline fn Spot.place(self) -> u64 {
  u64((@source << (position_bits + 1)) + 2 * @position + Int(@is_reversed))
}

inline fn Spot.at(place: u64) -> Spot {
  Spot {
    source: Int(place >> (position_bits + 1)),
    position: Int((place >> 1) % (1 << position_bits)),
    is_reversed: place & 1 == 1,
  }
}

// Cuts a series of records into pages.
type Pager { has_numbers: Bool, full: List<Records> = [], last: Records, text_size: Size = 0 }

fn Pager.new(has_numbers: Bool) -> Pager { Pager { has_numbers, last: Records(has_numbers) } }

inline fn Pager.add(edit self, head: Head, edits: Edits) {
  @last.add(head, edits)
  @text_size += Int(head.length) + 1
  if @text_size >= page_size { @end_page() }
}

fn Pager.end_page(edit self) {
  if @text_size > 0 { @full.push(replace(edit @last, Records(@has_numbers))) }
  @text_size = 0
}

fn Pager.finish(take self) -> List<Records> {
  @end_page()
  take @full
}

pub data Decoded { letters: Planes, pages: List<Records>, count: Size }

// How far the columns have been read.
data Progress { fragments: Size = 0, gaps: Size = 0, letters: Size = 0, number: Size = 0 }

// `source` is the index that the letters will have when the pages are spelled. A block is refused
// if a member is over the archive's mismatch limit.
pub simd fn decode(bytes: [u8], header: Header, source: Size = 0) -> Decoded {
  require source < max_sources

  columns = Columns.decode(bytes, header.settings)
  if not columns_agree(columns, header) { fail Damage.malformed }

  var pager = Pager(header.settings.is_ordered), edits = Edits.new(), done = Progress {}
  for shape in columns.layout[2..].chunks(2) {
    var position: Size = 0
    for _ in 0..shape[1] {
      index = done.fragments
      position += columns.shifts[index]
      if position + columns.lengths[index] > shape[0] { fail Damage.malformed }
      done.read_edits(
        columns,
        columns.mismatch_counts[index],
        edit edits,
        gap => columns.changes[gap],
      )
      spot = Spot {
        source,
        position: done.letters + position,
        is_reversed: columns.strands[index] == 1,
      }

      pager.add(done.read_head(columns, spot, header), edits)
    }

    done.letters += Int(shape[0]).round_up(4)
  }

  for count in columns.unknown_counts {
    done.read_edits(columns, count, edit edits, _ => records.to_unknown)
    head =
      done.read_head(columns, Spot { source, position: done.letters, is_reversed: false }, header)
    pager.add(head, edits)
    done.letters += Int(head.length).round_up(4)
  }

  Decoded {
    letters: Planes.from_packed(columns.letters),
    pages: pager.finish(),
    count: done.fragments,
  }
}

// Whether each column has just as many numbers as the others call for, within a block's limits.
inline fn columns_agree(columns: Columns, header: Header) -> Bool {
  [chains, loners, ..] = columns.layout else return false
  if columns.layout.size != 2 + 2 * Int(chains) { return false }

  shapes = columns.layout[2..].chunks(2).list()
  members = shapes.sum(shape => Int(shape[1]))
  mismatches = columns.mismatch_counts.sum(count => Int(count))
  columns.lengths.size == members + loners
    and columns.lengths.sum(length => Int(length)) <= block.max_letters
    and columns.letters.size
      == shapes.sum(shape => Int(shape[0]).ceil_div(4))
        + columns.lengths[members..].sum(length => Int(length).ceil_div(4))
    and columns.shifts.size == members
    and columns.strands.size == members
    and columns.mismatch_counts.size == members
    and columns.unknown_counts.size == loners
    and columns.gaps.size == mismatches + columns.unknown_counts.sum(count => Int(count))
    and columns.changes.size == mismatches
    and columns.steps.size == (if header.settings.is_ordered { members + loners } else { 0 })
    and columns.steps.all(step => step < header.tally.count)
}

inline fn Progress.read_edits(
  edit self,
  columns: Columns,
  count: Size,
  edit edits: Edits,
  change_at: fn(Size) -> Change,
) {
  length = columns.lengths[@fragments]
  edits.clear_for(length)
  var offset = -1
  for gap in @gaps..@gaps + count {
    offset += Int(columns.gaps[gap]) + 1
    if offset >= length { fail Damage.malformed }
    edits.add(Edit(offset, change_at(gap)))
  }

  @gaps += count
}

inline fn Progress.read_head(edit self, columns: Columns, spot: Spot, header: Header) -> Head {
  if header.settings.is_ordered {
    @number += columns.steps[@fragments]
    @number -= header.tally.count * Int(@number >= header.tally.count)
  }

  @fragments += 1
  Head { place: spot.place(), length: columns.lengths[@fragments - 1], number: u32(@number) }
}

// Returns pages of the fragments numbered from `first` to `end`, which have to be just what `found`
// has, in any order.
pub simd fn in_order(found: Records, first: Size, end: Size) -> List<Records> {
  missing = u32.max_value()
  var addresses = List.filled(end - first, missing), count = 0
  found.each((address, record) => {
    addresses[record.head.number - first] = u32(address)
    count += 1
  })

  if count > addresses.size { fail Damage.wrong_fragments }
  if addresses.has(missing) { fail Damage.malformed }

  var pager = Pager(true)
  for address in addresses {
    pager.text_size += Int(pager.last.add_from(found, address).length) + 1
    if pager.text_size >= page_size { pager.end_page() }
  }

  pager.finish()
}

// The text of a page and its tally. The buffer is used again for the next page.
pub type Lines { buffer: List<u8> = [], size: Size = 0, pub readonly tally: Tally = Tally {} }

pub fn Lines.new() -> Lines { Lines {} }

pub fn Lines.text(self) -> [u8] { @buffer[..@size] }

pub fn Lines.clear(edit self) { (@size, @tally) = (0, Tally {}) }

// How many lines ahead their letters are fetched.
const lookahead = 12

pub simd fn Lines.spell(edit self, page: Records, sources: [Planes], header: Header) {
  var heads = List<Head>(), size: Size = 0
  page.each((_, record) => {
    heads.push(record.head)
    size += Int(record.head.length) + 1
  })

  @size = size
  @buffer.grow_to(size + planes.row_size, 0)
  edit text = @buffer[..]
  var at: Size = 0
  for i, head in heads {
    if heads.get(i + lookahead) is some(later) {
      ahead = Spot.at(later.place)
      sources[ahead.source].prefetch(ahead.position, ahead.position + later.length)
    }

    spot = Spot.at(head.place)
    sources[spot.source].spell(spot.position, head.length, spot.is_reversed, edit text[at..])
    text[at + head.length] = '\n'
    at += Int(head.length) + 1
  }

  at = 0
  page.each((_, record) => {
    for i in 0..Int(record.edit_count) {
      item = record.edit_at(i)
      edit letter = text[at + item.offset()]
      letter = changed(letter, item.change())
    }

    at += Int(record.head.length) + 1
  })

  // This is a pass of its own, since a load of a row that's just been edited would have to wait.
  var lines = Tally {}
  at = 0
  for head in heads {
    lines.add(header.hash(text[at..], head.length, head.number))
    at += Int(head.length) + 1
  }

  @tally = lines
}

inline fn changed(letter: u8, change: Change) -> u8 {
  // Bits 1 and 2 number the letters in the order A, C, T, G, and each has its four changes here.
  "NCGTNATGNGCANTAC"[2 * (letter & 6) + change]
}

// Decodes a block all the way to its text, and returns the tally of that.
pub fn tally_block(bytes: [u8], header: Header) -> Tally {
  decoded = decode(bytes, header)
  sources = [take decoded.letters]
  var total = Tally {}, lines = Lines.new()
  for page in decoded.pages {
    lines.spell(page, sources, header)
    total.add_all(lines.tally)
  }

  total
}
