// Decodes a block into a *listing* of its fragments, and spells that as text, a *page* at a time.
//
// A fragment's place has the index of its block's letters, its position in those, and its strand.
// Its edits count along it as it's read.
import ./archive { Header }
import ./block { Columns }
import ./damage { Damage }
import ./planes { Planes, letter_for, row_size }
import ./records { Change, Edit, Head }
import ./tally { Tally }

// A page ends once it has this many bytes of text and edits, so that it stays in a core's cache.
const page_size = 1 << 18

const position_bits = 24

// This leaves a place's top bit free.
pub const max_sources = 1 << (records.place_bits - position_bits - 2)

pub data Spot { source: Size, position: Size, is_reversed: Bool }

// Whether a place has room for it.
pub spec fn Spot.fits(self) -> Bool { @source < max_sources and @position < 1 << position_bits }

pub inline fn Spot.place(self) -> u64 {
  claim if @fits() {
    Spot.at(result) == self and result < 1 << (records.place_bits - 1)
  }

  u64((@source << (position_bits + 1)) + 2 * @position + Int(@is_reversed))
}

pub inline fn Spot.at(place: u64) -> Spot {
  Spot {
    source: Int(place >> (position_bits + 1)),
    position: Int((place >> 1) % (1 << position_bits)),
    is_reversed: place & 1 == 1,
  }
}

// The offsets of the edits count from the start of the page's text.
pub data Page { heads: List<Head> = [], edits: List<Edit> = [], text_size: Size = 0 }

inline fn Page.size(self) -> Size { @text_size + 4 * @edits.size }

pub type Listing {
  pages: List<Page> = [],
  // The sum of the pages' sizes.
  size: Size = 0,
  // If a block's fragments cover its letters many times, both strands are spelled here just once.
  strands: List<u8> = [],
}

pub fn Listing.empty() -> Listing { Listing {} }
pub fn Listing.page_count(self) -> Size { @pages.size }
pub fn Listing.fragment_count(self) -> Size { @pages.sum(page => page.heads.size) }

// Whether it's as large as this many pages should be. A long fragment can make one over twice that.
pub fn Listing.fills(self, page_count: Size) -> Bool { @size >= page_count * page_size }

pub fn Listing.discard_first(edit self, count: Size) {
  @size -= @pages[..count].sum(page => page.size())
  @pages.remove_range(0, count)
}

// Adds a fragment to the open page, which already has its edits.
pub inline fn Listing.add(edit self, edit open: Page, head: Head) {
  open.heads.push(head)
  open.text_size += Int(head.length) + 1
  if open.size() >= page_size { @close(edit open) }
}

pub fn Listing.close(edit self, edit open: Page) {
  if open.heads.is_empty() { return }

  // A copy has no spare room, and the open page's lists don't have to grow again.
  @pages.push(copy open)
  @size += open.size()
  open.heads.clear()
  open.edits.clear()
  open.text_size = 0
}

// How far the columns have been read.
data Progress { fragments: Size = 0, gaps: Size = 0, letters: Size = 0, number: Size = 0 }

// Calls `visit` with each fragment, and the range of the gaps that are its edits. `source` is the
// index that the letters will have when it's spelled. A block is refused if a member is over the
// archive's mismatch limit.
pub inline fn each_fragment(
  columns: Columns,
  header: Header,
  source: Size,
  visit: fn(Head, Size, Size) fails Damage,
) {
  require source < max_sources

  if not columns_agree(columns, header) { fail Damage.malformed }

  var done = Progress {}
  for shape in columns.layout[2..].chunks(2) {
    var position: Size = 0
    for _ in 0..shape[1] {
      index = done.fragments
      position += columns.shifts[index]
      if position + columns.lengths[index] > shape[0] { fail Damage.malformed }
      spot = Spot {
        source,
        position: done.letters + position,
        is_reversed: columns.strands[index] == 1,
      }

      visit(
        done.read_head(columns, spot, header),
        done.gaps,
        done.gaps + columns.mismatch_counts[index],
      )
      done.gaps += columns.mismatch_counts[index]
    }

    done.letters += Int(shape[0]).round_up(4)
  }

  for count in columns.unknown_counts {
    spot = Spot { source, position: done.letters, is_reversed: false }
    head = done.read_head(columns, spot, header)
    visit(head, done.gaps, done.gaps + count)
    done.gaps += count
    done.letters += Int(head.length).round_up(4)
  }
}

// Whether each column has just as many numbers as the others call for, within a block's limits.
simd fn columns_agree(columns: Columns, header: Header) -> Bool {
  [chains, loners, ..] = columns.layout else return false
  if columns.layout.size != 2 + 2 * Int(chains) { return false }

  shapes = columns.layout[2..].chunks(2).list()
  members = shapes.sum(shape => Int(shape[1]))
  mismatches = columns.mismatch_counts.sum(count => Int(count))
  columns.lengths.size == members + loners
    and columns.lengths.sum(length => Int(length)) <= block.max_letters
    and columns.letters.size
      == shapes.sum(shape => Int(shape[0]).ceil_div(4))
        + columns.lengths[members..].sum(length => Int(length).ceil_div(4))
    and columns.shifts.size == members
    and columns.strands.size == members
    and columns.mismatch_counts.size == members
    and columns.unknown_counts.size == loners
    and columns.gaps.size == mismatches + columns.unknown_counts.sum(count => Int(count))
    and columns.changes.size == mismatches
    and columns.steps.size == (if header.settings.is_ordered { members + loners } else { 0 })
    and columns.steps.all(step => step < header.tally.count)
}

inline fn Progress.read_head(edit self, columns: Columns, spot: Spot, header: Header) -> Head {
  if header.settings.is_ordered {
    @number = block.number_after(@number, columns.steps[@fragments], header.tally.count)
  }

  @fragments += 1
  Head { place: spot.place(), length: columns.lengths[@fragments - 1], number: u32(@number) }
}

// The gaps that have no change are the loners' Ns.
pub inline fn each_edit(
  columns: Columns,
  start: Size,
  end: Size,
  length: Size,
  visit: fn(Size, Change),
) {
  var offset = -1
  for gap in start..end {
    offset += Int(columns.gaps[gap]) + 1
    if offset >= length { fail Damage.malformed }
    visit(offset, columns.changes.get(gap) else records.to_unknown)
  }
}

// Returns a block's letters, which are the only source that its listing needs.
pub simd fn decode(bytes: [u8], header: Header) -> (Planes, Listing) {
  columns = Columns.decode(bytes, header.settings)
  var listing = Listing {}, open = Page {}
  each_fragment(columns, header, 0, (head, start, end) => {
    each_edit(
      columns,
      start,
      end,
      head.length,
      (offset, change) => open.edits.push(Edit(open.text_size + offset, change)),
    )
    listing.add(edit open, head)
  })

  listing.close(edit open)
  letters = Planes.from_packed(columns.letters)
  span = 4 * columns.letters.size
  if 8 * span <= listing.pages.sum(page => page.text_size) {
    listing.strands = List.filled(2 * span + row_size, 0)
    for strand in 0..2 {
      letters.spell(0, span, strand == 1, edit listing.strands[strand * span..])
    }
  }

  (letters, listing)
}

// The text of a page and its tally. The buffer is used again for the next page.
pub type Lines { buffer: List<u8> = [], size: Size = 0, pub readonly tally: Tally = Tally {} }

pub fn Lines.new() -> Lines { Lines {} }

// Text that was made elsewhere, and has no tally.
pub fn Lines.of(take text: List<u8>) -> Lines { Lines { size: text.size, buffer: text } }

pub fn Lines.text(self) -> [u8] { @buffer[..@size] }

pub fn Lines.clear(edit self) { (@size, @tally) = (0, Tally {}) }

pub fn Lines.spell(edit self, listing: Listing, index: Size, sources: [Planes], header: Header) {
  page = listing.pages[index]
  @size = page.text_size
  @buffer.grow_to(@size + row_size, 0)
  if listing.strands.is_empty() {
    spell_lines(page.heads, sources, edit @buffer)
  } else {
    copy_lines(page.heads, listing.strands, edit @buffer)
  }

  apply_edits(page.edits, edit @buffer)
  @tally = tally_lines(page.heads, @buffer, header)
}

inline fn apply_edits(edits: [Edit], edit text: [u8]) {
  // So a member that has so many edits differs from its consensus in at most so many letters.
  claim every at in 0..text.size {
    text[at] == (old text)[at] or any item in edits { item.offset() == at }
  }

  for item in edits {
    edit letter = text[item.offset()]
    letter = changed(letter, item.change())
  }
}

simd fn spell_lines(heads: [Head], sources: [Planes], edit text: [u8]) {
  var at: Size = 0
  for some_heads in heads.chunks(64) {
    for head in some_heads {
      spot = Spot.at(head.place)
      sources[spot.source].prefetch(spot.position, spot.position + head.length)
    }

    for head in some_heads {
      spot = Spot.at(head.place)
      sources[spot.source].spell(spot.position, head.length, spot.is_reversed, edit text[at..])
      text[at + head.length] = '\n'
      at += Int(head.length) + 1
    }
  }
}

simd fn copy_lines(heads: [Head], strands: [u8], edit text: [u8]) {
  var at: Size = 0
  for head in heads {
    spot = Spot.at(head.place)
    mirrored = strands.size - row_size - spot.position - head.length
    start = if spot.is_reversed { mirrored } else { spot.position }
    for done in 0..Int(head.length) by row_size {
      text[at + done..][..row_size].copy_from(strands[start + done..][..row_size])
    }

    text[at + head.length] = '\n'
    at += Int(head.length) + 1
  }
}

simd fn tally_lines(heads: [Head], text: [u8], header: Header) -> Tally {
  var lines = Tally {}, at: Size = 0
  for head in heads {
    lines.add(header.hash(text[at..], head.length, head.number))
    at += Int(head.length) + 1
  }

  lines
}

inline fn changed(letter: u8, change: Change) -> u8 {
  claim every code in 0..4 {
    if letter == letter_for(code) {
      result == if change == records.to_unknown { 'N' } else { letter_for(u8(code) ^ change) }
    }
  }

  // Bits 1 and 2 number the letters in the order A, C, T, G, and each has its four changes here.
  "NCGTNATGNGCANTAC"[2 * (letter & 6) + change]
}

// Decodes a block all the way to its text, and returns the tally of that.
pub fn tally_block(bytes: [u8], header: Header) -> Tally {
  (letters, listing) = decode(bytes, header)
  sources = [letters]
  var total = Tally {}, lines = Lines.new()
  for index in 0..listing.page_count() {
    lines.spell(listing, index, sources, header)
    total.add_all(lines.tally)
  }

  total
}
