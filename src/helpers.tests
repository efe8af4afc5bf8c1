// Conversions between plain lists of letters and the program's types, for several modules' tests.
import ./archive { Header }
import ./batch { Batch }
import ./block { Columns, Settings, Writer }
import ./draft { Draft, Growth }
import ./fastq { Record }
import ./input { Piece }
import ./layout { Layout }
import ./linker { Linked, Linker }
import ./pages { Lines }
import ./planes { Planes }
import ./samples { plain_packed }
import ./tally { Tally }
import ./vote

pub fn hash_of(text: [u8], padding: u8 = 0) -> u64 {
  tally.hash_line(text.list() + List.filled(tally.row_size, padding), text.size)
}

// Returns a block's fragments and their numbers.
pub fn fragments_in(bytes: [u8], settings: Settings, total: Size) -> List<(List<u8>, u32)> {
  header = Header { settings, tally: Tally { count: total } }
  (letters, listing) = pages.decode(bytes, header)
  var texts = List<List<u8>>(), lines = Lines.new(), found = List<(List<u8>, u32)>()
  for index in 0..listing.page_count() {
    lines.spell(listing, index, [letters], header)
    for line in lines.text().split_inclusive('\n') { texts.push(line[..line.size - 1]) }
  }

  pages.each_fragment(
    Columns.decode(bytes, settings),
    header,
    0,
    (head, _, _) => found.push((texts[found.size], head.number)),
  )
  found
}

pub fn planes_of(text: [u8]) -> Planes { Planes.from_packed(plain_packed(text)) }

pub fn spelled(letters: Planes, start: Size, length: Size, is_reversed: Bool = false) -> List<u8> {
  var text = List.filled(length + planes.row_size, u8(0))
  letters.spell(start, length, is_reversed, edit text)
  text[..length].list()
}

pub fn piece_of(text: [u8], start: Size, size: Size) -> Piece {
  input.read_piece(start, size, (at, edit buffer) => input.copy_into(edit buffer, text[at..]))
}

pub fn piece_of_lines(texts: [List<u8>]) -> Piece {
  text = texts.flat_map(line => line + ['\n'])
  piece_of(text, 0, text.size + 1)
}

pub fn batch_of(texts: [List<u8>]) -> Batch { piece_of_lines(texts).batch }

pub fn texts_in(source: Batch, is_reversed: Bool = false) -> List<List<u8>> {
  source.fragments.map(fragment => {
    start = source.start_of(fragment, is_reversed)
    var text = spelled(source.letters, start, fragment.length)
    for i, edit letter in text {
      if planes.bits_at(source.unknowns, start + i) & 1 == 1 { letter = 'N' }
    }

    text
  })
}

pub fn adopt(edit chains: Draft, growth: Growth) {
  var growths = [growth]
  _ = chains.apply(edit growths)
}

// Each text is a chain of its own.
pub fn draft_of(texts: [List<u8>]) -> Draft {
  var made = Draft.new()
  source = batch_of(texts)
  for id, fragment in source.fragments { adopt(edit made, draft.start_chain(id, source, fragment)) }
  made
}

pub fn loner_count(made: Linked) -> Size {
  List.filled_by(made.loners.count(), i => Int(made.loners.label(i).count)).sum()
}

// Returns the members, as their blocks spell them, and the loners, all in the order of their
// numbers.
pub fn numbered_texts(made: Linked, settings: Settings, total: Size) -> List<(List<u8>, u32)> {
  placed = Layout(made.chains, made.members, settings.is_ordered, 0)
  var found = List<(List<u8>, u32)>()
  for region in 0..placed.region_starts.size {
    if vote.block_of(placed, region, 0, Writer(settings, total)).0 is some(columns) {
      found.append(fragments_in(columns.encode(), settings, total))
    }
  }

  for index in 0..made.loners.count() {
    source = batch.shelf_at(made.loners, index).batch()
    for i, text in texts_in(source) { found.push((text, source.fragments[i].number)) }
  }

  found.sorted_by(((_, number)) => number)
}

// Chains the fragments in small batches, so that several compete in each round.
pub fn linked(texts: [List<u8>], settings: Settings, allowed: Size = 1 << 24) -> Linked {
  var made = Linker(settings)
  for first in 0..texts.size by 7 {
    made.add(made.prepare(batch_of(texts[first..].first_items(7))), first)
  }

  made.finish(allowed)
}

pub fn records_in(text: [u8]) -> List<Record> {
  var found = List<Record>(), at: Size = 0
  while at < text.size { found.push(fastq.read_record(text, edit at)) }
  found
}
