// Turns an archive back into the text that was packed. For FASTQ, that joins each record's
// annotations to its letters. A plain list is passed on from the unpacker as it is.
import parallel
import ./annotations { Sheet, Totals }
import ./archive
import ./damage { Damage }
import ./pages { Lines }
import ./unpacker { Unpacker }

// Each takes some megabytes as it's spelled, and its text then waits to be written.
const blocks_at_once = 4

pub type Joiner {
  letters: Unpacker,
  // The rest is only for FASTQ. These blocks have been read, and are still to be spelled.
  blocks: List<List<u8>> = [],
  spelled: Totals = Totals {},
  // The letters that were spelled last. The next record's are in this page, at this offset.
  pages: List<Lines> = [],
  page: Size = 0,
  offset: Size = 0,
}

// `next_bytes` returns as many of the archive's bytes as it's asked for, or fewer at its end.
pub fn Joiner.new<E>(next_bytes: fn(Size) -> List<u8> fails E) -> Joiner {
  Joiner { letters: Unpacker(next_bytes) }
}

// Reads what the next call of `spell` needs. Returns false once everything has been spelled, and
// the archive has been found to be whole.
pub fn Joiner.read<E>(edit self, next_bytes: fn(Size) -> List<u8> fails E) -> Bool {
  claim if succeeds and not result { Unpacker.read returned false }
  claim if succeeds and not result and @letters.header.annotations is some(packed) {
    @spelled == packed
  }

  claim @spelled == old @spelled

  packed = @letters.header.annotations else return @letters.read(next_bytes)
  left = packed.block_count - @spelled.block_count
  if left > 0 {
    @blocks = List.filled_by(min(left, blocks_at_once), _ => archive.read_block(next_bytes))
    return true
  }

  if @spelled != packed or @has_letters() { fail Damage.wrong_fragments }
  if @letters.read(next_bytes) { fail Damage.wrong_fragments }
  false
}

// Replaces `texts` with the next lines, if any are ready.
pub fn Joiner.spell(edit self, edit texts: List<Lines>) {
  if @letters.header.annotations is none { return @letters.spell(edit texts) }

  texts.clear()
  for sheet in take parallel.map(@blocks.take(), bytes => Sheet.decode(bytes)) {
    @spelled.add_block(sheet.tally)
    texts.push(Lines.of(sheet.fill((edit gap) => @put_letters(edit gap))))
  }
}

fn Joiner.put_letters(edit self, edit gap: [u8]) {
  if not @has_letters() { fail Damage.wrong_fragments }
  rest = @pages[@page].text()[@offset..]
  if rest.find('\n') != gap.size { fail Damage.wrong_fragments }
  gap.copy_from(rest[..gap.size])
  @offset += gap.size + 1
}

// Moves to the next record's letters, and returns false if there are no more.
fn Joiner.has_letters(edit self) -> Bool {
  loop {
    if @pages.get(@page) is some(lines) {
      if @offset < lines.text().size { return true }
      (@page, @offset) = (@page + 1, 0)
    } else {
      // The order is kept, so all the blocks of fragments were read at the start.
      if not @letters.read(_ => []) { return false }
      @letters.spell(edit @pages)
      @page = 0
    }
  }
}
