// Turns an archive back into lines of letters, a few megabytes at a time.
//
// Writing takes longer than all the rest, and only one core can do it. So the work here is pure,
// apart from `read`, and the caller can write some lines while `spell` makes the next.
import parallel
import ./archive { Header }
import ./block
import ./damage { Damage }
import ./pages { Lines, Listing }
import ./planes { Planes }
import ./records { Grouped }
import ./tally { Tally }

// This is about a block's worth.
const pages_at_once = 17

// Where the next pages will come from.
type Supply = nothing | from_block(List<u8>) | from_group(Size)

pub type Unpacker {
  header: Header,
  decoded_count: Size = 0,
  spelled: Tally = Tally {},
  supply: Supply = :nothing,
  listing: Listing = Listing.empty(),
  pages_spelled: Size = 0,
  // The letters of the latest block, or of all of them if the order is kept. The fragments then
  // wait in `parts` until they've all arrived, in groups of neighboring numbers.
  sources: List<Planes> = [],
  parts: List<Grouped> = [],
  groups_begun: Size = 0,
}

// `next_bytes` returns as many of the archive's bytes as it's asked for, or fewer at its end.
pub fn Unpacker.new<E>(next_bytes: fn(Size) -> List<u8> fails E) -> Unpacker {
  var made = Unpacker { header: archive.read_header(next_bytes) }
  while made.header.settings.is_ordered and made.count_left() > 0 { made.read_parts(next_bytes) }
  made
}

fn Unpacker.count_left(self) -> Int { @header.tally.count - @decoded_count }

fn Unpacker.pages_left(self) -> Size { @listing.page_count() - @pages_spelled }

// Each block has a table of the groups, so there are at most 2,048 of them.
fn Unpacker.group_bits(self) -> Size { max(u64(@header.tally.count).bit_width() - 11, 14) }

fn Unpacker.group_count(self) -> Size {
  if @header.settings.is_ordered { @header.tally.count.ceil_div(1 << @group_bits()) } else { 0 }
}

fn Unpacker.read_parts<E>(edit self, next_bytes: fn(Size) -> List<u8> fails E) {
  // A block's count isn't known until it's decoded, so this reads only those that must be there.
  // Version 1 put so many edits in a block that one can take half of the fixed allowance.
  wanted =
    min(@count_left().ceil_div(block.max_fragments), if @header.version == 1 { 1 } else { 16 })
  if @sources.size + wanted > pages.max_sources { fail Damage.malformed }
  blocks = List.filled_by(wanted, _ => archive.read_block(next_bytes))

  bits = @group_bits()
  results = parallel.filled_by(wanted, i => {
    (letters, found, count) = pages.decode_records(blocks[i], @header, @sources.size + i)
    (letters, Grouped([found], @group_count(), head => head.number >> bits), count)
  })

  for (letters, grouped, count) in take results {
    @sources.push(letters)
    @parts.push(grouped)
    @decoded_count += count
  }
}

// Reads what the next call of `spell` needs. Returns false once every fragment has been spelled,
// and the archive has been found to be whole.
pub fn Unpacker.read<E>(edit self, next_bytes: fn(Size) -> List<u8> fails E) -> Bool {
  if @pages_left() > pages_at_once { return true }
  if @count_left() > 0 {
    @supply = :from_block(archive.read_block(next_bytes))
  } else if @groups_begun < @group_count() {
    @supply = :from_group(@groups_begun)
    @groups_begun += 1
  } else if @pages_left() == 0 {
    if @spelled != @header.tally { fail Damage.wrong_fragments }
    if not next_bytes(1).is_empty() { fail Damage.trailing_bytes }
    return false
  }

  true
}

// Replaces `texts` with the next lines, if any are ready, and meanwhile decodes those after them.
pub fn Unpacker.spell(edit self, edit texts: List<Lines>) {
  count = min(@pages_left(), pages_at_once)
  texts.grow_to(count, Lines.new())
  for edit lines in texts[count..] { lines.clear() }

  var next_listing: Listing? = none, next_letters: Planes? = none
  _ = parallel.both_complete(
    () => texts[..count].parallel_each((i, edit lines) => {
      lines.spell(@listing, @pages_spelled + i, @sources, @header)
    }),
    () => match @supply {
      :nothing => {}
      :from_group(group) => next_listing = @listing_of(group)
      :from_block(bytes) => (next_letters, next_listing) = pages.decode(bytes, @header)
    },
  )

  for lines in texts { @spelled.add_all(lines.tally) }
  @pages_spelled += count
  @supply = :nothing
  if take next_listing is some(listing) { (@listing, @pages_spelled) = (listing, 0) }
  if take next_letters is some(letters) {
    @sources = [letters]
    @decoded_count += @listing.fragment_count()
  }
}

fn Unpacker.listing_of(self, group: Size) -> Listing {
  first = group << @group_bits()
  end = min(first + (1 << @group_bits()), @header.tally.count)
  pages.in_order(records.gather(@parts, group, true), first, end)
}
