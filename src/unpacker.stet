// Turns an archive back into lines of letters, a few megabytes at a time.
//
// Writing takes longer than all the rest, and only one core can do it. So the work here is pure,
// apart from `read`, and the caller can write some lines while `spell` makes the next.
import parallel
import ./archive { Header }
import ./block
import ./damage { Damage }
import ./order { Gathered, Group, Letters, Part }
import ./pages { Lines, Listing }
import ./planes { Planes }
import ./records { Groups }
import ./tally { Tally }

// This is about a block's worth.
const pages_at_once = 17

// FASTQ's annotations need some of the same memory.
const fastq_pages_at_once = 4

// Where the next pages will come from.
type Supply = nothing | from_block(List<u8>) | from_group

pub type Unpacker {
  pub readonly header: Header,
  decoded_count: Size = 0,
  spelled: Tally = Tally {},
  supply: Supply = :nothing,
  listing: Listing = Listing.empty(),
  // These are the letters of the latest block. If the order is kept, those of all the blocks wait
  // in `letters` instead, and their fragments in `parts`.
  sources: List<Planes> = [],
  letters: Letters = Letters.new(),
  parts: Groups = Groups(true),
  groups_begun: Size = 0,
  group: Group = Group.empty(),
}

// `next_bytes` returns as many of the archive's bytes as it's asked for, or fewer at its end.
pub fn Unpacker.new<E>(next_bytes: fn(Size) -> List<u8> fails E) -> Unpacker {
  var made = Unpacker { header: archive.read_header(next_bytes) }
  if made.header.settings.is_ordered { made.read_parts(next_bytes) }
  made
}

fn Unpacker.count_left(self) -> Int { @header.tally.count - @decoded_count }

fn Unpacker.pages_wanted(self) -> Size {
  if @header.annotations is none { pages_at_once } else { fastq_pages_at_once }
}

fn Unpacker.has_groups_left(self) -> Bool {
  @header.settings.is_ordered and @groups_begun < order.group_count(@header.tally.count)
}

// One core puts some blocks away while the others decode the next.
fn Unpacker.read_parts<E>(edit self, next_bytes: fn(Size) -> List<u8> fails E) {
  header = @header
  var decoded = List<Part>(), block_count: Size = 0
  while @count_left() > 0 or not decoded.is_empty() {
    // A block's count isn't known until it's decoded, so this reads only those that must be there.
    // Each takes some megabytes as it's decoded, and version 1 put so many edits in a block that
    // one can take half of the fixed allowance.
    wanted = min(
      max(@count_left(), 0).ceil_div(block.max_fragments),
      if header.version == 1 { 1 } else { 8 },
    )
    if block_count + wanted > pages.max_sources { fail Damage.malformed }
    blocks = List.filled_by(wanted, _ => archive.read_block(next_bytes))

    (_, next) = parallel.both_complete(
      () => {
        for part in take decoded.take() { part.put_away(edit @letters, edit @parts) }
      },
      () => parallel.filled_by(wanted, i => Part.decode(blocks[i], header, block_count + i)),
    )

    decoded = next
    block_count += wanted
    @decoded_count += decoded.sum(part => part.count)
  }
}

// Reads what the next call of `spell` needs. Returns false once every fragment has been spelled,
// and the archive has been found to be whole.
pub fn Unpacker.read<E>(edit self, next_bytes: fn(Size) -> List<u8> fails E) -> Bool {
  claim if succeeds and not result { @spelled == @header.tally and @listing.page_count() == 0 }
  claim @spelled == old @spelled and @header == old @header

  if @listing.page_count() > @pages_wanted() { return true }
  if @count_left() > 0 {
    @supply = :from_block(archive.read_block(next_bytes))
  } else if @has_groups_left() or not @group.is_empty() {
    @supply = :from_group
  } else if @listing.page_count() == 0 {
    if @spelled != @header.tally { fail Damage.wrong_fragments }
    if not next_bytes(1).is_empty() { fail Damage.trailing_bytes }
    return false
  }

  true
}

// Replaces `texts` with the next lines, if any are ready, and meanwhile decodes those after them.
pub fn Unpacker.spell(edit self, edit texts: List<Lines>) {
  // The tally covers just the lines that the caller gets.
  claim if succeeds {
    @spelled.is_sum_of(old @spelled, texts.map(lines => lines.tally))
  }

  claim @header == old @header

  wanted = @pages_wanted()
  count = min(@listing.page_count(), wanted)
  texts.grow_to(count, Lines.new())
  for edit lines in texts[count..] { lines.clear() }

  sources = if @header.settings.is_ordered { @letters.sources[..] } else { @sources[..] }
  var next_listing: Listing? = none, next_letters: Planes? = none
  _ = parallel.both_complete(
    () => texts[..count].parallel_each((i, edit lines) => {
      lines.spell(@listing, i, sources, @header)
    }),
    () => match @supply {
      :nothing => {}
      :from_group => {
        if @group.is_empty() {
          @group = Gathered(@parts, @groups_begun, @header.tally.count).in_order()
          @groups_begun += 1
        }

        next_listing = @group.next_listing(@letters, wanted)
      }
      :from_block(bytes) => (next_letters, next_listing) = pages.decode(bytes, @header)
    },
  )

  for i, lines in texts {
    invariant @spelled.is_sum_of(old @spelled, texts[..i].map(done => done.tally))

    @spelled.add_all(lines.tally)
  }

  @listing.discard_first(count)
  @supply = :nothing
  if take next_listing is some(listing) { @listing = listing }
  if take next_letters is some(letters) {
    @sources = [letters]
    @decoded_count += @listing.fragment_count()
  }
}
