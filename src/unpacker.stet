// Turns an archive back into lines of letters, a few megabytes at a time.
//
// Writing takes longer than all the rest, and only one core can do it. So the work here is pure,
// apart from `read`, and the caller can write some lines while `spell` makes the next.
import parallel
import ./archive { Header }
import ./block
import ./damage { Damage }
import ./pages { Lines }
import ./planes { Planes }
import ./records { Grouped, Records }
import ./tally { Tally }

// This is about a block's worth.
const pages_at_once = 17

// Where the next pages will come from.
type Supply = nothing | from_block(List<u8>) | from_group(Size)

pub type Unpacker {
  header: Header,
  decoded_count: Size = 0,
  spelled: Tally = Tally {},
  supply: Supply = :nothing,
  ready: List<Records> = [],
  // The letters of the latest block, or of all of them if the order is kept. The fragments then
  // wait in `parts` until they've all arrived, in groups of neighboring numbers.
  sources: List<Planes> = [],
  parts: List<Grouped> = [],
  groups_begun: Size = 0,
}

// `next_bytes` returns as many of the archive's bytes as it's asked for, or fewer at its end.
pub fn Unpacker.new<E>(next_bytes: fn(Size) -> List<u8> fails E) -> Unpacker {
  var made = Unpacker { header: archive.read_header(next_bytes) }
  while made.header.settings.is_ordered and made.count_left() > 0 { made.read_parts(next_bytes) }
  made
}

fn Unpacker.count_left(self) -> Int { @header.tally.count - @decoded_count }

// Each block has a table of the groups, so there are at most 2,048 of them.
fn Unpacker.group_bits(self) -> Size { max(u64(@header.tally.count).bit_width() - 11, 14) }

fn Unpacker.group_count(self) -> Size {
  if @header.settings.is_ordered { @header.tally.count.ceil_div(1 << @group_bits()) } else { 0 }
}

fn Unpacker.read_parts<E>(edit self, next_bytes: fn(Size) -> List<u8> fails E) {
  // A block's count isn't known until it's decoded, so this reads only those that must be there.
  // Version 1 put so many edits in a block that one can take half of the fixed allowance.
  wanted =
    min(@count_left().ceil_div(block.max_fragments), if @header.version == 1 { 1 } else { 16 })
  if @sources.size + wanted > pages.max_sources { fail Damage.malformed }
  blocks = List.filled_by(wanted, _ => archive.read_block(next_bytes))

  bits = @group_bits()
  results = parallel.filled_by(wanted, i => {
    decoded = pages.decode(blocks[i], @header, @sources.size + i)
    grouped = Grouped(decoded.pages, @group_count(), head => head.number >> bits)
    (take decoded.letters, grouped, decoded.count)
  })

  for (letters, grouped, count) in take results {
    @sources.push(letters)
    @parts.push(grouped)
    @decoded_count += count
  }
}

// Reads what the next call of `spell` needs. Returns false once every fragment has been spelled,
// and the archive has been found to be whole.
pub fn Unpacker.read<E>(edit self, next_bytes: fn(Size) -> List<u8> fails E) -> Bool {
  if @ready.size > pages_at_once { return true }
  if @count_left() > 0 {
    @supply = :from_block(archive.read_block(next_bytes))
  } else if @groups_begun < @group_count() {
    @supply = :from_group(@groups_begun)
    @groups_begun += 1
  } else if @ready.is_empty() {
    if @spelled != @header.tally { fail Damage.wrong_fragments }
    if not next_bytes(1).is_empty() { fail Damage.trailing_bytes }
    return false
  }

  true
}

// Replaces `texts` with the next lines, if any are ready, and meanwhile decodes those after them.
pub fn Unpacker.spell(edit self, edit texts: List<Lines>) {
  count = min(@ready.size, pages_at_once)
  texts.grow_to(count, Lines.new())
  for edit lines in texts[count..] { lines.clear() }

  var next_pages = List<Records>(), next_letters: Planes? = none, next_count = 0
  _ = parallel.both_complete(
    () => texts[..count].parallel_each(
      (i, edit lines) => lines.spell(@ready[i], @sources, @header)
    ),
    () => match @supply {
      :nothing => {}
      :from_group(group) => next_pages = @pages_of(group)
      :from_block(bytes) => {
        decoded = pages.decode(bytes, @header)
        (next_pages, next_letters, next_count) =
          (take decoded.pages, take decoded.letters, decoded.count)
      }
    },
  )

  for lines in texts { @spelled.add_all(lines.tally) }
  @supply = :nothing
  @ready.remove_range(0, count)
  @ready.append(next_pages)
  @decoded_count += next_count
  if take next_letters is some(letters) { @sources = [letters] }
}

fn Unpacker.pages_of(self, group: Size) -> List<Records> {
  first = group << @group_bits()
  end = min(first + (1 << @group_bits()), @header.tally.count)
  pages.in_order(records.gather(@parts, group, true), first, end)
}
