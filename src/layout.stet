// Lays the finished drafts end to end, and sorts their members into *regions* of that. A region
// usually fills one block, and is voted on and coded by itself.
import parallel
import ./block
import ./draft { Draft, Patch, Place }
import ./planes { Planes }
import ./records { Edits, Grouped, Head, Record, Records, mirrored_if }

// This is the most that the starts of a region's members can be apart.
const max_region_span = 1 << 17

// Regions begin at multiples of this.
const bin_size = 1 << 11

// A member's place in the layout. Its edits still count along the chain that it joined, which may
// since have been turned around. `was_reversed` is its strand on that chain.
pub data Spot { start: Size, is_turned: Bool, was_reversed: Bool }

inline fn Spot.packed(self) -> u64 { u64(4 * @start + 2 * Int(@is_turned) + Int(@was_reversed)) }

pub inline fn Spot.unpack(bits: u64) -> Spot {
  Spot { start: Int(bits >> 2), is_turned: bits & 2 != 0, was_reversed: bits & 1 != 0 }
}

pub inline fn Spot.is_reversed(self) -> Bool { @is_turned != @was_reversed }

// Some members of the drafts, whose numbers count from `first_number`.
pub data Members { records: Records, first_number: Size }

// The memory that it takes to lay these drafts out, on top of their own.
pub fn bytes_for(chains: Draft) -> Size { 16 * chains.chains.size + chains.letter_count / 4 }

pub type Layout {
  pub readonly letters: Planes,
  pub readonly region_starts: List<Size>,
  parts: List<Grouped>,
  has_numbers: Bool,
}

pub fn Layout.members_of(self, region: Size) -> Records {
  records.gather(@parts, region, @has_numbers)
}

pub fn Layout.new(take chains: Draft, take joined: List<Members>, has_numbers: Bool) -> Layout {
  var atlas = Atlas(chains)
  var members = List<Records>()
  weights = move_members(joined, edit members, atlas, has_numbers)
  (region_starts, regions) = cut_regions(weights)
  letters = replace(edit atlas, Atlas {}).letters

  // Each part is freed as soon as it's sorted, so there's never a second copy of them all.
  part_size = max(members.size.ceil_div(256), 16)
  var parts = List.filled(members.size.ceil_div(part_size), Grouped.empty())
  parallel.each_index(parts.size, i => {
    edit sources = members.chunk_up_to(i, part_size)
    parts[i] = group_by_region(sources, regions, region_starts.size + 1)
    sources.fill(Records(has_numbers))
  })

  Layout { letters, region_starts, parts, has_numbers }
}

simd fn group_by_region(sources: [Records], regions: [u32], count: Size) -> Grouped {
  Grouped(sources, count, head => regions[Spot.unpack(head.place).start / bin_size])
}

// Where a chain's position 0 has ended up, and which of the atlas's patches its members need.
data Home { offset_and_strand: Int = 0, first_patch: u32 = 0, end_patch: u32 = 0 }

fn Home.at(place: Place) -> Home {
  Home { offset_and_strand: 2 * place.offset + Int(place.is_reversed) }
}

inline fn Home.place(self) -> Place {
  Place { chain: 0, offset: @offset_and_strand >> 1, is_reversed: @offset_and_strand & 1 == 1 }
}

// It has a home for every chain, even those that were absorbed.
data Atlas {
  letters: Planes = Planes.empty(),
  span: Size = 0,
  homes: List<Home> = [],
  patches: List<Patch> = [],
}

fn Atlas.new(take chains: Draft) -> Atlas {
  var made = Atlas { letters: Planes(chains.letter_count + 14 * chains.live_count()) }
  made.homes.reserve_exact(chains.chains.size)
  for id in 0..chains.chains.size {
    chain = chains.chains.at(id)
    made.homes.push(Home.at(Place {
      chain: 0,
      offset: made.span - chain.origin(),
      is_reversed: false,
    }))

    if chain.span() == 0 { continue }
    made.letters.copy_from(made.span, chain.letters)
    made.span += (chain.end - chain.origin()).round_up(8)
  }

  // Going backward, the chain that a merge kept already has its home.
  var end = chains.patches.size
  for i in reverse 0..chains.merges.size {
    merge = chains.merges.at(i)
    end -= merge.patch_count
    own = List.filled_by(merge.patch_count, k => chains.patches.at(end + k))
    made.homes[merge.absorbed] = made.home_after(merge, own)
  }

  made
}

// An absorbed chain needs its own patches, and those of later merges that fall within it.
inline fn Atlas.home_after(edit self, merge: draft.Merge, own: [Patch]) -> Home {
  moved = Place.unpack(merge.place)
  kept = @homes[moved.chain]
  first_patch = u32(@patches.size)
  for patch in own {
    @patches.push(Patch(kept.place().of_part(patch.position(), false).start(1), patch.change()))
  }

  span = merge.end - merge.start
  start = kept.place().of_part(merge.start, false).start(span)
  for i in kept.first_patch..kept.end_patch {
    if start <= @patches[i].position() < start + span { @patches.push(@patches[i]) }
  }

  Home {
    ..Home.at(kept.place().of_part(moved.offset, moved.is_reversed)),
    first_patch,
    end_patch: u32(@patches.size),
  }
}

// Gives each member its spot, and returns how much of a block the members in each bin would fill.
fn move_members(
  take members: List<Members>,
  edit moved: List<Records>,
  atlas: Atlas,
  has_numbers: Bool,
) -> List<Int> {
  bin_count = atlas.span.ceil_div(bin_size)
  share = max(members.size.ceil_div(16), 1)
  var movers =
    List.filled(members.size.ceil_div(share), Mover { weights: [], patched: Records(has_numbers) })
  parallel.each_index(movers.size, i => {
    movers[i].weights = List.filled(bin_count, 0)
    for edit source in members.chunk_up_to(i, share) { movers[i].move_all(edit source, atlas) }
  })

  weights = List.filled_by(bin_count, bin => movers.sum(mover => mover.weights[bin]))
  for source in take members { moved.push(take source.records) }
  for mover in take movers { moved.push(take mover.patched) }
  weights
}

// A patch changes the size of a record. So the new one goes in `patched`, and the old one is moved
// past the last bin, where no region has it.
type Mover { weights: List<Int>, patched: Records, edits: Edits = Edits.new() }

simd fn Mover.move_all(edit self, edit members: Members, atlas: Atlas) {
  members.records.each((_, record) => atlas.homes.prefetch(Place.unpack(record.head.place).chain))
  members.records.move_each(u32(members.first_number), record => {
    place = Place.unpack(record.head.place)
    home = atlas.homes[place.chain]
    length = record.head.length
    start = home.place().of_part(place.offset, place.is_reversed).start(length)
    spot = Spot { start, is_turned: home.place().is_reversed, was_reversed: place.is_reversed }
    @weights[start / bin_size] += max(Int(length), block.max_letters.ceil_div(block.max_fragments))

    patches = atlas.patches[home.first_patch..home.end_patch]
    if not patches.any(patch => start <= patch.position() < start + length) { return spot.packed() }
    @add_patched(record, spot, patches)
    Spot { ..spot, start: @weights.size * bin_size }.packed()
  })
}

fn Mover.add_patched(edit self, record: Record, spot: Spot, patches: [Patch]) {
  @edits.load(record)
  for patch in patches {
    offset = patch.position() - spot.start
    if 0 <= offset < record.head.length {
      @edits.rebase(mirrored_if(spot.is_turned, offset, record.head.length), patch.change())
    }
  }

  @patched.add(Head { ..record.head, place: spot.packed() }, @edits)
}

// Returns where each region starts, and each bin's region. One more bin follows, in no region.
fn cut_regions(weights: [Int]) -> (List<Size>, List<u32>) {
  var starts = List<Size>(), regions = List<u32>(), total = 0
  for bin, weight in weights {
    has_room = starts.last() is some(start)
      and bin * bin_size < start + max_region_span
      and total + weight <= block.max_letters
    if not has_room {
      starts.push(bin * bin_size)
      total = 0
    }

    total += weight
    regions.push(u32(starts.size - 1))
  }

  regions.push(u32(starts.size))
  (starts, regions)
}
