// Lays the finished drafts end to end, and sorts their members into *regions* of that. A region
// usually fills one block, and is voted on and coded by itself.
import parallel
import ./block
import ./draft { Draft, Patch, Place }
import ./memory
import ./paged { Paged }
import ./planes { Planes }
import ./records { Change, Grouped, Groups, Head, Records, mirrored_if }
import ./spool { Queue }

// This is the most that the starts of a region's members can be apart.
const max_region_span = 1 << 17

// Regions begin at multiples of this.
const bin_size = 1 << 11

// A member's place in the layout. Its edits still count along the chain that it joined, which may
// since have been turned around. `was_reversed` is its strand on that chain.
pub data Spot { start: Size, is_turned: Bool, was_reversed: Bool }

pub inline fn Spot.is_reversed(self) -> Bool { @is_turned != @was_reversed }

// Records of the drafts' members. Each parcel's label is what its numbers count from.
pub type Members = Queue<u32>

// The memory that it takes to lay these out, on top of their own: the homes, the tables of bins and
// regions, and the members that are being sorted.
pub fn bytes_for(chains: Draft, members: Members) -> Size {
  bytes_for_chains(chains.chains.size, chains.letter_count) + members.size_in_bytes() / 32
}

pub fn bytes_for_chains(count: Size, letter_count: Size) -> Size {
  home_bytes * count + letter_count.ceil_div(20)
}

// The letters stay in their chains. A member keeps its place on the chain that it joined, and is
// patched only as it's read. So neither takes more than it did when it was counted.
pub type Layout {
  drafts: Draft,
  pub readonly region_starts: List<Size> = [],
  // There's one for every chain, even those that were absorbed.
  homes: Paged<Home> = Paged<Home>.new(),
  // The chain that has each bin's first letter.
  first_chains: List<u32> = [],
  regions: Groups,
  has_numbers: Bool,
}

pub fn Layout.size_in_bytes(self) -> Size {
  @drafts.size_in_bytes()
    + bytes_for_chains(@homes.size, @drafts.letter_count)
    + @regions.size_in_bytes()
}

// Returns a stretch of the letters.
pub simd fn Layout.letters(self, start: Size, length: Size) -> Planes {
  var made = Planes(length), id = Int(@first_chains[start / bin_size]), done: Size = 0
  while done < length {
    chain = @drafts.chains.at(id)
    shift = start - @homes.at(id).place().offset
    if chain.span() > 0 and chain.end - shift > done {
      end = min(chain.end - shift, length)
      made.fill(done, end, position => chain.window(position + shift))
      done = end
    }

    id += 1
  }

  made
}

// This is enough records for any block.
const gathered_at_once = 2 << 20

// Returns some of a region's members, after `skipped` bytes of them, and the size of them all.
pub fn Layout.members_of(self, region: Size, skipped: Size) -> (Records, Size) {
  @regions.gather(region, skipped, gathered_at_once)
}

// `usable` is the memory for the layout.
pub fn Layout.new(
  take drafts: Draft,
  take joined: Members,
  has_numbers: Bool,
  usable: Int,
) -> Layout {
  var made = Layout { drafts, regions: Groups(has_numbers), has_numbers }, span: Size = 0
  made.first_chains.reserve_exact(made.drafts.letter_count.ceil_div(bin_size))
  for id in 0..made.drafts.chains.size {
    chain = made.drafts.chains.at(id)
    made.homes.push(Home.at(Place { chain: 0, offset: span - chain.start, is_reversed: false }))
    span += chain.span()
    made.first_chains.grow_to(span.ceil_div(bin_size), u32(id))
  }

  made.follow_merges()
  (region_starts, bins) = cut_regions(made.weigh(joined, made.first_chains.size))
  made.region_starts = region_starts
  made.sort(joined, bins, usable)
  made
}

// Where a chain's position 0 has ended up. Its members need the patches in this range, and unless
// it's empty, those that the chain `later` needs.
data Home { offset_and_strand: Int, first_patch: u32 = 0, end_patch: u32 = 0, later: u32 = 0 }

const home_bytes = 25

fn Home.at(place: Place) -> Home {
  Home { offset_and_strand: 2 * place.offset + Int(place.is_reversed) }
}

inline fn Home.place(self) -> Place {
  Place { chain: 0, offset: @offset_and_strand >> 1, is_reversed: @offset_and_strand & 1 == 1 }
}

// Going backward, the chain that a merge kept already has its home. The patches are moved to their
// positions in the layout.
fn Layout.follow_merges(edit self) {
  var end_patch = u32(@drafts.patches.size)
  for i in reverse 0..@drafts.merges.size {
    merge = @drafts.merges.at(i)
    moved = Place.unpack(merge.place)
    kept = @homes.at(moved.chain).place()
    first_patch = end_patch - merge.patch_count
    for k in first_patch..end_patch {
      edit patch = @drafts.patches.at(k)
      patch = Patch(kept.of_part(patch.position(), false).start(1), patch.change())
    }

    // An absorbed chain needs its own patches, and those of later merges that fall within it.
    span = merge.end - merge.start
    later = @next_patched(moved.chain, kept.of_part(merge.start, false).start(span), span)
    home = Home.at(kept.of_part(moved.offset, moved.is_reversed))
    @homes.at(merge.absorbed) = if merge.patch_count == 0 {
      Home { ..@homes.at(later), offset_and_strand: home.offset_and_strand }
    } else {
      Home { ..home, first_patch, end_patch, later: u32(later) }
    }

    end_patch = first_patch
  }
}

// Returns the first chain from this one on that has a patch within a stretch, or has no patches.
inline fn Layout.next_patched(self, first: Size, start: Int, length: Int) -> Size {
  var chain = first
  loop {
    home = @homes.at(chain)
    if home.first_patch == home.end_patch { return chain }
    for i in home.first_patch..home.end_patch {
      if start <= @drafts.patches.at(i).position() < start + length { return chain }
    }

    chain = home.later
  }
}

pub inline fn Layout.spot_of(self, head: Head) -> Spot {
  place = Place.unpack(head.place)
  home = @homes.at(place.chain).place()
  Spot {
    start: home.of_part(place.offset, place.is_reversed).start(head.length),
    is_turned: home.is_reversed,
    was_reversed: place.is_reversed,
  }
}

// Visits the patches that fall within a member, with their offsets along the chain that it joined.
pub inline fn Layout.each_patch(self, head: Head, spot: Spot, visit: fn(Size, Change)) {
  var home = @homes.at(Place.unpack(head.place).chain)
  while home.first_patch < home.end_patch {
    for i in home.first_patch..home.end_patch {
      patch = @drafts.patches.at(i)
      offset = patch.position() - spot.start
      if u64.wrap(offset) < head.length {
        visit(mirrored_if(spot.is_turned, offset, head.length), patch.change())
      }
    }

    home = @homes.at(home.later)
  }
}

// Returns a parcel's records, with their homes on the way to the cache.
inline fn Layout.fetch(self, members: Members, index: Size) -> Records {
  found = Records.stored(members.bytes_of(index), @has_numbers)
  found.each((_, record) => @homes.prefetch(Place.unpack(record.head.place).chain))
  found
}

// Returns how much of a block the members in each bin would fill.
fn Layout.weigh(self, members: Members, bin_count: Size) -> List<Int> {
  share_count = 8
  shares = parallel.filled_by(share_count, share => {
    var weights = List.filled(bin_count, 0)
    for index in share..members.count() by share_count {
      @fetch(members, index).each((_, record) => {
        weights[@spot_of(record.head).start / bin_size] += max(
          Int(record.head.length),
          block.max_letters.ceil_div(block.max_fragments),
        )
      })
    }

    weights
  })

  List.filled_by(bin_count, bin => shares.sum(weights => weights[bin]))
}

// The members are freed as they're sorted, so there's never a second copy of them all. `bins` has
// each bin's region.
fn Layout.sort(edit self, take members: Members, bins: [u32], usable: Int) {
  part_size = max(members.size_in_bytes() / 256, 1 << 18)

  // Sorting a part takes six times its size, and its last parcel may take it over `part_size`.
  for_work = memory.for_work(usable - @size_in_bytes() - members.size_in_bytes())
  parts_at_once = (for_work / (6 * (part_size + (1 << 19)))).clamp(1, 16)
  while members.count() > 0 {
    var cuts: List<Size> = [0]
    while cuts.size <= parts_at_once and cuts[cuts.size - 1] < members.count() {
      cuts.push(members.end_of_run(cuts[cuts.size - 1], part_size))
    }

    parts =
      parallel.filled_by(cuts.size - 1, i => @sorted_part(members, cuts[i], cuts[i + 1], bins))
    members.discard_first(cuts[cuts.size - 1])
    for part in parts { @regions.add(part) }
  }
}

simd fn Layout.sorted_part(self, members: Members, first: Size, end: Size, bins: [u32]) -> Grouped {
  sources = List.filled_by(end - first, i => {
    var found = @fetch(members, first + i)
    found.renumber(members.label(first + i))
    found
  })

  Grouped(sources, @region_starts.size, head => bins[@spot_of(head).start / bin_size])
}

// Returns where each region starts, and each bin's region.
fn cut_regions(weights: [Int]) -> (List<Size>, List<u32>) {
  var starts = List<Size>(), regions = List<u32>(), total = 0
  for bin, weight in weights {
    has_room = starts.last() is some(start)
      and bin * bin_size < start + max_region_span
      and total + weight <= block.max_letters
    if not has_room {
      starts.push(bin * bin_size)
      total = 0
    }

    total += weight
    regions.push(u32(starts.size - 1))
  }

  (starts, regions)
}
