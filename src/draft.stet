// The chains while they're being built.
//
// A chain's *draft* has each letter as the first fragment to cover it read it. The vote comes
// later, so a member can be kept as just its edits to the draft. A fragment can start a chain,
// lengthen one, or bridge two, which are then merged.
import parallel
import ./batch { Batch, Fragment }
import ./heap { Blocks }
import ./paged { Paged }
import ./planes { Planes, Window, window_size }
import ./records { Change, Edit, Edits }

// A chain's positions count from where its first fragment started, and stay within this of that.
const reach = 1 << 18

// Merges stop well short of that, so that the chains can still grow until they overlap.
const merge_reach = reach / 2

const chain_shift = 20
pub const max_chains = 1 << (records.place_bits - chain_shift)

// Where a sequence lies on a chain. It starts at `offset` and runs forward, or if it's reversed, it
// runs backward from there on the other strand.
pub data Place { chain: Size, offset: Int, is_reversed: Bool }

pub inline fn Place.packed(self) -> u64 {
  claim if @is_in_reach() and @chain < max_chains {
    Place.unpack(result) == self and result < 1 << records.place_bits
  }

  u64((@chain << chain_shift) + 2 * (@offset + reach) + Int(@is_reversed))
}

pub inline fn Place.unpack(bits: u64) -> Place {
  Place {
    chain: Int((bits >> chain_shift) % max_chains),
    offset: Int((bits >> 1) % (2 * reach)) - reach,
    is_reversed: bits & 1 == 1,
  }
}

pub inline fn Place.is_in_reach(self) -> Bool { -reach <= @offset < reach }

// The lowest position that a sequence of this length covers.
pub inline fn Place.start(self, length: Int) -> Int { @offset - length * Int(@is_reversed) }

// Given where a part lies in this sequence, returns where it lies on the chain.
pub inline fn Place.of_part(self, offset: Int, is_reversed: Bool) -> Place {
  Place {
    chain: @chain,
    offset: @offset + offset * (1 - 2 * Int(@is_reversed)),
    is_reversed: @is_reversed != is_reversed,
  }
}

// Given where this sequence lies in a larger one, returns where that lies on the chain.
pub inline fn Place.of_whole(self, offset: Int, is_reversed: Bool) -> Place {
  @of_part(offset * (2 * Int(is_reversed) - 1), is_reversed)
}

// The letters begin at the multiple of 8 before `start`, so a chain grows without shifting them.
pub data Chain { letters: Planes = Planes.empty(), start: i32 = 0, end: i32 = 0 }

pub inline fn Chain.origin(self) -> Int { Int(@start) & ~7 }
pub inline fn Chain.span(self) -> Int { Int(@end) - @start }
pub inline fn Chain.window(self, position: Int) -> Window { @letters.window(position - @origin()) }

pub inline fn Chain.prefetch(self, start: Int, length: Int) {
  @letters.prefetch(start - @origin(), start + length - @origin())
}

// How far the letters from `start` on are from the chain's nearer end. It's negative if they stick
// out.
pub inline fn Chain.margin(self, start: Int, length: Int) -> Int {
  min(start - @start, @end - start - length)
}

// How many of the letters from `start` on lie within the chain.
pub inline fn Chain.overlap(self, start: Int, length: Int) -> Int {
  min(start + length, Int(@end)) - max(start, Int(@start))
}

// Counts where the chain differs from some letters, as far as they overlap. `marks_at` is given
// each position and the chain's letters there.
inline fn Chain.count_marks(self, start: Int, end: Int, marks_at: fn(Int, Window) -> u64) -> Int {
  var count = 0
  high = min(end, Int(@end))
  for at in max(start, Int(@start))..high by window_size {
    count += (marks_at(at, @window(at)) & planes.first_letters(high - at)).count_ones()
  }

  count
}

// Counts the fragment's mismatches as far as it overlaps the chain, leaving out its Ns.
pub inline fn Chain.count_wrong(self, source: Batch, fragment: Fragment, place: Place) -> Int {
  start = place.start(fragment.length)
  shift = source.start_of(fragment, place.is_reversed) - start
  @count_marks(start, start + fragment.length, (at, letters) => {
    letters.differing(source.letters.window(at + shift))
      & ~planes.bits_at(source.unknowns, at + shift)
  })
}

// Lists how a fragment that lies within the chain differs from it, in the chain's direction.
// Returns false, and gives up, if that's more than `limit` edits.
pub inline fn Chain.find_edits(
  self,
  source: Batch,
  fragment: Fragment,
  place: Place,
  limit: Int,
  edit edits: Edits,
) -> Bool {
  start = place.start(fragment.length)
  from = source.start_of(fragment, place.is_reversed)
  edits.clear_for(fragment.length)
  for done in 0..Int(fragment.length) by window_size {
    changes = @window(start + done).changes(source.letters.window(from + done))
    unknowns = planes.bits_at(source.unknowns, from + done)
    marks = (changes.high | changes.low | unknowns) & planes.first_letters(fragment.length - done)
    if edits.count + marks.count_ones() > limit { return false }

    known = Window { high: changes.high & ~unknowns, low: changes.low & ~unknowns }
    edits.add_marked(marks, index => Edit(done + index, known.code_at(index)))
  }

  true
}

// The chain's letters at a position of another, on which it lies at `place`.
inline fn Chain.moved_window(self, place: Place, position: Int) -> Window {
  if not place.is_reversed { return @window(position - place.offset) }
  @window(place.offset - position - window_size).other_strand()
}

// A letter that a merge changed. The members that were compared with the old one have to be edited.
pub data Patch { bits: Int }

pub inline fn Patch.new(position: Int, change: Change) -> Patch {
  Patch { bits: 4 * position + change }
}

pub inline fn Patch.position(self) -> Int { @bits >> 2 }
pub inline fn Patch.change(self) -> Change { u8(@bits & 3) }

// The chain `absorbed` went to `place`. There it covers `start` to `end`, and has these patches.
pub data Merge { place: u64, absorbed: u32, start: i32, end: i32, patch_count: u32 }

// A chain's next version, and the place of the fragment that made it. The letters from `new_start`
// to `new_end` were in no chain before. Those two cross if merged chains overlapped.
pub data Growth {
  chain: Chain,
  place: Place,
  new_start: Int,
  new_end: Int,
  merge: Merge? = none,
  patches: List<Patch> = [],
}

// Returns the chain with room from `start` to `end`, and with the letters that the fragment adds.
inline fn Chain.widened(
  self,
  start: Int,
  end: Int,
  source: Batch,
  fragment: Fragment,
  place: Place,
) -> Growth {
  var wide = Chain { start: i32(min(start, Int(@start))), end: i32(max(end, Int(@end))) }
  wide.letters = Planes(wide.end - wide.origin())
  if @span() > 0 { wide.letters.copy_from(@origin() - wide.origin(), @letters) }

  first = place.start(fragment.length)
  shift = source.start_of(fragment, place.is_reversed) - first
  wide.fill_around(self, first, first + fragment.length, at => source.letters.window(at + shift))

  var growth = Growth { chain: wide, place, new_start: first, new_end: first + fragment.length }
  growth.exclude(@start, @end, fragment.length)
  growth
}

// Sets the letters from `start` to `end`, apart from those that `kept` covers.
inline fn Chain.fill_around(
  edit self,
  kept: Chain,
  start: Int,
  end: Int,
  window_at: fn(Int) -> Window,
) {
  origin = @origin()
  for (low, high) in [(start, min(end, Int(kept.start))), (max(start, Int(kept.end)), end)] {
    @letters.fill(low - origin, high - origin, at => window_at(at + origin))
  }
}

// Notes that an old chain lay from `start` to `end`. `length` is the fragment's.
fn Growth.exclude(edit self, start: Int, end: Int, length: Int) {
  if start <= @place.start(length) { @new_start = max(@new_start, end) }
  if end >= @place.start(length) + length { @new_end = min(@new_end, start) }
}

pub simd fn start_chain(id: Size, source: Batch, fragment: Fragment) -> Growth {
  Chain {}.widened(0, fragment.length, source, fragment, Place {
    chain: id,
    offset: 0,
    is_reversed: false,
  })
}

// A chain that's been absorbed is empty, and its entry in `homes` leads to where it went.
pub type Draft {
  pub readonly chains: Paged<Chain> = Paged<Chain>.new(),
  homes: Paged<u64> = Paged<u64>.new(),
  pub readonly merges: Paged<Merge> = Paged<Merge>.new(),
  pub patches: Paged<Patch> = Paged<Patch>.new(),
  pub readonly letter_count: Size = 0,
  letter_blocks: Blocks = Blocks.new(),
  // How many merges there were when `homes` last led straight to live chains, and a guess at the
  // extra steps that `follow` has taken since.
  shortened_at: Size = 0,
  detours: Size = 0,
}

pub fn Draft.new() -> Draft { Draft {} }

pub fn Draft.live_count(self) -> Size { @chains.size - @merges.size }

// What the drafts' lists take for a chain, apart from its letters, for a merge and for a patch.
pub const chain_bytes = 42
pub const merge_bytes = 25
pub const patch_bytes = 8

pub fn Draft.size_in_bytes(self) -> Size {
  chain_bytes * @chains.size
    + merge_bytes * @merges.size
    + patch_bytes * @patches.size
    + @letter_blocks.bytes
}

pub inline fn Draft.prefetch_home(self, place: Place) { @homes.prefetch(place.chain) }

// Returns the same place on the chain that has it now.
pub inline fn Draft.follow(self, place: Place) -> Place {
  var found = place, home = Place.unpack(@homes.at(place.chain))
  loop {
    found = home.of_part(found.offset, found.is_reversed)
    home = Place.unpack(@homes.at(found.chain))
    if home.chain == found.chain { return found }
  }
}

const homes_at_once = 1 << 16

// Makes `follow` take one step again, once its detours have cost as much as that will. `calls` is
// about how often it has been called since the last time that this was.
pub fn Draft.shorten_paths(edit self, calls: Size) {
  @detours += calls * (@merges.size - @shortened_at) / max(@live_count(), 1)
  if @detours <= @chains.size / 2 { return }
  @detours = 0
  for first in 0..@homes.size by homes_at_once {
    shortened = parallel.filled_by(min(@homes.size - first, homes_at_once), i => {
      @follow(Place.unpack(@homes.at(first + i))).packed()
    })

    for i, home in shortened { @homes.at(first + i) = home }
  }

  @shortened_at = @merges.size
}

// Returns the place at which more of a fragment overlaps its chain.
pub fn Draft.better(self, first: Place, second: Place, length: Size) -> Place {
  [first, second].max_by(place => @chains.at(place.chain).overlap(place.start(length), length))
    else first
}

// Lengthens a chain by a fragment that sticks out of it. Returns none if it can't be that long.
pub simd fn Draft.extend(self, source: Batch, fragment: Fragment, place: Place) -> Growth? {
  start = place.start(fragment.length)
  if start < -reach or start + fragment.length >= reach { return none }
  @chains.at(place.chain).widened(start, start + fragment.length, source, fragment, place)
}

// Merges the two chains that a fragment overlaps. The longer keeps its letters. Returns none if the
// result would be too long, or if they differ in more than `limit` letters.
pub simd fn Draft.bridge(
  self,
  source: Batch,
  fragment: Fragment,
  first: Place,
  second: Place,
  limit: Int,
) -> Growth? {
  require first.chain != second.chain

  is_first_longer = @chains.at(first.chain).span() >= @chains.at(second.chain).span()
  (place, other) = if is_first_longer { (first, second) } else { (second, first) }
  @absorb(@chains.at(place.chain), source, fragment, place, other, limit)
}

// A chain stops growing if it takes the bad end of a fragment. This merges such a chain into the
// one that has grown up to it, whose letters and the fragment's replace that end.
pub simd fn Draft.mend(
  self,
  source: Batch,
  fragment: Fragment,
  place: Place,
  spoiled: Place,
) -> Growth? {
  require place.chain != spoiled.chain

  longer = try @extend(source, fragment, place)
  merged = try @absorb(longer.chain, source, fragment, place, spoiled, fragment.length / 2)
  Growth { ..merged, new_start: longer.new_start, new_end: longer.new_end }
}

// `kept` is a version of the chain at `place`.
simd fn Draft.absorb(
  self,
  kept: Chain,
  source: Batch,
  fragment: Fragment,
  place: Place,
  other: Place,
  limit: Int,
) -> Growth? {
  absorbed = @chains.at(other.chain)
  moved = place.of_whole(other.offset, other.is_reversed)
  start = moved.of_part(absorbed.start, false).start(absorbed.span())
  end = start + absorbed.span()
  low = min(start, place.start(fragment.length))
  high = max(end, place.start(fragment.length) + fragment.length)
  if low < -merge_reach or high > merge_reach { return none }

  count = kept.count_marks(
    start,
    end,
    (at, letters) => letters.differing(absorbed.moved_window(moved, at)),
  )
  if count > limit { return none }

  var growth = kept.widened(low, high, source, fragment, place)
  growth.chain.fill_around(kept, start, end, at => absorbed.moved_window(moved, at))
  growth.exclude(start, end, fragment.length)
  growth.merge = Merge {
    absorbed: u32(other.chain),
    place: moved.packed(),
    start: i32(start),
    end: i32(end),
    patch_count: u32(count),
  }

  for position in max(start, Int(kept.start))..end {
    if growth.patches.size == count { break }
    change = kept.window(position).changes(absorbed.moved_window(moved, position)).code_at(0)
    if change != 0 { growth.patches.push(Patch(position, change)) }
  }

  growth
}

// Each growth has to be for different chains, as they are now. New chains come in the order of
// their ids. Returns the chains' old versions, so that any core can free them.
pub fn Draft.apply(edit self, edit growths: [Growth]) -> List<Chain> {
  var outdated = List<Chain>()
  for growth in growths {
    @chains.prefetch(growth.place.chain)
    if growth.merge is some(merge) { @chains.prefetch(merge.absorbed) }
  }

  for edit growth in growths {
    id = growth.place.chain
    @letter_count += growth.chain.span()
    @letter_blocks.add(growth.chain.letters.size_in_bytes())
    grown = replace(edit growth.chain, Chain {})
    if id == @chains.size {
      @chains.push(grown)
      @homes.push(growth.place.packed())
    } else {
      outdated.push(replace(edit @chains.at(id), grown))
    }

    if growth.merge is some(merge) {
      outdated.push(replace(edit @chains.at(merge.absorbed), Chain {}))
      @homes.at(merge.absorbed) = merge.place
      @merges.push(merge)
      for patch in growth.patches { @patches.push(patch) }
    }
  }

  @letter_count -= outdated.sum(chain => chain.span())
  outdated
}

// Counts the old versions as freed. That comes last in a round, since all its new ones came first.
pub fn Draft.forget(edit self, outdated: [Chain]) {
  for chain in outdated { @letter_blocks.remove(chain.letters.size_in_bytes()) }
}
