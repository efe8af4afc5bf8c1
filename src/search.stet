// Finds the chains that a batch's fragments overlap. This only reads the chains, so every core can
// search at once.
//
// A fragment hashes a seed at one end, then one at the other, and then a few between. Most have
// found their place by then. The rest look up all their seeds.
//
// A lookup is four cache misses, each of which needs the one before. So each step is done for many
// fragments before the next is, after a short loop that prefetches what it will read.
import ./batch { Batch, Fragment, copies_in }
import ./block { Settings }
import ./draft { Draft, Place }
import ./index { Index }
import ./memory
import ./planes { window_size }
import ./records { Edits, Head, Records }
import ./sampling { Key }

// A fragment that would change the chains: it overlaps none, or it sticks out of one or two. If
// it doesn't fit the end of the second, that end needs mending.
pub type Wish = start | extend(Place) | bridge(Place, Place) | mend(Place, spoiled: Place)

pub inline fn Wish.each_place(self, visit: fn(Place)) {
  match self {
    :start => {}
    :extend(place) => visit(place)
    :bridge(first, second) | :mend(first, second) => for place in [first, second] { visit(place) }
  }
}

// `gain` is how many letters it would add, and `hashes` is where its new seeds are in the findings'
// list.
pub data Request { fragment: Fragment, wish: Wish, gain: Size, hashes: (u32, u32) }

// Members lie wholly within a chain. Misfits can join none, and have too little that's new to start
// one.
pub data Findings {
  members: Records,
  requests: List<Request> = [],
  hashes: List<u32> = [],
  misfits: List<Fragment> = [],
}

pub spec fn copies_asking(requests: [Request], number: Int) -> Int {
  requests.count(request => request.fragment.number == number)
}

pub spec fn Findings.copies(self, number: Int) -> Int {
  @members.copies(number) + copies_asking(@requests, number) + copies_in(@misfits, number)
}

// The seed at `offset` in one of the batch's fragments. As the lookup goes on, `value` is its hash,
// then its slot in the index, and then the fragment's packed place.
data Probe { value: u64 = 0, fragment: u32 = 0, offset: u16 = 0, is_reversed: Bool = false }

type Searcher { source: read Batch, chains: read Draft, seeds: read Index, settings: Settings }

// How many of the batch's fragments at these indexes have this number.
spec fn copies_at(source: Batch, indexes: [u32], number: Int) -> Int {
  indexes.count(index => index < source.fragments.size and source.fragments[index].number == number)
}

spec fn indexes_of(probes: [Probe]) -> List<u32> { probes.map(probe => probe.fragment) }

const fragments_at_once = 256
const probes_at_once = 256

// Where a fragment's first few seeds are, in eighths of its length.
const quick_eighths = [0, 7, 4, 2, 6]

// A long fragment tries only about this many seeds at each end.
const max_seeds_per_end = 48

pub fn search(source: Batch, chains: Draft, seeds: Index, settings: Settings) -> Findings {
  // Each fragment becomes just one of a member, a request and a misfit.
  claim every number: Int { result.copies(number) == copies_in(source.fragments, number) }

  searcher = Searcher { source, chains, seeds, settings }
  var found = Findings { members: Records(settings.is_ordered) }, unplaced = List<u32>()
  seedless_count = source.fragments.count(fragment => fragment.length < sampling.length)
  found.misfits.reserve_exact(seedless_count)
  found.members.expect_about(source.fragments.size - seedless_count)
  for first in 0..source.fragments.size by fragments_at_once {
    invariant every number: Int {
      found.copies(number) + copies_at(source, unplaced, number)
        == copies_in(source.fragments[..min(first, source.fragments.size)], number)
    }

    var pending = List<u32>()
    pending.reserve_exact(fragments_at_once)
    for i, fragment in source.fragments[first..].first_items(fragments_at_once) {
      invariant every number: Int {
        found.copies(number)
            + copies_at(source, unplaced, number)
            + copies_at(source, pending, number)
          == copies_in(source.fragments[..first + i], number)
      }

      if fragment.length < sampling.length {
        found.misfits.push(fragment)
      } else {
        pending.push(u32(first + i))
      }
    }

    for eighths in quick_eighths {
      var probes = searcher.look_up_one_seed(edit pending, eighths)
      searcher.locate(edit probes)
      searcher.add_members(probes, edit found, edit unplaced)
    }

    unplaced.append(pending)
  }

  var rest = unplaced[..]
  while not rest.is_empty() {
    invariant every number: Int {
      found.copies(number) + copies_at(source, rest, number) == copies_in(source.fragments, number)
    }

    rest = rest[searcher.search_fully(rest, edit found)..]
  }

  found
}

inline fn Searcher.probe(self, which: u32, start: Int, position: Int) -> Probe {
  key = sampling.key_at(@source.letters, position)
  Probe {
    value: key.hash,
    fragment: which,
    offset: u16(position - start),
    is_reversed: key.is_reversed,
  }
}

// Returns the probes that found a seed with just one place, and takes those out of `pending`.
simd fn Searcher.look_up_one_seed(self, edit pending: List<u32>, eighths: Int) -> List<Probe> {
  claim every number: Int {
    copies_at(@source, pending, number) + copies_at(@source, indexes_of(result), number)
      == copies_at(@source, old pending, number)
  }

  var probes = List.filled(pending.size, Probe {})
  for i, which in pending {
    invariant probes.size == pending.size
      and every done in 0..i { probes[done].fragment == pending[done] }

    fragment = @source.fragments[which]
    last = fragment.length - Int(sampling.length)
    position = sampling.seed_near(
      @source.letters,
      fragment.start + last * eighths / 8,
      fragment.start + last,
      @seeds.rarity,
    )
    probes[i] = @probe(which, fragment.start, position)
    @seeds.prefetch(probes[i].value)
  }

  var hits = 0
  for i in 0..probes.size {
    invariant 0 <= hits <= i and probes.size == pending.size == old pending.size
    invariant every later in i..probes.size { probes[later].fragment == (old pending)[later] }
    invariant every number: Int {
      copies_at(@source, pending[..i - hits], number)
          + copies_at(@source, indexes_of(probes[..hits]), number)
        == copies_at(@source, (old pending)[..i], number)
    }

    probe = probes[i]
    slot = @seeds.find(probe.value)
    probes[hits] = Probe { ..probe, value: slot }
    pending[i - hits] = probe.fragment
    hits += Int((slot != 0) & (not index.is_repeated(slot)))
  }

  pending.truncate(probes.size - hits)
  probes.truncate(hits)
  probes
}

const nowhere = u64.max_value()

// Turns each probe's slot into its fragment's place, or into nowhere if that's out of reach.
simd fn Searcher.locate(self, edit probes: [Probe]) {
  claim indexes_of(probes) == indexes_of(old probes)

  for probe in probes { @chains.prefetch_home(Place.unpack(probe.value)) }
  for edit probe in probes {
    place = probe.whole(@chains.follow(Place.unpack(probe.value)))
    @chains.chains.prefetch(place.chain)
    probe.value = if place.is_in_reach() { place.packed() } else { nowhere }
  }
}

inline fn Probe.key(self) -> Key { Key { hash: @value, is_reversed: @is_reversed } }

// Where the fragment lies, given where its seed does.
inline fn Probe.whole(self, seed: Place) -> Place {
  seed.of_whole(@key().offset(@offset), @is_reversed)
}

inline fn Searcher.prefetch_letters(self, probe: Probe) {
  if probe.value == nowhere { return }
  place = Place.unpack(probe.value)
  length = @source.fragments[probe.fragment].length
  @chains.chains.at(place.chain).prefetch(place.start(length), length)
}

simd fn Searcher.add_members(
  self,
  located: [Probe],
  edit found: Findings,
  edit unplaced: List<u32>,
) {
  claim every number: Int {
    found.copies(number) + copies_at(@source, unplaced, number)
      == (old found).copies(number)
        + copies_at(@source, old unplaced, number)
        + copies_at(@source, indexes_of(located), number)
  }

  for probe in located { @prefetch_letters(probe) }

  var edits = Edits.new()
  for i, probe in located {
    invariant every number: Int {
      found.copies(number) + copies_at(@source, unplaced, number)
        == (old found).copies(number)
          + copies_at(@source, old unplaced, number)
          + copies_at(@source, indexes_of(located[..i]), number)
    }

    fragment = @source.fragments[probe.fragment]
    if probe.value != nowhere {
      if @add_member(fragment, probe.value, edit found.members, edit edits) { continue }

      // Near a chain's end, it may still fit the next chain.
      if @has_bad_end(fragment, Place.unpack(probe.value), fragment.length / 2) {
        found.misfits.push(fragment)
        continue
      }
    }

    unplaced.push(probe.fragment)
  }
}

// Returns false unless the fragment lies within the chain there, and fits it.
inline fn Searcher.add_member(
  self,
  fragment: Fragment,
  packed: u64,
  edit members: Records,
  edit edits: Edits,
) -> Bool {
  claim members.added
    == if result { old members.added + [fragment.number] } else { old members.added }

  place = Place.unpack(packed)
  chain = @chains.chains.at(place.chain)
  is_member = chain.margin(place.start(fragment.length), fragment.length) >= 0
    and chain.find_edits(@source, fragment, place, edit_limit(fragment, @settings), edit edits)
  if is_member {
    members.add(Head { place: packed, length: fragment.length, number: fragment.number }, edits)
  }

  is_member
}

// A draft has errors of its own, so a low mismatch limit would turn away fragments that are within
// it of the consensus. It's applied after the vote, when they join the chain that's stored.
const min_edit_limit = 8

// A member's record also has to fit in the memory that's set aside for the fragment.
pub inline fn edit_limit(fragment: Fragment, settings: Settings) -> Int {
  min(
    max(Int(settings.mismatch_limit), min_edit_limit),
    records.edits_within(memory.least_bytes_for(fragment.length), fragment.length),
  )
}

// Counts the mismatches in a few of a fragment's letters, from an offset along the chain.
inline fn Searcher.mismatches_at(
  self,
  fragment: Fragment,
  place: Place,
  offset: Int,
  count: Size,
) -> Int {
  letters = @source.letters.window(@source.start_of(fragment, place.is_reversed) + offset)
  drafted = @chains.chains.at(place.chain).window(place.start(fragment.length) + offset)
  (drafted.differing(letters) & planes.first_letters(count)).count_ones()
}

// These two are about a fragment that doesn't fit a place, though one of its ends does. Within
// a chain, it's the fragment whose other end is bad, and it won't fit anywhere else.
inline fn Searcher.has_bad_end(self, fragment: Fragment, place: Place, margin: Size) -> Bool {
  length = Int(fragment.length)
  length >= 2 * window_size
    and @chains.chains.at(place.chain).margin(place.start(length), length) >= margin
    and [0, length - window_size].any(
      offset => @mismatches_at(fragment, place, offset, window_size) <= 2
    )
}

// If the chain ends within the fragment, it's probably the chain's end that's bad.
inline fn Searcher.meets_bad_end(self, fragment: Fragment, place: Place) -> Bool {
  chain = @chains.chains.at(place.chain)
  start = place.start(fragment.length)
  if (start < chain.start) == (start + fragment.length > chain.end) { return false }
  offset = if start < chain.start { fragment.length - sampling.length } else { 0 }
  @mismatches_at(fragment, place, offset, sampling.length) == 0
}

// What all of a fragment's seeds found. Its leads are probes, each for another place than the last.
data Survey { fragment: Fragment, leads: (u32, u32), hashes: (u32, u32), is_new: Bool }

// Deals with as many of the first fragments as it can look up at once, and returns how many.
simd fn Searcher.search_fully(self, unplaced: [u32], edit found: Findings) -> Size {
  claim result <= unplaced.size and every number: Int {
    found.copies(number)
      == (old found).copies(number) + copies_at(@source, unplaced[..result], number)
  }

  var probes = List<Probe>(), ends = List<Size>()
  probes.reserve(2 * probes_at_once)
  for which in unplaced {
    @add_all_probes(which, edit probes)
    ends.push(probes.size)
    if max(probes.size, ends.size) >= probes_at_once { break }
  }

  slots = @look_up_all(edit probes)
  var leads = List<Probe>(), surveys = List<Survey>(), start: Size = 0
  for i, end in ends {
    invariant surveys.size == i <= unplaced.size
    invariant every done in 0..i {
      unplaced[done] < @source.fragments.size
        and surveys[done].fragment == @source.fragments[unplaced[done]]
    }

    fragment = @source.fragments[unplaced[i]]
    surveys.push(
      survey(fragment, probes[start..end], slots[start..end], edit leads, edit found.hashes)
    )
    start = end
  }

  @locate(edit leads)
  for lead in leads { @prefetch_letters(lead) }

  var edits = Edits.new()
  for i, next in surveys {
    invariant every number: Int {
      found.copies(number) == (old found).copies(number) + copies_at(@source, unplaced[..i], number)
    }

    @decide(next, leads[next.leads.0..next.leads.1], edit found, edit edits)
  }

  surveys.size
}

inline fn Searcher.add_all_probes(self, which: u32, edit probes: List<Probe>) {
  fragment = @source.fragments[which]
  (start, end) = (Int(fragment.start), Int(fragment.start) + fragment.length)
  reach = max_seeds_per_end << @seeds.rarity
  is_long = fragment.length > 2 * (reach + sampling.length)
  cut = if is_long {
    (start + reach + sampling.length, end - reach - sampling.length)
  } else {
    (end, end)
  }

  for (low, high) in [(start, cut.0), (cut.1, end)] {
    sampling.each_seed_of(@source.letters, low, high, @seeds.rarity, position => {
      probe = @probe(which, start, position)
      @seeds.prefetch(probe.value)
      probes.push(probe)
    })
  }
}

// Returns each probe's slot. A repeated seed is looked up again with its flanks, if it has them,
// and its probe gets that hash.
simd fn Searcher.look_up_all(self, edit probes: [Probe]) -> List<u64> {
  var slots = List.filled(probes.size, u64(0)), repeated = List<Size>()
  for i, edit probe in probes {
    slots[i] = @seeds.find(probe.value)
    if not index.is_repeated(slots[i]) { continue }

    fragment = @source.fragments[probe.fragment]
    if sampling.has_flanks(probe.offset, 0, fragment.length) {
      probe.value =
        index.long_hash(@source.letters, Int(fragment.start) + probe.offset, probe.key())
      @seeds.prefetch(probe.value)
      repeated.push(i)
    }
  }

  for i in repeated { slots[i] = @seeds.find(probes[i].value) }
  slots
}

inline fn survey(
  fragment: Fragment,
  probes: [Probe],
  slots: [u64],
  edit leads: List<Probe>,
  edit new_hashes: List<u32>,
) -> Survey {
  (first_lead, first_hash) = (leads.size, new_hashes.size)
  var known = 0, last: Place? = none
  for i, probe in probes {
    if slots[i] == 0 {
      new_hashes.push(u32(probe.value >> 32))
    } else if not index.is_repeated(slots[i]) {
      known += 1
      place = probe.whole(Place.unpack(slots[i]))
      if last != place { leads.push(Probe { ..probe, value: slots[i] }) }
      last = place
    }
  }

  // As a last resort, it may be close enough to the first copy of a repeat.
  is_new = new_hashes.size - first_hash > known
  if not is_new and slots.find_where(slot => index.is_repeated(slot)) is some(i) {
    leads.push(Probe { ..probes[i], value: slots[i] })
  }

  Survey {
    fragment,
    leads: (u32(first_lead), u32(leads.size)),
    hashes: (u32(first_hash), u32(new_hashes.size)),
    is_new,
  }
}

inline fn Searcher.decide(
  self,
  surveyed: Survey,
  leads: [Probe],
  edit found: Findings,
  edit edits: Edits,
) {
  claim every number: Int {
    found.copies(number) == (old found).copies(number) + Int(surveyed.fragment.number == number)
  }

  fragment = surveyed.fragment
  length = Int(fragment.length)
  limit = edit_limit(fragment, @settings)
  if @source.count_unknowns(fragment.start, fragment.start + length) > limit {
    return found.misfits.push(fragment)
  }

  var wish = Wish.start
  var gain = length
  var spoiled: Place? = none
  var last = nowhere
  var is_new = surveyed.is_new
  for lead in leads {
    invariant found.members.added == old found.members.added

    if replace(edit last, lead.value) == lead.value or lead.value == nowhere { continue }
    if wish is :start and @add_member(fragment, lead.value, edit found.members, edit edits) {
      return
    }

    // A short overlap is allowed only its share of the mismatches.
    place = Place.unpack(lead.value)
    chain = @chains.chains.at(place.chain)
    overlap = chain.overlap(place.start(length), length)
    if (chain.count_wrong(@source, fragment, place) - 1) * length >= limit * overlap {
      if @meets_bad_end(fragment, place) { spoiled = place }
      if @has_bad_end(fragment, place, 0) { is_new = false }
    } else if wish is :start {
      (wish, gain) = (:extend(place), length - overlap)
    } else if wish is :extend(first) and first.chain != place.chain {
      (wish, gain) = (:bridge(first, place), max(gain - overlap, 0))
      break
    }
  }

  if wish is :extend(place) and spoiled is some(other) and other.chain != place.chain {
    wish = :mend(place, other)
  }

  if wish is :start and not is_new { return found.misfits.push(fragment) }
  found.requests.push(Request { fragment, wish, gain, hashes: surveyed.hashes })
}
