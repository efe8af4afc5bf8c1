// Finds the chains that a batch's fragments overlap. This only reads the chains, so every core can
// search at once.
//
// A fragment hashes a seed at one end, then one at the other, and so on inward until it has found
// its place. Most need only the first. A lookup is four cache misses, each of which needs the one
// before, so each step is done for the whole batch before the next is, and prefetches what that
// will read.
import ./batch { Batch, Fragment }
import ./block { Settings }
import ./draft { Draft, Place }
import ./index { Index }
import ./memory
import ./records { Edits, Head, Records }
import ./sampling { Key }
import ./planes

// A fragment that would change the chains: it overlaps none, or it sticks out of one or two. If
// it doesn't fit the end of the second, that end needs mending.
pub type Wish = start | extend(Place) | bridge(Place, Place) | mend(Place, spoiled: Place)

// `gain` is how many letters it would add, and `hashes` is where its new seeds are in the findings'
// list.
pub data Request { fragment: Fragment, wish: Wish, gain: Size, hashes: (u32, u32) }

// Members lie wholly within a chain. Misfits can join none, and have too little that's new to start
// one.
pub data Findings {
  members: Records,
  requests: List<Request> = [],
  hashes: List<u32> = [],
  misfits: List<Fragment> = [],
  letter_count: Size = 0,
}

// A long fragment has too many seeds to try them all.
const max_lookups = 96

const nowhere = u64.max_value()

// One fragment's search. The seeds from `low` to `high` in the batch are still to be tried.
data Search {
  fragment: Fragment,
  low: i32,
  high: i32,
  // The seed that's being looked up.
  position: i32 = -1,
  hash: u64 = 0,
  is_reversed: Bool = false,
  is_retry: Bool = false,
  repeat_position: i32 = -1,
  step: Step = :next_seed,
  // How many of its seeds were in no chain, less four for each that was.
  novelty: i16 = 0,
  // These are packed places: one where it fits but sticks out, and the last where it didn't fit.
  anchor: u64 = nowhere,
  refused: u64 = nowhere,
}

inline fn Search.new(fragment: Fragment) -> Search {
  high = Int(fragment.start) + fragment.length - sampling.length + 1
  Search { fragment, low: i32(fragment.start), high: i32(high) }
}

type Step = next_seed | long_hash | finished

// A place to try. It's the seed's at first, and then the fragment's.
data Lead { search: u32, length: u16, place: u64 }

// Puts the bridges first and then the largest gains, since a chain takes one change at a time.
pub simd fn search(source: Batch, chains: Draft, seeds: Index, settings: Settings) -> Findings {
  var found = Findings { members: Records(settings.is_ordered) }
  var searches = List<Search>(), leads = List<Lead>(), edits = Edits.new()
  for fragments in source.fragments.chunks(1024) {
    for fragment in fragments {
      searches.push(Search(fragment))
      found.letter_count += fragment.length
    }

    for turn in 0..=max_lookups {
      if searches.is_empty() { break }
      var kept = 0
      for i in 0..searches.size {
        var next = searches[i]
        if turn == max_lookups or not next.choose_seed(source, seeds, turn % 2 == 1) {
          found.conclude(next, source, chains, seeds, settings)
          continue
        }

        searches[kept] = next
        kept += 1
      }

      searches.truncate(kept)
      find_leads(edit searches, chains, seeds, edit leads)
      found.try_leads(edit searches, leads, source, chains, settings, edit edits)
      drop_finished(edit searches)
    }
  }

  found.requests.sort_by_int(request => if request.wish is :bridge(_, _) {
    0
  } else {
    u64(request.gain).leading_zeros()
  })

  found
}

// Returns false if there's no seed left.
inline fn Search.choose_seed(edit self, source: Batch, seeds: Index, is_from_end: Bool) -> Bool {
  @is_retry = @step is :long_hash
  @step = :next_seed
  if @is_retry {
    @hash =
      index.long_hash(source.letters, @position, Key { hash: @hash, is_reversed: @is_reversed })
    return true
  }

  next = if is_from_end {
    sampling.last_seed(source.letters, @low, @high, seeds.rarity)
  } else {
    sampling.first_seed(source.letters, @low, @high, seeds.rarity)
  }

  if next is some(position) {
    @position = i32(position)
    if is_from_end { @high = @position } else { @low = @position + 1 }
  } else if @repeat_position >= 0 and @anchor == nowhere {
    // As a last resort, it may be close enough to the first copy of a repeat.
    (@position, @is_retry) = (replace(edit @repeat_position, -1), true)
  } else {
    // As in `sampling.each_seed_of`, the first seed stands in if the sample has none.
    if @position >= 0 or @low >= @high { return false }
    (@position, @high) = (@low, @low)
  }

  key = sampling.key_at(source.letters, @position)
  (@hash, @is_reversed) = (key.hash, key.is_reversed)
  true
}

simd fn find_leads(edit searches: [Search], chains: Draft, seeds: Index, edit leads: List<Lead>) {
  leads.grow_to(searches.size, Lead { search: 0, length: 0, place: 0 })
  for next in searches { seeds.prefetch(next.hash) }

  var count = 0
  for i, edit next in searches {
    slot = seeds.find(next.hash)
    if index.is_repeated(slot) and not next.is_retry {
      if has_flanks(next.fragment, next.position) { next.step = :long_hash }
      next.repeat_position = next.position
      continue
    }

    leads[count] = Lead { search: u32(i), length: next.fragment.length, place: slot }
    count += Int(slot != 0)
    next.novelty += 1 - 5 * i16(slot != 0)
  }

  for lead in leads[..count] { chains.prefetch_home(Place.unpack(lead.place)) }

  var kept = 0
  for i in 0..count {
    lead = leads[i]
    next = searches[lead.search]
    key = Key { hash: next.hash, is_reversed: next.is_reversed }
    place = chains.follow(Place.unpack(lead.place))
      .of_whole(key.offset(Int(next.position) - next.fragment.start), key.is_reversed)
    if not place.is_in_reach() { continue }
    leads[kept] = Lead { ..lead, place: place.packed() }
    kept += Int((place.packed() != next.anchor) & (place.packed() != next.refused))
  }

  leads.truncate(kept)
  for lead in leads { chains.chains.prefetch(Place.unpack(lead.place).chain) }
  for lead in leads {
    place = Place.unpack(lead.place)
    chains.chains[place.chain].prefetch(place.start(lead.length), lead.length)
  }
}

simd fn Findings.try_leads(
  edit self,
  edit searches: [Search],
  leads: [Lead],
  source: Batch,
  chains: Draft,
  settings: Settings,
  edit edits: Edits,
) {
  for lead in leads {
    edit next = searches[lead.search]
    fragment = next.fragment
    place = Place.unpack(lead.place)
    chain = chains.chains[place.chain]
    limit = edit_limit(fragment, settings)
    overlap = chain.overlap(place.start(fragment.length), fragment.length)
    if overlap == fragment.length and next.anchor == nowhere {
      if chain.find_edits(source, fragment, place, limit, edit edits) {
        @members.add(
          Head { place: lead.place, length: fragment.length, number: source.number_of(fragment) },
          edits,
        )
        next.step = :finished
        continue
      }
    } else if chain.count_wrong(source, fragment, place)
        <= (limit * overlap).ceil_div(fragment.length) {
      // A short overlap is allowed only its share of the mismatches.
      if next.anchor == nowhere {
        next.anchor_at(place, chain)
        continue
      }

      anchor = Place.unpack(next.anchor)
      if anchor.chain != place.chain {
        gain = max(next.overhang(chains) - overlap, 0)
        @requests.push(Request { fragment, wish: :bridge(anchor, place), gain, hashes: (0, 0) })
        next.step = :finished
        continue
      }
    }

    next.refused = lead.place
  }
}

// From now on, only the seeds that stick out of this chain can find something new.
inline fn Search.anchor_at(edit self, place: Place, chain: draft.Chain) {
  @anchor = place.packed()
  start = place.start(@fragment.length)
  var before = chain.start - start, after = start + @fragment.length - chain.end
  if place.is_reversed { swap(edit before, edit after) }
  if before <= 0 {
    @low = max(@low, i32(Int(@fragment.start) + @fragment.length - after - sampling.length + 1))
  }

  if after <= 0 { @high = min(@high, i32(@fragment.start + before)) }
}

inline fn Search.overhang(self, chains: Draft) -> Int {
  anchor = Place.unpack(@anchor)
  @fragment.length
    - chains.chains[anchor.chain].overlap(anchor.start(@fragment.length), @fragment.length)
}

inline fn has_flanks(fragment: Fragment, position: Int) -> Bool {
  sampling.flank
    <= position - fragment.start
    <= Int(fragment.length) - sampling.length - sampling.flank
}

inline fn drop_finished(edit searches: List<Search>) {
  var kept = 0
  for i in 0..searches.size {
    next = searches[i]
    searches[kept] = next
    kept += Int(next.step is not :finished)
  }

  searches.truncate(kept)
}

// Decides what's to become of a fragment that has no seed left to try.
simd fn Findings.conclude(
  edit self,
  ended: Search,
  source: Batch,
  chains: Draft,
  seeds: Index,
  settings: Settings,
) {
  fragment = ended.fragment
  (start, end) = (Int(fragment.start), Int(fragment.start) + fragment.length)
  if source.count_unknowns(start, end) > edit_limit(fragment, settings)
      or (ended.anchor == nowhere and ended.novelty <= 0) {
    return @misfits.push(fragment)
  }

  first = u32(@hashes.size)
  var wish = Wish.start, gain = Int(fragment.length)
  if ended.anchor == nowhere {
    sampling.each_seed_of(
      source.letters,
      start,
      end,
      seeds.rarity,
      at => @note_seed(source, fragment, at, seeds),
    )
  } else {
    anchor = Place.unpack(ended.anchor)
    (wish, gain) = (:extend(anchor), ended.overhang(chains))
    refused = Place.unpack(ended.refused)
    if ended.refused != nowhere
        and refused.chain != anchor.chain
        and has_bad_end(chains.chains[refused.chain], source, fragment, refused) {
      wish = :mend(anchor, refused)
    }

    var outside = Search(fragment)
    outside.anchor_at(anchor, chains.chains[anchor.chain])
    sampling.each_seed(
      source.letters,
      outside.low,
      outside.high,
      seeds.rarity,
      at => @note_seed(source, fragment, at, seeds),
    )
  }

  @requests.push(Request { fragment, wish, gain, hashes: (first, u32(@hashes.size)) })
}

// Whether the chain ends within a fragment that doesn't fit it, though the two start out the same.
inline fn has_bad_end(chain: draft.Chain, source: Batch, fragment: Fragment, place: Place) -> Bool {
  start = place.start(fragment.length)
  if (start < chain.start) == (start + fragment.length > chain.end) { return false }

  offset = if start < chain.start { fragment.length - sampling.length } else { 0 }
  letters = source.letters.window(source.start_of(fragment, place.is_reversed) + offset)
  chain.window(start + offset).differing(letters) & planes.first_letters(sampling.length) == 0
}

inline fn Findings.note_seed(
  edit self,
  source: Batch,
  fragment: Fragment,
  position: Int,
  seeds: Index,
) {
  key = sampling.key_at(source.letters, position)
  var hash = key.hash, slot = seeds.find(hash)
  if index.is_repeated(slot) and has_flanks(fragment, position) {
    hash = index.long_hash(source.letters, position, key)
    slot = seeds.find(hash)
  }

  if slot == 0 { @hashes.push(u32(hash >> 32)) }
}

// A member's record has to fit in the memory that's set aside for the fragment.
pub inline fn edit_limit(fragment: Fragment, settings: Settings) -> Int {
  min(
    Int(settings.mismatch_limit),
    records.edits_within(memory.least_bytes_for(fragment.length), fragment.length),
  )
}
