// One round of chaining, in which each batch of fragments is a job.
//
// All cores search. One then decides which requests to grant, so that no chain gets two changes,
// and all cores make those. So the chains don't depend on the number of cores.
import ./batch { Batch, Fragment, Shelf, copies_in }
import ./block { Settings }
import ./draft { Draft, Growth }
import ./heap
import ./index { Index, Seeds }
import ./layout
import ./planes
import ./records { Edits, Head, Records }
import ./sampling { Rarity }
import ./search { Request, Wish, copies_asking }

// A fragment that has lost this many rounds to others becomes a loner.
pub const max_tries = 24

// What has become of some fragments. Their numbers count from `first_number`.
pub data Outcome {
  members: Records = Records(false),
  misfits: Shelf = Shelf {},
  postponed: Shelf = Shelf {},
  tries: Size = 0,
  first_number: Size = 0,
}

// How many of the fragments have this number, before `first_number` is added.
pub spec fn Outcome.copies(self, number: Int) -> Int {
  @members.copies(number) + @misfits.copies(number) + @postponed.copies(number)
}

pub type Job {
  pub searched: Outcome,
  pub readonly fragment_count: Size,
  pub readonly letter_count: Size,
  // This has only the fragments that made requests.
  source: Batch = Batch(0),
  pub readonly requests: List<Request> = [],
  costs: List<Cost> = [],
  hashes: List<u32> = [],
  // What those fragments take on a shelf.
  pub readonly shelved_bytes: Size = 0,
  // Those that start a chain get the ids from `first_id` on.
  is_granted: List<Bool> = [],
  first_id: Size = 0,
}

pub spec fn Job.copies(self, number: Int) -> Int {
  @searched.copies(number) + copies_asking(@requests, number)
}

// The job has each fragment of the batch, once.
pub spec fn Job.is_for(self, source: Batch) -> Bool {
  @searched.first_number == 0
    and every number: Int { @copies(number) == copies_in(source.fragments, number) }
}

// The most that a request takes if it's granted: from then on, and besides that until the round
// ends.
data Cost { lasting: u32, passing: u32 }

// A growth, and the chains that it outdates.
const growth_bytes = 256

fn Cost.of(request: Request, chains: Draft, settings: Settings, rarity: Rarity) -> Cost {
  limit = search.edit_limit(request.fragment, settings)
  length = Int(request.fragment.length)
  var span = length
  request.wish.each_place(place => { span += chains.chains.at(place.chain).span() })
  listed = match request.wish {
    :start => draft.chain_bytes
    :extend(_) => 0
    :bridge(_, _) => draft.merge_bytes + draft.patch_bytes * 2 * limit
    :mend(_, _) => draft.merge_bytes + draft.patch_bytes * (length / 2)
  }

  // The old versions of its chains stay until the round ends, and then leave gaps.
  lists = listed + records.most_bytes(limit)
  letters = heap.block_size(planes.bytes_for(span + 7))
    + layout.bytes_for_chains(Int(request.wish is :start), request.gain)
  Cost {
    lasting: u32(lists + letters),
    passing: u32(
      growth_bytes + 2 * lists + index.seed_bytes * index.most_seeds(request.gain, rarity)
    ),
  }
}

// Puts all of the fragments off until a later round.
pub fn Job.postponing(source: Batch) -> Job {
  claim result.is_for(source) and result.requests.is_empty()

  postponed = Shelf(source, source.fragments)
  Job {
    searched: Outcome { postponed },
    fragment_count: postponed.label.count,
    letter_count: postponed.label.letter_count,
  }
}

// The batch is finished with here, while it's still in this core's cache.
pub fn Job.new(source: Batch, chains: Draft, seeds: Index, settings: Settings) -> Job {
  claim result.is_for(source)

  var found = search.search(source, chains, seeds, settings)
  found.members.trim()
  found.hashes.shrink_to_fit()

  // Fragments take the least room on a shelf when they're in order.
  found.requests.sort_by_int(request => request.fragment.number)
  spec in_order = found.requests
  shelved = Shelf(source, found.requests.map(request => request.fragment))
  asking = shelved.batch()
  for i, edit request in found.requests { request.fragment = asking.fragments[i] }
  prove every number: Int {
    copies_asking(found.requests, number) == copies_asking(in_order, number)
  }

  found.requests.sort_by_int(request => urgency(request))
  found.requests.shrink_to_fit()
  Job {
    searched: Outcome { members: take found.members, misfits: Shelf(source, found.misfits) },
    fragment_count: source.fragments.size,
    letter_count: source.fragments.sum(fragment => Int(fragment.length)),
    source: asking,
    costs: found.requests.map(request => Cost.of(request, chains, settings, seeds.rarity)),
    shelved_bytes: shelved.bytes.size,
    requests: take found.requests,
    hashes: take found.hashes,
  }
}

// The bridges come first and then the largest gains, since a chain takes one change at a time.
fn urgency(request: Request) -> Int {
  if request.wish is :bridge(_, _) { 0 } else { u64(request.gain).leading_zeros() }
}

// What its fragments would take if no request were granted.
pub fn Job.kept_bytes(self) -> Size {
  @searched.members.size_in_bytes() + @searched.misfits.bytes.size + @shelved_bytes
}

// What its requests take until the round ends, counting the shelf for those that are refused.
pub fn Job.size_in_bytes(self) -> Size {
  160 * @requests.size + 8 * @hashes.size + @source.span + 2 * @shelved_bytes + (8 << 10)
}

// How many letters its requests would add to the chains.
pub fn Job.gain(self) -> Size { @requests.sum(request => request.gain) }

// What has been promised in this round: a bit for each chain, and a Bloom filter of new seeds. Two
// fragments that overlap each other would otherwise add the same letters to two chains.
type Promises { chains: List<u64>, seeds: List<u64> }

inline fn Promises.make(edit self, wish: Wish, hashes: [u32]) -> Bool {
  ids = match wish {
    :start => return @take_seeds(hashes)
    :extend(place) => [place.chain, place.chain]
    :bridge(first, second) | :mend(first, second) => [first.chain, second.chain]
  }

  if ids.any(id => (@chains[id / 64] >> (id % 64)) & 1 == 1) or not @take_seeds(hashes) {
    return false
  }

  for id in ids { @chains[id / 64] |= u64(1) << (id % 64) }
  true
}

inline fn Promises.seed_bits(self, hash: u32) -> (Size, u64) {
  mixed = u64(hash) *% 0x9e37_79b9_7f4a_7c15
  var bits = u64(0)
  for k in 0..4 { bits |= u64(1) << Int((mixed >> (40 + 6 * k)) % 64) }
  ((hash * @seeds.size) >> 32, bits)
}

inline fn Promises.take_seeds(edit self, hashes: [u32]) -> Bool {
  var taken = 0
  for hash in hashes {
    (word, bits) = @seed_bits(hash)
    taken += Int(@seeds[word] & bits == bits)
  }

  // Among very many seeds, a few are likely to be the filter's mistakes.
  if taken > hashes.size / 64 { return false }
  for hash in hashes {
    (word, bits) = @seed_bits(hash)
    @seeds[word] |= bits
  }

  true
}

// Grants requests in order, as far as they don't clash and the memory lasts. They may keep
// `lasting_room`, and take `round_room` in all. `is_final` says that no more memory will come.
// Returns how much the round takes.
pub simd fn grant(
  edit jobs: [Job],
  chain_count: Size,
  lasting_room: Int,
  round_room: Int,
  is_final: Bool,
) -> Int {
  claim every i, job in jobs {
    job.requests == (old jobs)[i].requests
      and job.searched.first_number == (old jobs)[i].searched.first_number
  }

  var promises = Promises {
    chains: List.filled(chain_count.ceil_div(64), 0),
    seeds: List.filled(1 + jobs.sum(job => job.hashes.size) / 3, 0),
  }

  var lasting = lasting_room - jobs.sum(job => job.shelved_bytes)
  var in_all = round_room - jobs.sum(job => job.size_in_bytes())
  var next_id = chain_count
  for edit job in jobs {
    job.first_id = next_id
    job.is_granted = List.filled(job.requests.size, false)
    for i, request in job.requests {
      started = Int(request.wish is :start)
      cost = job.costs[i]
      if cost.lasting > lasting or next_id + started > draft.max_chains {
        if is_final { job.searched.tries = max(job.searched.tries, max_tries - 2) }
      } else if cost.lasting + cost.passing <= in_all
          and promises.make(request.wish, job.hashes[request.hashes.0..request.hashes.1]) {
        job.is_granted[i] = true
        lasting -= cost.lasting
        in_all -= cost.lasting + cost.passing
        next_id += started
      }
    }
  }

  round_room - in_all
}

pub data Grown { outcome: Outcome, growths: List<Growth>, seeds: Seeds }

// Works out the changes that were granted, and makes their fragments members.
pub simd fn Job.grow(self, chains: Draft, settings: Settings, rarity: Rarity) -> Grown {
  // Each fragment that made a request becomes a member or a misfit, or is postponed.
  claim every number: Int {
    result.outcome.copies(number) == copies_asking(@requests, number)
  }

  claim result.outcome.first_number == @searched.first_number

  var members = Records(settings.is_ordered), misfits = List<Fragment>(), refused = List<Fragment>()
  var growths = List<Growth>(), next_id = @first_id, edits = Edits.new()
  var most_seeds: Size = 0
  growths.reserve_exact(@is_granted.count(is_granted => is_granted))
  for request in @requests {
    request.wish.each_place(place => chains.chains.prefetch(place.chain))
  }

  for i, request in @requests {
    invariant every number: Int {
      members.copies(number) + copies_in(misfits, number) + copies_in(refused, number)
        == copies_asking(@requests[..i], number)
    }

    if @requests.get(i + 2) is some(later) {
      later.wish.each_place(place => chains.chains.at(place.chain).letters.prefetch_start())
    }

    fragment = request.fragment
    if not @is_granted[i] {
      refused.push(fragment)
      continue
    }

    limit = search.edit_limit(fragment, settings)
    if fulfill(request, @source, chains, limit, edit next_id) is some(growth)
        and growth.chain.find_edits(@source, fragment, growth.place, limit, edit edits) {
      members.add(
        Head { place: growth.place.packed(), length: fragment.length, number: fragment.number },
        edits,
      )
      growths.push(growth)
      most_seeds += index.most_seeds(request.gain, rarity)
    } else {
      misfits.push(fragment)
    }
  }

  members.trim()
  refused.sort_by_int(fragment => fragment.number)
  outcome = Outcome {
    members,
    misfits: Shelf(@source, misfits),
    postponed: Shelf(@source, refused),
    tries: @searched.tries + 1,
    first_number: @searched.first_number,
  }

  seeds = Seeds.of_growths(growths, rarity, most_seeds)
  Grown { outcome, growths, seeds }
}

// If two chains can't be merged, one of them is lengthened.
inline fn fulfill(
  request: Request,
  source: Batch,
  chains: Draft,
  limit: Int,
  edit next_id: Size,
) -> Growth? {
  fragment = request.fragment
  match request.wish {
    :start => draft.start_chain(replace(edit next_id, next_id + 1), source, fragment)
    :extend(place) => chains.extend(source, fragment, place)
    :mend(place, spoiled) =>
      chains.mend(source, fragment, place, spoiled) else chains.extend(source, fragment, place)
    :bridge(first, second) => chains.bridge(source, fragment, first, second, 2 * limit)
      else chains.extend(source, fragment, chains.better(first, second, fragment.length))
  }
}
