// Chains the fragments as they arrive, a *round* of batches at a time.
//
// All cores search. One then decides which requests to grant, so that no chain gets two changes,
// and all cores make those. The other fragments try again in a later round. So the chains don't
// depend on the number of cores.
import parallel
import ./batch { Batch, Fragment, Shelf }
import ./block { Settings }
import ./draft { Chain, Draft, Growth, Place }
import ./index { Index, Seeds }
import ./records { Edits, Head, Records }
import ./sampling { Rarity }
import ./search { Findings, Wish }

pub const round_letters = 1 << 22

// A fragment that has lost this many rounds to others becomes a loner.
const max_tries = 24

// What the drafts take, with the allocator's rounding: this much for each chain that's been
// started, and a byte for this many letters.
const bytes_per_chain = 64
const letters_per_byte = 3

data Postponed { shelf: Shelf, tries: Size }

pub data Linked { chains: Draft, members: List<Records>, loners: List<Shelf> }

pub type Linker {
  settings: Settings,
  chains: Draft = Draft.new(),
  seeds: Index = Index.empty(),
  // The index leaves out the chains before this one, which have this many letters.
  first_id: Size = 0,
  settled_letters: Size = 0,
  members: List<Records> = [],
  loners: List<Shelf> = [],
  misfits: List<Shelf> = [],
  postponed: Deque<Postponed> = Deque(),
  // The size of the members, the loners and the postponed fragments.
  kept_bytes: Size = 0,
  postponed_letters: Size = 0,
  // The share of the last round's letters that were new, and how many the drafts had before it.
  new_share: F64 = 1.0,
  earlier_letters: Size = 0,
}

pub fn Linker.new(settings: Settings) -> Linker { Linker { settings } }

// `allowed` is the memory for all that the linker keeps. It has to be enough to shelve everything.
pub fn Linker.add(edit self, take batches: List<Batch>, allowed: Size) {
  var jobs = List<Job>()
  for source in take batches {
    jobs.push(Job { source, found: Findings { members: Records(false) } })
  }

  if @prepare_index(jobs, allowed, none) {
    @resume(edit jobs, round_letters / 2)
    @run_round(edit jobs, allowed)
  } else {
    // Later fragments will bring more memory with them.
    for shelf in take parallel.map(jobs, job => Shelf(job.source, job.source.fragments)) {
      @postpone(shelf, 0)
    }
  }
}

pub fn Linker.finish(take self, allowed: Size) -> Linked {
  @drain(allowed)

  // Misfits often overlap each other, as two with bad ends do. So they get a new index of their
  // own.
  (@first_id, @settled_letters) = (@chains.chains.size, @chains.letter_count)
  (@seeds, @new_share, @earlier_letters) = (Index.empty(), 1.0, 0)
  for shelf in @misfits.take() {
    @kept_bytes -= shelf.size_in_bytes()
    @postpone(shelf, max_tries - 4)
  }

  @drain(allowed)
  @loners.append(@misfits.take())

  Linked { chains: take @chains, members: take @members, loners: take @loners }
}

fn Linker.drain(edit self, allowed: Size) {
  while not @postponed.is_empty() {
    var jobs = List<Job>()
    @resume(edit jobs, round_letters)
    _ = @prepare_index(jobs, allowed, @postponed_letters)
    @run_round(edit jobs, allowed)
  }
}

fn Linker.indexed_letters(self) -> Size { @chains.letter_count - @settled_letters }

fn Linker.postpone(edit self, take shelf: Shelf, tries: Size) {
  if shelf.count == 0 { return }
  @kept_bytes += shelf.size_in_bytes()
  if tries >= max_tries { return @loners.push(shelf) }
  @postponed_letters += shelf.letter_count
  @postponed.push_back(Postponed { shelf, tries })
}

fn Linker.resume(edit self, edit jobs: List<Job>, letter_count: Size) {
  var chosen = List<Postponed>(), total = 0
  while total < letter_count and @postponed.pop_front() is some(next) {
    total += next.shelf.letter_count + next.shelf.count
    @postponed_letters -= next.shelf.letter_count
    @kept_bytes -= next.shelf.size_in_bytes()
    chosen.push(next)
  }

  jobs.append(parallel.map(chosen, next => Job {
    source: next.shelf.batch(),
    tries: next.tries,
    found: Findings { members: Records(false) },
  }))
}

fn Linker.used_bytes(self) -> Size { @kept_bytes + @draft_bytes() }

fn Linker.draft_bytes(self) -> Size {
  // The layout's copy of the drafts will take the index's place.
  max(index.slot_size * @seeds.slot_count(), 16 * @chains.chains.size + @chains.letter_count / 4)
    + bytes_per_chain * @chains.chains.size
    + @chains.letter_count / letters_per_byte
}

// Returns how many letters the drafts are expected to have after this many more have been chained.
// The share that wasn't new is the share of the genome that they had.
fn Linker.forecast(self, letter_count: Size) -> Size {
  genome_size = F64(@earlier_letters + round_letters / 64) / max(1.0 - @new_share, 1e-6)
  missing = max(genome_size - F64(@indexed_letters()), genome_size * @new_share)
  added = missing * (1.0 - (-F64(letter_count) / genome_size).exp())
  @indexed_letters() + added.to_int_clamped(0, letter_count)
}

// A fragment should have a dozen or two seeds, or all of them while that makes only a small table.
fn rarity_for(fragment_length: Size, letter_count: Size) -> Rarity {
  by_length = u64(max(fragment_length - sampling.length, 0) / 24).bit_width()
  min(min(by_length, u64(letter_count >> 16).bit_width()), 8)
}

// Makes the index larger if this round needs that. Returns false if there isn't the memory yet.
// Once the input has ended, `letters_left` is known, and it makes do with the memory that there is.
fn Linker.prepare_index(edit self, jobs: [Job], allowed: Size, letters_left: Size?) -> Bool {
  letter_count = jobs.sum(job => job.source.span)
  needed = @forecast(letter_count)
  room = max(allowed - @used_bytes(), 0)
  if letters_left is none and needed - @indexed_letters() > room { return false }
  if needed >> @seeds.rarity < @seeds.slot_count() { return true }

  // A new table is planned to end up three quarters full, unless that's too large a leap.
  planned = max(min(@forecast(letter_count + (letters_left else (1 << 40))), 4 * needed), needed)
  length = max(letter_count / max(jobs.sum(job => job.source.fragments.size), 1), 1)
  var rarity = rarity_for(length, planned), slot_count = (planned >> rarity) * 4 / 3 + min_slots
  most = @seeds.slot_count() + room * 7 / 8 / index.slot_size
  if letters_left is none and slot_count > most * 2 / 3 { return false }

  if letters_left is some(left) {
    // Fragments free most of their shelves' memory as they join.
    in_all = room + @draft_bytes() + left / 5
    if letters_within(in_all, rarity, length) < @forecast(letter_count + left) {
      rarity = min(rarity + 1, 8)
    }

    slot_count = min(
      min((planned >> rarity) * 4 / 3, letters_within(in_all, rarity, length) >> rarity),
      most,
    ) + min_slots
    if rarity == @seeds.rarity and slot_count < @seeds.slot_count() * 9 / 8 { return true }
  }

  @seeds = Index.empty()  // The old table is freed first.
  @seeds = Index(@chains, rarity, slot_count, @first_id)
  true
}

const min_slots = 1 << 14

// How many letters of drafts fit in some memory, together with a full index.
fn letters_within(bytes: Size, rarity: Rarity, fragment_length: Size) -> Size {
  per_thousand = 1000 / letters_per_byte
    + 1000 * bytes_per_chain / fragment_length
    + ((1000 * index.slot_size) >> rarity)
  bytes / per_thousand * 1000
}

// One batch's part in a round.
data Job {
  source: Batch,
  tries: Size = 0,
  letter_count: Size = 0,
  found: Findings,
  // These are indexes of requests. Those that start a chain get the ids from `first_id` on.
  granted: List<u32> = [],
  first_id: Size = 0,
  refused: List<Fragment> = [],
  growths: List<Growth> = [],
  outdated: List<Chain> = [],
}

fn Linker.run_round(edit self, edit jobs: [Job], allowed: Size) {
  jobs.parallel_each((_, edit job) => {
    job.found = search.search(job.source, @chains, @seeds, @settings)
    job.letter_count = job.source.fragments.sum(fragment => Int(fragment.length))
  })

  @grant(edit jobs, allowed - @used_bytes())

  var new_seeds = List.filled(jobs.size, Seeds.new())
  var shelves = List.filled(jobs.size, (Shelf.empty(), Shelf.empty()))
  parallel.each_index(jobs.size, i => {
    edit job = jobs[i]
    job.grow(@chains, @settings, @seeds.rarity, edit new_seeds[i])
    job.found.members.trim()
    shelves[i] = (Shelf(job.source, job.refused), Shelf(job.source, job.found.misfits))
  })

  for edit job in jobs {
    job.outdated = @chains.apply(edit job.growths)
    @kept_bytes += job.found.members.size_in_bytes()
    @members.push(replace(edit job.found.members, Records(false)))
  }

  for i, (refused, misfits) in take shelves {
    @postpone(refused, jobs[i].tries + 1)
    @kept_bytes += misfits.size_in_bytes()
    if misfits.count > 0 { @misfits.push(misfits) }
  }

  @seeds.insert(@chains, new_seeds)
  @chains.shorten_paths(jobs.sum(job => job.source.fragments.size))
  jobs.parallel_each((_, edit job) => { (job.outdated, job.growths) = ([], []) })
}

// What has been promised in this round: a bit for each chain, and a Bloom filter of new seeds. Two
// fragments that overlap each other would otherwise add the same letters to two chains.
type Promises { chains: List<u64>, seeds: List<u64> }

inline fn Promises.make(edit self, wish: Wish, hashes: [u32]) -> Bool {
  ids = match wish {
    :start => return @take_seeds(hashes)
    :extend(place) => [place.chain, place.chain]
    :bridge(first, second) | :mend(first, second) => [first.chain, second.chain]
  }

  if ids.any(id => (@chains[id / 64] >> (id % 64)) & 1 == 1) or not @take_seeds(hashes) {
    return false
  }

  for id in ids { @chains[id / 64] |= u64(1) << (id % 64) }
  true
}

inline fn Promises.seed_bits(self, hash: u32) -> (Size, u64) {
  mixed = u64(hash) *% 0x9e37_79b9_7f4a_7c15
  var bits = u64(0)
  for k in 0..4 { bits |= u64(1) << Int((mixed >> (40 + 6 * k)) % 64) }
  ((hash * @seeds.size) >> 32, bits)
}

inline fn Promises.take_seeds(edit self, hashes: [u32]) -> Bool {
  var taken = 0
  for hash in hashes {
    (word, bits) = @seed_bits(hash)
    taken += Int(@seeds[word] & bits == bits)
  }

  // Among very many seeds, a few are likely to be the filter's mistakes.
  if taken > hashes.size / 64 { return false }
  for hash in hashes {
    (word, bits) = @seed_bits(hash)
    @seeds[word] |= bits
  }

  true
}

simd fn Linker.grant(edit self, edit jobs: [Job], free_bytes: Int) {
  var promises = Promises {
    chains: List.filled(@chains.chains.size.ceil_div(64), 0),
    seeds: List.filled(1 + jobs.sum(job => job.found.hashes.size) / 3, 0),
  }

  var room = free_bytes, next_id = @chains.chains.size
  var gain = 0
  for edit job in jobs {
    job.first_id = next_id
    for i, request in job.found.requests {
      gain += request.gain
      starts = request.wish is :start
      cost = request.gain / letters_per_byte + bytes_per_chain * Int(starts)
      if cost > room or (starts and next_id == draft.max_chains) {
        job.tries = max(job.tries, max_tries - 3)  // Memory is unlikely to turn up.
        job.refused.push(request.fragment)
        continue
      }

      if promises.make(request.wish, job.found.hashes[request.hashes.0..request.hashes.1]) {
        job.granted.push(u32(i))
        room -= cost
        next_id += Int(starts)
      } else {
        job.refused.push(request.fragment)
      }
    }
  }

  @new_share = min(F64(gain) / F64(1 + jobs.sum(job => job.letter_count)), 1.0)
  @earlier_letters = @indexed_letters()
}

// Works out the changes that were granted, and makes their fragments members.
simd fn Job.grow(
  edit self,
  chains: Draft,
  settings: Settings,
  rarity: Rarity,
  edit new_seeds: Seeds,
) {
  var next_id = @first_id, edits = Edits.new()
  @growths.reserve_exact(@granted.size)
  for at in @granted {
    request = @found.requests[at]
    fragment = request.fragment
    limit = search.edit_limit(fragment, settings)
    grown: Growth? = match request.wish {
      :start => draft.start_chain(replace(edit next_id, next_id + 1), @source, fragment)
      :extend(place) => chains.extend(@source, fragment, place)
      :mend(place, spoiled) =>
        chains.mend(@source, fragment, place, spoiled) else chains.extend(@source, fragment, place)
      :bridge(first, second) => chains.bridge(@source, fragment, first, second, 2 * limit)
        else chains.extend(@source, fragment, chains.better(first, second, fragment.length))
    }

    if take grown is some(growth)
        and growth.chain.find_edits(@source, fragment, growth.place, limit, edit edits) {
      @found.members.add(
        Head {
          place: growth.place.packed(),
          length: fragment.length,
          number: @source.number_of(fragment),
        },
        edits,
      )
      new_seeds.add_growth(growth, rarity)
      @growths.push(growth)
    } else {
      @found.misfits.push(fragment)
    }
  }
}
