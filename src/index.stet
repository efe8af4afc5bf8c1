// A hash table from the chains' seeds to their places.
//
// A seed that turns up in a second place is marked as repeated, and each copy is entered under its
// *long* hash. So a lookup finds one place at most, however common a repeat is. A seed whose bucket
// is full is left out, since a fragment has others.
import parallel
import ./draft { Chain, Draft, Growth, Place }
import ./heap
import ./planes { Planes }
import ./records { place_bits }
import ./sampling { Key, Rarity }

// A slot has a tag of 15 bits from the hash, which is never 0, then that mark, and then a place.
pub const slot_size = 8
const bucket_size = 8
const repeated_bit: u64 = 1 << place_bits
const tag_shift = place_bits + 1

// The top bits of a hash choose a part of the table, and different cores fill different parts.
const part_bits = 4
const part_count = 1 << part_bits

pub type Index { pub readonly rarity: Rarity, slots: List<u64> }

data Seed { hash: u64, place: u64 }

// Seeds that are waiting to be entered, sorted by their part of the table.
pub type Seeds { sorted: List<Seed> = [], starts: [u32; part_count + 1] = [0; part_count + 1] }

pub fn Seeds.empty() -> Seeds { Seeds {} }

inline fn Seed.part(self) -> Size { Int(@hash >> (64 - part_bits)) }

fn Seeds.new(seeds: [Seed]) -> Seeds {
  var made = Seeds { sorted: seeds.list() }
  for seed in seeds { made.starts[seed.part() + 1] += 1 }
  for part in 0..part_count { made.starts[part + 1] += made.starts[part] }

  var ends = copy made.starts
  for seed in seeds {
    made.sorted[ends[seed.part()]] = seed
    ends[seed.part()] += 1
  }

  made
}

fn Seeds.in_part(self, part: Size) -> [Seed] { @sorted[@starts[part]..@starts[part + 1]] }

// `at` counts from the chain's origin.
inline fn Seed.new(id: Size, chain: Chain, at: Int) -> Seed {
  key = sampling.key_at(chain.letters, at)
  place = Place { chain: id, offset: key.offset(at + chain.origin()), is_reversed: key.is_reversed }
  Seed { hash: key.hash, place: place.packed() }
}

// Some sequences have many times their share of the sample, and the rest of theirs are left out.
pub inline fn most_seeds(letter_count: Size, rarity: Rarity) -> Size {
  ((letter_count + sampling.length) >> rarity) * 5 / 4 + 2
}

// A few seeds may by chance be well over their share.
const spare_seeds = 256

// What a seed takes while it waits, before and after it's sorted.
pub const seed_bytes = 36

type Gatherer { seeds: List<Seed>, most: Size }

fn Gatherer.new(most_seeds: Size) -> Gatherer {
  var made = Gatherer { seeds: [], most: most_seeds + spare_seeds }
  made.seeds.reserve_exact(made.most)
  made
}

inline fn Gatherer.add(edit self, id: Size, chain: Chain, at: Int) {
  if @seeds.size < @most { @seeds.push(Seed(id, chain, at)) }
}

// All or part of a chain.
data Stretch { id: Size, start: Int, end: Int }

simd fn Gatherer.add_stretch(edit self, stretch: Stretch, chain: Chain, rarity: Rarity) {
  (start, end) = (stretch.start - chain.origin(), stretch.end - chain.origin())
  sampling.each_seed_of(chain.letters, start, end, rarity, at => @add(stretch.id, chain, at))
}

// Returns the seeds that no chain had before. `most` is the sum of the growths' `most_seeds`.
pub simd fn Seeds.of_growths(growths: [Growth], rarity: Rarity, most: Size) -> Seeds {
  var found = Gatherer(most)
  for growth in growths {
    id = growth.place.chain
    chain = growth.chain
    if growth.new_start == chain.start and growth.new_end == chain.end {
      found.add_stretch(Stretch { id, start: chain.start, end: chain.end }, chain, rarity)
      continue
    }

    low = max(growth.new_start - sampling.length + 1, Int(chain.start)) - chain.origin()
    high = min(growth.new_end, chain.end - sampling.length + 1) - chain.origin()
    sampling.each_seed(chain.letters, low, high, rarity, at => found.add(id, chain, at))
  }

  Seeds(found.seeds)
}

// This takes no memory, and can't be searched.
pub fn Index.empty() -> Index { Index { rarity: 0, slots: [] } }

// Indexes the chains from `first_id` on.
pub fn Index.new(chains: Draft, rarity: Rarity, slot_count: Size, first_id: Size = 0) -> Index {
  var made = Index {
    rarity,
    slots: heap.returnable_zeros(slot_count.round_up(part_count * bucket_size)),
  }

  var wave = List<Stretch>(), seed_count = 0
  for id in first_id..chains.chains.size {
    chain = chains.chains.at(id)
    longest = seeds_per_stretch << rarity
    for start in Int(chain.start)..chain.end - sampling.length + 1 by longest {
      end = min(start + longest + sampling.length - 1, Int(chain.end))
      wave.push(Stretch { id, start, end })
      seed_count += most_seeds(end - start, rarity)
      if seed_count >= seeds_per_wave or wave.size >= seeds_per_wave / 8 {
        made.add_stretches(chains, wave.take())
        seed_count = 0
      }
    }
  }

  made.add_stretches(chains, wave)
  made
}

// These bound the seeds that are waiting while an index is made.
const seeds_per_stretch = 1 << 13
const seeds_per_wave = 1 << 18

fn Index.add_stretches(edit self, chains: Draft, wave: [Stretch]) {
  rarity = @rarity
  @insert(chains, parallel.map(wave.chunks(wave.size / 32 + 1).list(), stretches => {
    var found = Gatherer(stretches.sum(stretch => most_seeds(stretch.end - stretch.start, rarity)))
    for stretch in stretches {
      found.add_stretch(stretch, chains.chains.at(stretch.id), rarity)
    }

    Seeds(found.seeds)
  }))
}

pub fn Index.size_in_bytes(self) -> Size { slot_size * @slots.size }
pub fn Index.slot_count(self) -> Size { @slots.size }

inline fn bucket_start(hash: u64, slot_count: Size) -> Size {
  Int(hash.mul_high(u64(slot_count / bucket_size))) * bucket_size
}

inline fn tag_of(hash: u64) -> u64 { ((hash >> 16) & 0x7fff) | 1 }

// Returns the slot that has this hash, or 0. A bucket has each tag once at most.
inline fn find_in(bucket: [u64], hash: u64) -> u64 {
  require bucket.size == bucket_size

  var found = u64(0)
  tag = tag_of(hash)
  for k in 0..bucket_size {
    found |= if bucket[k] >> tag_shift == tag { bucket[k] } else { 0 }
  }

  found
}

// A long hash stays in its seed's part of the table.
pub inline fn long_hash(letters: Planes, position: Int, key: Key) -> u64 {
  low_bits = u64.max_value() >> part_bits
  (key.hash & ~low_bits) | (sampling.long_hash_at(letters, position, key.is_reversed) & low_bits)
}

// The seeds have to be from the chains as they are now.
pub fn Index.insert(edit self, chains: Draft, waiting: [Seeds]) {
  slot_count = @slots.size
  @slots.parallel_chunks(slot_count / part_count, (first, edit slots) => {
    var seeds = List<Seed>()
    for next in waiting {
      for some_seeds in next.in_part(first / slots.size).chunks(256) {
        seeds.extend(some_seeds)
        if seeds.size < 256 { continue }
        insert_part(edit slots, first, slot_count, seeds, chains)
        seeds.clear()
      }
    }

    insert_part(edit slots, first, slot_count, seeds, chains)
  })
}

simd fn insert_part(
  edit slots: [u64],
  first: Size,
  slot_count: Size,
  seeds: [Seed],
  chains: Draft,
) {
  var repeated = List<Seed>()
  for seed in seeds { slots.prefetch(bucket_start(seed.hash, slot_count) - first) }
  for seed in seeds {
    edit bucket = slots[bucket_start(seed.hash, slot_count) - first..][..bucket_size]
    owner = enter(edit bucket, seed)
    if owner == 0 { continue }

    // A mended chain has some of its old seeds again.
    if not is_repeated(owner) {
      place = chains.follow(Place.unpack(owner))
      if place.packed() == seed.place { continue }
      for edit slot in bucket {
        if slot == owner { slot |= repeated_bit }
      }

      chains.chains.prefetch(place.chain)
      repeated.push(Seed { ..seed, place: place.packed() })
    }

    chains.chains.prefetch(Place.unpack(seed.place).chain)
    repeated.push(seed)
  }

  for seed in repeated {
    place = Place.unpack(seed.place)
    chains.chains.at(place.chain).prefetch(place.start(sampling.length) - sampling.flank, 0)
  }

  long_seeds = repeated.filter_map(seed => seed.with_flanks(chains))
  for seed in long_seeds { slots.prefetch(bucket_start(seed.hash, slot_count) - first) }

  for seed in long_seeds {
    _ = enter(edit slots[bucket_start(seed.hash, slot_count) - first..][..bucket_size], seed)
  }
}

inline fn Seed.with_flanks(self, chains: Draft) -> Seed? {
  place = Place.unpack(@place)
  chain = chains.chains.at(place.chain)
  start = place.start(sampling.length)
  if not sampling.has_flanks(start, chain.start, chain.end) { return none }

  key = Key { hash: @hash, is_reversed: place.is_reversed }
  Seed { ..self, hash: long_hash(chain.letters, start - chain.origin(), key) }
}

// Returns the slot that already has the hash, or 0 if none does.
inline fn enter(edit bucket: [u64], seed: Seed) -> u64 {
  owner = find_in(bucket, seed.hash)
  if owner != 0 { return owner }
  var used = u8(0)
  for k in 0..bucket_size {
    used |= if bucket[k] != 0 { u8(1) << k } else { 0 }
  }

  if edit bucket.get(used.count_ones()) is some(slot) {
    slot = (tag_of(seed.hash) << tag_shift) | seed.place
  }

  0
}

pub inline fn Index.prefetch(self, hash: u64) { @slots.prefetch(bucket_start(hash, @slots.size)) }

pub inline fn is_repeated(slot: u64) -> Bool { slot & repeated_bit != 0 }

// Returns 0, or bits that unpack to the place of a seed that probably has this hash.
pub inline fn Index.find(self, hash: u64) -> u64 {
  find_in(@slots[bucket_start(hash, @slots.size)..][..bucket_size], hash)
}
