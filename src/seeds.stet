// A hash table of the fragments' ends.
//
// A *seed* is a run of 21 letters at an end of a fragment, or next to another seed. A fragment can
// be found by any one of its seeds, so with more of them it's less likely that errors hide it. A
// seed and its reverse complement have the same hash, so one lookup covers both strands.
import ./bases
import ./fragments { Handle, Store }

// This is odd, so that no seed is its own reverse complement.
pub const length = 21

// A third seed at each end saved under 1% of the archive, and took a quarter more time.
pub type PerEnd = Int where 1 <= it <= 2

const entries_per_bucket = 6

// An entry takes 6 bytes, and has its share of a bucket's 12.
pub const bytes_per_entry = 6 + 12 / entries_per_bucket

// A search gives up after this many entries that it can't use. Otherwise a seed that many unlike
// fragments share, such as an adapter, would take quadratic time.
const patience = 128

const preview_size = 16

// `is_flipped` says that the hash is that of the reverse complement.
pub data Key { hash: u64, is_flipped: Bool }

pub inline fn key_at(words: [u64], position: Int) -> Key {
  letters = bases.window(words, position)
  forward = letters & bases.first_letters(length)
  backward = bases.reverse_complement(letters) >> (2 * (bases.per_word - length))
  Key { hash: min(forward, backward) *% 0x9e37_79b9_7f4a_7c15, is_flipped: backward < forward }
}

// The bucket comes from the top of the hash, so these 12 bits tell apart the seeds that share one.
fn Key.fingerprint(self) -> u16 { u16.wrap(@hash >> 20) >> 4 }

fn filter_bits(fingerprint: u16) -> u32 {
  (u32(1) << (fingerprint & 31)) | (u32(1) << ((fingerprint >> 5) & 31))
}

// The number of seeds in a fragment. They stop where those from the two ends would be the same
// letters.
fn count_in(fragment_length: Size, per_end: PerEnd) -> Int {
  if fragment_length < length { 0 } else { 2 * min(per_end, fragment_length.ceil_div(2 * length)) }
}

// Even seeds count in from the fragment's start, and odd ones from its end.
fn offset_of(seed: Int, fragment_length: Size) -> Int {
  inward = seed / 2 * length
  if seed % 2 == 0 { inward } else { fragment_length - length - inward }
}

// The handle is in halves so that an entry takes six bytes and not eight. From the top down, the
// tag has the fingerprint, three bits for which seed this is, and whether its key is flipped.
data Entry { handle_low: u16, handle_high: u16, tag: u16 }

fn Entry.new(handle: Handle, seed: Int, key: Key) -> Entry {
  tag = (key.fingerprint() << 4) | u16(2 * seed) | u16(key.is_flipped)
  Entry { handle_low: u16.wrap(handle), handle_high: u16(handle >> 16), tag }
}

fn Entry.fingerprint(self) -> u16 { @tag >> 4 }

fn Entry.handle(self) -> Handle { (u32(@handle_high) << 16) | u32(@handle_low) }

// A fragment that probably has the seed that was looked up.
pub data Hit { handle: Handle, seed: u8, is_reversed: Bool }

// Where the fragment starts, if its seed is at `seed_position`.
pub fn Hit.position(self, seed_position: Int, fragment_length: Size) -> Int {
  offset = offset_of(@seed, fragment_length)
  seed_position - if @is_reversed { fragment_length - length - offset } else { offset }
}

// `filter` has the filter bits of all its entries, so most lookups that find nothing end here.
data Bucket { start: u32, end: u32, filter: u32 }

pub type Index { buckets: List<Bucket>, entries: List<Entry> }

// This is a counting sort by bucket, which leaves each bucket in the order of the input.
pub fn Index.new(store: Store, per_end: PerEnd) -> Index {
  var total = 0
  store.each((_, fragment) => { total += count_in(fragment.length, per_end) })

  var buckets = List.filled(1 + total / entries_per_bucket, Bucket { start: 0, end: 0, filter: 0 })
  each_batch(store, per_end, buckets.size, batch => {
    for (bucket, _) in batch { buckets.prefetch(bucket) }
    for (bucket, _) in batch { buckets[bucket].end += 1 }
  })

  var start = u32(0)
  for edit bucket in buckets {
    size = bucket.end
    bucket = Bucket { start, end: start, filter: 0 }
    start += size
  }

  var entries = List.filled(total, Entry { handle_low: 0, handle_high: 0, tag: 0 })
  each_batch(store, per_end, buckets.size, batch => {
    for (bucket, _) in batch { buckets.prefetch(bucket) }
    for (bucket, _) in batch { entries.prefetch(buckets[bucket].end) }
    for (bucket, entry) in batch {
      entries[buckets[bucket].end] = entry
      buckets[bucket].end += 1
      buckets[bucket].filter |= filter_bits(entry.fingerprint())
    }
  })

  Index { buckets, entries }
}

// Passes every entry and its bucket to `visit`. A short loop over a batch has many cache misses
// under way at once, where one that also did the hashing would wait for them.
inline fn each_batch(
  store: Store,
  per_end: PerEnd,
  bucket_count: Size,
  visit: fn([(Size, Entry)]),
) {
  var batch = List<(Size, Entry)>()
  store.each((handle, fragment) => {
    for seed in 0..count_in(fragment.length, per_end) {
      key = key_at(fragment.letters, offset_of(seed, fragment.length))
      batch.push((bucket_of(key, bucket_count), Entry(handle, seed, key)))
    }

    if batch.size >= 1024 {
      visit(batch)
      batch.clear()
    }
  })

  visit(batch)
}

fn bucket_of(key: Key, bucket_count: Size) -> Size { Int(key.hash.mul_high(u64(bucket_count))) }

pub inline fn Index.prefetch_bucket(self, key: Key) {
  @buckets.prefetch(bucket_of(key, @buckets.size))
}

// Returns false only if no fragment has this key.
pub inline fn Index.may_have(self, key: Key) -> Bool {
  bits = filter_bits(key.fingerprint())
  @buckets[bucket_of(key, @buckets.size)].filter & bits == bits
}

pub inline fn Index.prefetch_entries(self, key: Key) {
  bucket = @buckets[bucket_of(key, @buckets.size)]
  @entries.prefetch(bucket.start)
  @entries.prefetch(Int(bucket.end) - 1)
}

// Shows `visit` the first few fragments that a search would offer. Returns whether there may be
// more.
pub inline fn Index.preview(self, key: Key, visit: fn(Handle)) -> Bool {
  bucket = @buckets[bucket_of(key, @buckets.size)]
  entries = @entries[bucket.start..bucket.end]
  for entry in entries.first_items(preview_size) {
    if entry.fingerprint() == key.fingerprint() { visit(entry.handle()) }
  }

  entries.size > preview_size
}

// Offers `use_up` the fragments that have this key. It returns true for one that's no longer
// needed, and that entry is then removed.
pub inline fn Index.search(edit self, key: Key, use_up: fn(Hit) -> Bool) {
  edit bucket = @buckets[bucket_of(key, @buckets.size)]
  for at in Int(bucket.start)..bucket.end {
    entry = @entries[at]
    if entry.fingerprint() == key.fingerprint() {
      is_reversed = (entry.tag & 1 == 1) != key.is_flipped
      if use_up(Hit { handle: entry.handle(), seed: u8((entry.tag >> 1) & 7), is_reversed }) {
        @entries[at] = @entries[bucket.start]
        bucket.start += 1
      }
    }

    if at - bucket.start >= patience - 1 { break }
  }
}
