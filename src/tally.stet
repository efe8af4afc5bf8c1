// A summary of a list of fragments that doesn't depend on the order in which they're added. It's
// taken from the text as it's read and again as it's written, so it covers every step in between.

// Text is hashed a row at a time, so a line needs this many bytes after it. They can be anything.
pub const row_size = 64

pub data Tally { count: Size = 0, digest: u64 = 0 }

pub inline fn Tally.add(edit self, hash: u64) {
  @count += 1
  @digest = @digest +% hash
}

pub fn Tally.add_all(edit self, other: Tally) {
  @count += other.count
  @digest = @digest +% other.digest
}

pub spec fn Tally.is_sum_of(self, first: Tally, others: [Tally]) -> Bool {
  @count == first.count + others.sum(other => other.count)
    and @digest == (first.digest + others.sum(other => other.digest)) % (1 << 64)
}

// Makes a fragment's hash cover its number. That's 0, and changes nothing, unless order is kept.
pub inline fn numbered(hash: u64, number: Size) -> u64 { hash *% u64(2 * number + 1) }

// Returns the tally for the same fragments with `start` added to each number, given their tally
// without numbers. So a piece of the input can be tallied before the lines above it are counted.
pub fn Tally.renumbered(self, start: Size, unnumbered: Tally) -> Tally {
  Tally { ..self, digest: @digest +% unnumbered.digest *% u64(2 * start) }
}

const golden: u64 = 0x9e37_79b9_7f4a_7c15
const first_keys: [u64; 8] = [mix(1), mix(2), mix(3), mix(4), mix(5), mix(6), mix(7), mix(8)]

// A row of this, from the right offset, hides all but a row's first bytes.
const row_mask: List<u8> = List.filled(row_size, u8(0xff)) + List.filled(row_size, u8(0))

// Hashes the first `length` bytes. As in UMAC's NH, each eight bytes are mixed with a key of their
// own and multiply their halves, which vectors can do for a whole row at once.
pub inline fn hash_line(padded: [u8], length: Size) -> u64 {
  var sums = [u64(0); 8], keys = first_keys
  for start in 0..length by row_size {
    row = padded[start..start + row_size]
    hidden = max(start + row_size - length, 0)
    mask = row_mask[hidden..hidden + row_size]
    for k in 0..8 {
      keyed = (row.load_le64(8 * k) & mask.load_le64(8 * k)) ^ keys[k]
      sums[k] = sums[k] +% (keyed & 0xffff_ffff) * (keyed >> 32) +% keyed
      keys[k] = keys[k] +% first_keys[k]
    }
  }

  var total = u64(length)
  for k in 0..8 { total = total +% sums[k] }
  mix(total)
}

fn mix(number: u64) -> u64 {
  product = (number ^ (number >> 32)) *% golden
  (product ^ (product >> 29)) *% golden
}
