// Chooses and hashes *seeds*, which are runs of 21 letters.
//
// Only a sample of them is indexed or looked up. Whether a seed is in it depends on its middle
// letters alone, and not on the strand, so a fragment and a chain that overlap choose the same
// ones.
import ./planes { Planes, Window }

// This is odd, so that the middle letter can say which strand to hash.
pub const length = 21

// A seed in a repeat is told from its copies by this many more letters on each side.
pub const flank = 17

// One seed in 2^rarity is in the sample.
pub type Rarity = Int where 0 <= it <= 8

// How many seeds are tested at once.
const group = 48

// Sets a bit for each of the seeds from `start` on that's in the sample, up to `count` of them.
inline fn sampled(letters: Planes, start: Int, count: Size, rarity: Rarity) -> u64 {
  // Bit 4 is the first seed's middle letter. Each test halves the sample, and is the same when it's
  // mirrored around that letter, given those before it.
  Window { high, low } = letters.window(start + length / 2 - 4)
  var marks = planes.first_letters(min(count, group))
  if rarity > 0 { marks &= (high >> 3) ^ (high >> 5) }
  if rarity > 1 { marks &= ~((high >> 2) ^ (high >> 6)) }
  if rarity > 2 { marks &= ~((high >> 2) ^ (high >> 4)) }
  if rarity > 3 { marks &= ~((low >> 3) ^ (low >> 5)) }
  if rarity > 4 {
    marks &= (high >> 1) ^ (high >> 7)
    for away in 2..rarity - 3 { marks &= (low >> (4 - away)) ^ (low >> (4 + away)) }
  }

  marks
}

// Returns the first seed in the sample from `start` to `last`. If none is near, it returns one that
// isn't in the sample.
pub inline fn seed_near(letters: Planes, start: Int, last: Int, rarity: Rarity) -> Int {
  start + sampled(letters, start, last - start + 1, rarity).trailing_zeros() % 64
}

// Visits the seeds that start from `low` to `high`.
pub inline fn each_seed(letters: Planes, low: Int, high: Int, rarity: Rarity, visit: fn(Int)) {
  for start in low..high by group {
    planes.each_bit(sampled(letters, start, high - start, rarity), index => visit(start + index))
  }
}

// Visits the seeds of a whole fragment or chain. If the sample has none, its first seed stands in,
// so that its duplicates can still find it.
pub inline fn each_seed_of(letters: Planes, start: Int, end: Int, rarity: Rarity, visit: fn(Int)) {
  var has_any = false
  each_seed(letters, start, end - length + 1, rarity, position => {
    has_any = true
    visit(position)
  })

  if not has_any and end - start >= length { visit(start) }
}

// The hash is the same on both strands. `is_reversed` says that it's that of the other one.
pub data Key { hash: u64, is_reversed: Bool }

// Where the hashed strand begins, for a seed at this position.
pub inline fn Key.offset(self, position: Int) -> Int { position + length * Int(@is_reversed) }

const golden: u64 = 0x9e37_79b9_7f4a_7c15

pub inline fn key_at(letters: Planes, position: Int) -> Key {
  mask = planes.first_letters(length)
  Window { high, low } = letters.window(position)
  forward = (high & mask) | ((low & mask) << 32)
  backward = ((forward ^ mask ^ (mask << 32)).reverse_bits() >> (32 - length)).rotate_left(32)
  is_reversed = (high >> (length / 2)) & 1 == 1
  chosen = forward ^ ((forward ^ backward) & (u64(0) -% u64(is_reversed)))
  Key { hash: (chosen ^ (chosen >> 29)) *% golden, is_reversed }
}

pub inline fn has_flanks(position: Int, start: Int, end: Int) -> Bool {
  start + flank <= position <= end - length - flank
}

// Hashes a seed together with its flanks, which have to be there.
pub inline fn long_hash_at(letters: Planes, position: Int, is_reversed: Bool) -> u64 {
  mask = planes.first_letters(length + 2 * flank)
  Window { high, low } = if is_reversed {
    letters.window(position - flank - 1).other_strand()
  } else {
    letters.window(position - flank)
  }

  mixed = ((high & mask) *% golden).rotate_left(32) ^ (low & mask)
  (mixed ^ (mixed >> 29)) *% golden
}
