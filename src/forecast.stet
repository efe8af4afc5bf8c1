// Guesses how far the drafts will grow, so that their index is seldom made again and fits the
// budget. A wrong guess costs time or makes the archive larger, and nothing worse.
import ./index { slot_size }
import ./sampling { Rarity }

const min_slots = 1 << 14

// An input has at most 2^37 letters. Unlike those, the room for them can be as large as any Size.
pub type LetterCount = Size where it <= 1 << 40

// `drafted` is how many letters the indexed drafts have, and `drafted_before` is how many they had
// before the last round. `new_share` is the share of that round's letters that they lacked.
pub data Trend {
  drafted: LetterCount = 0,
  drafted_before: LetterCount = 0,
  new_share: F64 = 1.0,
  fragment_length: Size = 1,
}

// Returns how many letters the drafts will have after this many more have been chained.
pub fn Trend.after(self, letter_count: Size) -> Size {
  // The share that wasn't new is the share of the genome that the drafts had.
  genome_size = F64(@drafted_before + (1 << 16)) / max(1.0 - @new_share, 1e-6)
  missing = max(genome_size - F64(@drafted), genome_size * @new_share)
  added = missing * (1.0 - (-F64(letter_count) / genome_size).exp())
  @drafted + added.to_int_clamped(0, letter_count)
}

// About what this many more letters of drafts will take, with their chains and the allocator's
// gaps.
pub fn Trend.bytes_for(self, letter_count: Size) -> Size {
  64 * (letter_count / max(@fragment_length, 1)) + letter_count / 3
}

pub data Shape { rarity: Rarity, slot_count: Size }

pub fn Shape.holds(self, letter_count: Size) -> Bool { letter_count >> @rarity < @slot_count }

// A table is planned to end up three quarters full, unless that's too large a leap.
fn Trend.planned(self, round_letters: Size, letters_left: Size) -> Size {
  needed = @after(round_letters)
  @after(round_letters + letters_left).clamp(needed, 8 * needed)
}

// A fragment should have a dozen or two seeds, or all of them while that makes only a small table.
fn Trend.rarity(self, letter_count: Size) -> Rarity {
  by_length = u64(max(@fragment_length - sampling.length, 0) / 24).bit_width()
  min(min(by_length, u64(letter_count >> 16).bit_width()), 8)
}

// Plans an index while the input is still arriving. Returns none if it would take too much of
// `room`, since later fragments will bring more memory with them.
pub fn Trend.shape_for_more(self, round_letters: LetterCount, room: Size) -> Shape? {
  claim never panics
  claim if result is some(shape) { 8 * shape.slot_count <= room }

  planned = @planned(round_letters, 1 << 40)
  rarity = @rarity(planned)
  slot_count = (planned >> rarity) * 4 / 3 + min_slots
  if slot_size * slot_count > room / 8 * 5 { none } else { Shape { rarity, slot_count } }
}

// Plans an index for the last of the fragments, with the memory that there is. `room` is what it
// may take now, and `total_room` is what it and the drafts may take in the end. `is_starved`
// says that the drafts have already run out of room.
pub fn Trend.last_shape(
  self,
  round_letters: LetterCount,
  letters_left: LetterCount,
  room: Size,
  total_room: Size,
  least_rarity: Rarity = 0,
  is_starved: Bool = false,
) -> Shape {
  claim never panics
  claim 8 * result.slot_count <= room + (128 << 10)

  planned = @planned(round_letters, letters_left)
  var rarity = @rarity(planned)
  expected = @after(round_letters + letters_left)

  // Rarer seeds miss short overlaps, which matters less where the genome is covered several times.
  for _ in 0..(if letters_left > 2 * expected or is_starved { 2 } else { 1 }) {
    if @letters_within(total_room, rarity) < planned { rarity = min(rarity + 1, 8) }
  }

  rarity = max(rarity, least_rarity)
  wanted = min(planned * 4 / 3, @letters_within(total_room, rarity)) >> rarity
  Shape { rarity, slot_count: min(wanted, room / slot_size / 8 * 7) + min_slots }
}

// How many letters of drafts fit in some memory, together with a full index. That can be more than
// a Size holds.
fn Trend.letters_within(self, bytes: Size, rarity: Rarity) -> Int {
  unit = 1 << 16
  bytes / (@bytes_for(unit) + ((unit * slot_size) >> rarity)) * unit
}
