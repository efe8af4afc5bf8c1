// What the allocator takes for lists of bytes, as it was measured.

// A list of this size goes back to the system as soon as it's freed. A smaller one may not.
const returned_at_once = 32 << 20

// Returns a list of zeros that goes back to the system as soon as it's freed. Its spare room is
// never touched, and so takes no memory.
pub fn returnable_zeros(count: Size) -> List<u64> {
  var zeros = List.filled(max(count, returned_at_once / 8), u64(0))
  zeros.truncate(count)
  zeros
}

// It has four sizes of block for each doubling, and all are multiples of 16.
inline fn step_bits(size: Size) -> Size { max(u64(max(size - 1, 0)).bit_width() - 3, 4) }

pub inline fn block_size(size: Size) -> Size {
  (((size - 1) >> step_bits(size)) + 1) << step_bits(size)
}

inline fn class_of(size: Size) -> Size {
  4 * (step_bits(size) - 4) + ((size - 1) >> step_bits(size))
}

// Counts lists that come and go. The gap that one leaves can be used only for a block of the same
// size, so each size counts for the most blocks that it has ever had at once.
pub type Blocks { gaps: [u32; 4 * 54] = [0; 4 * 54], pub readonly bytes: Size = 0 }

pub fn Blocks.new() -> Blocks { Blocks {} }

pub inline fn Blocks.add(edit self, size: Size) {
  require size > 0

  edit gaps = @gaps[class_of(size)]
  if gaps > 0 { gaps -= 1 } else { @bytes += block_size(size) }
}

pub inline fn Blocks.remove(edit self, size: Size) {
  require size > 0

  @gaps[class_of(size)] += 1
}
