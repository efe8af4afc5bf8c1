// A series of numbers of one kind, such as shifts or lengths.
//
// Each number is written as a varint, but first bytes go in one plane, second bytes in the next,
// and so on, and each plane is entropy-coded by itself. So a number that never changes costs
// nothing, however large it is. The planes are written in order, up to and including the first
// empty one.
import cursor
import ./damage { Damage }
import ./entropy

const plane_count = 5

pub type Writer { planes: [List<u8>; plane_count] }

pub fn Writer.new() -> Writer { Writer { planes: [[], [], [], [], []] } }

pub inline fn Writer.put(edit self, number: Int) {
  var rest = u32(number), plane = 0
  while rest >= 0x80 {
    @planes[plane].push(u8.wrap(rest) | 0x80)
    rest >>= 7
    plane += 1
  }

  @planes[plane].push(u8(rest))
}

pub fn Writer.encode(self, edit out: List<u8>) {
  for plane in @planes {
    entropy.encode(plane, edit out)
    if plane.is_empty() { break }
  }
}

pub type Reader { planes: [List<u8>; plane_count], used: [Size; plane_count] }

// Reads a column of at most `max_count` numbers, none of which is above `max_number`.
pub fn Reader.decode(edit input: cursor.Cursor, max_count: Size, max_number: u32) -> Reader {
  var planes = Writer.new().planes
  for index, edit plane in planes {
    is_needed = index == 0 or max_number >> (7 * index) != 0
    plane = entropy.decode(edit input, if is_needed { max_count } else { 0 })
    if plane.is_empty() { break }
  }

  Reader { planes, used: [0; plane_count] }
}

// Returns the next number. The archive is damaged if there's none, or it's above `limit`.
pub inline fn Reader.next(edit self, limit: Int) -> Size {
  claim if succeeds { result <= limit }

  var number: Size = 0
  for plane in 0..plane_count {
    byte = @planes[plane].get(@used[plane]) else break
    @used[plane] += 1
    number |= Int(byte & 0x7f) << (7 * plane)
    if byte < 0x80 {
      if number > limit { break }
      return number
    }
  }

  fail Damage.malformed
}

pub fn Reader.is_finished(self) -> Bool {
  every plane in 0..plane_count { @used[plane] == @planes[plane].size }
}
