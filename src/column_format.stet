// What a column's code stands for, read a number at a time. This is only for claims.
import ./entropy_format { Later }

pub spec data Reading { numbers: List<Int>, rest: List<u8> }

pub spec fn count_continued(plane: [u8]) -> Int { plane.count(byte => byte >= 128) }

// A byte has seven bits of a number. If its top bit is set, the next of `highs` has the others.
pub spec fn number_at(plane: [u8], highs: [Int], index: Int) -> Int {
  byte = plane.get(index) else return 0
  if byte < 128 {
    Int(byte)
  } else {
    byte - 128 + 128 * (highs.get(count_continued(plane[..index])) else 0)
  }
}

pub spec fn joined(plane: [u8], highs: [Int]) -> List<Int> {
  claim result.size == plane.size
  claim every i in 0..plane.size { result[i] == number_at(plane, highs, i) }

  range_list(0, plane.size).map(index => number_at(plane, highs, index))
}

// Reads the planes from `depth` on. They end with an empty one, or with the fifth.
pub spec fn read(bytes: [u8], depth: Int) -> Reading? {
  opaque

  decreases 5 - depth

  if depth >= 5 { return Reading { numbers: [], rest: bytes } }
  plane = try entropy_format.read(bytes)
  if plane.symbols.is_empty() { return Reading { numbers: [], rest: plane.rest } }
  highs = try read(plane.rest, depth + 1)
  if highs.numbers.size != count_continued(plane.symbols) { return none }
  numbers = joined(plane.symbols, highs.numbers)
  if any number in numbers { number >= 1 << 32 } { return none }
  Reading { numbers, rest: highs.rest }
}

// The code stands for these numbers, and a reader stops at its end.
pub spec fn is_code(code: [u8], numbers: [Int], depth: Int) -> Bool {
  opaque

  every later: Later {
    read(code + later.bytes, depth) == Reading { numbers, rest: later.bytes }
  }
}

pub proof fn code_is_read(code: [u8], numbers: [Int], depth: Int, rest: [u8]) {
  require is_code(code, numbers, depth)
  claim read(code + rest, depth) == Reading { numbers, rest }

  spec later = Later { bytes: rest }
  prove read(code + later.bytes, depth) == Reading { numbers, rest: later.bytes }
}
