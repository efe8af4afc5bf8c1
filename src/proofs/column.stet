// Why a column's planes stand for its numbers.
part of column

spec fn first_byte(number: Int) -> u8 {
  u8.wrap(if number < 128 { number } else { 128 + number % 128 })
}

spec fn first_bytes(numbers: [Int]) -> List<u8> { numbers.map(number => first_byte(number)) }

spec fn highs_of(numbers: [Int]) -> List<Int> {
  claim result.size == format.count_continued(first_bytes(numbers))
    or any number in numbers { number < 0 }

  last = numbers.last() else return []
  highs_of(numbers[..numbers.size - 1]) + if last >= 128 { [last / 128] } else { [] }
}

// The planes from `depth` on have room for these numbers.
spec fn fit(numbers: [Int], depth: Int) -> Bool {
  if depth >= 5 { return numbers.is_empty() }
  depth >= 0 and every number in numbers { 0 <= number < 1 << (32 - 7 * depth) }
}

proof fn highs_fit(numbers: [Int], depth: Int) {
  require 0 <= depth < 5, fit(numbers, depth)
  decreases numbers.size
  claim fit(highs_of(numbers), depth + 1)

  if numbers.size > 0 { highs_fit(numbers[..numbers.size - 1], depth) }
}

proof fn highs_of_none_or_all(numbers: [Int]) {
  decreases numbers.size
  claim if every number in numbers { number >= 128 } {
    highs_of(numbers) == numbers.map(number => number / 128)
  }

  if numbers.size > 0 { highs_of_none_or_all(numbers[..numbers.size - 1]) }
}

proof fn number_is_joined(numbers: [Int], index: Int) {
  require 0 <= index < numbers.size, every number in numbers { number >= 0 }
  claim format.number_at(first_bytes(numbers), highs_of(numbers), index) == numbers[index]
}

// `start` is where the code of the highs begins.
proof fn code_has_planes(code: [u8], start: Int, numbers: [Int], depth: Int) {
  require 0 <= start <= code.size, 0 <= depth < 5, fit(numbers, depth)
  require entropy_format.is_code(code[..start], first_bytes(numbers))
  require if numbers.is_empty() {
    start == code.size
  } else {
    format.is_code(code[start..], highs_of(numbers), depth + 1)
  }

  claim format.is_code(code, numbers, depth)

  prove every i in 0..numbers.size {
    format.number_at(first_bytes(numbers), highs_of(numbers), i) == numbers[i]
  } by {
    number_is_joined(numbers, i)
  }

  prove format.joined(first_bytes(numbers), highs_of(numbers)) == numbers
  prove every later: entropy_format.Later {
    format.read(code + later.bytes, depth) == format.Reading { numbers, rest: later.bytes }
  } by {
    entropy_format.code_is_read(code[..start], first_bytes(numbers), code[start..] + later.bytes)
  }
}
