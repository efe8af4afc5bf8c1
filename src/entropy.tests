import random

fn encoded(symbols: [u8]) -> List<u8> {
  var out = List<u8>()
  encode(symbols, edit out)
  out
}

fn decoded(bytes: [u8], max_size: Size = 100_000) -> List<u8> {
  var input = cursor.new(bytes)
  symbols = decode(edit input, max_size)
  if not input.is_at_end() { fail Damage.trailing_bytes }
  symbols
}

test "the format, worked by hand" {
  expect encoded([]) == [0]
  expect encoded([1, 2, 3]) == [3, 0, 1, 2, 3]
  expect encoded(List.filled(300, 7)) == [0xac, 0x02, 1, 7]
}

test "decoding undoes encoding" (pattern: List<u8>, repeats: u8) {
  symbols = pattern.repeat(repeats % 40)
  expect decoded(encoded(symbols), symbols.size) == symbols
}

test "values that are rarer than one part in the total weight survive" {
  symbols = List.filled(60_000, u8(9)) + List.filled_by(256, i => u8(i))
  expect decoded(encoded(symbols)) == symbols
  expect encoded(symbols).size < 1000
}

test "the size is close to the entropy" {
  // These take 1, 2, 3 and 3 bits, which is 1.75 on average, or 1,750 bytes in all.
  var symbols = "aaaabbcd".bytes.repeat(1000), rng = random.new(1)
  rng.shuffle(edit symbols)
  expect 1750 <= encoded(symbols).size <= 1750 + 130
  expect decoded(encoded(symbols)) == symbols
}

test "a size above the caller's limit is refused" {
  expect decoded([5, 1, 7], 5) == [7, 7, 7, 7, 7]
  expect decoded([6, 1, 7], 5) fails Damage.malformed
}

test "a code that's cut short is refused, and a changed one doesn't panic" {
  bytes = encoded([u8(0), 0, 0, 1, 2].repeat(40))
  for at in 0..bytes.size {
    expect decoded(bytes[..at]) fails cursor.Error { .. }
    for value in [u8(0), 1, 0x7f, 0x80, 0xff] {
      var changed = copy bytes
      changed[at] = value
      _ = decoded(changed) catch _ { [] }
    }
  }
}
