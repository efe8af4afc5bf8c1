import codec
import random

fn encoded(symbols: [u8]) -> List<u8> {
  var out = List<u8>()
  encode(symbols, edit out)
  out
}

fn decoded(bytes: [u8], max_size: Size = 100_000) -> List<u8> {
  var input = cursor.new(bytes)
  symbols = decode(edit input, max_size)
  if not input.is_at_end() { fail Damage.trailing_bytes }
  symbols
}

test "the format, worked by hand" {
  expect encoded([]) == [0]
  expect encoded([1, 2, 3]) == [3, 0, 1, 2, 3]
  expect encoded(List.filled(300, 7)) == [0xac, 0x02, 1, 7]
}

test "decoding undoes encoding" (pattern: List<u8>, repeats: u8) {
  symbols = pattern.repeat(repeats % 40)
  expect decoded(encoded(symbols), symbols.size) == symbols
}

test "values that are rarer than one part in the total weight survive" {
  symbols = List.filled(60_000, u8(9)) + List.filled_by(256, i => u8(i))
  expect decoded(encoded(symbols)) == symbols
  expect encoded(symbols).size < 1000
}

test "the size is close to the entropy" {
  // These take 1, 2, 3 and 3 bits, which is 1.75 on average, or 1,750 bytes in all.
  var symbols = "aaaabbcd".bytes.repeat(1000), rng = random.new(1)
  rng.shuffle(edit symbols)
  expect 1750 <= encoded(symbols).size <= 1750 + 130
  expect decoded(encoded(symbols)) == symbols
}

test "a size above the caller's limit is refused" {
  expect decoded([5, 1, 7], 5) == [7, 7, 7, 7, 7]
  expect decoded([6, 1, 7], 5) fails Damage.malformed
}

const pattern_sample = [u8(0), 0, 0, 1, 2].repeat(40)

// That sample, as version 1 coded it.
fn serial_sample() -> List<u8> {
  hex = "c8010202e64ccd19cd1928b04baf1a1f480200babb761d162e384bff"
    + "03e69c03f8526aa9fcef3a4399be0246962943057def26"
  codec.from_hex(hex) else panic("it's hex")
}

expect decoded(serial_sample()) == pattern_sample

test "a code that's cut short is refused, and a changed one doesn't panic" {
  bytes = each(encoded(pattern_sample), serial_sample())
  for at in 0..bytes.size {
    expect decoded(bytes[..at]) fails cursor.Error { .. }
    for value in [u8(0), 1, 0x7f, 0x80, 0xff] {
      var changed = copy bytes
      changed[at] = value
      _ = decoded(changed) catch _ { [] }
    }
  }
}

test "a divider is exact, even at the edges" (number: u16, bits: u64) {
  weight = 1 + number % total_weight
  top = u64.max_value() / 2
  for state in [bits / 2, top, top.round_down(weight), top.round_down(weight) - 1] {
    expect Divider(weight).quotient(state) == state / weight
  }
}

test "a long string's states take turns, however many symbols are left over" {
  symbols = pattern_sample.repeat(50)[..min_interleaved_size + each(0..lanes)].list()
  bytes = encoded(symbols)
  expect bytes[2] == interleaved and decoded(bytes) == symbols
  for at in 0..bytes.size by 19 {
    var changed = copy bytes
    changed[at] ^= 0xff
    expect (decoded(changed) catch _ { [] }) != symbols
  }
}

// The proof is about calls that return.
test "a code reads back, whatever follows it" (pattern: List<u8>, repeats: u8, later: List<u8>) {
  expect reads_back(pattern.repeat(repeats % 40), later)
}
