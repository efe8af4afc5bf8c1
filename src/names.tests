import random
import ./samples { random_letters }

fn coded(names: [List<u8>]) -> List<u8> {
  var out = List<u8>()
  encode(names.map(name => name[..]), edit out)
  out
}

fn decoded(bytes: [u8], count: Size, max_total: Size = 1 << 20) -> List<List<u8>> {
  var input = cursor.new(bytes)
  names = decode(edit input, u16(count), u32(max_total))
  if not input.is_at_end() { fail Damage.trailing_bytes }
  List.filled_by(names.count(), i => names.at(i).list())
}

fn come_back(names: [List<u8>]) -> Bool {
  decoded(coded(names), names.size, names.sum(name => name.size)) == names
}

test "names of any bytes come back" (drawn: List<List<u8>>) {
  expect come_back(drawn.map(name => name.filter(byte => byte != '\r' and byte != '\n')))
}

test "names that are mostly digits and zeros come back" (seed: u32, lengths: List<u8>) {
  var rng = random.new(seed)
  alphabet = rng.choice(["0", "09", "001:", "0123456789", "00189:_a"]) else panic("there are five")
  expect come_back(lengths.map(length => random_letters(edit rng, length % 70, alphabet)))
}

test "numbers come back as they were written, however they change" {
  numbers = ["", "0", "00", "007", "9", "10", "999999999", "1000000000", "18446744073709551616"]
  expect come_back(List.filled_by(3, _ => copy "r{each(numbers)}/1".bytes))
}

test "the longest names come back" {
  texts = [
    "1".repeat(max_size),
    "0".repeat(max_size),
    "",
    "1a".repeat(32_767),
    "x".repeat(max_size),
  ]
  expect come_back((texts[..] + texts).map(text => copy text.bytes))
}

test "a name whose coordinates climb takes little more than its steps" {
  var rng = random.new(1), x = 1000, y = 1000
  names = List.filled_by(2500, _ => {
    x += 1 + rng.below(256)
    if x > 32_000 { (x, y) = (1000, y + 16) }
    copy "A00123:45:HG7KMDSXX:1:1101:{x}:{y} 1:N:0:ATCACGTT+GGCTATAC".bytes
  })

  expect come_back(names)
  expect coded(names).size < 2500 * 3 / 2
}

test "names that have more bytes than the caller will accept are refused" {
  names = List.filled(100, copy "{each("abcd", "1234")}".bytes)
  expect decoded(coded(names), 100, 399) fails Damage.malformed
}

test "a changed code is refused, or gives as many names" {
  names = ["a1:007", "a2:8", "", "a1:9", "b 12 13 14", "a3:007"].map(text => copy text.bytes)
  bytes = coded(names[..])
  for at in 0..bytes.size {
    for value in [u8(0), 1, 2, '\r', 0x7f, 0xff] {
      var altered = copy bytes
      altered[at] = value
      expect (decoded(altered, 6).size catch _ { 6 }) == 6
    }
  }
}
