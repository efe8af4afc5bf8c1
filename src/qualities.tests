import random

fn coded(lines: [List<u8>]) -> List<u8> {
  var out = List<u8>()
  encode(lines.map(line => line[..]), edit out)
  out
}

fn decoded(bytes: [u8], lines: [List<u8>]) -> List<u8> {
  var input = cursor.new(bytes)
  qualities = decode(edit input, lines.map(line => u16(line.size)))
  if not input.is_at_end() { fail Damage.trailing_bytes }
  qualities
}

// `next` is given a position and the quality before it, counting from 0.
fn lines_by(lengths: [Int], next: fn(Int, Int) -> Int) -> List<List<u8>> {
  lengths.map(length => {
    var last = 40
    List.filled_by(length, position => {
      last = next(position, last).clamp(0, 93)
      u8('!' + last)
    })
  })
}

test "qualities come back, whatever their levels and their lines' lengths" (
  seed: u32,
  lengths: List<u8>,
  level_count: u8,
) {
  var rng = random.new(seed)
  lines = lines_by(lengths.map(length => Int(length)), (_, _) => rng.below(Int(level_count) + 1))
  expect decoded(coded(lines), lines) == lines.flat_map(line => line)
}

test "qualities come back with any number of bands, beside empty lines and the longest" {
  var rng = random.new(1)
  (longest, steps) = (each(1, 9, 150, 65_535), each(1, 2, 4, 8))
  lengths = [0, longest, longest / 2, 1, 0] + List.filled(5000 / longest, longest)
  lines = lines_by(
    lengths,
    (position, _) => if rng.below(8) < position * steps / longest * 8 / steps { 2 } else { 37 },
  )
  expect decoded(coded(lines), lines) == lines.flat_map(line => line)
}

test "a quality that's one of two steps from its neighbor takes about a bit" {
  var rng = random.new(1)
  lines = lines_by(List.filled(1000, 150), (_, last) => last + 2 * rng.below(2) - 1)
  expect 8 * coded(lines).size < 150_000 * 5 / 4
}

test "qualities that are noisy only towards the end cost only there" {
  var rng = random.new(1)
  lines = lines_by(List.filled(1000, 160), (position, _) => if position < 140 {
    37
  } else {
    37 - rng.below(2)
  })

  expect 8 * coded(lines).size < 20_000 * 11 / 10
}

test "a changed code is refused, or gives as many qualities" {
  var rng = random.new(1)
  lines = lines_by([0, 90, 7, 90], (_, _) => rng.below(9) / 7)
  bytes = coded(lines)
  for at in 0..bytes.size {
    for value in [u8(0), 1, 2, 0x7f, 0xff] {
      var altered = copy bytes
      altered[at] = value
      expect (decoded(altered, lines).size catch _ { 187 }) == 187
    }
  }
}
