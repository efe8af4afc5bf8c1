import random
import ./helpers { fragments_in, planes_of }
import ./samples { misread, other_strand, plain_mismatches, random_letters }

const total = 100

// A block that's being written, with the texts and numbers that decoding should give.
data Sample { writer: Writer, expected: List<(List<u8>, u32)> = [] }

fn Sample.new(is_ordered: Bool) -> Sample {
  Sample { writer: Writer(Settings { mismatch_limit: 5, is_ordered }, total) }
}

fn Sample.add_member(
  edit self,
  genome: [u8],
  start: Size,
  is_reversed: Bool,
  text: [u8],
  number: u32,
) -> Bool {
  covered = genome[start..start + text.size]
  right = if is_reversed { other_strand(covered) } else { covered.list() }
  var edits = List<Edit>()
  for at in plain_mismatches(text, genome, start, is_reversed) {
    code = "ACGT".find_or_end(right[at])
    position = if is_reversed { start + text.size - 1 - at } else { start + at }
    edits.push(Edit(position, u8(code ^ ("ACGT".find(text[at]) else code))))
  }

  head = Head { place: u64(start), length: u16(text.size), number }
  is_added = @writer.add_member(planes_of(genome), head, is_reversed, edits)
  if is_added { @expected.push((text, number)) }
  is_added
}

// Each member has at most five mismatches.
fn sample(seed: Int, member_count: Int, loner_count: Int, is_ordered: Bool = false) -> Sample {
  var rng = random.new(seed), made = Sample(is_ordered), start = 0
  genome = random_letters(edit rng, 200 * member_count + 300)
  for _ in 0..member_count {
    start += rng.below(200)
    end = start + rng.below(300)
    is_reversed = rng.chance(0.5)
    errors = rng.below(6)
    text = misread(edit rng, genome[start..end], is_reversed, errors)
    _ = made.add_member(genome, start, is_reversed, text, u32(rng.below(total)))
  }

  made.writer.end_chain(planes_of(genome))
  for _ in 0..loner_count {
    length = rng.below(70)
    text = random_letters(edit rng, length, "AACCGGTTN")
    number = u32(rng.below(total))
    unknowns = List<Size>.filled_by(length, i => i).filter(i => text[i] == 'N')
    made.writer.add_loner(planes_of(text), 0, u16(length), number, unknowns)
    made.expected.push((text, number))
  }

  made
}

fn decoded(bytes: [u8], mismatch_limit: u8) -> List<List<u8>> {
  fragments_in(bytes, Settings { mismatch_limit, is_ordered: false }, total)
    .map(((text, _)) => text)
}

fn Sample.encoded(self) -> List<u8> { @writer.finish().encode() }

fn Sample.texts(self) -> List<List<u8>> { @expected.map(((text, _)) => text) }

test "decoding undoes encoding" (seed: u32, member_count: u8, loner_count: u8) {
  made = sample(seed, member_count % 20, loner_count % 10)
  expect made.expected.size == member_count % 20 + loner_count % 10
  expect decoded(made.encoded(), 5) == made.texts()
  expect reads_back(made.writer.finish(), made.writer.settings)
}

test "each fragment's number comes back if the order is kept" (seed: u32) {
  made = sample(seed, 6, 5, is_ordered: true)
  expect fragments_in(made.encoded(), made.writer.settings, total) == made.expected
}

test "a member that's over the mismatch limit is refused" {
  var made = Sample(false)
  expect made.add_member("AAAAAA", 0, false, "ACANA", 0)
  expect not made.add_member("AAAAAA", 0, false, "CCCCCC", 0)
  made.writer.end_chain(planes_of("AAAAAA"))
  expect decoded(made.encoded(), 2) == made.texts()
  expect decoded(made.encoded(), 1) fails Damage.malformed
}

test "a block takes fragments, letters and edits up to its limits, and no more" {
  var load = each(
    Load { fragments: max_fragments - 1 },
    Load { letters: max_letters - 1 },
    Load { edits: max_edits - 1 },
  )
  expect load.add(1, 1)
  expect not load.add(1, 1)
}

test "a block that's cut short or too long is refused, and a changed one doesn't panic" {
  bytes = sample(3, 5, 3).encoded()
  expect decoded(bytes + [0], 5) fails Damage.malformed
  for at in 0..bytes.size {
    expect decoded(bytes[..at], 5) fails Damage.malformed
    for value in [u8(0), 1, 2, 0x7f, 0x80, 0xff] {
      var altered = copy bytes
      altered[at] = value
      _ = decoded(altered, 5) catch _ { [] }
    }
  }
}
