// These tests pack fragments and unpack them again, in memory.
import codec
import random
import sim
import ./archive { Header }
import ./block { Settings, Writer }
import ./packer { Packer }
import ./samples { awkward_run, other_strand, random_letters }
import ./helpers { hash_of, piece_of_lines, planes_of }

// The budget is so large that the first round leaves room for an index.
fn packed(texts: [List<u8>], settings: Settings) -> List<u8> {
  var packer = Packer(settings, 1 << 20), out = List<u8>()
  for lines in texts.chunks(20) { packer.add([packer.examine(piece_of_lines(lines))]) }

  var plan = packer.finish()
  plan.write(2, piece => out.extend(piece))
  out
}

fn next_piece(bytes: [u8], edit at: Int, size: Size) -> List<u8> {
  piece = bytes[at..].first_items(size).list()
  at += piece.size
  piece
}

fn unpacked(bytes: [u8]) -> List<List<u8>> {
  var at = 0, out = List<u8>(), texts = List<Lines>()
  var unpacker = Unpacker(size => next_piece(bytes, edit at, size))
  while unpacker.read(size => next_piece(bytes, edit at, size)) {
    unpacker.spell(edit texts)
    for lines in texts { out.extend(lines.text()) }
  }

  out.split_inclusive('\n').map(line => line[..line.size - 1].list())
}

test "every fragment comes back exactly as often as it went in" (
  seed: u32,
  count: u8,
  mismatch_limit: u8,
) {
  texts = awkward_run(seed, count)
  expect unpacked(packed(texts, Settings { mismatch_limit, is_ordered: false })).sorted()
    == texts.sorted()
}

test "when the order is kept, the whole list is identical" (
  seed: u32,
  count: u8,
  mismatch_limit: u8,
) {
  texts = awkward_run(seed, count)
  expect unpacked(packed(texts, Settings { mismatch_limit, is_ordered: true })) == texts
}

test "an archive that's cut anywhere, or has any bit flipped, is refused" {
  bytes = packed(awkward_run(1, 8), Settings { mismatch_limit: 8, is_ordered: each(false, true) })
  for at in 0..bytes.size {
    expect unpacked(bytes[..at]) fails Damage.not_an_archive | Damage.cut_short
    for bit in 0..8 {
      var altered = copy bytes
      altered[at] ^= u8(1) << bit
      expect unpacked(altered) fails Damage(_)
    }
  }
}

// An ordered archive with right checksums, whose header is for `claimed` and whose block has
// `held`.
fn forged(claimed: [(Str, Size)], held: [(Str, Size)]) -> List<u8> {
  settings = Settings { mismatch_limit: 0, is_ordered: true }
  var claims = Tally {}, writer = Writer(settings, held.size)
  for (text, number) in claimed { claims.add(tally.numbered(hash_of(text), number)) }
  for (text, number) in held {
    writer.add_loner(planes_of(text), 0, u16(text.size), u32(number), [])
  }

  bytes = writer.finish().encode()
  concat([Header { settings, tally: claims }.encode(), archive.block_prefix(bytes), bytes])
}

test "blocks that are sound in themselves are refused if they aren't what was packed" {
  right: List<(Str, Size)> = [("A", 0), ("C", 1)]
  expect unpacked(forged(right, [("C", 1), ("A", 0)])) == [['A'], ['C']]
  expect unpacked(forged(right, [("A", 0), ("G", 1)])) fails Damage.wrong_fragments
  expect unpacked(forged(right, [("C", 0), ("A", 1)])) fails Damage.wrong_fragments
  expect unpacked(forged([("A", 0)], [("A", 0), ("A", 0)])) fails Damage.wrong_fragments
  expect unpacked(forged([("A", 0), ("C", 0)], [("A", 0), ("C", 0)])) fails Damage.malformed
}

// A round trip would still pass after a change to the format that made people's archives
// unreadable.
test "an archive that version 1 wrote can be read" {
  bytes = try codec.from_hex(
    "4f52504b0108010500000000000000bf26412b0f48a5d9e13a1df34600000060485406"
      + "0900601fcae5939cf201c4040001011d040005001a1a1a1a0400040000000003000400"
      + "0000000100040000010100000101010003001801020002000003000500000301020100"
  )

  expect unpacked(bytes).map(text => text.utf8_lossy()) == [
    "AAGCTTCAGGATCCGTTACGATCGGA",
    "GAATCCGATCGTAACGGATCCTGAAG",
    "ACNT",
    "AAGCTTCAGGATCCGTTACGATCGNA",
    "ATGCTTCAGGATCCGTTACGATCGGA",
  ]
}

test "fragments that are mostly Ns wait as letters, and keep their order" (seed: u32) {
  var rng = random.new(seed)
  var texts =
    awkward_run(seed, 20) + List.filled_by(20, i => random_letters(edit rng, 20 * i, "ACGTNNNN"))
  rng.shuffle(edit texts)
  expect unpacked(packed(texts, Settings { mismatch_limit: 8, is_ordered: true })) == texts
}

test "an empty fragment comes back, though the letters after it end a chain" {
  // As the input is packed into bits, a line's end reads as a C.
  text = copy "AAGCTTCAGGATCCGTTACGATCGGATTCG".bytes
  texts = List.filled(1000, text) + [[], other_strand(text)[1..].list()]
  expect unpacked(packed(texts, Settings { mismatch_limit: 8, is_ordered: true })) == texts
}

test "more fragments than a block holds come back, in one chain and as loners" {
  set_time_limit(120s)
  var rng = random.new(1), out = List<u8>()
  copied = random_letters(edit rng, 22)
  texts = List.filled_by(2 * (block.max_fragments + 9), i => {
    if i % 2 == 0 { copied } else { random_letters(edit rng, i % 7, "ACGTN") }
  })

  is_ordered = each(false, true)
  var packer = Packer(Settings { mismatch_limit: 8, is_ordered }, 128)
  packer.add([packer.examine(piece_of_lines(texts))])
  var plan = packer.finish(), same_plan = copy plan, in_steps = List<u8>()
  plan.write(128, piece => out.extend(piece))
  back = unpacked(out)
  expect if is_ordered { back == texts } else { back.sorted() == texts.sorted() }

  // The chain's second block comes in the same place, however few jobs are run at once.
  same_plan.write(1, piece => in_steps.extend(piece))
  expect in_steps == out
}

// Such an archive gets past the checksums, and as far as the code that restores the order.
test "a block that's changed and given a right checksum is refused, or gives the same fragments" {
  texts = awkward_run(1, 8) + [copy "N".repeat(each(1, 200)).bytes]
  bytes = packed(texts, Settings { mismatch_limit: 8, is_ordered: true })
  start = 27 + 8
  end = start + bytes.load_le32(27)
  for at in 0..end - start {
    for value in [u8(0), 1, 0x7f, 0xff] {
      var altered = bytes[start..end].list()
      altered[at] = value
      forgery = concat([bytes[..27], archive.block_prefix(altered), altered, bytes[end..]])
      expect (unpacked(forgery) catch Damage(_) { texts }) == texts
    }
  }
}

// Two listings are in hand at once, and each core keeps some that it has freed. The budget has
// nothing for those, so they have to fit in the fixed allowance.
test "a listing takes a few megabytes, whatever its fragments' lengths and Ns" {
  set_time_limit(120s)
  var rng = random.new(1), at = 0
  (longest, letters) = (each(2000, 30_000, records.max_length), each("ACGT", "ACGTNNNN", "N"))
  text = random_letters(edit rng, longest, letters)
  texts = List.filled_by(4_000_000 / longest, _ => text[rng.below(longest / 2)..].list())
  bytes = packed(texts, Settings { mismatch_limit: 8, is_ordered: true })

  unpacker = Unpacker(size => next_piece(bytes, edit at, size))
  var group = Gathered(unpacker.parts, 0, texts.size).in_order()
  while not group.is_empty() {
    taken = sim.bytes_allocated(() => { _ = group.next_listing(unpacker.letters, pages_at_once) })
    expect taken <= 7 << 20
  }
}
