// These tests pack FASTQ and unpack it again, in memory.
import ./archive { Header }
import ./chunk { Chunk }
import ./packer { Packer }
import ./samples { awkward_run, fastq_lines, text_of }

fn packed(chunks: [List<u8>], mismatch_limit: u8 = 8) -> List<u8> {
  var packer = Packer.for_fastq(mismatch_limit, 1 << 20), out = List<u8>()
  for text in chunks { packer.add_chunk(Chunk(text)) }

  var plan = packer.finish()
  plan.write(2, piece => out.extend(piece))
  out
}

fn next_piece(bytes: [u8], edit at: Int, size: Size) -> List<u8> {
  piece = bytes[at..].first_items(size).list()
  at += piece.size
  piece
}

fn unpacked(bytes: [u8]) -> List<u8> {
  var at = 0, out = List<u8>(), texts = List<Lines>()
  var joiner = Joiner(size => next_piece(bytes, edit at, size))
  while joiner.read(size => next_piece(bytes, edit at, size)) {
    joiner.spell(edit texts)
    for lines in texts { out.extend(lines.text()) }
  }

  out
}

fn chunks_of(lines: [List<u8>], records_each: Size) -> List<List<u8>> {
  lines.chunks(4 * records_each).map(some_lines => text_of(some_lines))
}

test "every record comes back in its place, with its own four lines" (
  seed: u32,
  count: u8,
  records_each: u8,
  mismatch_limit: u8,
) {
  lines = fastq_lines(seed, awkward_run(seed, count % 100))
  expect unpacked(packed(chunks_of(lines, 1 + records_each % 30), mismatch_limit)) == text_of(lines)
}

test "an archive of FASTQ that's cut anywhere, has any bit flipped or goes on is refused" {
  bytes = packed(chunks_of(fastq_lines(1, awkward_run(1, 4)), 2))
  expect unpacked(bytes + [0]) fails Damage.trailing_bytes
  for at in 0..bytes.size {
    expect unpacked(bytes[..at]) fails Damage.not_an_archive | Damage.cut_short
    for bit in 0..8 {
      var altered = copy bytes
      altered[at] ^= u8(1) << bit
      expect unpacked(altered) fails Damage(_)
    }
  }
}

// An archive with right checksums. It has the letters of `lettered`, its header is for the
// annotations of `claimed`, and its blocks have those of `held`.
fn forged(lettered: [Str], claimed: [Str], held: [Str]) -> List<u8> {
  bytes = packed(lettered.map(text => copy text.bytes))
  var at = 0, totals = Totals {}
  header = archive.read_header(size => next_piece(bytes, edit at, size))
  end = bytes.size - lettered.sum(text => Chunk(text).frame.size)
  for text in claimed { totals.add_block(Chunk(text).tally) }
  Header { ..header, annotations: totals }.encode()
    + bytes[at..end]
    + held.flat_map(text => Chunk(text).frame)
}

test "sound blocks are refused if they aren't what was packed, or don't fit the letters" {
  (a, b, short) = ("@a\nAC\n+\nIF\n", "@b\nGT\n+b\n##\n", "@b\nG\n+b\n#\n")
  expect unpacked(forged([a, b], [a, b], [a, b])) == "{a}{b}".bytes
  expect unpacked(forged([a, b], [a, b], [b, a])) fails Damage.wrong_fragments
  expect unpacked(forged([a, b], [a, b], [a, a])) fails Damage.wrong_fragments
  expect unpacked(forged([a, b], [a], [a])) fails Damage.wrong_fragments
  expect unpacked(forged([a], [a, b], [a, b])) fails Damage.wrong_fragments
  expect unpacked(forged([a, b], [a, short], [a, short])) fails Damage.wrong_fragments
  expect unpacked(forged([a, short], [a, b], [a, b])) fails Damage.wrong_fragments
}
