import random
import ./helpers { hash_of, piece_of, texts_in }
import ./samples { other_strand, random_letters }

type Outcome = (List<List<u8>>, Refusal?)

fn plain_read(text: [u8]) -> Outcome {
  var texts = List<List<u8>>()
  for whole in (text.strip_prefix(byte_order_mark) else text).split_inclusive('\n') {
    line = whole.strip_suffix("\r\n") else whole.strip_suffix("\n") else whole
    if line.size > max_length { return (texts, :too_long) }
    if line.find_where(byte => not "ACGTN".has(byte)) is some(at) {
      return (texts, :bad_letter(at + 1))
    }

    texts.push(line)
  }

  (texts, none)
}

fn read_in_pieces(text: [u8], size: Size) -> Outcome {
  var texts = List<List<u8>>()
  for start in 0..text.size by size {
    piece = piece_of(text, start, size)
    texts.append(texts_in(piece.batch))
    if piece.summary.refusal is not none { return (texts, piece.summary.refusal) }
  }

  (texts, none)
}

test "pieces of any size agree with a plain reading" (
  seed: u32,
  lengths: List<u8>,
  size: u8,
  stray: u8?,
) {
  var rng = random.new(seed), text = List<u8>()
  if rng.chance(0.2) { text.extend(byte_order_mark) }
  for length in lengths.first_items(12) {
    text.append(random_letters(edit rng, length, "ACGTACGTN"))
    text.extend(["\n", "\n", "\r\n", ""][rng.below(4)])
  }

  if stray is some(byte) { text.insert(rng.below(text.size + 1), byte) }
  expect read_in_pieces(text, 4 + Int(size)) == plain_read(text)
}

test "odd endings agree with a plain reading" {
  text = each("", "\n", "\r", "AC\r", "A\r\r\n", "\u{feff}", "\u{feff}\n", "A\n\u{feff}A")
  expect read_in_pieces(text, 4) == plain_read(text)
}

test "a byte-order mark never adds, removes or changes a fragment" {
  parts = ["", "A", "N", "\r", "\n", "x"]
  text = "{each(parts)}{each(parts)}{each(parts)}"
  expect read_in_pieces("\u{feff}{text}", each(4, 5, 100)) == read_in_pieces(text, 100)
}

test "every byte but the five letters and a line's end is refused" {
  for byte in 0..256 {
    if "ACGTN\n".has(u8(byte)) { continue }
    expect read_in_pieces(['A', 'N', u8(byte), 'T'], 4) == ([], :bad_letter(3))
  }
}

test "the longest fragment, even if it starts at the end of a piece" {
  text = "AC\n{"A".repeat(each(65_534, 65_535, 65_536, 70_000))}{each("", "x")}\r\nG"
  expect read_in_pieces(text, 40_000) == plain_read(text)
  expect piece_of(text, 0, 4).summary.refusal == plain_read(text).1
}

test "a piece has both strands, and the tally of its lines" {
  piece = piece_of("AACGN\r\nT", 0, 100)
  expect texts_in(piece.batch, is_reversed: true) == [other_strand("AACGN"), ['A']]
  expect piece.summary.unnumbered == Tally { count: 2, digest: hash_of("AACGN") +% hash_of("T") }
  expect piece.summary.numbered.digest == hash_of("AACGN") +% tally.numbered(hash_of("T"), 1)
}
