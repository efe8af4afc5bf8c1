import ./annotations { Sheet }
import ./helpers { texts_in }
import ./samples

test "a chunk has each record's letters in one of its pieces, and a share of the block for each" {
  fragments = List.filled_by(30, i => copy "ACGTN".repeat(100 * i).bytes)
    + List.filled(6, copy "C".repeat(50_000).bytes)
  made = Chunk(samples.text_of(samples.fastq_lines(1, fragments)))
  expect made.refusal is none and made.pieces.size == 4
  expect made.pieces.flat_map(piece => texts_in(piece.batch)) == fragments
  expect Sheet.decode(made.frame[8..]).tally == made.tally

  counted = made.pieces.sum(piece => piece.summary.words.size * piece.summary.annotation_share)
  expect made.frame.size < counted < made.frame.size * 101 / 100
}

test "a chunk stops at its first bad record" {
  good = each(0, 2)
  made = Chunk("{"@\nA\n+\nI\n".repeat(good)}@\nA\n-\nI\n@\nx\n+\nI\n")
  expect made.refusal == :no_plus_sign
  expect made.pieces.sum(piece => piece.summary.words.size) == good
}
