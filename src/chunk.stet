// Takes a chunk of FASTQ apart, into pieces of letters to chain and a block of annotations.
import ./annotations
import ./archive
import ./fastq { Record }
import ./fastq_format
import ./input { Piece, Refusal, piece_size }
import ./memory
import ./tally { Tally }
import ./planes

// If a record was refused, the rest is about those before it. `frame` is the block with its prefix.
pub data Chunk { pieces: List<Piece>, frame: List<u8>, tally: Tally, refusal: Refusal? }

// Any core can do this.
pub fn Chunk.new(text: [u8]) -> Chunk {
  claim (result.refusal is none) == fastq_format.has_only_records(text, 0)

  var found = List<Record>(), piece_starts = List<Size>(), at: Size = 0, refusal: Refusal? = none
  while at < text.size {
    invariant fastq_format.has_only_records(text, at) == fastq_format.has_only_records(text, 0)

    // As in a plain list, a piece has what starts within its bytes of the input. So the size of a
    // round limits the annotations that come during it too.
    is_in_new_piece = at >= piece_starts.size * piece_size
    record = fastq.read_record(text, edit at) catch reason {
      refusal = reason
      break
    }

    if is_in_new_piece { piece_starts.push(found.size) }
    found.push(record)
  }

  var tally = Tally {}
  for record in found { annotations.add_to(edit tally, record) }
  bytes = annotations.encode(found)
  frame = archive.block_prefix(bytes) + bytes

  pieces = List.filled_by(piece_starts.size, i => {
    lines = letters_of(found[piece_starts[i]..piece_starts.get(i + 1) else found.size])
    input.piece_of_letters(lines, memory.annotation_share(frame.size, found.size))
  })

  Chunk { pieces, frame, tally, refusal }
}

fn letters_of(records: [Record]) -> List<u8> {
  var lines = List<u8>()
  lines.reserve_exact(records.sum(record => record.letters.size + 1) + planes.row_size)
  for record in records {
    lines.extend(record.letters)
    lines.push('\n')
  }

  lines
}
