import io
import system { FakeDisk }
import ./helpers { piece_of }

fn packer_of(text: Str) -> Packer {
  var made = Packer(Settings { mismatch_limit: 8, is_ordered: false }, 128)
  made.add([made.examine(piece_of(text, 0, 100))])
  made
}

// `claimed` is what the packer is made to believe that it read.
fn finish_as(text: Str, claimed: Str) {
  var made = Packer { ..packer_of(text), tally: packer_of(claimed).tally }
  var plan = made.finish()
  io.save_with("packed", write => plan.write(2, write))
}

test "packing stops if the archive wouldn't give back what was read, and leaves no file"
    with Fs, Disk, FileInfo, FileControl = FakeDisk.new() {
  expect finish_as("ACGT", "ACGT") succeeds
  io.remove("packed")

  // This stands for a bug anywhere between reading a line and coding it.
  expect finish_as("ACGT", "ACGA") fails Fault.wrong_fragments
  expect Fs.files.keys() == []
}

test "the line that takes the fragments over 32 GiB is refused" {
  var made = Packer { ..packer_of(""), load: Load { count: 1 << 30, words: memory.max_words - 4 } }
  expect made.add([made.examine(piece_of("A\nC\n\n", 0, 100))]) fails Refusal.too_many
  expect made.count() == (1 << 30) + 2
}

test "the record whose annotations go over the budget is refused" {
  // The first four fit in the fixed allowance.
  var made = packer_of("")
  piece = input.piece_of_letters("A\n".repeat(9).bytes, 1 << 20)
  expect made.add([made.examine(piece)]) fails Refusal.over_budget(1_048_609)
  expect made.count() == 4
}

fn fastq_packer_of(chunks: [Str]) -> Packer {
  var made = Packer.for_fastq(8, 256)
  for text in chunks { made.add_chunk(Chunk(text)) }
  made
}

// `stored` is what the packer's blocks of annotations are made to hold.
fn write_with(chunks: [Str], stored: [Str]) {
  var made = Packer {
    ..fastq_packer_of(chunks),
    annotation_frames: fastq_packer_of(stored).annotation_frames,
  }

  var plan = made.finish()
  plan.write(2, _ => {})
}

test "packing stops if any record wouldn't get back its own name, third line and qualities" {
  (first, second) = ("@a\nAC\n+\nIF\n", "@b\nAC\n+b\n##\n")
  expect write_with([first, second], [first, second]) succeeds

  // Each of these stands for a bug anywhere between reading a record and writing its block.
  wrong = each("@c\nAC\n+\nIF\n", "@a\nAC\n+a\nIF\n", "@a\nAC\n+\nFI\n", "@a\nA\n+\nI\n")
  expect write_with([first, second], [wrong, second]) fails Fault.wrong_fragments
  expect write_with([first, second], [second, first]) fails Fault.wrong_fragments
  expect write_with([first, second], [first]) fails Fault.wrong_fragments
  expect write_with([first], [first, first]) fails Fault.wrong_fragments
}
