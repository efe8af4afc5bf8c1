import ./helpers { records_in }
import ./samples { awkward_run, fastq_lines, text_of }

fn tally_of(text: [u8]) -> Tally {
  var total = Tally {}
  for record in records_in(text) { add_to(edit total, record) }
  total
}

fn totals_of(blocks: [Str]) -> Totals {
  var totals = Totals {}
  for text in blocks { totals.add_block(tally_of(text)) }
  totals
}

test "a block and its records' letters give back their text" (seed: u32, count: u8) {
  fragments = awkward_run(seed, 1 + count % 40)
  text = text_of(fastq_lines(seed, fragments))
  sheet = Sheet.decode(encode(records_in(text)))
  expect sheet.tally == tally_of(text)

  var done = 0
  filled = sheet.fill((edit gap) => {
    gap.copy_from(fragments[done])
    done += 1
  })

  expect filled == text
}

test "the totals change with any annotation, and with the order of the records or the blocks" {
  (first, second) = ("@a\nAC\n+\nIF\n", "@b\nG\n+b\n#\n")
  right = totals_of([first, second])
  expect totals_of([second, first]) != right
  expect totals_of(["{first}{second}"]) != totals_of(["{second}{first}"])
  for changed in ["@b\nAC\n+\nIF\n", "@a\nAC\n+a\nIF\n", "@a\nAC\n+\nFI\n", "@a\nA\n+\nI\n"] {
    expect totals_of([changed, second]) != right
  }
}

test "a changed block is refused, or has another tally, or gives the same text" {
  text = text_of(fastq_lines(1, awkward_run(1, 6)))
  bytes = encode(records_in(text))
  right = Sheet.decode(bytes)
  for at in 0..bytes.size {
    expect Sheet.decode(bytes[..at]) fails Damage.malformed
    for value in [u8(0), 1, '\n', '\r', 0x7f, 0xff] {
      var altered = copy bytes
      altered[at] = value
      sheet = Sheet.decode(altered) catch Damage(_) { continue }
      expect sheet.tally != right.tally or sheet == right
    }
  }
}

test "a block that stands for more text than a chunk can have is refused" {
  record = "@\n{"A".repeat(65_535)}\n+\n{"I".repeat(65_535)}\n"
  expect Sheet.decode(encode(records_in(record.repeat(9)))) succeeds
  expect Sheet.decode(encode(records_in(record.repeat(10)))) fails Damage.malformed
}
