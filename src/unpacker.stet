// Turns an archive back into lines of letters.
import ./archive { Tally }
import ./block
import ./damage { Damage }

// `next_bytes` returns as many of the archive's bytes as it's asked for, or fewer at its end.
pub fn unpack<E>(next_bytes: fn(Size) -> List<u8> fails E, write: fn([u8]) fails E) {
  header = archive.read_header(next_bytes)
  var tally = Tally {}
  while tally.count < header.tally.count {
    block.decode(archive.read_block(next_bytes), header.settings, text => {
      tally.add(text)
      write(text)
      write("\n")
    })
  }

  if tally != header.tally { fail Damage.wrong_fragments }
  if not next_bytes(1).is_empty() { fail Damage.trailing_bytes }
}
