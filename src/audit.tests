import ./block { Settings, Writer }
import ./helpers { hash_of, planes_of }

type Numbered = (Str, Size)

fn header_for(fragments: [Numbered], is_ordered: Bool) -> Header {
  var claimed = Tally {}
  for (text, number) in fragments {
    claimed.add(tally.numbered(hash_of(text), if is_ordered { number } else { 0 }))
  }

  Header { settings: Settings { mismatch_limit: 0, is_ordered }, tally: claimed }
}

fn frame_of(fragments: [Numbered], header: Header) -> List<u8> {
  var writer = Writer(header.settings, header.tally.count)
  for (text, number) in fragments {
    writer.add_loner(planes_of(text), 0, u16(text.size), u32(number), [])
  }

  bytes = writer.finish().encode()
  archive.block_prefix(bytes) + bytes
}

// Whether the audit passes these blocks as an archive of `packed`.
fn passes(packed: [Numbered], blocks: [List<Numbered>], is_ordered: Bool = true) -> Bool {
  header = header_for(packed, is_ordered)
  var checked = Audit(header.encode())
  checked.add(blocks.map(fragments => frame_of(fragments, header)), each(0, 1 << 30))
  checked.gives_back(header.tally)
}

test "an archive passes only if it has the fragments that were packed" {
  packed: List<Numbered> = [("A", 0), ("C", 1)]
  is_ordered = each(false, true)
  expect passes(packed, [[("C", 1)], [("A", 0)]], is_ordered)
  expect not passes(packed, [[("C", 1)]], is_ordered)
  expect not passes(packed, [[("G", 1)], [("A", 0)]], is_ordered)
  expect passes(packed, [[("C", 0), ("A", 1)]], is_ordered) == not is_ordered
}

// `unpack` refuses each of these, and `pack` used to pass them, since their digests are right.
test "a number that comes twice is found, and so is an empty block" {
  expect passes(
    [("A", 0), ("A", 1), ("A", 2)],
    [[("A", 1), ("A", 1)], [("A", 1)]],
  ) fails Damage.malformed
  expect passes([("", 0), ("C", 1)], [[("", 1)], [("C", 1)]]) fails Damage.malformed
  expect passes([("A", 0)], [[("A", 0)], []], each(false, true)) fails Damage.malformed
}

test "a header or a frame that unpack would refuse is found" {
  header = header_for([("A", 0)], true)
  expect Audit(header.encode() + [0]) fails Damage.trailing_bytes

  var checked = Audit(header.encode()), frame = frame_of([("A", 0)], header)
  expect checked.add([frame + [0]], 0) fails Damage.trailing_bytes
  frame[4] ^= 1
  expect checked.add([frame], 0) fails Damage.bad_checksum
}

test "the rolls have each number once, however many fragments there are" {
  count = each(0, 1, 1 << 14, (1 << 14) + 1, 32 << 14, (1 << 25) - 1, 1 << 25, 0xffff_ffff)
  header = Header { ..header_for([], true), tally: Tally { count } }
  var group = 0, next = u32(0)
  for share in shares_for(header) {
    expect share.first == group
    group += share.rolls.size
    for roll in share.rolls { expect roll.first == replace(edit next, roll.end) }
  }

  expect next == count and group <= 2048
}
