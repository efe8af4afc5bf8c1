// An archive is a header, and then as many blocks as it takes to hold the header's count of
// fragments. Numbers are little-endian.
//
//   header  "ORPK", the version, the mismatch limit, 1 if the order is kept and else 0 (a byte each),
//           the count and the digest of the fragments (8 bytes each), and a CRC-32C of all that
//   block   its size (4 bytes), its CRC-32C, and its bytes (see block.stet)
//
// Version 1 had another digest, and no interleaved entropy code.
import crc
import xxh
import ./block { Settings }
import ./damage { Damage }
import ./tally { Tally }

const magic = "ORPK"
const latest_version = 2
const header_size = 27

// A block takes at most two bytes for each letter, and twenty for each fragment.
const max_block_size = 4 * block.max_letters

pub data Header { settings: Settings, tally: Tally, version: u8 = latest_version }

// The hash that this archive's digest has for a fragment, which is at the start of `padded`.
pub inline fn Header.hash(self, padded: [u8], length: Size, number: Size) -> u64 {
  if @version == 1 { return xxh.xxh64(padded[..length], u64(number)) }
  tally.numbered(tally.hash_line(padded, length), number)
}

pub fn Header.encode(self) -> List<u8> {
  var out = copy magic.bytes
  out.extend([@version, @settings.mismatch_limit, u8(@settings.is_ordered)])
  out.put_le64(u64(@tally.count))
  out.put_le64(@tally.digest)
  out.put_le32(crc.crc32c(0, out))
  out
}

// Returns what has to be written before a block's bytes.
pub fn block_prefix(bytes: [u8]) -> List<u8> {
  require bytes.size <= max_block_size

  var out = List<u8>()
  out.put_le32(u32(bytes.size))
  out.put_le32(crc.crc32c(0, bytes))
  out
}

// `next_bytes` returns as many bytes as it's asked for, or fewer if the archive ends.
pub fn read_header<E>(next_bytes: fn(Size) -> List<u8> fails E) -> Header {
  bytes = next_bytes(header_size)
  if not bytes.starts_with(magic) { fail Damage.not_an_archive }
  if bytes.get(4) is some(found) and not (1 <= found <= latest_version) {
    fail Damage.unknown_version
  }

  if bytes.size < header_size { fail Damage.cut_short }
  if crc.crc32c(0, bytes[..header_size - 4]) != bytes.load_le32(header_size - 4) {
    fail Damage.bad_checksum
  }

  count = u32.of(bytes.load_le64(7)) else fail Damage.malformed
  if bytes[6] > 1 { fail Damage.malformed }
  Header {
    settings: Settings { mismatch_limit: bytes[5], is_ordered: bytes[6] == 1 },
    tally: Tally { count, digest: bytes.load_le64(15) },
    version: bytes[4],
  }
}

pub fn read_block<E>(next_bytes: fn(Size) -> List<u8> fails E) -> List<u8> {
  prefix = next_bytes(8)
  if prefix.size < 8 { fail Damage.cut_short }
  size = prefix.load_le32(0)
  if size > max_block_size { fail Damage.malformed }

  bytes = next_bytes(size)
  if bytes.size < size { fail Damage.cut_short }
  if crc.crc32c(0, bytes) != prefix.load_le32(4) { fail Damage.bad_checksum }
  bytes
}
