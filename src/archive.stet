// An archive is a header, and then as many blocks as it takes to hold the header's count of
// fragments. Numbers are little-endian.
//
//   header  "ORPK", the version, the mismatch limit, 1 if the order is kept and else 0 (a byte each),
//           the count and the digest of the fragments (8 bytes each), and a CRC-32C of all that
//   block   its size (4 bytes), its CRC-32C, and its bytes (see block.stet)
//
// That's version 2. An archive of FASTQ is version 3, and keeps the order. Its header goes on with
// the count of blocks of annotations and their digest (8 bytes each), and a CRC-32C of those. These
// blocks come after all the others (see annotations.stet).
//
// Version 1 had another digest, and no interleaved entropy code.
import crc
import xxh
import ./annotations { Totals }
import ./block { Settings }
import ./damage { Damage }
import ./tally { Tally }

const magic = "ORPK"
const plain_version = 2
const fastq_version = 3
const header_size = 27
const totals_size = 20

// A block takes at most two bytes for each letter, and twenty for each fragment.
const max_block_size = 4 * block.max_letters

pub data Header {
  settings: Settings,
  tally: Tally,
  version: u8 = plain_version,
  annotations: Totals? = none,
}

pub fn Header.new(settings: Settings, tally: Tally, annotations: Totals?) -> Header {
  version: u8 = if annotations is none { plain_version } else { fastq_version }
  Header { settings, tally, version, annotations }
}

// The hash that this archive's digest has for a fragment, which is at the start of `padded`.
pub inline fn Header.hash(self, padded: [u8], length: Size, number: Size) -> u64 {
  if @version == 1 { return xxh.xxh64(padded[..length], u64(number)) }
  tally.numbered(tally.hash_line(padded, length), number)
}

pub fn Header.encode(self) -> List<u8> {
  var out = copy magic.bytes
  out.extend([@version, @settings.mismatch_limit, u8(@settings.is_ordered)])
  out.put_le64(u64(@tally.count))
  out.put_le64(@tally.digest)
  out.put_le32(crc.crc32c(0, out))
  if @annotations is some(totals) {
    out.put_le64(u64(totals.block_count))
    out.put_le64(totals.tally.digest)
    out.put_le32(crc.crc32c(0, out[header_size..]))
  }

  out
}

// Returns what has to be written before a block's bytes.
pub fn block_prefix(bytes: [u8]) -> List<u8> {
  require bytes.size <= max_block_size

  var out = List<u8>()
  out.put_le32(u32(bytes.size))
  out.put_le32(crc.crc32c(0, bytes))
  out
}

// `next_bytes` returns as many bytes as it's asked for, or fewer if the archive ends.
pub fn read_header<E>(next_bytes: fn(Size) -> List<u8> fails E) -> Header {
  bytes = next_bytes(header_size)
  if not bytes.starts_with(magic) { fail Damage.not_an_archive }
  if bytes.get(4) is some(found) and not (1 <= found <= fastq_version) {
    fail Damage.unknown_version
  }

  check_whole(bytes, header_size)
  count = u32.of(bytes.load_le64(7)) else fail Damage.malformed
  is_fastq = bytes[4] == fastq_version
  if bytes[6] > 1 or (is_fastq and bytes[6] == 0) { fail Damage.malformed }
  Header {
    settings: Settings { mismatch_limit: bytes[5], is_ordered: bytes[6] == 1 },
    tally: Tally { count, digest: bytes.load_le64(15) },
    version: bytes[4],
    annotations: if is_fastq { totals_in(next_bytes(totals_size), count) } else { none },
  }
}

fn totals_in(bytes: [u8], record_count: Size) -> Totals {
  check_whole(bytes, totals_size)
  block_count = u32.of(bytes.load_le64(0)) else fail Damage.malformed
  Totals { block_count, tally: Tally { count: record_count, digest: bytes.load_le64(8) } }
}

// The bytes should be `size` in all, and end with the CRC of the others.
fn check_whole(bytes: [u8], size: Size) {
  if bytes.size < size { fail Damage.cut_short }
  if crc.crc32c(0, bytes[..size - 4]) != bytes.load_le32(size - 4) { fail Damage.bad_checksum }
}

pub fn read_block<E>(next_bytes: fn(Size) -> List<u8> fails E) -> List<u8> {
  prefix = next_bytes(8)
  if prefix.size < 8 { fail Damage.cut_short }
  size = prefix.load_le32(0)
  if size > max_block_size { fail Damage.malformed }

  bytes = next_bytes(size)
  if bytes.size < size { fail Damage.cut_short }
  if crc.crc32c(0, bytes) != prefix.load_le32(4) { fail Damage.bad_checksum }
  bytes
}
