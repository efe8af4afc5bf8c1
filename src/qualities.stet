// Codes lines of qualities, whose lengths are stored elsewhere.
//
// The qualities that occur are the *levels*, and a quality's *rank* is its place among them, best
// first. A quality resembles the one before it, and depends on how far along its line it is. So its
// *context* is the rank before it, or 0 for a line's first, and the *band* of positions that it's
// in. The ranks in each context are entropy-coded by themselves.
//
// The code is the number of levels, the levels, and the width of a band as a varint. Then, for each
// band that the longest line reaches, come the ranks that follow each rank there.
import cursor
import leb128
import ./damage { Damage }
import ./entropy

const max_levels = 94
const max_bands = 8

data Model { levels: List<u8>, band_width: Size, band_count: Size }

fn Model.context_count(self) -> Size { @band_count * @levels.size }

pub fn encode(lines: [[u8]], edit out: List<u8>) {
  longest = lines.map(line => line.size).max() else 0
  band_width = max(longest.ceil_div(max_bands), 1)
  var model = Model { levels: levels_in(lines), band_width, band_count: max_bands }
  var counts = count_ranks(lines, model)

  // Each context has a table to store, so bands are joined for as long as that pays.
  while model.band_count > 1 {
    joined = join_bands(counts, model.band_count)
    if estimate_size(joined, model.levels.size) > estimate_size(counts, model.levels.size) { break }
    (counts, model.band_width, model.band_count) =
      (joined, 2 * model.band_width, model.band_count / 2)
  }

  model.band_count = longest.ceil_div(model.band_width)
  cursor.put_length_prefixed(edit out, model.levels)
  leb128.put(edit out, u64(model.band_width))

  (ranks, ends) = sort_by_context(lines, model, counts)
  var start = u32(0)
  for end in ends {
    entropy.encode(ranks[replace(edit start, end)..end], edit out)
  }
}

fn levels_in(lines: [[u8]]) -> List<u8> {
  var occurs = [false; 256]
  for line in lines {
    for quality in line { occurs[quality] = true }
  }

  List.filled_by(256, i => u8(255 - i)).filter(quality => occurs[quality])
}

// Calls `visit` with each quality's context and rank.
inline fn each_rank(lines: [[u8]], model: Model, visit: fn(Size, u8)) {
  var ranks = [u8(0); 256]
  for rank, level in model.levels { ranks[level] = u8(rank) }

  for line in lines {
    var previous = u8(0), first_context: Size = 0
    for band in line.chunks(model.band_width) {
      for quality in band {
        visit(first_context + previous, ranks[quality])
        previous = ranks[quality]
      }

      first_context += model.levels.size
    }
  }
}

// The result has a row for each context, with a count for each rank.
fn count_ranks(lines: [[u8]], model: Model) -> List<u32> {
  level_count = model.levels.size
  var counts = List.filled(model.context_count() * level_count, u32(0))
  each_rank(lines, model, (context, rank) => { counts[context * level_count + rank] += 1 })
  counts
}

// Returns the counts for bands that are twice as wide.
fn join_bands(counts: [u32], band_count: Size) -> List<u32> {
  size = counts.size / band_count
  var joined = List<u32>()
  for band in 0..band_count by 2 {
    for at in band * size..(band + 1) * size { joined.push(counts[at] + counts[at + size]) }
  }

  joined
}

// About what the entropy coder takes for a string, apart from its weights and its symbols.
const bytes_per_context = 24

fn estimate_size(counts: [u32], level_count: Size) -> F64 {
  var bytes = 0.0
  for row in counts.chunks(max(level_count, 1)) {
    highest = row.find_last_where(count => count > 0) else continue
    total = F64(row.sum())
    bytes += F64(bytes_per_context + highest)
    for count in row {
      if count > 0 {
        bytes += 1.0 + F64(count) * (total / F64(count)).log2() / 8.0
      }
    }
  }

  bytes
}

// Returns all the ranks, and where each context's end.
fn sort_by_context(lines: [[u8]], model: Model, counts: [u32]) -> (List<u8>, List<u32>) {
  var next = List<u32>(), total = u32(0)
  for context in 0..model.context_count() {
    next.push(total)
    total += u32(counts[context * model.levels.size..][..model.levels.size].sum())
  }

  var ranks = List.filled(total, u8(0))
  each_rank(lines, model, (context, rank) => {
    edit at = next[context]
    ranks[at] = rank
    at += 1
  })

  (ranks, next)
}

// Returns the lines end to end. The caller has to limit the sum of their lengths.
pub fn decode(edit input: cursor.Cursor, lengths: [u16]) -> List<u8> {
  levels = input.length_prefixed().list()
  band_width = input.varint_size()
  if levels.size > max_levels or band_width == 0 { fail Damage.malformed }
  band_count = Int(lengths.max() else 0).ceil_div(band_width)
  if band_count > max_bands or (band_count > 0 and levels.is_empty()) { fail Damage.malformed }
  model = Model { levels, band_width, band_count }

  total = lengths.sum(length => Int(length))
  var ranks = List<u8>(), starts: List<u32> = [0]
  ranks.reserve_exact(total)
  for _ in 0..model.context_count() {
    ranks.extend(entropy.decode(edit input, total - ranks.size))
    starts.push(u32(ranks.size))
  }

  if has_other_rank(ranks, levels.size) { fail Damage.malformed }
  var next = starts[..starts.size - 1].list(), qualities = List.filled(total, u8(0)), done = 0
  for length in lengths {
    spell_line(model, ranks, edit next, edit qualities[done..done + length])
    done += length
  }

  // Each context has to have given just its own ranks.
  if next != starts[1..] { fail Damage.malformed }
  qualities
}

simd fn has_other_rank(ranks: [u8], level_count: Size) -> Bool {
  var highest = u8(0)
  for rank in ranks { highest = max(highest, rank) }
  not ranks.is_empty() and highest >= level_count
}

// `next` has the place of each context's next rank.
inline fn spell_line(model: Model, ranks: [u8], edit next: [u32], edit line: [u8]) {
  var previous = u8(0), first_context: Size = 0
  for start in 0..line.size by model.band_width {
    for edit quality in line[start..min(start + model.band_width, line.size)] {
      edit at = next[first_context + previous]
      previous = ranks.get(at) else fail Damage.malformed
      at += 1
      quality = model.levels[previous]
    }

    first_context += model.levels.size
  }
}
