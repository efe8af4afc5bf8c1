import random
import ./block { Settings }
import ./helpers { linked, loner_count, spelled }
import ./records { Edits, Record }
import ./samples { awkward_run, other_strand, random_letters, sequence }

// Spells a member from the layout's letters and its edits, a letter at a time.
fn plain_text(made: Layout, record: Record) -> List<u8> {
  spot = made.spot_of(record.head)
  var edits = Edits.new()
  edits.load(record)
  made.each_patch(record.head, spot, (offset, change) => edits.rebase(offset, change))
  var text =
    spelled(made.letters(spot.start, record.head.length), 0, record.head.length, spot.is_turned)
  for item in edits.all() {
    code = "ACGT".find(text[item.offset()]) else panic("a letter was edited twice")
    text[item.offset()] = if item.change() == records.to_unknown {
      'N'
    } else {
      "ACGT"[code ^ item.change()]
    }
  }

  if spot.was_reversed { other_strand(text) } else { text }
}

test "each member is in one region, and still reads as it did after merges and patches" (
  seed: u32,
  count: u8,
) {
  var rng = random.new(seed)
  genome = random_letters(edit rng, 1500)
  texts = awkward_run(seed, count / 4) + sequence(edit rng, genome, count, 70, 90, 4)
  found = linked(texts, Settings { mismatch_limit: 12, is_ordered: true })
  made = Layout(found.chains, found.members, true, 0)

  var seen = Set<u32>()
  for region in 0..made.region_starts.size {
    made.members_of(region, 0).0.each((_, record) => {
      expect plain_text(made, record) == texts[record.head.number] and seen.add(record.head.number)
    })
  }

  expect seen.size + loner_count(found) == texts.size
}

test "a region ends when a block is full, or at its longest span" {
  half = block.max_letters / 2
  expect cut_regions([half, half, 1, 3 * half, 0])
    == ([0, 2 * bin_size, 3 * bin_size, 4 * bin_size], [0, 0, 1, 2, 3])
  expect cut_regions(List.filled(65, 1)).0 == [0, max_region_span]
}
