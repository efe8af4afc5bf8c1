import random

pub type Listed = (Head, List<Edit>)

pub fn plain_records(kept: Records) -> List<Listed> {
  var found = List<Listed>()
  kept.each((_, record) => {
    found.push((record.head, List.filled_by(record.edit_count, i => record.edit_at(i))))
  })

  found
}

pub fn records_of(items: [Listed], has_numbers: Bool) -> Records {
  var kept = Records(has_numbers), edits = Edits.new()
  for (head, listed) in items {
    edits.clear_for(head.length)
    for item in listed { edits.add(item) }
    kept.add(head, edits)
  }

  kept.trim()
  kept
}

fn sample(seed: Int, count: Int, has_numbers: Bool) -> List<Listed> {
  var rng = random.new(seed)
  List.filled_by(count, _ => {
    length = [0, 1, 150, 254, 255, 256, max_length][rng.below(7)]
    edit_count = min(length, [0, 1, 8, 9, 300][rng.below(5)])
    number = if has_numbers { u32(rng.below(1 << 32)) } else { 0 }
    head = Head { place: u64(rng.below(1 << place_bits)), length: u16(length), number }
    (head, List.filled_by(edit_count, i => Edit(length - edit_count + i, u8(rng.below(4)))))
  })
}

test "records come back as they were added" (seed: u32, count: u8, has_numbers: Bool) {
  items = sample(seed, count % 32, has_numbers)
  expect plain_records(records_of(items, has_numbers)) == items
}

test "a group has its own records, in order" (seed: u32, count: u8, has_numbers: Bool) {
  items = sample(seed, count % 32, has_numbers)
  sources = items.chunks(5).map(chunk => records_of(chunk, has_numbers))
  var parts = Groups(has_numbers)
  for chunk in sources.chunks(2) { parts.add(Grouped(chunk, 4, head => Int(head.place % 4))) }
  for group in 0..4 {
    expect plain_records(parts.gather(group).0)
      == items.filter(((head, _)) => head.place % 4 == u64(group))
  }
}

test "a group can be gathered a little at a time" (seed: u32, count: u8, most: u8) {
  items = sample(seed, count % 32, true)
  var parts = Groups(true)
  for chunk in items.chunks(5) { parts.add(Grouped([records_of(chunk, true)], 3, _ => 1)) }
  var found = List<Listed>(), skipped: Size = 0
  while found.size < items.size {
    (some_records, _) = parts.gather(1, skipped, Int(most) + 1)
    found.append(plain_records(some_records))
    var address: Size = 0
    while address < some_records.size { address = some_records.read(address).1 }
    skipped += address
  }

  expect found == items and parts.gather(1).1 == skipped
}

test "records can be stored and renumbered" {
  kept = records_of([(Head { place: 1, length: 9, number: 7 }, [Edit(3, 2)])], true)
  var back = Records.stored(kept.to_store().list(), true)
  back.renumber(10)
  expect plain_records(back) == [(Head { place: 1, length: 9, number: 17 }, [Edit(3, 2)])]
}

test "a change to the letters adds, alters or removes an edit, and leaves an N" {
  var edits = Edits.new()
  edits.clear_for(10)
  for item in [Edit(2, 1), Edit(4, 2), Edit(6, to_unknown)] { edits.add(item) }
  for offset in [2, 3, 4, 6, 9] { edits.rebase(offset, 1) }
  expect edits.all() == [Edit(3, 1), Edit(4, 3), Edit(6, to_unknown), Edit(9, 1)]
}

// The proof is about calls that return.
test "a record that's added to others is read back" (seed: u32, has_numbers: Bool) {
  items = sample(seed, 3, has_numbers)
  var edits = Edits.new()
  edits.load(records_of(items, has_numbers).at(0))
  expect reads_back(records_of(items, has_numbers), items[0].0, edits)
}
