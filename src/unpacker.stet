// Turns an archive back into lines of letters.
import ./archive { Tally }
import ./block
import ./damage { Damage }
import ./fragments { Handle, Refusal, Store }

// `next_bytes` returns as many of the archive's bytes as it's asked for, or fewer at its end.
pub fn unpack<E>(next_bytes: fn(Size) -> List<u8> fails E, write: fn([u8]) fails E) {
  header = archive.read_header(next_bytes)

  // A fragment that has a number waits in the store until they've all arrived.
  var tally = Tally {}, store = Store.new()
  while tally.count < header.tally.count {
    bytes = archive.read_block(next_bytes)
    block.decode(bytes, header.settings, header.tally.count, (text, number) => {
      tally.add(text, number)
      if number is some(place) {
        // The packer's store held the same fragments, so they fit unless the archive is forged.
        _ = store.add(text, place) catch Refusal(_) { fail Damage.malformed }
      } else {
        write(text)
        write("\n")
      }
    })
  }

  if tally != header.tally { fail Damage.wrong_fragments }
  if not next_bytes(1).is_empty() { fail Damage.trailing_bytes }
  write_in_order(store, write)
}

fn write_in_order<E>(store: Store, write: fn([u8]) fails E) {
  handles = handles_by_number(store)
  var line = List<u8>()
  for i, handle in handles {
    if handles.get(i + 16) is some(later) { store.prefetch(later) }
    store.get(handle).spell(edit line)
    line.push('\n')
    write(line)
  }
}

// Each number has to be below the store's count. If none is there twice, then none is missing.
fn handles_by_number(store: Store) -> List<Handle> {
  no_handle = u32(fragments.max_words)
  var handles = List.filled(store.count, no_handle)
  store.each((handle, fragment) => { handles[fragment.number] = handle })
  if handles.has(no_handle) { fail Damage.malformed }
  handles
}
